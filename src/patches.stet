// Reads a patch into its hunks, and writes it out again, so that the checks can rewrite it. This
// shares no code with the Python module that it's used to check.
import ./mail

// `old_lines` and `new_lines` are what a line adds to the counts in its hunk's header.
pub table Kind | mark: u8 | old_lines: Size | new_lines: Size {
  context      | ' '      | 1               | 1
  removed      | '-'      | 1               | 0
  added        | '+'      | 0               | 1
  no_newline   | '\\'     | 0               | 0
}

pub data Line { kind: Kind, text: List<u8> }

pub type LineNumber = Int where it >= 0

pub data Hunk {
  old_start: LineNumber,
  new_start: LineNumber,
  heading: List<u8>,  // What follows the header's second "@@".
  lines: List<Line>,
}

// One file's hunks. The preamble is all the text since the last hunk, which ends with the file's
// names.
pub data FileDiff { preamble: List<u8>, hunks: List<Hunk> }

pub data Patch {
  files: List<FileDiff>,
  trailer: List<u8>,
  has_crlf: Bool,  // Mail ended the lines in CR LF. The other fields leave out those CRs.
}

pub type BadHunk { pub line_number: Int }

data Span { start: LineNumber, count: Int }

// Reads "12,3", or "12" for a single line.
fn parse_span(text: [u8]) -> Span? {
  (start, count) = text.cut(',')
  Span {
    start: try LineNumber.of(try start.parse_digits(10)),
    count: if count is some(digits) { try digits.parse_digits(10) } else { 1 },
  }
}

data Header { old_span: Span, new_span: Span, heading: [u8] }

// Reads a line such as "@@ -12,3 +12,4 @@ int main()".
fn parse_header(line: [u8]) -> Header? {
  (spans, heading) = (try line.strip_prefix("@@ -")).cut_bytes(" @@")
  (old_span, new_span) = spans.cut_bytes(" +")
  Header {
    old_span: try parse_span(old_span),
    new_span: try parse_span(try new_span),
    heading: try heading,
  }
}

fn parse_line(line: [u8]) -> Line? {
  // Some mailers strip the space from an empty context line.
  mark = line.first() else return Line { kind: :context, text: [] }
  Line { kind: try Kind.all.first_where(kind => kind.mark == mark), text: line[1..] }
}

// Returns none if there's no such line, or if it's unfinished.
fn whole_line(lines: [[u8]], at: Int) -> [u8]? { (try lines.get(at)).strip_suffix("\n") }

// Reads the hunk whose header is the first of `lines`.
fn parse_hunk(lines: [[u8]]) -> Hunk? {
  header = try parse_header(try whole_line(lines, 0))
  var old_left = header.old_span.count, new_left = header.new_span.count, body = List<Line>()
  while old_left > 0
      or new_left > 0
      or (lines.get(body.size + 1)?.first()) == Kind.no_newline.mark {
    line = try parse_line(try whole_line(lines, body.size + 1))
    old_left -= line.kind.old_lines
    new_left -= line.kind.new_lines
    if old_left < 0 or new_left < 0 { return none }
    body.push(line)
  }

  Hunk {
    old_start: header.old_span.start,
    new_start: header.new_span.start,
    heading: header.heading,
    lines: body,
  }
}

// The lines that aren't in a hunk, without their LF. A damaged hunk's lines are among them.
pub fn lines_outside_hunks(contents: [u8]) -> List<[u8]> {
  lines = contents.split_inclusive('\n')
  var outside = List<[u8]>(), at = 0
  while at < lines.size {
    if parse_hunk(lines[at..]) is some(hunk) {
      at += hunk.lines.size
    } else {
      outside.push(whole_line(lines, at) else lines[at])
    }

    at += 1
  }

  outside
}

fn parse_plain(contents: [u8]) -> Patch {
  has_crlf = mail.has_crlf(contents)
  unix_contents = if has_crlf { contents.replace("\r\n", "\n") } else { copy contents }
  lines = unix_contents.split_inclusive('\n')

  var files = List<FileDiff>(), text = List<u8>(), at = 0
  while at < lines.size {
    var hunks = List<Hunk>()
    while at < lines.size and lines[at].starts_with("@@ -") {
      hunk = parse_hunk(lines[at..]) else fail BadHunk { line_number: at + 1 }
      at += 1 + hunk.lines.size
      hunks.push(hunk)
    }

    if hunks.is_empty() {
      text.extend(lines[at])
      at += 1
    } else {
      files.push(FileDiff { preamble: replace(edit text, []), hunks })
    }
  }

  Patch { files, trailer: text, has_crlf }
}

// A flowed mail is read as its plain twin, so that's what the rewrites are written as. They then
// check the module's decoding too.
pub fn parse(contents: [u8]) -> Patch {
  twin = mail.plain_twin(contents) else return parse_plain(contents)
  parse_plain(twin.contents) catch e {
    fail BadHunk { line_number: twin.line_numbers[e.line_number - 1] }
  }
}

spec fn Line.written(self) -> [u8] { [@kind.mark] + @text + ['\n'] }

// The header's counts are those of the lines below it.
spec fn Hunk.written(self) -> [u8] {
  old_count = @lines.count(line => line.kind is :context | :removed)
  new_count = @lines.count(line => line.kind is :context | :added)
  old_span = signed_decimal(@old_start) + [','] + signed_decimal(old_count)
  new_span = signed_decimal(@new_start) + [','] + signed_decimal(new_count)
  header = "@@ -".bytes + old_span + " +".bytes + new_span + " @@".bytes + @heading + ['\n']
  header + @lines.flat_map(line => line.written())
}

spec fn FileDiff.written(self) -> [u8] { @preamble + @hunks.flat_map(hunk => hunk.written()) }

// Each part of the patch, once and in order.
pub spec fn Patch.written(self) -> [u8] {
  unix_contents = @files.flat_map(file => file.written()) + @trailer
  if @has_crlf { unix_contents.replace("\n", "\r\n") } else { unix_contents }
}

fn Hunk.write(self, edit output: List<u8>) {
  claim output == old output + @written()

  old_count = @lines.sum(line => line.kind.old_lines)
  new_count = @lines.sum(line => line.kind.new_lines)
  output.extend("@@ -{@old_start},{old_count} +{@new_start},{new_count} @@")
  output.extend(@heading)
  output.push('\n')
  for line in @lines {
    output.push(line.kind.mark)
    output.extend(line.text)
    output.push('\n')
  }
}

pub fn Patch.contents(self) -> List<u8> {
  claim result == @written()

  var output = List<u8>()
  for file in @files {
    output.extend(file.preamble)
    for hunk in file.hunks { hunk.write(edit output) }
  }

  output.extend(@trailer)
  if @has_crlf { output.replace("\n", "\r\n") } else { output }
}
