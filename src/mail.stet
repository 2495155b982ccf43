// Undoes what mail did to a patch, so that the checks can read it. This shares no code with the
// Python module that it's used to check.

const header_name = "content-type:"
const blanks = ascii_set(" \t")

// Where the first line of the first diff begins.
pub fn diffs_start(contents: [u8]) -> Int? {
  var previous = contents[..0], at = 0
  for line in contents.split('\n') {
    if line.starts_with("diff --git ") { return at }
    if line.starts_with("+++ ") and previous.starts_with("--- ") { return at - previous.size - 1 }
    previous = line
    at += line.size + 1
  }

  none
}

// Mail adds a CR to a diff's first line too. If that has none, any CR is the patched file's.
fn keeps_crs(contents: [u8]) -> Bool {
  diffs_start(contents) is some(at) and not contents[at..].cut('\n').0.ends_with("\r")
}

pub fn has_crlf(contents: [u8]) -> Bool { contents.contains("\r\n") and not keeps_crs(contents) }

pub fn without_cr(line: [u8]) -> [u8] { line.strip_suffix("\r") else line }

// Unfolds each header above the first empty line that has this name, which ends with its colon.
pub fn header_values(contents: [u8], name: Str) -> List<List<u8>> {
  var values = List<List<u8>>(), is_inside = false
  for saved in contents.split('\n') {
    line = without_cr(saved)
    if line.is_empty() { break }
    if line[0] is ' ' | '\t' {
      indent = line.skip(0, blanks)
      if is_inside {
        values[values.size - 1].extend(concat([" ".repeat(indent), line[indent..]]))
      }
    } else {
      is_inside = line.starts_with_no_case_ascii(name)
      if is_inside { values.push(line[name.size..]) }
    }
  }

  values
}

type Place = outside | in_comment | in_quotes | after_backslash

// Splits a header's value at its semicolons, and leaves out its blanks, comments and quote marks.
fn fields_of(value: [u8]) -> List<List<u8>> {
  var fields = List<List<u8>>(), field = List<u8>(), place = Place.outside
  for byte in value {
    match (place, byte) {
      (:outside, ' ' | '\t') => {}
      (:outside, ';') => fields.push(replace(edit field, []))
      (:outside, '(') => place = :in_comment
      (:outside, '"') => place = :in_quotes
      (:in_comment, ')') | (:in_quotes, '"') => place = :outside
      (:in_comment, _) => {}
      (:outside, _) => field.push(byte)
      (:in_quotes | :after_backslash, _) => {
        field.push(byte)
        place = if place == :in_quotes and byte == '\\' { :after_backslash } else { :in_quotes }
      }
    }
  }

  fields.push(field)
  fields
}

// Leaves no header that says that decoded text is flowed. No line of a diff can begin like one.
fn with_content_types_renamed(contents: [u8]) -> List<u8> {
  var renamed = List<u8>()
  for line in contents.split_inclusive('\n') {
    if line.starts_with_no_case_ascii(header_name) { renamed.extend("Sent-") }
    renamed.extend(line)
  }

  renamed
}

// `line_numbers` says where each line of the contents begins in the saved file.
pub data Twin { contents: List<u8>, line_numbers: List<Int> }

// `cr` is the CR that mail put before each LF, or is empty.
fn unflow(header: [u8], body: [u8], has_delsp: Bool, cr: [u8]) -> Twin {
  header_size = header.count(byte => byte == '\n')
  var contents = copy header, line_numbers = List.filled_by(header_size + 1, at => at + 1)

  lines = body.split('\n').list()
  texts = lines.map(line => line.strip_suffix(cr) else line)
  for at, text in texts {
    is_last = at + 1 == texts.size
    piece = text.strip_prefix(" ") else text
    is_wrapped = text != "-- " and piece.ends_with(" ")
    contents.extend(if is_wrapped and has_delsp { piece[..piece.size - 1] } else { piece })
    if is_wrapped and not is_last and texts[at + 1] != "-- " { continue }

    contents.extend(lines[at][text.size..])
    if not is_last {
      contents.push('\n')
      line_numbers.push(header_size + at + 2)
    }
  }

  Twin { contents: with_content_types_renamed(contents), line_numbers }
}

// The size of the header with its empty line, or none if there's no empty line.
fn body_start(contents: [u8]) -> Int? {
  var size = 0
  for line in contents.split('\n') {
    size += line.size + 1
    if without_cr(line).is_empty() and size <= contents.size { return size }
  }

  none
}

// Returns none unless the file is a mail in format=flowed.
pub fn plain_twin(contents: [u8]) -> Twin? {
  start = try body_start(contents)
  (header, body) = (contents[..start], contents[start..])
  fields = fields_of(header_values(header, header_name).join(";").lower_ascii())
  if not fields.any(field => field == "format=flowed") { return none }
  if fields.any(field => field.starts_with("multipart/")) { return none }

  // The first diff says whether the CRs are mail's, but it may be wrapped too, so try both ways.
  has_delsp = fields.any(field => field == "delsp=yes")
  twin = unflow(header, body, has_delsp, "\r")
  if keeps_crs(twin.contents) { unflow(header, body, has_delsp, "") } else { twin }
}
