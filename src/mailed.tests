// Tries the real Python module and the checks on patches as mail programs save them.
import ./damage
import ./fingerprints { Answer }
import ./helpers { Few, expect_checks_pass, undecoded }
import ./model

const from_line = "From 4291598b4b350a3a1f345a9defb14f39465a0263 Mon Sep 17 00:00:00 2001\n"
const headers = "From: A <a@example.org>\nSubject: [PATCH] Shout three\n"
const message = "---\n f | 2 +-\n\n"

const diff = "diff --git a/f b/f\nindex 94dfee1..5639aff 100644\n--- a/f\n+++ b/f\n"
  + "@@ -1,5 +1,5 @@\n one\n \n   two\n-three\n+THREE and a long line\n four\n"

const signature = "-- \n2.39.5\n\n"
const mail = "{headers}\n{message}{diff}{signature}"
const original = "{from_line}{mail}"

fn expect_twins(saved: [u8], plain: [u8]) {
  expected = expect_checks_pass(plain)
  expect expected.0 is :fingerprint(_)
  expect expect_checks_pass(saved) == expected
  expect fingerprints.changes_of(saved) == fingerprints.changes_of(plain)
}

fn with_crlf(text: Str) -> Text { text.replace("\n", "\r\n") }

test "a mail in CR LF is the same patch, though its first or last line has no CR" {
  expect fingerprints.of_patch(original) == :fingerprint("ceca059a860f0dfd0bbd5ccb6bcf3ea0bcd7b346")
  expect_twins(from_line + with_crlf(mail), original)
  expect_twins(with_crlf(original) + "\n", original)
  expect_twins(from_line + with_crlf(mail.trim_suffix(signature)), original)
}

test "a CR of the patched file counts, whatever mail did" {
  adds_cr = diff.replace("long line", "long line\r")
  plain = original.replace(diff, adds_cr)
  expect fingerprints.of_patch(plain) == :fingerprint("f969813af9062c1eec2619c0636bf8b35c827263")
  expect_twins(from_line + with_crlf(mail.replace(diff, adds_cr)), plain)
  expect_twins(with_crlf("{from_line}{headers}\n{message}") + adds_cr + signature, plain)
}

test "a diff that begins with CR LF and has a line without it is refused" {
  expect fingerprints.of_patch(with_crlf(original).replace("-three\r", "-three"))
    == :refused("line 16: the diff has mixed line endings")
  expect fingerprints.of_patch("--- a/f\r\n+++ b/f\n@@ -0,0 +1 @@\n+a\n")
    == :refused("line 2: the diff has mixed line endings")
}

const flowed_header = "Content-Type: text/plain; charset=UTF-8; format=flowed\n"
const delsp_header = "content-type: text/plain;\n\tFormat=\"Flowed\";\n DelSp=yes\n"

// A mailer puts a second space before each context line, and strips an empty one.
fn stuffed(text: Str) -> Text { text.replace("\n \n", "\n\n").replace("\n ", "\n  ") }

fn flowed_mail(header: Str) -> Text {
  "{from_line}{headers}{header}\n{stuffed("{message}{diff}{signature}")}"
}

test "a flowed mail is the same patch as a plain one" {
  expect_twins(flowed_mail(flowed_header), original)
}

test "a flowed mail with a wrapped line is the same patch as a plain one" {
  wrapped = flowed_mail(flowed_header).replace("a long", "a \nlong")
  expect_twins(wrapped, original)
  expect_twins(from_line + with_crlf(wrapped.trim_prefix(from_line)), original)
  expect_twins(flowed_mail(delsp_header).replace("and a long", "an \nd a  \nlong"), original)
}

test "delsp=yes drops the space where a line was wrapped" {
  saved = flowed_mail(flowed_header.replace("\n", "; delsp=yes\n"))
    .replace("a long line", "a \nlong  line")
  expect fingerprints.of_patch(saved) == :fingerprint("020203e25bf2d2fbf96c8f6bf638c6d3422e2f1b")
  expect_twins(saved, original.replace("a long line", "along  line"))
}

test "a subject or a message can talk of format=flowed" {
  subject = "Cope with format=flowed\n\nMail that says\n{flowed_header}went wrong.\n"
  expect_twins(original.replace("Shout three\n\n", subject), original)
}

test "a damaged flowed mail is refused, at its line in the saved file" {
  saved = flowed_mail(flowed_header)
    .replace("\n---\n", "\nA message that was \nwrapped.\n---\n")
    .replace("  four", " four")
  expect fingerprints.of_patch(saved)
    == :refused("line 21: the hunk doesn't match the counts in its header")
}

// Generated hunks, whose lines often end in a space or a CR, or else one of each kind of diff.
type Diff = hunks(model.File) | sample(u8)

fn diff_lines(diffs: [Diff]) -> List<List<u8>> {
  diffs.flat_map(drawn => {
    text: List<u8> = match drawn {
      :hunks(file) => model.diff_text([file])
      :sample(choice) => concat([damage.diffs[Int(choice) % damage.diffs.size], "\n"])
    }

    lines_of(text)
  })
}

fn lines_of(text: [u8]) -> List<List<u8>> {
  text.split_inclusive('\n').map(line => copy line[..line.size - 1])
}

fn ended(lines: [List<u8>], ending: Str) -> List<u8> {
  lines.flat_map(line => concat([line, ending]))
}

// Each bit says whether one of the lines gets a CR.
fn with_some_crs(text: Str, bits: u8) -> List<u8> {
  var saved = List<u8>()
  for at, line in lines_of(text) {
    saved.extend(ended([line], if (bits >> (at % 8)) & 1 == 1 { "\r\n" } else { "\n" }))
  }

  saved
}

test "diffs in CR LF are the same patch, whichever lines around them have a CR" (
  diffs: Few<Diff>,
  more_diffs: Few<Diff>,
  bits: (u8, u8, u8),
) {
  before = "{from_line}{headers}\n{message}"
  between = "Only in b: g\ndiff -ru a/f b/f\n"
  after = each("", "\n", signature, "\n--\nThe list's footer\n- its address\n")
  first = diff_lines(diffs)
  second = diff_lines(more_diffs)
  expect_twins(
    concat([
      with_some_crs(before, bits.0),
      ended(first, "\r\n"),
      with_some_crs(between, bits.1),
      ended(second, "\r\n"),
      with_some_crs(after, bits.2),
    ]),
    concat([before, ended(first, "\n"), between, ended(second, "\n"), after]),
  )
}

test "whichever later line of the diffs has no CR, the file is refused at that line" (
  diffs: Few<Diff>,
) {
  lines = diff_lines(diffs)
  for at in 1..lines.size {
    saved = concat([
      ended(lines[..at], "\r\n"),
      lines[at].trim_end_chars("\r"),
      "\n",
      ended(lines[at + 1..], "\r\n"),
    ])

    expect fingerprints.of_patch(saved)
      == :refused("line {at + 1}: the diff has mixed line endings")
  }
}

test "a CR at the end of any added line counts, in LF and in CR LF" (diffs: Few<Diff>) {
  ending = each("\n", "\r\n")
  lines = diff_lines(diffs) + lines_of(diff)
  unchanged = fingerprints.of_patch(ended(lines, ending))
  for at, line in lines {
    if not line.starts_with("+") or line.starts_with("+++ ") { continue }
    var changed = copy lines
    changed[at].push('\r')
    answer = fingerprints.of_patch(ended(changed, ending))
    expect answer is :fingerprint(_) and answer != unchanged
  }
}

type Width = Size where 1 <= it <= 30

// A mail program that sends format=flowed, as RFC 3676 has it. It may stuff any line with a space.
data Mailer { width: Width, has_delsp: Bool, stuffs_every_line: Bool, has_crlf: Bool }

// Each piece but the last ends in a space. So a line that ends in one has an empty last piece.
fn Mailer.wrap(self, line: [u8]) -> List<List<u8>> {
  var pieces = List<List<u8>>(), piece = List<u8>()
  for at, byte in line {
    piece.push(byte)
    is_full = piece.size >= @width and (@has_delsp or byte == ' ')
    if is_full or (byte == ' ' and at == line.size - 1) {
      if @has_delsp { piece.push(' ') }
      pieces.push(replace(edit piece, []))
    }
  }

  pieces.push(piece)
  pieces
}

fn Mailer.send_line(self, line: [u8]) -> List<List<u8>> {
  if line == "-- " { return [copy line] }
  @wrap(line).map(piece => {
    is_stuffed = @stuffs_every_line or piece.starts_with(" ") or piece == "-- "
    concat([if is_stuffed { " " } else { "" }, piece])
  })
}

// The header has two lines, with the empty one.
fn Mailer.send(self, body: [List<u8>]) -> List<u8> {
  delsp = if @has_delsp { "yes" } else { "no" }
  header = lines_of("Content-Type: text/plain; format=flowed; delsp={delsp}\n\n")
  ended(header + body.flat_map(line => @send_line(line)), if @has_crlf { "\r\n" } else { "\n" })
}

test "a patch is the same however a mailer flows it" (diffs: Few<Diff>, mailer: Mailer) {
  body = lines_of(message) + diff_lines(diffs) + lines_of(each("", signature))
  expect_twins(concat([from_line, mailer.send(body)]), ended(body, "\n"))
}

test "a patch without a/ and b/ is the same however a mailer flows it" (
  choices: Few<u8>,
  mailer: Mailer,
) {
  prefixed = ended(diff_lines(choices.map(choice => Diff.sample(choice))), "\n")
  bare = lines_of(prefixed.replace(" a/", " ").replace(" b/", " "))
  expect_twins(concat([from_line, mailer.send(bare)]), prefixed)
}

test "a damaged patch gets the same answer when it's flowed, with the saved file's line number" (
  diffs: Few<Diff>,
  insertions: Few<(u8, u8)>,
  mailer: Mailer,
) {
  body = lines_of(model.damaged(ended(diff_lines(diffs), "\n"), insertions, none))
  var expected = expect_checks_pass(ended(body, "\n"))
  if expected.0 is :refused(text) {
    (place, some(reason)) = text.cut(':') else panic("there's no line number")
    number = place.trim_prefix("line ").to_int() else panic("there's no line number")
    saved_number = 3 + body[..number - 1].sum(line => mailer.send_line(line).size)
    expected.0 = :refused("line {saved_number}:{reason}")
  }

  expect expect_checks_pass(mailer.send(body)) == expected
}

test "a flowed mail that's cut inside its last changed line is refused" (mailer: Mailer) {
  start = lines_of("--- a/f\n+++ b/f\n@@ -0,0 +1 @@\n")
  saved = mailer.send(start + lines_of("+one two  three four \n"))
  for size in mailer.send(start).size..saved.size {
    expect fingerprints.of_patch(saved[..size]) is :refused(_)
  }
}

test "a piece of a wrapped line can't have another ending" (mailer: Mailer) {
  lines = lines_of(Mailer { ..mailer, has_crlf: false }.send(lines_of(diff)))
  second_line = 2 + mailer.send_line(lines_of(diff)[0]).size
  for at in second_line..lines.size {
    saved = ended(lines[..at], "\r\n") + ended([lines[at]], "\n") + ended(lines[at + 1..], "\r\n")
    expect fingerprints.of_patch(saved)
      == :refused("line {at + 1}: the diff has mixed line endings")
  }
}

test "the module and the checks agree on any body that's said to be flowed" (
  diffs: Few<Diff>,
  additions: List<(u8, Bool)>,
  size: u8?,
) {
  var lines = lines_of(message) + diff_lines(diffs) + lines_of(signature)
  lines = lines.map(line => concat([if line.starts_with(" ") { " " } else { "" }, line]))
  for (at, is_space) in additions {
    lines[Int(at) % lines.size].push(if is_space { ' ' } else { '\r' })
  }

  var body = ended(lines, each("\n", "\r\n"))
  if size is some(kept) { body.truncate(kept) }
  _ = expect_checks_pass(concat([each(flowed_header, delsp_header), "\n", body]))
}

test "a signature's line is joined to nothing, unless it was stuffed" {
  start = "--- a/f\n+++ b/f\n@@ -1,2 +1 @@\n"
  (header, saved, plain) = each(
    (flowed_header, "-- \n-a\n+b\n", "-- \n-a\n+b\n"),
    (delsp_header, "-- \n-a\n+b\n", "-- \n-a\n+b\n"),
    (flowed_header, "-a \n-- \n+b\n", "-a \n-- \n+b\n"),
    (delsp_header, "-a \n-- \n+b\n", "-a\n-- \n+b\n"),
    (flowed_header, " -- \nc\n-a\n+b\n", "-- c\n-a\n+b\n"),
    (flowed_header, "-- \r\n-a \r\n+b\n", "-- \r\n-a \r\n+b\n"),
  )

  expect_twins("{header}\n{start}{saved}", start + plain)
  expect_twins(with_crlf("{header}\n{start}{saved}"), start + plain)
}

test "only the mail's own Content-Type says that it's flowed" {
  (header, is_flowed) = each(
    ("Content-Type:text/plain;format=flowed", true),
    ("CONTENT-TYPE: TEXT/PLAIN; FORMAT=FLOWED;", true),
    ("Content-Type:\n text/plain;\n\tformat=\"flowed\"\nTo: B", true),
    ("Content-Type: text/x-patch; format = flowed (by the mailer)", true),
    ("Content-Type: text/plain; name=\"a \\\" (b\"; format=flowed", true),
    ("Content-Type: text/plain\nContent-Type: text/plain; format=flowed", true),
    ("Content-Type: text/plain; delsp=yes", false),
    ("Content-Type: text/plain; format=fixed", false),
    ("Content-Type: text/plain; format=flowed2; x-format=flowed", false),
    ("Content-Type: text/plain; name=\"a; format=flowed; b\"", false),
    ("Content-Type: text/plain; name=\"a\\\"; format=flowed; b\"", false),
    ("Content-Type: text/plain (not; format=flowed; at all)", false),
    ("Content-Type: text/plain;\nSubject: a;\n format=flowed", false),
    ("Subject: Read\n Content-Type: text/plain; format=flowed", false),
    ("X-Content-Type: text/plain; format=flowed", false),
    ("Subject: Read\n\nContent-Type: text/plain; format=flowed", false),
    ("Content-Type: multipart/mixed; boundary=cut; format=flowed\n\n--cut", false),
  )

  saved = "{header}\n\n{if is_flowed { stuffed(diff) } else { diff }}"
  expect_twins(saved, diff)
  expect_twins(with_crlf(saved), diff)
}

const multipart_start = "{from_line}{headers}MIME-Version: 1.0\n"
  + "Content-Type: multipart/mixed; boundary=\"cut\"\n\n--cut\n{flowed_header}\n"

test "a flowed message with a plain attachment is grouped" {
  attachment = "--cut\nContent-Type: text/x-patch\n\n{diff}\n--cut--\n"
  expect_twins("{multipart_start}Here it is, as an \nattachment.\n\n{attachment}", original)
}

test "a diff in a flowed part is refused" {
  footer = "--cut\nContent-Type: text/plain\n\nThe list's footer\n\n--cut--\n"
  expect fingerprints.of_patch("{multipart_start}{stuffed(message + diff)}\n{footer}")
    == :refused("line 13: {undecoded}")
}

test "a flowed patch that's saved below a plain cover letter is refused" {
  letter = "{from_line}{headers}\nHere it comes.\n\n"
  expect fingerprints.of_patch(letter + flowed_mail(flowed_header))
    == :refused("line 15: {undecoded}")
  expect_twins(letter + original, original)
  expect_twins("{letter}From the report:\n{flowed_header}\n{message}{diff}", original)
}

const flowed_letter = "{from_line}{flowed_header}\nOne patch follows.\n\n"

test "a diff that's saved below a flowed mail is refused, whether it's plain or flowed" {
  (later, line_number) = each((original, 13), (flowed_mail(flowed_header), 14))
  saved = flowed_letter + later
  expected = Answer.refused("line {line_number}: {undecoded}")
  expect fingerprints.of_patch(saved) == expected
  expect fingerprints.of_patch(with_crlf(saved)) == expected
}

test "a diff below a flowed mail is refused, even if its context would survive decoding" {
  indented = "--- a/f\n+++ b/f\n@@ -1,3 +1,3 @@\n  say one\n- say two\n+ say TWO\n  say three\n"
  expect fingerprints.of_patch("{flowed_letter}{from_line}{headers}\n{indented}")
    == :refused("line 10: {undecoded}")
}

test "a diff below a flowed mail is refused, however a mailer flowed it" (
  diffs: Few<Diff>,
  mailer: Mailer,
) {
  saved = concat([flowed_letter, from_line, mailer.send(diff_lines(diffs))])
  expect fingerprints.of_patch(saved) is :refused(reason) and reason.ends_with(undecoded)
}

test "a flowed patch can have a reply below it, or quote the start of a mail" {
  expect_twins("{flowed_mail(flowed_header)}{from_line}{headers}\nThanks.\n", original)
  expect_twins("{flowed_letter} {from_line}{headers}\n{stuffed(message + diff)}", original)
  expect fingerprints.of_patch(flowed_letter + flowed_letter) == :no_diff
}

// What a part of a mail can be inside.
type Wrapper = mixed | alternative | forwarded | digest | mailbox

// Puts a part, with its header, inside another. `depth` keeps the boundaries apart.
fn wrapped(part: [u8], wrapper: Wrapper, depth: Int) -> List<u8> {
  // Each boundary begins with the one inside it. The parts beside this one have no diff.
  boundary = "Cut={"x".repeat(depth)}"
  flowed_text = "--{boundary}\n{flowed_header}\nIt was \nwrapped.\n\n"
  plain_text = "--{boundary}\n\n--other\n{flowed_header}\nThat was quoted.\n\n"
  (start, end) = match wrapper {
    :mixed => (
      "multipart/mixed;\n\tboundary=\"{boundary}\"\n\n{flowed_text}--{boundary} \n",
      "\n{flowed_text}--{boundary}--\n",
    )
    :alternative => (
      "Multipart/Alternative; Boundary={boundary}\n\n{plain_text}--{boundary}\n",
      "\n{plain_text}--{boundary}--\n",
    )
    :forwarded => ("message/rfc822\n\nSubject: Fwd\n", "")
    :mailbox => ("text/plain\n\nA letter.\n\nFrom a@example.org  Thu Jan  7 10:00:00 2027\n", "")
    :digest => (
      "multipart/digest; boundary={boundary}\n\n--{boundary}\n\nSubject: One\n",
      "\n--{boundary}--\n",
    )
  }

  concat(["Content-Type: {start}", part, end])
}

fn nested(part: [u8], wrappers: [Wrapper]) -> List<u8> {
  var whole = copy part
  for depth, wrapper in wrappers { whole = wrapped(whole, wrapper, depth) }
  whole
}

test "wherever a diff's part is in a mail, it's refused exactly when its own header says flowed" (
  diffs: Few<Diff>,
  wrappers: Few<Wrapper>,
  mailer: Mailer,
) {
  ending = if mailer.has_crlf { "\r\n" } else { "\n" }
  lines = diff_lines(diffs)
  plain = concat(["Content-Type: text/x-patch\n\n", ended(lines, "\n")])
  expect_twins(nested(plain, wrappers).replace("\n", ending), plain)

  // A mailer that names the format may have left the lines as they were.
  sent = Mailer { ..mailer, has_crlf: false }.send(lines)
  for part in [sent, plain.replace_first("text/x-patch", "text/x-patch; format=flowed")] {
    saved = nested(part, wrappers)
    header_at = saved.find_bytes(part) else panic("the part is missing")
    line_number = lines_of(saved[..header_at]).size + 3
    expect fingerprints.of_patch(saved.replace("\n", ending))
      == :refused("line {line_number}: {undecoded}")
  }
}

test "a boundary means nothing in a mail that isn't multipart" {
  header = each("", "Content-Type: text/plain; boundary=cut\n")
  expect_twins("{headers}{header}\nIt had\n\n--cut\n{flowed_header}\n{message}{diff}", original)
}

// What RFC 5322 lets stand around a header's value.
table Filler     | text: Str {
  space          | " "
  tab            | "\t"
  fold           | "\n "
  fold_by_tab    | "\n\t"
  comment        | "(was base64)"
  other_comment  | "(8bit)"
  nested_comment | "(a (b) 7bit)"
  escapes        | "(a \\) \\( \" \\\\)"
  folded_comment | "(a\n quoted-printable)"
}

table Encoding     | text: Str          | needs_decoding: Bool {
  seven_bit        | "7bit"             | false
  eight_bit        | "8BIT"             | false
  base64           | "base64"           | true
  in_quotes        | "\"Base64\""       | true
  quoted_printable | "Quoted-Printable" | true
}

fn encoding_header(before: [Filler], encoding: Encoding, after: [Filler]) -> Text {
  name = each("Content-Transfer-Encoding:", "content-transfer-encoding :")
  (start, end) = (before.map(filler => filler.text), after.map(filler => filler.text))
  "{name}{start.join("")}{encoding.text}{end.join("")}\n"
}

test "a mail or any part is refused exactly when it's encoded, however its header is written" (
  before: List<Filler>,
  encoding: Encoding,
  after: List<Filler>,
  wrappers: List<Wrapper>,
) {
  header = encoding_header(before, encoding, after)
  whole = nested("Content-Type: text/x-patch\n{header}\n{diff}", wrappers)
  header_at = whole.find_bytes(header) else panic("the header is missing")
  refusal = Answer.refused("line {lines_of(whole[..header_at]).size + 1}: {undecoded}")
  expect fingerprints.of_patch(whole.replace("\n", each("\n", "\r\n")))
    == if encoding.needs_decoding { refusal } else { fingerprints.of_patch(diff) }
}

test "a later mail is refused exactly when it's encoded, below a plain or a flowed patch" (
  before: List<Filler>,
  encoding: Encoding,
) {
  first = each(original, flowed_mail(flowed_header))
  later = "{from_line}Subject: More \n{encoding_header(before, encoding, [])}\nLS0t\n"
  refusal = Answer.refused("line {lines_of(first).size + 3}: {undecoded}")
  expect fingerprints.of_patch(first + later.replace("\n", each("\n", "\r\n")))
    == if encoding.needs_decoding { refusal } else { fingerprints.of_patch(diff) }
}
