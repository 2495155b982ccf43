// Tries the real Python module and the checks on patches as mail programs save them.
import ./checks { Checks }
import ./damage
import ./fingerprints { Answer }
import ./model { Few }

const from_line = "From 4291598b4b350a3a1f345a9defb14f39465a0263 Mon Sep 17 00:00:00 2001\n"
const headers = "From: A <a@example.org>\nSubject: [PATCH] Shout three\n"
const message = "---\n f | 2 +-\n\n"

const diff = "diff --git a/f b/f\nindex 94dfee1..5639aff 100644\n--- a/f\n+++ b/f\n"
  + "@@ -1,5 +1,5 @@\n one\n \n   two\n-three\n+THREE and a long line\n four\n"

const signature = "-- \n2.39.5\n\n"
const mail = "{headers}\n{message}{diff}{signature}"
const original = "{from_line}{mail}"

// The module's answer and, if that's a fingerprint, the report on its checks.
fn outcome(contents: [u8]) -> (Answer, Text) {
  answer = fingerprints.of_patch(contents)
  var found = Checks()
  match answer {
    :fingerprint(text) => found.check_patch("p", contents, text)
    :no_diff => found.check_skipped("p", contents)
    :refused(_) => {}
  }

  expect found.failures == []
  (answer, found.report())
}

fn expect_twins(saved: [u8], plain: [u8]) {
  expected = outcome(plain)
  expect expected.0 is :fingerprint(_)
  expect outcome(saved) == expected
}

fn with_crlf(text: Str) -> Text { text.replace("\n", "\r\n") }

test "a mail in CR LF is found, though its first or last line has no CR" {
  expect fingerprints.of_patch(original) == :fingerprint("ceca059a860f0dfd0bbd5ccb6bcf3ea0bcd7b346")
  expect_twins(from_line + with_crlf(mail), original)
  expect_twins(with_crlf(original) + "\n", original)
  expect_twins(from_line + with_crlf(mail.trim_suffix(signature)), original)
}

test "a CR of the patched file counts, whatever mail did" {
  adds_cr = diff.replace("long line", "long line\r")
  plain = original.replace(diff, adds_cr)
  expect fingerprints.of_patch(plain) == :fingerprint("f969813af9062c1eec2619c0636bf8b35c827263")
  expect_twins(from_line + with_crlf(mail.replace(diff, adds_cr)), plain)
  expect_twins(with_crlf("{from_line}{headers}\n{message}") + adds_cr + signature, plain)
}

test "a diff that begins with CR LF and has a line without it is refused" {
  expect fingerprints.of_patch(with_crlf(original).replace("-three\r", "-three"))
    == :refused("line 16: the diff has mixed line endings")
  expect fingerprints.of_patch("--- a/f\r\n+++ b/f\n@@ -0,0 +1 @@\n+a\n")
    == :refused("line 2: the diff has mixed line endings")
}

const flowed_header = "Content-Type: text/plain; charset=UTF-8; format=flowed\n"
const delsp_header = "content-type: text/plain;\n\tFormat=\"Flowed\";\n DelSp=yes\n"

// A mailer puts a second space before each context line, and strips an empty one.
fn stuffed(text: Str) -> Text { text.replace("\n \n", "\n\n").replace("\n ", "\n  ") }

fn flowed_mail(header: Str) -> Text {
  "{from_line}{headers}{header}\n{stuffed("{message}{diff}{signature}")}"
}

test "a flowed mail is found" { expect_twins(flowed_mail(flowed_header), original) }

test "so is one with a wrapped line" {
  wrapped = flowed_mail(flowed_header).replace("a long", "a \nlong")
  expect_twins(wrapped, original)
  expect_twins(from_line + with_crlf(wrapped.trim_prefix(from_line)), original)
  expect_twins(flowed_mail(delsp_header).replace("and a long", "an \nd a  \nlong"), original)
}

test "delsp=yes drops the space where a line was wrapped" {
  saved = flowed_mail(flowed_header.replace("\n", "; delsp=yes\n"))
    .replace("a long line", "a \nlong  line")
  expect fingerprints.of_patch(saved) == :fingerprint("020203e25bf2d2fbf96c8f6bf638c6d3422e2f1b")
  expect_twins(saved, original.replace("a long line", "along  line"))
}

test "a subject or a message can talk of format=flowed" {
  subject = "Cope with format=flowed\n\nMail that says\n{flowed_header}went wrong.\n"
  expect_twins(original.replace("Shout three\n\n", subject), original)
}

test "a damaged flowed mail is refused, at its line in the saved file" {
  saved = flowed_mail(flowed_header)
    .replace("\n---\n", "\nA message that was \nwrapped.\n---\n")
    .replace("  four", " four")
  expect fingerprints.of_patch(saved)
    == :refused("line 21: the hunk doesn't match the counts in its header")
}

// Generated hunks, whose lines often end in a space or a CR, or else one of each kind of diff.
type Diff = hunks(model.File) | sample(u8)

fn diff_lines(diffs: [Diff]) -> List<List<u8>> {
  diffs.flat_map(drawn => {
    text: List<u8> = match drawn {
      :hunks(file) => model.diff_text([file])
      :sample(choice) => concat([damage.diffs[Int(choice) % damage.diffs.size], "\n"])
    }

    lines_of(text)
  })
}

fn lines_of(text: [u8]) -> List<List<u8>> {
  text.split_inclusive('\n').map(line => copy line[..line.size - 1])
}

fn ended(lines: [List<u8>], ending: Str) -> List<u8> {
  lines.flat_map(line => concat([line, ending]))
}

// Each bit says whether one of the lines gets a CR.
fn with_some_crs(text: Str, bits: u8) -> List<u8> {
  var saved = List<u8>()
  for at, line in lines_of(text) {
    saved.extend(ended([line], if (bits >> (at % 8)) & 1 == 1 { "\r\n" } else { "\n" }))
  }

  saved
}

test "diffs in CR LF are the same patch, whichever lines around them have a CR" (
  diffs: Few<Diff>,
  more_diffs: Few<Diff>,
  bits: (u8, u8, u8),
) {
  before = "{from_line}{headers}\n{message}"
  between = "Only in b: g\ndiff -ru a/f b/f\n"
  after = each("", "\n", signature, "\n--\nThe list's footer\n- its address\n")
  first = diff_lines(diffs)
  second = diff_lines(more_diffs)
  expect_twins(
    concat([
      with_some_crs(before, bits.0),
      ended(first, "\r\n"),
      with_some_crs(between, bits.1),
      ended(second, "\r\n"),
      with_some_crs(after, bits.2),
    ]),
    concat([before, ended(first, "\n"), between, ended(second, "\n"), after]),
  )
}

test "whichever later line of the diffs has no CR, the file is refused at that line" (
  diffs: Few<Diff>,
) {
  lines = diff_lines(diffs)
  for at in 1..lines.size {
    saved = concat([
      ended(lines[..at], "\r\n"),
      lines[at].trim_end_chars("\r"),
      "\n",
      ended(lines[at + 1..], "\r\n"),
    ])

    expect fingerprints.of_patch(saved)
      == :refused("line {at + 1}: the diff has mixed line endings")
  }
}

test "a CR at the end of any added line counts, in LF and in CR LF" (diffs: Few<Diff>) {
  ending = each("\n", "\r\n")
  lines = diff_lines(diffs) + lines_of(diff)
  unchanged = fingerprints.of_patch(ended(lines, ending))
  for at, line in lines {
    if not line.starts_with("+") or line.starts_with("+++ ") { continue }
    var changed = copy lines
    changed[at].push('\r')
    answer = fingerprints.of_patch(ended(changed, ending))
    expect answer is :fingerprint(_) and answer != unchanged
  }
}
