// Tries the real Python module on generated patches, against a plain model of "the same edit".
import ./fingerprints
import ./helpers { Few, are_same, expect_checks_pass }
import ./patches

// There are few words, so that two lines often nearly match. Some look like parts of a diff.
table Word | text: Str {
  letter   | "x"
  accented | "é"
  space    | " "
  tab      | "\t"
  cr       | "\r"
  dashes   | "-- "
  pluses   | "++ "
  at_signs | "@@ -1 +1 @@"
}

type LineByte = u8 where it != '\n'
type Piece = word(Word) | byte(LineByte)

table Mark | text: Str {
  context  | " "
  removed  | "-"
  added    | "+"
}

data Line { mark: Mark, pieces: List<Piece> }
data Hunk { start: u16, lines: Few<Line> }
pub data File { old_name: Name, name: Name, hunks: Few<Hunk> }
type Name = one | two

fn Piece.bytes(self) -> List<u8> {
  match self {
    :word(word) => word.text.bytes
    :byte(byte) => [byte]
  }
}

fn Line.text(self) -> List<u8> { @pieces.flat_map(piece => piece.bytes()) }

pub fn diff_text(files: [File]) -> List<u8> {
  var text = List<u8>()
  for file in files {
    text.extend("--- a/{file.old_name}\n+++ b/{file.name}\n")
    for hunk in file.hunks {
      old_count = hunk.lines.count(line => line.mark != :added)
      new_count = hunk.lines.count(line => line.mark != :removed)
      text.extend("@@ -{hunk.start},{old_count} +{hunk.start},{new_count} @@\n")
      for line in hunk.lines { text.extend(concat([line.mark.text, line.text(), "\n"])) }
    }
  }

  text
}

fn patch_text(files: [File]) -> List<u8> {
  concat(["Subject: [PATCH] Something\n\n", diff_text(files)])
}

fn collapsed(line: Line) -> List<u8> {
  var text = line.text().replace("\t", " ")
  while text.contains("  ") { text = text.replace("  ", " ") }
  concat([line.mark.text, text])
}

// A diff's hunks are here without their positions or their order.
data Diff { old_name: Name, hunks: List<List<List<u8>>> }

// For each file, the diffs that write it, in the order that they apply.
fn edit_of(files: [File]) -> List<List<Diff>> {
  Name.all.map(name => {
    diffs = files.filter(file => file.name == name)
    diffs.map(file => Diff {
      old_name: file.old_name,
      hunks: file.hunks.map(hunk => hunk.lines.map(collapsed)).sorted(),
    })
  })
}

type Alteration =
  | move(u16)
  | swap_hunks
  | swap_lines
  | swap_files
  | repeat_hunk
  | rename(Name)
  | set_mark(Mark)
  | insert(Piece)

// Two patches that are generated apart are hardly ever close, so the second is made from the first.
fn altered(take files: List<File>, alteration: Alteration, at: Size) -> List<File> {
  edit file = files[at % files.size]
  hunk_at = at % file.hunks.size
  line_at = at % file.hunks[hunk_at].lines.size
  match alteration {
    :move(start) => file.hunks[hunk_at].start = start
    :swap_hunks => file.hunks.swap(0, hunk_at)
    :swap_lines => file.hunks[hunk_at].lines.swap(0, line_at)
    :swap_files => files.reverse()
    :repeat_hunk => file.hunks = [file.hunks[hunk_at], file.hunks[hunk_at]]
    :rename(name) => file.name = name
    :set_mark(mark) => file.hunks[hunk_at].lines[line_at].mark = mark
    :insert(piece) => {
      edit pieces = file.hunks[hunk_at].lines[line_at].pieces
      pieces.insert(at % (pieces.size + 1), piece)
    }
  }

  files
}

test "two patches share a fingerprint exactly when they're the same edit" (
  files: Few<File>,
  alterations: Few<(Alteration, u8)>,
) {
  var others: List<File> = files
  for (alteration, at) in alterations {
    others = altered(others, alteration, at)
    expect are_same(patch_text(files), patch_text(others)) == (edit_of(files) == edit_of(others))
  }
}

// Each unbroken run of removed and added lines, with its file's names.
fn runs_of(files: [File]) -> List<(Name, Name, List<List<u8>>)> {
  var runs = List<(Name, Name, List<List<u8>>)>()
  for file in files {
    for hunk in file.hunks {
      for run in hunk.lines.split_where(line => line.mark == :context) {
        if not run.is_empty() { runs.push((file.old_name, file.name, run.map(collapsed))) }
      }
    }
  }

  runs
}

test "two changes are equal exactly when they're the same lines in the same file" (
  files: Few<File>,
  alterations: Few<(Alteration, u8)>,
) {
  var others: List<File> = files
  for (alteration, at) in alterations { others = altered(others, alteration, at) }

  runs = runs_of(files) + runs_of(others)
  found = fingerprints.changes_of(patch_text(files)) + fingerprints.changes_of(patch_text(others))
  expect found.size == runs.size
  for at, run in runs {
    expect found.map(other => other == found[at]) == runs.map(other => other == run)
    expect found[at].is_blank == run.2.all(line => ["", " ", "\r", " \r"].any(b => line[1..] == b))
  }
}

test "the module passes the checks on any patch" (files: Few<File>, has_crlf: Bool) {
  text = patch_text(files)
  _ = expect_checks_pass(if has_crlf { text.replace("\n", "\r\n") } else { text })
}

// Between them, these lines make whole patches and most kinds of damaged ones.
const stray_lines = [
  "",
  "\r",
  "text",
  "+a",
  "-a",
  " a",
  "-- ",
  "--a",
  "\\ No newline",
  "From x",
  "--- a/one",
  "+++ b/one",
  "diff --git a/one b/one",
  "new mode 100755",
  "GIT binary patch",
  "literal 0",
  "@@ -0,0 +0,0 @@",
  "@@ -1 +1 @@",
  "@@ -999999999999999999,0 +1 @@",
  "@@ -",
]

pub fn damaged(whole: [u8], insertions: [(u8, u8)], size: u8?) -> List<u8> {
  var lines = whole.split('\n').list()
  for (at, choice) in insertions {
    lines.insert(Int(at) % lines.size, stray_lines[Int(choice) % stray_lines.size])
  }

  var contents = lines.join("\n")
  if size is some(kept) { contents.truncate(kept) }
  contents
}

test "a damaged patch is refused, or else passes the checks" (
  files: Few<File>,
  insertions: Few<(u8, u8)>,
  size: u8?,
) {
  _ = expect_checks_pass(damaged(patch_text(files), insertions, size))
}

// Drawn damage seldom lands just where a hunk ends, so this tries every way that one can.
test "the answer doesn't depend on how a hunk is written out, whatever follows it" {
  (last_line, counts) = each(("", "-1 +1"), (" ", "-1 +1"), ("+", "-0,0 +1"), ("-", "-1 +0,0"))
  for first in stray_lines {
    for second in stray_lines {
      contents = "--- a/one\n+++ b/one\n@@ {counts} @@\n{last_line}\n{first}\n{second}\n"
      patch = patches.parse(contents) catch _ { continue }
      expect fingerprints.of_patch(patch.contents()) == fingerprints.of_patch(contents)
      _ = expect_checks_pass(contents)
    }
  }
}

// A signature, a footer or another mail may begin here, and those can hold any text.
fn may_end_the_diffs(line: [u8], previous: [u8]) -> Bool {
  line == "--"
    or line == "-- "
    or line.starts_with("From ")
    or (previous.is_empty() and line.starts_with("--"))
}

test "if a damaged patch is accepted, each line that looks added or removed counts" (
  files: Few<File>,
  insertions: Few<(u8, u8)>,
  size: u8?,
) {
  contents = damaged(patch_text(files), insertions, size)
  :fingerprint(original) = fingerprints.of_patch(contents) else return

  lines = contents.split('\n').list()
  first_hunk = lines.find_where(line => line.starts_with("@@ -")) else return
  for at in first_hunk + 1..lines.size {
    if may_end_the_diffs(lines[at], lines[at - 1]) { break }
    if not (lines[at].starts_with("+") or lines[at].starts_with("-")) { continue }

    // The letter goes before any tab, since a file's name ends there.
    tab = lines[at].find_or_end('\t')
    line = concat([lines[at][..tab], "x", lines[at][tab..]])
    end = lines[..=at].join("\n").size
    lettered = concat([lines[..at].join("\n"), "\n", line, contents[end..]])
    expect fingerprints.of_patch(lettered) is :fingerprint(text) and text != original
  }
}

test "a stray note of a missing newline can't raise a false alarm" {
  start = "--- a/f\n+++ b/f\n@@ -0,0 +1 @@\n+a\n"
  last_hunk = each("@@ -0,0 +0,0 @@\n", "@@ -0,0 +2 @@\n+b\n\\ No newline\n")
  _ = expect_checks_pass("{start}{last_hunk}\\ No newline\n")
}
