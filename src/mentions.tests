// Tries the real Python module on patches from tools that can name a file and leave out its diff.
import ./fingerprints { Answer }
import ./helpers { Few }

// Some of these end as others do.
table Name | path: Str {
  short    | "f"
  longer   | "of"
  nested   | "src/f"
  beside   | "doc/f"
  spaced   | "my f"
}

// What a tool writes of one file. The path goes in place of each *, and its last part for a %.
table Form       | has_diff: Bool | text: Str {
  plain          | true           | "--- a/*\n+++ b/*\n"
  subversion     | true           | "Index: *\n=====\n--- *\t(revision 1)\n+++ *\t(working copy)\n"
  subversion_git | true           | "Index: *\n=====\ndiff --git a/x/* b/x/*\n--- a/x/*\n+++ b/x/*\n"
  cvs            | true           | "Index: *\n=====\nRCS file: *,v\ndiff -u -r1.1 %\n--- %\t1.1\n+++ %\n"
  quilt          | true           | "Index: x/*\n=====\n--- x.orig/*\n+++ x/*\n"
  quilt_ab       | true           | "Index: x/*\n=====\n--- \"a/*\"\n+++ \"b/*\"\n"
  mercurial      | true           | "diff -r 1111 -r 2222 *\n--- a/*\n+++ b/*\n"
  empty          | false          | "Index: empty/*.c\n=====\n"
  deleted        | false          | "Index: * (deleted)\n=====\n"
  svn_binary     | false          | "Index: *\n=====\nCannot display: file marked as a binary type.\n"
  svn_property   | false          | "\nProperty changes on: *\n_____\nName: svn:executable\n   + x\n\n"
  hg_binary      | false          | "diff -r 1111 -r 2222 *\nBinary file * has changed\n"
  diff_binary    | false          | "Binary files a/* and b/* differ\n"
}

data File { name: Name, form: Form }

const hunk = "@@ -1 +1 @@\n-old\n+new\n"

fn File.text(self) -> Text {
  last_part = @name.path.split('/').last() else panic("there's always one")
  @form.text.replace("*", @name.path).replace("%", last_part)
    + if @form.has_diff { hunk } else { "" }
}

fn text_of(files: [File]) -> Text { files.map(file => file.text()).join("") }

fn is_left_out(answer: Answer) -> Bool {
  answer is :refused(reason) and reason.contains("the patch doesn't say how this")
}

test "a patch is accepted exactly when each file that it names has its diff" (files: Few<File>) {
  (start, end) = each(("", ""), ("Subject: Mend\n\nWhy.\n---\n", "-- \nAnn\n"))
  answer = fingerprints.of_patch("{start}{text_of(files)}{end}".replace("\n", each("\n", "\r\n")))
  if files.all(file => file.form.has_diff) {
    expect answer is :fingerprint(_)
  } else {
    expect is_left_out(answer)
  }
}

test "a file with no diff is noticed beside any other, and on an unfinished last line" {
  missing = File { name: :short, form: each(Form.all.filter(form => not form.has_diff)) }.text()
  for form in Form.all.filter(form => form.has_diff) {
    other = File { name: :short, form }.text()
    for patch in [missing, missing + other, other + missing, "{other}-- \nAnn\n{missing}"] {
      expect is_left_out(fingerprints.of_patch(patch))
      if patch.ends_with(missing) { expect is_left_out(fingerprints.of_patch(patch.trim_end())) }
    }
  }
}

test "another file's diff doesn't do for an Index line" {
  (named, other) = each((Name.short, Name.longer), (Name.nested, Name.beside))
  for (name, diffed) in [(named, other), (other, named)] {
    diff = File { name: diffed, form: :plain }.text()
    expect is_left_out(fingerprints.of_patch("Index: {name.path}\n=====\n{diff}"))
  }

  // Here the diff would do, if it had no Index line of its own.
  own = File { name: :short, form: :subversion }.text()
  expect is_left_out(fingerprints.of_patch("Index: src/f\n=====\n{own}"))
}

test "a message may quote any notice of a missing diff above its ---, with either line ending" (
  quoted: Few<File>,
  name: Name,
) {
  quotes = text_of(quoted.filter(file => not file.form.has_diff))
  message = "Subject: Mend\n\n{quotes}---\n".replace("\n", each("\n", "\r\n"))
  for form in Form.all.filter(form => form.has_diff) {
    diff = File { name, form }.text()
    expect fingerprints.of_patch(message + diff) == fingerprints.of_patch(diff)
  }
}
