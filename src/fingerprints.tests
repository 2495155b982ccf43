// These tests call the real Python module, unless they give the port a fake.
import grants
import sim
import ./helpers { are_same, fingerprint, stray, unsaid }

const inbox = embed "../testdata/inbox/"
const names = "--- a/f.c\n+++ b/f.c\n"
const first_hunk = "@@ -1,2 +1,2 @@\n keep\n-old line\n+new line\n"
const second_hunk = "@@ -20,0 +21 @@\n+last\n"
const diff = "{names}{first_hunk}{second_hunk}"

test "the mail around a diff is ignored" {
  mail = "From: Ann\nSubject: [PATCH] Mend f\n\n--- Why\n- a list\n---\n f.c | 3 ++-\n\n"
  git_header = "diff --git a/f.c b/f.c\nindex 1234567..89abcde 100644\n"
  expect are_same(diff, "{mail}{git_header}{diff}-- \n2.39.5\n\n")
  expect are_same(diff, diff.replace("\n", "\r\n"))
  expect are_same(diff, diff.replace("f.c\n", "f.c\t2020-01-01 10:00:00\n"))
}

test "line numbers, headings and the order of hunks and files are ignored" {
  expect are_same(diff, diff.replace("-1,2 +1,2 @@", "-71,2 +90,2 @@ int main()"))
  expect are_same(diff, "{names}{second_hunk}{first_hunk}")

  other = diff.replace("f.c", "g.c")
  expect are_same(diff + other, other + diff)
}

test "a run of spaces and tabs counts as one space" {
  expect are_same(diff, diff.replace(" line", each("\tline", "  line", " \t \tline")))
  expect not are_same(diff, diff.replace("new line", each("newline", " new line", "new line ")))
}

test "an empty context line may have lost its space" {
  expect are_same(diff.replace(" keep", " "), diff.replace(" keep", ""))
}

test "a hunk's own empty line doesn't begin a footer" {
  last_line = each(" ", "")
  expect of_patch("{names}@@ -1,2 +1,2 @@\n-a\n+b\n{last_line}\n--more\n")
    == :refused("line 7: {stray}")
}

test "different edits have different fingerprints" {
  (part, replacement) = each(
    ("new line", "new lime"),
    ("old line", "Old line"),
    ("new line", "new line\r"),
    ("keep", "kept"),
    ("f.c", "g.c"),
    ("b/f.c", "b/g.c"),
    ("-old line\n+new line", "-new line\n+old line"),
    (" keep\n-old line\n+new line", "-old line\n+new line\n keep"),
    ("-20,0 +21 @@\n+", "-20 +21,0 @@\n-"),
    (second_hunk, ""),
    (second_hunk, "{second_hunk}{second_hunk}"),
    (second_hunk, "{second_hunk}{second_hunk}{second_hunk}"),
  )

  expect not are_same(diff, diff.replace(part, replacement))
}

test "it matters which file a hunk is in" {
  other = names.replace("f.c", "g.c")
  expect not are_same(
    "{names}{first_hunk}{other}{second_hunk}",
    "{names}{second_hunk}{other}{first_hunk}",
  )
}

test "two diffs of one file count in their order" {
  undo = first_hunk.replace("-old line\n+new line", "-new line\n+old line")
  expect not are_same("{names}{first_hunk}{names}{undo}", "{names}{undo}{names}{first_hunk}")
}

test "two diffs of one file count in their order, even if their backups have different names" {
  first = "--- f.orig\n+++ f\n@@ -1 +1 @@\n-a\n+b\n"
  second = "--- f~\n+++ f\n@@ -1 +1 @@\n-b\n+a\n"
  expect not are_same(first + second, second + first)
}

test "a missing final newline counts, in any language" {
  hunk = "{names}@@ -1 +1 @@\n"
  expect not are_same("{hunk}-a\n+a\n", "{hunk}-a\n+a\n\\ No newline\n")
  expect not are_same("{hunk}-a\n\\ No newline\n+a\n", "{hunk}-a\n+a\n\\ No newline\n")
  expect are_same("{hunk}-a\n+a\n\\ Kein Zeilenumbruch\n", "{hunk}-a\n+a\n\\ No newline\n")
}

test "changed lines that look like headers are part of their hunk" {
  hunk = "{names}@@ -1,2 +1,2 @@\n--- a/x\n+++ b/x\n-- \n"
  expect not are_same("{hunk}+a\n", "{hunk}+b\n")
}

test "bytes that aren't UTF-8 count" {
  start = "{names}@@ -0,0 +1 @@\n+"
  expect not are_same(concat([start, [0xe8, '\n']]), concat([start, [0xe9, '\n']]))
}

test "modes and renames count, but the rest of the file doesn't" {
  mode = "diff --git a/f b/f\nold mode 100644\nnew mode 100755\n"
  expect not are_same(mode, mode.replace("755", "600"))
  expect not are_same(mode, mode.replace("/f", "/g"))

  rename = "diff --git a/f b/g\nsimilarity index 100%\nrename from f\nrename to g\n"
  expect not are_same(rename, rename.replace("rename", "copy"))

  edited = "{rename}--- a/f\n+++ b/g\n{first_hunk}"
  expect are_same(edited.replace("100%", "90%"), edited.replace("100%", "95%"))
}

test "git's header keeps its file when another file's plain diff follows" {
  header = each(
    "diff --git a/g b/g\nold mode 100644\nnew mode 100755\n",
    "diff --git a/g b/g\nnew file mode 100644\nindex 0000000..e69de29\n",
  )

  expect not are_same(header + diff, header.replace("/g", each("/h", "/f.c")) + diff)
}

test "removing a file with diff -N isn't the same as emptying it" {
  emptied = "--- a/f\n+++ b/f\t2020-01-01 10:00:00 +0000\n@@ -1 +0,0 @@\n-a\n"
  removed = emptied.replace("2020-01-01 10:00:00 +0000", "1970-01-01 00:00:00 +0000")
  expect not are_same(emptied, removed)
  expect are_same(
    removed,
    removed.replace("1970-01-01 00:00:00 +0000", "1969-12-31 19:00:00 -0500"),
  )
}

test "a removed file's date can be in the older form" {
  emptied = "--- a/f\n+++ b/f\tTue Jan  7 10:00:00 2020\n@@ -1 +0,0 @@\n-a\n"
  expect not are_same(
    emptied,
    emptied.replace("Tue Jan  7 10:00:00 2020", "Thu Jan  1 00:00:00 1970"),
  )
}

test "a file that's dated 1970 but keeps some lines isn't removed" {
  expect are_same(diff, diff.replace("f.c\n", "f.c\t1970-01-01 00:00:01.000000000 +0000\n"))
}

// What can follow a file's name, and whether it says that there's no such file.
const stamps = [
  ("", false),
  ("\t2020-01-07 10:00:00.000000000 +0000", false),
  ("\t1970-01-10 00:00:00.000000000 +0000", false),
  ("\tWed Jan  1 00:00:00 2020", false),
  ("\tThu Dec 31 00:00:00 1970", false),
  ("\t11 Jan 1970 00:00:00 -0000\t1.1", false),
  ("\t(working copy)", false),
  ("\t1970-01-01 00:00:00.000000000 +0000", true),
  ("\t1970-01-01 14:00:00.000000000 +1400", true),
  ("\t1969-12-31 19:00:00 -0500", true),
  ("\tThu Jan  1 00:00:00 1970", true),
  ("\tThu Jan 01 01:00:00 1970 +0100", true),
  ("\tWed Dec 31 19:00:00 1969", true),
  ("\t1970-01-01", true),
  ("\t1 Jan 1970 00:00:00 -0000\t1.1", true),
  ("\t31 Dec 1969 19:00:00 -0500", true),
  ("\t(nonexistent)", true),
  ("\t(.../trunk/f)\t(nonexistent)", true),
]

test "a time matters only if it says that the file is gone, and no line is left" {
  (hunks, leaves_lines) = each(
    ("@@ -1 +0,0 @@\n-a\n", false),
    ("@@ -1,2 +0,0 @@\n-a\n-b\n\\ No newline\n", false),
    ("@@ -1,2 +1 @@\n-a\n b\n", true),
    ("@@ -1 +1 @@\n-a\n+b\n", true),
    ("@@ -1 +0,0 @@\n-a\n{second_hunk}", true),
  )

  (stamp, is_gone) = each(stamps)
  (other_stamp, is_other_gone) = each(stamps)
  expect are_same(
    "--- a/f\n+++ b/f{stamp}\n{hunks}",
    "--- a/f{stamp}\n+++ b/f{other_stamp}\n{hunks}",
  ) == (leaves_lines or is_gone == is_other_gone)
}

fn edit_in(patch: Str) -> (Text, List<Change>) { (fingerprint(patch), changes_of(patch)) }

test "a file is created or removed exactly when it's missing on one side, however that's written" {
  set_time_limit(120s)
  (hunks, has_old_lines, has_new_lines) = each(
    ("@@ -0,0 +1 @@\n+a\n\\ No newline\n", false, true),
    ("@@ -1 +0,0 @@\n-a\n\\ No newline\n", true, false),
    ("@@ -1 +1,2 @@\n+a\n\n", true, true),
    ("@@ -1,2 +1 @@\n-a\n b\n", true, true),
    ("@@ -1 +0,0 @@\n-a\n{second_hunk}", true, true),
  )

  (path, (a, b)) = (each("f", "a/f", "b/f", "my file"), each(("a/", "b/"), ("", "")))
  for (old_stamp, is_old_gone) in stamps {
    for (new_stamp, is_new_gone) in stamps {
      from = if is_old_gone and not has_old_lines { "/dev/null" } else { "a/{path}" }
      to = if is_new_gone and not has_new_lines { "/dev/null" } else { "b/{path}" }
      expected = edit_in("--- {from}\n+++ {to}\n{hunks}")
      expect edit_in("--- {a}{path}{old_stamp}\n+++ {b}{path}{new_stamp}\n{hunks}") == expected
      if a.is_empty() { continue }
      expect edit_in("--- {from}{old_stamp}\n+++ {to}{new_stamp}\n{hunks}") == expected
    }
  }
}

test "Subversion's --git creates or removes a file as git does" {
  (header, stamped, plain, hunk) = each(
    ("new", "a/f\t(nonexistent)\n+++ b/f", "/dev/null\n+++ b/f", "@@ -0,0 +1 @@\n+a\n"),
    ("deleted", "a/f\n+++ b/f\t(nonexistent)", "a/f\n+++ /dev/null", "@@ -1 +0,0 @@\n-a\n"),
  )

  start = "diff --git a/f b/f\n{header} file mode 100644\n--- "
  expect edit_in("{start}{stamped}\n{hunk}") == edit_in("{start}{plain}\n{hunk}")
}

test "a file that's missing on both sides keeps its name" {
  (from, to) = each(("a/f", "b/f"), ("/dev/null", "b/f"), ("a/f", "/dev/null"))
  patch = "--- {from}\t(nonexistent)\n+++ {to}\t(nonexistent)\n@@ -0,0 +0,0 @@\n"
  expect not are_same(patch, patch.replace("/f", "/g"))
}

test "text with no diff has no fingerprint" {
  expect of_patch(each("", "Subject: [PATCH 0/2] Hello\n\n f.c | 2 +-\n-- \n")) == :no_diff
}

test "a hunk that doesn't match its header is refused" {
  expect of_patch(diff.replace("-1,2", each("-1,3", "-1,4")))
    == :refused("line 7: the hunk doesn't match the counts in its header")
  expect of_patch(diff.replace("+21", "+x")) == :refused("line 7: expected a hunk's header")
  expect of_patch(diff.replace("last\n", each("la", "")))
    == :refused("line 8: the patch is cut short")
}

test "a hunk that goes on past its counts is refused" {
  expect of_patch(diff + each("+more\n", "-more\n", " more\n", "+more"))
    == :refused("line 9: the hunk doesn't match the counts in its header")
  expect of_patch("{diff}\n+more\n")
    == :refused("line 10: the hunk doesn't match the counts in its header")
}

test "an added or removed line that's outside every hunk is refused" {
  (rest, line_number) = each(
    ("--more\n", 9),
    ("-- \n+more\n", 10),
    ("--\n kept\n\n-more\n", 12),
    ("text\n+more", 10),
    ("@ -30 +31 @@\n-old\n+new\n", 10),
    ("\n--- a/g\n", 10),
    ("--- a/g", 9),
  )

  expect of_patch(diff + rest) == :refused("line {line_number}: {stray}")
}

test "a piece of git's header or of binary data is refused, wherever it is" {
  piece = each(
    "old mode 100644\n",
    "deleted file mode 100755\n",
    "rename from g\nrename to h\n",
    "GIT binary patch\n",
    "literal 0\nHcmV?d00001\n",
  )

  expect of_patch(piece + diff) == :refused("line 1: {stray}")
  expect of_patch(diff + piece) == :refused("line 9: {stray}")
  expect of_patch("{diff}-- \nAnn\n{piece}") == :refused("line 11: {stray}")
  expect of_patch(piece) == :no_diff
}

test "another format of diff isn't passed over beside a unified one" {
  other = each("*** a/g\n--- b/g\n***************\n*** 1 ****\n! a\n", "diff a/g b/g\n\n1c1\n< a\n")
  expect of_patch(other + diff) == :refused("line 3: {stray}")
  expect of_patch(other) == :no_diff
}

test "half of a rename or of a change of mode is refused" {
  half = each("old mode 100644", "new mode 100755", "rename from f", "copy to g")
  expect of_patch("diff --git a/f b/g\n{half}\n")
    == :refused("line 3: the file's header is incomplete")
}

test "a rename that's cut off above its hunks isn't taken for a plain rename" {
  rename = "diff --git a/f b/g\nsimilarity index 90%\nrename from f\nrename to g\n"
  expect of_patch(rename) == :refused("line 5: expected the changes to a file")
}

test "a message can use the words of git's header" {
  message = "Use the\nnew mode of work, and\nrename from now on. That's a\ndelta 5\nin all.\n"
  expect are_same(diff, message + diff)
}

test "the rest of a mail can follow the diff" {
  rest = each(
    "--\n",
    "-- \nAnn\n+1 555 0100\n- sent by phone\n",
    "-- \n  Ann\n",
    "-- \n2.39.5\n\n\n-=-=-=-=-=-\nYou receive all messages sent to this group.\n",
    "\nbase-commit: 1234567\n-- \n2.39.5\n",
    "\n---\nbase-commit: 1234567\n\nBest regards,\n-- \nAnn\n",
    "\n--------------2.39.5--\n\n\n",
    "\n--abc\nContent-Type: text/plain\n\n-----BEGIN PGP SIGNATURE-----\n\n+Ab0\n--abc--\n",
    "\nRange-diff against v1:\n-:  ------- > 1:  1234567 Mend f\n-- \n2.46.0\n",
    "\nInterdiff against v1:\n  @@ -1 +1 @@\n  -a\n  +b\n-- \n2.46.0\n",
    "\ncommit 1234567\n\n- a merge, with no diff\n",
    "Only in b: g.c\n",
  )

  expect are_same(diff, diff + rest)
}

test "what can't be read in full is refused, and not fingerprinted in part" {
  (patch, reason) = each(
    (first_hunk, "line 1: this hunk belongs to no file"),
    ("{diff}text\n{first_hunk}", "line 10: this hunk belongs to no file"),
    ("{names}@@@ -1 -1 +1 @@@\n", "line 3: expected a hunk's header"),
    ("{diff}diff --git a/g b/g\nindex 12..34\n", "line 11: expected the changes to a file"),
    ("{diff}{names}", "line 11: expected a hunk's header"),
    ("{diff}diff --git a/g", "line 9: the patch is cut short"),
    ("From 1\n{diff}-- \nFrom 2\n{diff}", "line 12: the file holds more than one patch"),
    ("{diff}\ncommit 1234567\n{diff}", "line 11: the file holds more than one patch"),
    ("Content-Transfer-Encoding: base64\n\nLS0t\n", "line 1: the mail has to be decoded first"),
    (
      "{diff}Binary files a/x and b/x differ\n",
      "line 9: the patch doesn't say how this binary file changes",
    ),
  )

  expect of_patch(patch) == :refused(reason)
}

test "a change that's only mentioned beside the diffs is refused" {
  notice = each(
    "Submodule lib 1234567..89abcde:\n  > Mend g\n",
    "Submodule lib 1234567...89abcde (commits not present)\n",
    "Submodule lib contains modified content\n",
    "Symbolic links a/g and b/g differ\n",
    "File a/g is a directory while file b/g is a regular file\n",
    "Files a/g and b/g differ\n",
    "Binary files a/g and b/g differ\r\n",
  )

  expect of_patch(diff + notice) == :refused("line 9: {unsaid}")
  expect of_patch(notice + diff) == :refused("line 1: {unsaid}")
  expect of_patch("Subject: Mend\n---\n{notice}{diff}") == :refused("line 3: {unsaid}")

  // People paste these into their messages.
  expect are_same(diff, "Subject: Mend\n\n{notice}---\n{diff}")
}

test "a binary file counts by its data, or else by the ids of its contents" {
  header = "diff --git a/x b/x\nindex 1234567..89abcde 100644\n"
  notice = "{header}Binary files a/x and b/x differ\n"
  expect not are_same(notice, notice.replace("89abcde", "89abcdf"))

  blocks = "{header}GIT binary patch\nliteral 2\nJcmZQz0ssI600RI3\n\nliteral 0\nHcmV?d00001\n\n"
  expect are_same(blocks, "{blocks}-- \n2.39.5\n")
  expect not are_same(blocks, blocks.replace("RI3", "RI4"))
  expect of_patch(blocks.trim()) == :refused("line 8: the patch is cut short")
}

test "binary data that lost its last empty line doesn't swallow what follows" {
  data_lines = "GIT binary patch\nliteral 2\nJcmZQz0ssI600RI3\n"
  rest = each("diff --git a/f.c b/f.c\n{diff}\n", "-- \n2.39.5\n\n")
  expect of_patch("diff --git a/x b/x\nindex 1234567..89abcde 100644\n{data_lines}{rest}")
    == :refused("line 6: expected a binary file's data")
}

test "only an empty file can be added or removed with no hunks" {
  patch = each(
    "diff --git a/x b/x\nnew file mode 100644\nindex 0000000..e69de29\n",
    "diff --git a/x b/x\ndeleted file mode 100644\nindex e69de29..0000000\n",
  )

  expect are_same(patch, patch.replace("e69de29", "e69de29bb2d1"))
  expect of_patch(patch.replace("e69de29", "1234567"))
    == :refused("line 4: expected the changes to a file")
}

test "each file in a folder gets the answer that its contents would" {
  expected = inbox.map(((name, patch)) => Entry { name: name.bytes, answer: of_patch(patch) })
  expect of_folder(grants.readable("testdata/inbox")) == expected
}

type FixedAnswer { text: Text }

FixedAnswer is Fingerprinter {
  fn fingerprint_patch(self, _patch: [u8]) -> Fingerprinter.fingerprint_patch {
    :ok(:fingerprint(@text))
  }

  fn fingerprint_folder(self, _folder: grants.Readable) -> Fingerprinter.fingerprint_folder {
    :ok([
      Entry { name: ['a'], answer: :fingerprint("0".repeat(40)) },
      Entry { name: ['b'], answer: :fingerprint(@text) },
    ])
  }

  fn list_changes(self, _patch: [u8]) -> Fingerprinter.list_changes { :ok([]) }
}

test "40 lowercase hex characters are accepted" {
  text = "0123456789abcdef".repeat(3).first_bytes(40)
  with Fingerprinter = FixedAnswer { text } {
    expect of_patch(diff) == :fingerprint(text)
    expect of_folder(grants.readable("inbox"))[1].answer == :fingerprint(text)
  }
}

test "anything else is refused as it arrives" {
  sim.allow_panics(2)
  text = "a".repeat(39) + each("", "aa", "A", "g", "`", "/", ":", " ", "a\n")
  with Fingerprinter = FixedAnswer { text } {
    expect of_patch(diff) fails :bad_answer
    expect of_folder(grants.readable("inbox")) fails :bad_answer
  }
}

test "each way to create or remove a file has the known fingerprint, and filling or emptying another" {
  (epoch, now) = ("1970-01-01 00:00:00.000000000 +0000", "2027-01-07 10:00:00.000000000 +0000")
  (fresh, gone) = ("@@ -0,0 +1 @@\n+fresh\n", "@@ -1 +0,0 @@\n-old\n")
  created = "663a5501d6312a86022b7936529f2b545ef1ea44"
  removed = "f6c6bd69899a3832a8c82e9c1f5327c26847c7c7"
  cases: List<(Text, Text, Text, Text)> = [
    ("/dev/null", "b/n", fresh, created),
    ("a/n\t{epoch}", "b/n\t{now}", fresh, created),
    ("n\t(nonexistent)", "n\t(working copy)", fresh, created),
    (
      "b/n\t(nonexistent)",
      "b/n\t(working copy)",
      fresh,
      "7b5e50fead6baeb65529e71a126666d277b117d5",
    ),
    ("n\t(revision 1)", "n\t(working copy)", fresh, "ae971263b4f18e55bef1f8afa76ec8eda359547e"),
    ("a/f", "/dev/null", gone, removed),
    ("a/f\t{now}", "/dev/null\t{epoch}", gone, removed),
    (
      "a/f\tWed Jan 06 10:00:00 2027 +0000",
      "/dev/null\tThu Jan 01 00:00:00 1970 +0000",
      gone,
      removed,
    ),
    ("a/f\t{now}", "b/f\t{epoch}", gone, removed),
    ("f\t(revision 1)", "f\t(nonexistent)", gone, removed),
    ("a/f\t{now}", "b/f\t{now}", gone, "28ceefb46a666b8bfdc9a36f70c3aa1407563d3f"),
  ]

  for (from, to, hunk, expected) in cases {
    expect fingerprint("--- {from}\n+++ {to}\n{hunk}") == expected
  }
}
