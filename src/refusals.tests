// Tries which files the real Python module refuses. mentions.tests, damage.tests and mailed.tests
// do so for generated ones.
import ./fingerprints { of_patch }
import ./helpers { are_same, stray, unsaid }
import ./samples { first_hunk, names, two_hunks }

// Diffs that are damaged or cut short.

test "what can't be read in full is refused, and not fingerprinted in part" {
  (patch, reason) = each(
    (first_hunk, "line 1: this hunk belongs to no file"),
    ("{two_hunks}text\n{first_hunk}", "line 10: this hunk belongs to no file"),
    ("{names}@@@ -1 -1 +1 @@@\n", "line 3: expected a hunk's header"),
    ("{two_hunks}diff --git a/g b/g\nindex 12..34\n", "line 11: expected the changes to a file"),
    ("{two_hunks}{names}", "line 11: expected a hunk's header"),
    ("{two_hunks}diff --git a/g", "line 9: the patch is cut short"),
    ("From 1\n{two_hunks}-- \nFrom 2\n{two_hunks}", "line 12: the file holds more than one patch"),
    ("{two_hunks}\ncommit 1234567\n{two_hunks}", "line 11: the file holds more than one patch"),
    ("Content-Transfer-Encoding: base64\n\nLS0t\n", "line 1: the mail has to be decoded first"),
    (
      "{two_hunks}Binary files a/x and b/x differ\n",
      "line 9: the patch doesn't say how this binary file changes",
    ),
  )

  expect of_patch(patch) == :refused(reason)
}

test "a hunk that doesn't match its header is refused" {
  expect of_patch(two_hunks.replace("-1,2", each("-1,3", "-1,4")))
    == :refused("line 7: the hunk doesn't match the counts in its header")
  expect of_patch(two_hunks.replace("+21", "+x")) == :refused("line 7: expected a hunk's header")
  expect of_patch(two_hunks.replace("last\n", each("la", "")))
    == :refused("line 8: the patch is cut short")
}

test "a hunk that goes on past its counts is refused" {
  expect of_patch(two_hunks + each("+more\n", "-more\n", " more\n", "+more"))
    == :refused("line 9: the hunk doesn't match the counts in its header")
  expect of_patch("{two_hunks}\n+more\n")
    == :refused("line 10: the hunk doesn't match the counts in its header")
}

test "half of a rename or of a change of mode is refused" {
  half = each("old mode 100644", "new mode 100755", "rename from f", "copy to g")
  expect of_patch("diff --git a/f b/g\n{half}\n")
    == :refused("line 3: the file's header is incomplete")
}

test "a rename that's cut off above its hunks isn't taken for a plain rename" {
  rename = "diff --git a/f b/g\nsimilarity index 90%\nrename from f\nrename to g\n"
  expect of_patch(rename) == :refused("line 5: expected the changes to a file")
}

test "binary data that lost its last empty line doesn't swallow what follows" {
  data_lines = "GIT binary patch\nliteral 2\nJcmZQz0ssI600RI3\n"
  rest = each("diff --git a/f.c b/f.c\n{two_hunks}\n", "-- \n2.39.5\n\n")
  expect of_patch("diff --git a/x b/x\nindex 1234567..89abcde 100644\n{data_lines}{rest}")
    == :refused("line 6: expected a binary file's data")
}

test "only an empty file can be added or removed with no hunks" {
  patch = each(
    "diff --git a/x b/x\nnew file mode 100644\nindex 0000000..e69de29\n",
    "diff --git a/x b/x\ndeleted file mode 100644\nindex e69de29..0000000\n",
  )

  expect are_same(patch, patch.replace("e69de29", "e69de29bb2d1"))
  expect of_patch(patch.replace("e69de29", "1234567"))
    == :refused("line 4: expected the changes to a file")
}

// The text around the diffs.

test "text with no diff has no fingerprint" {
  expect of_patch(each("", "Subject: [PATCH 0/2] Hello\n\n f.c | 2 +-\n-- \n")) == :no_diff
}

test "a message can use the words of git's header" {
  message = "Use the\nnew mode of work, and\nrename from now on. That's a\ndelta 5\nin all.\n"
  expect are_same(two_hunks, message + two_hunks)
}

test "the rest of a mail can follow the diff" {
  rest = each(
    "--\n",
    "-- \nAnn\n+1 555 0100\n- sent by phone\n",
    "-- \n  Ann\n",
    "-- \n2.39.5\n\n\n-=-=-=-=-=-\nYou receive all messages sent to this group.\n",
    "\nbase-commit: 1234567\n-- \n2.39.5\n",
    "\n---\nbase-commit: 1234567\n\nBest regards,\n-- \nAnn\n",
    "\n--------------2.39.5--\n\n\n",
    "\n--abc\nContent-Type: text/plain\n\n-----BEGIN PGP SIGNATURE-----\n\n+Ab0\n--abc--\n",
    "\nRange-diff against v1:\n-:  ------- > 1:  1234567 Mend f\n-- \n2.46.0\n",
    "\nInterdiff against v1:\n  @@ -1 +1 @@\n  -a\n  +b\n-- \n2.46.0\n",
    "\ncommit 1234567\n\n- a merge, with no diff\n",
    "Only in b: g.c\n",
  )

  expect are_same(two_hunks, two_hunks + rest)
}

test "a hunk's own empty line doesn't begin a footer" {
  last_line = each(" ", "")
  expect of_patch("{names}@@ -1,2 +1,2 @@\n-a\n+b\n{last_line}\n--more\n")
    == :refused("line 7: {stray}")
}

test "an added or removed line that's outside every hunk is refused" {
  (rest, line_number) = each(
    ("--more\n", 9),
    ("-- \n+more\n", 10),
    ("--\n kept\n\n-more\n", 12),
    ("text\n+more", 10),
    ("@ -30 +31 @@\n-old\n+new\n", 10),
    ("\n--- a/g\n", 10),
    ("--- a/g", 9),
  )

  expect of_patch(two_hunks + rest) == :refused("line {line_number}: {stray}")
}

test "a piece of git's header or of binary data is refused, wherever it is" {
  piece = each(
    "old mode 100644\n",
    "deleted file mode 100755\n",
    "rename from g\nrename to h\n",
    "GIT binary patch\n",
    "literal 0\nHcmV?d00001\n",
  )

  expect of_patch(piece + two_hunks) == :refused("line 1: {stray}")
  expect of_patch(two_hunks + piece) == :refused("line 9: {stray}")
  expect of_patch("{two_hunks}-- \nAnn\n{piece}") == :refused("line 11: {stray}")
  expect of_patch(piece) == :no_diff
}

test "another format of diff isn't passed over beside a unified one" {
  other = each("*** a/g\n--- b/g\n***************\n*** 1 ****\n! a\n", "diff a/g b/g\n\n1c1\n< a\n")
  expect of_patch(other + two_hunks) == :refused("line 3: {stray}")
  expect of_patch(other) == :no_diff
}

test "a change that's only mentioned beside the diffs is refused" {
  notice = each(
    "Submodule lib 1234567..89abcde:\n  > Mend g\n",
    "Submodule lib 1234567...89abcde (commits not present)\n",
    "Submodule lib contains modified content\n",
    "Symbolic links a/g and b/g differ\n",
    "File a/g is a directory while file b/g is a regular file\n",
    "Files a/g and b/g differ\n",
    "Binary files a/g and b/g differ\r\n",
  )

  expect of_patch(two_hunks + notice) == :refused("line 9: {unsaid}")
  expect of_patch(notice + two_hunks) == :refused("line 1: {unsaid}")
  expect of_patch("Subject: Mend\n---\n{notice}{two_hunks}") == :refused("line 3: {unsaid}")

  // People paste these into their messages.
  expect are_same(two_hunks, "Subject: Mend\n\n{notice}---\n{two_hunks}")
}
