// Tries which patches the real Python module takes for the same edit. model.tests does so for
// generated ones.
import ./fingerprints { of_patch }
import ./helpers { are_same }
import ./samples { first_hunk, names, second_hunk, two_hunks }

// What doesn't count.

test "the mail around a diff is ignored" {
  mail = "From: Ann\nSubject: [PATCH] Mend f\n\n--- Why\n- a list\n---\n f.c | 3 ++-\n\n"
  git_header = "diff --git a/f.c b/f.c\nindex 1234567..89abcde 100644\n"
  expect are_same(two_hunks, "{mail}{git_header}{two_hunks}-- \n2.39.5\n\n")
  expect are_same(two_hunks, two_hunks.replace("\n", "\r\n"))
  expect are_same(two_hunks, two_hunks.replace("f.c\n", "f.c\t2020-01-01 10:00:00\n"))
}

test "line numbers, headings and the order of hunks and files are ignored" {
  expect are_same(two_hunks, two_hunks.replace("-1,2 +1,2 @@", "-71,2 +90,2 @@ int main()"))
  expect are_same(two_hunks, "{names}{second_hunk}{first_hunk}")

  other = two_hunks.replace("f.c", "g.c")
  expect are_same(two_hunks + other, other + two_hunks)
}

test "a run of spaces and tabs counts as one space" {
  expect are_same(two_hunks, two_hunks.replace(" line", each("\tline", "  line", " \t \tline")))
  expect not are_same(
    two_hunks,
    two_hunks.replace("new line", each("newline", " new line", "new line ")),
  )
}

test "an empty context line may have lost its space" {
  expect are_same(two_hunks.replace(" keep", " "), two_hunks.replace(" keep", ""))
}

// What counts.

test "different edits have different fingerprints" {
  (part, replacement) = each(
    ("new line", "new lime"),
    ("old line", "Old line"),
    ("new line", "new line\r"),
    ("keep", "kept"),
    ("f.c", "g.c"),
    ("b/f.c", "b/g.c"),
    ("-old line\n+new line", "-new line\n+old line"),
    (" keep\n-old line\n+new line", "-old line\n+new line\n keep"),
    ("-20,0 +21 @@\n+", "-20 +21,0 @@\n-"),
    (second_hunk, ""),
    (second_hunk, "{second_hunk}{second_hunk}"),
    (second_hunk, "{second_hunk}{second_hunk}{second_hunk}"),
  )

  expect not are_same(two_hunks, two_hunks.replace(part, replacement))
}

test "it matters which file a hunk is in" {
  other = names.replace("f.c", "g.c")
  expect not are_same(
    "{names}{first_hunk}{other}{second_hunk}",
    "{names}{second_hunk}{other}{first_hunk}",
  )
}

test "two diffs of one file count in their order" {
  undo = first_hunk.replace("-old line\n+new line", "-new line\n+old line")
  expect not are_same("{names}{first_hunk}{names}{undo}", "{names}{undo}{names}{first_hunk}")
}

test "two diffs of one file count in their order, even if their backups have different names" {
  first = "--- f.orig\n+++ f\n@@ -1 +1 @@\n-a\n+b\n"
  second = "--- f~\n+++ f\n@@ -1 +1 @@\n-b\n+a\n"
  expect not are_same(first + second, second + first)
}

test "a missing final newline counts, in any language" {
  hunk = "{names}@@ -1 +1 @@\n"
  expect not are_same("{hunk}-a\n+a\n", "{hunk}-a\n+a\n\\ No newline\n")
  expect not are_same("{hunk}-a\n\\ No newline\n+a\n", "{hunk}-a\n+a\n\\ No newline\n")
  expect are_same("{hunk}-a\n+a\n\\ Kein Zeilenumbruch\n", "{hunk}-a\n+a\n\\ No newline\n")
}

test "changed lines that look like headers are part of their hunk" {
  hunk = "{names}@@ -1,2 +1,2 @@\n--- a/x\n+++ b/x\n-- \n"
  expect not are_same("{hunk}+a\n", "{hunk}+b\n")
}

test "bytes that aren't UTF-8 count" {
  start = "{names}@@ -0,0 +1 @@\n+"
  expect not are_same(concat([start, [0xe8, '\n']]), concat([start, [0xe9, '\n']]))
}

test "modes and renames count, but the rest of the file doesn't" {
  mode = "diff --git a/f b/f\nold mode 100644\nnew mode 100755\n"
  expect not are_same(mode, mode.replace("755", "600"))
  expect not are_same(mode, mode.replace("/f", "/g"))

  rename = "diff --git a/f b/g\nsimilarity index 100%\nrename from f\nrename to g\n"
  expect not are_same(rename, rename.replace("rename", "copy"))

  edited = "{rename}--- a/f\n+++ b/g\n{first_hunk}"
  expect are_same(edited.replace("100%", "90%"), edited.replace("100%", "95%"))
}

test "git's header keeps its file when another file's plain diff follows" {
  header = each(
    "diff --git a/g b/g\nold mode 100644\nnew mode 100755\n",
    "diff --git a/g b/g\nnew file mode 100644\nindex 0000000..e69de29\n",
  )

  expect not are_same(header + two_hunks, header.replace("/g", each("/h", "/f.c")) + two_hunks)
}

test "a binary file counts by its data, or else by the ids of its contents" {
  header = "diff --git a/x b/x\nindex 1234567..89abcde 100644\n"
  notice = "{header}Binary files a/x and b/x differ\n"
  expect not are_same(notice, notice.replace("89abcde", "89abcdf"))

  blocks = "{header}GIT binary patch\nliteral 2\nJcmZQz0ssI600RI3\n\nliteral 0\nHcmV?d00001\n\n"
  expect are_same(blocks, "{blocks}-- \n2.39.5\n")
  expect not are_same(blocks, blocks.replace("RI3", "RI4"))
  expect of_patch(blocks.trim()) == :refused("line 8: the patch is cut short")
}
