// Tries how the real Python module splits a patch into changes. model.tests does so for hunks.
import ./damage
import ./fingerprints { changes_of }

const names = "--- a/f\n+++ b/f\n"
const git_line = "diff --git a/f b/f\n"
const mode = "old mode 100644\nnew mode 100755\n"
const hunk = "@@ -1 +1 @@\n-old\n+new\n"
const no_newline = "\\ No newline at end of file\n"

test "a change is the same whatever its context or position" {
  expect changes_of("{names}@@ -7,3 +9,3 @@ main\n before\n-old\n+new\n after\n{no_newline}")
    == changes_of(names + hunk)
  expect changes_of("{names}@@ -1,3 +1,3 @@\n-old\n+new\n\n-old\n+new\n")
    == changes_of(names + hunk + hunk)
}

test "a patch that only has context has no change" {
  expect changes_of("{names}@@ -1 +1 @@\n kept\n{no_newline}") == []
}

test "a missing newline counts in a change, and doesn't break it" {
  versions = ["-old\n+new\n", "-old\n{no_newline}+new\n", "-old\n+new\n{no_newline}"]
  changes = versions.flat_map(lines => changes_of("{names}@@ -1 +1 @@\n{lines}"))
  expect changes.size == 3 and Set.of(changes).size == 3
  expect changes_of("{names}@@ -0,0 +1 @@\n+ \n{no_newline}")[0].is_blank
}

test "the rest of a file's edit is together one more change" {
  changes = damage.diffs.map(diff => changes_of("{diff}\n"))
  expect changes.map(found => found.size) == [2, 1, 1, 1, 2, 1, 1]

  all = changes.flat_map(found => found)
  expect Set.of(all).size == all.size and not all.any(change => change.is_blank)
}

test "a mode or a rename is the same change whether or not the file's lines change too" {
  expect changes_of("{git_line}{mode}index 1234567..89abcde\n{names}{hunk}")
    == changes_of(names + hunk) + changes_of(git_line + mode)

  rename = "diff --git a/f b/g\nsimilarity index 100%\nrename from f\nrename to g\n"
  expect changes_of("{rename.replace("100", "90")}--- a/f\n+++ b/g\n{hunk}")[1..]
    == changes_of(rename)

  // Here the hunk is another file's.
  expect changes_of("{git_line}{mode}--- a/g\n+++ b/g\n{hunk}")[1..] == changes_of(git_line + mode)
}

test "the rest of a file's edit is another change with another name, mode or binary data" {
  notice = "{git_line}index 1234567..89abcde 100644\nBinary files a/f and b/f differ\n"
  (diff, part, replacement) = each(
    (git_line + mode, "/f", "/g"),
    (git_line + mode, "755", "777"),
    (notice, "89abcde", "89abcdf"),
    ("{damage.diffs[6]}\n", "zcmV-20", "zcmV-21"),
  )

  expect changes_of(diff) != changes_of(diff.replace(part, replacement))
}

test "a plain diff creates or removes a file as git does" {
  (header, plain) = each(
    ("new file mode 100644\n", "--- /dev/null\n+++ b/f\n@@ -0,0 +1 @@\n+new\n"),
    ("deleted file mode 100644\n", "--- a/f\n+++ /dev/null\n@@ -1 +0,0 @@\n-old\n"),
  )

  changes = changes_of(plain)
  expect changes.size == 2 and changes == changes_of(git_line + header + plain)

  // Without the slash, the letter is part of the name.
  renamed = changes_of(plain.replace("/f", "f"))
  expect renamed.size == 2 and not renamed.any(change => changes.has(change))
}

test "removing a file is one more change than emptying it" {
  emptied = "{names}@@ -1 +0,0 @@\n-old\n"
  removed = changes_of(emptied.replace("b/f", "b/f\t1970-01-01 00:00:00"))
  expect removed.size == 2 and changes_of(emptied).size == 1
  expect removed == changes_of(emptied.replace("b/f", "/dev/null"))
}

test "a patch that's refused has no list of changes" {
  expect changes_of("{names}@@ -1 +1 @@\n-old\n") fails :raised(_)
}
