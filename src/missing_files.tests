// Tries the real Python module on each way to say that a file is created or removed.
import ./fingerprints { Change, changes_of }
import ./helpers { are_same, fingerprint }
import ./samples { second_hunk, two_hunks }

// What can follow a file's name, and whether it says that there's no such file.
const stamps = [
  ("", false),
  ("\t2020-01-07 10:00:00.000000000 +0000", false),
  ("\t1970-01-10 00:00:00.000000000 +0000", false),
  ("\tWed Jan  1 00:00:00 2020", false),
  ("\tThu Dec 31 00:00:00 1970", false),
  ("\t11 Jan 1970 00:00:00 -0000\t1.1", false),
  ("\t(working copy)", false),
  ("\t1970-01-01 00:00:00.000000000 +0000", true),
  ("\t1970-01-01 14:00:00.000000000 +1400", true),
  ("\t1969-12-31 19:00:00 -0500", true),
  ("\tThu Jan  1 00:00:00 1970", true),
  ("\tThu Jan 01 01:00:00 1970 +0100", true),
  ("\tWed Dec 31 19:00:00 1969", true),
  ("\t1970-01-01", true),
  ("\t1 Jan 1970 00:00:00 -0000\t1.1", true),
  ("\t31 Dec 1969 19:00:00 -0500", true),
  ("\t(nonexistent)", true),
  ("\t(.../trunk/f)\t(nonexistent)", true),
]

fn edit_in(patch: Str) -> (Text, List<Change>) { (fingerprint(patch), changes_of(patch)) }

test "removing a file with diff -N isn't the same as emptying it" {
  emptied = "--- a/f\n+++ b/f\t2020-01-01 10:00:00 +0000\n@@ -1 +0,0 @@\n-a\n"
  removed = emptied.replace("2020-01-01 10:00:00 +0000", "1970-01-01 00:00:00 +0000")
  expect not are_same(emptied, removed)
  expect are_same(
    removed,
    removed.replace("1970-01-01 00:00:00 +0000", "1969-12-31 19:00:00 -0500"),
  )
}

test "a removed file's date can be in the older form" {
  emptied = "--- a/f\n+++ b/f\tTue Jan  7 10:00:00 2020\n@@ -1 +0,0 @@\n-a\n"
  expect not are_same(
    emptied,
    emptied.replace("Tue Jan  7 10:00:00 2020", "Thu Jan  1 00:00:00 1970"),
  )
}

test "a file that's dated 1970 but keeps some lines isn't removed" {
  expect are_same(
    two_hunks,
    two_hunks.replace("f.c\n", "f.c\t1970-01-01 00:00:01.000000000 +0000\n"),
  )
}

test "a time matters only if it says that the file is gone, and no line is left" {
  (hunks, leaves_lines) = each(
    ("@@ -1 +0,0 @@\n-a\n", false),
    ("@@ -1,2 +0,0 @@\n-a\n-b\n\\ No newline\n", false),
    ("@@ -1,2 +1 @@\n-a\n b\n", true),
    ("@@ -1 +1 @@\n-a\n+b\n", true),
    ("@@ -1 +0,0 @@\n-a\n{second_hunk}", true),
  )

  (stamp, is_gone) = each(stamps)
  (other_stamp, is_other_gone) = each(stamps)
  expect are_same(
    "--- a/f\n+++ b/f{stamp}\n{hunks}",
    "--- a/f{stamp}\n+++ b/f{other_stamp}\n{hunks}",
  ) == (leaves_lines or is_gone == is_other_gone)
}

test "a file is created or removed exactly when it's missing on one side, however that's written" {
  set_time_limit(120s)
  (hunks, has_old_lines, has_new_lines) = each(
    ("@@ -0,0 +1 @@\n+a\n\\ No newline\n", false, true),
    ("@@ -1 +0,0 @@\n-a\n\\ No newline\n", true, false),
    ("@@ -1 +1,2 @@\n+a\n\n", true, true),
    ("@@ -1,2 +1 @@\n-a\n b\n", true, true),
    ("@@ -1 +0,0 @@\n-a\n{second_hunk}", true, true),
  )

  (path, (a, b)) = (each("f", "a/f", "b/f", "my file"), each(("a/", "b/"), ("", "")))
  for (old_stamp, is_old_gone) in stamps {
    for (new_stamp, is_new_gone) in stamps {
      from = if is_old_gone and not has_old_lines { "/dev/null" } else { "a/{path}" }
      to = if is_new_gone and not has_new_lines { "/dev/null" } else { "b/{path}" }
      expected = edit_in("--- {from}\n+++ {to}\n{hunks}")
      expect edit_in("--- {a}{path}{old_stamp}\n+++ {b}{path}{new_stamp}\n{hunks}") == expected
      if a.is_empty() { continue }
      expect edit_in("--- {from}{old_stamp}\n+++ {to}{new_stamp}\n{hunks}") == expected
    }
  }
}

test "Subversion's --git creates or removes a file as git does" {
  (header, stamped, plain, hunk) = each(
    ("new", "a/f\t(nonexistent)\n+++ b/f", "/dev/null\n+++ b/f", "@@ -0,0 +1 @@\n+a\n"),
    ("deleted", "a/f\n+++ b/f\t(nonexistent)", "a/f\n+++ /dev/null", "@@ -1 +0,0 @@\n-a\n"),
  )

  start = "diff --git a/f b/f\n{header} file mode 100644\n--- "
  expect edit_in("{start}{stamped}\n{hunk}") == edit_in("{start}{plain}\n{hunk}")
}

test "a file that's missing on both sides keeps its name" {
  (from, to) = each(("a/f", "b/f"), ("/dev/null", "b/f"), ("a/f", "/dev/null"))
  patch = "--- {from}\t(nonexistent)\n+++ {to}\t(nonexistent)\n@@ -0,0 +0,0 @@\n"
  expect not are_same(patch, patch.replace("/f", "/g"))
}

test "each way to create or remove a file has the known fingerprint, and filling or emptying another" {
  (epoch, now) = ("1970-01-01 00:00:00.000000000 +0000", "2027-01-07 10:00:00.000000000 +0000")
  (fresh, gone) = ("@@ -0,0 +1 @@\n+fresh\n", "@@ -1 +0,0 @@\n-old\n")
  created = "663a5501d6312a86022b7936529f2b545ef1ea44"
  removed = "f6c6bd69899a3832a8c82e9c1f5327c26847c7c7"
  cases: List<(Text, Text, Text, Text)> = [
    ("/dev/null", "b/n", fresh, created),
    ("a/n\t{epoch}", "b/n\t{now}", fresh, created),
    ("n\t(nonexistent)", "n\t(working copy)", fresh, created),
    (
      "b/n\t(nonexistent)",
      "b/n\t(working copy)",
      fresh,
      "7b5e50fead6baeb65529e71a126666d277b117d5",
    ),
    ("n\t(revision 1)", "n\t(working copy)", fresh, "ae971263b4f18e55bef1f8afa76ec8eda359547e"),
    ("a/f", "/dev/null", gone, removed),
    ("a/f\t{now}", "/dev/null\t{epoch}", gone, removed),
    (
      "a/f\tWed Jan 06 10:00:00 2027 +0000",
      "/dev/null\tThu Jan 01 00:00:00 1970 +0000",
      gone,
      removed,
    ),
    ("a/f\t{now}", "b/f\t{epoch}", gone, removed),
    ("f\t(revision 1)", "f\t(nonexistent)", gone, removed),
    ("a/f\t{now}", "b/f\t{now}", gone, "28ceefb46a666b8bfdc9a36f70c3aa1407563d3f"),
  ]

  for (from, to, hunk, expected) in cases {
    expect fingerprint("--- {from}\n+++ {to}\n{hunk}") == expected
  }
}
