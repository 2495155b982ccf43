// Runs the real main with --history, on patches as various tools and mailers write them.
import server/scenarios
import ./runs { Files, expect_run }
import ./samples {
  diff, hunk, index, mail, old_to_new, quoting, return_two, say_new, without_prefixes,
}

const returns_two = mail("Return two", diff("src/f.c", return_two), 1)
const says_y = mail("Say y", diff("doc/g", "@@ -1 +1 @@\n-x\n+y\n"), 3)
const says_x = mail("Revert \"Say y\"", diff("doc/g", "@@ -1 +1 @@\n-y\n+x\n"), 4, reverts: 3)

const svn_logo = index("logo.png")
  + "Cannot display: file marked as a binary type.\nsvn:mime-type = application/octet-stream\n"

// How files are named.

test "a patch without the prefixes gets its verdict, in either folder" with scenarios {
  digit = mail("Use a digit", diff("list", hunk(1, " one\n two\n-three\n+3\n four\n five\n")), 2)
  inbox: Files = [
    ("1.eml", without_prefixes(returns_two)),
    ("2.eml", without_prefixes(digit)),
    ("3.eml", says_y),
  ]
  history: Files = [
    ("0001.patch", returns_two),
    ("0002.patch", digit.replace(" one", " zero")),
    ("0003.patch", without_prefixes(says_y)),
    ("0004.patch", without_prefixes(says_x)),
  ]

  verdicts = """
    applied: 1.eml: [PATCH] Return two
      0001.patch: [PATCH] Return two
    likely: 2.eml: [PATCH] Use a digit
      0002.patch: [PATCH] Use a digit
    reverted: 3.eml: [PATCH] Say y
      0003.patch: [PATCH] Say y
    3 patches: 1 applied, 1 likely, 1 reverted, 0 partly, 0 new, 0 unknown
    """
  expect_run(inbox, history, verdicts, [7, 2, 2, 0, 26])
}

test "a patch without the prefixes can be flowed, or have a refused revert" with scenarios {
  flowed = without_prefixes(returns_two)
    .replace("two\n\n", "two\nContent-Type: text/plain; format=flowed\n\n")
    .replace("\n ", "\n  ")
    .replace("--git ", "--git \n")
  inbox: Files = [("1.eml", flowed.replace("\n", "\r\n")), ("2.eml", without_prefixes(says_y))]
  history: Files = [
    ("0001.patch", returns_two),
    ("0002.patch", says_y),
    ("0003.patch", says_x.cut_text("+x").0),
  ]

  verdicts = """
    applied: 1.eml: [PATCH] Return two
      0001.patch: [PATCH] Return two
    reverted: 2.eml: [PATCH] Say y
      0002.patch: [PATCH] Say y
    2 patches: 1 applied, 0 likely, 1 reverted, 0 partly, 0 new, 0 unknown
    """
  stderr = "patchprint: history/0003.patch: line 14: the patch is cut short\n"
  expect_run(inbox, history, verdicts, [4, 2, 2, 0, 16], stderr, exit_code: 2)
}

test "a patch is new with other prefixes, or with a suffix" with scenarios {
  inbox: Files = [
    ("1-bare.diff", "--- src/f.c\n+++ src/f.c\n{return_two}"),
    ("2-trees.diff", "--- old/src/f.c\n+++ new/src/f.c\n{return_two}"),
    ("3-orig.diff", "--- src/f.c.orig\n+++ src/f.c\n{return_two}"),
  ]

  verdicts = """
    applied: 1-bare.diff
      0001.patch: [PATCH] Return two
    new: 2-trees.diff
    new: 3-orig.diff
    3 patches: 1 applied, 0 likely, 0 reverted, 0 partly, 2 new, 0 unknown
    """
  expect_run(inbox, [("0001.patch", returns_two)], verdicts, [4, 4, 4, 0, 24])
}

// Files that are created or removed.

test "a plain diff from or to /dev/null has mode 100644 without the prefixes too" with scenarios {
  notes = "--- /dev/null\n+++ b/doc/notes\n@@ -0,0 +1 @@\n+new\n"
  script = "--- /dev/null\n+++ b/run\n@@ -0,0 +1 @@\n+go\n"
  list = "--- a/list\n+++ /dev/null\n@@ -1 +0,0 @@\n-old\n"
  inbox: Files = [
    ("1.diff", without_prefixes(notes)),
    ("2.diff", without_prefixes(script)),
    ("3.diff", without_prefixes(list)),
  ]
  history: Files = [
    (
      "0001.patch",
      mail("Add notes", "diff --git a/doc/notes b/doc/notes\nnew file mode 100644\n{notes}"),
    ),
    ("0002.patch", mail("Add a script", "diff --git a/run b/run\nnew file mode 100755\n{script}")),
    (
      "0003.patch",
      mail("Drop the list", "diff --git a/list b/list\ndeleted file mode 100644\n{list}"),
    ),
  ]

  verdicts = """
    likely: 1.diff
      0001.patch: [PATCH] Add notes
    partly: 2.diff
      1 of 2 changes in 0002.patch: [PATCH] Add a script
    likely: 3.diff
      0003.patch: [PATCH] Drop the list
    3 patches: 0 applied, 2 likely, 0 reverted, 1 partly, 0 new, 0 unknown
    """
  expect_run(inbox, history, verdicts, [6, 0, 0, 0, 16])
}

test "a creation or removal gets its verdict however the missing file is written" with scenarios {
  (epoch, now) = ("1970-01-01 00:00:00.000000000 +0000", "2027-01-07 10:00:00.000000000 +0000")
  (fresh, gone) = ("@@ -0,0 +1 @@\n+fresh\n", "@@ -1 +0,0 @@\n-old\n")
  inbox: Files = [
    ("add-2-N.diff", "--- a/n\t{epoch}\n+++ b/n\t{now}\n{fresh}"),
    ("add-3-svn.diff", "{index("n")}--- n\t(nonexistent)\n+++ n\t(working copy)\n{fresh}"),
    ("add-in-b.diff", "{index("b/n")}--- b/n\t(nonexistent)\n+++ b/n\t(working copy)\n{fresh}"),
    ("rm-2-dated.diff", "--- a/f\t{now}\n+++ /dev/null\t{epoch}\n{gone}"),
    ("rm-5-svn.diff", "{index("f")}--- f\t(revision 1)\n+++ f\t(nonexistent)\n{gone}"),
  ]

  add_n = "diff --git a/n b/n\nnew file mode 100644\n--- /dev/null\n+++ b/n\n{fresh}"
  remove_f = "diff --git a/f b/f\ndeleted file mode 100644\n--- a/f\n+++ /dev/null\n{gone}"
  add_f = add_n.replace("a/n", "a/f").replace("b/n", "b/f").replace("fresh", "old")
  history: Files = [
    ("0001.patch", mail("Add n", add_n, 1)),
    ("0002.patch", mail("Remove f", remove_f, 2)),
    ("0003.patch", mail("Revert \"Remove f\"", add_f, 3, reverts: 2)),
  ]

  verdicts = """
    likely: add-2-N.diff
      0001.patch: [PATCH] Add n
    likely: add-3-svn.diff
      0001.patch: [PATCH] Add n
    new: add-in-b.diff
    reverted: rm-2-dated.diff
      0002.patch: [PATCH] Remove f
    reverted: rm-5-svn.diff
      0002.patch: [PATCH] Remove f
    5 patches: 0 applied, 2 likely, 2 reverted, 0 partly, 1 new, 0 unknown
    """
  expect_run(inbox, history, verdicts, [8, 0, 0, 0, 24])
}

// What gets a patch refused.

test "a patch that leaves out a file's diff is refused, and not applied" with scenarios {
  svn = "{index("f")}--- f\t(revision 1)\n+++ f\t(working copy)\n{old_to_new}"
  cvs = "{index("f")}RCS file: /cvs/p/f,v\nretrieving revision 1.1\ndiff -u -r1.1 f\n"
    + "--- f\t6 Jan 2027 10:00:00 -0000\t1.1\n+++ f\t7 Jan 2027 10:00:00 -0000\n{old_to_new}"
  hg_line = "diff -r 111111111111 -r 222222222222"
  hg = "{hg_line} f\n--- a/f\tWed Jan 06 10:00:00 2027 +0000\n"
    + "+++ b/f\tThu Jan 07 10:00:00 2027 +0000\n{old_to_new}"
  inbox: Files = [
    ("1-svn.diff", svn),
    ("2-cvs.diff", cvs),
    ("3-hg.diff", hg),
    ("4-logo-last.diff", svn + svn_logo),
    ("5-logo-first.diff", svn_logo + svn),
    ("6-empty.diff", index("empty") + svn),
    ("7-deleted.diff", svn + index("gone (deleted)")),
    ("8-hg-logo.diff", "{hg}{hg_line} logo.png\nBinary file logo.png has changed\n"),
  ]

  verdicts = """
    applied: 1-svn.diff
      0001.patch: [PATCH] Say new
    applied: 2-cvs.diff
      0001.patch: [PATCH] Say new
    applied: 3-hg.diff
      0001.patch: [PATCH] Say new
    3 patches: 3 applied, 0 likely, 0 reverted, 0 partly, 0 new, 0 unknown
    """
  stderr = """
    patchprint: inbox/4-logo-last.diff: line 8: the patch doesn't say how this file changes
    patchprint: inbox/5-logo-first.diff: line 1: the patch doesn't say how this file changes
    patchprint: inbox/6-empty.diff: line 1: the patch doesn't say how this file changes
    patchprint: inbox/7-deleted.diff: line 8: the patch doesn't say how this file changes
    patchprint: inbox/8-hg-logo.diff: line 8: the patch doesn't say how this file changes

    """
  history: Files = [("0001.patch", mail("Say new", say_new))]
  expect_run(inbox, history, verdicts, [4, 0, 0, 0, 24], stderr, exit_code: 2)
}

test "a message may quote what stands for a file's diff" with scenarios {
  sent = mail("Say new", say_new)
  quotes = "My last patch had:\n\n{svn_logo}\nand one had:\n\nBinary file logo.png has changed\n"
  inbox: Files = [("1.diff", say_new), ("2.eml", quoting(quotes, sent))]
  commit = quoting("Two builds gave:\n\nBinary files one/app and two/app differ\n", sent)
  verdicts = """
    applied: 1.diff
      0001.patch: [PATCH] Say new
    applied: 2.eml: [PATCH] Say new
      0001.patch: [PATCH] Say new
    2 patches: 2 applied, 0 likely, 0 reverted, 0 partly, 0 new, 0 unknown
    """
  expect_run(inbox, [("0001.patch", commit)], verdicts, [3, 0, 0, 0, 18])
}

test "encoded mail is refused though its header is folded or has a comment" with scenarios {
  start = "Subject: Two\nMIME-Version: 1.0\nContent-Transfer-Encoding:"
  two = "--- a/f\n+++ b/f\n@@ -1 +1 @@\n-x = 1\n+x = 2\n"
  parts = "Subject: Both\nMIME-Version: 1.0\nContent-Type: multipart/mixed; boundary=B\n\n"
    + "--B\nContent-Type: text/plain\n\n{two}\n"
    + "--B\nContent-Type: text/x-patch\nContent-Transfer-Encoding:\n base64\n\n"
    + "LS0tIGEvZworKysgYi9nCkBAIC0xICsxIEBACi1nCitoCg==\n\n--B--\n"
  inbox: Files = [
    ("1-8bit.eml", "{start}\n 8bit\n\n{two}"),
    ("2-folded.eml", "{start}\n quoted-printable\n\n{two.replace("=", "=3D")}"),
    ("3-comment.eml", "{start} (by the list) quoted-printable\n\n{two.replace("=", "=3D")}"),
    (
      "4-base64.eml",
      "{start}\n\tBASE64\n\nLS0tIGEvZgorKysgYi9mCkBAIC0xICsxIEBACi14ID0gMQoreCA9IDIK\n",
    ),
    ("5-part.eml", parts),
  ]

  verdicts = """
    applied: 1-8bit.eml: Two
      0001.patch: [PATCH] Two
    1 patch: 1 applied, 0 likely, 0 reverted, 0 partly, 0 new, 0 unknown
    """
  stderr = """
    patchprint: inbox/2-folded.eml: line 3: the mail has to be decoded first
    patchprint: inbox/3-comment.eml: line 3: the mail has to be decoded first
    patchprint: inbox/4-base64.eml: line 3: the mail has to be decoded first
    patchprint: inbox/5-part.eml: line 16: the mail has to be decoded first

    """
  history: Files = [("0001.patch", mail("Two", "diff --git a/f b/f\n{two}"))]
  expect_run(inbox, history, verdicts, [2, 0, 2, 0, 12], stderr, exit_code: 2)
}
