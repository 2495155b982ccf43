// These tests run the real main with --history, on a simulated machine.
import glue
import server/scenarios { CommandResult, run_command, start_command }
import ./fingerprints { Fingerprinter }
import ./helpers { stray }
import ./runs { Files, arguments, expect_run, with_folders }
import ./samples {
  context, diff, hunk, index, insert, louder_two, mail, old_to_new, quoting, return_two, say_new,
  say_old, shout, shout_two, unshout, without_prefixes,
}

test "a patch is applied if a commit has its fingerprint, and is otherwise new" with scenarios {
  ten = shout([10])
  inbox: Files = [
    ("0001.patch", mail("Shout ten", diff("f", ten))),
    ("0002.patch", mail("Shout ten, with a slip", diff("f", ten.replace("TEN", "TEM")))),
    ("0003.patch", mail("Shout ten in g", diff("g", ten))),
    ("0004.patch", mail("Shout ten again", diff("f", ten.replace(" TEN", " \t TEN")))),
  ]

  history: Files = [
    ("0001.patch", mail("Add a title", diff("f", insert("title", 0)))),
    ("0002.patch", mail("Make ten louder", diff("f", ten.replace("-7,7 +7,7", "-8,7 +8,7")))),
  ]

  verdicts = """
    applied: 0001.patch: [PATCH] Shout ten
      0002.patch: [PATCH] Make ten louder
    new: 0002.patch: [PATCH] Shout ten, with a slip
    new: 0003.patch: [PATCH] Shout ten in g
    applied: 0004.patch: [PATCH] Shout ten again
      0002.patch: [PATCH] Make ten louder
    4 patches: 2 applied, 0 likely, 0 reverted, 0 partly, 2 new, 0 unknown
    """
  expect_run(inbox, history, verdicts, [6, 1, 5, 0, 33])
}

test "it's likely with other context, with none, or among other changes" with scenarios {
  inbox: Files = [
    ("context.eml", mail("Shout three", diff("f", shout([3])))),
    ("no-context.eml", mail("Shout four and six", diff("g", shout([4], 0) + shout([6], 0)))),
    ("squashed.eml", mail("Shout eighteen", diff("f", shout([18])))),
  ]

  history: Files = [
    ("0001.patch", mail("Shout five", diff("f", shout([5])))),
    ("0002.patch", mail("Make three louder", diff("f", shout([3]).replace("five", "FIVE")))),
    ("0003.patch", mail("Make four and six louder", diff("g", shout([4, 6])))),
    ("0004.patch", mail("Shout near the end", diff("f", shout([18])) + diff("g", shout([19])))),
  ]

  verdicts = """
    likely: context.eml: [PATCH] Shout three
      0002.patch: [PATCH] Make three louder
    likely: no-context.eml: [PATCH] Shout four and six
      0003.patch: [PATCH] Make four and six louder
    likely: squashed.eml: [PATCH] Shout eighteen
      0004.patch: [PATCH] Shout near the end
    3 patches: 0 applied, 3 likely, 0 reverted, 0 partly, 0 new, 0 unknown
    """
  expect_run(inbox, history, verdicts, [7, 0, 7, 1, 42])
}

test "it's reverted until it's brought back, but not by a mail in the inbox" with scenarios {
  inbox: Files = [
    ("a.eml", mail("Shout two", diff("f", shout([2])))),
    ("b.eml", mail("Shout twelve", diff("f", shout([12])))),
    ("c.eml", mail("Shout two in g", diff("g", shout([2])))),
    ("d.eml", mail("Undo two in g", diff("g", unshout(2)), reverts: 3)),
  ]

  history: Files = [
    ("0001.patch", mail("Make two louder", diff("f", shout([2])), 1)),
    ("0002.patch", mail("Make twelve louder", diff("f", shout([12])), 2)),
    ("0003.patch", mail("Make two louder in g", diff("g", shout([2])), 3)),
    ("0004.patch", mail("Undo two", diff("f", unshout(2)), 4, reverts: 1)),
    ("0005.patch", mail("Undo twelve", diff("f", unshout(12)), 5, reverts: 2)),
    ("0006.patch", mail("Bring twelve back", diff("f", shout([12])), 6, reverts: 5)),
  ]

  verdicts = """
    reverted: a.eml: [PATCH] Shout two
      0001.patch: [PATCH] Make two louder
    applied: b.eml: [PATCH] Shout twelve
      0006.patch: [PATCH] Bring twelve back
    applied: c.eml: [PATCH] Shout two in g
      0003.patch: [PATCH] Make two louder in g
    new: d.eml: [PATCH] Undo two in g
    4 patches: 2 applied, 0 likely, 1 reverted, 0 partly, 1 new, 0 unknown
    """
  expect_run(inbox, history, verdicts, [10, 0, 10, 0, 60])
}

test "it's partly applied if a commit has some of its changes, but not blank ones" with scenarios {
  mode = "old mode 100644\nnew mode 100755\n"
  pauses = hunk(6, "{context(6, 8)}+pause\n{context(9, 14)}+pause\n{context(15, 17)}")
  inbox: Files = [
    ("blank.eml", mail("Space out and shout", diff("g", insert("", 2) + shout([11])))),
    ("mode.eml", mail("Shout twenty and make g a script", diff("g", shout([20]), mode))),
    ("split.eml", mail("Shout three numbers", diff("f", shout([2, 4]) + shout([19])))),
    ("twice.eml", mail("Pause twice", diff("f", pauses))),
  ]

  history: Files = [
    ("0001.patch", mail("Make nineteen louder", diff("f", shout([19])))),
    ("0002.patch", mail("Make two and four louder", diff("f", shout([2, 4])))),
    ("0003.patch", mail("Pause once", diff("f", insert("pause", 8)))),
    ("0004.patch", mail("Make twenty louder", diff("g", shout([20])))),
    ("0005.patch", mail("Space out", diff("g", insert("", 6)))),
  ]

  verdicts = """
    new: blank.eml: [PATCH] Space out and shout
    partly: mode.eml: [PATCH] Shout twenty and make g a script
      1 of 2 changes in 0004.patch: [PATCH] Make twenty louder
    partly: split.eml: [PATCH] Shout three numbers
      1 of 3 changes in 0001.patch: [PATCH] Make nineteen louder
      2 of 3 changes in 0002.patch: [PATCH] Make two and four louder
    partly: twice.eml: [PATCH] Pause twice
      1 of 2 changes in 0003.patch: [PATCH] Pause once
    4 patches: 0 applied, 0 likely, 0 reverted, 3 partly, 1 new, 0 unknown
    """
  expect_run(inbox, history, verdicts, [9, 0, 6, 2, 42])
}

test "it's unknown, and not new, if a file in the history was refused" with scenarios {
  twelve = mail("Shout twelve", diff("f", shout([12])))
  inbox: Files = [("0001.patch", shout_two), ("0002.patch", twelve)]
  history: Files = [("0001.patch", louder_two), ("0002.patch", twelve.cut_text(" say fourteen").0)]
  verdicts = """
    applied: 0001.patch: [PATCH] Shout two
      0001.patch: [PATCH] Make two louder
    unknown: 0002.patch: [PATCH] Shout twelve
    2 patches: 1 applied, 0 likely, 0 reverted, 0 partly, 0 new, 1 unknown
    """
  stderr = "patchprint: history/0002.patch: line 18: the patch is cut short\n"
  expect_run(inbox, history, verdicts, [3, 0, 3, 0, 18], stderr, exit_code: 2)
}

fn with_subject(header: Str) -> Text { shout_two.replace("Subject: [PATCH] Shout two", header) }

test "subjects are unfolded, decoded and made safe" with scenarios {
  encoded = "Subject: =?utf-8?B?WndlaSBncsO2w59lcg==?=\n =?UTF-8?q?=2C_bitte=0Anew:_x?="
  flowed = with_subject("Subject: [PATCH] Flowed\nContent-Type: text/plain; format=flowed")
  inbox: Files = [
    (
      "0-cover.eml",
      "From: A <a@example.org>\nSubject: [PATCH 0/1] Shouting\n\nOne patch follows.\n",
    ),
    ("1-folded.eml", with_subject("subject: [PATCH v2] Shout two, so that\n it can be heard")),
    ("2-encoded.eml", with_subject(encoded)),
    ("3-bare.diff", diff("f", shout([2]))),
    ("4-flowed.eml", flowed.replace("\n ", "\n  ").replace("\n", "\r\n")),
  ]

  cafe = with_subject("Subject: [PATCH] =?UTF-8?q?Say=20two=20louder=20in=20the=20caf=C3=A9?=")
  verdicts = """
    applied: 1-folded.eml: [PATCH v2] Shout two, so that it can be heard
      0001.patch: [PATCH] Say two louder in the café
    applied: 2-encoded.eml: Zwei größer, bitte\u{fffd}new: x
      0001.patch: [PATCH] Say two louder in the café
    applied: 3-bare.diff
      0001.patch: [PATCH] Say two louder in the café
    applied: 4-flowed.eml: [PATCH] Flowed
      0001.patch: [PATCH] Say two louder in the café
    4 patches: 4 applied, 0 likely, 0 reverted, 0 partly, 0 new, 0 unknown
    """
  stderr = "patchprint: inbox/0-cover.eml: skipped, since it has no diff\n"
  expect_run(inbox, [("0001.patch", cafe)], verdicts, [5, 0, 5, 0, 30], stderr)
}

test "there are no verdicts if either folder is missing" with scenarios {
  missing = each("history", "inbox")
  with_folders(if missing == "inbox" { [] } else { [("a", shout_two)] }, [], () => {
    expect run_command(arguments)
      == CommandResult { exit_code: 2, stderr: "patchprint: {missing}: no such file or folder\n" }
  })
}

test "a revert counts though its own file is refused or skipped" with scenarios {
  revert = mail("Undo two", diff("f", unshout(2)), 2, reverts: 1)
  (end, reason, exit_code) = each(
    ("+say two", "line 15: the patch is cut short", u8(2)),
    ("---", "skipped, since it has no diff", u8(0)),
  )

  verdicts = """
    reverted: a: [PATCH] Shout two
      1: [PATCH] Make two louder
    1 patch: 0 applied, 0 likely, 1 reverted, 0 partly, 0 new, 0 unknown
    """
  history: Files = [("1", louder_two), ("2", revert.cut_text(end).0)]
  stderr = "patchprint: history/2: {reason}\n"
  expect_run([("a", shout_two)], history, verdicts, [2, 0, 2, 0, 12], stderr, exit_code)
}

test "a refused mail gets a reason and no verdict, and the others aren't unknown" with scenarios {
  inbox: Files = [("a", shout_two.cut_text("+say").0), ("b", mail("Six", diff("f", shout([6]))))]
  verdicts = """
    new: b: [PATCH] Six
    1 patch: 0 applied, 0 likely, 0 reverted, 0 partly, 1 new, 0 unknown
    """
  stderr = "patchprint: inbox/a: line 14: the patch is cut short\n"
  expect_run(inbox, [("1", louder_two)], verdicts, [2, 0, 2, 0, 12], stderr, exit_code: 2)
}

test "a failed check in either folder is named, and gives exit code 1" with scenarios {
  (passes, name) = each((0, "inbox/a"), (8, "history/1"))
  right = fingerprints.of_patch(shout_two)
  wrong = fingerprints.Answer.fingerprint("0".repeat(40))
  with_folders([("a", shout_two)], [("1", louder_two)], () => {
    // Two of a patch's eight rewrites are the same edit.
    for at in 0..=passes {
      Fingerprinter.fingerprint_patch.answer_next(
        :ok(if at % 8 < 2 and at < passes { right } else { wrong })
      )
    }

    result = run_command("inbox/ --history=history//")
    expect result.exit_code == 1
    expect result.stderr
      == "patchprint: {name}: check failed: the fingerprint changed with shifted line numbers\n"
    expect result.stdout.starts_with("applied: a: ")
    expect result.stdout.contains("shifted line numbers: 1 of 2 passed\n")
    expect result.stdout.ends_with("The module failed, so don't rely on these verdicts.\n")
  })
}

test "there are no verdicts if the module can't list a patch's changes" with scenarios {
  Fingerprinter.list_changes.answer_next(:failed(glue.LibraryError { message: "oops" }))
  with_folders([("a", shout_two)], [], () => {
    expect run_command(arguments)
      == CommandResult { exit_code: 1, stderr: "patchprint: the module failed: oops\n" }
  })
}

test "verdicts that nobody reads are reported" with scenarios {
  with_folders([("a", shout_two)], [("1", louder_two)], () => {
    process = start_command(arguments)
    process.close_output()
    expect process.wait_for_exit(1m) == 3
  })
}

const returns_two = mail("Return two", diff("src/f.c", return_two), 1)
const says_y = mail("Say y", diff("doc/g", "@@ -1 +1 @@\n-x\n+y\n"), 3)
const says_x = mail("Revert \"Say y\"", diff("doc/g", "@@ -1 +1 @@\n-y\n+x\n"), 4, reverts: 3)

test "a patch without the prefixes gets its verdict, in either folder" with scenarios {
  digit = mail("Use a digit", diff("list", hunk(1, " one\n two\n-three\n+3\n four\n five\n")), 2)
  inbox: Files = [
    ("1.eml", without_prefixes(returns_two)),
    ("2.eml", without_prefixes(digit)),
    ("3.eml", says_y),
  ]
  history: Files = [
    ("0001.patch", returns_two),
    ("0002.patch", digit.replace(" one", " zero")),
    ("0003.patch", without_prefixes(says_y)),
    ("0004.patch", without_prefixes(says_x)),
  ]

  verdicts = """
    applied: 1.eml: [PATCH] Return two
      0001.patch: [PATCH] Return two
    likely: 2.eml: [PATCH] Use a digit
      0002.patch: [PATCH] Use a digit
    reverted: 3.eml: [PATCH] Say y
      0003.patch: [PATCH] Say y
    3 patches: 1 applied, 1 likely, 1 reverted, 0 partly, 0 new, 0 unknown
    """
  expect_run(inbox, history, verdicts, [7, 2, 2, 0, 26])
}

test "it's new with other prefixes, or with a suffix" with scenarios {
  inbox: Files = [
    ("1-bare.diff", "--- src/f.c\n+++ src/f.c\n{return_two}"),
    ("2-trees.diff", "--- old/src/f.c\n+++ new/src/f.c\n{return_two}"),
    ("3-orig.diff", "--- src/f.c.orig\n+++ src/f.c\n{return_two}"),
  ]

  verdicts = """
    applied: 1-bare.diff
      0001.patch: [PATCH] Return two
    new: 2-trees.diff
    new: 3-orig.diff
    3 patches: 1 applied, 0 likely, 0 reverted, 0 partly, 2 new, 0 unknown
    """
  expect_run(inbox, [("0001.patch", returns_two)], verdicts, [4, 4, 4, 0, 24])
}

test "a plain diff from or to /dev/null has mode 100644 without the prefixes too" with scenarios {
  notes = "--- /dev/null\n+++ b/doc/notes\n@@ -0,0 +1 @@\n+new\n"
  script = "--- /dev/null\n+++ b/run\n@@ -0,0 +1 @@\n+go\n"
  list = "--- a/list\n+++ /dev/null\n@@ -1 +0,0 @@\n-old\n"
  inbox: Files = [
    ("1.diff", without_prefixes(notes)),
    ("2.diff", without_prefixes(script)),
    ("3.diff", without_prefixes(list)),
  ]
  history: Files = [
    (
      "0001.patch",
      mail("Add notes", "diff --git a/doc/notes b/doc/notes\nnew file mode 100644\n{notes}"),
    ),
    ("0002.patch", mail("Add a script", "diff --git a/run b/run\nnew file mode 100755\n{script}")),
    (
      "0003.patch",
      mail("Drop the list", "diff --git a/list b/list\ndeleted file mode 100644\n{list}"),
    ),
  ]

  verdicts = """
    likely: 1.diff
      0001.patch: [PATCH] Add notes
    partly: 2.diff
      1 of 2 changes in 0002.patch: [PATCH] Add a script
    likely: 3.diff
      0003.patch: [PATCH] Drop the list
    3 patches: 0 applied, 2 likely, 0 reverted, 1 partly, 0 new, 0 unknown
    """
  expect_run(inbox, history, verdicts, [6, 0, 0, 0, 16])
}

test "a patch without the prefixes can be flowed, or have a refused revert" with scenarios {
  flowed = without_prefixes(returns_two)
    .replace("two\n\n", "two\nContent-Type: text/plain; format=flowed\n\n")
    .replace("\n ", "\n  ")
    .replace("--git ", "--git \n")
  inbox: Files = [("1.eml", flowed.replace("\n", "\r\n")), ("2.eml", without_prefixes(says_y))]
  history: Files = [
    ("0001.patch", returns_two),
    ("0002.patch", says_y),
    ("0003.patch", says_x.cut_text("+x").0),
  ]

  verdicts = """
    applied: 1.eml: [PATCH] Return two
      0001.patch: [PATCH] Return two
    reverted: 2.eml: [PATCH] Say y
      0002.patch: [PATCH] Say y
    2 patches: 1 applied, 0 likely, 1 reverted, 0 partly, 0 new, 0 unknown
    """
  stderr = "patchprint: history/0003.patch: line 14: the patch is cut short\n"
  expect_run(inbox, history, verdicts, [4, 2, 2, 0, 16], stderr, exit_code: 2)
}

const use_tab = diff("Makefile", hunk(1, " all:\n-    cc x.c\n+\tcc x.c\n"))
const use_spaces = diff("Makefile", hunk(1, " all:\n-\tcc x.c\n+    cc x.c\n"))

test "a revert doesn't pass for the indentation or the move that it undoes" with scenarios {
  one_last = diff("list", hunk(1, "-one\n two\n three\n four\n+one\n"))
  one_first = diff("list", hunk(1, "+one\n two\n three\n four\n-one\n"))
  inbox: Files = [("1.eml", mail("Use a tab", use_tab)), ("2.eml", mail("Put one last", one_last))]
  history: Files = [
    ("0001.patch", mail("Use a tab", use_tab, 1)),
    ("0002.patch", mail("Revert \"Use a tab\"", use_spaces, 2, reverts: 1)),
    ("0003.patch", mail("Put one last", one_last, 3)),
    ("0004.patch", mail("Revert \"Put one last\"", one_first, 4, reverts: 3)),
  ]

  verdicts = """
    reverted: 1.eml: [PATCH] Use a tab
      0001.patch: [PATCH] Use a tab
    reverted: 2.eml: [PATCH] Put one last
      0003.patch: [PATCH] Put one last
    2 patches: 0 applied, 0 likely, 2 reverted, 0 partly, 0 new, 0 unknown
    """
  expect_run(inbox, history, verdicts, [6, 3, 3, 0, 36])
}

test "a reverted patch is applied by the commit that brings it back, and no other" with scenarios {
  inbox: Files = [("1.eml", mail("Use a tab", use_tab)), ("2.eml", mail("Say new", say_new))]
  history: Files = [
    ("0001.patch", mail("Use a tab", use_tab, 1)),
    ("0002.patch", mail("Revert \"Use a tab\"", use_spaces, 2, reverts: 1)),
    ("0003.patch", mail("Use a tab after all", use_tab, 3)),
    ("0004.patch", mail("Say new", say_new, 4)),
    ("0005.patch", mail("Revert \"Say new\"", say_old, 5, reverts: 4)),
    ("0006.patch", mail("Reapply \"Say new\"", say_new, 6, reverts: 5)),
  ]

  verdicts = """
    applied: 1.eml: [PATCH] Use a tab
      0003.patch: [PATCH] Use a tab after all
    applied: 2.eml: [PATCH] Say new
      0006.patch: [PATCH] Reapply "Say new"
    2 patches: 2 applied, 0 likely, 0 reverted, 0 partly, 0 new, 0 unknown
    """
  expect_run(inbox, history, verdicts, [8, 4, 4, 0, 48])
}

const quoted_diff = "A test says:\n\n--- expected\n+++ actual\n@@ -1 +1 @@\n-10\n+20\n\nSo:\n"

test "a refused commit's revert passes only for a patch that differs backwards" with scenarios {
  inbox: Files = [("1.diff", use_tab), ("2.diff", say_old)]
  history: Files = [
    ("1", quoting(quoted_diff, mail("Use a tab", use_tab, 1))),
    ("2", mail("Undo the tab", use_spaces, 2, reverts: 1)),
    ("3", quoting(quoted_diff, mail("Say new", say_new, 3))),
    ("4", mail("Say old", say_old, 4, reverts: 3)),
  ]

  verdicts = """
    reverted: 1.diff
      2: [PATCH] Undo the tab
    applied: 2.diff
      4: [PATCH] Say old
    2 patches: 1 applied, 0 likely, 1 reverted, 0 partly, 0 new, 0 unknown
    """
  stderr = "patchprint: history/1: line 14: {stray}\npatchprint: history/3: line 14: {stray}\n"
  expect_run(inbox, history, verdicts, [4, 2, 2, 0, 24], stderr, exit_code: 2)
}

test "a swap is reverted though the mail moves the other line, and its revert is applied"
    with scenarios {
  swap_back = diff("f", hunk(1, "-two\n one\n+two\n"))
  inbox: Files = [("1.diff", diff("f", hunk(1, "+two\n one\n-two\n"))), ("2.diff", swap_back)]
  history: Files = [
    ("1", mail("Swap", diff("f", hunk(1, "-one\n two\n+one\n")), 1)),
    ("2", mail("Swap back", swap_back, 2, reverts: 1)),
  ]

  verdicts = """
    reverted: 1.diff
      2: [PATCH] Swap back
    applied: 2.diff
      2: [PATCH] Swap back
    2 patches: 1 applied, 0 likely, 1 reverted, 0 partly, 0 new, 0 unknown
    """
  expect_run(inbox, history, verdicts, [4, 0, 0, 0, 24])
}

const svn_logo = index("logo.png")
  + "Cannot display: file marked as a binary type.\nsvn:mime-type = application/octet-stream\n"

test "a patch that leaves out a file's diff is refused, and not applied" with scenarios {
  svn = "{index("f")}--- f\t(revision 1)\n+++ f\t(working copy)\n{old_to_new}"
  cvs = "{index("f")}RCS file: /cvs/p/f,v\nretrieving revision 1.1\ndiff -u -r1.1 f\n"
    + "--- f\t6 Jan 2027 10:00:00 -0000\t1.1\n+++ f\t7 Jan 2027 10:00:00 -0000\n{old_to_new}"
  hg_line = "diff -r 111111111111 -r 222222222222"
  hg = "{hg_line} f\n--- a/f\tWed Jan 06 10:00:00 2027 +0000\n"
    + "+++ b/f\tThu Jan 07 10:00:00 2027 +0000\n{old_to_new}"
  inbox: Files = [
    ("1-svn.diff", svn),
    ("2-cvs.diff", cvs),
    ("3-hg.diff", hg),
    ("4-logo-last.diff", svn + svn_logo),
    ("5-logo-first.diff", svn_logo + svn),
    ("6-empty.diff", index("empty") + svn),
    ("7-deleted.diff", svn + index("gone (deleted)")),
    ("8-hg-logo.diff", "{hg}{hg_line} logo.png\nBinary file logo.png has changed\n"),
  ]

  verdicts = """
    applied: 1-svn.diff
      0001.patch: [PATCH] Say new
    applied: 2-cvs.diff
      0001.patch: [PATCH] Say new
    applied: 3-hg.diff
      0001.patch: [PATCH] Say new
    3 patches: 3 applied, 0 likely, 0 reverted, 0 partly, 0 new, 0 unknown
    """
  stderr = """
    patchprint: inbox/4-logo-last.diff: line 8: the patch doesn't say how this file changes
    patchprint: inbox/5-logo-first.diff: line 1: the patch doesn't say how this file changes
    patchprint: inbox/6-empty.diff: line 1: the patch doesn't say how this file changes
    patchprint: inbox/7-deleted.diff: line 8: the patch doesn't say how this file changes
    patchprint: inbox/8-hg-logo.diff: line 8: the patch doesn't say how this file changes

    """
  history: Files = [("0001.patch", mail("Say new", say_new))]
  expect_run(inbox, history, verdicts, [4, 0, 0, 0, 24], stderr, exit_code: 2)
}

test "a message may quote what stands for a file's diff" with scenarios {
  sent = mail("Say new", say_new)
  quotes = "My last patch had:\n\n{svn_logo}\nand one had:\n\nBinary file logo.png has changed\n"
  inbox: Files = [("1.diff", say_new), ("2.eml", quoting(quotes, sent))]
  commit = quoting("Two builds gave:\n\nBinary files one/app and two/app differ\n", sent)
  verdicts = """
    applied: 1.diff
      0001.patch: [PATCH] Say new
    applied: 2.eml: [PATCH] Say new
      0001.patch: [PATCH] Say new
    2 patches: 2 applied, 0 likely, 0 reverted, 0 partly, 0 new, 0 unknown
    """
  expect_run(inbox, [("0001.patch", commit)], verdicts, [3, 0, 0, 0, 18])
}

test "encoded mail is refused though its header is folded or has a comment" with scenarios {
  start = "Subject: Two\nMIME-Version: 1.0\nContent-Transfer-Encoding:"
  two = "--- a/f\n+++ b/f\n@@ -1 +1 @@\n-x = 1\n+x = 2\n"
  parts = "Subject: Both\nMIME-Version: 1.0\nContent-Type: multipart/mixed; boundary=B\n\n"
    + "--B\nContent-Type: text/plain\n\n{two}\n"
    + "--B\nContent-Type: text/x-patch\nContent-Transfer-Encoding:\n base64\n\n"
    + "LS0tIGEvZworKysgYi9nCkBAIC0xICsxIEBACi1nCitoCg==\n\n--B--\n"
  inbox: Files = [
    ("1-8bit.eml", "{start}\n 8bit\n\n{two}"),
    ("2-folded.eml", "{start}\n quoted-printable\n\n{two.replace("=", "=3D")}"),
    ("3-comment.eml", "{start} (by the list) quoted-printable\n\n{two.replace("=", "=3D")}"),
    (
      "4-base64.eml",
      "{start}\n\tBASE64\n\nLS0tIGEvZgorKysgYi9mCkBAIC0xICsxIEBACi14ID0gMQoreCA9IDIK\n",
    ),
    ("5-part.eml", parts),
  ]

  verdicts = """
    applied: 1-8bit.eml: Two
      0001.patch: [PATCH] Two
    1 patch: 1 applied, 0 likely, 0 reverted, 0 partly, 0 new, 0 unknown
    """
  stderr = """
    patchprint: inbox/2-folded.eml: line 3: the mail has to be decoded first
    patchprint: inbox/3-comment.eml: line 3: the mail has to be decoded first
    patchprint: inbox/4-base64.eml: line 3: the mail has to be decoded first
    patchprint: inbox/5-part.eml: line 16: the mail has to be decoded first

    """
  history: Files = [("0001.patch", mail("Two", "diff --git a/f b/f\n{two}"))]
  expect_run(inbox, history, verdicts, [2, 0, 2, 0, 12], stderr, exit_code: 2)
}

test "a revert counts though its message quotes a diff above the ID" with scenarios {
  revert = quoting(quoted_diff, mail("Revert \"Say new\"", say_old, 2, reverts: 1))
  verdicts = """
    reverted: 1.eml: [PATCH] Say new
      0001.patch: [PATCH] Say new
    1 patch: 0 applied, 0 likely, 1 reverted, 0 partly, 0 new, 0 unknown
    """
  inbox: Files = [("1.eml", mail("Say new", say_new))]
  commit: (Text, Text) = ("0001.patch", mail("Say new", say_new, 1))
  if each(false, true) {
    // That's how -p exports it.
    history: Files = [commit, ("0002.patch", revert.replace("---\n f | 2 +-\n", ""))]
    expect_run(inbox, history, verdicts, [3, 0, 0, 0, 18])
  } else {
    stderr = "patchprint: history/0002.patch: line 15: {stray}\n"
    history: Files = [commit, ("0002.patch", revert)]
    expect_run(inbox, history, verdicts, [2, 0, 0, 0, 12], stderr, exit_code: 2)
  }
}

test "a creation or removal gets its verdict however the missing file is written" with scenarios {
  (epoch, now) = ("1970-01-01 00:00:00.000000000 +0000", "2027-01-07 10:00:00.000000000 +0000")
  (fresh, gone) = ("@@ -0,0 +1 @@\n+fresh\n", "@@ -1 +0,0 @@\n-old\n")
  inbox: Files = [
    ("add-2-N.diff", "--- a/n\t{epoch}\n+++ b/n\t{now}\n{fresh}"),
    ("add-3-svn.diff", "{index("n")}--- n\t(nonexistent)\n+++ n\t(working copy)\n{fresh}"),
    ("add-in-b.diff", "{index("b/n")}--- b/n\t(nonexistent)\n+++ b/n\t(working copy)\n{fresh}"),
    ("rm-2-dated.diff", "--- a/f\t{now}\n+++ /dev/null\t{epoch}\n{gone}"),
    ("rm-5-svn.diff", "{index("f")}--- f\t(revision 1)\n+++ f\t(nonexistent)\n{gone}"),
  ]

  add_n = "diff --git a/n b/n\nnew file mode 100644\n--- /dev/null\n+++ b/n\n{fresh}"
  remove_f = "diff --git a/f b/f\ndeleted file mode 100644\n--- a/f\n+++ /dev/null\n{gone}"
  add_f = add_n.replace("a/n", "a/f").replace("b/n", "b/f").replace("fresh", "old")
  history: Files = [
    ("0001.patch", mail("Add n", add_n, 1)),
    ("0002.patch", mail("Remove f", remove_f, 2)),
    ("0003.patch", mail("Revert \"Remove f\"", add_f, 3, reverts: 2)),
  ]

  verdicts = """
    likely: add-2-N.diff
      0001.patch: [PATCH] Add n
    likely: add-3-svn.diff
      0001.patch: [PATCH] Add n
    new: add-in-b.diff
    reverted: rm-2-dated.diff
      0002.patch: [PATCH] Remove f
    reverted: rm-5-svn.diff
      0002.patch: [PATCH] Remove f
    5 patches: 0 applied, 2 likely, 2 reverted, 0 partly, 1 new, 0 unknown
    """
  expect_run(inbox, history, verdicts, [8, 0, 0, 0, 24])
}
