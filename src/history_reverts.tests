// Runs the real main with --history, on histories in which commits are reverted.
import server/scenarios
import ./helpers { stray }
import ./runs { Files, expect_run }
import ./samples {
  diff, hunk, louder_two, mail, old_to_new, quoting, say_new, say_old, shout, shout_two, unshout,
}

const use_tab = diff("Makefile", hunk(1, " all:\n-    cc x.c\n+\tcc x.c\n"))
const use_spaces = diff("Makefile", hunk(1, " all:\n-\tcc x.c\n+    cc x.c\n"))
const quoted_diff = "A test says:\n\n--- expected\n+++ actual\n@@ -1 +1 @@\n-10\n+20\n\nSo:\n"

fn numbered(number: Int, sent: Str) -> Text { sent.replace("[PATCH]", "[PATCH {number}/3]") }

fn without_stat(sent: Str) -> Text { sent.replace("---\n f | 2 +-\n\n", "") }

// Which commits are undone.

test "a patch is reverted until it's brought back, but not by a mail in the inbox" with scenarios {
  inbox: Files = [
    ("a.eml", mail("Shout two", diff("f", shout([2])))),
    ("b.eml", mail("Shout twelve", diff("f", shout([12])))),
    ("c.eml", mail("Shout two in g", diff("g", shout([2])))),
    ("d.eml", mail("Undo two in g", diff("g", unshout(2)), reverts: 3)),
  ]

  history: Files = [
    ("0001.patch", mail("Make two louder", diff("f", shout([2])), 1)),
    ("0002.patch", mail("Make twelve louder", diff("f", shout([12])), 2)),
    ("0003.patch", mail("Make two louder in g", diff("g", shout([2])), 3)),
    ("0004.patch", mail("Undo two", diff("f", unshout(2)), 4, reverts: 1)),
    ("0005.patch", mail("Undo twelve", diff("f", unshout(12)), 5, reverts: 2)),
    ("0006.patch", mail("Bring twelve back", diff("f", shout([12])), 6, reverts: 5)),
  ]

  verdicts = """
    reverted: a.eml: [PATCH] Shout two
      0001.patch: [PATCH] Make two louder
    applied: b.eml: [PATCH] Shout twelve
      0006.patch: [PATCH] Bring twelve back
    applied: c.eml: [PATCH] Shout two in g
      0003.patch: [PATCH] Make two louder in g
    new: d.eml: [PATCH] Undo two in g
    4 patches: 2 applied, 0 likely, 1 reverted, 0 partly, 1 new, 0 unknown
    """
  expect_run(inbox, history, verdicts, [10, 0, 10, 0, 60])
}

test "a reverted patch is applied by the commit that brings it back, and no other" with scenarios {
  inbox: Files = [("1.eml", mail("Use a tab", use_tab)), ("2.eml", mail("Say new", say_new))]
  history: Files = [
    ("0001.patch", mail("Use a tab", use_tab, 1)),
    ("0002.patch", mail("Revert \"Use a tab\"", use_spaces, 2, reverts: 1)),
    ("0003.patch", mail("Use a tab after all", use_tab, 3)),
    ("0004.patch", mail("Say new", say_new, 4)),
    ("0005.patch", mail("Revert \"Say new\"", say_old, 5, reverts: 4)),
    ("0006.patch", mail("Reapply \"Say new\"", say_new, 6, reverts: 5)),
  ]

  verdicts = """
    applied: 1.eml: [PATCH] Use a tab
      0003.patch: [PATCH] Use a tab after all
    applied: 2.eml: [PATCH] Say new
      0006.patch: [PATCH] Reapply "Say new"
    2 patches: 2 applied, 0 likely, 0 reverted, 0 partly, 0 new, 0 unknown
    """
  expect_run(inbox, history, verdicts, [8, 4, 4, 0, 48])
}

test "a revert counts though its own file is refused or skipped" with scenarios {
  revert = mail("Undo two", diff("f", unshout(2)), 2, reverts: 1)
  (end, reason, exit_code) = each(
    ("+say two", "line 15: the patch is cut short", u8(2)),
    ("---", "skipped, since it has no diff", u8(0)),
  )

  verdicts = """
    reverted: a: [PATCH] Shout two
      1: [PATCH] Make two louder
    1 patch: 0 applied, 0 likely, 1 reverted, 0 partly, 0 new, 0 unknown
    """
  history: Files = [("1", louder_two), ("2", revert.cut_text(end).0)]
  stderr = "patchprint: history/2: {reason}\n"
  expect_run([("a", shout_two)], history, verdicts, [2, 0, 2, 0, 12], stderr, exit_code)
}

test "a revert counts though its message quotes a diff above the ID" with scenarios {
  revert = quoting(quoted_diff, mail("Revert \"Say new\"", say_old, 2, reverts: 1))
  verdicts = """
    reverted: 1.eml: [PATCH] Say new
      0001.patch: [PATCH] Say new
    1 patch: 0 applied, 0 likely, 1 reverted, 0 partly, 0 new, 0 unknown
    """
  inbox: Files = [("1.eml", mail("Say new", say_new))]
  commit: (Text, Text) = ("0001.patch", mail("Say new", say_new, 1))
  if each(false, true) {
    // That's how -p exports it.
    history: Files = [commit, ("0002.patch", revert.replace("---\n f | 2 +-\n", ""))]
    expect_run(inbox, history, verdicts, [3, 0, 0, 0, 18])
  } else {
    stderr = "patchprint: history/0002.patch: line 15: {stray}\n"
    history: Files = [commit, ("0002.patch", revert)]
    expect_run(inbox, history, verdicts, [2, 0, 0, 0, 12], stderr, exit_code: 2)
  }
}

test "an empty commit can revert another, and a cover letter can't" with scenarios {
  in_g = diff("g", old_to_new)
  inbox: Files = [("f.diff", say_new), ("g.diff", in_g), ("h.diff", diff("h", old_to_new))]
  history: Files = [
    ("0", numbered(0, without_stat(mail("All of it", "", 9, reverts: 2)))),
    ("1", numbered(1, mail("Mend f", say_new, 1))),
    ("2", numbered(2, mail("Mend g", in_g, 2))),
    ("3", numbered(3, without_stat(mail("Undo f", "", 3, reverts: 1)))),
  ]

  verdicts = """
    reverted: f.diff
      1: [PATCH 1/3] Mend f
    applied: g.diff
      2: [PATCH 2/3] Mend g
    new: h.diff
    3 patches: 1 applied, 0 likely, 1 reverted, 0 partly, 1 new, 0 unknown
    """
  stderr = """
    patchprint: history/0: skipped, since it has no diff
    patchprint: history/3: skipped, since it has no diff

    """
  expect_run(
    inbox,
    history,
    verdicts,
    [5, 0, 0, 0, 30],
    stderr,
    command: "--history history/ inbox",
  )
}

// Patches that read the same backwards, so that a revert has their changes too.

test "a revert doesn't pass for the indentation or the move that it undoes" with scenarios {
  one_last = diff("list", hunk(1, "-one\n two\n three\n four\n+one\n"))
  one_first = diff("list", hunk(1, "+one\n two\n three\n four\n-one\n"))
  inbox: Files = [("1.eml", mail("Use a tab", use_tab)), ("2.eml", mail("Put one last", one_last))]
  history: Files = [
    ("0001.patch", mail("Use a tab", use_tab, 1)),
    ("0002.patch", mail("Revert \"Use a tab\"", use_spaces, 2, reverts: 1)),
    ("0003.patch", mail("Put one last", one_last, 3)),
    ("0004.patch", mail("Revert \"Put one last\"", one_first, 4, reverts: 3)),
  ]

  verdicts = """
    reverted: 1.eml: [PATCH] Use a tab
      0001.patch: [PATCH] Use a tab
    reverted: 2.eml: [PATCH] Put one last
      0003.patch: [PATCH] Put one last
    2 patches: 0 applied, 0 likely, 2 reverted, 0 partly, 0 new, 0 unknown
    """
  expect_run(inbox, history, verdicts, [6, 3, 3, 0, 36])
}

test "a refused commit's revert passes only for a patch that differs backwards" with scenarios {
  inbox: Files = [("1.diff", use_tab), ("2.diff", say_old)]
  history: Files = [
    ("1", quoting(quoted_diff, mail("Use a tab", use_tab, 1))),
    ("2", mail("Undo the tab", use_spaces, 2, reverts: 1)),
    ("3", quoting(quoted_diff, mail("Say new", say_new, 3))),
    ("4", mail("Say old", say_old, 4, reverts: 3)),
  ]

  verdicts = """
    reverted: 1.diff
      2: [PATCH] Undo the tab
    applied: 2.diff
      4: [PATCH] Say old
    2 patches: 1 applied, 0 likely, 1 reverted, 0 partly, 0 new, 0 unknown
    """
  stderr = "patchprint: history/1: line 14: {stray}\npatchprint: history/3: line 14: {stray}\n"
  expect_run(inbox, history, verdicts, [4, 2, 2, 0, 24], stderr, exit_code: 2)
}

test "a refused commit's own patch is unknown, unless it reads the same backwards" with scenarios {
  inbox: Files = [("1.diff", use_tab), ("2.diff", say_old), ("3.diff", say_new)]
  history: Files = [
    ("1", quoting("old mode 100644\n", mail("Use a tab", use_tab, 1))),
    ("2", mail("Undo the tab", use_spaces, 2, reverts: 1)),
    ("3", quoting("old mode 100644\n", mail("Say new", say_new, 3))),
    ("4", mail("Say old", say_old, 4, reverts: 3)),
  ]

  verdicts = """
    reverted: 1.diff
      2: [PATCH] Undo the tab
    applied: 2.diff
      4: [PATCH] Say old
    unknown: 3.diff
    3 patches: 1 applied, 0 likely, 1 reverted, 0 partly, 0 new, 1 unknown
    """
  stderr = "patchprint: history/1: line 5: {stray}\npatchprint: history/3: line 5: {stray}\n"
  expect_run(inbox, history, verdicts, [5, 2, 2, 0, 30], stderr, exit_code: 2)
}

test "a swap is reverted though the mail moves the other line, and its revert is applied"
    with scenarios {
  swap_back = diff("f", hunk(1, "-two\n one\n+two\n"))
  inbox: Files = [("1.diff", diff("f", hunk(1, "+two\n one\n-two\n"))), ("2.diff", swap_back)]
  history: Files = [
    ("1", mail("Swap", diff("f", hunk(1, "-one\n two\n+one\n")), 1)),
    ("2", mail("Swap back", swap_back, 2, reverts: 1)),
  ]

  verdicts = """
    reverted: 1.diff
      2: [PATCH] Swap back
    applied: 2.diff
      2: [PATCH] Swap back
    2 patches: 1 applied, 0 likely, 1 reverted, 0 partly, 0 new, 0 unknown
    """
  expect_run(inbox, history, verdicts, [4, 0, 0, 0, 24])
}

test "indentation stays reverted when its revert is reverted, beside a reverted swap"
    with scenarios {
  swap_back = diff("list", hunk(1, "-two\n one\n+two\n"))
  inbox: Files = [
    ("1-swap.diff", diff("list", hunk(1, "+two\n one\n-two\n"))),
    ("2-swap-back.diff", swap_back),
    ("3-tab.diff", use_tab),
  ]

  history: Files = [
    ("1", mail("Swap", diff("list", hunk(1, "-one\n two\n+one\n")), 1)),
    ("2", mail("Swap back", swap_back, 2, reverts: 1)),
    ("3", mail("Use a tab", use_tab, 3)),
    ("4", mail("Undo the tab", use_spaces, 4, reverts: 3)),
    ("5", mail("Bring the tab back", use_tab, 5, reverts: 4)),
  ]

  verdicts = """
    reverted: 1-swap.diff
      2: [PATCH] Swap back
    applied: 2-swap-back.diff
      2: [PATCH] Swap back
    reverted: 3-tab.diff
      3: [PATCH] Use a tab
      4: [PATCH] Undo the tab
    3 patches: 1 applied, 0 likely, 2 reverted, 0 partly, 0 new, 0 unknown
    """
  expect_run(inbox, history, verdicts, [8, 4, 4, 0, 48])
}
