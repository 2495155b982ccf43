// Runs the real main with no history, to see which patches it groups, skips and refuses.
import server/scenarios
import ./helpers { stray, unsaid }
import ./runs { Files, expect_run }
import ./samples { diff, mail, old_to_new, quoting, say_new, say_old }

const mode = "old mode 100644\nnew mode 100755\n"
const submodule = "Submodule lib 1234567..89abcde:\n  > Mend g\n"

fn plain(from: Str, to: Str) -> Text { "--- {from}\n+++ {to}\n{old_to_new}" }

fn creation(name: Str) -> Text { "--- /dev/null\n+++ {name}\n@@ -0,0 +1 @@\n+new\n" }

test "line numbers, blanks and the order of hunks keep a group, and one character doesn't"
    with scenarios {
  first = "@@ -1,2 +1,2 @@\n keep\n-x = 1;\n+x = 2;\n"
  second = "@@ -20,2 +20,2 @@\n-y = 1;\n+y = 2;\n end\n"
  original = diff("f", first + second)
  shifted = original.replace("-1,2 +1,2 @@", "-7,2 +7,2 @@ int main()").replace("20,2", "41,2")
  inbox: Files = [
    ("1-original", original),
    ("2-shifted", shifted),
    ("3-blanks", original.replace(" = ", "\t=   ")),
    ("4-reordered", diff("f", second + first)),
    ("5-one-character", original.replace("y = 2", "y = 3")),
    ("6-no-blank", original.replace("x = 2", "x =2")),
    ("7-no-newline", "{original}\\ No newline at end of file\n"),
  ]

  groups = """
    51335d073ea2221deaafd49895e09d1b9e33aedb is shared by 4 patches
      1-original
      2-shifted
      3-blanks
      4-reordered
    5235f9a0636eee47519ce3ae05cc424c4575d1a4
      5-one-character
    185db83477591dea017c1ffd88ace7e613835b0a
      6-no-blank
    e6ba1fa90e8746cd56197a3ca889ba450ba74822
      7-no-newline
    7 patches, 4 fingerprints, 1 shared
    """
  expect_run(inbox, [], groups, [7, 1, 7, 7, 42], command: "inbox")
}

test "files can be in any order, but one file's diffs can't, and a mode keeps its own file"
    with scenarios {
  in_g = diff("g", old_to_new)
  inbox: Files = [
    ("1-f-then-g", say_new + in_g),
    ("2-g-then-f", in_g + say_new),
    ("3-do-undo", say_new + say_old),
    ("4-undo-do", say_old + say_new),
    ("5-mode-of-g", "diff --git a/g b/g\n{mode}{plain("a/f", "b/f")}"),
    ("6-mode-of-h", "diff --git a/h b/h\n{mode}{plain("a/f", "b/f")}"),
    ("7-mode-of-f", diff("f", old_to_new, mode)),
  ]

  groups = """
    eac4b0cabca7ec16d480abed83102b383dc73482 is shared by 2 patches
      1-f-then-g
      2-g-then-f
    733c41531ecfe789629019c86de8f948c0ef14a5
      3-do-undo
    bfd02fbac505f87bddaa147f685ccf9cac857e40
      4-undo-do
    28f9f5a0840132be0c7fa865f63cb050988feb3e
      5-mode-of-g
    ea16c43b0cb1abe4c56b55d859af3ce7a99f9734
      6-mode-of-h
    8d1ce591e57a1fc6baa37bb099c57d95fc30fce6
      7-mode-of-f
    7 patches, 6 fingerprints, 1 shared
    """
  expect_run(inbox, [], groups, [7, 0, 0, 0, 42], command: "inbox")
}

test "a folder named a or b isn't taken for a prefix, if the patch shows which it is"
    with scenarios {
  rename = "similarity index 100%\nrename from a/f\nrename to b/f\n"
  inbox: Files = [
    ("1-in-b-bare", creation("b/n") + plain("g", "g")),
    ("2-in-b", creation("b/b/n") + plain("a/g", "b/g")),
    ("3-at-top-bare", creation("n") + plain("g", "g")),
    ("4-at-top", creation("b/n") + plain("a/g", "b/g")),
    ("5-rename-bare", "diff --git a/f b/f\n{rename}"),
    ("6-rename", "diff --git a/a/f b/b/f\n{rename}"),
    ("7-in-a-bare", plain("a/f", "a/f")),
    ("8-in-a", diff("a/f", old_to_new)),
    ("9-swapped", "diff --git b/f a/f\n{plain("b/f", "a/f")}"),
    ("9-unswapped", say_new),
  ]

  groups = """
    ac62be1eb23d7a1551557b667ae66e371f552e58 is shared by 2 patches
      1-in-b-bare
      2-in-b
    668cb790b345a8cee74bca0967a01a4688a17e32 is shared by 2 patches
      3-at-top-bare
      4-at-top
    84c1aa0e69092412bf2ba5c02776035649fcb523 is shared by 2 patches
      5-rename-bare
      6-rename
    3f18157938d94f28bde7cf58f1cba98cd70110ab is shared by 2 patches
      7-in-a-bare
      8-in-a
    79c39f78a2d8af6b47bda5b6d36d61b8351cab24
      9-swapped
    b62572c6fea621bcd539385209b91de0ab57e3b3
      9-unswapped
    10 patches, 6 fingerprints, 4 shared
    """
  expect_run(inbox, [], groups, [8, 0, 0, 0, 48], command: "inbox")
}

test "harmless text around a diff is passed over, and a file with no diff is skipped"
    with scenarios {
  quotes = "I saw:\n\n{submodule}Files a/g and b/g differ\n"
  inbox: Files = [
    ("1-plain", say_new),
    ("2-quotes", quoting(quotes, mail("Say new", say_new))),
    ("3-only-in", "{say_new}Only in b: g\n"),
    ("4-footer", "{say_new}\n--\nThe list's footer\n- its address\n"),
    ("5-only-a-submodule", submodule),
    ("6-only-a-mode", mode),
    ("older/1", say_new),
  ]

  groups = """
    b62572c6fea621bcd539385209b91de0ab57e3b3 is shared by 4 patches
      1-plain
      2-quotes
      3-only-in
      4-footer
    4 patches, 1 fingerprint, 1 shared
    """
  stderr = """
    patchprint: 5-only-a-submodule: skipped, since it has no diff
    patchprint: 6-only-a-mode: skipped, since it has no diff
    patchprint: older: skipped, since it has no diff

    """
  expect_run(inbox, [], groups, [4, 0, 0, 0, 24], stderr, command: "inbox")
}

test "text that could hide part of an edit gets its file refused, at that line" with scenarios {
  property = "\nProperty changes on: f\n{"_".repeat(67)}\nName: svn:executable\n   + *\n"
  inbox: Files = [
    ("1-plain", say_new),
    ("2-submodule-above", submodule + say_new),
    ("3-submodule-below", say_new + submodule),
    ("4-mode-in-message", quoting("old mode 100644\n", mail("Say new", say_new))),
    ("5-half-a-rename", "diff --git a/f b/g\nrename from f\n"),
    ("6-two-patches", mail("One", say_new, 1) + mail("Two", diff("g", old_to_new), 2)),
    ("7-property", say_new + property),
    ("8-only-a-binary", "Binary files a/x and b/x differ\n"),
    ("9-unfinished", "{say_new}-- \nAnn\nBinary file x has changed"),
  ]

  groups = """
    b62572c6fea621bcd539385209b91de0ab57e3b3
      1-plain
    1 patch, 1 fingerprint, 0 shared
    """
  stderr = """
    patchprint: 2-submodule-above: line 1: {unsaid}
    patchprint: 3-submodule-below: line 7: {unsaid}
    patchprint: 4-mode-in-message: line 5: {stray}
    patchprint: 5-half-a-rename: line 3: the file's header is incomplete
    patchprint: 6-two-patches: line 24: the file holds more than one patch
    patchprint: 7-property: line 8: {unsaid}
    patchprint: 8-only-a-binary: line 1: the patch doesn't say how this binary file changes
    patchprint: 9-unfinished: line 9: {unsaid}

    """
  expect_run(inbox, [], groups, [1, 0, 0, 0, 6], stderr, exit_code: 2, command: "inbox")
}
