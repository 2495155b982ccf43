// Runs the real main with --history. history_reverts.tests and history_formats.tests do so too.
import glue
import server/scenarios { CommandResult, run_command, start_command }
import ./fingerprints { Fingerprinter }
import ./runs { Files, arguments, expect_run, with_folders }
import ./samples { context, diff, hunk, insert, louder_two, mail, shout, shout_two }

const sample_inbox = embed "../testdata/inbox/"
const sample_history = embed "../testdata/history/"

fn as_text(files: [(Str, [u8])]) -> Files {
  files.map(((name, contents)) => (copy name, contents.utf8_lossy()))
}

fn with_subject(header: Str) -> Text { shout_two.replace("Subject: [PATCH] Shout two", header) }

// The verdicts, and how they're shown.

test "the sample folders get the verdicts that README.md shows" with scenarios {
  verdicts = """
    applied: 0001-Fix-two-typos.patch: [PATCH 1/2] Fix two typos
      0001-Mend-the-greetings.patch: [PATCH 1/3] Mend the greetings
    reverted: 0002-Count-up-to-the-limit.patch: [PATCH 2/2] Count up to the limit
      0002-Include-the-limit.patch: [PATCH 2/3] Include the limit
    applied: 0003-Correct-the-spelling-of-the-greetings.patch: [PATCH] Correct the spelling of the greetings
      0001-Mend-the-greetings.patch: [PATCH 1/3] Mend the greetings
    3 patches: 2 applied, 0 likely, 1 reverted, 0 partly, 0 new, 0 unknown
    """
  stderr = "patchprint: inbox/0000-cover-letter.patch: skipped, since it has no diff\n"
  expect_run(as_text(sample_inbox), as_text(sample_history), verdicts, [6, 6, 6, 3, 36], stderr)
}

test "a patch is applied if a commit has its fingerprint, and is otherwise new" with scenarios {
  ten = shout([10])
  inbox: Files = [
    ("0001.patch", mail("Shout ten", diff("f", ten))),
    ("0002.patch", mail("Shout ten, with a slip", diff("f", ten.replace("TEN", "TEM")))),
    ("0003.patch", mail("Shout ten in g", diff("g", ten))),
    ("0004.patch", mail("Shout ten again", diff("f", ten.replace(" TEN", " \t TEN")))),
  ]

  history: Files = [
    ("0001.patch", mail("Add a title", diff("f", insert("title", 0)))),
    ("0002.patch", mail("Make ten louder", diff("f", ten.replace("-7,7 +7,7", "-8,7 +8,7")))),
  ]

  verdicts = """
    applied: 0001.patch: [PATCH] Shout ten
      0002.patch: [PATCH] Make ten louder
    new: 0002.patch: [PATCH] Shout ten, with a slip
    new: 0003.patch: [PATCH] Shout ten in g
    applied: 0004.patch: [PATCH] Shout ten again
      0002.patch: [PATCH] Make ten louder
    4 patches: 2 applied, 0 likely, 0 reverted, 0 partly, 2 new, 0 unknown
    """
  expect_run(inbox, history, verdicts, [6, 1, 5, 0, 33])
}

test "a patch is likely with other context, with none, or among other changes" with scenarios {
  inbox: Files = [
    ("context.eml", mail("Shout three", diff("f", shout([3])))),
    ("no-context.eml", mail("Shout four and six", diff("g", shout([4], 0) + shout([6], 0)))),
    ("squashed.eml", mail("Shout eighteen", diff("f", shout([18])))),
  ]

  history: Files = [
    ("0001.patch", mail("Shout five", diff("f", shout([5])))),
    ("0002.patch", mail("Make three louder", diff("f", shout([3]).replace("five", "FIVE")))),
    ("0003.patch", mail("Make four and six louder", diff("g", shout([4, 6])))),
    ("0004.patch", mail("Shout near the end", diff("f", shout([18])) + diff("g", shout([19])))),
  ]

  verdicts = """
    likely: context.eml: [PATCH] Shout three
      0002.patch: [PATCH] Make three louder
    likely: no-context.eml: [PATCH] Shout four and six
      0003.patch: [PATCH] Make four and six louder
    likely: squashed.eml: [PATCH] Shout eighteen
      0004.patch: [PATCH] Shout near the end
    3 patches: 0 applied, 3 likely, 0 reverted, 0 partly, 0 new, 0 unknown
    """
  expect_run(inbox, history, verdicts, [7, 0, 7, 1, 42])
}

test "a patch is partly in a commit with some of its changes, but not blank ones" with scenarios {
  mode = "old mode 100644\nnew mode 100755\n"
  pauses = hunk(6, "{context(6, 8)}+pause\n{context(9, 14)}+pause\n{context(15, 17)}")
  inbox: Files = [
    ("blank.eml", mail("Space out and shout", diff("g", insert("", 2) + shout([11])))),
    ("mode.eml", mail("Shout twenty and make g a script", diff("g", shout([20]), mode))),
    ("split.eml", mail("Shout three numbers", diff("f", shout([2, 4]) + shout([19])))),
    ("twice.eml", mail("Pause twice", diff("f", pauses))),
  ]

  history: Files = [
    ("0001.patch", mail("Make nineteen louder", diff("f", shout([19])))),
    ("0002.patch", mail("Make two and four louder", diff("f", shout([2, 4])))),
    ("0003.patch", mail("Pause once", diff("f", insert("pause", 8)))),
    ("0004.patch", mail("Make twenty louder", diff("g", shout([20])))),
    ("0005.patch", mail("Space out", diff("g", insert("", 6)))),
  ]

  verdicts = """
    new: blank.eml: [PATCH] Space out and shout
    partly: mode.eml: [PATCH] Shout twenty and make g a script
      1 of 2 changes in 0004.patch: [PATCH] Make twenty louder
    partly: split.eml: [PATCH] Shout three numbers
      1 of 3 changes in 0001.patch: [PATCH] Make nineteen louder
      2 of 3 changes in 0002.patch: [PATCH] Make two and four louder
    partly: twice.eml: [PATCH] Pause twice
      1 of 2 changes in 0003.patch: [PATCH] Pause once
    4 patches: 0 applied, 0 likely, 0 reverted, 3 partly, 1 new, 0 unknown
    """
  expect_run(inbox, history, verdicts, [9, 0, 6, 2, 42])
}

test "a patch is unknown, and not new, if a file in the history was refused" with scenarios {
  twelve = mail("Shout twelve", diff("f", shout([12])))
  inbox: Files = [("0001.patch", shout_two), ("0002.patch", twelve)]
  history: Files = [("0001.patch", louder_two), ("0002.patch", twelve.cut_text(" say fourteen").0)]
  verdicts = """
    applied: 0001.patch: [PATCH] Shout two
      0001.patch: [PATCH] Make two louder
    unknown: 0002.patch: [PATCH] Shout twelve
    2 patches: 1 applied, 0 likely, 0 reverted, 0 partly, 0 new, 1 unknown
    """
  stderr = "patchprint: history/0002.patch: line 18: the patch is cut short\n"
  expect_run(inbox, history, verdicts, [3, 0, 3, 0, 18], stderr, exit_code: 2)
}

test "subjects are unfolded, decoded and made safe" with scenarios {
  encoded = "Subject: =?utf-8?B?WndlaSBncsO2w59lcg==?=\n =?UTF-8?q?=2C_bitte=0Anew:_x?="
  flowed = with_subject("Subject: [PATCH] Flowed\nContent-Type: text/plain; format=flowed")
  inbox: Files = [
    (
      "0-cover.eml",
      "From: A <a@example.org>\nSubject: [PATCH 0/1] Shouting\n\nOne patch follows.\n",
    ),
    ("1-folded.eml", with_subject("subject: [PATCH v2] Shout two, so that\n it can be heard")),
    ("2-encoded.eml", with_subject(encoded)),
    ("3-bare.diff", diff("f", shout([2]))),
    ("4-flowed.eml", flowed.replace("\n ", "\n  ").replace("\n", "\r\n")),
  ]

  cafe = with_subject("Subject: [PATCH] =?UTF-8?q?Say=20two=20louder=20in=20the=20caf=C3=A9?=")
  verdicts = """
    applied: 1-folded.eml: [PATCH v2] Shout two, so that it can be heard
      0001.patch: [PATCH] Say two louder in the café
    applied: 2-encoded.eml: Zwei größer, bitte\u{fffd}new: x
      0001.patch: [PATCH] Say two louder in the café
    applied: 3-bare.diff
      0001.patch: [PATCH] Say two louder in the café
    applied: 4-flowed.eml: [PATCH] Flowed
      0001.patch: [PATCH] Say two louder in the café
    4 patches: 4 applied, 0 likely, 0 reverted, 0 partly, 0 new, 0 unknown
    """
  stderr = "patchprint: inbox/0-cover.eml: skipped, since it has no diff\n"
  expect_run(inbox, [("0001.patch", cafe)], verdicts, [5, 0, 5, 0, 30], stderr)
}

// Runs that go wrong.

test "a refused mail gets a reason and no verdict, and the others aren't unknown" with scenarios {
  inbox: Files = [("a", shout_two.cut_text("+say").0), ("b", mail("Six", diff("f", shout([6]))))]
  verdicts = """
    new: b: [PATCH] Six
    1 patch: 0 applied, 0 likely, 0 reverted, 0 partly, 1 new, 0 unknown
    """
  stderr = "patchprint: inbox/a: line 14: the patch is cut short\n"
  expect_run(inbox, [("1", louder_two)], verdicts, [2, 0, 2, 0, 12], stderr, exit_code: 2)
}

test "there are no verdicts if either folder is missing" with scenarios {
  missing = each("history", "inbox")
  with_folders(if missing == "inbox" { [] } else { [("a", shout_two)] }, [], () => {
    expect run_command(arguments)
      == CommandResult { exit_code: 2, stderr: "patchprint: {missing}: no such file or folder\n" }
  })
}

test "a failed check in either folder is named, and gives exit code 1" with scenarios {
  (passes, name) = each((0, "inbox/a"), (8, "history/1"))
  right = fingerprints.of_patch(shout_two)
  wrong = fingerprints.Answer.fingerprint("0".repeat(40))
  with_folders([("a", shout_two)], [("1", louder_two)], () => {
    // Two of a patch's eight rewrites are the same edit.
    for at in 0..=passes {
      Fingerprinter.fingerprint_patch.answer_next(
        :ok(if at % 8 < 2 and at < passes { right } else { wrong })
      )
    }

    result = run_command("inbox/ --history=history//")
    expect result.exit_code == 1
    expect result.stderr
      == "patchprint: {name}: check failed: the fingerprint changed with shifted line numbers\n"
    expect result.stdout.starts_with("applied: a: ")
    expect result.stdout.contains("shifted line numbers: 1 of 2 passed\n")
    expect result.stdout.ends_with("The module failed, so don't rely on these verdicts.\n")
  })
}

test "there are no verdicts if the module can't list a patch's changes" with scenarios {
  Fingerprinter.list_changes.answer_next(:failed(glue.LibraryError { message: "oops" }))
  with_folders([("a", shout_two)], [], () => {
    expect run_command(arguments)
      == CommandResult { exit_code: 1, stderr: "patchprint: the module failed: oops\n" }
  })
}

test "verdicts that nobody reads are reported" with scenarios {
  with_folders([("a", shout_two)], [("1", louder_two)], () => {
    process = start_command(arguments)
    process.close_output()
    expect process.wait_for_exit(1m) == 3
  })
}
