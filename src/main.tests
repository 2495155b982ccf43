// These tests run the real main, and the real Python module, on a simulated machine.
import glue
import grants
import sim
import server/scenarios { CommandResult, run_command, start_command }
import ./fingerprints { Entry, Fingerprinter }

const inbox = embed "../testdata/inbox/"

// The module gets a copy of testdata/inbox, so the simulated disk has the same files there.
fn with_tool(scene: fn()) {
  paths = inbox.map(((name, _)) => "testdata/inbox/{name}")
  var files = List<(Str, [u8])>()
  for at, (_, contents) in inbox { files.push((paths[at], contents)) }
  scenarios.run(main, autostart: false, files: files, scene)
}

// People may keep fingerprints to compare later, so these shouldn't change from release to release.
const inbox_report = """
  836444ae17fcc2f9dfad2ac4803c44cd136f8e55 is shared by 2 patches
    0001-Fix-two-typos.patch
    0003-Correct-the-spelling-of-the-greetings.patch
  3b3d90219da5bac375829e5a08df91d5c4a4f983
    0002-Count-up-to-the-limit.patch
  3 patches, 2 fingerprints, 1 shared

  Checks of the module:
    shifted line numbers: 3 of 3 passed
    collapsed whitespace: 3 of 3 passed
    widened whitespace: 3 of 3 passed
    reordered hunks: 2 of 2 passed
    a changed character: 18 of 18 passed

  """

const skipped_cover_letter = "patchprint: 0000-cover-letter.patch: skipped, since it has no diff\n"

const failed_shift = "patchprint: 0001-Fix-two-typos.patch: check failed: "
  + "the fingerprint changed with shifted line numbers\n"

test "a patch is found again after a rebase, under another subject" with scenarios {
  with_tool(() => {
    expect run_command("testdata/inbox")
      == CommandResult { stdout: inbox_report, stderr: skipped_cover_letter }
  })
}

test "a module that fails a check is reported, with the patch and the rule" with scenarios {
  Fingerprinter.fingerprint_patch.answer_next(:ok(:fingerprint("0".repeat(40))))
  with_tool(() => {
    stdout = inbox_report.replace("numbers: 3 of", "numbers: 2 of")
      + "The module failed, so don't rely on these groups.\n"
    stderr = "{skipped_cover_letter}{failed_shift}"
    expect run_command("testdata/inbox") == CommandResult { exit_code: 1, stdout, stderr }
  })
}

test "a module that finds no diff in any patch is caught" with scenarios {
  entries = inbox.map(((name, _)) => Entry { name: name.bytes, answer: :no_diff })
  Fingerprinter.fingerprint_folder.answer_next(:ok(entries))
  with_tool(() => {
    result = run_command("testdata/inbox")
    expect result.exit_code == 1 and result.stderr.count("check failed") == 3
  })
}

// Has the module refuse the inbox's last patch, and give its real answers for the other files.
fn refuse_last_patch() {
  var entries = inbox.map(((name, patch)) => {
    Entry { name: name.bytes, answer: fingerprints.of_patch(patch) }
  })

  entries[3].answer = :refused("it's damaged")
  Fingerprinter.fingerprint_folder.answer_next(:ok(entries))
}

const refused_last_patch =
  "patchprint: 0003-Correct-the-spelling-of-the-greetings.patch: it's damaged\n"

test "a refused file is named, the others are grouped, and the exit code is 2" with scenarios {
  refuse_last_patch()
  with_tool(() => {
    result = run_command("testdata/inbox")
    expect result.exit_code == 2
    expect result.stderr == "{skipped_cover_letter}{refused_last_patch}"
    expect result.stdout.starts_with("""
      836444ae17fcc2f9dfad2ac4803c44cd136f8e55
        0001-Fix-two-typos.patch
      3b3d90219da5bac375829e5a08df91d5c4a4f983
        0002-Count-up-to-the-limit.patch
      2 patches, 2 fingerprints, 0 shared
      """)
  })
}

test "a failed check gives exit code 1, even if a file was also refused" with scenarios {
  refuse_last_patch()
  Fingerprinter.fingerprint_patch.answer_next(:ok(:fingerprint("0".repeat(40))))
  with_tool(() => {
    result = run_command("testdata/inbox")
    expect result.exit_code == 1
    expect result.stderr == "{skipped_cover_letter}{refused_last_patch}{failed_shift}"
  })
}

test "a folder that can't be read is reported" with scenarios {
  with_tool(() => {
    expect run_command("x")
      == CommandResult { exit_code: 2, stderr: "patchprint: x: no such file or folder\n" }
    expect run_command("").exit_code == 2
    expect run_command("--help").stdout.contains("usage")
  })
}

test "a module that leaves out, repeats or invents a file is caught" with scenarios {
  var entries = inbox.map(((name, _)) => Entry { name: name.bytes, answer: :no_diff })
  match each(0..3) {
    0 => entries.truncate(3)
    1 => entries[0] = entries[1]
    else => entries.push(Entry { name: "other".bytes, answer: :no_diff })
  }

  Fingerprinter.fingerprint_folder.answer_next(:ok(entries))
  with_tool(() => {
    stderr = "patchprint: the module's list of files doesn't match the folder\n"
    expect run_command("testdata/inbox") == CommandResult { exit_code: 1, stderr }
  })
}

// It answers in capitals.
shared type Shouting {}

Shouting is Fingerprinter {
  fn fingerprint_patch(self, _patch: [u8]) -> Fingerprinter.fingerprint_patch {
    :ok(:fingerprint("A".repeat(40)))
  }

  fn fingerprint_folder(self, _folder: grants.Readable) -> Fingerprinter.fingerprint_folder {
    :ok(inbox.map(((name, _)) => Entry { name: name.bytes, answer: :fingerprint("A".repeat(40)) }))
  }

  fn list_changes(self, _patch: [u8]) -> Fingerprinter.list_changes { :ok([]) }
}

test "a malformed fingerprint stops the run, with no groups" with scenarios {
  sim.allow_panics(1)
  with Fingerprinter = Shouting {} {
    with_tool(() => {
      result = run_command("testdata/inbox")
      expect result.exit_code == 1 and result.stdout == ""
      expect result.stderr.ends_with(
        "patchprint: the module crashed, or returned something that isn't a fingerprint\n"
      )
    })
  }
}

test "a module that raises an error is reported" with scenarios {
  Fingerprinter.fingerprint_folder.answer_next(:failed(glue.LibraryError { message: "oops" }))
  with_tool(() => {
    expect run_command("testdata/inbox")
      == CommandResult { exit_code: 1, stderr: "patchprint: the module failed: oops\n" }
  })
}

test "output that nobody reads is reported" with scenarios {
  with_tool(() => {
    process = start_command("testdata/inbox")
    process.close_output()
    expect process.wait_for_exit(1m) == 3
  })
}
