// Runs the real main on folders of patches, on a simulated machine.
import server/scenarios { CommandResult, run_command }
import ./fingerprints { Entry, Fingerprinter }
import ./main

pub type Files = List<(Text, Text)>

// A file in a subfolder shows only as that subfolder.
fn entry_for(path: Str, contents: Str) -> Entry {
  (name, rest) = path.cut('/')
  Entry {
    name: name.bytes,
    answer: if rest is none { fingerprints.of_patch(contents) } else { :no_diff },
  }
}

// The module can't see the simulated disk, so its answers for the folders are asked file by file.
// A folder with no files isn't made.
pub fn with_folders(inbox: Files, history: Files, scene: fn()) {
  var paths = List<Text>()
  for (folder, files) in [("inbox", inbox), ("history", history)] {
    if files.is_empty() { continue }
    entries = files.map(((path, contents)) => entry_for(path, contents))
    Fingerprinter.fingerprint_folder.answer_next(:ok(entries))
    paths.append(files.map(file => "{folder}/{file.0}"))
  }

  all = inbox + history
  var disk = List<(Str, [u8])>()
  for at, file in all { disk.push((paths[at], file.1.bytes)) }
  scenarios.run(main.main, autostart: false, files: disk, scene)
}

pub const arguments = "inbox --history history"

fn checks_passed(counts: [Int; 5]) -> Text {
  """

    Checks of the module:
      shifted line numbers: {counts[0]} of {counts[0]} passed
      collapsed whitespace: {counts[1]} of {counts[1]} passed
      widened whitespace: {counts[2]} of {counts[2]} passed
      reordered hunks: {counts[3]} of {counts[3]} passed
      a changed character: {counts[4]} of {counts[4]} passed

    """
}

// `results` is the verdicts or, if there's no history, the groups. `counts` is how often each check
// passes.
pub fn expect_run(
  inbox: Files,
  history: Files,
  results: Str,
  counts: [Int; 5],
  stderr: Str = "",
  exit_code: u8 = 0,
  command: Str = arguments,
) {
  with_folders(inbox, history, () => {
    stdout = "{results}\n{checks_passed(counts)}"
    expect run_command(command) == CommandResult { exit_code, stdout, stderr }
  })
}
