// patchprint FOLDER [--history HISTORY]
//
// Has the Python module fingerprint a folder of patches, and checks the module on rewrites of them.
// It then prints which of them have been applied or, with no history, which are the same edit.
import cli
import grants
import io
import system
import ./checks
import ./findings
import ./fingerprints { ModuleError }
import ./groups
import ./summaries
import ./survey { Survey, WrongFiles }

// Says which of the patches in a folder have been applied or, with no history, groups them by their
// fingerprints. It checks the fingerprints too.
data Options {
  folder: cli.File,
  history: cli.File?,  // A folder of exported commits, to look for each patch in.
}

Options is cli.Cli { folder as "FOLDER", history as "--history HISTORY" }

table Outcome | exit_code: u8 {
  success     | 0
  bad_module  | 1
  bad_input   | 2
  lost_output | 3
}

// File names and the module's messages are other people's text, so control characters are escaped.
fn warn(message: Str) {
  claim Log.line called

  Log.line("patchprint: {system.unquoted_line(message)}")
}

fn stop(outcome: Outcome, message: Str) -> Outcome {
  warn(message)
  outcome
}

// A warning gave this file's name, after the prefix, and then the reason.
spec fn was_told(prefix: Str, name: Text, reason: [u8]) -> Bool {
  any warn(message) returned _ {
    message.bytes == prefix.bytes + name.bytes + ": ".bytes + reason
  }
}

fn warn_of_problems(found: Survey, prefix: Str) {
  claim every name in found.skipped {
    was_told(prefix, name, "skipped, since it has no diff".bytes)
  }

  claim every refusal in found.refused { was_told(prefix, refusal.name, refusal.reason.bytes) }
  claim every failure in found.checks.failures {
    was_told(prefix, failure.name, "check failed: ".bytes + failure.reason.bytes)
  }

  for name in found.skipped { warn("{prefix}{name}: skipped, since it has no diff") }
  for refusal in found.refused { warn("{prefix}{refusal.name}: {refusal.reason}") }
  for failure in found.checks.failures {
    warn("{prefix}{failure.name}: check failed: {failure.reason}")
  }
}

// What comes before a file's name in a warning, when there are two folders.
fn prefix_for(folder: Str) -> Text { "{folder.trim_end_chars("/")}/" }

data Stop { outcome: Outcome, message: Text }

// Does some work on a folder, and fails with what to tell the user if that can't be finished.
fn reading<T>(
  folder: Str,
  prefix: Str,
  work: fn() -> T fails io.Error | ModuleError | WrongFiles,
) -> T {
  work() catch e {
    fail match e {
      io.Error(error) => {
        // The error's path is inside the folder.
        path: Text = if error.path == "." { folder } else { "{prefix}{error.path}" }
        Stop { outcome: :bad_input, message: "{path}: {error.reason}" }
      }
      ModuleError(error) => Stop { outcome: :bad_module, message: error.message() }
      WrongFiles(_) => {
        Stop {
          outcome: :bad_module,
          message: "the module's list of files doesn't match the folder",
        }
      }
    }
  }
}

fn outcome_of(found: Survey) -> Outcome {
  claim (result.exit_code == 0) == (found.checks.failures.is_empty() and found.refused.is_empty())

  // A failed check casts doubt on every group, so a refused file mustn't hide it.
  claim (result.exit_code == 1) == not found.checks.failures.is_empty()
  claim result.exit_code <= 2

  if not found.checks.failures.is_empty() { return :bad_module }
  if found.refused.is_empty() { :success } else { :bad_input }
}

fn run(options: Options) -> Outcome {
  claim never uses Stdout except [io.write_stdout]

  // Nothing is printed but the report on the survey.
  claim before io.write_stdout(output) {
    any survey.of_folder(_) returned found {
      output == groups.report(found.patches).bytes + ['\n'] + found.checks.report().bytes
    }
  }

  claim io.write_stdout.calls.size <= 1

  // Once there's a survey, it decides the exit code, unless its report couldn't be printed.
  claim after survey.of_folder(_) returned _ { io.write_stdout called }
  claim (result == :lost_output) == (io.write_stdout failed _)
  claim every survey.of_folder(_) returned found {
    result == :lost_output or result == outcome_of(found)
  }

  claim if result == :success { survey.of_folder returned _ }
  claim survey.of_folder.calls.size == 1

  // No groups are printed until the user has been told what they leave out.
  claim before io.write_stdout(_) {
    every survey.of_folder(_) returned found {
      any warn_of_problems(told, _) returned _ { identical(told, found) }
    }
  }

  // A wrong answer for a rewrite is never followed by success.
  claim if checks.fault returned some(_) { result != :success }

  folder = grants.readable(options.folder.path())
  found = reading(options.folder.text(), "", () => survey.of_folder(folder)) catch e {
    return stop(e.outcome, e.message)
  }

  warn_of_problems(found, "")
  io.write_stdout("{groups.report(found.patches)}\n{found.checks.report()}") catch e {
    return stop(:lost_output, "the output is incomplete: {e}")
  }

  outcome_of(found)
}

fn compare(
  inbox_folder: grants.Readable,
  inbox_path: Str,
  history_folder: grants.Readable,
  history_path: Str,
) -> Outcome {
  claim never uses Stdout except [io.write_stdout]
  claim io.write_stdout.calls.size <= 1

  // The output begins with the verdicts on the inbox's patches, by the history's commits.
  claim before io.write_stdout(output) {
    any summaries.of_inbox(_, _) returned patches {
      any summaries.of_history(_, _) returned history {
        findings.report(patches, history).bytes.is_prefix_of(output)
      }
    }
  }

  // Each folder's summaries come from its own survey.
  claim before summaries.of_inbox(_, given) {
    survey.of_folder.calls.size == 1
      and any survey.of_folder(_) returned found { identical(given, found) }
  }

  claim before summaries.of_history(_, given) {
    survey.of_folder.calls.size == 2
      and last survey.of_folder(_) returned found
      and identical(given, found)
  }

  // No verdicts are printed until the user has been told what they leave out, in both folders.
  claim before io.write_stdout(_) {
    survey.of_folder.calls.size == 2 and every survey.of_folder(_) returned found {
      any warn_of_problems(told, _) returned _ { identical(told, found) }
    }
  }

  // The two surveys decide the exit code, and the verdicts don't.
  claim (result == :lost_output) == (io.write_stdout failed _)
  claim if result == :success { io.write_stdout returned _ }
  claim if io.write_stdout returned _ {
    has_failed = any survey.of_folder(_) returned found { not found.checks.failures.is_empty() }
    has_refused = any survey.of_folder(_) returned found { not found.refused.is_empty() }
    result.exit_code == if has_failed { 1 } else if has_refused { 2 } else { 0 }
  }

  // A wrong answer for a rewrite is never followed by success.
  claim if checks.fault returned some(_) { result != :success }

  (mailed, patches) = reading(inbox_path, prefix_for(inbox_path), () => {
    found = survey.of_folder(inbox_folder)
    (found, summaries.of_inbox(inbox_folder, found))
  }) catch e {
    return stop(e.outcome, e.message)
  }

  (exported, history) = reading(history_path, prefix_for(history_path), () => {
    found = survey.of_folder(history_folder)
    (found, summaries.of_history(history_folder, found))
  }) catch e {
    return stop(e.outcome, e.message)
  }

  warn_of_problems(mailed, prefix_for(inbox_path))
  warn_of_problems(exported, prefix_for(history_path))
  both = mailed.plus(exported)
  io.write_stdout("{findings.report(patches, history)}\n{both.checks.report("verdicts")}") catch e {
    return stop(:lost_output, "the output is incomplete: {e}")
  }

  outcome_of(both)
}

fn main() -> u8 {
  options = cli.read<Options>("patchprint") catch e { return cli.report(e) }

  // The module's sandbox can't be given such a folder.
  if options.folder.text().has('\n') or (options.history is some(path) and path.text().has('\n')) {
    return cli.report(cli.invalid("patchprint", "the folder's path can't hold a line break"))
  }

  history = options.history else return run(options).exit_code
  inbox_folder = grants.readable(options.folder.path())
  history_folder = grants.readable(history.path())
  compare(inbox_folder, options.folder.text(), history_folder, history.text()).exit_code
}
