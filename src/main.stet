// patchprint FOLDER [--history HISTORY]
//
// Has the Python module fingerprint a folder of patches, and checks the module on rewrites of them.
// It then prints which of them have been applied or, with no history, which are the same edit.
import cli
import grants
import io
import system
import ./checks
import ./findings
import ./fingerprints { ModuleError }
import ./groups
import ./summaries
import ./survey { Survey, WrongFiles }

// Says which of the patches in a folder have been applied or, with no history, groups them by their
// fingerprints. It checks the fingerprints too.
data Options {
  folder: cli.File,
  history: cli.File?,  // A folder of exported commits, to look for each patch in.
}

Options is cli.Cli { folder as "FOLDER", history as "--history HISTORY" }

table Outcome | exit_code: u8 {
  success     | 0
  bad_module  | 1
  bad_input   | 2
  lost_output | 3
}

// File names and the module's messages are other people's text, so control characters are escaped.
fn warn(message: Str) {
  claim Log.line called

  Log.line("patchprint: {system.unquoted_line(message)}")
}

fn stop(outcome: Outcome, message: Str) -> Outcome {
  warn(message)
  outcome
}

// A warning gave this file's name, after the prefix, and then the reason.
spec fn was_told(prefix: Str, name: Text, reason: [u8]) -> Bool {
  any warn(message) returned _ {
    message.bytes == prefix.bytes + name.bytes + ": ".bytes + reason
  }
}

fn warn_of_problems(found: Survey, prefix: Str) {
  claim every name in found.skipped {
    was_told(prefix, name, "skipped, since it has no diff".bytes)
  }

  claim every refusal in found.refused { was_told(prefix, refusal.name, refusal.reason.bytes) }
  claim every failure in found.checks.failures {
    was_told(prefix, failure.name, "check failed: ".bytes + failure.reason.bytes)
  }

  for name in found.skipped { warn("{prefix}{name}: skipped, since it has no diff") }
  for refusal in found.refused { warn("{prefix}{refusal.name}: {refusal.reason}") }
  for failure in found.checks.failures {
    warn("{prefix}{failure.name}: check failed: {failure.reason}")
  }
}

// How warnings name a folder, and what they put before the names of its files. Its grant can't
// be kept here: the limits have to trace that to a field of `Options`, so each job makes its own.
data FolderName { path: Text, prefix: Text = "" }

// When there are two folders, a warning has to say which one a file is in.
fn FolderName.one_of_two(folder: cli.File) -> FolderName {
  FolderName { path: folder.text(), prefix: "{folder.text().trim_end_chars("/")}/" }
}

// Why a job ended before it had results.
data Stop { outcome: Outcome, message: Text } where outcome is :bad_module | :bad_input

// Does some work on a folder, and fails with what to tell the user if that can't be finished.
fn reading<T>(folder: FolderName, work: fn() -> T fails io.Error | ModuleError | WrongFiles) -> T {
  work() catch e {
    fail match e {
      io.Error(error) => {
        // The error's path is inside the folder.
        path: Text = if error.path == "." { folder.path } else { "{folder.prefix}{error.path}" }
        Stop { outcome: :bad_input, message: "{path}: {error.reason}" }
      }
      ModuleError(error) => Stop { outcome: :bad_module, message: error.message() }
      WrongFiles(_) => {
        Stop {
          outcome: :bad_module,
          message: "the module's list of files doesn't match the folder",
        }
      }
    }
  }
}

fn outcome_of(found: Survey) -> Outcome {
  claim (result.exit_code == 0) == (found.checks.failures.is_empty() and found.refused.is_empty())

  // A failed check casts doubt on every group, so a refused file mustn't hide it.
  claim (result.exit_code == 1) == not found.checks.failures.is_empty()
  claim result.exit_code <= 2

  if not found.checks.failures.is_empty() { return :bad_module }
  if found.refused.is_empty() { :success } else { :bad_input }
}

fn print_results(results: Str, found: Survey) -> Outcome {
  io.write_stdout(results) catch e { return stop(:lost_output, "the output is incomplete: {e}") }
  outcome_of(found)
}

// The job with no history, which prints the groups of patches that share a fingerprint.
fn group_patches(options: Options) -> Outcome {
  claim never uses Stdout except [io.write_stdout]

  // Nothing is printed but the report on the survey.
  claim before io.write_stdout(output) {
    any survey.of_folder(_) returned found {
      output == groups.report(found.patches).bytes + ['\n'] + found.checks.report().bytes
    }
  }

  claim io.write_stdout.calls.size <= 1

  // Once there's a survey, it decides the exit code, unless its report couldn't be printed.
  claim after survey.of_folder(_) returned _ { io.write_stdout called }
  claim (succeeds and result == :lost_output) == (io.write_stdout failed _)
  claim every survey.of_folder(_) returned found {
    succeeds and (result == :lost_output or result == outcome_of(found))
  }

  claim if succeeds { survey.of_folder returned _ }
  claim survey.of_folder.calls.size == 1

  // No groups are printed until the user has been told what they leave out.
  claim before io.write_stdout(_) {
    every survey.of_folder(_) returned found {
      any warn_of_problems(told, _) returned _ { identical(told, found) }
    }
  }

  // A wrong answer for a rewrite is never followed by success.
  claim if succeeds and checks.fault returned some(_) { result != :success }

  folder_name = FolderName { path: options.folder.text() }
  folder = grants.readable(options.folder.path())
  found = reading(folder_name, () => survey.of_folder(folder))
  warn_of_problems(found, folder_name.prefix)
  print_results("{groups.report(found.patches)}\n{found.checks.report()}", found)
}

// The job with --history, which prints a verdict on each patch in the inbox.
fn judge_patches(options: Options) -> Outcome {
  proved require options.history is not none
  claim never uses Stdout except [io.write_stdout]
  claim io.write_stdout.calls.size <= 1

  // The output begins with the verdicts on the inbox's patches, by the history's commits.
  claim before io.write_stdout(output) {
    any summaries.of_inbox(_, _) returned patches {
      any summaries.of_history(_, _) returned history {
        findings.report(patches, history).bytes.is_prefix_of(output)
      }
    }
  }

  // Each folder's summaries come from its own survey.
  claim before summaries.of_inbox(_, given) {
    survey.of_folder.calls.size == 1
      and any survey.of_folder(_) returned found { identical(given, found) }
  }

  claim before summaries.of_history(_, given) {
    survey.of_folder.calls.size == 2
      and last survey.of_folder(_) returned found
      and identical(given, found)
  }

  // No verdicts are printed until the user has been told what they leave out, in both folders.
  claim before io.write_stdout(_) {
    survey.of_folder.calls.size == 2 and every survey.of_folder(_) returned found {
      any warn_of_problems(told, _) returned _ { identical(told, found) }
    }
  }

  // The two surveys decide the exit code, and the verdicts don't.
  claim (succeeds and result == :lost_output) == (io.write_stdout failed _)
  claim if succeeds and result == :success { io.write_stdout returned _ }
  claim if io.write_stdout returned _ {
    has_failed = any survey.of_folder(_) returned found { not found.checks.failures.is_empty() }
    has_refused = any survey.of_folder(_) returned found { not found.refused.is_empty() }
    succeeds and result.exit_code == if has_failed { 1 } else if has_refused { 2 } else { 0 }
  }

  // A wrong answer for a rewrite is never followed by success.
  claim if succeeds and checks.fault returned some(_) { result != :success }

  inbox_name = FolderName.one_of_two(options.folder)
  inbox_folder = grants.readable(options.folder.path())
  (mailed, patches) = reading(inbox_name, () => {
    found = survey.of_folder(inbox_folder)
    (found, summaries.of_inbox(inbox_folder, found))
  })

  history_argument = options.history else never
  history_name = FolderName.one_of_two(history_argument)
  history_folder = grants.readable(history_argument.path())
  (exported, history) = reading(history_name, () => {
    found = survey.of_folder(history_folder)
    (found, summaries.of_history(history_folder, found))
  })

  warn_of_problems(mailed, inbox_name.prefix)
  warn_of_problems(exported, history_name.prefix)
  both = mailed.plus(exported)
  print_results("{findings.report(patches, history)}\n{both.checks.report("verdicts")}", both)
}

fn run(options: Options) -> Outcome {
  // A job that ends decides the exit code.
  claim every group_patches(_) returned outcome { result == outcome }
  claim every judge_patches(_) returned outcome { result == outcome }

  // One that stops early is never taken for a success, or for output that was lost.
  claim if result == :success { io.write_stdout returned _ }
  claim (result == :lost_output) == (io.write_stdout failed _)
  claim if checks.fault returned some(_) { result != :success }

  (if options.history is none { group_patches(options) } else { judge_patches(options) }) catch e {
    stop(e.outcome, e.message)
  }
}

fn main() -> u8 {
  options = cli.read<Options>("patchprint") catch e { return cli.report(e) }

  // The module's sandbox can't be given such a folder.
  if options.folder.text().has('\n') or (options.history is some(path) and path.text().has('\n')) {
    return cli.report(cli.invalid("patchprint", "the folder's path can't hold a line break"))
  }

  run(options).exit_code
}
