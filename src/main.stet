// patchprint FOLDER
//
// Has the Python module fingerprint a folder of patches, checks the module on rewrites of them, and
// prints which of them are the same edit.
import cli
import grants
import io
import system
import ./checks
import ./fingerprints { ModuleError }
import ./groups
import ./survey { Survey, WrongFiles }

// Groups the exported patches in a folder by their fingerprints, and checks the fingerprints.
data Options { folder: cli.File }

Options is cli.Cli { folder as "FOLDER" }

table Outcome | exit_code: u8 {
  success     | 0
  bad_module  | 1
  bad_input   | 2
  lost_output | 3
}

// File names and the module's messages are other people's text, so control characters are escaped.
fn warn(message: Str) {
  claim Log.line called

  Log.line("patchprint: {system.unquoted_line(message)}")
}

fn stop(outcome: Outcome, message: Str) -> Outcome {
  warn(message)
  outcome
}

// A warning gave this file's name, and then the reason.
spec fn was_told(name: Text, reason: [u8]) -> Bool {
  any warn(message) returned _ { message.bytes == name.bytes + ": ".bytes + reason }
}

fn warn_of_problems(found: Survey) {
  claim every name in found.skipped { was_told(name, "skipped, since it has no diff".bytes) }
  claim every refusal in found.refused { was_told(refusal.name, refusal.reason.bytes) }
  claim every failure in found.checks.failures {
    was_told(failure.name, "check failed: ".bytes + failure.reason.bytes)
  }

  for name in found.skipped { warn("{name}: skipped, since it has no diff") }
  for refusal in found.refused { warn("{refusal.name}: {refusal.reason}") }
  for failure in found.checks.failures { warn("{failure.name}: check failed: {failure.reason}") }
}

fn outcome_of(found: Survey) -> Outcome {
  claim (result.exit_code == 0) == (found.checks.failures.is_empty() and found.refused.is_empty())

  // A failed check casts doubt on every group, so a refused file mustn't hide it.
  claim (result.exit_code == 1) == not found.checks.failures.is_empty()
  claim result.exit_code <= 2

  if not found.checks.failures.is_empty() { return :bad_module }
  if found.refused.is_empty() { :success } else { :bad_input }
}

fn run(options: Options) -> Outcome {
  claim never uses Stdout except [io.write_stdout]

  // Nothing is printed but the report on the survey.
  claim before io.write_stdout(output) {
    any survey.of_folder(_) returned found {
      output == groups.report(found.patches).bytes + ['\n'] + found.checks.report().bytes
    }
  }

  claim io.write_stdout.calls.size <= 1

  // Once there's a survey, it decides the exit code, unless its report couldn't be printed.
  claim after survey.of_folder(_) returned _ { io.write_stdout called }
  claim (result == :lost_output) == (io.write_stdout failed _)
  claim every survey.of_folder(_) returned found {
    result == :lost_output or result == outcome_of(found)
  }

  claim if result == :success { survey.of_folder returned _ }
  claim survey.of_folder.calls.size == 1

  // No groups are printed until the user has been told what they leave out.
  claim before io.write_stdout(_) {
    every survey.of_folder(_) returned found {
      any warn_of_problems(told) returned _ { identical(told, found) }
    }
  }

  // A wrong answer for a rewrite is never followed by success.
  claim if checks.fault returned some(_) { result != :success }

  folder = grants.readable(options.folder.path())
  found = survey.of_folder(folder) catch e {
    return match e {
      io.Error(error) => {
        // The error's path is inside the folder.
        path = if error.path == "." { options.folder.text() } else { error.path[..] }
        stop(:bad_input, "{path}: {error.reason}")
      }
      ModuleError(error) => stop(:bad_module, error.message())
      WrongFiles(_) => stop(:bad_module, "the module's list of files doesn't match the folder")
    }
  }

  warn_of_problems(found)
  io.write_stdout("{groups.report(found.patches)}\n{found.checks.report()}") catch e {
    return stop(:lost_output, "the output is incomplete: {e}")
  }

  outcome_of(found)
}

fn main() -> u8 {
  options = cli.read<Options>("patchprint") catch e { return cli.report(e) }

  // The module's sandbox can't be given such a folder.
  if options.folder.text().has('\n') {
    return cli.report(cli.invalid("patchprint", "the folder's path can't hold a line break"))
  }

  run(options).exit_code
}
