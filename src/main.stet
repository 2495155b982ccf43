// patchprint FOLDER
//
// Has the Python module fingerprint a folder of patches, and prints which of them are the same
// edit.
import cli
import grants
import io
import system
import ./fingerprints { ModuleError }
import ./groups
import ./survey { Survey, WrongFiles }

// Groups the exported patches in a folder by their fingerprints.
data Options { folder: cli.File }

Options is cli.Cli { folder as "FOLDER" }

table Outcome | exit_code: u8 {
  success     | 0
  bad_module  | 1
  bad_input   | 2
  lost_output | 3
}

// File names and the module's messages are other people's text, so control characters are escaped.
fn warn(message: Str) { Log.line("patchprint: {system.unquoted_line(message)}") }

fn stop(outcome: Outcome, message: Str) -> Outcome {
  warn(message)
  outcome
}

fn warn_of_problems(found: Survey) {
  for name in found.skipped { warn("{name}: skipped, since it has no diff") }
  for refusal in found.refused { warn("{refusal.name}: {refusal.reason}") }
}

fn run(options: Options) -> Outcome {
  folder = grants.readable(options.folder.path())
  found = survey.of_folder(folder) catch e {
    return match e {
      io.Error(error) => stop(:bad_input, "{options.folder.text()}: {error.reason}")
      ModuleError(error) => stop(:bad_module, error.message())
      WrongFiles(_) => stop(:bad_module, "the module's list of files doesn't match the folder")
    }
  }

  warn_of_problems(found)
  io.write_stdout(groups.report(found.patches)) catch e {
    return stop(:lost_output, "the output is incomplete: {e}")
  }

  if found.refused.is_empty() { :success } else { :bad_input }
}

fn main() -> u8 {
  options = cli.read<Options>("patchprint") catch e { return cli.report(e) }
  run(options).exit_code
}
