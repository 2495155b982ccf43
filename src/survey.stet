// Collects what the module says about each file in a folder, and checks it.
import grants
import io
import system
import ./checks { Checks }
import ./fingerprints
import ./groups { Member }

pub data Refusal { name: Text, reason: Text }

pub data Survey {
  patches: List<Member> = [],
  skipped: List<Text> = [],  // These have no diff.
  refused: List<Refusal> = [],
  checks: Checks,
}

// The module left out one of the folder's files, repeated one or made one up.
pub type WrongFiles {}

fn Survey.add(edit self, folder: grants.Readable, file: io.Entry, answer: fingerprints.Answer) {
  name = file.name
  match answer {
    :fingerprint(fingerprint) => {
      @checks.check_patch(name, folder.read(name), fingerprint)
      @patches.push(Member { name, fingerprint })
    }
    :no_diff => {
      if file.stat.kind == :file { @checks.check_skipped(name, folder.read(name)) }
      @skipped.push(name)
    }
    :refused(reason) => @refused.push(Refusal { name, reason })
  }
}

pub fn of_folder(folder: grants.Readable) -> Survey {
  files = folder.list(".")
  entries = fingerprints.of_folder(folder)
  answers = Map.of(entries, entry => (system.decode_file_name(entry.name), entry.answer))
  if entries.size != files.size { fail WrongFiles {} }

  var survey = Survey { checks: Checks() }
  for file in files {
    answer = answers.get(file.name) else fail WrongFiles {}
    survey.add(folder, file, answer)
  }

  survey
}
