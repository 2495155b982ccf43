// Collects what the module says about each file in a folder.
import grants
import system
import ./fingerprints
import ./groups { Member }

pub data Refusal { name: Text, reason: Text }

pub data Survey {
  patches: List<Member> = [],
  skipped: List<Text> = [],  // These have no diff.
  refused: List<Refusal> = [],
}

// The module left out one of the folder's files, repeated one or made one up.
pub type WrongFiles {}

fn Survey.add(edit self, name: Str, answer: fingerprints.Answer) {
  match answer {
    :fingerprint(fingerprint) => @patches.push(Member { name, fingerprint })
    :no_diff => @skipped.push(name)
    :refused(reason) => @refused.push(Refusal { name, reason })
  }
}

pub fn of_folder(folder: grants.Readable) -> Survey {
  listed_names = folder.list_names(".")
  entries = fingerprints.of_folder(folder)
  names = entries.map(entry => system.decode_file_name(entry.name))
  if names.sorted() != listed_names.sorted() { fail WrongFiles {} }

  var survey = Survey {}
  for at, entry in entries { survey.add(names[at], entry.answer) }
  survey
}
