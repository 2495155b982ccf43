// Collects what the module says about each file in a folder, and checks it.
import grants
import io
import system
import ./checks { Checks }
import ./fingerprints { Answer, Entry }
import ./groups { Member }

pub data Refusal { name: Text, reason: Text }

pub data Survey {
  patches: List<Member> = [],
  skipped: List<Text> = [],  // These have no diff.
  refused: List<Refusal> = [],
  checks: Checks,
}

// The module left out one of the folder's files, repeated one or made one up.
pub type WrongFiles {}

// How often the name appears among the patches, the skipped files and the refused ones together.
spec fn Survey.mentions(self, name: Text) -> Int {
  @patches.count(patch => patch.name == name)
    + @skipped.count(skipped => skipped == name)
    + @refused.count(refusal => refusal.name == name)
}

// What the module said of the file with this name.
spec fn answer_for(entries: [Entry], name: Text) -> Answer? {
  entries.first_where(entry => system.escaped_name(entry.name) == name.bytes)?.answer
}

// No file is lost, repeated or made up.
pub spec fn Survey.has_each_once(self, files: [io.Entry]) -> Bool {
  every name: Text { @mentions(name) == files.count(file => file.name == name) }
}

// Each file has the fingerprint, or the reason for having none, that the module gave for it.
pub spec fn Survey.agrees_with(self, entries: [Entry]) -> Bool {
  (every patch in @patches {
    answer_for(entries, patch.name) is some(:fingerprint(text)) and text == patch.fingerprint
  })
    and (every name in @skipped { answer_for(entries, name) is some(:no_diff) })
    and (every refusal in @refused {
      answer_for(entries, refusal.name) is some(:refused(reason)) and reason == refusal.reason
    })
}

fn Survey.add(edit self, folder: grants.Readable, file: io.Entry, answer: Answer) {
  // A patch is checked before it's grouped, on its own contents and against its own fingerprint.
  claim if succeeds and answer is :fingerprint(_) { Checks.check_patch returned _ }
  claim before Checks.check_patch(_, checked, contents, fingerprint) {
    checked == file.name
      and (answer is :fingerprint(given) and given == fingerprint)
      and any grants.Readable.read(_, opened, _) returned bytes {
        opened == file.name and bytes == contents
      }
  }

  // So is a file that's skipped.
  claim if succeeds and answer is :no_diff and file.stat.kind == :file {
    Checks.check_skipped returned _
  }

  claim before Checks.check_skipped(_, checked, contents) {
    checked == file.name and any grants.Readable.read(_, opened, _) returned bytes {
      opened == file.name and bytes == contents
    }
  }

  // A failed check is recorded under this file's name, and no earlier failure is lost.
  claim every Checks.add_failure(_, blamed, _) returned _ {
    blamed == file.name and @checks.blames(file.name)
  }

  claim (old @checks.failures).is_prefix_of(@checks.failures)

  name = file.name
  match answer {
    :fingerprint(fingerprint) => {
      @checks.check_patch(name, folder.read(name), fingerprint)
      @patches.push(Member { name, fingerprint })
    }
    :no_diff => {
      if file.stat.kind == :file { @checks.check_skipped(name, folder.read(name)) }
      @skipped.push(name)
    }
    :refused(reason) => @refused.push(Refusal { name, reason })
  }
}

// The files and the checks of two folders together.
pub fn Survey.plus(self, other: Survey) -> Survey {
  claim result.refused == @refused + other.refused
  claim result.checks.failures == @checks.failures + other.checks.failures

  Survey {
    patches: @patches + other.patches,
    skipped: @skipped + other.skipped,
    refused: @refused + other.refused,
    checks: @checks.plus(other.checks),
  }
}

fn answers_by_name(entries: [Entry]) -> Map<Text, Answer> {
  claim if succeeds {
    every name, answer in result { answer_for(entries, name) == answer }
  }

  var answers = Map<Text, Answer>()
  for at, entry in entries {
    invariant every other: Text { answers.get(other) == answer_for(entries[..at], other) }

    name = system.decode_file_name(entry.name)
    if answers.has(name) { fail WrongFiles {} }
    answers[name] = entry.answer
  }

  answers
}

fn of_files(folder: grants.Readable, files: [io.Entry], entries: [Entry]) -> Survey {
  claim if succeeds { result.has_each_once(files) and result.agrees_with(entries) }
  claim if succeeds { Checks.check_patch.calls.size == result.patches.size }
  claim if succeeds {
    every Checks.add_failure(_, name, _) returned _ { result.checks.blames(name) }
  }

  claim if succeeds and checks.fault returned some(_) { not result.checks.failures.is_empty() }

  answers = answers_by_name(entries)
  if entries.size != files.size { fail WrongFiles {} }

  var survey = Survey { checks: Checks() }
  for at, file in files {
    invariant survey.has_each_once(files[..at]) and survey.agrees_with(entries)

    answer = answers.get(file.name) else fail WrongFiles {}
    survey.add(folder, file, answer)
  }

  survey
}

pub fn of_folder(folder: grants.Readable) -> Survey {
  claim if succeeds {
    any grants.Readable.list(_, _) returned files { result.has_each_once(files) }
  }

  claim if succeeds {
    any fingerprints.of_folder(_) returned entries { result.agrees_with(entries) }
  }

  // Each file that failed a check is still among the failures at the end.
  claim if succeeds {
    every Checks.add_failure(_, name, _) returned _ { result.checks.blames(name) }
  }

  claim if succeeds and checks.fault returned some(_) { not result.checks.failures.is_empty() }

  files = folder.list(".")
  of_files(folder, files, fingerprints.of_folder(folder))
}
