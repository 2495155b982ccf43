// The way in to the Python module, python/patch_fingerprint.py. fingerprints.py answers the port.
import glue
import grants
import tasks

// What the module says about one file.
pub type Answer =
  | fingerprint(Text)
  | no_diff        // It isn't a patch. A cover letter is the usual example.
  | refused(Text)  // It can't be read in full, for this reason.

// The name is bytes, since a file's name needn't be UTF-8.
pub data Entry { name: List<u8>, answer: Answer }

// An unbroken run of removed and added lines, or the rest of a file's edit. The digest covers the
// file's names, but no context and no position.
pub data Change { digest: List<u8>, is_blank: Bool }

pub fn is_fingerprint(text: Str) -> Bool {
  claim result == (text.size == 40 and every byte in text.bytes { "0123456789abcdef".has(byte) })

  text.size == 40 and text.bytes.all(byte => byte is '0'..='9' | 'a'..='f')
}

pub fn Answer.is_well_formed(self) -> Bool {
  if self is :fingerprint(text) { is_fingerprint(text) } else { true }
}

pub port Fingerprinter {
  fingerprint_patch(patch: [u8]) readonly within forever -> ok(Answer) | failed(glue.LibraryError)
    guarded claim if result is :ok(answer) { answer.is_well_formed() }

  fingerprint_folder(folder: grants.Readable) readonly within forever
    -> ok(List<Entry>) | failed(glue.LibraryError)
    guarded claim if result is :ok(entries) { entries.all(entry => entry.answer.is_well_formed()) }

  // This is for a patch that has a fingerprint. A change that's made twice is listed twice.
  list_changes(patch: [u8]) readonly within forever -> ok(List<Change>) | failed(glue.LibraryError)
}

pub type ModuleError = raised(Text) | bad_answer | no_answer

pub fn ModuleError.message(self) -> Text {
  match self {
    :raised(message) => "the module failed: {message}"
    :bad_answer => "the module crashed, or returned something that isn't a fingerprint"
    :no_answer => "the module didn't answer"
  }
}

// Calls the module. A broken guard is a panic, and so is a crash of the module's process. Each
// operation's reply has a type of its own, so the caller has to take it apart.
fn ask<Reply: Owned + Copy>(call: fn() -> Reply) -> Reply {
  tasks.isolated(() => call()) catch _ { fail ModuleError.bad_answer }
}

pub fn of_patch(patch: [u8]) -> Answer {
  claim if succeeds {
    result.is_well_formed()
      and any Fingerprinter.fingerprint_patch(given) returned reply {
        given == patch and reply is :ok(answer) and answer == result
      }
  }

  match ask(() => Fingerprinter.fingerprint_patch(patch)) {
    :ok(answer) => answer
    :failed(error) => fail ModuleError.raised(error.message)
    :malformed => fail ModuleError.bad_answer
    :timed_out | :canceled => fail ModuleError.no_answer
  }
}

pub fn of_folder(folder: grants.Readable) -> List<Entry> {
  claim if succeeds {
    result.all(entry => entry.answer.is_well_formed())
      and any Fingerprinter.fingerprint_folder(_) returned reply {
        reply is :ok(entries) and entries == result
      }
  }

  match ask(() => Fingerprinter.fingerprint_folder(folder)) {
    :ok(entries) => entries
    :failed(error) => fail ModuleError.raised(error.message)
    :malformed => fail ModuleError.bad_answer
    :timed_out | :canceled => fail ModuleError.no_answer
  }
}

pub fn changes_of(patch: [u8]) -> List<Change> {
  claim if succeeds {
    any Fingerprinter.list_changes(given) returned reply {
      given == patch and reply is :ok(changes) and changes == result
    }
  }

  match ask(() => Fingerprinter.list_changes(patch)) {
    :ok(changes) => changes
    :failed(error) => fail ModuleError.raised(error.message)
    :malformed => fail ModuleError.bad_answer
    :timed_out | :canceled => fail ModuleError.no_answer
  }
}
