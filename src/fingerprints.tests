// Tries the way in to the Python module, and the guard on what comes back.
import grants
import sim
import ./samples { two_hunks }

const inbox = embed "../testdata/inbox/"

type FixedAnswer { text: Text }

FixedAnswer is Fingerprinter {
  fn fingerprint_patch(self, _patch: [u8]) -> Fingerprinter.fingerprint_patch {
    :ok(:fingerprint(@text))
  }

  fn fingerprint_folder(self, _folder: grants.Readable) -> Fingerprinter.fingerprint_folder {
    :ok([
      Entry { name: ['a'], answer: :fingerprint("0".repeat(40)) },
      Entry { name: ['b'], answer: :fingerprint(@text) },
    ])
  }

  fn list_changes(self, _patch: [u8]) -> Fingerprinter.list_changes { :ok([]) }
}

test "each file in a folder gets the answer that its contents would" {
  expected = inbox.map(((name, patch)) => Entry { name: name.bytes, answer: of_patch(patch) })
  expect of_folder(grants.readable("testdata/inbox")) == expected
}

test "a fingerprint of 40 lowercase hex characters is accepted" {
  text = "0123456789abcdef".repeat(3).first_bytes(40)
  with Fingerprinter = FixedAnswer { text } {
    expect of_patch(two_hunks) == :fingerprint(text)
    expect of_folder(grants.readable("inbox"))[1].answer == :fingerprint(text)
  }
}

test "a fingerprint that isn't 40 lowercase hex characters is refused as it arrives" {
  sim.allow_panics(2)
  text = "a".repeat(39) + each("", "aa", "A", "g", "`", "/", ":", " ", "a\n")
  with Fingerprinter = FixedAnswer { text } {
    expect of_patch(two_hunks) fails :bad_answer
    expect of_folder(grants.readable("inbox")) fails :bad_answer
  }
}
