// What the tests of several modules need, to ask the real Python module about a patch.
import ./checks { Checks }
import ./fingerprints { Answer }

pub type Few<T> = List<T> where 1 <= it.size <= 3

// The module's reasons for refusing a file.
pub const stray = "this line looks like part of an edit, but belongs to no diff"
pub const unsaid = "the patch doesn't say how this file changes"
pub const undecoded = "the mail has to be decoded first"

pub fn fingerprint(patch: [u8]) -> Text {
  :fingerprint(text) = fingerprints.of_patch(patch) else panic("the patch has no fingerprint")
  text
}

pub fn are_same(a: [u8], b: [u8]) -> Bool { fingerprint(a) == fingerprint(b) }

// Expects the module to pass the command's own checks on a file. Returns its answer, and the report
// on those checks.
pub fn expect_checks_pass(contents: [u8]) -> (Answer, Text) {
  answer = fingerprints.of_patch(contents)
  var found = Checks()
  match answer {
    :fingerprint(text) => found.check_patch("p", contents, text)
    :no_diff => found.check_skipped("p", contents)
    :refused(_) => {}
  }

  expect found.failures == []
  (answer, found.report())
}
