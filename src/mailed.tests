// Tries the real Python module and the checks on patches as mail programs save them.
import ./checks { Checks }
import ./fingerprints { Answer }

const from_line = "From 4291598b4b350a3a1f345a9defb14f39465a0263 Mon Sep 17 00:00:00 2001\n"
const headers = "From: A <a@example.org>\nSubject: [PATCH] Shout three\n"
const message = "---\n f | 2 +-\n\n"

const diff = "diff --git a/f b/f\nindex 94dfee1..5639aff 100644\n--- a/f\n+++ b/f\n"
  + "@@ -1,5 +1,5 @@\n one\n \n   two\n-three\n+THREE and a long line\n four\n"

const signature = "-- \n2.39.5\n\n"
const mail = "{headers}\n{message}{diff}{signature}"
const original = "{from_line}{mail}"

// The module's answer and, if that's a fingerprint, the report on its checks.
fn outcome(contents: [u8]) -> (Answer, Text) {
  answer = fingerprints.of_patch(contents)
  var found = Checks()
  match answer {
    :fingerprint(text) => found.check_patch("p", contents, text)
    :no_diff => found.check_skipped("p", contents)
    :refused(_) => {}
  }

  expect found.failures == []
  (answer, found.report())
}

fn expect_twins(saved: [u8], plain: [u8]) {
  expected = outcome(plain)
  expect expected.0 is :fingerprint(_)
  expect outcome(saved) == expected
}

fn with_crlf(text: Str) -> Text { text.replace("\n", "\r\n") }

test "a mail in CR LF is found, though its first or last line has no CR" {
  expect fingerprints.of_patch(original) == :fingerprint("ceca059a860f0dfd0bbd5ccb6bcf3ea0bcd7b346")
  expect_twins(from_line + with_crlf(mail), original)
  expect_twins(with_crlf(original) + "\n", original)
  expect_twins(from_line + with_crlf(mail.trim_suffix(signature)), original)
}

test "a CR of the patched file counts, whatever mail did" {
  adds_cr = diff.replace("long line", "long line\r")
  plain = original.replace(diff, adds_cr)
  expect fingerprints.of_patch(plain) == :fingerprint("f969813af9062c1eec2619c0636bf8b35c827263")
  expect_twins(from_line + with_crlf(mail.replace(diff, adds_cr)), plain)
  expect_twins(with_crlf("{from_line}{headers}\n{message}") + adds_cr + signature, plain)
}

test "a diff that begins with CR LF and has a line without it is refused" {
  expect fingerprints.of_patch(with_crlf(original).replace("-three\r", "-three"))
    == :refused("line 16: the diff has mixed line endings")
}
