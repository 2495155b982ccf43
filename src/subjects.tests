import codec
import system

test "the subject is the first such header above the first empty line" {
  (contents, subject) = each(
    ("From: A\nSubject: [PATCH] One\nTo: B\n\nText\n", "[PATCH] One"),
    ("SUBJECT:One", "One"),
    ("Subject: One\nSubject: Two\n more\n", "One"),
    ("X-Subject: One\n Subject: Two\n", ""),
    ("From: A\n\nSubject: One\n", ""),
    ("\nSubject: One\n", ""),
    ("", ""),
  )

  expect of_mail(contents) == subject
  expect of_mail(contents.replace("\n", "\r\n")) == subject
}

test "a subject is unfolded and trimmed" {
  (value, subject) = each(
    (" One,\n two,\n\tthree\nTo: A,\n B", "One, two, three"),
    ("\n One  two \t", "One  two"),
    (" One\ttwo", "One\ttwo"),
    (" \n ", ""),
  )

  expect of_mail("Subject:{value}\n\n below\n".replace("\n", each("\n", "\r\n"))) == subject
}

test "a subject's encoded words are decoded" {
  (value, subject) = each(
    ("[PATCH] =?UTF-8?q?Say=20it_in_the=20caf=C3=a9?=", "[PATCH] Say it in the café"),
    ("=?utf-8?B?WndlaSBncsO2w59lcg==?=\n =?UTF-8?q?=2C_bitte=0Anew?=", "Zwei größer, bitte\nnew"),
    ("=?utf-8?Q?caf=C3?= \t=?utf-8?b?qQ==?=", "café"),
    ("a_b =?utf-8?q?100%_=5F+?= c=20 =?utf-8?q?d?=", "a_b 100% _+ c=20 d"),
    ("=?utf-8?q?=3D=3Futf-8=3Fq=3Fa=3F=3D?=", "=?utf-8?q?a?="),
  )

  expect of_mail("Subject: {value}\n") == subject
}

test "an encoded word that's malformed, or isn't in UTF-8, is left as it is" {
  word = each(
    "=?iso-8859-1?q?caf=E9?=",
    "=?utf-8?x?a?=",
    "=?utf-8?q?a=?=",
    "=?utf-8?q?a=zz?=",
    "=?utf-8?b?a!?=",
    "=?utf-8?q?a?",
    "=?utf-8?",
  )

  expect of_mail("Subject: {word}") == word
  expect of_mail("Subject: =?utf-8?q?a?= {word} =?utf-8?q?b?=") == "a {word} b"
}

fn encoded(bytes: [u8], is_q: Bool) -> Text {
  if not is_q { return "=?UTF-8?b?{codec.base64(bytes)}?=" }
  "=?UTF-8?q?{bytes.map(byte => "={codec.hex([byte])}").join("")}?="
}

test "any bytes of a subject come back, however they're cut into encoded words" (
  words: List<(List<u8>, Bool)>,
) {
  value = words.map(((bytes, is_q)) => encoded(bytes, is_q)).join(each("", " ", "\n\t"))
  expect of_mail("Subject: {value}\n") == system.decode_file_name(words.flat_map(word => word.0))
}
