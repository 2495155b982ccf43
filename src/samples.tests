// Patches, and parts of them, that the tests of several modules use.

pub fn hunk(start: Int, body: Str) -> Text {
  (old_count, new_count) = (
    body.lines().count(line => not line.starts_with("+")),
    body.lines().count(line => not line.starts_with("-")),
  )

  "@@ -{max(start, 1)},{old_count} +{max(start, 1)},{new_count} @@\n{body}"
}

pub fn diff(name: Str, hunks: Str, header: Str = "") -> Text {
  "diff --git a/{name} b/{name}\n{header}--- a/{name}\n+++ b/{name}\n{hunks}"
}

fn id(number: Int) -> Text { number.hex(40) }

// Its ID is `number`, and it reverts the commit whose ID is `reverts`.
pub fn mail(subject: Str, diffs: Str, number: Int = 0, reverts: Int? = none) -> Text {
  message = if reverts is some(other) { "This reverts commit {id(other)}.\n" } else { "" }
  "From {id(number)} Mon Sep 17 00:00:00 2001\nFrom: A <a@example.org>\n"
    + "Subject: [PATCH] {subject}\n\n{message}---\n f | 2 +-\n\n{diffs}-- \n2.40.0\n\n"
}

// Puts the quote at the top of the message.
pub fn quoting(quote: Str, sent: Str) -> Text { sent.replace_first("\n\n", "\n\n{quote}") }

pub fn without_prefixes(patch: Str) -> Text { patch.replace("a/", "").replace("b/", "") }

// What Subversion and CVS put above a file's diff.
pub fn index(name: Str) -> Text { "Index: {name}\n{"=".repeat(67)}\n" }

pub const return_two = "@@ -1,4 +1,4 @@\n int f(void)\n \{\n-\treturn 1;\n+\treturn 2;\n }\n"
pub const old_to_new = "@@ -1 +1 @@\n-old\n+new\n"
pub const say_new = diff("f", old_to_new)
pub const say_old = diff("f", hunk(1, "-new\n+old\n"))

pub const names = "--- a/f.c\n+++ b/f.c\n"
pub const first_hunk = "@@ -1,2 +1,2 @@\n keep\n-old line\n+new line\n"
pub const second_hunk = "@@ -20,0 +21 @@\n+last\n"
pub const two_hunks = "{names}{first_hunk}{second_hunk}"

// The rest edit a file that has twenty lines, from "say one" to "say twenty".
const numbers = "one two three four five six seven eight nine ten eleven twelve thirteen fourteen"
  + " fifteen sixteen seventeen eighteen nineteen twenty"

fn word(number: Int) -> Str {
  numbers.words().get(number - 1) else panic("there's no such line")
}

pub fn context(first: Int, last: Int) -> Text {
  var text = ""
  for number in max(first, 1)..=min(last, 20) { text.add(" say {word(number)}\n") }
  text
}

// A hunk that puts these lines' numbers in capitals.
pub fn shout(lines: [Int], margin: Int = 3) -> Text {
  var body = context(lines[0] - margin, lines[lines.size - 1] + margin)
  for at in lines {
    body = body.replace(" say {word(at)}\n", "-say {word(at)}\n+say {word(at).upper_ascii()}\n")
  }

  hunk(lines[0] - margin, body)
}

pub fn unshout(line: Int) -> Text {
  (low, high) = (word(line), word(line).upper_ascii())
  shout([line]).replace("-say {low}\n+say {high}\n", "-say {high}\n+say {low}\n")
}

pub fn insert(text: Str, after: Int) -> Text {
  hunk(after - 2, "{context(after - 2, after)}+{text}\n{context(after + 1, after + 3)}")
}

pub const shout_two = mail("Shout two", diff("f", shout([2])))
pub const louder_two = mail("Make two louder", diff("f", shout([2])), 1)
