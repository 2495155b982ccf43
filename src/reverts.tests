const id = "14ccb9fdae48d25557e2fa00c7c7342c8c35dd9a"
const other_id = "0246e17caa043c8f12fb1356ea2f6289bee8c9e9"
const from_line = "From {id} Mon Sep 17 00:00:00 2001\n"
const header = "{from_line}Subject: [PATCH 1/10] Undo it\n"
const revert = "This reverts commit {other_id}."
const diff = "diff --git a/f b/f\n--- a/f\n+++ b/f\n@@ -1 +1 @@\n-old\n+new\n"

fn exported(message: Str) -> Text {
  "{header}\n{message}\n---\n f | 2 +-\n\n{diff}-- \n2.40.0\n\n"
}

// Mail's CR LF makes no difference.
fn ids(contents: Str) -> Ids {
  found = ids_in(contents)
  expect ids_in(contents.replace("\n", "\r\n")) == found
  found
}

const reverts_other = Ids { own: copy id.bytes, reverted: [copy other_id.bytes] }
const reverts_nothing = Ids { own: copy id.bytes }

test "a line of the message can say which commit is reverted" {
  message = each(
    revert,
    "It broke.\nFrom a glance, it was this.\n{revert}\n\nSigned-off-by: A",
    "This reverts commit {other_id}",
    "This reverts commit {other_id}, reversing\nchanges made to {id}.",
    "A heading\n---\n{revert}",
    "It was sent as\n\nFrom 1234567 Mon Sep 17 00:00:00 2001\n\n{revert}",
  )

  expect ids(exported(message)) == reverts_other
}

test "a message's first line, which git makes the subject, can say which commit is reverted" {
  folded = revert.replace("commit ", "commit\n ")
  expect ids(exported("").replace("Undo it", folded)) == reverts_other
}

test "a commit can revert several, and each ID is taken whole" {
  expect ids(exported("{revert}\nThis reverts commit 0246e17.\nThis reverts commit {id}0")).reverted
    == [other_id.bytes, "0246e17".bytes, "{id}0".bytes]
}

test "the words of a revert count only at the start of a line of the message" {
  contents = each(
    exported(" {revert}"),
    exported("> {revert}"),
    exported("It broke. {revert}"),
    exported(revert.replace("This", "this")),
    exported("This reverts commit ."),
    exported("").replace("---\n f", "---\n{revert}\n f"),
    exported("").replace("+new", "+{revert}"),
    exported("").replace("2.40.0", revert),
    "{header}\n{diff}-- \n{revert}\n---\n",
  )

  expect ids(contents) == reverts_nothing
}

test "a flowed message is read as it was written" {
  flowed = "{header}Content-Type: text/plain; format=flowed\n\n"
  expect ids("{flowed}{revert.replace("commit ", "commit \n")}\n{diff}") == reverts_other
  expect ids("{flowed}It broke. \n{revert}\n{diff}") == reverts_nothing
}

test "a patch with no ID can still revert one" {
  start = each("", "From: A\n\n", "From a@example.org Mon Mar  2 10:00:00 2026\n\n")
  expect ids("{start}{revert}\n{diff}") == Ids { reverted: [copy other_id.bytes] }
}

test "a commit that's empty, cut short or saved below another can still revert one" {
  contents = each(
    "{header}\n{revert}\n",
    exported(revert).cut_text("+new").0,
    exported("") + exported(revert).replace(id, "1234567"),
  )

  expect ids(contents) == reverts_other
}

test "a cover letter or a note isn't a commit" {
  letter = "From 1234567 Mon Sep 17 00:00:00 2001\nSubject: [PATCH v2 00/10] All\n\n{revert}\n\n"
  expect ids(each(letter, "{revert}\n", "")) == Ids {}
  expect ids(letter + exported("")) == reverts_nothing
}

test "no bytes are too odd to read IDs from" (start: List<u8>, end: List<u8>, size: u8) {
  whole = exported(revert)
  _ = ids_in(concat([start, whole.first_bytes(size), end]))
}

// What people paste into a message. A removed "--" looks like the message's end, and a removed "- "
// like a signature.
table Paste   | text: Str {
  words       | "It broke a test:\n"
  empty_line  | "\n"
  test_output | "--- expected\n+++ actual\n@@ -1 +1 @@\n-10\n+20\n"
  dashes      | "--- expected\n+++ actual\n@@ -1,3 +1,2 @@\n\n---\n-- \n+20\n"
  unfinished  | "--- expected\n+++ actual\n@@ -1,9 +1,9 @@\n-10\n[...]\n"
  only_names  | "--- expected\n+++ actual\n"
  git_diff    | "diff --git a/g b/g\n--- a/g\n+++ b/g\n@@ -1 +1 @@\n-10\n+20\n"
  git_line    | "diff --git a/g b/g\n"
}

fn pasted(pastes: [Paste]) -> Text { pastes.map(paste => paste.text).join("") }

test "a revert's line counts anywhere in the message and nowhere else, whatever that quotes" (
  above: List<Paste>,
  below: List<Paste>,
) {
  // The commit's own diffs, with lines that could be taken for the message's end.
  own = each(diff, "{diff.replace("-old", "---")}{diff}", "diff --git a/f b/f\nnew mode 100755\n")
  (start, end) = ("{header}\n{pasted(above)}", pasted(below))
  for stat in ["---\n f | 2 +-\n\n", "\n"] {
    expect ids("{start}{revert}\n{end}{stat}{own}-- \n2.40.0\n") == reverts_other
    expect ids("{start}{end}{stat}{own}{revert}\n-- \n{revert}\n---\n") == reverts_nothing
  }

  expect ids("{start}{end}---\n{revert}\n f | 2 +-\n\n{own}") == reverts_nothing
}

test "a quoted diff doesn't hide the revert of a commit that's empty or cut short" {
  start = "{header}\n{each(Paste.test_output, Paste.dashes).text}\n"
  expect ids("{start}{revert}\n{each("", "-- \n2.40.0\n", "---\n f | 2 +-\n")}") == reverts_other
  expect ids("{start}-- \n{revert}\n") == reverts_nothing
}
