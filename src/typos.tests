import ./patches { parse }

const names = "--- a/f\n+++ b/f\n"

fn all_typos(contents: [u8]) -> List<List<u8>> {
  patch = parse(contents)
  choose(patch).map(typo => typo.apply(patch).contents())
}

test "the first, middle and last added and removed characters are changed, one at a time" {
  first_file = "{names}@@ -1,2 +1,2 @@\n kept\n-123\n+abc\n@@ -9,0 +9,2 @@\n+\n+def\n"
  sample = "{first_file}{names}@@ -1,0 +1,1 @@\n+ghi\n\\ No newline\n"
  changes = [
    ("abc", "xbc"),
    ("def", "dxf"),
    ("ghi", "ghx"),
    ("123", "x23"),
    ("123", "1x3"),
    ("123", "12x"),
  ]

  expect all_typos(sample) == changes.map(((before, after)) => sample.bytes.replace(before, after))
}

test "a line of one character always becomes another" {
  start = "{names}@@ -0,0 +1,1 @@\n+"
  expect all_typos("{start}x\n") == [concat([start, "y\n"])]
  expect all_typos("{start}{each("y", " ", "\t", "é", "\u{1f600}")}\n") == [concat([start, "x\n"])]
  expect all_typos(concat([start, [0xe9, '\n']])) == [concat([start, "x\n"])]
}

test "an empty line has no character to change" {
  expect all_typos("{names}@@ -1,1 +1,2 @@\n kept\n+\n").is_empty()
}
