// Tries the real Python module on every byte that a line can hold. Generated patches would seldom
// bring together the two lines that a faulty module confuses.
import ./helpers { fingerprint }

const marks = [" ", "-", "+"]

fn patch_with_line(mark: Str, text: [u8]) -> List<u8> {
  old_count = if mark == "+" { 0 } else { 1 }
  new_count = if mark == "-" { 0 } else { 1 }
  concat(["--- a/f\n+++ b/f\n@@ -1,{old_count} +1,{new_count} @@\n{mark}", text, "\n"])
}

fn collapsed(text: [u8]) -> List<u8> {
  var rest = text.replace("\t", " ")
  while rest.contains("  ") { rest = rest.replace("  ", " ") }
  rest
}

// Two of these lines have to share a fingerprint exactly when they're the same once collapsed.
fn expect_only_blanks_ignored(mark: Str, texts: [List<u8>]) {
  var edits = Map<Text, List<u8>>(), prints = Map<List<u8>, Text>()
  for text in texts {
    edit_made = collapsed(text)
    print = fingerprint(patch_with_line(mark, text))
    expect edits.get_or_insert(print, edit_made) == edit_made
    expect prints.get_or_insert(edit_made, print) == print
  }
}

// The part by itself, at each end of a line, in a word and beside spaces. It's there once or twice.
fn placed(part: [u8]) -> List<List<u8>> {
  var texts = List<List<u8>>()
  for (before, after) in [("", ""), ("", "b"), ("a", ""), ("a", "b"), ("a ", " b")] {
    texts.push(concat([before, part, after]))
    texts.push(concat([before, part, part, after]))
  }

  texts
}

fn bytes_except(excluded: [u8]) -> List<u8> {
  List.filled_by(256, value => u8(value)).filter(byte => not excluded.has(byte))
}

test "no byte of a line is ignored or taken for another, apart from a tab for a space" {
  texts = bytes_except("\n").flat_map(byte => placed([byte])) + placed([])
  for mark in marks { expect_only_blanks_ignored(mark, texts) }
}

test "Unicode's other spaces, invisible characters and variant spellings all count" {
  var parts: List<Text> = ["", " ", "e", "é", "e\u{301}", "É", "fi", "\u{fb01}", "?", "\u{fffd}"]
  for (first, last) in [(0x80, 0xad), (0x2000, 0x206f), (0x3000, 0x3000), (0xfeff, 0xfeff)] {
    for code in first..=last {
      parts.push("{Char.of(u32(code)) else panic("it's a character")}")
    }
  }

  expect_only_blanks_ignored("+", parts.flat_map(part => placed(part)))
}

test "every byte of a file's name counts" {
  // A tab sets off the file's time.
  names = bytes_except("\n\t").flat_map(byte => placed([byte])) + placed([])
  patch = patch_with_line("+", "new")
  side = each("a/", "b/")

  // Another diff comes first, since a CR at the end of the very first line is put down to mail.
  first = patch.replace("/f", "/first")
  prints = names.map(name => fingerprint(first + patch.replace("{side}f", concat([side, name]))))
  expect Set.of(prints).size == Set.of(names).size
}

test "every byte counts in a name that has no a/ or b/" {
  names = bytes_except("\n\t").flat_map(byte => placed([byte])) + placed([])
  patch = patch_with_line("+", "new")
  first = patch.replace("/f", "/first")
  for name in names {
    bare = concat([first, "--- ", name, "\n+++ ", name, "\n@@ -0,0 +1 @@\n+new\n"])
    expect fingerprint(bare) == fingerprint(first + patch.replace("/f", concat(["/", name])))
  }
}

test "every place in a long line counts" {
  line = List.filled(1100, u8('a'))
  texts = List.filled_by(line.size, at => concat([line[..at], "b", line[at + 1..]]))
  expect_only_blanks_ignored("+", texts)
}
