// Tells what mail did to a patch, so that the checks can undo it. This shares no code with the
// Python module that it's used to check.

fn first_line_of_diffs(contents: [u8]) -> [u8]? {
  var previous = contents[..0]
  for line in contents.split('\n') {
    if line.starts_with("diff --git ") { return line }
    if line.starts_with("+++ ") and previous.starts_with("--- ") { return previous }
    previous = line
  }

  none
}

// Mail adds a CR to a diff's first line too. If that has none, any CR is the patched file's.
fn keeps_crs(contents: [u8]) -> Bool {
  first_line_of_diffs(contents) is some(line) and not line.ends_with("\r")
}

pub fn has_crlf(contents: [u8]) -> Bool { contents.contains("\r\n") and not keeps_crs(contents) }
