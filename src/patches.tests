import ./helpers { Few }

const inbox = embed "../testdata/inbox/"
const names = "--- a/f\n+++ b/f\n"

test "an exported patch is written back as it was read" {
  for (_, contents) in inbox {
    expect parse(contents).contents() == contents

    mailed = contents.replace("\n", "\r\n")
    expect parse(mailed) == Patch { ..parse(contents), has_crlf: true }
    expect parse(mailed).contents() == mailed
  }
}

test "a hunk ends where its counts say" {
  hunk = Hunk {
    old_start: 3,
    new_start: 5,
    heading: " main".bytes,
    lines: [
      Line { kind: :context, text: [] },
      Line { kind: :removed, text: "- ".bytes },
      Line { kind: :added, text: "a\r".bytes },
      Line { kind: :no_newline, text: " No newline".bytes },
    ],
  }

  expect parse("{names}@@ -3,2 +5,2 @@ main\n\n-- \n+a\r\n\\ No newline\n-- \n") == Patch {
    files: [FileDiff { preamble: names.bytes, hunks: [hunk] }],
    trailer: "-- \n".bytes,
    has_crlf: false,
  }
}

test "each file has its own hunks" {
  hunk = "@@ -1 +1 @@\n-a\n+b\n"
  expect parse("{names}{hunk}{hunk}{names}{hunk}").files.map(file => file.hunks.size) == [2, 1]
}

test "a damaged hunk is reported at its header" {
  hunk = each(
    "@@ -1 +1\n-a\n+b\n",
    "@@ -x +1 @@\n-a\n+b\n",
    "@@ -1 +1 @@\n-a\n",
    "@@ -1 +1 @@\n-a\n+b",
    "@@ -1 +1 @@\n-a\n-a\n+b\n",
    "@@ -1 +1 @@\n-a\n?b\n",
    "@@ -1,99999999999999999999 +1 @@\n",
  )

  expect parse(names + hunk) fails BadHunk { line_number: 3 }
}

test "a damaged patch is refused, or reads back the same" (position: u16, new_byte: u8?) {
  var contents = copy inbox[3].1
  at = Int(position) % contents.size
  if new_byte is some(byte) { contents[at] = byte } else { contents.truncate(at) }

  patch = parse(contents) catch _ { return }
  expect parse(patch.contents()) == patch
}

type OneLine = List<u8> where not it.has('\n')
data DrawnHunk { starts: (LineNumber, LineNumber), heading: OneLine, lines: List<(Kind, OneLine)> }

// The rewrites are proved of a Patch, so this is what ties them to the bytes that the module reads.
test "any patch reads back as it was written" (drawn: Few<Few<DrawnHunk>>, has_crlf: Bool) {
  files = drawn.map(hunks => FileDiff {
    preamble: names.bytes,
    hunks: hunks.map(hunk => Hunk {
      old_start: hunk.starts.0,
      new_start: hunk.starts.1,
      heading: hunk.heading,
      lines: hunk.lines.map(((kind, text)) => Line { kind, text }),
    }),
  })

  patch = Patch { files, trailer: "-- \n2.39.5\n".bytes, has_crlf }
  expect parse(patch.contents()) == patch
}

test "a damaged hunk in a flowed mail is reported at its line in the saved file" {
  mail = "Content-Type: text/plain; format=flowed\n\nIt was \nwrapped.\n{names}@@ -1 \n+1 @@\n-a\n"
  expect parse(mail.replace("\n", each("\n", "\r\n"))) fails BadHunk { line_number: 7 }
}
