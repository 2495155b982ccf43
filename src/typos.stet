// Changes one character of a patch's added or removed lines, which makes it a different edit.
import ./patches { Kind, Patch }

pub data LinePosition { file: Size, hunk: Size, line: Size }

// A character to change. `offset` counts bytes in the line's text.
pub data Typo { position: LinePosition, offset: Size }

// A byte that isn't part of valid UTF-8 counts as one character.
fn character_size(text: [u8], offset: Size) -> Size {
  if text.decode_char(offset) is some((_, size)) { size } else { 1 }
}

fn character_offsets(text: [u8]) -> List<Size> {
  var offsets = List<Size>(), offset: Size = 0
  while offset < text.size {
    offsets.push(offset)
    offset += character_size(text, offset)
  }

  offsets
}

// The new character is a letter, since a tab in place of a space would be the same edit.
fn with_typo(text: [u8], offset: Size) -> List<u8> {
  require offset < text.size
  claim result[..offset] == text[..offset]
  claim result[offset] != text[offset] and result[offset].is_letter()
  claim result[offset + 1..] == text[offset + character_size(text, offset)..]

  letter: u8 = if text[offset] == 'x' { 'y' } else { 'x' }
  text[..offset] + [letter] + text[offset + character_size(text, offset)..]
}

fn nonempty_lines(patch: Patch, kind: Kind) -> List<LinePosition> {
  var positions = List<LinePosition>()
  for file_at, file in patch.files {
    for hunk_at, hunk in file.hunks {
      for line_at, line in hunk.lines {
        if line.kind == kind and not line.text.is_empty() {
          positions.push(LinePosition { file: file_at, hunk: hunk_at, line: line_at })
        }
      }
    }
  }

  positions
}

type Pick = first | middle | last

fn Pick.index(self, size: Size) -> Size {
  require size > 0

  match self {
    :first => 0
    :middle => size / 2
    :last => size - 1
  }
}

// Chooses the first, middle and last characters of the added lines, and the same of the removed
// ones. Each costs a fingerprint of the whole patch, so one in every line would take quadratic
// time.
pub fn choose(patch: Patch) -> List<Typo> {
  var typos = List<Typo>()
  for kind in [Kind.added, Kind.removed] {
    positions = nonempty_lines(patch, kind)
    if positions.is_empty() { continue }
    for pick in Pick.all {
      position = positions[pick.index(positions.size)]
      line = patch.files[position.file].hunks[position.hunk].lines[position.line]
      offsets = character_offsets(line.text)
      typos.push_unique(Typo { position, offset: offsets[pick.index(offsets.size)] })
    }
  }

  typos
}

pub fn Typo.apply(self, take patch: Patch) -> Patch {
  edit line = patch.files[@position.file].hunks[@position.hunk].lines[@position.line]
  line.text = with_typo(line.text, @offset)
  patch
}
