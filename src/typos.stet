// Changes one character of a patch's added or removed lines, which makes it a different edit.
import ./edits {
  collapsed, has_same_frame, has_same_hunks, hunk_edit, is_same_edit, is_space_or_tab, line_edit,
}
import ./patches { Hunk, Kind, Line, Patch }

pub data LinePosition { file: Size, hunk: Size, line: Size }

// A character to change. `offset` counts bytes in the line's text.
pub data Typo { position: LinePosition, offset: Size }

spec fn LinePosition.is_in(self, patch: Patch) -> Bool {
  @file < patch.files.size
    and @hunk < patch.files[@file].hunks.size
    and @line < patch.files[@file].hunks[@hunk].lines.size
}

spec fn LinePosition.line_in(self, patch: Patch) -> Line {
  require @is_in(patch)

  patch.files[@file].hunks[@hunk].lines[@line]
}

spec fn LinePosition.with_text(self, patch: Patch, text: List<u8>) -> Patch {
  require @is_in(patch)

  var changed = patch
  changed.files[@file].hunks[@hunk].lines[@line].text = text
  changed
}

// It's inside one of the patch's added or removed lines.
pub spec fn Typo.is_in(self, patch: Patch) -> Bool {
  @position.is_in(patch)
    and @position.line_in(patch).kind is :added | :removed
    and @offset < @position.line_in(patch).text.size
}

// A byte that isn't part of valid UTF-8 counts as one character.
fn character_size(text: [u8], offset: Size) -> Size {
  claim result
    == if offset < text.size and utf8_whole(text, offset) { utf8_width(text[offset]) } else { 1 }

  if text.decode_char(offset) is some((_, size)) { size } else { 1 }
}

fn character_offsets(text: [u8]) -> List<Size> {
  claim every offset in result { offset < text.size }

  var offsets = List<Size>(), offset: Size = 0
  while offset < text.size {
    offsets.push(offset)
    offset += character_size(text, offset)
  }

  offsets
}

proof fn collapsing_keeps_counts(text: [u8], byte: u8) {
  require not is_space_or_tab(byte)
  claim collapsed(text).count_of(byte) == text.count_of(byte)
}

// The new character is a letter, since a tab in place of a space would be the same edit.
fn with_typo(text: [u8], offset: Size) -> List<u8> {
  require offset < text.size
  claim result[..offset] == text[..offset]
  claim result[offset] != text[offset] and result[offset].is_letter()
  claim result[offset + 1..] == text[offset + character_size(text, offset)..]
  claim collapsed(result) != collapsed(text)

  letter: u8 = if text[offset] == 'x' { 'y' } else { 'x' }
  changed = text[..offset] + [letter] + text[offset + character_size(text, offset)..]

  // The line has gained one of that letter, and collapsing its blanks can't hide that.
  prove changed.count_of(letter) == text.count_of(letter) + 1
  proof collapsing_keeps_counts(text, letter)
  proof collapsing_keeps_counts(changed, letter)
  changed
}

pub spec fn has_text(patch: Patch, kind: Kind) -> Bool {
  any file in patch.files {
    any hunk in file.hunks {
      hunk.lines.any(line => line.kind == kind and not line.text.is_empty())
    }
  }
}

fn nonempty_lines(patch: Patch, kind: Kind) -> List<LinePosition> {
  claim if has_text(patch, kind) { not result.is_empty() }
  claim every position in result {
    position.is_in(patch) and position.line_in(patch).kind == kind
  }

  var positions = List<LinePosition>()
  for file_at, file in patch.files {
    for hunk_at, hunk in file.hunks {
      for line_at, line in hunk.lines {
        if line.kind == kind and not line.text.is_empty() {
          positions.push(LinePosition { file: file_at, hunk: hunk_at, line: line_at })
        }
      }
    }
  }

  positions
}

type Pick = first | middle | last

fn Pick.index(self, size: Size) -> Size {
  require size > 0

  match self {
    :first => 0
    :middle => size / 2
    :last => size - 1
  }
}

// Chooses the first, middle and last characters of the added lines, and the same of the removed
// ones. Each costs a fingerprint of the whole patch, so one in every line would take quadratic
// time.
pub fn choose(patch: Patch) -> List<Typo> {
  claim every typo in result { typo.is_in(patch) }

  // If there's a character to change, one is chosen.
  claim if has_text(patch, :added) or has_text(patch, :removed) { not result.is_empty() }

  var typos = List<Typo>()
  for kind in [Kind.added, Kind.removed] {
    positions = nonempty_lines(patch, kind)
    if positions.is_empty() { continue }
    for pick in Pick.all {
      position = positions[pick.index(positions.size)]
      line = patch.files[position.file].hunks[position.hunk].lines[position.line]
      offsets = character_offsets(line.text)
      typos.push_unique(Typo { position, offset: offsets[pick.index(offsets.size)] })
    }
  }

  typos
}

pub fn Typo.apply(self, take patch: Patch) -> Patch {
  claim if @is_in(old patch) { not is_same_edit(old patch, result) }

  // Only that one line's text changes.
  claim if @is_in(old patch) {
    result == @position.with_text(old patch, with_typo(@position.line_in(old patch).text, @offset))
  }

  edit line = patch.files[@position.file].hunks[@position.hunk].lines[@position.line]
  line.text = with_typo(line.text, @offset)
  patch
}
