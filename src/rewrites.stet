// Rewrites a patch in ways that leave its edit the same.
import ./patches { Hunk, Line, LineNumber, Patch }

fn is_blank(byte: u8) -> Bool { byte is ' ' | '\t' }

fn is_changed(line: Line) -> Bool { line.kind is :added | :removed }

// Moves a line number up the file if there's room, and otherwise down.
fn shifted(start: LineNumber, distance: Int) -> LineNumber {
  require 0 < distance <= Int.max_value() / 2
  claim result != start

  if start > distance { start - distance } else { start + distance }
}

// Each hunk moves by a different amount, as after a rebase, and so do its old and new sides.
fn shift_hunks(hunks: [Hunk]) -> List<Hunk> {
  claim result.size == hunks.size
  claim every at, hunk in hunks {
    result[at].lines == hunk.lines
      and result[at].old_start != hunk.old_start
      and result[at].new_start != hunk.new_start
  }

  List.filled_by(hunks.size, at => Hunk {
    ..hunks[at],
    old_start: shifted(hunks[at].old_start, 17 * (at + 1)),
    new_start: shifted(hunks[at].new_start, 23 * (at + 1)),
  })
}

pub fn shift_line_numbers(take patch: Patch) -> Patch {
  for edit file in patch.files { file.hunks = shift_hunks(file.hunks) }
  patch
}

pub fn reverse_hunks(take patch: Patch) -> Patch {
  for edit file in patch.files { file.hunks.reverse() }
  patch
}

fn with_blanks_as(text: [u8], run: [u8]) -> List<u8> {
  var output = List<u8>()
  for at, byte in text {
    if not is_blank(byte) {
      output.push(byte)
    } else if at == 0 or not is_blank(text[at - 1]) {
      output.extend(run)
    }
  }

  output
}

// Replaces each run of spaces and tabs in the changed lines with `run`.
pub fn replace_blanks(take patch: Patch, run: [u8]) -> Patch {
  require run.size > 0 and run.all(is_blank)

  for edit file in patch.files {
    for edit hunk in file.hunks {
      for edit line in hunk.lines {
        if is_changed(line) { line.text = with_blanks_as(line.text, run) }
      }
    }
  }

  patch
}
