// Rewrites a patch in ways that leave its edit the same.
import ./patches { Hunk, Line, LineNumber, Patch }

fn is_blank(byte: u8) -> Bool { byte is ' ' | '\t' }

fn is_changed(line: Line) -> Bool { line.kind is :added | :removed }

// Moves a line number up the file if there's room, and otherwise down.
fn shifted(start: LineNumber, distance: Int) -> LineNumber {
  require 0 < distance <= Int.max_value() / 2
  claim result != start

  if start > distance { start - distance } else { start + distance }
}

// Each hunk moves by a different amount, as after a rebase, and so do its old and new sides.
fn shift_hunks(hunks: [Hunk]) -> List<Hunk> {
  claim result.size == hunks.size
  claim every at, hunk in hunks {
    result[at].lines == hunk.lines
      and result[at].old_start != hunk.old_start
      and result[at].new_start != hunk.new_start
  }

  List.filled_by(hunks.size, at => Hunk {
    ..hunks[at],
    old_start: shifted(hunks[at].old_start, 17 * (at + 1)),
    new_start: shifted(hunks[at].new_start, 23 * (at + 1)),
  })
}

pub fn shift_line_numbers(take patch: Patch) -> Patch {
  for edit file in patch.files { file.hunks = shift_hunks(file.hunks) }
  patch
}

pub fn reverse_hunks(take patch: Patch) -> Patch {
  claim result.files.size == (old patch).files.size
  claim every at, file in (old patch).files {
    result.files[at].preamble == file.preamble and result.files[at].hunks == file.hunks.reversed()
  }

  for edit file in patch.files { file.hunks.reverse() }
  patch
}

spec fn ends_in_blank(text: [u8]) -> Bool { text.last() is some(last) and is_blank(last) }

// The text with one space for each run of blanks. Two lines are the same edit if these are equal.
spec fn collapsed(text: [u8]) -> [u8] {
  last = text.last() else return []
  before = text[..text.size - 1]
  if not is_blank(last) { return collapsed(before) + [last] }
  if ends_in_blank(before) { collapsed(before) } else { collapsed(before) + [' '] }
}

proof fn a_run_is_one_space(text: [u8], run: [u8]) {
  require not ends_in_blank(text) and run.size > 0 and run.all(is_blank)
  claim collapsed(text + run) == collapsed(text) + [' ']

  if run.size > 1 { a_run_is_one_space(text, run[..run.size - 1]) }
}

fn with_blanks_as(text: [u8], run: [u8]) -> List<u8> {
  require run.size > 0 and run.all(is_blank)
  claim collapsed(result) == collapsed(text)

  var output = List<u8>()
  for at, byte in text {
    // The output so far is the same edit as the text so far.
    invariant collapsed(output) == collapsed(text[..at])

    if not is_blank(byte) {
      output.push(byte)
    } else if at == 0 or not is_blank(text[at - 1]) {
      proof a_run_is_one_space(output, run)
      output.extend(run)
    }
  }

  output
}

// Replaces each run of spaces and tabs in the changed lines with `run`.
pub fn replace_blanks(take patch: Patch, run: [u8]) -> Patch {
  require run.size > 0 and run.all(is_blank)

  for edit file in patch.files {
    for edit hunk in file.hunks {
      for edit line in hunk.lines {
        if is_changed(line) { line.text = with_blanks_as(line.text, run) }
      }
    }
  }

  patch
}
