// Rewrites a patch in ways that leave its edit the same.
import ./edits {
  collapsed, ends_in_blank, has_same_frame, has_same_hunks, hunk_edit, is_same_edit,
  is_space_or_tab, line_edit, with_runs_as,
}
import ./patches { Hunk, Line, LineNumber, Patch }

fn is_blank(byte: u8) -> Bool { byte is ' ' | '\t' }

fn is_changed(line: Line) -> Bool { line.kind is :added | :removed }

// Moves a line number up the file if there's room, and otherwise down.
fn shifted(start: LineNumber, distance: Int) -> LineNumber {
  require 0 < distance <= Int.max_value() / 2
  claim result != start

  if start > distance { start - distance } else { start + distance }
}

// Every hunk has moved on both sides, and is otherwise the same.
pub spec fn have_moved(before: [Hunk], after: [Hunk]) -> Bool {
  after.size == before.size and every at, hunk in before {
    after[at].lines == hunk.lines
      and after[at].heading == hunk.heading
      and after[at].old_start != hunk.old_start
      and after[at].new_start != hunk.new_start
  }
}

// Each hunk moves by a different amount, as after a rebase, and so do its old and new sides.
fn shift_hunks(hunks: [Hunk]) -> List<Hunk> {
  claim have_moved(hunks, result)
  claim has_same_hunks(hunks, result)

  List.filled_by(hunks.size, at => Hunk {
    ..hunks[at],
    old_start: shifted(hunks[at].old_start, 17 * (at + 1)),
    new_start: shifted(hunks[at].new_start, 23 * (at + 1)),
  })
}

pub fn shift_line_numbers(take patch: Patch) -> Patch {
  claim is_same_edit(old patch, result)
  claim every at, file in (old patch).files { have_moved(file.hunks, result.files[at].hunks) }

  for edit file in patch.files { file.hunks = shift_hunks(file.hunks) }
  patch
}

pub fn reverse_hunks(take patch: Patch) -> Patch {
  claim is_same_edit(old patch, result)
  claim every at, file in (old patch).files { result.files[at].hunks == file.hunks.reversed() }

  for edit file in patch.files { file.hunks.reverse() }
  patch
}

proof fn a_run_is_one_space(text: [u8], run: [u8]) {
  require not ends_in_blank(text) and run.size > 0 and run.all(is_space_or_tab)
  claim collapsed(text + run) == collapsed(text) + [' ']

  if run.size > 1 { a_run_is_one_space(text, run[..run.size - 1]) }
}

fn with_blanks_as(text: [u8], run: [u8]) -> List<u8> {
  require run.size > 0 and run.all(is_blank)
  claim result == with_runs_as(text, run)
  claim collapsed(result) == collapsed(text)

  var output = List<u8>()
  for at, byte in text {
    // The output so far is the same edit as the text so far.
    invariant collapsed(output) == collapsed(text[..at])

    if not is_blank(byte) {
      output.push(byte)
    } else if at == 0 or not is_blank(text[at - 1]) {
      proof a_run_is_one_space(output, run)
      output.extend(run)
    }
  }

  output
}

// The changed lines have `run` in place of each run of blanks, and the rest of the hunk is the
// same.
spec fn is_respaced(before: Hunk, after: Hunk, run: [u8]) -> Bool {
  (after.old_start, after.new_start) == (before.old_start, before.new_start)
    and after.heading == before.heading
    and after.lines.size == before.lines.size
    and every at, line in before.lines {
      after.lines[at].kind == line.kind
        and after.lines[at].text
          == if line.kind is :added | :removed { with_runs_as(line.text, run) } else { line.text }
    }
}

pub spec fn are_respaced(before: [Hunk], after: [Hunk], run: [u8]) -> Bool {
  after.size == before.size and every at, hunk in before { is_respaced(hunk, after[at], run) }
}

fn respace_hunk(edit hunk: Hunk, run: [u8]) {
  require run.size > 0 and run.all(is_blank)
  claim is_respaced(old hunk, hunk, run)
  claim hunk_edit(hunk) == hunk_edit(old hunk)

  for edit line in hunk.lines {
    if is_changed(line) { line.text = with_blanks_as(line.text, run) }
  }
}

fn respace_hunks(edit hunks: List<Hunk>, run: [u8]) {
  require run.size > 0 and run.all(is_blank)
  claim are_respaced(old hunks, hunks, run)
  claim has_same_hunks(old hunks, hunks)

  for edit hunk in hunks { respace_hunk(edit hunk, run) }
}

// Replaces each run of spaces and tabs in the changed lines with `run`.
pub fn replace_blanks(take patch: Patch, run: [u8]) -> Patch {
  require run.size > 0 and run.all(is_blank)
  claim is_same_edit(old patch, result)
  claim every at, file in (old patch).files {
    are_respaced(file.hunks, result.files[at].hunks, run)
  }

  for edit file in patch.files { respace_hunks(edit file.hunks, run) }
  patch
}
