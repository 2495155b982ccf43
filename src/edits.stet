// Says when two patches make the same edit. Only claims use this, so it shares nothing with the
// code that rewrites patches.
import ./patches { Hunk, Line, Patch }

pub spec fn is_space_or_tab(byte: u8) -> Bool { byte == ' ' or byte == '\t' }

pub spec fn ends_in_blank(text: [u8]) -> Bool {
  text.last() is some(last) and is_space_or_tab(last)
}

// The text with `run` in place of each run of spaces and tabs.
pub spec fn with_runs_as(text: [u8], run: [u8]) -> [u8] {
  last = text.last() else return []
  before = text[..text.size - 1]
  if not is_space_or_tab(last) { return with_runs_as(before, run) + [last] }
  if ends_in_blank(before) { with_runs_as(before, run) } else { with_runs_as(before, run) + run }
}

pub spec fn collapsed(text: [u8]) -> [u8] { with_runs_as(text, [' ']) }

pub spec fn line_edit(line: Line) -> [u8] { [line.kind.mark] + collapsed(line.text) }

// This leaves out the hunk's line numbers and its heading.
pub spec fn hunk_edit(hunk: Hunk) -> [[u8]] { hunk.lines.map(line_edit) }

pub spec fn has_same_hunks(a: [Hunk], b: [Hunk]) -> Bool {
  is_permutation(a.map(hunk_edit), b.map(hunk_edit))
}

// Both have the same files, and the same text around their hunks.
pub spec fn has_same_frame(a: Patch, b: Patch) -> Bool {
  a.trailer == b.trailer
    and a.has_crlf == b.has_crlf
    and a.files.size == b.files.size
    and every at in 0..a.files.size { a.files[at].preamble == b.files[at].preamble }
}

// They differ only in line numbers, headings, runs of blanks and the order of each file's hunks.
pub spec fn is_same_edit(a: Patch, b: Patch) -> Bool {
  has_same_frame(a, b)
    and every at in 0..a.files.size { has_same_hunks(a.files[at].hunks, b.files[at].hunks) }
}
