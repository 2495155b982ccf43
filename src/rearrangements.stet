// Finds the patches that only move lines or resize their blanks. One of those can read the same
// backwards, and so be taken for its own revert.
import ./patches { FileDiff, Kind }
import ./rewrites

fn sorted_lines(file: FileDiff, kind: Kind) -> List<List<u8>> {
  lines = file.hunks.flat_map(hunk => hunk.lines.filter(line => line.kind == kind))
  lines.map(line => line.text).sorted()
}

// Whether each file gets back just the lines that it loses, apart from their order and the size of
// their runs of blanks.
pub fn is_rearrangement(contents: [u8]) -> Bool {
  patch = patches.parse(contents) catch _ { return false }  // It has failed the checks.
  files = rewrites.replace_blanks(patch, " ").files
  not files.is_empty()
    and files.all(file => sorted_lines(file, :removed) == sorted_lines(file, :added))
}
