// Tries the real Python module and the verdicts together, on generated patches.
import ./helpers { Few }
import ./model { File }
import ./patches
import ./rewrites

fn summary_of(contents: [u8]) -> Summary {
  summary(Member { name: "p", fingerprint: helpers.fingerprint(contents) }, contents)
}

test "moving line numbers, resizing blanks or reordering hunks doesn't change a verdict" (
  files: Few<File>,
  more_files: Few<File>,
  is_undone: Bool,
) {
  // The commit is the patch itself, or has more than it, less than it or perhaps none of it.
  committed: List<File> = match each(0..4) {
    0 => files
    1 => files + more_files
    2 => files[1..] + more_files
    else => more_files
  }

  commit = Commit { id: copy "1".bytes, patch: summary_of(model.diff_text(committed)) }
  history = History([commit], if is_undone { Set.of([copy "1".bytes]) } else { Set() }, false)

  contents = model.diff_text(files)
  patch = patches.parse(contents)
  original = summary_of(contents)
  for version in [
    rewrites.shift_line_numbers(copy patch),
    rewrites.replace_blanks(copy patch, " "),
    rewrites.replace_blanks(copy patch, "\t \t"),
    rewrites.reverse_hunks(copy patch),
  ] {
    rewritten = summary_of(version.contents())
    expect rewritten == original and history.judge(rewritten) == history.judge(original)
  }
}
