import ./patches { parse }

const names = "--- a/f\n+++ b/f\n"
const first_hunk = "@@ -1,2 +1,2 @@\n kept  \tas is\n-\told  line\n+new\t line  \n"
const second_hunk = "@@ -90,0 +91,1 @@ main\n+end\n\\ No  newline\n"
const sample = "Subject:  two  hunks\n{names}{first_hunk}{second_hunk}-- \n"

fn text_of(patch: Patch) -> Text { patch.contents().utf8_lossy() }

test "every hunk's line numbers move, and nothing else changes" {
  expect text_of(shift_line_numbers(parse(sample)))
    == sample.replace("-1,2 +1,2", "-18,2 +24,2").replace("-90,0 +91,1", "-56,0 +45,1")
}

expect shifted(Int.max_value(), 17) == Int.max_value() - 17

test "hunks are reordered within their own files" {
  expect text_of(reverse_hunks(parse("{sample}{names}{first_hunk}")))
    == "Subject:  two  hunks\n{names}{second_hunk}{first_hunk}-- \n{names}{first_hunk}"
}

test "runs of blanks are replaced in the changed lines alone" {
  run = each(" ", "\t \t")
  expect text_of(replace_blanks(parse(sample), run))
    == sample.replace("-\told  line\n+new\t line  ", "-{run}old{run}line\n+new{run}line{run}")
}
