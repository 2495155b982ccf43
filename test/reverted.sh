#!/bin/sh
# Has git commit and revert many drawn edits, and runs the built program, $PROGRAM, on their mails.
# None of them is in the tree, so none may be `applied` or `likely`, whatever the edit was.
set -eu
. "$(dirname "$0")/helpers.sh"

enter_repository

# Each edit has a file of its own. There are few different lines, so that many edits read the same
# backwards.
edits=150
mkdir ../edited ../inbox ../reworded
awk -v edits=$edits '
function below(limit) { seed = seed * 16807 % 2147483647; return seed % limit }
function write(file) { for (at = 0; at < size; at++) print line[at] > file; close(file) }

BEGIN {
  seed = 1
  split("a,b,c,  a,  b,", words, ",")
  for (file = 1; file <= edits; file++) {
    size = 3 + below(8)
    for (at = 0; at < size; at++) line[at] = words[1 + below(6)]
    write(file)

    for (steps = 1 + below(2); steps > 0; steps--) {
      kind = below(6); at = below(size); other = below(size)
      if (kind < 3) { held = line[at]; line[at] = line[other]; line[other] = held }
      else if (kind < 5) { if (!sub(/  /, "\t", line[at])) line[at] = " " line[at] }
      else line[at] = line[at] "x"
    }
    write("../edited/" file)
  }
}'
commit 'Begin'
git tag base

for file in $(seq $edits); do
  cmp -s "../edited/$file" "$file" && continue
  cp "../edited/$file" "$file"
  git diff > "../inbox/$file"
  git diff -U1 > "../inbox/$file-short"
  git diff --histogram > "../reworded/$file-histogram"
  git diff --patience -U1 > "../reworded/$file-patience"
  commit "Edit $file"
  git revert --no-edit HEAD > /dev/null
done

# Judges the folder $1 by the history, and expects the exit code $2 and the totals $3.
expect_totals() {
  expect_exit "$2" "$PROGRAM" "$1" --history history
  grep -q "^[0-9]* patches: $3" out ||
    { echo "$1, with '$options': $(grep ' patches: ' out)"; exit 1; }
}

cd ..
mails=$(ls inbox | wc -l)
for options in '' '-p -U0'; do
  rm -rf history
  git -C repository format-patch -q $options -o "$PWD/history" base
  expect_totals inbox 0 "0 applied, 0 likely, $mails reverted, 0 partly, 0 new, 0 unknown"
  expect_totals reworded 0 '0 applied, 0 likely,'

  # A line in each edit's message gets its file refused.
  sed -i '0,/^$/s//\nold mode 100644/' history/????-Edit-*
  expect_totals inbox 2 '0 applied, 0 likely,'
done
