#!/bin/sh
# Has git commit and revert many drawn edits, and runs the built program, $PROGRAM, on their mails.
# None of them is in the tree, so each has to be `reverted`, whatever the edit was.
set -eu
command -v git > /dev/null || { echo "git isn't installed" > "$SKIP_FILE"; exit 0; }

export GIT_CONFIG_GLOBAL=/dev/null GIT_CONFIG_SYSTEM=/dev/null
git init -q repository
cd repository
git config user.name Ann
git config user.email ann@example.org

# Each edit has a file of its own. There are few different lines, so that many edits read the same
# backwards.
edits=150
mkdir ../edited ../inbox
awk -v edits=$edits '
function below(limit) { seed = seed * 16807 % 2147483647; return seed % limit }
function write(file) { for (at = 0; at < size; at++) print line[at] > file; close(file) }

BEGIN {
  seed = 1
  split("a,b,c,  a,  b,", words, ",")
  for (file = 1; file <= edits; file++) {
    size = 3 + below(8)
    for (at = 0; at < size; at++) line[at] = words[1 + below(6)]
    write(file)

    for (steps = 1 + below(2); steps > 0; steps--) {
      kind = below(6); at = below(size); other = below(size)
      if (kind < 3) { held = line[at]; line[at] = line[other]; line[other] = held }
      else if (kind < 5) { if (!sub(/  /, "\t", line[at])) line[at] = " " line[at] }
      else line[at] = line[at] "x"
    }
    write("../edited/" file)
  }
}'
git add -A
git commit -qm 'Begin'
git tag base

for file in $(seq $edits); do
  cmp -s "../edited/$file" "$file" && continue
  cp "../edited/$file" "$file"
  git diff > "../inbox/$file"
  git diff -U1 > "../inbox/$file-short"
  git commit -qam "Edit $file"
  git revert --no-edit HEAD > /dev/null
done

mails=$(ls ../inbox | wc -l)
for options in '' '-p -U0'; do
  rm -rf ../history
  git format-patch -q $options -o ../history base
  "$PROGRAM" ../inbox --history ../history > ../out
  grep -qx "$mails patches: 0 applied, 0 likely, $mails reverted, 0 partly, 0 new, 0 unknown" ../out ||
    { echo "with '$options': $(grep ' patches: ' ../out)"; exit 1; }
done
