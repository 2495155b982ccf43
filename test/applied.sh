#!/bin/sh
# Runs the built program, $PROGRAM, on mails that git really applies, squashes and reverts.
set -eu
. "$(dirname "$0")/helpers.sh"

enter_repository
seq 100 > numbers
seq 200 300 > 'with space'
printf 'a\0b' > binary
commit 'Begin'
git tag base

# Mails what has been changed as $1, under the subject $2, and goes back to the base.
mkdir ../inbox
send() {
  commit "$2"
  git format-patch -1 --stdout > "../inbox/$1"
  git reset -q --hard base
}

long='Écrire le numéro dix en toutes lettres, pour que ce soit vraiment très clair'
sed -i 's/^10$/ten/' numbers; send a "$long"
sed -i 's/^30$/thirty/' numbers; send b 'Spell thirty'
sed -i 's/^50$/fifty/' numbers; send c 'Spell fifty'
sed -i 's/^70$/seventy/; s/^90$/ninety/' numbers; send d 'Spell two'
chmod +x 'with space'; send e 'Change a mode'
printf 'a\0c' > binary; send f 'Edit a binary file'
printf 'a\0d' > binary; send g 'Edit it another way'

git am -q ../inbox/a
sed -i 's/^32$/thirty-two/' numbers; commit 'Move the context on'
git am -q -3 ../inbox/b
git am -q ../inbox/c
git revert --no-edit HEAD > /dev/null
sed -i 's/^70$/seventy/' numbers; commit 'Take half'
git apply ../inbox/e ../inbox/f; echo more >> 'with space'; commit 'Squash'
git format-patch -q --cover-letter --numbered-files -o ../history base

"$PROGRAM" ../inbox --history ../history > ../out
sed '/^$/,$d' ../out > ../verdicts
diff - ../verdicts <<END
applied: a: [PATCH] $long
  1: [PATCH 1/7] $long
likely: b: [PATCH] Spell thirty
  3: [PATCH 3/7] Spell thirty
reverted: c: [PATCH] Spell fifty
  4: [PATCH 4/7] Spell fifty
partly: d: [PATCH] Spell two
  1 of 2 changes in 6: [PATCH 6/7] Take half
likely: e: [PATCH] Change a mode
  7: [PATCH 7/7] Squash
likely: f: [PATCH] Edit a binary file
  7: [PATCH 7/7] Squash
new: g: [PATCH] Edit it another way
7 patches: 1 applied, 3 likely, 1 reverted, 1 partly, 1 new, 0 unknown
END
