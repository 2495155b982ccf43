#!/bin/sh
# Runs the built program, $PROGRAM, on what git really exports before and after a rebase.
set -eu
. "$(dirname "$0")/helpers.sh"

enter_repository
seq 100 > numbers
seq 200 300 > 'with space'
printf 'a\r\nb\r\n' > dos
printf 'a\0b' > binary
commit 'Begin'
git tag base

sed -i 's/^20$/twenty/; s/^80$/eighty/' numbers; commit 'Edit in two places'
printf 'no newline' >> numbers; commit 'Leave out the last newline'
printf 'a\r\nc\r\n' > dos; commit 'Edit a file with CR LF'
printf 'a\0c' > binary; commit 'Edit a binary file'
chmod +x dos; commit 'Change a mode'
git mv 'with space' café; commit 'Rename'
: > empty; commit 'Add an empty file'
rm empty; ln -s dos empty; commit 'Make a file into a link'
rm café; commit 'Remove a file'
git format-patch -q --cover-letter -o ../patches base

git branch series
git checkout -q --detach base
sed -i '1i a new first line' numbers; sed -i '50i a new middle line' numbers; commit 'Move the lines'
git tag moved
git rebase -q moved series
git format-patch -q -v2 -o ../patches moved

"$PROGRAM" ../patches > ../out
grep -qx '18 patches, 9 fingerprints, 9 shared' ../out

# Each patch is followed by its second version.
grep '^  0' ../out | sed 's/^  /  v2-/' > ../expected
grep -A1 '^  0' ../out | grep '^  v2' | diff ../expected -

# What git can put around the diffs is neither refused nor counted.
git format-patch -q -v3 --attach -o ../patches moved
git format-patch -q -v4 --no-signature --base=moved -o ../patches moved
git format-patch -q -v5 --signature="$(printf 'Ann\n+1 555 0100')" -o ../patches moved
"$PROGRAM" ../patches > ../out
grep -qx '45 patches, 9 fingerprints, 9 shared' ../out

# Saves a patch as a mailer does with format=flowed and delsp=yes, in lines of 20 bytes.
flow() {
  LC_ALL=C awk '
    !in_body && $0 == "" { print "Content-Type: text/plain; format=flowed; delsp=yes"; in_body = 1 }
    !in_body || $0 == "-- " { print; next }
    {
      for (rest = $0; length(rest) > 20 || rest ~ / $/; rest = substr(rest, 21)) {
        print " " substr(rest, 1, 20) " "
      }
      print (rest ~ /^ / ? " " : "") rest
    }'
}

# A mail program puts its own first line above what came in CR LF.
add_crs() { sed '2,$s/$/\r/'; }

for patch in ../patches/0*; do
  flow < "$patch" > "$patch.flowed"
  add_crs < "$patch" > "$patch.crlf"
  flow < "$patch" | add_crs > "$patch.both"
done
"$PROGRAM" ../patches > ../out
grep -qx '72 patches, 9 fingerprints, 9 shared' ../out
[ "$(grep -c ' is shared by 8 patches$' ../out)" = 9 ]
