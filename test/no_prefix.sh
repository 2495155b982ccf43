#!/bin/sh
# Runs the built program, $PROGRAM, on commits that git exports with and without a/ and b/.
set -eu
. "$(dirname "$0")/helpers.sh"

enter_repository
git commit -q --allow-empty -m 'Begin'
git tag base

# Each name gets the same twelve edits, so only the names tell the commits apart.
for name in f a/f b/f 'my own file' 'f f' 'a/f b/f' 'b/café au lait' '"f"' "$(printf 'a/\t')"; do
  case $name in a/*) other=b/${name#a/} ;; *) other=a/$name ;; esac
  mkdir -p "$(dirname "$name")" "$(dirname "$other")"
  seq 20 > "$name"; commit 'Create'
  sed -i 's/^3$/three/' "$name"; commit 'Edit'
  chmod +x "$name"; commit 'Change a mode'
  cp -p "$name" "$other 2"; commit 'Copy'
  rm "$other 2"; commit 'Remove'
  mv "$name" "$other"; commit 'Rename'
  mv "$other" "$name"; echo 21 >> "$name"; commit 'Rename and edit'
  printf 'a\0b' > "$name"; commit 'Write binary data'
  rm "$name"; ln -s elsewhere "$name"; commit 'Make a link'
  rm "$name"; commit 'Remove a link'
  : > "$name"; commit 'Create an empty file'
  rm "$name"; commit 'Remove an empty file'
done

export_commits() { git format-patch -q -C --find-copies-harder "$@" base; }
export_commits -o ../with
export_commits -o ../without --no-prefix

"$PROGRAM" ../with > ../expected
grep -qx '108 patches, 108 fingerprints, 0 shared' ../expected
"$PROGRAM" ../without | diff ../expected -

"$PROGRAM" ../with --history ../with > ../expected
grep -q '^108 patches: 108 applied' ../expected
"$PROGRAM" ../without --history ../with | diff ../expected -
"$PROGRAM" ../with --history ../without | diff ../expected -
