#!/bin/sh
# Tests the output and exit codes of the built program, $PROGRAM. It runs in an empty folder.
set -eu
. "$(dirname "$0")/helpers.sh"

expect_text() {
  grep -qF -- "$2" "$1" || { echo "expected '$2' in $1, but got: $(cat "$1")"; exit 1; }
}

# Prints a patch that replaces the line "old" with $1.
patch_adding() {
  printf -- '--- a/f\n+++ b/f\n@@ -1 +1 @@\n-old\n+%s\n' "$1"
}

mkdir patches
expect_exit 0 "$PROGRAM" patches
expect_text out '0 patches, 0 fingerprints, 0 shared'

patch_adding 'a b' > patches/first
patch_adding 'a   b' > "patches/$(printf 'caf\351')"
patch_adding 'a c' > patches/other
mkdir patches/older
expect_exit 0 "$PROGRAM" patches
expect_text out '3 patches, 2 fingerprints, 1 shared'
expect_text err 'older: skipped, since it has no diff'

# What can't be fingerprinted is named, and the rest is still grouped.
patch_adding 'a b' > outside
ln -s ../outside patches/link
mkfifo patches/pipe
patch_adding 'a b' | head -n 4 > patches/short
expect_exit 2 "$PROGRAM" patches
expect_text out '3 patches, 2 fingerprints, 1 shared'
expect_text err "link: it isn't a regular file"
expect_text err "pipe: it isn't a regular file"
expect_text err 'short: line 5: the patch is cut short'

expect_exit 2 "$PROGRAM" missing
expect_text err 'missing: no such file or folder'

expect_exit 2 "$PROGRAM" outside
expect_text err "outside: it isn't a folder"

latin1_name=$(printf 'caf\351')
mkdir "$latin1_name"
patch_adding 'a b' > "$latin1_name/first"
expect_exit 0 "$PROGRAM" "$latin1_name"
expect_text out '1 patch, 1 fingerprint, 0 shared'

# The module's sandbox can't be given this one.
two_lines=$(printf 'a\nb')
mkdir "$two_lines"
expect_exit 2 "$PROGRAM" "$two_lines"
expect_text err "can't hold a line break"
expect_exit 2 "$PROGRAM" patches --history "$two_lines"
expect_text err "can't hold a line break"

# The history's link, pipe and subfolder aren't read for reverts.
mkdir inbox
patch_adding 'a  b' > inbox/same
patch_adding 'a d' > inbox/unseen
expect_exit 2 "$PROGRAM" inbox --history patches
expect_text out '2 patches: 1 applied, 0 likely, 0 reverted, 0 partly, 0 new, 1 unknown'
expect_text err "patches/pipe: it isn't a regular file"
expect_text err 'patches/older: skipped, since it has no diff'

expect_exit 0 "$PROGRAM" --history "$latin1_name" inbox
expect_text out '2 patches: 1 applied, 0 likely, 0 reverted, 0 partly, 1 new, 0 unknown'

expect_exit 0 "$PROGRAM" inbox --history inbox
expect_text out '2 patches: 2 applied, 0 likely, 0 reverted, 0 partly, 0 new, 0 unknown'

expect_exit 0 "$PROGRAM" inbox --history patches/older
expect_text out '2 patches: 0 applied, 0 likely, 0 reverted, 0 partly, 2 new, 0 unknown'

expect_exit 2 "$PROGRAM" inbox --history outside
expect_text err "outside: it isn't a folder"
