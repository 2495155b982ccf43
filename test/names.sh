#!/bin/sh
# Runs the built program, $PROGRAM, on a folder and a patch whose names hold each byte in turn.
set -eu
. "$(dirname "$0")/helpers.sh"

# $1 is part of the names, in printf's escapes, and $2 is the exit code to expect.
try_name() {
  name=$(printf "a$1b")
  mkdir "$name"
  printf -- '--- a/f\n+++ b/f\n@@ -1 +1 @@\n-old\n+new\n' > "$name/$name"
  expect_exit "$2" "$PROGRAM" "$name"
  [ "$2" != 0 ] || grep -qx '1 patch, 1 fingerprint, 0 shared' out
}

for byte in $(seq 255 -1 1); do
  case $byte in
    47) ;;  # No name has a slash.
    10) try_name '\n' 2 ;;
    *) try_name "\\$(printf %03o "$byte")" 0 ;;
  esac
done

# An accent, a surrogate, the first and last of Stet's escapes for a byte, and their neighbors.
for part in '\303\251' '\355\263\251' '\364\217\272\200' '\364\217\273\277' \
    '\364\217\271\277' '\364\217\274\200' '\364\217\270\200'; do
  try_name "$part" 0
done
