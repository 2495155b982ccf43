#!/bin/sh
# Runs the built program, $PROGRAM, on a folder and a patch whose names hold each byte in turn.
set -eu

# $1 is part of the names, in printf's escapes.
expect_exit() {
  name=$(printf "a$1b")
  mkdir "$name"
  printf -- '--- a/f\n+++ b/f\n@@ -1 +1 @@\n-old\n+new\n' > "$name/$name"
  code=0
  "$PROGRAM" "$name" > out 2> err || code=$?
  if [ "$code" != "$2" ]; then
    printf '%s: expected exit code %s, but got %s: %s\n' "$1" "$2" "$code" "$(cat err)"
    exit 1
  fi

  [ "$code" != 0 ] || grep -qx '1 patch, 1 fingerprint, 0 shared' out
}

for byte in $(seq 255 -1 1); do
  case $byte in
    47) ;;  # No name has a slash.
    10) expect_exit '\n' 2 ;;
    *) expect_exit "\\$(printf %03o "$byte")" 0 ;;
  esac
done

# An accent, a surrogate, the first and last of Stet's escapes for a byte, and their neighbors.
for part in '\303\251' '\355\263\251' '\364\217\272\200' '\364\217\273\277' \
    '\364\217\271\277' '\364\217\274\200' '\364\217\270\200'; do
  expect_exit "$part" 0
done
