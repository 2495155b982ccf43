#!/bin/sh
# Runs the built program, $PROGRAM, on many patches, on a patch of many hunks and on a long line.
set -eu

mkdir patches
awk 'BEGIN {
  for (i = 0; i < 5000; i++) {
    file = "patches/" i
    printf "--- a/f\n+++ b/f\n@@ -%d +%d @@\n-old\n+new %d\n", i + 1, i + 1, i % 2500 > file
    close(file)
  }

  file = "patches/many-hunks"
  printf "--- a/f\n+++ b/f\n" > file
  for (i = 1; i <= 20000; i++) printf "@@ -%d +%d @@\n-old  %d\n+new  %d\n", 9 * i, 9 * i, i, i > file

  file = "patches/long-line"
  printf "--- a/f\n+++ b/f\n@@ -0,0 +1 @@\n+" > file
  for (i = 0; i < 500000; i++) printf "word\t" > file
  printf "\n" > file
}'

"$PROGRAM" patches > out
grep -qx '5,002 patches, 2,502 fingerprints, 2,500 shared' out
grep -qx '  shifted line numbers: 5,002 of 5,002 passed' out
