#!/bin/sh
# Runs the built program, $PROGRAM, on many patches, on a patch of many hunks and on a long line,
# which is also mailed in many pieces.
set -eu

mkdir patches
awk 'BEGIN {
  for (i = 0; i < 5000; i++) {
    file = "patches/" i
    printf "--- a/f\n+++ b/f\n@@ -%d +%d @@\n-old\n+new %d\n", i + 1, i + 1, i % 2500 > file
    close(file)
  }

  file = "patches/many-hunks"
  printf "--- a/f\n+++ b/f\n" > file
  for (i = 1; i <= 20000; i++) printf "@@ -%d +%d @@\n-old  %d\n+new  %d\n", 9 * i, 9 * i, i, i > file

  file = "patches/long-line"
  printf "--- a/f\n+++ b/f\n@@ -0,0 +1 @@\n+" > file
  for (i = 0; i < 500000; i++) printf "word\t" > file
  printf "\n" > file

  file = "patches/long-line-mailed"
  printf "Content-Type: text/plain; format=flowed\r\n\r\n" > file
  printf "--- a/f\r\n+++ b/f\r\n@@ -0,0 +1 @@\r\n+" > file
  for (i = 0; i < 500000; i++) printf "word \r\n" > file
  printf "\r\n\n" > file
}'

"$PROGRAM" patches > out
grep -qx '5,003 patches, 2,502 fingerprints, 2,501 shared' out
grep -qx '  shifted line numbers: 5,003 of 5,003 passed' out
