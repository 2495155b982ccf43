#!/bin/sh
# Runs the built program, $PROGRAM, on a thousand mails and ten thousand commits. They all add the
# same blank line to the same file, so every mail has a change in common with every commit.
set -eu

mkdir inbox history
awk '
function write(file, id, message, context, first, second) {
  printf "From %040d Mon Sep 17 00:00:00 2001\nSubject: Edit\n\n%s\n---\n", id, message > file
  printf "--- a/f\n+++ b/f\n@@ -1,2 +1,5 @@\n+\n %s\n+%s\n kept\n+%s\n", context, first, second > file
  close(file)
}

BEGIN {
  # Of each ten commits, the last reverts the third.
  for (i = 0; i < 10000; i++) {
    message = i % 10 == 9 ? sprintf("This reverts commit %040d.", i - 7) : ""
    write("history/" i, i, message, "kept", "a" i, "b" i)
  }

  for (i = 0; i < 1000; i++) {
    kind = i % 5
    write("inbox/" i, 0, "", kind == 1 ? "moved" : "kept", (kind == 4 ? "c" : "a") (10 * i + kind),
      (kind >= 3 ? "c" : "b") (10 * i + kind))
  }
}'

"$PROGRAM" inbox --history history > out
grep -qx '1,000 patches: 200 applied, 200 likely, 200 reverted, 200 partly, 200 new, 0 unknown' out
grep -qx '  2 of 3 changes in 9983: Edit' out
grep -qx '  shifted line numbers: 11,000 of 11,000 passed' out
