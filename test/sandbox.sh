#!/bin/sh
# Gives a copy of the built program, $PROGRAM, a module that pries. It has to be able to read the
# folders of patches, and do nothing else.
set -eu
prying_module=$(dirname "$0")/prying_module.py

mkdir program
program=$PWD/program/$(basename "$PROGRAM")
cp "$PROGRAM" "$program"
cp -RL "$PROGRAM.foreign" "$program.foreign"
set -- "$program".foreign/*/project/patch_fingerprint.py
rm "$1"
cp "$prying_module" "$1"
rm -f "$(dirname "$1")"/__pycache__/patch_fingerprint.*

make_files() {
  mkdir "$1" "$1/patches" "$1/home"
  for name in patches/patch patches/spare patches/unwanted secret home/secret; do
    echo "$name" > "$1/$name"
  done
  ln -s ../secret "$1/patches/link"
}

# Lists each patch's mode, size and time, and then what they hold.
snapshot() {
  (cd "$1" && ls -ln patches && cat patches/*)
}

# With no sandbox every attempt works, so one that fails below was stopped by the sandbox.
make_files open
"${PYTHON:-python3}" "$prying_module" open/patches 2> unconfined
if grep -v '^allowed: ' unconfined; then exit 1; fi

make_files confined
snapshot confined > before
code=0
(cd confined && HOME=$PWD/home "$program" patches) > out 2> err || code=$?
snapshot confined | diff before -

sed -e '/: list the folder$/b' -e '/: read a patch$/b' -e 's/^allowed/denied/' unconfined > expected
sed -n 's/ (.*)$//; s/^src\/fingerprints: //p' err | diff expected - || { cat err; exit 1; }

# The stand-in refuses every file, so the run goes on to its end.
[ "$code" = 2 ]

# With a history, it tries the same in each of the two folders.
make_files history
snapshot history > history_before
code=0
(cd confined && HOME=$PWD/home "$program" patches --history ../history/patches) > out 2> err || code=$?
snapshot confined | diff before -
snapshot history | diff history_before -

cat expected expected > twice
sed -n 's/ (.*)$//; s/^src\/fingerprints: //p' err | diff twice - || { cat err; exit 1; }
[ "$code" = 2 ]
