#!/bin/sh
# Tests the output and exit codes of the built program, $PROGRAM. It runs in an empty folder.
set -eu

# Runs a command, saves what it prints in the files out and err, and checks its exit code.
expect_exit() {
  expected_code=$1
  shift
  code=0
  "$@" > out 2> err || code=$?
  if [ "$code" != "$expected_code" ]; then
    echo "$*: expected exit code $expected_code, but got $code: $(cat err)"
    exit 1
  fi
}

expect_text() {
  grep -qF -- "$2" "$1" || { echo "expected '$2' in $1, but got: $(cat "$1")"; exit 1; }
}

mkdir world
cat > world/rules.txt <<END
grid height 0 255
material grass #00ff00
material snow #ffffff
base grass
rule caps paints snow
  where height above 200
END
printf 'P5 2 1 255\n\001\377' > world/height.pgm

expect_exit 0 "$PROGRAM" world painted
printf '\377\000\000\377' > expected
tail -c 4 painted/weights.bin | cmp expected -

expect_exit 2 "$PROGRAM" missing painted
expect_text err 'missing/rules.txt: no such file or folder'

expect_exit 3 "$PROGRAM" world expected

expect_exit 0 "$PROGRAM" --help
expect_text out usage

# The summary is output too.
if [ -w /dev/full ]; then
  expect_exit 3 sh -c '"$PROGRAM" world painted > /dev/full'
  expect_text err 'terrain-paint: '
fi
