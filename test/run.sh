#!/bin/sh
# Tests the output and exit codes of the built program, $PROGRAM. It runs in an empty folder.
set -eu

# Runs a command, saves what it prints in the files out and err, and checks its exit code.
expect_exit() {
  expected_code=$1
  shift
  code=0
  "$@" > out 2> err || code=$?
  if [ "$code" != "$expected_code" ]; then
    echo "$*: expected exit code $expected_code, but got $code: $(cat err)"
    exit 1
  fi
}

expect_text() {
  grep -qF -- "$2" "$1" || { echo "expected '$2' in $1, but got: $(cat "$1")"; exit 1; }
}

echo 'put r2+1' > compute.s
expect_exit 0 "$PROGRAM" assemble compute compute.s --out compute.bin
printf '\061\0\0\2\1\0\0\0' | cmp - compute.bin

expect_exit 2 "$PROGRAM" assemble fetch missing --out fetch.bin
expect_text err 'no such file or folder'

echo 'store 0' > fetch.s
echo 4 > memory
expect_exit 0 "$PROGRAM" assemble fetch fetch.s --out fetch.bin
expect_exit 0 "$PROGRAM" run fetch.bin compute.bin --memory memory
expect_text out Finished

expect_exit 0 "$PROGRAM" --help
expect_text out usage
