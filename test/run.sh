#!/bin/sh
# Tests the built program, $PROGRAM, on a real disk. It runs in an empty folder.
set -eu

fail() { echo "$1"; exit 1; }

# Runs the program, saves what it prints in the files out and err, and checks its exit code.
expect_exit() {
  expected_code=$1
  shift
  code=0
  "$PROGRAM" "$@" > out 2> err || code=$?
  [ "$code" = "$expected_code" ] || fail "$*: exit code $code, not $expected_code: $(cat out err)"
}

expect_text() { grep -qF -- "$2" "$1" || fail "expected '$2' in $1, but got: $(cat "$1")"; }

expect_exit 0 --help
expect_text out usage

# Copies that differ only in a setuid bit are different files.
mkdir -p setuid/bin setuid/usr/bin
echo su > setuid/bin/su
echo su > setuid/usr/bin/su
chmod u+s setuid/bin/su
expect_exit 1 setuid bin usr/bin
expect_text out 'their modes, owners or groups differ'
