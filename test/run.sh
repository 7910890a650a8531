#!/bin/sh
# Tests the built program, $PROGRAM, on a real disk. It runs in an empty folder.
set -eu

fail() { echo "$1"; exit 1; }

# Runs the program, saves what it prints in the files out and err, and checks its exit code.
expect_exit() {
  expected_code=$1
  shift
  code=0
  "$PROGRAM" "$@" > out 2> err || code=$?
  [ "$code" = "$expected_code" ] || fail "$*: exit code $code, not $expected_code: $(cat out err)"
}

expect_text() { grep -qF -- "$2" "$1" || fail "expected '$2' in $1, but got: $(cat "$1")"; }

expect_exit 0 --help
expect_text out usage

# Copies that differ only in a setuid bit are different files.
mkdir -p setuid/bin setuid/usr/bin
echo su > setuid/bin/su
echo su > setuid/usr/bin/su
chmod u+s setuid/bin/su
expect_exit 1 setuid bin usr/bin
expect_text out 'their modes, owners or groups differ'

# One byte makes two large files different, wherever it is.
mkdir -p large/bin large/usr/bin
head -c 3000000 /dev/zero > large/usr/bin/data
for at in 0 1500001 2999999; do
  cp large/usr/bin/data large/bin/data
  printf x | dd of=large/bin/data bs=1 seek=$at conv=notrunc status=none
  expect_exit 1 large bin usr/bin
  expect_text out 'they are different files'
done
cp large/usr/bin/data large/bin/data
expect_exit 0 large bin usr/bin

# Two pipes are never copies, and aren't read to find out.
mkdir -p pipes/bin pipes/usr/bin
mkfifo pipes/bin/pipe pipes/usr/bin/pipe
expect_exit 1 pipes bin usr/bin
expect_text out 'they are different files'

# Whatever moves keeps its inode or, for a folder, its mode and time. Names needn't be UTF-8.
odd=$(printf 'a\377\nb')
mkdir -p kept/bin/private kept/usr/bin
echo odd > "kept/bin/$odd"
echo su > kept/bin/su
chmod 4755 kept/bin/su
ln kept/bin/su kept/bin/private/also-su
mkfifo kept/bin/pipe
ln -s "../bin/$odd" kept/bin/to-odd
ln -s su kept/bin/to-su
chmod 2750 kept/bin/private
ln -s ../usr kept/bin/rewritten
touch -h -d 2001-02-03 kept/bin/private kept/bin/rewritten
describe() {
  (cd kept/bin && stat -c '%n %i %h %a %u %g %Y' su pipe to-su private/also-su)
  stat -c '%a %u %g %Y' kept/bin/private kept/bin/rewritten
  cat kept/bin/to-odd
}
describe > before
expect_exit 0 kept bin usr/bin
describe | diff before -
[ "$(readlink kept/bin)" = usr/bin ] || fail "bin isn't a link to usr/bin"
[ "$(ls -A kept | tr '\n' ' ')" = 'bin usr ' ] || fail "something was left: $(ls -A kept)"

# A link to a path that exists outside the staged tree doesn't lead there.
mkdir -p outside/bin escape/bin
echo mine > outside/bin/ls
echo theirs > escape/bin/ls
ln -s "$PWD/outside" escape/usr
expect_exit 1 escape bin usr/bin
expect_text out "/usr isn't a folder"
mkdir -p "escape$PWD/outside"
expect_exit 0 escape bin usr/bin
[ "$(cat outside/bin/ls "escape$PWD/outside/bin/ls" | tr '\n' ' ')" = 'mine theirs ' ] ||
  fail "the conversion left the staged tree"
