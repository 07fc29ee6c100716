#!/bin/sh
# Tests the output and exit codes of the built program, $PROGRAM. It runs in an empty folder.
set -eu

# Runs a command, saves what it prints in the files out and err, and checks its exit code.
expect_exit() {
  expected_code=$1
  shift
  code=0
  "$@" > out 2> err || code=$?
  if [ "$code" != "$expected_code" ]; then
    echo "$*: expected exit code $expected_code, but got $code: $(cat err)"
    exit 1
  fi
}

expect_text() {
  grep -qF -- "$2" "$1" || { echo "expected '$2' in $1, but got: $(cat "$1")"; exit 1; }
}

printf 'putn 6\nputc 10\nhalt\n' > six.s
echo 6 > expected
expect_exit 0 "$PROGRAM" assemble six.s -o six.pip
expect_exit 0 "$PROGRAM" run six.pip
diff expected out

expect_exit 2 "$PROGRAM" run missing
expect_text err 'no such file or folder'

expect_exit 0 "$PROGRAM" --help
expect_text out usage

# Replies that can't be written are reported, but only a reader that has gone ends the session.
printf 'print 1\n' > commands
expect_exit 101 sh -c '"$PROGRAM" debug six.s < commands > /dev/full'
expect_text err 'standard output'
printf 'mem 0 65536\nfly\n' > commands
expect_exit 1 sh -c '"$PROGRAM" debug six.s < commands > /dev/full'
expect_text err 'refused 1 command'

# A script's replies are written before a run that has to be killed.
echo 'spin: jmp spin' > spin.s
printf 'print 7\ncontinue\n' > commands
expect_exit 124 timeout 2 "$PROGRAM" debug spin.s < commands
expect_text out '7 (0x0007)'
