#!/bin/sh
# Tests the output and exit codes of the built program, $PROGRAM. It runs in an empty folder.
set -eu

# Runs a command, saves what it prints in the files out and err, and checks its exit code.
expect_exit() {
  expected_code=$1
  shift
  code=0
  "$@" > out 2> err || code=$?
  if [ "$code" != "$expected_code" ]; then
    echo "$*: expected exit code $expected_code, but got $code: $(cat err)"
    exit 1
  fi
}

expect_text() {
  grep -qF -- "$2" "$1" || { echo "expected '$2' in $1, but got: $(cat "$1")"; exit 1; }
}

cat > tube.job <<'END'
fabric width=137 across=20 along=30 repeat=straight
panel tube width=40 height=50 nap=down allowance=1.5
seam tube.right tube.left
END
expect_exit 0 "$PROGRAM" tube.job
expect_text out 'Length 53, width 137'

sed 's/width=40/width=41/' tube.job > wider.job
expect_exit 1 "$PROGRAM" wider.job
expect_text err 'line 3: seam tube.right tube.left'
test ! -s out

expect_exit 2 "$PROGRAM" missing
expect_text err 'no such file or folder'

expect_exit 0 "$PROGRAM" --help
expect_text out usage
expect_text out gap=
expect_text out motif.across=
expect_text out 'motif back'

if [ -w /dev/full ]; then
  expect_exit 3 sh -c '"$PROGRAM" --help > /dev/full'
  expect_text err 'the output is incomplete'
fi
