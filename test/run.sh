#!/bin/sh
# Tests the output and exit codes of the built program, $PROGRAM. It runs in an empty folder.
set -eu

# Runs a command, saves what it prints in the files out and err, and checks its exit code.
expect_exit() {
  expected_code=$1
  shift
  code=0
  "$@" > out 2> err || code=$?
  if [ "$code" != "$expected_code" ]; then
    echo "$*: expected exit code $expected_code, but got $code: $(cat err)"
    exit 1
  fi
}

expect_text() {
  grep -qF -- "$2" "$1" || { echo "expected '$2' in $1, but got: $(cat "$1")"; exit 1; }
}

expect_exit 0 "$PROGRAM" init book --pages 3
expect_exit 0 "$PROGRAM" claim book 2 --as Ann
expect_exit 1 "$PROGRAM" claim book 2 --as Bob
expect_text err 'claimed by Ann'

expect_exit 3 "$PROGRAM" status missing
expect_text err 'no such file or folder'

expect_exit 0 "$PROGRAM" --help
expect_text out usage

# README.md's way to move a page's lines to the right number.
move_page() {
  "$PROGRAM" show book 2 > lines.txt &&
    "$PROGRAM" claim book 3 --as Ann &&
    "$PROGRAM" submit book 3 lines.txt --as Ann &&
    "$PROGRAM" withdraw book 2 --as Ann
}

echo '3 | Jun | 1760 | Ashby | Tom Hill' | expect_exit 0 "$PROGRAM" submit book 2 --as Ann
expect_exit 0 "$PROGRAM" claim book 2 --as Ann
expect_text err 'already has a text by Ann'

# It loses nothing if someone else holds the right page, or if it's run once too often.
expect_exit 0 "$PROGRAM" claim book 3 --as Bob
expect_exit 1 move_page
expect_exit 0 "$PROGRAM" release book 3 --as Bob
expect_exit 0 move_page
expect_exit 1 move_page
expect_exit 0 "$PROGRAM" index book
expect_text out '3 | 3 Jun 1760 | Ashby | Tom Hill'
expect_text out '1 finished, 0 unfinished. Pages missing: 1-2.'
