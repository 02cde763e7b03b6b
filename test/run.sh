#!/bin/sh
# Tests the output and exit codes of the built program, $PROGRAM. It runs in an empty folder.
set -eu

# Runs a command, saves what it prints in the files out and err, and checks its exit code.
expect_exit() {
  expected_code=$1
  shift
  code=0
  "$@" > out 2> err || code=$?
  if [ "$code" != "$expected_code" ]; then
    echo "$*: expected exit code $expected_code, but got $code: $(cat err)"
    exit 1
  fi
}

expect_text() {
  grep -qF -- "$2" "$1" || { echo "expected '$2' in $1, but got: $(cat "$1")"; exit 1; }
}

printf 'pen,time,count\nNorth,22:00,60\nNorth,22:01,30\n' > counts
printf 'pen,arrived,departed,boarded\nNorth,22:02,22:04,100\n' > buses
printf 'pen,time\nNorth,22:04\n' > empty
expect_exit 0 "$PROGRAM" counts buses empty
expect_text out 'Pen North'

expect_exit 2 "$PROGRAM" counts missing
expect_text err 'no such file or folder'

# A report that couldn't be written mustn't look like a success.
if [ -w /dev/full ]; then
  expect_exit 3 sh -c '"$PROGRAM" counts buses empty > /dev/full'
  expect_text err 'the report is incomplete'
fi

expect_exit 0 "$PROGRAM" --help
expect_text out usage
expect_text out '--approach SECONDS'
