#!/bin/sh
# Tests the output and exit codes of the built program, $PROGRAM. It runs in an empty folder.
set -eu

# Runs a command, saves what it prints in the files out and err, and checks its exit code.
expect_exit() {
  expected_code=$1
  shift
  code=0
  "$@" > out 2> err || code=$?
  if [ "$code" != "$expected_code" ]; then
    echo "$*: expected exit code $expected_code, but got $code: $(cat err)"
    exit 1
  fi
}

expect_text() {
  grep -qF -- "$2" "$1" || { echo "expected '$2' in $1, but got: $(cat "$1")"; exit 1; }
}

echo '{"type": "Point", "coordinates": [-122.3, 47.6]}' > good
expect_exit 0 "$PROGRAM" good
expect_text out 'good: passed'

echo '{"type": ' > cut
expect_exit 1 "$PROGRAM" < cut
expect_text out '<stdin>:2:1: error'

expect_exit 2 "$PROGRAM" missing
expect_text err 'no such file or folder'

if [ -w /dev/full ]; then
  expect_exit 3 sh -c '"$PROGRAM" good > /dev/full'
  expect_text err 'the report is incomplete'
fi

expect_exit 0 "$PROGRAM" --repair copy good
cmp good copy

ln -s nowhere broken
mkdir folder
mkfifo pipe
for taken in copy broken folder pipe /dev/null; do
  for map in good cut; do
    expect_exit 2 "$PROGRAM" --repair "$taken" "$map"
    expect_text err "$taken"
    [ ! -s out ]
  done
done
[ ! -e nowhere ]
cmp good copy

# The limit on a file's size stops the copy partway.
{ cat good; head -c 100000 /dev/zero | tr '\0' ' '; } > padded
expect_exit 3 sh -c 'ulimit -f 8; "$PROGRAM" --repair folder/part padded'
expect_text err folder/part
[ ! -s out ]
[ -z "$(ls -A folder)" ]

# A whole copy is kept even if its report is lost.
if [ -w /dev/full ]; then
  expect_exit 3 sh -c '"$PROGRAM" --repair kept good > /dev/full'
  expect_text err 'the report is incomplete'
  cmp good kept

  # The note on a swap that's in doubt isn't lost with it.
  echo '{"type": "MultiPoint", "coordinates": [[51.5, 0], [53, 0]]}' > stray
  expect_exit 3 sh -c '"$PROGRAM" --bounds -1,51,1,52 --repair noted stray > /dev/full'
  expect_text err widen
fi
