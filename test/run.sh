#!/bin/sh
# Tests the output and exit codes of the built program, $PROGRAM. It runs in an empty folder.
set -eu

# Runs a command, saves what it prints in the files out and err, and checks its exit code.
expect_exit() {
  expected_code=$1
  shift
  code=0
  "$@" > out 2> err || code=$?
  if [ "$code" != "$expected_code" ]; then
    echo "$*: expected exit code $expected_code, but got $code: $(cat err)"
    exit 1
  fi
}

expect_text() {
  grep -qF -- "$2" "$1" || { echo "expected '$2' in $1, but got: $(cat "$1")"; exit 1; }
}

printf 'lot,month,value\nA,0,9\nA,0,11\nA,4,7\nA,4,9\n' > small.csv
expect_exit 0 "$PROGRAM" small.csv --limit 5 -o small.svg
expect_text out 'Shelf life: 4 months'
expect_text small.svg 'Shelf life: 4 months'

# The simulated machine has no redirected files, so they're tested here.
expect_exit 0 "$PROGRAM" - --limit 5 -o small.svg < small.csv
expect_text out 'Shelf life: 4 months'
expect_exit 2 "$PROGRAM" - --limit 5 -o small.csv < small.csv
expect_text err "would overwrite a file that isn't a figure"
expect_text small.csv 'lot,month,value'

# A link is judged by the file that it leads to.
ln -s small.csv link.svg
expect_exit 2 "$PROGRAM" small.csv --limit 5 -o link.svg
expect_text small.csv 'lot,month,value'

# Devices and folders aren't files to be replaced.
expect_exit 0 "$PROGRAM" small.csv --limit 5 -o /dev/null
mkdir folder
expect_exit 3 "$PROGRAM" small.csv --limit 5 -o folder
for stream in /dev/stdout /dev/stderr /dev/fd/1 /dev/fd/2; do
  echo 'an earlier line' > log
  "$PROGRAM" small.csv --limit 5 -o "$stream" >> log 2>&1
  expect_text log 'an earlier line'
  expect_text log '</svg>'
done

expect_exit 2 "$PROGRAM" missing --limit 5
expect_text err 'no such file or folder'

expect_exit 0 "$PROGRAM" --help
expect_text out usage
expect_text out --pull-window
