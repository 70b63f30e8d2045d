#!/bin/sh
# Tests the output and exit codes of the built program, $PROGRAM. It runs in an empty folder.
set -eu

# Runs a command, saves what it prints in the files out and err, and checks its exit code.
expect_exit() {
  expected_code=$1
  shift
  code=0
  "$@" > out 2> err || code=$?
  if [ "$code" != "$expected_code" ]; then
    echo "$*: expected exit code $expected_code, but got $code: $(cat err)"
    exit 1
  fi
}

expect_text() {
  grep -qF -- "$2" "$1" || { echo "expected '$2' in $1, but got: $(cat "$1")"; exit 1; }
}

examples=$(dirname "$0")/../examples
cp "$examples/offers.csv" "$examples/terms.csv" .

expect_exit 0 "$PROGRAM" offers.csv --dry-tonnes 400 --max-dry-tonnes 420 \
  --min-strong-fiber 60 --max-contamination 2.5 --max-moisture 11
diff "$examples/report.txt" out

expect_exit 0 "$PROGRAM" terms.csv --dry-tonnes 200 --max-seller-share 34 \
  --min-strong-fiber 60 --max-contamination 2.5 --max-moisture 11
diff "$examples/terms_report.txt" out

expect_exit 1 "$PROGRAM" terms.csv --dry-tonnes 200 --max-dry-tonnes 220 --max-seller-share 34 \
  --min-strong-fiber 70 --max-contamination 2.5 --max-moisture 11
diff "$examples/no_blend_report.txt" out

expect_exit 1 "$PROGRAM" offers.csv --dry-tonnes 5000
expect_text out 'No blend'

expect_exit 3 "$PROGRAM" offers.csv --dry-tonnes 5000 --max-nodes 0
expect_text out 'cut short'

expect_exit 2 "$PROGRAM" missing --dry-tonnes 400
expect_text err 'no such file or folder'

if [ -w /dev/full ]; then
  expect_exit 4 sh -c '"$PROGRAM" offers.csv --dry-tonnes 400 > /dev/full'
  expect_text err 'the output is incomplete'
fi

expect_exit 0 "$PROGRAM" --help
expect_text out usage
