#!/bin/sh
# Tests the output and exit codes of the built program, $PROGRAM. It runs in an empty folder.
set -eu

# Runs a command, saves what it prints in the files out and err, and checks its exit code.
expect_exit() {
  expected_code=$1
  shift
  code=0
  "$@" > out 2> err || code=$?
  if [ "$code" != "$expected_code" ]; then
    echo "$*: expected exit code $expected_code, but got $code: $(cat err)"
    exit 1
  fi
}

expect_text() {
  grep -qF -- "$2" "$1" || { echo "expected '$2' in $1, but got: $(cat "$1")"; exit 1; }
}

sample=$(dirname "$0")/../sample
expect_exit 0 "$PROGRAM" compare "$sample/visits.csv" --zone Europe/Amsterdam
diff "$sample/report.txt" out

cat > log.csv <<END
cow,ended_at,grams,outcome
Bella,2027-01-01T18:00:00Z,9000,complete
Bella,2027-01-02T02:00:00Z,8000,complete
END
expect_exit 0 "$PROGRAM" totals log.csv --zone UTC
expect_text out Bella,2027-01-01,6000,partial_day

if [ -w /dev/full ]; then
  expect_exit 3 sh -c '"$PROGRAM" totals log.csv --zone UTC > /dev/full'
  expect_text err 'the output is incomplete'
fi

expect_exit 2 "$PROGRAM" totals missing --zone UTC
expect_text err 'no such file or folder'

expect_exit 0 "$PROGRAM" --help
expect_text out usage
