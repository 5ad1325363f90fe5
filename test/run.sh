#!/bin/sh
# Builds the command, and tests its output and exit codes. It starts in the project's folder.
set -eu

examples=$PWD/examples
scratch=$(mktemp -d)
trap 'rm -rf "$scratch"' EXIT
PROGRAM=$scratch/cover
stet build src/cover/main.stet -o "$PROGRAM"
cd "$scratch"

# Runs a command, saves what it prints in the files out and err, and checks its exit code.
expect_exit() {
  expected_code=$1
  shift
  code=0
  "$@" > out 2> err || code=$?
  if [ "$code" != "$expected_code" ]; then
    echo "$*: expected exit code $expected_code, but got $code: $(cat err)"
    exit 1
  fi
}

expect_text() {
  grep -qF -- "$2" "$1" || { echo "expected '$2' in $1, but got: $(cat "$1")"; exit 1; }
}

expect_exit 0 "$PROGRAM" "$examples/terms.json" "$examples/rao.json" --today 2027-01-08
diff "$examples/rao.txt" out

# With no --today, it reads the clock. Midnight may pass while it runs.
before=$(date -u +%F)
expect_exit 0 "$PROGRAM" "$examples/terms.json" "$examples/rao.json"
grep -qE "arrived on ($before|$(date -u +%F))" out

expect_exit 2 "$PROGRAM" "$examples/terms.json" missing
expect_text err 'no such file or folder'

if [ -w /dev/full ]; then
  expect_exit 3 sh -c '"$@" > /dev/full' sh "$PROGRAM" "$examples/terms.json" "$examples/rao.json"
  expect_text err 'the output is incomplete'
fi
