#!/bin/sh
# Tests the output and exit codes of the built program, $PROGRAM. It runs in an empty folder.
set -eu

# Runs a command, saves what it prints in the files out and err, and checks its exit code.
expect_exit() {
  expected_code=$1
  shift
  code=0
  "$@" > out 2> err || code=$?
  if [ "$code" != "$expected_code" ]; then
    echo "$*: expected exit code $expected_code, but got $code: $(cat err)"
    exit 1
  fi
}

expect_text() {
  grep -qF -- "$2" "$1" || { echo "expected '$2' in $1, but got: $(cat "$1")"; exit 1; }
}

project=$(dirname "$0")/..

# The saved cards are read by the old reader, run as a program of its own.
printf '1 above 2\n3 same as 2\n' > site
expect_exit 0 "$PROGRAM" write site -o cards
expect_exit 0 python3 -B "$project/legacy/sequence_reader.py" cards
printf '2 is earlier than 1\n3 is earlier than 1\n' | diff - out

ln -s site link
expect_exit 2 "$PROGRAM" write site --out link
expect_text err 'would overwrite the observations'
ln site second_name
expect_exit 2 "$PROGRAM" write site --out second_name
printf '1 above 2\n3 same as 2\n' | diff - site

# Output that's lost is never a success.
if [ -w /dev/full ]; then
  for command in write compare; do
    expect_exit 3 sh -c '"$PROGRAM" "$0" site > /dev/full' "$command"
  done
fi

echo '3 above 1' >> site
expect_exit 1 "$PROGRAM" write site
expect_text err 'line 3: 3 above 1'

expect_exit 0 "$PROGRAM" --help
expect_text out usage
expect_exit 2 "$PROGRAM" write
