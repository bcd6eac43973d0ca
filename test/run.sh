#!/bin/sh
# Tests the output and exit codes of the built program, $PROGRAM. It runs in an empty folder.
set -eu

# Runs a command, saves what it prints in the files out and err, and checks its exit code.
expect_exit() {
  expected_code=$1
  shift
  code=0
  "$@" > out 2> err || code=$?
  if [ "$code" != "$expected_code" ]; then
    echo "$*: expected exit code $expected_code, but got $code: $(cat err)"
    exit 1
  fi
}

expect_text() {
  grep -qF -- "$2" "$1" || { echo "expected '$2' in $1, but got: $(cat "$1")"; exit 1; }
}

project=$(dirname "$0")/..

# README.md's first example runs as shown, though it leaves out the spaces at the ends of cards.
expect_shown() {
  sed -n "/$1/,/^[^ ]/s/^    //p" "$project/README.md" | diff - "$2"
}

expect_shown 'has these observations:$' "$project/examples/postholes.txt"
expect_exit 0 "$PROGRAM" write "$project/examples/postholes.txt"
sed 's/ *$//' out > trimmed
expect_shown '^It prints these cards:$' trimmed

# The saved cards are read by the old reader, run as a program of its own.
printf '1 above 2\n3 same as 2\n' > site
expect_exit 0 "$PROGRAM" write site -o cards
expect_exit 0 python3 -B "$project/legacy/sequence_reader.py" cards
printf '2 is earlier than 1\n3 is earlier than 1\n' | diff - out

ln -s site link
expect_exit 2 "$PROGRAM" write site --out link
expect_text err 'would overwrite the observations'
ln site second_name
expect_exit 2 "$PROGRAM" write site --out second_name
printf '1 above 2\n3 same as 2\n' | diff - site

# The old writer's cards are replaced, and other observations aren't.
printf 'foss\303\251 above -\n' > other
PYTHONUTF8=1 python3 -B "$project/legacy/card_writer.py" other > old_cards
expect_exit 0 "$PROGRAM" write site --out old_cards
diff cards old_cards
expect_exit 2 "$PROGRAM" write site --out other
expect_text err "\"other\", which isn't a card file"
printf 'foss\303\251 above -\n' | diff - other

# Devices and pipes are written to without being read, wherever the shell has sent them.
expect_exit 0 "$PROGRAM" write site --out /dev/null
mkfifo pipe
exec 3<> pipe
expect_exit 0 "$PROGRAM" write site --out pipe
head -n 3 <&3 | diff cards -
for stream in /dev/stdout /dev/stderr /dev/fd/1 /dev/fd/2; do
  echo 'Trench 1' > log
  "$PROGRAM" write site --out "$stream" >> log 2>&1
  { echo 'Trench 1'; cat cards; } | diff - log
done

# Output that's lost is never a success.
if [ -w /dev/full ]; then
  for command in write compare; do
    expect_exit 3 sh -c '"$PROGRAM" "$0" site > /dev/full' "$command"
  done
  expect_exit 3 sh -c '"$PROGRAM" date site /dev/null > /dev/full'
fi

expect_exit 0 "$PROGRAM" date "$project/examples/trench.txt" "$project/examples/finds.txt"
expect_text out '10: not before 330 (SF1 in 10), not after 410 (line 5)'

echo '3 above 1' >> site
expect_exit 1 "$PROGRAM" write site
expect_text err 'line 3: 3 above 1'

expect_exit 0 "$PROGRAM" --help
expect_text out usage
expect_exit 2 "$PROGRAM" write
