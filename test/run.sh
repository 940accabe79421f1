#!/bin/sh
# Tests the output and exit codes of the built program, $PROGRAM. It runs in an empty folder.
set -eu

# Runs a command, saves what it prints in the files out and err, and checks its exit code.
expect_exit() {
  expected_code=$1
  shift
  code=0
  "$@" > out 2> err || code=$?
  if [ "$code" != "$expected_code" ]; then
    echo "$*: expected exit code $expected_code, but got $code: $(cat err)"
    exit 1
  fi
}

expect_text() {
  grep -qF -- "$2" "$1" || { echo "expected '$2' in $1, but got: $(cat "$1")"; exit 1; }
}

"$PROGRAM" --example > family.txt
expect_text family.txt 'feeding takes 20m'
expect_exit 0 timeout 1 "$PROGRAM" family.txt
expect_text out 'Sunday night'
expect_text out 'LIKELY LONGEST SLEEP'

# The example's plan fits on one sheet of paper. One reminder is wider in the owner's own words.
woken='- Woken to nurse? Go back to bed when the baby has fed. Whoever is on duty does the rest.'
[ "$(wc -l < out)" -le 66 ]
[ "$(grep -vxF -- "$woken" out | wc -L)" -le 80 ]

# The example's night off is only a comment, and works once the # is gone.
[ "$(grep -c 'night off' out)" = 0 ]
sed 's/# off/off/' family.txt > off.txt
expect_exit 0 timeout 1 "$PROGRAM" off.txt
expect_text out '- Ana has the night off on Sat.'

printf 'night 9pm-7am\nlog 2am\nparent Ben\nfeeds bottle\n' > dry.txt
expect_exit 1 "$PROGRAM" dry.txt
expect_text err 'no safe plan'
[ ! -s out ]

expect_exit 2 "$PROGRAM" missing
expect_text err 'no such file or folder'

# A plan that can't be written out isn't reported as a success.
if [ -w /dev/full ]; then
  expect_exit 3 sh -c '"$PROGRAM" family.txt > /dev/full'
  expect_text err 'the output is incomplete'
fi

expect_exit 0 "$PROGRAM" --help
expect_text out usage
