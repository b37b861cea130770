#!/bin/sh
# Tests the output and exit codes of the built program, $PROGRAM. It runs in an empty folder.
set -eu

# Runs a command, saves what it prints in the files out and err, and checks its exit code.
expect_exit() {
  expected_code=$1
  shift
  code=0
  "$@" > out 2> err || code=$?
  if [ "$code" != "$expected_code" ]; then
    echo "$*: expected exit code $expected_code, but got $code: $(cat err)"
    exit 1
  fi
}

expect_text() {
  grep -qF -- "$2" "$1" || { echo "expected '$2' in $1, but got: $(cat "$1")"; exit 1; }
}

printf 'tag_code,hatchery,species,brood_year,tagged,untagged\nA,Cedar,coho,2023,100,300\n' > releases
printf 'area,species,year,week,caught,sampled\n7,coho,2026,31,100,30\n' > catches
printf 'recovery_id,area,species,year,week,tag_code\na,7,coho,2026,31,A\n' > recoveries
expect_exit 0 "$PROGRAM" releases catches recoveries
expect_text out '7,coho,2026,31,hatchery,Cedar,3,13.33,'

expect_exit 1 "$PROGRAM" catches releases recoveries
expect_text err 'catches:1: the header lacks tag_code'

expect_exit 2 "$PROGRAM" releases catches missing
expect_text err 'no such file or folder'

if [ -e /dev/full ]; then
  expect_exit 3 sh -c '"$PROGRAM" releases catches recoveries > /dev/full'
  expect_text err 'the output is incomplete'
fi

expect_exit 0 "$PROGRAM" --help
expect_text out usage
