#!/bin/sh
# Tests the output and exit codes of the built program, $PROGRAM. It runs in an empty folder.
set -eu

# Runs a command, saves what it prints in the files out and err, and checks its exit code.
expect_exit() {
  expected_code=$1
  shift
  code=0
  "$@" > out 2> err || code=$?
  if [ "$code" != "$expected_code" ]; then
    echo "$*: expected exit code $expected_code, but got $code: $(cat err)"
    exit 1
  fi
}

expect_text() {
  grep -qF -- "$2" "$1" || { echo "expected '$2' in $1, but got: $(cat "$1")"; exit 1; }
}

printf 'home,away,home_goals,away_goals\nAsh,Birch,2,0\nBirch,Ash,,\n' > league.csv
expect_exit 0 "$PROGRAM" league.csv --promoted 1
expect_text out Birch

expect_exit 2 "$PROGRAM" missing --promoted 1
expect_text err 'no such file or folder'

expect_exit 3 sh -c '"$0" league.csv --promoted 1 > /dev/full' "$PROGRAM"
expect_text err 'the output is incomplete'

expect_exit 0 "$PROGRAM" --help
expect_text out usage

# A repeat is found however far back it is.
{ echo date,home,away,home_goals,away_goals; seq 200000 | sed 's/$/,Ash,Birch,1,0/'; } > long.csv
echo 1,Ash,Birch,, >> long.csv
expect_exit 1 "$PROGRAM" long.csv --promoted 1
expect_text err 'line 200002: this match is also on line 2;'
