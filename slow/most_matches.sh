#!/bin/sh
# Gives the built program the most matches that it allows, and then one more. This takes about two
# minutes and 1.4 GB, so the gate leaves it out. Run it with `PROGRAM=tmp/main slow/most_matches.sh`.
set -eu

# Prints a league in which A has won 99-0 this many times, and has one more match to play.
routs() {
  echo home,away,home_goals,away_goals
  yes A,B,99,0 | head -n "$1"
  echo A,B,,
}

expect_line() {
  echo "$1" | grep -qE -- "$2" || { echo "expected '$2', but got: $1"; exit 1; }
}

# A ends on 2,147,483,646 goals at most. If they wrapped, its likely place would still rest on
# points, so src/wide_table.tests has the same goals settle a tie.
report=$(routs 21691753 | "$PROGRAM" - --promoted 1 --seasons 1000)
expect_line "$report" '^A +21691753 +\+2147483547 +65075259 +1 +certain$'
expect_line "$report" '^B +21691753 +-2147483547 +0 +2 +out$'

code=0
refusal=$(routs 21691754 | "$PROGRAM" - --promoted 1 2>&1) || code=$?
[ "$code" = 1 ] || { echo "expected exit code 1, but got $code"; exit 1; }
expect_line "$refusal" 'line 21691756: there are too many matches'

# The same goals from walkovers, with the largest rulings, and B going up in A's place.
rulings=$(mktemp)
trap 'rm -f "$rulings"' EXIT
printf 'club,ruling\nA,999\nA,barred\nB,-999\n' > "$rulings"
report=$(routs 21691753 | sed 's/99,0$/W,L/' \
  | "$PROGRAM" - --promoted 1 --seasons 1000 --walkover-goals 99 --rulings "$rulings")
expect_line "$report" '^A +21691753 +\+2147483547 +65076258 +1 +barred +! few results'
expect_line "$report" '^B +21691753 +-2147483547 +-999 +2 +certain +! few results'

# A club's message, whose next match is the file's last row. A needs to win it.
printf 'club,ruling\nA,-2\n' > "$rulings"
message=$(routs 21691753 | sed 's/99,0$/1,1/' \
  | "$PROGRAM" - --promoted 1 --seasons 10000 --rulings "$rulings" --club a)
expect_line "$message" '^A: 3[0-9]% to go up\.$'
expect_line "$message" '^Next: home to B\. >99% with a win, <1% with a draw, <1% with a loss\.$'
