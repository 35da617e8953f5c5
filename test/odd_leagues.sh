#!/bin/sh
# Compares the built program's counts with the plain version's, on leagues that take the paths that
# the sample doesn't.
set -eu
. "$(dirname "$0")/helpers.sh"

# Makes up a league from its numbers of clubs, results and remaining matches and its highest score,
# and plays it out the given number of times. It does that again with the top two thirds of the
# table barred.
compare() {
  file=league-$1-$2-$3-$4.csv
  awk -v clubs="$1" -v played="$2" -v left="$3" -v most="$4" '
    function below(n) { state = (state * 16807) % 2147483647; return int(state / 64) % n }
    BEGIN {
      state = 1
      print "home,away,home_goals,away_goals"
      for (at = 0; at < played + left; at++) {
        home = at % clubs
        away = (home + 1 + below(clubs - 1)) % clubs
        print "C" home ",C" away "," (at < played ? below(most + 1) "," below(most + 1) : ",")
      }
    }' > "$file"

  expect_plain_counts "$file" --promoted 2 --seasons "$5"

  echo club,ruling > rulings.csv
  "$PROGRAM" "$file" --promoted 1 --seasons 1 --matches 0 \
    | awk '/^C[0-9]/ { print $1 ",barred" }' | head -n $((2 * $1 / 3)) >> rulings.csv
  expect_plain_counts "$file" --promoted $((1 + $1 / 6)) --seasons "$5" --rulings rulings.csv
}

compare 24 0 552 0 10001   # nothing played, so there are several strips of sides
compare 20 300 20 0 20001  # no goals, so most places go to lots
compare 6 20 20 30 20001   # goals near the top of a byte
compare 12 60 60 99 5001   # scores that the charts are often unsure of
compare 3 500 500 3 5001   # too many points for a byte
compare 255 300 300 3 2001 # the most clubs for a byte
compare 300 300 300 3 2001 # and more
