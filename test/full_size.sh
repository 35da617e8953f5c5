#!/bin/sh
# Plays 200,000 finishes to the made-up league of twenty clubs with the built program, whose vector
# instructions the other tests only imitate.
set -eu
. "$(dirname "$0")/helpers.sh"

expect_within 5 "$sample" --promoted 3
grep -q 'Seasons simulated: 200,000' report

# The proofs let the vector version leave a run to the plain one, which would take minutes here.
expect_within 30 "$sample" --promoted 3 --seasons 10000000

expect_plain_counts "$sample" --promoted 3

"$PROGRAM" "$sample" --promoted 3 --counts --seed 2 > other_seed
if cmp -s fast other_seed; then echo "the seed made no difference"; exit 1; fi

# Each club has a place in every season, each place has a club, and three clubs go up.
awk -F, '
  $1 == "place" { by_club[$2] += $6; by_place[$3] += $6 }
  $1 == "promoted" && $4 == "" { promotions += $6 }
  END {
    for (club in by_club) if (by_club[club] == 200000) clubs++
    for (place in by_place) if (by_place[place] == 200000) places++
    exit !(clubs == 20 && places == 20 && promotions == 600000)
  }' fast

# Small leagues with many ties, or with scores at the cap. Their last batch isn't full.
cat > ties.csv <<END
home,away,home_goals,away_goals
A,B,0,0
C,D,0,0
A,C,,
B,D,,
END
{ cat ties.csv; printf 'E,F,99,0\nE,F,99,0\nE,F,,\nE,A,,\n'; } > routs.csv
for file in ties.csv routs.csv; do
  expect_plain_counts $file --promoted 2 --seasons 100001 --seed=-5
done
