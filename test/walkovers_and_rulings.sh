#!/bin/sh
# Plays the sample's 200,000 finishes with the built program, under walkovers and rulings.
set -eu
. "$(dirname "$0")/helpers.sh"

# Docked six points, Cinder Lane's chance falls from 68% to about 33%.
printf 'club,ruling\nCinder Lane,-6\n' > rulings.csv
"$PROGRAM" "$sample" --promoted 3 --rulings rulings.csv > report
grep -qE '^Cinder Lane +19 +\+18 +29 +2-8 +33\.2%$' report

cat "$sample" > league.csv
printf 'extra,Kiln Road,Marsh End,W,L\nextra,Pennywell,Oakhanger,L,W\n' >> league.csv
printf 'Larkfield,barred\nNorthcote Wanderers,barred\nGorse Hill,+2\n' >> rulings.csv
ruled='league.csv --promoted 3 --walkover-goals 3 --rulings rulings.csv'

"$PROGRAM" "$sample" --promoted 3 --counts | grep '^outcome,' > usual_outcomes

# The second deduction takes Saltley Arms below zero, so its seasons need wide lanes.
for deduction in -1 -20; do
  echo "Saltley Arms,$deduction" >> rulings.csv

  # This is 25 times the usual run, which has to take well under a second.
  expect_within 15 $ruled --seasons 5000000

  expect_plain_counts $ruled

  # The remaining matches go just as they do with no walkovers or rulings.
  grep '^outcome,' fast | cmp usual_outcomes -

  # Three clubs go up in each season, and never a barred one.
  awk -F, '
    $1 == "promoted" && $4 == "" { promotions += $6 }
    $1 == "promoted" && ($2 == "Larkfield" || $2 == "Northcote Wanderers") { barred += $6 }
    END { exit !(promotions == 600000 && barred == 0) }' fast
done
