#!/bin/sh
# Asks the built program for the messages of the sample's clubs.
set -eu
. "$(dirname "$0")/helpers.sh"

"$PROGRAM" "$sample" --promoted 3 --club 'Cinder Lane' > message
diff - message <<END
Cinder Lane: 68% to go up.
Next: home to Redbrook Rangers (2027-01-09). 74% with a win, 64% with a draw, 56% with a loss.
END

cat "$sample" > league.csv
printf 'extra,Kiln Road,Marsh End,W,L\n' >> league.csv
printf 'club,ruling\nLarkfield,barred\nCinder Lane,-6\n' > rulings.csv

# The run is short, so that any other seasons would give other percentages.
ruled() {
  "$PROGRAM" league.csv --promoted 4 --seasons 777 --seed 9 --walkover-goals 30 \
    --rulings rulings.csv "$@"
}

# Each club's four chances are those that the same run's counts give.
ruled --counts > counts
awk -F, '$1 == "promoted" && $4 == "" && $2 != "Larkfield" { print $2 }' counts > clubs
[ "$(wc -l < clubs)" -eq 19 ]
while read -r club; do
  awk -F, -v club="$club" '
    function chance(part, whole,  n) {
      n = int((200 * part + whole) / (2 * whole))
      return n == 0 ? "<1%" : n == 100 ? ">99%" : n "%"
    }
    function after(outcome) { return chance(up[next_match, outcome], all[next_match, outcome]) }
    FILENAME == "league.csv" {
      if ($4 == "") number++
      if ($4 == "" && !next_match && ($2 == club || $3 == club)) {
        next_match = number
        win = $2 == club ? "home_win" : "away_win"
        loss = $2 == club ? "away_win" : "home_win"
      }
      next
    }
    $1 == "outcome" { all[$4, $5] = $6 }
    $1 == "promoted" && $2 == club { up[$4, $5] = $6 }
    END { print chance(up["", ""], 777) "\n" after(win) "\n" after("draw") "\n" after(loss) }
  ' league.csv counts > expected

  ruled --club "$club" > message
  grep -oE '[<>]?[0-9]+%' message | diff expected - || { echo "for $club"; exit 1; }
done < clubs
