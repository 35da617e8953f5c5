// The text that the command prints.
import unicode
import ./league { League }
import ./standings

fn signed(number: Int) -> Text {
  if number > 0 { "+{number}" } else { "{number}" }
}

pub fn league_table(season: League) -> Text {
  current = standings.tally(season.clubs.size, season.played)
  var rows: List<List<Text>> = [["Club", "Played", "GD", "Points"]]
  for club in standings.table_order(current) {
    standing = current[club]
    rows.push([
      season.clubs[club],
      "{standing.played}",
      signed(standing.difference()),
      "{standing.points}",
    ])
  }

  unicode.format_table(rows, [:left, :right, :right, :right])
}
