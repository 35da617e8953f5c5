// A simulation's exact counts as CSV, for comparing runs or for working out other figures.
import csv
import ./league { League }
import ./simulation { ByOutcome, Counts, Outcome }

// An empty cell means "any". Places, and the remaining matches, are numbered from 1.
data Row {
  count: Text,
  club: Text? = none,
  place: Int? = none,
  fixture: Int? = none,
  outcome: Outcome? = none,
  seasons: Int,
}

Row is csv.Csv { fixture as "match" }

fn add_outcomes(edit rows: List<Row>, count: Str, club: Str?, matches: [ByOutcome]) {
  for at, by_outcome in matches {
    for outcome in Outcome.all {
      rows.push(Row { count, club, fixture: at + 1, outcome, seasons: by_outcome[Int(outcome)] })
    }
  }
}

pub fn text(season: League, counts: Counts) -> Text {
  var rows = List<Row>()
  add_outcomes(edit rows, "outcome", none, counts.outcomes)
  for number, counted in counts.clubs {
    club = season.clubs[number].name
    rows.push(Row { count: "promoted", club, seasons: counted.promotions })
    add_outcomes(edit rows, "promoted", club, counted.promotions_with)
    for at, seasons in counted.places {
      rows.push(Row { count: "place", club, place: at + 1, seasons })
    }
  }

  var writer = csv.Writer.for_people(',', line_ending: :lf)
  writer.write_header<Row>()
  for row in rows {
    writer.write_record(row) catch _ { panic("text and integers can be written") }
  }

  writer.take_text()
}
