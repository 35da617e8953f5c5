import ./helpers { clubs_named, league_of }
import ./simulation { ClubCounts }

test "every count has a row" {
  counts = Counts {
    clubs: [
      ClubCounts { promotions: 6, places: [6, 4], promotions_with: [[5, 1, 0]] },
      ClubCounts { promotions: 4, places: [4, 6], promotions_with: [[0, 1, 3]] },
    ],
    outcomes: [[5, 2, 3]],
  }

  expect text(league_of(2, [], [(0, 1)]), counts) == """
    count,club,place,match,outcome,seasons
    outcome,,,1,home_win,5
    outcome,,,1,draw,2
    outcome,,,1,away_win,3
    promoted,Club 0,,,,6
    promoted,Club 0,,1,home_win,5
    promoted,Club 0,,1,draw,1
    promoted,Club 0,,1,away_win,0
    place,Club 0,1,,,6
    place,Club 0,2,,,4
    promoted,Club 1,,,,4
    promoted,Club 1,,1,home_win,0
    promoted,Club 1,,1,draw,1
    promoted,Club 1,,1,away_win,3
    place,Club 1,1,,,4
    place,Club 1,2,,,6

    """
}

test "a spreadsheet won't run a name as a formula" {
  season = League { clubs: clubs_named(["=1+1"]), played: [], remaining: [] }
  expect text(season, Counts.zero(season)).count("'=1+1") == 2
}
