// The plain version, which defines the right counts. It plays one season at a time, adds up the
// whole table from the results, and sorts it. Keep it obvious, and share no play with a faster one.
import ./dice { Dice }
import ./league { League, Result }
import ./model { Run }
import ./promotion
import ./ranking { Rank }
import ./simulation { ByOutcome, Counts, MatchOdds, Outcome, Plan }
import ./standings { Standing }

// Returns the real results, followed by a simulated one for each remaining match.
fn play_out(season: League, odds: [MatchOdds], edit dice: Dice) -> List<Result> {
  require odds.size == season.remaining.size

  // Results already played never change, and each remaining match is played once, by its own clubs.
  claim result.size == season.played.size + season.remaining.size
  claim result[..season.played.size] == season.played
  claim every at, fixture in season.remaining {
    result[season.played.size + at].home == fixture.home
      and result[season.played.size + at].away == fixture.away
  }

  spec rest = model.drawn(season.remaining, odds, old dice)
  claim result == season.played + rest and dice == (old dice).after(2 * rest.size)

  var results = copy season.played
  for at, fixture in season.remaining {
    invariant results == season.played + rest[..at] and dice == (old dice).after(2 * at)

    home_goals = odds[at].home.goals(dice.roll())
    away_goals = odds[at].away.goals(dice.roll())
    results.push(Result { home: fixture.home, away: fixture.away, home_goals, away_goals })
  }

  results
}

data Entry { club: Size, standing: Standing, lot: u32 }

spec fn Entry.rank(self) -> Rank { Rank.of(@standing.totals(), @lot) }

// The higher lot settles a tie. If even the lots are equal, the club that was listed first wins.
fn Entry.finishes_above(self, other: Entry) -> Bool {
  if @standing.is_ahead_of(other.standing) { return true }
  if other.standing.is_ahead_of(@standing) { return false }
  if @lot != other.lot { @lot > other.lot } else { @club < other.club }
}

// Returns the clubs from first to last.
fn final_table(totals: [Standing], edit dice: Dice) -> List<Entry> {
  // Each club has its own place, and is listed with its own standing.
  claim result.size == totals.size
  claim every club in 0..totals.size { result.count(entry => entry.club == club) == 1 }
  claim every entry in result { totals.get(entry.club) == entry.standing }

  // No club finishes below one that it's ahead of, whatever the lots say.
  claim every lower in 0..result.size {
    every higher in 0..lower {
      not result[lower].standing.is_ahead_of(result[higher].standing)
    }
  }

  // Sorting gives each club the place that the rules do.
  spec ranks = ranking.with_lots(totals.map(standing => standing.totals()), old dice)
  claim every place, entry in result { ranking.place_in(ranks, entry.club) == place }

  var entries = List<Entry>()
  for club, standing in totals {
    invariant dice == (old dice).after(club) and entries.size == club
    invariant every at, entry in entries {
      entry.club == at and entry.standing == totals[at] and entry.rank() == ranks[at]
    }

    entries.push(Entry { club, standing, lot: dice.roll() })
  }

  entries.sort_with((a, b) => a.finishes_above(b))
  prove every entry in entries {
    entry.club < ranks.size and entry.rank() == ranks[entry.club]
  }

  prove entries.all_distinct(entry => entry.club)
  prove every at in 1..entries.size {
    ranking.is_above(ranks, entries[at - 1].club, entries[at].club)
  }

  proof ranking.sorted_gives_places(ranks, entries.map(entry => Int(entry.club)))
  entries
}

fn outcome_of(game: Result) -> Outcome {
  if game.home_goals > game.away_goals { return :home_win }
  if game.home_goals == game.away_goals { :draw } else { :away_win }
}

spec fn are_outcomes(outcomes: [Int], run: Run, number: Int) -> Bool {
  outcomes.size == run.season.remaining.size and every at, outcome in outcomes {
    outcome == model.outcome_of(run.odds, run.dice(number), at)
  }
}

fn add_outcomes(edit counted: [ByOutcome], outcomes: [Int]) {
  require counted.size == outcomes.size
  claim every at in 0..counted.size {
    every outcome in 0..3 {
      counted[at][outcome] == (old counted)[at][outcome] + Int(outcomes[at] == outcome)
    }
  }

  for at, outcome in outcomes { counted[at][outcome] += 1 }
}

pub fn simulate(season: League, odds: [MatchOdds], plan: Plan) -> Counts {
  require odds.size == season.remaining.size, plan.promoted <= season.clubs.size

  spec run = Run { season, odds, plan }
  claim run.has_counts(result, plan.seasons)

  var counts = Counts.zero(season)
  for number in 0..plan.seasons {
    // The counts are those of the seasons so far.
    invariant run.has_counts(counts, number)

    var dice = Dice.for_season(plan.seed, number)
    prove dice == run.dice(number)
    results = play_out(season, odds, edit dice)
    outcomes = results[season.played.size..].map(game => Int(outcome_of(game)))
    prove are_outcomes(outcomes, run, number)
    add_outcomes(edit counts.outcomes, outcomes)

    totals = standings.table_after(season, results)
    prove totals.map(standing => standing.totals())
      == standings.ending_with(season, model.drawn(season.remaining, odds, run.dice(number)))
    entries = final_table(totals, edit dice)
    prove every place, entry in entries { run.place(number, entry.club) == place }
    var gone_up = 0
    for place, entry in entries {
      invariant gone_up
        == min(promotion.eligible_in_top(run.ranks(number), season.clubs, place), plan.promoted)
      invariant every other, counted in counts.clubs {
        run.has_club(
          counted,
          other,
          if run.place(number, other) < place { number + 1 } else { number },
        )
      }

      prove every other in 0..counts.clubs.size {
        (run.place(number, other) == place) == (other == entry.club)
      }

      goes_up = gone_up < plan.promoted and not season.clubs[entry.club].is_barred
      proof promotion.line_follows_the_table(run.ranks(number), season.clubs, entry.club)
      prove goes_up == run.goes_up(number, entry.club)

      edit club = counts.clubs[entry.club]
      club.places[place] += 1
      if goes_up {
        gone_up += 1
        club.promotions += 1
        add_outcomes(edit club.promotions_with, outcomes)
      }
    }
  }

  counts
}
