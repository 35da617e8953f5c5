// A league's clubs, results and remaining matches.

// The cap on one side's score. A simulated score stops here, and a result above it is refused.
pub const max_goals = 99

pub type Goals = Int where 0 <= it <= max_goals

// With more matches than this, a club's goals might not fit in a vector's 32-bit lane.
pub const max_matches = Int(i32.max_value()) / max_goals

// The points that rulings have given a club, or taken from it.
pub type Adjustment = Int where -999 <= it <= 999

pub data Club { name: Text, adjustment: Adjustment = 0, is_barred: Bool = false }

pub spec fn may_go_up(clubs: [Club], club: Int) -> Bool {
  0 <= club < clubs.size and not clubs[club].is_barred
}

// In a match, a club is its position in `League.clubs`. The date is only a label, and may be empty.
pub data Fixture { home: Size, away: Size, date: Text = "" }
pub data Result { home: Size, away: Size, home_goals: Goals, away_goals: Goals }

// A match that was awarded. It's in the table, but it isn't a result, so it's no evidence.
pub data Walkover { winner: Size, loser: Size, goals: Goals }

pub data League {
  clubs: List<Club>,
  played: List<Result>,
  walkovers: List<Walkover> = [],
  remaining: List<Fixture>,
}
  where played.size + walkovers.size + remaining.size <= max_matches
    and clubs.size <= 2 * max_matches
    and every result in played { are_opponents(result.home, result.away, clubs.size) }
    and every walkover in walkovers { are_opponents(walkover.winner, walkover.loser, clubs.size) }
    and every fixture in remaining { are_opponents(fixture.home, fixture.away, clubs.size) }

fn are_opponents(home: Size, away: Size, club_count: Size) -> Bool {
  home != away and home < club_count and away < club_count
}

pub spec fn matches_of(fixtures: [Fixture], club: Int) -> Int {
  claim result >= 0

  fixtures.sum(fixture => Int(club == fixture.home) + Int(club == fixture.away))
}

pub spec fn are_between(fixtures: [Fixture], club_count: Int) -> Bool {
  every fixture in fixtures {
    fixture.home != fixture.away and fixture.home < club_count and fixture.away < club_count
  }
}

// Whether these are results for those fixtures, one for each and in their order.
pub spec fn are_results_of(results: [Result], fixtures: [Fixture]) -> Bool {
  results.size == fixtures.size and every at in 0..fixtures.size {
    results[at].home == fixtures[at].home and results[at].away == fixtures[at].away
  }
}

// Returns the number of matches that each club has still to play.
pub fn matches_left(club_count: Size, remaining: [Fixture]) -> List<Size> {
  claim result.size == club_count
  claim every club, left in result { left == matches_of(remaining, club) }

  var left = List.filled(club_count, Size(0))
  for fixture in remaining {
    left[fixture.home] += 1
    left[fixture.away] += 1
  }

  left
}
