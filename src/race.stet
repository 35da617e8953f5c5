// Which clubs' fates are already settled, by arithmetic and not by simulation.
//
// This errs toward `open`. It looks at each rival alone, so it misses that two rivals who have
// still to meet can't both win.
import ./league { League, Result }
import ./standings { Standing, Totals, ending_with, points_for_win }

pub type Fate = up | out | open

pub data Contender { standing: Standing, matches_left: Size }

fn Contender.stays_above(self, rival: Contender) -> Bool {
  if @matches_left == 0 and rival.matches_left == 0 { return @standing.is_ahead_of(rival.standing) }
  @standing.points > rival.standing.points + points_for_win * rival.matches_left
}

// Whether either could still finish above the other. A club counts as its own rival.
pub fn Contender.is_rival_of(self, other: Contender) -> Bool {
  not @stays_above(other) and not other.stays_above(self)
}

pub spec fn is_field_of(field: [Contender], season: League) -> Bool {
  field.size == season.clubs.size and every club, contender in field {
    contender.standing.totals() == standings.totals_now(season, club)
      and contender.matches_left == league.matches_of(season.remaining, club)
  }
}

pub fn field_of(season: League) -> List<Contender> {
  claim is_field_of(result, season)

  current = standings.table_after(season, season.played)
  left = league.matches_left(current.size, season.remaining)
  List.filled_by(current.size, club => Contender {
    standing: current[club],
    matches_left: left[club],
  })
}

fn fate_of(club: Contender, field: [Contender], promoted: Size) -> Fate {
  if field.count(rival => rival.stays_above(club)) >= promoted { return :out }
  if field.count(rival => club.stays_above(rival)) >= field.size - promoted { :up } else { :open }
}

// Whether a club could end the season like this: it gains up to three points a match, and any
// goals.
pub spec fn can_end_on(club: Contender, last: Totals) -> Bool {
  if club.matches_left == 0 { return last == club.standing.totals() }
  club.standing.points <= last.points <= club.standing.points + 3 * club.matches_left
}

pub proof fn ends_in_reach(field: [Contender], season: League, rest: [Result]) {
  require is_field_of(field, season), league.are_results_of(rest, season.remaining)

  claim every at in 0..field.size { can_end_on(field[at], ending_with(season, rest)[at]) } by {
    standings.gains_are_limited(rest, season.remaining, at)
  }
}

// A club that's out has enough clubs ahead of it to fill the promotion places, and one that's up is
// ahead of enough clubs to fill all the others. Neither needs a lot.
pub spec fn Fate.holds_in(self, ending: [Totals], club: Int, promoted: Int) -> Bool {
  require 0 <= club < ending.size

  match self {
    :out => ending.count(rival => rival.is_ahead_of(ending[club])) >= promoted
    :up => ending.count(rival => ending[club].is_ahead_of(rival)) >= ending.size - promoted
    :open => true
  }
}

proof fn settled_fates_hold(field: [Contender], ending: [Totals], club: Size, promoted: Size) {
  require ending.size == field.size, club < field.size
  require every at in 0..field.size { can_end_on(field[at], ending[at]) }

  claim fate_of(field[club], field, promoted).holds_in(ending, club, promoted)
}

// Whether each club's fate holds, whatever the scores of the remaining matches.
pub spec fn are_sure(told: [Fate], season: League, promoted: Int) -> Bool {
  told.size == season.clubs.size and every rest: List<Result> {
    if league.are_results_of(rest, season.remaining) {
      every club in 0..told.size {
        told[club].holds_in(ending_with(season, rest), club, promoted)
      }
    }
  }
}

// Returns each club's fate.
pub fn fates(season: League, promoted: Size) -> List<Fate> {
  claim are_sure(result, season, promoted)

  field = field_of(season)
  prove every rest: List<Result> {
    if league.are_results_of(rest, season.remaining) {
      every club in 0..field.size {
        fate_of(field[club], field, promoted).holds_in(ending_with(season, rest), club, promoted)
      }
    }
  } by {
    ending = ending_with(season, rest)
    ends_in_reach(field, season, rest)
    prove every club in 0..field.size {
      fate_of(field[club], field, promoted).holds_in(ending, club, promoted)
    } by {
      settled_fates_hold(field, ending, club, promoted)
    }
  }

  field.map(club => fate_of(club, field, promoted))
}
