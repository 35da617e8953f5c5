// Which clubs' fates are already settled, by arithmetic and not by simulation.
//
// This errs toward `open`. It looks at each rival alone, so it misses that two rivals who have
// still to meet can't both win.
import ./league { Club, League, Result, may_go_up }
import ./promotion
import ./standings { Standing, Totals, ending_with, points_for_win }

pub type Fate = up | out | barred | open

pub data Contender { standing: Standing, matches_left: Size, is_barred: Bool }

fn Contender.stays_above(self, rival: Contender) -> Bool {
  if @matches_left == 0 and rival.matches_left == 0 { return @standing.is_ahead_of(rival.standing) }
  @standing.points > rival.standing.points + points_for_win * rival.matches_left
}

// Whether either could still finish above the other. A club counts as its own rival.
pub fn Contender.is_rival_of(self, other: Contender) -> Bool {
  not @stays_above(other) and not other.stays_above(self)
}

pub spec fn is_field_of(field: [Contender], season: League) -> Bool {
  field.size == season.clubs.size and every club, contender in field {
    contender.standing.totals() == standings.totals_now(season, club)
      and contender.matches_left == league.matches_of(season.remaining, club)
      and contender.is_barred == season.clubs[club].is_barred
  }
}

pub fn field_of(season: League) -> List<Contender> {
  claim is_field_of(result, season)

  current = standings.table_after(season, season.played)
  left = league.matches_left(current.size, season.remaining)
  List.filled_by(current.size, club => Contender {
    standing: current[club],
    matches_left: left[club],
    is_barred: season.clubs[club].is_barred,
  })
}

// Places here are among the clubs that aren't barred.
fn fate_of(club: Contender, field: [Contender], promoted: Size) -> Fate {
  if club.is_barred { return :barred }

  best_place = 1 + field.count(rival => not rival.is_barred and rival.stays_above(club))
  if best_place > promoted { return :out }

  worst_place = field.count(rival => not rival.is_barred and not club.stays_above(rival))
  if worst_place <= promoted { :up } else { :open }
}

// Whether a club could end the season like this: it gains up to three points a match, and any
// goals.
pub spec fn can_end_on(club: Contender, last: Totals) -> Bool {
  if club.matches_left == 0 { return last == club.standing.totals() }
  club.standing.points <= last.points <= club.standing.points + 3 * club.matches_left
}

pub proof fn ends_in_reach(field: [Contender], season: League, rest: [Result]) {
  require is_field_of(field, season), league.are_results_of(rest, season.remaining)

  claim every at in 0..field.size { can_end_on(field[at], ending_with(season, rest)[at]) } by {
    standings.gains_are_limited(rest, season.remaining, at)
  }
}

// Among the clubs that may go up, one that's out has enough ahead of it to fill the promotion
// places. For one that's up, those have room for all that it isn't ahead of. Neither needs a lot.
pub spec fn Fate.holds_in(self, ending: [Totals], clubs: [Club], club: Int, promoted: Int) -> Bool {
  require 0 <= club < ending.size

  if not may_go_up(clubs, club) { return self is :barred }

  match self {
    :out => promotion.best_in_line(ending, clubs, club) >= promoted
    :up => promotion.worst_in_line(ending, clubs, club) < promoted
    :barred => false
    :open => true
  }
}

proof fn settled_fates_hold(
  field: [Contender],
  ending: [Totals],
  clubs: [Club],
  club: Size,
  promoted: Size,
) {
  require ending.size == field.size, clubs.size == field.size, club < field.size
  require every at in 0..field.size { can_end_on(field[at], ending[at]) }
  require every at in 0..field.size { field[at].is_barred == clubs[at].is_barred }

  claim fate_of(field[club], field, promoted).holds_in(ending, clubs, club, promoted)
}

// Whether each club's fate holds, whatever the scores of the remaining matches.
pub spec fn are_sure(told: [Fate], season: League, promoted: Int) -> Bool {
  told.size == season.clubs.size
    and (every club, fate in told { (fate is :barred) == season.clubs[club].is_barred })
    and every rest: List<Result> {
      if league.are_results_of(rest, season.remaining) {
        every club in 0..told.size {
          told[club].holds_in(ending_with(season, rest), season.clubs, club, promoted)
        }
      }
    }
}

// Returns each club's fate.
pub fn fates(season: League, promoted: Size) -> List<Fate> {
  claim are_sure(result, season, promoted)

  field = field_of(season)
  prove every rest: List<Result> {
    if league.are_results_of(rest, season.remaining) {
      every club in 0..field.size {
        fate_of(field[club], field, promoted)
          .holds_in(ending_with(season, rest), season.clubs, club, promoted)
      }
    }
  } by {
    ending = ending_with(season, rest)
    ends_in_reach(field, season, rest)
    prove every club in 0..field.size {
      fate_of(field[club], field, promoted).holds_in(ending, season.clubs, club, promoted)
    } by {
      settled_fates_hold(field, ending, season.clubs, club, promoted)
    }
  }

  field.map(club => fate_of(club, field, promoted))
}
