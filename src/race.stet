// Which clubs' fates are already settled, by arithmetic and not by simulation.
//
// This errs toward `open`. It looks at each rival alone, so it misses that two rivals who have
// still to meet can't both win.
import ./league { League }
import ./standings { Standing, points_for_win }

pub type Fate = up | out | open

data Contender { standing: Standing, matches_left: Size }

fn Contender.stays_above(self, rival: Contender) -> Bool {
  if @matches_left == 0 and rival.matches_left == 0 { return @standing.is_ahead_of(rival.standing) }
  @standing.points > rival.standing.points + points_for_win * rival.matches_left
}

fn fate_of(club: Contender, field: [Contender], promoted: Size) -> Fate {
  if field.count(rival => rival.stays_above(club)) >= promoted { return :out }
  if field.count(rival => club.stays_above(rival)) >= field.size - promoted { :up } else { :open }
}

// Whether a club could end the season like this: it gains up to three points a match, and any
// goals.
spec fn can_end_on(club: Contender, last: Standing) -> Bool {
  if club.matches_left == 0 { return last == club.standing }
  club.standing.points <= last.points <= club.standing.points + 3 * club.matches_left
}

// However the season ends, a club that's out has enough clubs ahead of it to fill the promotion
// places, and one that's up is ahead of enough clubs to fill all the others. Neither needs a lot.
pub proof fn settled_fates_hold(
  field: [Contender],
  ending: [Standing],
  club: Size,
  promoted: Size,
) {
  require ending.size == field.size, club < field.size
  require every at in 0..field.size { can_end_on(field[at], ending[at]) }

  claim if fate_of(field[club], field, promoted) is :out {
    ending.count(rival => rival.is_ahead_of(ending[club])) >= promoted
  }

  claim if fate_of(field[club], field, promoted) is :up {
    ending.count(rival => ending[club].is_ahead_of(rival)) >= field.size - promoted
  }
}

// Returns each club's fate.
pub fn fates(season: League, promoted: Size) -> List<Fate> {
  current = standings.tally(season.clubs.size, season.played)
  left = league.matches_left(current.size, season.remaining)
  field = List.filled_by(current.size, club => Contender {
    standing: current[club],
    matches_left: left[club],
  })

  field.map(club => fate_of(club, field, promoted))
}
