// Which clubs' fates are already settled, by arithmetic and not by simulation.
//
// This errs toward `open`. It looks at each rival alone, so it misses that two rivals who have
// still to meet can't both win.
import ./league { League }
import ./standings { Standing, points_for_win }

pub type Fate = up | out | open

data Contender { standing: Standing, matches_left: Size }

fn Contender.stays_above(self, rival: Contender) -> Bool {
  if @matches_left == 0 and rival.matches_left == 0 { return @standing.is_ahead_of(rival.standing) }
  @standing.points > rival.standing.points + points_for_win * rival.matches_left
}

fn fate_of(club: Contender, field: [Contender], promoted: Size) -> Fate {
  if field.count(rival => rival.stays_above(club)) >= promoted { return :out }
  if field.count(rival => club.stays_above(rival)) >= field.size - promoted { :up } else { :open }
}

// Returns each club's fate.
pub fn fates(season: League, promoted: Size) -> List<Fate> {
  var field = standings.tally(season.clubs.size, season.played)
    .map(standing => Contender { standing, matches_left: 0 })
  for fixture in season.remaining {
    field[fixture.home].matches_left += 1
    field[fixture.away].matches_left += 1
  }

  field.map(club => fate_of(club, field, promoted))
}
