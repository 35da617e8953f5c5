// Who goes up: the highest clubs that aren't barred.
import ./dice { Dice }
import ./league { Club, may_go_up }
import ./ranking { Rank, is_above, place_in }
import ./standings { Totals }

part proofs/promotion

// A club's place among those that may go up, so 0 is the first in line.
pub spec fn place_in_line(ranks: [Rank], clubs: [Club], club: Int) -> Int {
  opaque
  range_list(0, ranks.size).count(rival => may_go_up(clubs, rival) and is_above(ranks, rival, club))
}

pub spec fn goes_up(ranks: [Rank], clubs: [Club], promoted: Int, club: Int) -> Bool {
  may_go_up(clubs, club) and place_in_line(ranks, clubs, club) < promoted
}

// A club's place in line if it wins every drawing of lots.
pub spec fn best_in_line(totals: [Totals], clubs: [Club], club: Int) -> Int {
  require 0 <= club < totals.size

  range_list(0, totals.size)
    .count(rival => may_go_up(clubs, rival) and totals[rival].is_ahead_of(totals[club]))
}

// The same if it loses them all, for a club that may go up.
pub spec fn worst_in_line(totals: [Totals], clubs: [Club], club: Int) -> Int {
  require 0 <= club < totals.size

  range_list(0, totals.size)
      .count(rival => may_go_up(clubs, rival) and not totals[club].is_ahead_of(totals[rival]))
    - 1
}

// How many clubs go up, and which can't, in the form that the vector tables use.
pub data Quota { promoted: Size, barred: List<Size> }

pub spec fn Quota.is_for(self, clubs: [Club], promoted: Int) -> Bool {
  @promoted == promoted
    and @barred == range_list(0, clubs.size).filter(club => not may_go_up(clubs, club))
    and every club in @barred { club < clubs.size }
    and every number, club in clubs { @barred.has(number) == club.is_barred }
}

pub fn Quota.new(clubs: [Club], promoted: Size) -> Quota {
  claim result.is_for(clubs, promoted)

  var barred = List<Size>()
  for number, club in clubs {
    // These are the barred clubs so far, each once.
    invariant barred == range_list(0, number).filter(other => not may_go_up(clubs, other))

    if club.is_barred { barred.push(number) }
  }

  Quota { promoted, barred }
}
