// What a club's place is, as the claims state it. Nothing here is compiled.
import ./dice { Dice }
import ./standings { Totals }

// All that a club is ranked by. A table has one of these for each club, in the clubs' order.
pub spec data Rank { points: Int, difference: Int, scored: Int, lot: Int }

pub spec fn Rank.of(totals: Totals, lot: Int) -> Rank {
  (points, scored) = (totals.points, totals.scored)
  Rank { points, difference: scored - totals.conceded, scored, lot }
}

pub spec fn Rank.plus(self, more: Totals) -> Rank {
  Rank {
    points: @points + more.points,
    difference: @difference + more.scored - more.conceded,
    scored: @scored + more.scored,
    lot: @lot,
  }
}

// Each club draws its lot in turn.
pub spec fn with_lots(totals: [Totals], dice: Dice) -> [Rank] {
  opaque

  claim result.size == totals.size
  claim every club, rank in result { rank == Rank.of(totals[club], dice.after(club).face()) }

  range_list(0, totals.size).map(club => Rank.of(totals[club], dice.after(club).face()))
}

// The same, for ranks that have no lots yet.
pub spec fn after_lots(ranks: [Rank], dice: Dice) -> [Rank] {
  opaque

  claim result.size == ranks.size
  claim every club, rank in result { rank == Rank { ..ranks[club], lot: dice.after(club).face() } }

  range_list(0, ranks.size).map(club => Rank { ..ranks[club], lot: dice.after(club).face() })
}

// If two clubs are level even on lots, the one that was listed first is above the other.
pub spec fn is_above(ranks: [Rank], club: Int, rival: Int) -> Bool {
  if not (0 <= club < ranks.size and 0 <= rival < ranks.size) { return false }

  (own, other) = (ranks[club], ranks[rival])
  if own.points != other.points { return own.points > other.points }
  if own.difference != other.difference { return own.difference > other.difference }
  if own.scored != other.scored { return own.scored > other.scored }
  if own.lot != other.lot { own.lot > other.lot } else { club < rival }
}

// A club's place is the number of clubs above it, so 0 is the top.
pub spec fn place_in(ranks: [Rank], club: Int) -> Int {
  opaque

  claim 0 <= result <= max(ranks.size - 1, 0)

  range_list(0, ranks.size).count(rival => is_above(ranks, rival, club))
}

// How many of the first `rivals` clubs are above this one.
pub spec fn above_among(ranks: [Rank], club: Int, rivals: Int) -> Int {
  claim 0 <= result <= max(rivals, 0)

  if rivals <= 0 { return 0 }
  above_among(ranks, club, rivals - 1) + Int(is_above(ranks, rivals - 1, club))
}

// Both vector tables compare each `later` club with each `earlier` one in turn. This is how many
// rivals a club has met when they get to that pair.
pub spec fn rivals_met(club: Int, later: Int, earlier: Int) -> Int {
  if club > later { return 0 }
  if club == later { earlier } else if club < earlier { later + 1 } else { later }
}

pub proof fn all_rivals_give_the_place(ranks: [Rank], club: Int) {
  claim above_among(ranks, club, ranks.size) == place_in(ranks, club)
}

pub spec fn clubs_at(ranks: [Rank], place: Int) -> Int {
  range_list(0, ranks.size).count(club => place_in(ranks, club) == place)
}

// Each club has its own place, and each place has a club.
pub proof fn places_are_own(ranks: [Rank]) {
  claim every club in 0..ranks.size { 0 <= place_in(ranks, club) < ranks.size }
  claim range_list(0, ranks.size).all_distinct(club => place_in(ranks, club))
  claim every place in 0..ranks.size { clubs_at(ranks, place) == 1 }

  clubs = range_list(0, ranks.size)
  prove every club in 0..ranks.size {
    every rival in 0..club { place_in(ranks, club) != place_in(ranks, rival) }
  } by {
    above_is_higher(ranks, rival, club)
  }

  pigeonhole_in_range(clubs, club => place_in(ranks, club), 0, ranks.size)
}

// A club that's above another has a better place.
pub proof fn above_is_higher(ranks: [Rank], club: Int, rival: Int) {
  claim if is_above(ranks, club, rival) { place_in(ranks, club) < place_in(ranks, rival) }
}

// The clubs with a better place than this one are just those above it, and no other has its place.
pub proof fn higher_is_above(ranks: [Rank], club: Int) {
  require 0 <= club < ranks.size
  claim every rival in 0..ranks.size {
    (place_in(ranks, rival) < place_in(ranks, club)) == is_above(ranks, rival, club)
      and (place_in(ranks, rival) == place_in(ranks, club)) == (rival == club)
  } by {
    above_is_higher(ranks, club, rival)
  }
}

// If every club is listed above all those after it, its position in the list is its place.
pub proof fn sorted_gives_places(ranks: [Rank], order: [Int]) {
  require order.size == ranks.size, every club in order { 0 <= club < ranks.size }
  require every at in 1..order.size { is_above(ranks, order[at - 1], order[at]) }
  claim every at, club in order { place_in(ranks, club) == at }

  places = order.map(club => place_in(ranks, club))
  prove every at in 1..order.size { places[at - 1] < places[at] } by {
    above_is_higher(ranks, order[at - 1], order[at])
  }
}
