// Why going down the sorted table, and discounting the barred clubs above each one, promote the
// same clubs, and exactly the allowed number.
part of promotion

// How many clubs that may go up are in the top `places`.
pub spec fn eligible_in_top(ranks: [Rank], clubs: [Club], places: Int) -> Int {
  opaque

  claim if places <= 0 { result == 0 }

  range_list(0, ranks.size).count(club => may_go_up(clubs, club) and place_in(ranks, club) < places)
}

pub proof fn line_follows_the_table(ranks: [Rank], clubs: [Club], club: Int) {
  require 0 <= club < ranks.size

  spec place = place_in(ranks, club)
  spec above = eligible_in_top(ranks, clubs, place)
  claim place_in_line(ranks, clubs, club) == above
  claim eligible_in_top(ranks, clubs, place + 1) == above + Int(may_go_up(clubs, club))

  ranking.higher_is_above(ranks, club)
  count_differs_at(
    range_list(0, ranks.size),
    club,
    other => may_go_up(clubs, other) and place_in(ranks, other) < place + 1,
    other => may_go_up(clubs, other) and place_in(ranks, other) < place,
  )
}

// In any table, exactly the allowed number of clubs go up.
pub proof fn allowed_number_go_up(ranks: [Rank], clubs: [Club], promoted: Int) {
  require ranks.size == clubs.size, 0 <= promoted <= clubs.count(club => not club.is_barred)
  claim range_list(0, ranks.size).count(club => goes_up(ranks, clubs, promoted, club)) == promoted

  places_fill_from_the_top(ranks, clubs, promoted, ranks.size)
  prove range_list(0, ranks.size).count(club => may_go_up(clubs, club))
    == clubs.count(club => not club.is_barred)
}

proof fn places_fill_from_the_top(ranks: [Rank], clubs: [Club], promoted: Int, places: Int) {
  require promoted >= 0, 0 <= places <= ranks.size
  claim range_list(0, ranks.size)
      .count(club => goes_up(ranks, clubs, promoted, club) and place_in(ranks, club) < places)
    == min(eligible_in_top(ranks, clubs, places), promoted)

  numbers = range_list(0, ranks.size)
  if places > 0 {
    places_fill_from_the_top(ranks, clubs, promoted, places - 1)
    prove ranking.clubs_at(ranks, places - 1) == 1 by { ranking.places_are_own(ranks) }
    last = numbers.find_where(club => place_in(ranks, club) == places - 1) else 0
    line_follows_the_table(ranks, clubs, last)
    count_differs_at(
      numbers,
      last,
      club => goes_up(ranks, clubs, promoted, club) and place_in(ranks, club) < places,
      club => goes_up(ranks, clubs, promoted, club) and place_in(ranks, club) < places - 1,
    )
  }
}

// Whatever the lots, a club is below all that are ahead of it, and above all that it's ahead of.
pub proof fn lots_only_settle_ties(totals: [Totals], clubs: [Club], dice: Dice, club: Int) {
  require totals.size == clubs.size, may_go_up(clubs, club)

  spec ranks = ranking.with_lots(totals, dice)
  claim best_in_line(totals, clubs, club) <= place_in_line(ranks, clubs, club)
  claim place_in_line(ranks, clubs, club) <= worst_in_line(totals, clubs, club)

  unfold place_in_line(ranks, clubs, club)
}

// A club's place, if the first `count` of the barred clubs are left out of the table.
pub spec fn Quota.place_without(self, count: Int, ranks: [Rank], club: Int) -> Int {
  require count <= @barred.size

  if count <= 0 { return place_in(ranks, club) }
  @place_without(count - 1, ranks, club)
    - Int(place_in(ranks, @barred[count - 1]) < place_in(ranks, club))
}

// Leaving out all the barred clubs gives a club's place in line, and no step on the way wraps.
pub proof fn leaving_out_the_barred(quota: Quota, ranks: [Rank], clubs: [Club], club: Int) {
  require quota.is_for(clubs, quota.promoted), ranks.size == clubs.size, 0 <= club < clubs.size
  claim quota.place_without(quota.barred.size, ranks, club) == place_in_line(ranks, clubs, club)
  claim every count in 0..=quota.barred.size { quota.place_without(count, ranks, club) >= 0 }

  each_barred_club_counts_once(quota, quota.barred.size, ranks, club)
}

proof fn each_barred_club_counts_once(quota: Quota, count: Int, ranks: [Rank], club: Int) {
  require 0 <= count <= quota.barred.size, 0 <= club < ranks.size
  require every barred in quota.barred { barred < ranks.size }

  spec place = quota.place_without(count, ranks, club)
  claim place
    == place_in(ranks, club) - quota.barred[..count].count(other => is_above(ranks, other, club))
  claim every fewer in 0..=count { quota.place_without(fewer, ranks, club) >= place }

  if count > 0 {
    each_barred_club_counts_once(quota, count - 1, ranks, club)
    ranking.higher_is_above(ranks, club)
  }
}
