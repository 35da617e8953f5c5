// Why only a rival's matches can move a club, for the claims on `few results`.
part of forecast

// A side in a remaining match has a match left, so no tie-break against it is settled yet.
proof fn rivals_go_by_points(season: League, field: [Contender], results: [Size], club: Size) {
  require race.is_field_of(field, season), are_result_counts(results, season), club < field.size
  claim meets_a_guess(field[club], field, results, season.remaining)
    == has_rival_in_a_guess(season, club)

  prove every game in season.remaining {
    field[game.home].matches_left > 0 and field[game.away].matches_left > 0
  }
}

proof fn only_rivals_matter(season: League, field: [Contender], results: [Size], club: Size) {
  require race.is_field_of(field, season), are_result_counts(results, season), club < field.size
  require not meets_a_guess(field[club], field, results, season.remaining)
  claim needs_no_guess(season, club)

  prove every rest: List<Result>, other: List<Result>, lots: Dice {
    if differ_only_in_guesses(season, rest, other) {
      places_with(season, rest, lots, club) == places_with(season, other, lots, club)
    }
  } by {
    race.ends_in_reach(field, season, rest)
    race.ends_in_reach(field, season, other)
    (ending, other_ending) = (ending_with(season, rest), ending_with(season, other))
    prove every rival in 0..field.size {
      if field[club].is_rival_of(field[rival]) { ending[rival] == other_ending[rival] }
    } by {
      standings.only_own_results_count(rest, other, rival)
    }

    (ranks, other_ranks) = (ranking.with_lots(ending, lots), ranking.with_lots(other_ending, lots))
    prove ending[club] == other_ending[club]
    prove every rival in 0..field.size {
      ranking.is_above(ranks, rival, club) == ranking.is_above(other_ranks, rival, club)
    }

    unfold ranking.place_in(ranks, club)
    unfold ranking.place_in(other_ranks, club)
    unfold promotion.place_in_line(ranks, season.clubs, club)
    unfold promotion.place_in_line(other_ranks, season.clubs, club)
  }
}
