// The rules in NOTES.md, as facts about a run's counts. Nothing here is compiled.
import ./model { Event, Run }
import ./promotion
import ./race { Fate }
import ./ranking
import ./simulation { Counts }
import ./standings

// Rule 3: in all, each club has taken one place in each season, and each place has had one club.
pub proof fn each_club_has_its_own_place(run: Run, counts: Counts) {
  require run.has_counts(counts, run.plan.seasons)

  claim every club in counts.clubs { club.places.sum() == run.plan.seasons }
  claim every place in 0..counts.clubs.size {
    counts.clubs.sum(club => club.places.get(place) else 0) == run.plan.seasons
  }

  prove every number, club in counts.clubs { club.places.sum() == run.plan.seasons } by {
    one_place_a_season(run, number, run.plan.seasons)
  }

  prove every place in 0..counts.clubs.size {
    counts.clubs.sum(club => club.places.get(place) else 0) == run.plan.seasons
  } by {
    one_club_a_season(run, place, run.plan.seasons)
  }
}

// Rule 4: in all, the allowed number of clubs have gone up in each season.
pub proof fn allowed_number_go_up(run: Run, counts: Counts) {
  require run.has_counts(counts, run.plan.seasons),
    run.plan.promoted <= run.season.clubs.count(club => not club.is_barred)

  claim counts.clubs.sum(club => club.promotions) == run.plan.promoted * run.plan.seasons

  promotions_add_up(run, run.plan.seasons)
}

// Rule 4: a barred club has gone up in no season, whatever the outcome of any match.
pub proof fn barred_club_never_goes_up(run: Run, counts: Counts, club: Size) {
  require run.has_counts(counts, run.plan.seasons), club < counts.clubs.size
  require run.season.clubs[club].is_barred

  claim counts.clubs[club].promotions == 0
  claim every at, seasons in counts.clubs[club].promotions_with {
    every outcome in 0..3 { seasons[outcome] == 0 }
  } by {
    barred_so_far(run, club, (at, outcome), run.plan.seasons)
  }

  // The total follows in the same way, with no outcome named.
  barred_so_far(run, club, none, run.plan.seasons)
}

// Rule 5: a club that's told it's out goes up in no season, and one that's up does in all of them.
pub proof fn no_season_goes_against_a_fate(run: Run, counts: Counts, told: [Fate], club: Size) {
  require run.has_counts(counts, run.plan.seasons), club < counts.clubs.size
  require race.are_sure(told, run.season, run.plan.promoted)

  claim if told[club] is :out { counts.clubs[club].promotions == 0 }
  claim if told[club] is :up { counts.clubs[club].promotions == run.plan.seasons }

  fate_holds_so_far(run, told, club, run.plan.seasons)
}

proof fn one_place_a_season(run: Run, club: Int, seasons: Int) {
  require 0 <= club < run.season.clubs.size, seasons >= 0
  claim range_list(0, run.season.clubs.size)
      .sum(place => run.times(Event { placed: (club, place) }, 0, seasons))
    == seasons

  places = range_list(0, run.season.clubs.size)
  if seasons > 0 {
    one_place_a_season(run, club, seasons - 1)
    add_a_season(run, places, place => Event { placed: (club, place) }, seasons)
    own = run.place(seasons - 1, club)
    count_differs_at(
      places,
      own,
      place => run.happens(Event { placed: (club, place) }, seasons - 1),
      _ => false,
    )
  }
}

proof fn one_club_a_season(run: Run, place: Int, seasons: Int) {
  require 0 <= place < run.season.clubs.size, seasons >= 0
  claim range_list(0, run.season.clubs.size)
      .sum(club => run.times(Event { placed: (club, place) }, 0, seasons))
    == seasons

  clubs = range_list(0, run.season.clubs.size)
  if seasons > 0 {
    one_club_a_season(run, place, seasons - 1)
    add_a_season(run, clubs, club => Event { placed: (club, place) }, seasons)
    ranks = run.ranks(seasons - 1)
    prove ranking.clubs_at(ranks, place) == 1 by { ranking.places_are_own(ranks) }
    prove clubs.count(club => run.happens(Event { placed: (club, place) }, seasons - 1)) == 1
  }
}

proof fn promotions_add_up(run: Run, seasons: Int) {
  require run.plan.promoted <= run.season.clubs.count(club => not club.is_barred), seasons >= 0
  claim range_list(0, run.season.clubs.size)
      .sum(club => run.times(Event { went_up: club }, 0, seasons))
    == run.plan.promoted * seasons

  clubs = range_list(0, run.season.clubs.size)
  if seasons > 0 {
    promotions_add_up(run, seasons - 1)
    add_a_season(run, clubs, club => Event { went_up: club }, seasons)
    promotion.allowed_number_go_up(run.ranks(seasons - 1), run.season.clubs, run.plan.promoted)
    prove clubs.count(club => run.happens(Event { went_up: club }, seasons - 1))
      == run.plan.promoted
  }
}

proof fn add_a_season(run: Run, items: [Int], event: fn(Int) -> Event, seasons: Int) {
  require seasons > 0
  claim items.sum(item => run.times(event(item), 0, seasons))
    == items.sum(item => run.times(event(item), 0, seasons - 1))
      + items.count(item => run.happens(event(item), seasons - 1))

  if items.size > 0 { add_a_season(run, items[..items.size - 1], event, seasons) }
}

proof fn barred_so_far(run: Run, club: Size, ended: (Int, Int)?, seasons: Int) {
  require club < run.season.clubs.size, run.season.clubs[club].is_barred
  claim run.times(Event { went_up: club, ended }, 0, seasons) == 0

  if seasons > 0 { barred_so_far(run, club, ended, seasons - 1) }
}

proof fn fate_holds_so_far(run: Run, told: [Fate], club: Size, seasons: Int) {
  require race.are_sure(told, run.season, run.plan.promoted), club < told.size, seasons >= 0
  claim if told[club] is :out { run.times(Event { went_up: club }, 0, seasons) == 0 }
  claim if told[club] is :up { run.times(Event { went_up: club }, 0, seasons) == seasons }

  if seasons > 0 {
    fate_holds_so_far(run, told, club, seasons - 1)
    dice = run.dice(seasons - 1)
    ending = standings.ending_with(run.season, model.drawn(run.season.remaining, run.odds, dice))
    unfold model.final_ranks(run.season, run.odds, dice)
    if not run.season.clubs[club].is_barred {
      lots = dice.after(2 * run.season.remaining.size)
      promotion.lots_only_settle_ties(ending, run.season.clubs, lots, club)
    }
  }
}
