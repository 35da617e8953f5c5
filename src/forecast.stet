// What one run found out about a league. The report and the message are both made from this.
part evidence, proofs/evidence

import ./dice { Dice }
import ./league { Fixture, League, Result }
import ./promotion
import ./race { Contender, Fate }
import ./ranking
import ./simulation { ByOutcome, Counts, Plan }
import ./standings { Standing, ending_with }
import ./strength

// The lists have an entry for each club: its standing in the table today, its fate, how many
// results it has, and whether its figures get `few results`.
pub type Forecast {
  pub readonly season: League,
  pub readonly plan: Plan,
  pub readonly counts: Counts,
  pub readonly current: List<Standing>,
  pub readonly fates: List<Fate>,
  pub readonly results: List<Size>,
  pub readonly rests_on_few_results: List<Bool>,
}
  claim race.are_sure(@fates, @season, @plan.promoted)
  claim are_few_results_flags(@rests_on_few_results, @season)
  claim @current.size == @season.clubs.size
  claim every club, standing in @current {
    standing.totals() == standings.totals_now(@season, club)
  }
  claim are_result_counts(@results, @season)

pub fn Forecast.new(season: League, plan: Plan, take counts: Counts) -> Forecast {
  Forecast {
    season,
    plan,
    counts,
    current: standings.table_after(season, season.played),
    results: result_counts(season),
    fates: race.fates(season, plan.promoted),
    rests_on_few_results: resting_on_few_results(season),
  }
}
