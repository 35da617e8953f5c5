// Which matches matter most to a club.
import ./simulation { ByOutcome, Counts }

// `fixture` is a position in `League.remaining`.
pub data KeyMatch { fixture: Size, swing: F64 }

// Returns how far a club's chance will move, on average, when a match's outcome is known.
//
// Each outcome counts by how likely it is. The gap between the best and the worst outcome would
// instead favor freak results, whose counts are mostly noise.
pub fn swing(outcomes: ByOutcome, promotions_with: ByOutcome) -> F64 {
  seasons = outcomes.sum()
  promotions = promotions_with.sum()

  // The differences are exact, so a match that changes nothing has a swing of exactly 0.
  var moved = 0.0
  for outcome, happened in outcomes {
    moved += F64(i128(promotions_with[outcome]) * seasons - i128(promotions) * happened).abs()
  }

  moved / F64(seasons) / F64(seasons)
}

// Returns up to `limit` matches that move the club's chance, whoever plays in them. The largest
// swing is first, and equal ones are in the file's order.
pub fn key_matches(counts: Counts, club: Size, limit: Size) -> List<KeyMatch> {
  var found = List<KeyMatch>()
  for fixture, promotions_with in counts.clubs[club].promotions_with {
    moved = swing(counts.outcomes[fixture], promotions_with)
    if moved > 0.0 { found.push(KeyMatch { fixture, swing: moved }) }
  }

  found.sort_by(key => -key.swing)
  found.truncate(limit)
  found
}
