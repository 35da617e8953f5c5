import ./helpers { random_league, ruled_league }

test "no walkover or ruling changes the odds of a remaining match" (seed: u32) {
  expect match_odds(ruled_league(seed)) == match_odds(random_league(seed))
}
