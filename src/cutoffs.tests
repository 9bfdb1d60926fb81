import ./ranges { Tally }

// Each of `tried` is a cutoff, and its pool's merit. Returns the cutoff that's chosen.
fn chosen(tried: [(F64, F64)]) -> F64 {
  scored = tried.map(((cutoff_used, merit)) => {
    pool_score = PoolScore { intervals: Tally {}, calibration: merit, information: 1.0 }
    ScoredCutoff { cutoff_used, cutoff_met: true, pool_score }
  })

  best_cutoff(scored).cutoff_used
}

test "the greatest merit wins, and a tie goes to the higher cutoff" {
  merit = each(0.5, 1e-200)
  expect chosen([(0.2, merit), (0.3, merit), (0.1, merit)]) == 0.3
  expect chosen([(0.3, merit), (0.1, merit * (1.0 + 0.9e-9))]) == 0.3
  expect chosen([(0.3, merit), (0.1, merit * (1.0 + 1.1e-9))]) == 0.1
}

test "a tie is with the greatest merit, so small differences don't add up" {
  tried = [(0.1, 0.5), (0.2, 0.5 - 0.3e-9), (0.3, 0.5 - 0.6e-9)]
  expect chosen(tried) == 0.2 and chosen(tried.reversed()) == 0.2
}
