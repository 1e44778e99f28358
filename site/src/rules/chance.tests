// A helper for the tests of how often things happen.

// Pearson's chi-squared test of whether the numbers below `kinds` come equally often. It allows
// six standard deviations, since it's run on hundreds of samples.
pub fn is_evenly_spread(outcomes: [Int], kinds: Size) -> Bool {
  var counts = List.filled(kinds, 0)
  for outcome in outcomes { counts[outcome] += 1 }
  chi_squared = kinds * counts.sum(count => count * count) / outcomes.size - outcomes.size
  F64(chi_squared) <= F64(kinds - 1) + 6.0 * F64(2 * (kinds - 1)).sqrt()
}
