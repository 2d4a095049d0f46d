const best_hint: Score = names.agreeing - 1

test "a higher rank outweighs the signs and any hint" (high: Rank, low: Rank) {
  if high.is_above(low) { expect weigh(high, false, 0) > weigh(low, true, best_hint) }
}

test "the same signs outweigh any hint, which still counts" (rank: Rank) {
  expect weigh(rank, true, 0) > weigh(rank, false, best_hint)
  expect weigh(rank, false, best_hint) > weigh(rank, false, 0)
}
