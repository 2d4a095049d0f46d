test "the footing counts for more than being well placed" {
  expect Rank { footing: :one_at_home, is_well_placed: false }.is_above(Rank { footing: :away })
  expect moved_rank.is_above(home_rank) and home_rank.is_above(lowest_rank)
}

test "of two ranks that differ, just one is above the other" (a: Rank, b: Rank) {
  expect (a == b) == (a.is_above(b) == b.is_above(a))
}
