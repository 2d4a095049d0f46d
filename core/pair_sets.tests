fn pairs_of(picks: [(u8, u8)]) -> List<Pair> {
  picks.map(((source, target)) => Pair { source: source % 3, target: target % 4 })
}

test "it has what a plain set has, and says when it has grown" (batches: List<List<(u8, u8)>>) {
  var set = PairSet(3, 4), plain = Set<Pair>()
  for batch in batches {
    pairs = pairs_of(batch)
    expect set.add_all(pairs) == pairs.any(pair => not plain.has(pair))
    plain.extend(pairs)
  }

  for source in 0..3 {
    for target in 0..4 {
      expect set.has(Pair { source, target }) == plain.has(Pair { source, target })
    }
  }
}
