// Sets of pairs that may have most of the pairs there are, or that an inner loop asks about.

import ./clues { Clues }
import ./pairing { Pair }
import ./scores { Grid }

// There's a row for each source field, and a column for each target field.
pub type PairSet { pub readonly rows: Size, pub readonly columns: Size, members: List<Bool> }
  where members.size == rows * columns

pub fn PairSet.new(rows: Size, columns: Size) -> PairSet {
  claim result.rows == rows and result.columns == columns

  PairSet { rows, columns, members: List.filled(rows * columns, false) }
}

// Returns these pairs of groups, and the pairs of the fields under them.
pub fn PairSet.within(groups: [Pair], clues: Clues) -> PairSet {
  claim result.is_as_large_as(clues.names)

  var within = PairSet(clues.names.rows, clues.names.columns)
  if not within.add_all(groups) { return within }
  for source, a in clues.source.fields {
    for target, b in clues.target.fields {
      is_within = a.parent is some(x) and within.has(Pair { source: x, target })
        or b.parent is some(y) and within.has(Pair { source, target: y })
      if is_within { within.add(Pair { source, target }) }
    }
  }

  within
}

pub fn PairSet.is_as_large_as(self, grid: Grid) -> Bool {
  @rows == grid.rows and @columns == grid.columns
}

pub fn PairSet.has(self, pair: Pair) -> Bool {
  require pair.source < @rows and pair.target < @columns
  claim never panics
  claim result == @includes(pair)

  @members[pair.source * @columns + pair.target]
}

pub fn PairSet.add(edit self, pair: Pair) {
  require pair.source < @rows and pair.target < @columns
  claim @missing() == (old self).missing() - if (old self).includes(pair) { 0 } else { 1 }

  @members[pair.source * @columns + pair.target] = true
}

// Returns whether any of the pairs is new.
pub fn PairSet.add_all(edit self, pairs: [Pair]) -> Bool {
  claim @rows == old @rows and @columns == old @columns
  claim if result { @missing() < (old self).missing() } else { @missing() == (old self).missing() }

  var is_any_new = false
  for pair in pairs {
    if @has(pair) { continue }
    @add(pair)
    is_any_new = true
  }

  is_any_new
}

// The claims are written in these terms.

// The same as `has`, with an answer for any pair.
pub spec fn PairSet.includes(self, pair: Pair) -> Bool {
  opaque

  pair.source < @rows and pair.target < @columns and @members[pair.source * @columns + pair.target]
}

// How many more pairs the set could have.
pub spec fn PairSet.missing(self) -> Int {
  opaque

  claim result >= 0

  @members.count(is_member => not is_member)
}
