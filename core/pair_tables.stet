// Tables that have something other than a score for every pair of fields.

import ./pairing { Pair }
import ./scores { Grid }

// There's a row for each source field, and a column for each target field.
pub type PairTable<T: Plain> { pub readonly rows: Size, pub readonly columns: Size, cells: List<T> }
  where cells.size == rows * columns

pub fn PairTable.new(rows: Size, columns: Size, blank: T) -> PairTable<T> {
  claim result.rows == rows and result.columns == columns

  PairTable { rows, columns, cells: List.filled(rows * columns, blank) }
}

pub fn PairTable.is_as_large_as(self, grid: Grid) -> Bool {
  @rows == grid.rows and @columns == grid.columns
}

pub fn PairTable.at(self, pair: Pair) -> T {
  require pair.source < @rows and pair.target < @columns
  claim never panics
  claim identical(some(result), @cell(pair))

  @cells[pair.source * @columns + pair.target]
}

pub fn PairTable.put(edit self, pair: Pair, value: T) {
  require pair.source < @rows and pair.target < @columns

  @cells[pair.source * @columns + pair.target] = value
}

// Replaces each pair's value.
pub inline fn PairTable.update(edit self, next: fn(Pair, T) -> T) {
  for source in 0..@rows {
    for target in 0..@columns {
      pair = Pair { source, target }
      @put(pair, next(pair, @at(pair)))
    }
  }
}

// For claims, a pair's value, or none if there's no such pair.
pub spec fn PairTable.cell(self, pair: Pair) -> T? {
  opaque

  if pair.source >= @rows or pair.target >= @columns { return none }
  @cells[pair.source * @columns + pair.target]
}
