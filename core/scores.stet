// Scores, and tables of them. They're whole numbers so that no answer depends on the order in which
// they were added up.

pub const full = 1000

// How alike two things are, in thousandths.
pub type Score = Int where 0 <= it <= full

// Returns `share` thousandths of a score.
pub fn scaled(score: Score, share: Score) -> Score { score * share / full }

// The highest of some scores, where that is, and the next highest.
pub data Best { score: Score = 0, at: Size = 0, second: Score = 0 }

pub fn Best.offer(edit self, score: Score, at: Size) {
  if score > @score {
    self = Best { score, at, second: @score }
  } else if score > @second {
    @second = score
  }
}

// There's a cell for every pair of fields, so they're kept small.
type Cell = u16 where it <= full

pub type Grid { pub readonly rows: Size, pub readonly columns: Size, cells: List<Cell> }
  where cells.size == rows * columns

pub fn Grid.new(rows: Size, columns: Size) -> Grid {
  claim result.rows == rows and result.columns == columns

  Grid { rows, columns, cells: List<Cell>.filled(rows * columns, 0) }
}

pub inline fn Grid.filled_by(rows: Size, columns: Size, score: fn(Size, Size) -> Score) -> Grid {
  var grid = Grid(rows, columns)
  for row in 0..rows {
    for column in 0..columns { grid.put(row, column, score(row, column)) }
  }

  grid
}

pub fn Grid.at(self, row: Size, column: Size) -> Score {
  require row < @rows and column < @columns
  claim never panics
  claim result == @cell(row, column)

  @cells[row * @columns + column]
}

pub fn Grid.put(edit self, row: Size, column: Size, score: Score) {
  require row < @rows and column < @columns
  claim @cell(row, column) == score
  claim every other_row: Size {
    every other_column: Size {
      (other_row, other_column) == (row, column)
        or @cell(other_row, other_column) == (old self).cell(other_row, other_column)
    }
  }

  claim @total() == (old self).total() - (old self).cell(row, column) + score

  @cells[row * @columns + column] = u16(score)
}

// The claims are written in these terms.

// A cell's score, or 0 if there's no such cell.
pub spec fn Grid.cell(self, row: Size, column: Size) -> Int {
  opaque

  claim 0 <= result <= full

  if row < @rows and column < @columns { @cells[row * @columns + column] } else { 0 }
}

pub spec fn Grid.total(self) -> Int {
  opaque

  claim 0 <= result <= full * @rows * @columns

  @cells.sum()
}

// Whether this is another grid with some of its scores lowered, or none of them.
pub spec fn Grid.lowers(self, other: Grid) -> Bool {
  @rows == other.rows
    and @columns == other.columns
    and (self == other or @total() < other.total())
    and every row: Size {
      every column: Size { @cell(row, column) <= other.cell(row, column) }
    }
}
