// How well a pair lies by the rules for groups, before and apart from any score.

// How many of a pair's two fields stay in their homes, from the worst to the best. The pairs of a
// move come above all those.
pub type Footing = away | one_at_home | both_at_home | moved

// The footing counts first. A pair isn't well placed if one of its fields has a twin whose groups
// suit it better. It has one rank, whichever of its fields is asked, so pairs can't outrank each
// other in a circle.
pub data Rank { footing: Footing, is_well_placed: Bool = true }

pub const lowest_rank = Rank { footing: :away, is_well_placed: false }
pub const home_rank = Rank { footing: :both_at_home }
pub const moved_rank = Rank { footing: :moved }

pub const rank_count = moved_rank.position() + 1

pub table footing_of(source_is_home: Bool, target_is_home: Bool) -> Footing {
  true  | true  => :both_at_home
  false | false => :away
  _     | _     => :one_at_home
}

// How many ranks are below this one.
pub fn Rank.position(self) -> Size {
  2 * Int(@footing) + if @is_well_placed { 1 } else { 0 }
}

pub fn Rank.is_above(self, other: Rank) -> Bool { @position() > other.position() }

pub fn Rank.is_at_least(self, other: Rank) -> Bool { @position() >= other.position() }

pub fn Rank.has_better_footing_than(self, other: Rank) -> Bool {
  Int(@footing) > Int(other.footing)
}

// Whether both fields stay in their homes, or are a pair of a move.
pub fn Rank.is_at_home(self) -> Bool { @footing is :both_at_home | :moved }

pub fn Rank.next_below(self) -> Rank? {
  claim (result is none) == (self == lowest_rank)
  claim if result is some(next) { next.position() == @position() - 1 }

  if @is_well_placed { return Rank { ..self, is_well_placed: false } }
  Rank { footing: try Footing.all.get(Int(@footing) - 1) }
}
