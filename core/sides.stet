// Lets a rule be written once, for a field of either schema and its candidates in the other.

import ./clues { Clues }
import ./kinship { NameId }
import ./nesting { Nesting }
import ./pairing { Pair, Pairing }
import ./readings { Name, Reading }
import ./repeats { Repeats }
import ./schema { FieldId, Schema }
import ./scores { Score }
import ./spelling { Variants }

pub type Side = source | target

pub fn Side.other(self) -> Side {
  if self is :source { :target } else { :source }
}

pub fn Side.schema(self, clues: Clues) -> read Schema {
  if self is :source { clues.source } else { clues.target }
}

pub fn Side.names(self, reading: Reading) -> [Name] {
  if self is :source { reading.source.names } else { reading.target.names }
}

pub fn Side.repeats(self, clues: Clues) -> [Repeats] {
  if self is :source { clues.source_repeats } else { clues.target_repeats }
}

pub fn Side.variants(self, clues: Clues) -> [List<Variants>] {
  if self is :source { clues.source_variants } else { clues.target_variants }
}

pub fn Side.nestings(self, clues: Clues) -> [Nesting] {
  if self is :source { clues.source_nestings } else { clues.target_nestings }
}

pub fn Side.signed_names(self, clues: Clues) -> [NameId?] {
  if self is :source { clues.kinship.source_names } else { clues.kinship.target_names }
}

// The pair of a field on this side and one on the other.
pub fn Side.pair(self, own: FieldId, other: FieldId) -> Pair {
  if self is :source {
    Pair { source: own, target: other }
  } else {
    Pair { source: other, target: own }
  }
}

// The field of a pair that's on this side.
pub fn Side.field(self, pair: Pair) -> FieldId {
  if self is :source { pair.source } else { pair.target }
}

// The partner of each field on this side.
pub fn Side.partners(self, pairing: Pairing) -> [FieldId?] {
  if self is :source { pairing.target_of } else { pairing.source_of }
}

// How alike the names of a field on this side and one on the other are.
pub fn Side.name_likeness(self, clues: Clues, own: FieldId, other: FieldId) -> Score {
  pair = @pair(own, other)
  clues.names.at(pair.source, pair.target)
}

// A field of either schema.
pub data End { side: Side, field: FieldId }

pub fn End.new(side: Side, pair: Pair) -> End { End { side, field: side.field(pair) } }

pub fn ends(pair: Pair) -> [End; 2] { [End(:source, pair), End(:target, pair)] }

pub fn End.source(field: FieldId) -> End { End { side: :source, field } }

pub fn End.target(field: FieldId) -> End { End { side: :target, field } }

pub spec fn End.is_in(self, pair: Pair) -> Bool {
  match @side {
    :source => pair.source == @field
    :target => pair.target == @field
  }
}
