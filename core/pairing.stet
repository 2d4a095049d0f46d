// Pairs of fields, and a set of them in which no field appears twice.

import ./schema { FieldId }

pub data Pair { source: FieldId, target: FieldId }

// Whether another pair has one of this one's fields.
pub spec fn Pair.overlaps(self, other: Pair) -> Bool {
  other != self and (other.source == @source or other.target == @target)
}

pub type Pairing { pub readonly target_of: List<FieldId?>, pub readonly source_of: List<FieldId?> }
  claim every source, partner in @target_of {
    if partner is some(target) { target < @source_of.size and @source_of[target] == source }
  }

  claim every target, partner in @source_of {
    if partner is some(source) { source < @target_of.size and @target_of[source] == target }
  }

pub fn Pairing.new(source_count: Size, target_count: Size) -> Pairing {
  claim result.target_of.size == source_count and result.source_of.size == target_count
  claim every partner in result.target_of { partner is none }

  Pairing { target_of: List.filled(source_count, none), source_of: List.filled(target_count, none) }
}

// Whether both of a pair's fields exist.
pub fn Pairing.covers(self, pair: Pair) -> Bool {
  pair.source < @target_of.size and pair.target < @source_of.size
}

pub fn Pairing.has(self, pair: Pair) -> Bool {
  @covers(pair) and @target_of[pair.source] == pair.target
}

// Whether both of a pair's fields exist, and neither has a partner.
pub fn Pairing.has_room_for(self, pair: Pair) -> Bool {
  @covers(pair) and @target_of[pair.source] is none and @source_of[pair.target] is none
}

pub fn Pairing.add(edit self, pair: Pair) {
  require @covers(pair)
  proved require @has_room_for(pair)
  claim @target_of.size == old @target_of.size and @source_of.size == old @source_of.size
  claim every source, partner in @target_of {
    partner == if source == pair.source { some(pair.target) } else { (old @target_of)[source] }
  }

  claim every target, partner in @source_of {
    partner == if target == pair.target { some(pair.source) } else { (old @source_of)[target] }
  }

  @target_of[pair.source] = pair.target
  @source_of[pair.target] = pair.source
}
