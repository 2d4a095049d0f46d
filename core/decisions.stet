// What's been settled without looking at any score: the kinds that can't be paired, the pairs that
// the user has confirmed or rejected, and the source fields that they've skipped.

import ./pairing { Pair, Pairing }
import ./schema { FieldId, Kind }

pub type Decisions {
  pub readonly source_kinds: List<Kind>,
  pub readonly target_kinds: List<Kind>,
  pub readonly incompatible: List<(Kind, Kind)>,
  pub readonly confirmed: Pairing,
  pub readonly rejected: Set<Pair>,
  pub readonly skipped: Set<FieldId>,
}
  where confirmed.target_of.size == source_kinds.size
    and confirmed.source_of.size == target_kinds.size
  claim every pair: Pair {
    if @confirmed.has(pair) {
      not @rejected.has(pair) and not @kinds_clash(pair) and not @skips(pair)
    }
  }

// Why a decision wasn't taken. `taken` holds the confirmed pair that already has one of the fields.
pub type Refusal =
  | no_such_field
  | incompatible_kinds
  | was_rejected
  | was_confirmed
  | taken(Pair)
  | was_skipped

pub Refusal is Shown {
  fn text(self) -> Text {
    match self {
      :no_such_field => "a field isn't in its schema"
      :incompatible_kinds => "the kinds of these fields were declared incompatible"
      :was_rejected => "this pair has already been rejected"
      :was_confirmed => "this pair has already been confirmed"
      :taken(pair) => "source field {pair.source} is already confirmed as target {pair.target}"
      :was_skipped => "this pair's source field has been skipped"
    }
  }
}

pub fn Decisions.new(
  take source_kinds: List<Kind>,
  take target_kinds: List<Kind>,
  take incompatible: List<(Kind, Kind)>,
) -> Decisions {
  claim result.source_kinds == old source_kinds and result.target_kinds == old target_kinds
  claim result.incompatible == old incompatible
  claim every pair: Pair {
    not result.confirmed.has(pair) and not result.rejected.has(pair)
  }

  claim result.skipped.is_empty()

  confirmed = Pairing(source_kinds.size, target_kinds.size)
  Decisions { source_kinds, target_kinds, incompatible, confirmed, rejected: Set(), skipped: Set() }
}

// Whether a pair's kinds were declared incompatible, in either order.
pub fn Decisions.kinds_clash(self, pair: Pair) -> Bool {
  require pair.source < @source_kinds.size and pair.target < @target_kinds.size

  // Other claims call this, and would all still hold if it refused kinds that nobody declared.
  claim result == any (a, b) in @incompatible {
    a == @source_kinds[pair.source] and b == @target_kinds[pair.target]
      or b == @source_kinds[pair.source] and a == @target_kinds[pair.target]
  }

  source = @source_kinds[pair.source]
  target = @target_kinds[pair.target]
  @incompatible.has((source, target)) or @incompatible.has((target, source))
}

// Whether a pair has a field that's skipped.
pub fn Decisions.skips(self, pair: Pair) -> Bool { @skipped.has(pair.source) }

// Whether the user has rejected a pair, or skipped a field of it.
pub fn Decisions.rules_out(self, pair: Pair) -> Bool { @rejected.has(pair) or @skips(pair) }

// Whether a pair is still undecided, and could be confirmed.
pub fn Decisions.is_open(self, pair: Pair) -> Bool {
  @confirmed.has_room_for(pair) and not @rules_out(pair) and not @kinds_clash(pair)
}

// Returns these decisions with some open pairs ruled out too.
pub fn Decisions.without(self, pairs: Set<Pair>) -> Decisions {
  var fewer = copy self
  for pair in pairs {
    fewer.reject(pair) catch _ { panic("an open pair can be rejected") }
  }

  fewer
}

pub fn Decisions.confirm(edit self, pair: Pair) fails Refusal {
  claim succeeds == ((old self).is_open(pair) or (old @confirmed).has(pair))
  claim every other: Pair {
    @confirmed.has(other) == ((old @confirmed).has(other) or (succeeds and other == pair))
  }

  claim identical(self, Decisions { ..old self, confirmed: @confirmed })
  claim if fails { identical(self, old self) }

  if not @confirmed.covers(pair) { fail :no_such_field }
  if @confirmed.has(pair) { return }
  if @skips(pair) { fail :was_skipped }
  if @rejected.has(pair) { fail :was_rejected }
  if @kinds_clash(pair) { fail :incompatible_kinds }
  if @confirmed.target_of[pair.source] is some(target) { fail :taken(Pair { ..pair, target }) }
  if @confirmed.source_of[pair.target] is some(source) { fail :taken(Pair { ..pair, source }) }
  @confirmed.add(pair)
}

pub fn Decisions.reject(edit self, pair: Pair) fails Refusal {
  claim succeeds == (@confirmed.covers(pair) and not @confirmed.has(pair))
  claim every other: Pair {
    @rejected.has(other) == ((old @rejected).has(other) or (succeeds and other == pair))
  }

  claim identical(self, Decisions { ..old self, rejected: @rejected })
  claim if fails { identical(self, old self) }

  if not @confirmed.covers(pair) { fail :no_such_field }
  if @confirmed.has(pair) { fail :was_confirmed }
  @rejected.add(pair)
}

// Skips all of these source fields, or none if one is confirmed.
pub fn Decisions.skip(edit self, sources: Set<FieldId>) fails Refusal {
  claim fails == any pair: Pair { sources.has(pair.source) and @confirmed.has(pair) }
  claim every id: FieldId {
    @skipped.has(id) == ((old @skipped).has(id) or (succeeds and sources.has(id)))
  }

  claim identical(self, Decisions { ..old self, skipped: @skipped })
  claim if fails { identical(self, old self) }

  for source in sources {
    if @confirmed.target_of[source] is some(target) { fail :taken(Pair { source, target }) }
  }

  @skipped.add_all(sources)
}
