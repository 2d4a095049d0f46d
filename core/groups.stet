// Says which groups of the other schema a field belongs under. A group is a field with children.

import ./clues { Clues }
import ./decisions { Decisions }
import ./names
import ./pairing { Pair }
import ./schema { FieldId, Schema }
import ./scores { Grid, Score, full }
import ./sides { Side }

// Names that score this much are the same name, or its synonym or plural. Those that merely agree,
// as "order" and "order_items" do, may mean different things.
const same_name: Score = 850

// The other schema's groups, as the fields of one side see them.
pub type Groups {
  side: Side,
  clues: read Clues,
  other: Spans,
  // For each field, the partner of its nearest confirmed ancestor.
  homes: List<FieldId?>,
  // How well each of this side's groups corresponds to each of the other's, or 0 if it doesn't.
  likeness: Grid,
  // For each of this side's groups, the highest likeness among each other field's ancestors.
  above: Grid,
  // Whether each field corresponds to any of the other side's groups.
  has_counterpart: List<Bool>,
}

pub fn Groups.new(side: Side, clues: Clues, decisions: Decisions) -> Groups {
  own = side.schema(clues)
  other = side.other().schema(clues)
  partners = if side is :source {
    decisions.confirmed.target_of
  } else {
    decisions.confirmed.source_of
  }

  blank = Grid(own.fields.size, other.fields.size)
  var groups = Groups {
    side,
    clues,
    other: Spans(other),
    homes: [],
    likeness: blank,
    above: blank,
    has_counterpart: List.filled(own.fields.size, false),
  }

  held = fields_held(side, clues)

  // For each group, its counterparts, or else those of its nearest ancestor that has any.
  var leads = List.filled(own.fields.size, List<FieldId>())
  for id, field in own.fields {
    groups.homes.push(
      if field.parent is some(parent) { partners[parent] else groups.homes[parent] } else { none }
    )
    if field.children.is_empty() { continue }

    outer = if field.parent is some(parent) { leads[parent] } else { [] }
    var counterparts = List<FieldId>()
    for candidate, node in other.fields {
      if node.parent is some(parent) {
        groups.above.put(
          id,
          candidate,
          max(groups.likeness.at(id, parent), groups.above.at(id, parent)),
        )
      }

      if node.children.is_empty() { continue }
      pair = side.pair(id, candidate)
      likeness = if decisions.confirmed.has(pair) {
        full
      } else if decisions.confirmed.has_room_for(pair) and not decisions.rejected.has(pair) {
        groups.likeness_by_name(id, candidate, outer, held[id])
      } else {
        0
      }

      groups.likeness.put(id, candidate, likeness)
      if likeness > 0 { counterparts.push(candidate) }
    }

    groups.has_counterpart[id] = not counterparts.is_empty()
    leads[id] = if counterparts.is_empty() { outer } else { counterparts }
  }

  groups
}

// `outer` has the counterparts of the group's ancestor, and `held` says how many of the group's
// fields each candidate holds.
fn Groups.likeness_by_name(
  self,
  group: FieldId,
  candidate: FieldId,
  outer: [FieldId],
  held: [Size],
) -> Score {
  name = @name(group, candidate)
  if name < names.agreeing { return 0 }

  // Of two groups whose names are alike but for their signs, the one with the same has the lead.
  likeness = if @clues.has_same_signs(@side.pair(group, candidate)) { name } else { name - 1 }

  // "order" doesn't mean "order_items" if more of its fields are in "purchase".
  if name < same_name {
    for rival, count in held {
      if count > held[candidate] and not @other.covers(rival, candidate) { return 0 }
    }
  }

  if outer.any(lead => @other.covers(lead, candidate)) { return likeness }

  // "shipping.address" doesn't mean "billing.address" if its fields are in "shipping" as well. But
  // "order.customer" does mean a "customer" that's beside "order", and in no rival of it.
  parent = @side.other().schema(@clues).fields[candidate].parent
  is_taken = outer.any(lead => {
    is_beside = parent is not some(shared) or @other.covers(shared, lead)
    held[lead] >= held[candidate] and not (is_beside and name >= same_name)
  })

  if is_taken { 0 } else { likeness }
}

fn Groups.name(self, own: FieldId, other: FieldId) -> Score {
  pair = @side.pair(own, other)
  @clues.names.at(pair.source, pair.target)
}

// For each group on this side and each on the other, counts the plain fields under the first whose
// names agree with one under the second.
fn fields_held(side: Side, clues: Clues) -> List<List<Size>> {
  own = side.schema(clues)
  other = side.other().schema(clues)
  var held = own.fields.map(
    field => List<Size>.filled(if field.children.is_empty() { 0 } else { other.fields.size }, 0)
  )
  for id, field in reverse own.fields {
    parent = field.parent else continue
    counts = if field.children.is_empty() { holders_of(id, side, clues) } else { held[id] }
    for group, count in counts { held[parent][group] += count }
  }

  held
}

// Has a 1 for each group of the other schema that holds a name that agrees with this field's.
fn holders_of(field: FieldId, side: Side, clues: Clues) -> List<Size> {
  other = side.other().schema(clues)
  var holds = List<Size>.filled(other.fields.size, 0)
  for id, node in reverse other.fields {
    parent = node.parent else continue
    pair = side.pair(field, id)
    if holds[id] == 1 or clues.names.at(pair.source, pair.target) >= names.agreeing {
      holds[parent] = 1
    }
  }

  holds
}

// Whether a candidate lies under the group that was confirmed for a field's own.
pub fn Groups.is_home(self, field: FieldId, candidate: FieldId) -> Bool {
  @homes[field] is some(home) and @other.covers(home, candidate)
}

// Returns the twins whose groups suit a field less well than another's do. A
// confirmation counts first, and then the field's own groups do, from the nearest outward.
pub fn Groups.misplaced(self, field: FieldId, twins: [FieldId]) -> List<FieldId> {
  var sieve = Sieve { kept: twins, dropped: [] }
  sieve.keep_highest(twin => if @is_home(field, twin) { 1 } else { 0 })

  // A name such as "billing_city" says for itself which group it means.
  sieve.keep_highest(twin => @name(field, twin))

  own = @side.schema(@clues)
  var next = own.fields[field].parent
  while next is some(group) and sieve.kept.size > 1 {
    sieve.keep_highest(twin => @above.at(group, twin))
    next = own.fields[group].parent
  }

  // Last, a twin that's directly in the counterpart of the field's group beats one further down.
  if own.fields[field].parent is some(group) {
    other = @side.other().schema(@clues)
    sieve.keep_highest(twin => {
      is_direct =
        other.fields[twin].parent is some(parent) and @likeness.at(group, parent) >= same_name
      if is_direct { 1 } else { 0 }
    })
  }

  sieve.dropped
}

// An extra level is a group with no counterpart, inside one that has one. For each of this side's
// groups and each extra level inside its counterpart, raises their pair to the two groups'
// likeness.
pub fn Groups.bridge(self, opposite: Groups, edit bridges: Grid) {
  other = @side.other().schema(@clues)
  for group, has_counterpart in @has_counterpart {
    if not has_counterpart { continue }
    var reach = List<Score>()
    for level, node in other.fields {
      reach.push(@likeness.at(group, level))
      if reach[level] > 0 or opposite.has_counterpart[level] { continue }
      reach[level] = reach[node.parent else continue]
      Pair { source, target } = @side.pair(group, level)
      bridges.put(source, target, max(reach[level], bridges.at(source, target)))
    }
  }
}

type Sieve { kept: List<FieldId>, dropped: List<FieldId> }

fn Sieve.keep_highest(edit self, merit: fn(FieldId) -> Score) {
  highest = @kept.map(merit).max()
  @dropped.append(@kept.filter(twin => merit(twin) != highest))
  @kept.retain(twin => merit(twin) == highest)
}

// The last id in each field's subtree.
type Spans { last: List<FieldId> }

fn Spans.new(schema: Schema) -> Spans {
  var last = List<FieldId>.filled_by(schema.fields.size, id => id)
  for id, field in reverse schema.fields {
    if field.children.last() is some(child) { last[id] = last[child] }
  }

  Spans { last }
}

// Whether a field is this group, or lies under it at any depth.
fn Spans.covers(self, group: FieldId, field: FieldId) -> Bool { group <= field <= @last[group] }
