// Says where a field's candidates lie, given the groups that correspond to the field's own.

import ./clues { Clues }
import ./counterparts { Counterparts, same_name }
import ./decisions { Decisions }
import ./pairing { Pair }
import ./preferences { Preference }
import ./schema { FieldId }
import ./scores { Grid, Score }
import ./sides { Side }
import ./spans { Spans }

// The other schema's groups, as the fields of one side see them.
pub type Groups {
  side: Side,
  clues: read Clues,
  spans: Spans,
  pub readonly counterparts: Counterparts,
  // For each field, the partner of its nearest confirmed ancestor.
  homes: List<FieldId?>,
  // For each of this side's groups, its highest likeness to an ancestor of each of the other's
  // fields.
  above: Grid,
  pub readonly preferences: List<Preference>,
}

pub fn Groups.new(side: Side, clues: Clues, decisions: Decisions, overruled: Set<Pair>) -> Groups {
  own = side.schema(clues)
  other = side.other().schema(clues)
  partners = side.partners(decisions.confirmed)
  var homes = List<FieldId?>.filled(own.fields.size, none)
  for id, field in own.fields {
    if field.parent is some(parent) { homes[id] = partners[parent] else homes[parent] }
  }

  var found = Counterparts(side, clues, decisions, overruled)
  var above = Grid(own.fields.size, other.fields.size)
  var preferred = List<Preference>()
  for field in 0..own.fields.size {
    // A field comes after its groups, so their rows are finished.
    for preference in preferences.of_field(side, field, clues, decisions, above) {
      found.follow(preference)
      preferred.push(preference)
    }

    if not found.has_any[field] { continue }
    for id, node in other.fields {
      parent = node.parent else continue
      above.put(field, id, max(found.likeness.at(field, parent), above.at(field, parent)))
    }
  }

  Groups {
    side,
    clues,
    spans: Spans(other),
    counterparts: found,
    homes,
    above,
    preferences: preferred,
  }
}

// Whether a candidate lies under the group that was confirmed for a field's own.
pub fn Groups.is_home(self, field: FieldId, candidate: FieldId) -> Bool {
  @homes[field] is some(home) and @spans.covers(home, candidate)
}

// Returns the twins whose groups suit a field less well than another's do. A confirmation counts
// first, and then the field's own groups do, from the nearest outward.
pub fn Groups.misplaced(self, field: FieldId, twins: [FieldId]) -> List<FieldId> {
  var sieve = Sieve { kept: twins, dropped: [] }
  sieve.keep_highest(twin => if @is_home(field, twin) { 1 } else { 0 })

  // A name such as "billing_city" says for itself which group it means.
  sieve.keep_highest(twin => @side.name_likeness(@clues, field, twin))

  own = @side.schema(@clues)
  var next = own.fields[field].parent
  while next is some(group) and sieve.kept.size > 1 {
    sieve.keep_highest(twin => @above.at(group, twin))
    next = own.fields[group].parent
  }

  // Last, a twin that's directly in the counterpart of the field's group beats one further down.
  if own.fields[field].parent is some(group) {
    other = @side.other().schema(@clues)
    sieve.keep_highest(twin => {
      is_direct = other.fields[twin].parent is some(parent)
        and @counterparts.likeness.at(group, parent) >= same_name
      if is_direct { 1 } else { 0 }
    })
  }

  sieve.dropped
}

// An extra level is a group with no counterpart, inside one that has one. Returns how well each of
// this side's groups corresponds to the group around each of the other's extra levels.
pub fn Groups.bridges(self, opposite: Groups) -> Grid {
  Counterparts { likeness, has_any, .. } = @counterparts
  other = @side.other().schema(@clues)
  var bridges = Grid(likeness.rows, likeness.columns)
  for group, field in @side.schema(@clues).fields {
    if field.children.is_empty() { continue }
    for level, node in other.fields {
      around = node.parent else continue
      if opposite.counterparts.has_any[level] or likeness.at(group, level) > 0 { continue }
      if has_any[group] {
        bridges.put(group, level, max(likeness.at(group, around), bridges.at(group, around)))
      } else if field.parent is some(parent) {
        // Two extra levels may be unrelated groups, so they get half as much.
        bridges.put(group, level, bridges.at(parent, level) / if has_any[parent] { 2 } else { 1 })
      }
    }
  }

  bridges
}

type Sieve { kept: List<FieldId>, dropped: List<FieldId> }

fn Sieve.keep_highest(edit self, merit: fn(FieldId) -> Score) {
  highest = @kept.map(merit).max()
  @dropped.append(@kept.filter(twin => merit(twin) != highest))
  @kept.retain(twin => merit(twin) == highest)
}
