// Finds the names that spell out a group of the other schema, as "customer_id" does "customer".

import ./clues { Clues }
import ./decisions { Decisions }
import ./names
import ./outlines
import ./readings { Name, Reading }
import ./schema { FieldId, Schema }
import ./scores { full }
import ./sides { Side }

// A field, and the nearest group that its name spells out. That's none for a bare name.
pub data Variant { field: FieldId, group: FieldId? }

// Fields that are alike but for where they lie, and the groups that they spell out.
pub type Variants = List<Variant>

// For each group on one side, returns the other side's variants that spell out it or its ancestors.
pub fn variants(
  side: Side,
  own: Schema,
  other: Schema,
  readings: [Reading],
) -> List<List<Variants>> {
  found = readings.map(reading => variants_in(reading, side, own, other))
  List.filled_by(own.fields.size, group => Set.of(found.flat_map(sets => sets[group])).keys())
}

// What's left of a name without the groups that it spells out, and the nearest of those.
type Stem { rest: Name, group: FieldId }

fn variants_in(reading: Reading, side: Side, own: Schema, other: Schema) -> List<List<Variants>> {
  claim result.size == own.fields.size

  others = side.other().names(reading)
  labels = side.names(reading)
  contents = outlines.contents(other)
  bare = List<FieldId>
    .filled_by(others.size, id => id)
    .group_by(id => { (contents[id], others[id].letters) })

  var stems = List.filled(own.fields.size, Map<FieldId, Stem>())
  var found = List.filled(own.fields.size, List<Variants>())
  for group, node in own.fields {
    if node.children.is_empty() { continue }
    if node.parent is some(parent) { stems[group] = stems[parent] }
    label = labels[group]
    for field, name in others {
      // A name may spell out several groups, as "order_customer_id" does.
      further = if stems[group].get(field) is some(stem) { stem.rest.without(label) } else { none }
      rest = further else name.without(label) else continue
      stems[group][field] = Stem { rest, group }
    }

    var sets = Map<(List<Size>, Text), Variants>()
    for field, stem in stems[group] {
      key = (copy contents[field], copy stem.rest.letters)
      sets.get_or_insert(key, []).push(Variant { field, group: stem.group })
    }

    for key, set in sets {
      plain = (bare.get(key) else []).map(field => Variant { field, group: none })
      if plain.size + set.size > 1 { found[group].push(plain + set) }
    }
  }

  found
}

// Returns the variants that are forms of a field's name, and that it could be paired with.
pub fn candidates(
  set: [Variant],
  side: Side,
  field: FieldId,
  clues: Clues,
  decisions: Decisions,
) -> List<Variant> {
  set.filter(variant => {
    variant.is_form_of(field, side, clues) and decisions.is_open(side.pair(field, variant.field))
  })
}

// A form of a field's name is like it, and any group that it spells out is one that it rightly
// adds. "order_id" adds none to the very same name in "order.order_id", and "manager_manager_name"
// adds one too many to "manager.name".
fn Variant.is_form_of(self, field: FieldId, side: Side, clues: Clues) -> Bool {
  likeness = side.name_likeness(clues, field, @field)
  only_seems_to_add = likeness == full and @group is not none
  likeness >= names.like
    and not only_seems_to_add
    and not side.repeats(clues)[field].is_excessive(@field)
}
