// Finds the names that spell out a group of the other schema, as "customer_id" does "customer".

import ./outlines
import ./readings { Name, Reading }
import ./schema { FieldId, Schema }
import ./sides { Side }

// A field, and the nearest group that its name spells out. That's none for a bare name.
pub data Variant { field: FieldId, group: FieldId? }

// Fields that are alike but for where they lie, and the groups that they spell out.
pub type Variants = List<Variant>

// For each group on one side, returns the other side's variants that spell out it or its ancestors.
pub fn variants(
  side: Side,
  own: Schema,
  other: Schema,
  readings: [Reading],
) -> List<List<Variants>> {
  found = readings.map(reading => variants_in(reading, side, own, other))
  List.filled_by(own.fields.size, group => Set.of(found.flat_map(sets => sets[group])).keys())
}

// What's left of a name without the groups that it spells out, and the nearest of those.
type Stem { rest: Name, group: FieldId }

fn variants_in(reading: Reading, side: Side, own: Schema, other: Schema) -> List<List<Variants>> {
  claim result.size == own.fields.size

  names = side.other().names(reading)
  labels = side.names(reading)
  contents = outlines.contents(other)
  bare = List<FieldId>
    .filled_by(names.size, id => id)
    .group_by(id => { (contents[id], names[id].letters) })

  var stems = List.filled(own.fields.size, Map<FieldId, Stem>())
  var found = List.filled(own.fields.size, List<Variants>())
  for group, node in own.fields {
    if node.children.is_empty() { continue }
    if node.parent is some(parent) { stems[group] = stems[parent] }
    label = labels[group]
    for field, name in names {
      // A name may spell out several groups, as "order_customer_id" does.
      further = if stems[group].get(field) is some(stem) { stem.rest.without(label) } else { none }
      rest = further else name.without(label) else continue
      stems[group][field] = Stem { rest, group }
    }

    var sets = Map<(List<Size>, Text), Variants>()
    for field, stem in stems[group] {
      key = (copy contents[field], copy stem.rest.letters)
      sets.get_or_insert(key, []).push(Variant { field, group: stem.group })
    }

    for key, set in sets {
      plain = (bare.get(key) else []).map(field => Variant { field, group: none })
      if plain.size + set.size > 1 { found[group].push(plain + set) }
    }
  }

  found
}
