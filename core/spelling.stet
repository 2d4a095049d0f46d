// Finds the names that spell out a group of the other schema, as "customer_id" does "customer".

import ./schema { FieldId, Schema }
import ./synonyms { Synonyms }
import ./twins
import ./words

// A field, and the nearest group that its name spells out. That's none for a bare name.
pub data Variant { field: FieldId, group: FieldId? }

// Fields that stand side by side, and are alike but for the groups that they spell out.
pub type Variants = List<Variant>

// For each group of one schema, returns the other's variants that spell out it or its ancestors.
pub fn variants(own: Schema, other: Schema, synonyms: Synonyms) -> List<List<Variants>> {
  // As when names are compared, both readings are tried.
  literal = variants_with(own, other, Synonyms([]))
  rewritten = variants_with(own, other, synonyms)
  List.filled_by(literal.size, group => Set.of(literal[group] + rewritten[group]).keys())
}

// What's left of a name without the groups that it spells out, and the nearest of those.
type Stem { words: List<Text>, group: FieldId }

fn variants_with(own: Schema, other: Schema, synonyms: Synonyms) -> List<List<Variants>> {
  names = other.fields.map(field => synonyms.rewrite(words.split(field.name)))
  outlines = twins.outlines(other)
  settings = other.fields.map(field => {
    (field.parent, field.children.map(child => outlines[child]).sorted())
  })

  bare = List<FieldId>
    .filled_by(names.size, id => id)
    .group_by(id => { (settings[id], names[id].join("")) })

  var stems = List.filled(own.fields.size, Map<FieldId, Stem>())
  var found = List.filled(own.fields.size, List<Variants>())
  for group, node in own.fields {
    if node.children.is_empty() { continue }
    if node.parent is some(parent) { stems[group] = stems[parent] }
    label = synonyms.rewrite(words.split(node.name))
    for field, name in names {
      // A name may spell out several groups, as "order_customer_id" does.
      further = if stems[group].get(field) is some(stem) {
        without(label, stem.words)
      } else {
        none
      }

      rest = further else without(label, name) else continue
      stems[group][field] = Stem { words: rest, group }
    }

    var sets = Map<((FieldId?, List<Size>), Text), Variants>()
    for field, stem in stems[group] {
      key = (copy settings[field], stem.words.join(""))
      sets.get_or_insert(key, []).push(Variant { field, group: stem.group })
    }

    for key, set in sets {
      plain = (bare.get(key) else []).map(field => Variant { field, group: none })
      if plain.size + set.size > 1 { found[group].push(plain + set) }
    }
  }

  found
}

// Returns a name without a group's words, if it has them all and some more.
fn without(label: [Text], name: [Text]) -> List<Text>? {
  if label.is_empty() or not name.any(word => word.get(0) == label[0].get(0)) { return none }
  if label.size < name.size and without_words(label, name) is some(rest) { return rest }

  // They may be run together, as in "customerid".
  letters = name.join("")
  rest = try letters.strip_prefix(label.join(""))
  if rest.is_empty() { none } else { [rest] }
}

fn without_words(label: [Text], name: [Text]) -> List<Text>? {
  var rest = copy name
  for wanted in label {
    likeness = rest.map(word => words.likeness(wanted.char_list(), word.char_list()))
    at = try likeness.find_max_by(score => score)
    if likeness[at] < words.contracted { return none }
    _ = rest.remove(at)
  }

  rest
}
