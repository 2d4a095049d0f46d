// Says which of the names that have signs are kin, which is to differ only by plurals, synonyms and
// abbreviations.

import ./phrasing { Phrasing }
import ./schema { Schema }
import ./synonyms { Synonyms }
import ./words

// Names that have the same words have the same number, in either schema.
pub type NameId = Size

pub type Kinship {
  // Each field's name, if it has signs.
  pub readonly source_names: List<NameId?>,
  pub readonly target_names: List<NameId?>,
  // For each name, the others that are its kin.
  kin: List<Set<NameId>>,
}

pub fn Kinship.new(source: Schema, target: Schema, synonyms: Synonyms) -> Kinship {
  var ids = Map<List<Text>, NameId>()
  source_names = number(source, edit ids)
  target_names = number(target, edit ids)
  letters = ids.map((name, _) => words.run_together(name))
  phrasings = ids.map((name, _) => Phrasing(name, synonyms))
  var kin = List.filled(phrasings.size, Set<NameId>())
  for a, phrasing in phrasings {
    for b in 0..a {
      if letters[a] == letters[b] or phrasing.resembles(phrasings[b]) {
        kin[a].add(b)
        kin[b].add(a)
      }
    }
  }

  Kinship { source_names, target_names, kin }
}

fn number(schema: Schema, edit ids: Map<List<Text>, NameId>) -> List<NameId?> {
  var names = List<NameId?>()
  for field in schema.fields {
    is_signed = words.signs(field.name) != ""
    names.push(if is_signed { ids.get_or_insert(words.split(field.name), ids.size) } else { none })
  }

  names
}

pub fn Kinship.has_any(self) -> Bool { @kin.any(names => not names.is_empty()) }

// Returns the other names that are like a candidate's. Two that are each like the field's own count
// too, as "disc" and "dscnt" do for "discount".
pub fn Kinship.rivals_of(self, candidate: NameId, field: NameId) -> List<NameId> {
  var names = copy @kin[candidate]
  if names.has(field) { names.add_all(@kin[field]) }
  names.keys().filter(name => name != candidate)
}
