// Two schemas, and the evidence about their fields that no decision can change.

import ./evidence { Evidence, kind_likeness }
import ./exactness { Exactness }
import ./kinship { Kinship }
import ./names
import ./nesting { Nesting }
import ./pairing { Pair }
import ./readings { Reading }
import ./repeats { Repeats }
import ./schema { Schema }
import ./scores { Grid }
import ./spelling { Variants }
import ./synonyms { Synonyms }
import ./values
import ./words

pub type Clues {
  pub readonly source: Schema,
  pub readonly target: Schema,
  pub readonly names: Grid,
  pub readonly values: values.Comparison,
  // The names as they stand, and with their synonyms replaced.
  pub readonly readings: List<Reading>,
  // For each group, the fields of the other schema that differ by spelling it out.
  pub readonly source_variants: List<List<Variants>>,
  pub readonly target_variants: List<List<Variants>>,
  // For each field, the names that have one of its groups too often.
  pub readonly source_repeats: List<Repeats>,
  pub readonly target_repeats: List<Repeats>,
  // For each field, its namesakes further out.
  pub readonly source_nestings: List<Nesting>,
  pub readonly target_nestings: List<Nesting>,
  pub readonly kinship: Kinship,
  pub readonly exactness: Exactness,
  source_signs: List<Text>,
  target_signs: List<Text>,
} where names.rows == source.fields.size and names.columns == target.fields.size

pub fn Clues.new(take source: Schema, take target: Schema, synonyms: Synonyms) -> Clues {
  read_names = readings.both(source, target, synonyms)
  likeness = names.compare(source, target, read_names, synonyms)
  Clues {
    source_repeats: repeats.find(:source, source, target, read_names, likeness),
    target_repeats: repeats.find(:target, target, source, read_names, likeness),
    names: likeness,
    values: values.compare(source, target),
    readings: read_names,
    source_variants: spelling.variants(:source, source, target, read_names),
    target_variants: spelling.variants(:target, target, source, read_names),
    source_nestings: nesting.find(:source, source, read_names),
    target_nestings: nesting.find(:target, target, read_names),
    kinship: Kinship(source, target, synonyms),
    exactness: Exactness(source, target),
    source_signs: source.fields.map(field => words.signs(field.name)),
    target_signs: target.fields.map(field => words.signs(field.name)),
    source,
    target,
  }
}

// The clues that there would be if no field had samples.
pub fn Clues.without_samples(self) -> Clues {
  Clues { ..self, values: values.Comparison.blank(@names.rows, @names.columns) }
}

// What's known of a pair before any flooding.
pub fn Clues.unaided(self, pair: Pair) -> Evidence {
  Evidence {
    name: @names.at(pair.source, pair.target),
    kind: kind_likeness(@source.fields[pair.source].kind, @target.fields[pair.target].kind),
    values: @values.at(pair.source, pair.target),
  }
}

pub fn Clues.has_same_signs(self, pair: Pair) -> Bool {
  @source_signs[pair.source] == @target_signs[pair.target]
}

// The same for claims, which need an answer for any pair.
pub spec fn Clues.signs_agree(self, pair: Pair) -> Bool {
  @source_signs.get(pair.source) == @target_signs.get(pair.target)
}
