// Two schemas, and the evidence about their fields that no decision can change.

import ./names
import ./schema { Schema }
import ./scores { Grid }
import ./synonyms { Synonyms }
import ./values

pub type Clues {
  pub readonly source: Schema,
  pub readonly target: Schema,
  pub readonly names: Grid,
  pub readonly values: values.Comparison,
}

pub fn Clues.new(take source: Schema, take target: Schema, synonyms: Synonyms) -> Clues {
  Clues {
    names: names.compare(source, target, synonyms),
    values: values.compare(source, target),
    source,
    target,
  }
}
