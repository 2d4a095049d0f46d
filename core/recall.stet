// Relates saved decisions to the fields of two schemas.

import ./clues { Clues }
import ./decisions { Decisions }
import ./memory { Saved, SavedField }
import ./pairing { Pair }
import ./paths { Paths }
import ./patterns { Format }
import ./schema { FieldId, Schema }

// One schema, as a memory sees it.
type View { schema: read Schema, formats: [List<Format>], paths: Paths }

fn View.new(schema: Schema, formats: [List<Format>]) -> View {
  View { schema, formats, paths: Paths(schema) }
}

// Returns a field as it's saved, or none if its path fits several.
fn View.saved_field(self, id: FieldId) -> SavedField? {
  path = @schema.path(id)
  if @paths.fitting(path).size > 1 { none } else { SavedField { path, formats: @formats[id] } }
}

// Returns those of the user's decisions that can be saved.
pub fn saved(clues: Clues, decisions: Decisions) -> List<Saved> {
  sources = View(clues.source, clues.values.source_formats)
  targets = View(clues.target, clues.values.target_formats)
  var pairs = decisions.rejected.keys()
  for source, partner in decisions.confirmed.target_of {
    if partner is some(target) { pairs.push(Pair { source, target }) }
  }

  pairs.filter_map(pair => Saved {
    source: try sources.saved_field(pair.source),
    target: try targets.saved_field(pair.target),
    is_confirmation: decisions.confirmed.has(pair),
  })
}
