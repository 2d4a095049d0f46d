// Compares the wording of every source field with that of every target field.

import ./numbering
import ./phrasing { Phrasing }
import ./readings { Reading, Wording }
import ./schema { FieldId, Schema }
import ./scores { Grid, Score, full, scaled }
import ./synonyms { Synonyms }
import ./words

// The most that two names can score if they aren't the same name, so that the same one stands out.
const reworded: Score = 900

// Names agree if they score this much, as they do if half the words of one are all of the other's.
pub const agreeing: Score = 450

// A field is like-named if it has more than half of the name, as an abbreviation does.
pub const like: Score = 600

// The most that names with other numbers can score, which is what "Q1" and "Q2" do by their words.
const renumbered: Score = 225

type WordId = Size

// The distinct words in the names of one schema, and which of them each field has.
type Vocabulary { words: List<List<Char>>, of_field: List<List<WordId>> }

fn Vocabulary.new(wording: Wording) -> Vocabulary {
  claim result.of_field.size == wording.names.size

  var ids = Map<List<Char>, WordId>()
  of_field = wording.names.map(name => name.words.map(word => ids.get_or_insert(word, ids.size)))
  Vocabulary { words: ids.keys(), of_field }
}

// For each field of one schema and each word of the other, how well the word is echoed in the
// field's own name, and in the names of its ancestors.
type Echoes { in_name: Grid, in_ancestors: Grid }
  where in_name.rows == in_ancestors.rows and in_name.columns == in_ancestors.columns

fn Echoes.new(schema: Schema, own: Vocabulary, other: Vocabulary) -> Echoes {
  require own.of_field.size == schema.fields.size

  width = other.words.size
  likeness = Grid.filled_by(own.words.size, width, (a, b) => {
    words.likeness(own.words[a], other.words[b])
  })

  var in_name = Grid(own.of_field.size, width), in_ancestors = Grid(own.of_field.size, width)
  for id, field in schema.fields {
    for word in 0..width {
      var best: Score = 0
      for own_word in own.of_field[id] { best = max(best, likeness.at(own_word, word)) }
      in_name.put(id, word, best)

      // A parent's number is lower than its child's, so its rows are finished.
      if field.parent is some(parent) {
        in_ancestors.put(id, word, max(in_name.at(parent, word), in_ancestors.at(parent, word)))
      }
    }
  }

  Echoes { in_name, in_ancestors }
}

// How much of a name there was to find in another, how much was found, and how much is in words
// that have no echo at all.
type Coverage { wanted: Amount = 0, found: Amount = 0, missed: Amount = 0 }
  where found <= wanted and missed <= wanted

// Enough for a name of a million million words.
type Amount = Int where 0 <= it <= 1 << 50

// A word that names one of the field's ancestors isn't missed. That's how "billing_city" comes to
// match the "city" inside "billing", while "billing_zip" gains nothing.
fn Echoes.coverage(self, field: FieldId, name: [WordId]) -> Coverage {
  var coverage = Coverage {}
  for word in name {
    found = @in_name.at(field, word)
    wanted = max(found, full - @in_ancestors.at(field, word))
    coverage = Coverage {
      wanted: coverage.wanted + wanted,
      found: coverage.found + found,
      missed: coverage.missed + if found == 0 { wanted } else { 0 },
    }
  }

  coverage
}

// A word that only one name adds, as in "email" and "email address", costs less than words that
// disagree, as in "first name" and "last name".
fn shared_wording(a: Coverage, b: Coverage) -> Score {
  claim never panics

  if a.found == 0 or b.found == 0 { return 0 }
  overlap = (a.found + b.found) * full / (a.wanted + b.wanted)
  disagreement = min(a.missed * full / a.wanted, b.missed * full / b.wanted)
  scaled(overlap, full - disagreement)
}

// Returns a row for each source field, with a column for each target field.
pub fn compare(source: Schema, target: Schema, readings: [Reading], synonyms: Synonyms) -> Grid {
  claim result.rows == source.fields.size and result.columns == target.fields.size

  grids = readings.map(reading => compare_in(reading, source, target))
  (source_numbers, target_numbers) = (numbering.of_fields(source), numbering.of_fields(target))
  source_phrasings = source.fields.map(field => Phrasing(words.split(field.name), synonyms))
  target_phrasings = target.fields.map(field => Phrasing(words.split(field.name), synonyms))
  Grid.filled_by(source.fields.size, target.fields.size, (a, b) => {
    var score: Score = 0
    for grid in grids { score = max(score, grid.at(a, b)) }

    // This comes first, since the caller may know that two numbers mean the same.
    if source_phrasings[a].means(target_phrasings[b]) { return max(score, reworded) }
    is_renumbered = score > renumbered and source_numbers[a].clashes_with(target_numbers[b])
    if is_renumbered { renumbered } else { score }
  })
}

fn compare_in(reading: Reading, source: Schema, target: Schema) -> Grid {
  claim result.rows == source.fields.size and result.columns == target.fields.size

  source_words = Vocabulary(reading.source)
  target_words = Vocabulary(reading.target)
  in_source = Echoes(source, source_words, target_words)
  in_target = Echoes(target, target_words, source_words)

  Grid.filled_by(source.fields.size, target.fields.size, (source_id, target_id) => {
    a = reading.source.written[source_id]
    b = reading.target.written[target_id]
    if a.letters.is_empty() or b.letters.is_empty() { return 0 }
    if a.letters == b.letters { return full }
    if b.with_group.has(a.letters) or a.with_group.has(b.letters) { return reworded }
    shared = shared_wording(
      in_target.coverage(target_id, source_words.of_field[source_id]),
      in_source.coverage(source_id, target_words.of_field[target_id]),
    )

    scaled(shared, reworded)
  })
}
