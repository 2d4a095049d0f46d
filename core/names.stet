// Compares the wording of every source field with that of every target field.

import ./numbering
import ./phrasing { Phrasing }
import ./schema { FieldId, Schema }
import ./scores { Grid, Score, full, scaled }
import ./spelling
import ./synonyms { Synonyms }
import ./words

// The most that two names can score if they aren't the same name, so that the same one stands out.
const reworded: Score = 900

// Names agree if they score this much, as they do if half the words of one are all of the other's.
pub const agreeing: Score = 450

// A field is like-named if it has more than half of the name, as an abbreviation does.
pub const like: Score = 600

// The most that names with other numbers can score, which is what "Q1" and "Q2" do by their words.
const renumbered: Score = 225

type WordId = Size

type Name {
  // The words run together, which makes "firstname" the same name as "first_name".
  letters: Text,

  // The same, after those of the field's group in each of its forms, as in "customerid".
  with_group: List<Text>,

  // The words, after synonyms have been replaced.
  words: List<WordId>,
}

// The names of one schema, and the distinct words in them.
type Wording { names: List<Name>, vocabulary: List<List<Char>> }

fn Wording.new(schema: Schema, synonyms: Synonyms) -> Wording {
  claim result.names.size == schema.fields.size

  var names = List<Name>(), ids = Map<Text, WordId>()
  compounds = spelling.compounds(schema, synonyms)
  for id, field in schema.fields {
    parts = words.split(field.name)
    var name = Name { letters: words.run_together(parts), with_group: compounds[id], words: [] }
    for word in synonyms.rewrite(parts) { name.words.push(ids.get_or_insert(word, ids.size)) }
    names.push(name)
  }

  Wording { names, vocabulary: ids.map((word, _) => word.char_list()) }
}

// For each field of one schema and each word of the other, how well the word is echoed in the
// field's own name, and in the names of its ancestors.
type Echoes { in_name: Grid, in_ancestors: Grid }
  where in_name.rows == in_ancestors.rows and in_name.columns == in_ancestors.columns

fn Echoes.new(schema: Schema, own: Wording, other: Wording) -> Echoes {
  require own.names.size == schema.fields.size

  width = other.vocabulary.size
  likeness = Grid.filled_by(own.vocabulary.size, width, (a, b) => {
    words.likeness(own.vocabulary[a], other.vocabulary[b])
  })

  var in_name = Grid(own.names.size, width), in_ancestors = Grid(own.names.size, width)
  for id, field in schema.fields {
    for word in 0..width {
      var best: Score = 0
      for own_word in own.names[id].words { best = max(best, likeness.at(own_word, word)) }
      in_name.put(id, word, best)

      // A parent's number is lower than its child's, so its rows are finished.
      if field.parent is some(parent) {
        in_ancestors.put(id, word, max(in_name.at(parent, word), in_ancestors.at(parent, word)))
      }
    }
  }

  Echoes { in_name, in_ancestors }
}

// How much of a name there was to find in another, how much was found, and how much is in words
// that have no echo at all.
type Coverage { wanted: Amount = 0, found: Amount = 0, missed: Amount = 0 }
  where found <= wanted and missed <= wanted

// Enough for a name of a million million words.
type Amount = Int where 0 <= it <= 1 << 50

// A word that names one of the field's ancestors isn't missed. That's how "billing_city" comes to
// match the "city" inside "billing", while "billing_zip" gains nothing.
fn Echoes.coverage(self, field: FieldId, name: Name) -> Coverage {
  var coverage = Coverage {}
  for word in name.words {
    found = @in_name.at(field, word)
    wanted = max(found, full - @in_ancestors.at(field, word))
    coverage = Coverage {
      wanted: coverage.wanted + wanted,
      found: coverage.found + found,
      missed: coverage.missed + if found == 0 { wanted } else { 0 },
    }
  }

  coverage
}

// A word that only one name adds, as in "email" and "email address", costs less than words that
// disagree, as in "first name" and "last name".
fn shared_wording(a: Coverage, b: Coverage) -> Score {
  claim never panics

  if a.found == 0 or b.found == 0 { return 0 }
  overlap = (a.found + b.found) * full / (a.wanted + b.wanted)
  disagreement = min(a.missed * full / a.wanted, b.missed * full / b.wanted)
  scaled(overlap, full - disagreement)
}

// Returns a row for each source field, with a column for each target field.
pub fn compare(source: Schema, target: Schema, synonyms: Synonyms) -> Grid {
  claim result.rows == source.fields.size and result.columns == target.fields.size

  // Replacing a word loses its likeness to its own abbreviations, so both readings are tried.
  literal = compare_with(source, target, Synonyms([]))
  rewritten = compare_with(source, target, synonyms)
  (source_numbers, target_numbers) = (numbering.of_fields(source), numbering.of_fields(target))
  source_phrasings = source.fields.map(field => Phrasing(words.split(field.name), synonyms))
  target_phrasings = target.fields.map(field => Phrasing(words.split(field.name), synonyms))
  Grid.filled_by(literal.rows, literal.columns, (a, b) => {
    score = max(literal.at(a, b), rewritten.at(a, b))

    // This comes first, since the caller may know that two numbers mean the same.
    if source_phrasings[a].means(target_phrasings[b]) { return max(score, reworded) }
    is_renumbered = score > renumbered and source_numbers[a].clashes_with(target_numbers[b])
    if is_renumbered { renumbered } else { score }
  })
}

fn compare_with(source: Schema, target: Schema, synonyms: Synonyms) -> Grid {
  claim result.rows == source.fields.size and result.columns == target.fields.size

  source_wording = Wording(source, synonyms)
  target_wording = Wording(target, synonyms)
  in_source = Echoes(source, source_wording, target_wording)
  in_target = Echoes(target, target_wording, source_wording)

  Grid.filled_by(source.fields.size, target.fields.size, (source_id, target_id) => {
    a = source_wording.names[source_id]
    b = target_wording.names[target_id]
    if a.letters.is_empty() or b.letters.is_empty() { return 0 }
    if a.letters == b.letters { return full }
    if b.with_group.has(a.letters) or a.with_group.has(b.letters) { return reworded }
    shared = shared_wording(in_target.coverage(target_id, a), in_source.coverage(source_id, b))
    scaled(shared, reworded)
  })
}
