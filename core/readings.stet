// Reads the names of both schemas, once for all that compare them.

import ./schema { Schema }
import ./synonyms { Synonyms }
import ./words

// The names of both schemas, with some synonyms replaced.
pub data Reading { source: Wording, target: Wording }

// Replacing a word loses its likeness to its own abbreviations, so names are read both as they
// stand and with their synonyms replaced.
pub fn both(source: Schema, target: Schema, synonyms: Synonyms) -> List<Reading> {
  [Reading(source, target, Synonyms([])), Reading(source, target, synonyms)]
}

fn Reading.new(source: Schema, target: Schema, synonyms: Synonyms) -> Reading {
  Reading { source: Wording(source, synonyms), target: Wording(target, synonyms) }
}

// The names of one schema, with an entry for each field.
pub data Wording { names: List<Name>, written: List<Written> } where written.size == names.size

// A field's words run together, before any is replaced. That makes "firstname" the same name as
// "first_name".
pub data Written {
  letters: Text,
  // The same, after the name of the field's group in each of its forms, as "customerid" is for the
  // "id" of "customer", "customers" or "client".
  with_group: List<Text> = [],
}

fn Wording.new(schema: Schema, synonyms: Synonyms) -> Wording {
  claim result.names.size == schema.fields.size

  parts = schema.fields.map(field => words.split(field.name))
  var names = parts.map(name => Name(synonyms.rewrite(name).map(word => word.char_list())))
  var written = parts.map(name => Written { letters: words.run_together(name) })
  for group, node in schema.fields {
    if node.children.is_empty() { continue }
    keys = synonyms.keys_for(parts[group])
    for field in node.children {
      edit own = written[field]
      if own.letters.is_empty() { continue }
      own.with_group = keys.map(key => words.run_together([key, own.letters]))
      letters = copy names[field].letters
      for compound in own.with_group { names[group].add_compound(compound, letters) }
    }
  }

  Wording { names, written }
}

// A name's words, and the same run together. A group has its fields' compounds too, each with the
// letters of that field.
pub data Name { words: List<List<Char>>, letters: Text, compounds: Map<Text, Text> = Map() }

pub fn Name.new(take parts: List<List<Char>>) -> Name {
  Name { letters: words.run_together(parts.map(text_of)), words: parts }
}

fn text_of(word: [Char]) -> Text {
  var text = ""
  for c in word { text.push_char(c) }
  text
}

fn Name.add_compound(edit self, compound: Str, letters: Str) {
  // "customersid" may be "id" or "sid", and the order of the fields mustn't decide.
  edit rest = @compounds.get_or_insert(compound, letters)
  if (letters.size, letters) < (rest.size, rest[..]) { rest = letters }
}

// Whether a name has this word in some form.
pub fn Name.has(self, word: [Char]) -> Bool { echo(word, @words) is not none }

// The words may come in any order, but the numbers have to follow each other as in the label.
pub fn Name.has_all(self, label: Name) -> Bool {
  if not label.words.all(word => @has(word)) { return false }
  (own, wanted) = (@numbers(), label.numbers())
  for at in 0..=own.size {
    if own[at..].starts_with(wanted) { return true }
  }

  false
}

fn Name.numbers(self) -> List<Text> { @words.map(text_of).filter(words.is_number) }

// Whether a name has all of a label's words, and some more.
pub fn Name.has_more_than(self, label: Name) -> Bool {
  label.words.size < @words.size and @has_all(label)
}

// Returns a name without a group's words, if it has them all and some more.
pub fn Name.without(self, label: Name) -> Name? {
  if label.words.is_empty() { return none }
  if @has_more_than(label) {
    var rest = copy @words
    for wanted in label.words { _ = rest.remove(try echo(wanted, rest)) }
    return Name(rest)
  }

  // They may be run together, as in "customerid".
  rest: Str = label.compounds.get(@letters) else try words.after(@letters, label.letters)
  if rest.is_empty() { none } else { Name([rest.char_list()]) }
}

// What's left of a name without a group's, and how many times it had that.
pub data Stripped { rest: Name, times: Size }

pub fn Name.without_any(self, label: Name) -> Stripped {
  var rest = copy self, times: Size = 0
  for _ in @words {
    if not rest.has_more_than(label) { break }
    rest = rest.without(label) else break
    times += 1
  }

  letters = label.compounds.get(rest.letters) else return Stripped { rest, times }
  Stripped { rest: Name([letters.char_list()]), times: times + 1 }
}

// Finds the word that's most like this one, if it's the same word in some form.
fn echo(wanted: [Char], among: [List<Char>]) -> Int? {
  claim if result is some(at) { 0 <= at < among.size }

  at = try among.find_max_by(word => words.likeness(wanted, word))
  if words.likeness(wanted, among[at]) >= words.contracted { at } else { none }
}
