// Finds the names that spell out a group of the other schema, as "customer_id" does "customer".

import ./schema { FieldId, Schema }
import ./synonyms { Synonyms }
import ./twins
import ./words

// A field, and the nearest group that its name spells out. That's none for a bare name.
pub data Variant { field: FieldId, group: FieldId? }

// Fields that are alike but for where they lie, and the groups that they spell out.
pub type Variants = List<Variant>

// For each group of one schema, returns the other's variants that spell out it or its ancestors.
pub fn variants(own: Schema, other: Schema, synonyms: Synonyms) -> List<List<Variants>> {
  // As when names are compared, both readings are tried.
  literal = variants_with(own, other, Synonyms([]))
  rewritten = variants_with(own, other, synonyms)
  List.filled_by(literal.size, group => Set.of(literal[group] + rewritten[group]).keys())
}

// What's left of a name without the groups that it spells out, and the nearest of those.
type Stem { rest: Name, group: FieldId }

fn variants_with(own: Schema, other: Schema, synonyms: Synonyms) -> List<List<Variants>> {
  claim result.size == own.fields.size

  names = names_of(other, synonyms)
  labels = names_of(own, synonyms)
  contents = twins.contents(other)
  bare = List<FieldId>
    .filled_by(names.size, id => id)
    .group_by(id => { (contents[id], names[id].letters) })

  var stems = List.filled(own.fields.size, Map<FieldId, Stem>())
  var found = List.filled(own.fields.size, List<Variants>())
  for group, node in own.fields {
    if node.children.is_empty() { continue }
    if node.parent is some(parent) { stems[group] = stems[parent] }
    label = labels[group]
    for field, name in names {
      // A name may spell out several groups, as "order_customer_id" does.
      further = if stems[group].get(field) is some(stem) { stem.rest.without(label) } else { none }
      rest = further else name.without(label) else continue
      stems[group][field] = Stem { rest, group }
    }

    var sets = Map<(List<Size>, Text), Variants>()
    for field, stem in stems[group] {
      key = (copy contents[field], copy stem.rest.letters)
      sets.get_or_insert(key, []).push(Variant { field, group: stem.group })
    }

    for key, set in sets {
      plain = (bare.get(key) else []).map(field => Variant { field, group: none })
      if plain.size + set.size > 1 { found[group].push(plain + set) }
    }
  }

  found
}

// For each field, the ways to run its group's name into its own, as "customerid" does for the "id"
// of "customer", "customers" or "client".
pub fn compounds(schema: Schema, synonyms: Synonyms) -> List<List<Text>> {
  claim result.size == schema.fields.size

  var found = List.filled(schema.fields.size, List<Text>())
  for node in schema.fields {
    if node.children.is_empty() { continue }
    keys = synonyms.keys_for(words.split(node.name))
    for child in node.children {
      letters = words.run_together(words.split(schema.fields[child].name))
      if not letters.is_empty() {
        found[child] = keys.map(key => words.run_together([key, letters]))
      }
    }
  }

  found
}

// A name's words, and the same run together. A group has its fields' compounds too, each with the
// letters of that field.
pub data Name { words: List<List<Char>>, letters: Text, compounds: Map<Text, Text> = Map() }

pub fn Name.new(take parts: List<List<Char>>) -> Name {
  Name { letters: words.run_together(parts.map(text_of)), words: parts }
}

fn text_of(word: [Char]) -> Text {
  var text = ""
  for c in word { text.push_char(c) }
  text
}

pub fn names_of(schema: Schema, synonyms: Synonyms) -> List<Name> {
  claim result.size == schema.fields.size

  var names = schema.fields.map(node => {
    Name(synonyms.rewrite(words.split(node.name)).map(word => word.char_list()))
  })

  for field, spellings in compounds(schema, synonyms) {
    group = schema.fields[field].parent else continue
    letters = copy names[field].letters
    for spelling in spellings {
      // "customersid" may be "id" or "sid", and the order of the fields mustn't decide.
      edit rest = names[group].compounds.get_or_insert(spelling, letters)
      if (letters.size, letters[..]) < (rest.size, rest[..]) { rest = letters }
    }
  }

  names
}

// The names of both schemas, with these synonyms replaced.
pub data Reading { source: List<Name>, target: List<Name> }

pub fn Reading.new(source: Schema, target: Schema, synonyms: Synonyms) -> Reading {
  Reading { source: names_of(source, synonyms), target: names_of(target, synonyms) }
}

// Whether a name has this word in some form.
pub fn Name.has(self, word: [Char]) -> Bool { echo(word, @words) is not none }

// The words may come in any order, but the numbers have to follow each other as in the label.
pub fn Name.has_all(self, label: Name) -> Bool {
  if not label.words.all(word => @has(word)) { return false }
  (own, wanted) = (@numbers(), label.numbers())
  for at in 0..=own.size {
    if own[at..].starts_with(wanted) { return true }
  }

  false
}

fn Name.numbers(self) -> List<Text> { @words.map(text_of).filter(words.is_number) }

// Whether a name has all of a label's words, and some more.
pub fn Name.has_more_than(self, label: Name) -> Bool {
  label.words.size < @words.size and @has_all(label)
}

// Returns a name without a group's words, if it has them all and some more.
pub fn Name.without(self, label: Name) -> Name? {
  if label.words.is_empty() { return none }
  if @has_more_than(label) {
    var rest = copy @words
    for wanted in label.words { _ = rest.remove(try echo(wanted, rest)) }
    return Name(rest)
  }

  // They may be run together, as in "customerid".
  rest: Str = label.compounds.get(@letters) else try words.after(@letters, label.letters)
  if rest.is_empty() { none } else { Name([rest.char_list()]) }
}

// What's left of a name without a group's, and how many times it had that.
pub data Stripped { rest: Name, times: Size }

pub fn Name.without_any(self, label: Name) -> Stripped {
  var rest = copy self, times: Size = 0
  for _ in @words {
    if not rest.has_more_than(label) { break }
    rest = rest.without(label) else break
    times += 1
  }

  letters = label.compounds.get(rest.letters) else return Stripped { rest, times }
  Stripped { rest: Name([letters.char_list()]), times: times + 1 }
}

// Finds the word that's most like this one, if it's the same word in some form.
fn echo(wanted: [Char], among: [List<Char>]) -> Int? {
  claim if result is some(at) { 0 <= at < among.size }

  at = try among.find_max_by(word => words.likeness(wanted, word))
  if words.likeness(wanted, among[at]) >= words.contracted { at } else { none }
}
