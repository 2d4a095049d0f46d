// Rewrites the different ways of saying a thing as one of them.

import graph { UnionFind }
import ./words

// In each group, every phrase stands for the first.
pub const english: List<List<Text>> = [
  ["first name", "given name", "forename", "fname"],
  ["last name", "family name", "surname", "lname"],
  ["birth date", "date of birth", "birthday", "dob"],
  ["email", "email address", "mail"],
  ["phone", "phone number", "telephone", "telephone number", "tel"],
  ["postcode", "postal code", "zip", "zip code"],
  ["city", "town"],
  ["state", "province"],
  ["company", "organization", "organisation", "org"],
  ["customer", "client"],
  ["supplier", "vendor"],
  ["shipping", "delivery", "ship to"],
  ["billing", "bill to"],
  ["number", "no", "nr", "num"],
  ["id", "identifier"],
  ["url", "link", "website"],
  ["note", "comment", "remark"],
]

pub type Synonyms {
  // A phrase's key is its words run together, so "zip code" also covers "zipcode".
  meanings: Map<Text, List<Text>>,
  longest_key: Size,
}

// Groups that share a phrase, or have one and its plural, are one group.
pub fn Synonyms.new(groups: [List<Text>]) -> Synonyms {
  var heads = List<List<Text>>(), group_of = Map<Text, Size>(), joined = UnionFind()
  for group in groups {
    phrases = group.map(phrase => words.split(phrase)).filter(phrase => not phrase.is_empty())
    head = phrases.first() else continue
    for phrase in phrases {
      _ = joined.union(heads.size, group_of.get_or_insert(words.run_together(phrase), heads.size))
    }

    heads.push(head)
  }

  for key, group in group_of {
    for form in words.forms(key) { _ = joined.union(group, group_of.get(form) else continue) }
  }

  roots = joined.labels(heads.size)
  for group, root in roots {
    if stands_before(heads[group], heads[root]) { heads[root] = heads[group] }
  }

  Synonyms {
    meanings: Map.of_pairs(group_of.map((key, group) => (copy key, copy heads[roots[group]]))),
    longest_key: group_of.map((key, _) => key.size).max() else 0,
  }
}

const english_heads: List<List<Text>> = english.map(group => words.split(group[0]))

// Which of their first phrases stands for two joined groups, in whichever order those came. Its
// abbreviations match the whole group, as "cust" does "client", so a default group keeps its own.
fn stands_before(a: List<Text>, b: List<Text>) -> Bool {
  (not english_heads.has(a), a) < (not english_heads.has(b), b)
}

// Returns the ways to write a name with its words run together: as it is, in the singular, and as
// each synonym.
pub fn Synonyms.keys_for(self, name: [Text]) -> List<Text> {
  key = words.run_together(name)
  meaning = @meanings_of(key).first() else return words.forms(key)
  words.forms(key)
    + @meanings.filter_map((other, found) => if found == meaning { copy other } else { none })
}

// Takes the words of a phrase or its plural, run together.
fn Synonyms.meanings_of(self, key: Str) -> List<List<Text>> {
  words.forms(key).filter_map(form => @meanings.get(form))
}

// Some words of a name, and what they stand for.
pub data Phrase { size: Size, meaning: List<Text> }

// Returns the ways to read the start of a name: its first word as it stands, and then each known
// phrase, with the longest and likeliest last.
pub fn Synonyms.phrases_starting(self, name: [Text]) -> List<Phrase> {
  require not name.is_empty()

  var phrases: List<Phrase> = [Phrase { size: 1, meaning: [name[0]] }], key = ""
  for at, word in name {
    words.run_on(edit key, word)
    if words.forms(key).all(form => form.size > @longest_key) { break }
    for meaning in reverse @meanings_of(key) { phrases.push(Phrase { size: at + 1, meaning }) }
  }

  phrases
}

// Replaces each phrase or its plural among a name's words, from the left, taking the longest that
// fits.
pub fn Synonyms.rewrite(self, name: [Text]) -> List<Text> {
  var rewritten = List<Text>(), next = 0
  for at in 0..name.size {
    if at < next { continue }
    phrase = @phrases_starting(name[at..]).last() else panic("a word stands for itself")
    rewritten.extend(phrase.meaning)
    next = at + phrase.size
  }

  rewritten
}
