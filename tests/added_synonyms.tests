// Groups of synonyms that the caller adds to others.

import colmatch { Matcher, Options, Pair, english_synonyms }
import ./helpers { column, columns, evidence_for, leaves }

fn expect_matched(a: Str, b: Str, synonyms: [List<Text>]) {
  expect leaves(Matcher(columns([a]), columns([b]), Options { synonyms })) == ["{a} > {b} (clear)"]
}

test "adding a synonym of postcode doesn't take zip away" {
  expect_matched(each("postcode", "PLZ"), "zip", english_synonyms + [["PLZ", "postcode"]])
}

test "groups are joined through one another, in any order" {
  german: List<List<Text>> = [["PLZ", "postcode"]]
  french: List<List<Text>> = [["CP", "PLZ"]]
  added = each(german + french, french + german)
  synonyms = each(english_synonyms + added, added + english_synonyms)
  expect_matched(each("postcode", "PLZ", "CP"), "zip", synonyms)
}

test "a plural or a longer phrase takes no synonym away either" {
  (a, b, added) = each(
    ("clients", "customer", ["Kunden", "clients"]),
    ("cities", "town", ["Citibank", "Citi"]),
    ("customer number", "client no", ["Kundennummer", "customer number"]),
  )

  expect_matched(a, b, english_synonyms + [added.map(phrase => copy phrase)])
}

test "a default synonym keeps its abbreviations" {
  added: List<List<Text>> = [["Auftraggeber", each("customer", "client")]]
  expect_matched("cust", "client", each(english_synonyms + added, added + english_synonyms))
}

// The rest draws whole lists of groups.

// No two of these are alike by their letters.
type Word = anchor | bridge | candle | dragon | engine | forest | garden | harbor
type Group = List<Word> where it.size <= 3
type Groups = List<Group> where it.size <= 6

// The words that a chain of groups leads to.
fn linked_with(word: Word, groups: [Group]) -> Set<Word> {
  var linked = Set.of([word])
  for _ in groups {
    for group in groups {
      if group.any(each => linked.has(each)) { linked.extend(group) }
    }
  }

  linked
}

fn wording(a: Str, b: Str, synonyms: [List<Text>]) -> Int {
  proposal = Matcher(columns([a]), columns([b]), Options { synonyms }).propose()
  evidence_for(proposal, Pair { source: 0, target: 0 }).name
}

test "two words are synonyms just if a chain of groups links them" (groups: Groups, word: Word) {
  synonyms = groups.map(group => group.map(each => copy each.name))
  linked = linked_with(word, groups)
  for other in Word.all.filter(each => each != word) {
    expect wording(word.name, other.name, synonyms) == if linked.has(other) { 900 } else { 0 }
  }
}

// These are each other's plurals, abbreviations and parts.
const pieces: List<Text> = ["city", "cities", "citi", "zip", "code", "codes", "cod", "no", "1"]

type Phrase { first: u8, second: u8? }
type Phrases = List<Phrase> where it.size <= 3
type Thesaurus = List<Phrases> where it.size <= 4

fn Phrase.text(self) -> Text {
  start = pieces[@first % pieces.size]
  if @second is some(at) { "{start} {pieces[at % pieces.size]}" } else { start }
}

fn texts_of(groups: [Phrases]) -> List<List<Text>> {
  groups.map(group => group.map(phrase => phrase.text()))
}

test "phrases that were synonyms still are, whatever groups are added" (
  starts: [Phrase; 2],
  ends: [Phrase; 2],
  added: Thesaurus,
) {
  (start, end) = (starts.map(phrase => phrase.text()), ends.map(phrase => phrase.text()))
  (a, b) = each(
    (start[0], start[1]),
    ("{start[0]} {end[0]}", "{start[1]} {end[1]}"),
    ("{start[0]} {end[0]}", "{start[1]} {end[0]}"),
  )

  groups: List<List<Text>> = [start, end]
  more = texts_of(added)
  expect wording(a, b, each(groups, groups + more, more + groups)) >= 900
}

test "the order of the groups changes no score" (groups: Thesaurus, a: Phrases, b: Phrases) {
  source = a.map(phrase => column(phrase.text()))
  target = b.map(phrase => column(phrase.text()))
  synonyms = english_synonyms + texts_of(groups)
  expect Matcher(source, target, Options { synonyms }).propose()
    == Matcher(source, target, Options { synonyms: synonyms.reversed() }).propose()
}
