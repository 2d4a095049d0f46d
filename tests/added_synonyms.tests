// Groups of synonyms that the caller adds to others.

import colmatch { Matcher, Options, english_synonyms }
import ./helpers { columns, leaves }

fn expect_matched(a: Str, b: Str, synonyms: [List<Text>]) {
  expect leaves(Matcher(columns([a]), columns([b]), Options { synonyms })) == ["{a} > {b} (clear)"]
}

test "adding a synonym of postcode doesn't take zip away" {
  expect_matched(each("postcode", "PLZ"), "zip", english_synonyms + [["PLZ", "postcode"]])
}

test "groups are joined through one another, in any order" {
  german: List<List<Text>> = [["PLZ", "postcode"]]
  french: List<List<Text>> = [["CP", "PLZ"]]
  added = each(german + french, french + german)
  synonyms = each(english_synonyms + added, added + english_synonyms)
  expect_matched(each("postcode", "PLZ", "CP"), "zip", synonyms)
}

test "a plural or a longer phrase takes no synonym away either" {
  (a, b, added) = each(
    ("clients", "customer", ["Kunden", "clients"]),
    ("cities", "town", ["Citibank", "Citi"]),
    ("customer number", "client no", ["Kundennummer", "customer number"]),
  )

  expect_matched(a, b, english_synonyms + [added.map(phrase => copy phrase)])
}

test "a default synonym keeps its abbreviations" {
  added: List<List<Text>> = [["Auftraggeber", each("customer", "client")]]
  expect_matched("cust", "client", each(english_synonyms + added, added + english_synonyms))
}
