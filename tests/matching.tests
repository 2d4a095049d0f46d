import colmatch { Matcher, Options }
import ./helpers { column, columns, ids, mapping, record, schema }

test "names alone are enough" {
  matcher = Matcher(
    columns(["Surname", "Given Name", "E-Mail", "qty", "cust_no", "Favourite colour"]),
    columns(["first_name", "last_name", "email", "customerNumber", "quantity", "weight"]),
  )

  expect mapping(matcher) == [
    "Surname > last_name",
    "Given Name > first_name",
    "E-Mail > email",
    "qty > quantity",
    "cust_no > customerNumber",
  ]

  proposal = matcher.propose()
  expect ids(proposal.unmatched_sources) == [5] and ids(proposal.unmatched_targets) == [5]
}

test "samples alone are enough, if they're distinctive" {
  matcher = Matcher(
    [
      column("", ["2026-03-01", "2026-04-12"]),
      column("", ["ann@example.com"]),
      column("", ["Oslo", "Lima", "Bern"]),
      column("", ["12", "7"]),
    ],
    [
      column("email", ["bo@example.org"]),
      column("city", ["Lima", "Oslo"]),
      column("age", ["41", "7"], :integer),
      column("joined", ["1999-12-31"], :date),
    ],
  )

  expect mapping(matcher) == [" > joined", " > email", " > city"]
}

test "groups with unlike names are matched by what's in them, and sort out their ids" {
  matcher = Matcher(
    [record("buyer", columns(["id", "email", "phone"])), record("item", columns(["id", "price"]))],
    [
      record("product", columns(["price", "id"])),
      record("person", columns(["phone", "id", "email"])),
    ],
  )

  expect mapping(matcher) == [
    "buyer > person",
    "buyer.id > person.id",
    "buyer.email > person.email",
    "buyer.phone > person.phone",
    "item > product",
    "item.id > product.id",
    "item.price > product.price",
  ]
}

test "a flat file is matched to a nested schema" {
  address = columns(["city", "postcode"])
  matcher = Matcher(columns(["Ship To Town", "Ship To ZIP", "Billing City", "Billing ZIP"]), [
    record("billing", address),
    record("shipping", address),
  ])

  expect mapping(matcher) == [
    "Ship To Town > shipping.city",
    "Ship To ZIP > shipping.postcode",
    "Billing City > billing.city",
    "Billing ZIP > billing.postcode",
  ]
}

test "a top-level match doesn't depend on its siblings being at the top level too" {
  var matcher = Matcher(columns(["total amount", "name", "email", "phone", "city"]), [
    column("total"),
    record("customer", columns(["name", "email", "phone", "city"])),
  ])

  matcher.confirm(matcher.pair(["phone"], ["customer", "phone"]))
  expect mapping(matcher).has("total amount > total")
}

test "a shared word and a common pattern don't add up to a match" {
  rest = columns(["id", "email"])
  matcher = Matcher(rest + [column("first name", ["Ann"])], rest + [column("last name", ["Lee"])])
  expect mapping(matcher) == ["id > id", "email > email"]
}

test "a misspelled name matches, but not ahead of one that has the right word" {
  expect mapping(Matcher(columns(["adress"]), columns(["address"]))) == ["adress > address"]

  matcher = Matcher(columns(["country"]), columns(["county", "country_code"]))
  expect mapping(matcher) == ["country > country_code"]
}

test "a match says what its evidence is" {
  source = [record("user", [column("mail", ["ann@example.com"])])]
  [parents, found] = Matcher(source, [record("user", [column("email", ["bo@example.org"])])])
      .propose().matches
    else panic("both fields are matched")

  expect found.evidence.name == 900 and found.evidence.values == 750
  expect found.evidence.parent == parents.score and parents.evidence.children == found.score
  expect found.evidence.siblings is none and found.evidence.children is none
}

test "incompatible kinds aren't paired, even with the same name" {
  source = [column("active", [], :date)]
  target = [column("active", [], :boolean)]
  expect mapping(Matcher(source, target, Options { threshold: 0 })) == ["active > active"]

  options = Options { threshold: 0, incompatible: [(:boolean, :date)] }
  expect mapping(Matcher(source, target, options)) == []
}

test "the caller can add synonyms" {
  options = Options { synonyms: colmatch.english_synonyms + [["postcode", "PLZ"]] }
  expect mapping(Matcher(columns(["PLZ"]), columns(["zip"]), options)) == ["PLZ > zip"]
}

test "a schema can be empty" {
  expect ids(Matcher(columns(["id"]), []).propose().unmatched_sources) == [0]
  expect ids(Matcher([], columns(["id"])).propose().unmatched_targets) == [0]
  expect mapping(Matcher([], [])) == []
}

test "unlike names with no samples gain nothing from their parents or siblings" {
  (a, b) = each(
    ("aaa, weight", "zzz, colour"),
    ("aaa, id", "zzz, id"),
    (`x{aaa}`, `y{zzz}`),
    (`order{aaa, id}`, `order{zzz, id}`),
  )

  matcher = Matcher(schema(a), schema(b), Options { runners_up: 9 })
  left = matcher.propose().unmatched_sources.flat_map(each => each.nearest)
  strangers = left.filter(each => {
    matcher.source().fields[each.pair.source].name == "aaa"
      and matcher.target().fields[each.pair.target].name == "zzz"
  })

  expect strangers.map(each => each.score) == [84]
}

test "a synonym may be a plural in -ies" {
  matcher =
    Matcher(schema(`deliveries{city}, returns{city}`), schema(`pickup{city}, shipping{city}`))
  expect mapping(matcher).has("deliveries.city > shipping.city")
}

test "the Russian for year isn't an abbreviation of that for city" {
  expect mapping(Matcher(columns(["год", "тлф"]), columns(["город", "телефон"])))
    == ["тлф > телефон"]
}

test "a header that's only a byte order mark is blank" {
  headers = columns(["\u{feff}", "name"])
  expect mapping(Matcher(headers, headers)) == ["name > name"]
}
