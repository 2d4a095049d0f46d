import ./schema { Field }

fn score(a: List<Text>, b: List<Text>) -> Score? {
  source = Schema([Field { name: "", samples: a }])
  compare(source, Schema([Field { name: "", samples: b }])).at(0, 0)
}

test "a rare pattern says more than a common one" {
  expect score(["ann@example.com"], ["bo@example.org"]) == 750
  expect score(["SKU-0042"], ["ART-9001"]) == 650
  expect score(["Paris"], ["Smith"]) == 350
  expect score(["ann@example.com"], ["2027-01-07"]) == 0
}

test "a pattern counts for the share of samples that have it" {
  expect score(["ann@example.com", "withheld"], ["bo@example.org"]) == 375
}

test "a few examples match a long column that has them" {
  expect score(["Paris", "Oslo", "Rome", "Oslo", "Bern"], ["Oslo", "Bern"]) == 1000
  expect score(["Paris", "Oslo"], [" OSLO", "LIMA"]) == 250 + 325
}

test "sharing small numbers proves nothing" {
  expect score(["1", "2", "3"], ["1", "2", "3"]) == score(["1", "2", "3"], ["4", "5", "6"])
  expect score(["10115"], ["10115"]) == 900
}

test "empty samples are no evidence, for or against" {
  expect score([], ["Oslo"]) is none and score(["Oslo"], ["", "NULL"]) is none
  expect score(["Oslo", "", "null"], ["Oslo"]) == 1000
}

test "mixed formats can't exceed the full score" {
  mixed: List<Text> = List.filled(20, "ann@example.com") + ["Oslo", "Bern", "Rome"]
  expect score(mixed, mixed) == 1000
}

test "neither the side nor the order of samples matters" (a: List<Text>, b: List<Text>) {
  expect score(a, a + b) == score((a + b).reversed(), a)
}
