fn rewritten(name: Str, groups: [List<Text>]) -> Text {
  Synonyms(groups).rewrite(words.split(name)).join(" ")
}

test "a phrase is found however it's spaced" {
  name = each("home_zip", "homeZipCode", "home zipcode", "Home Postal-Code")
  expect rewritten(name, english) == "home postcode"
}

expect rewritten("E-Mail Address 2", english) == "email 2"
expect rewritten("surname", english) == "last name"
expect rewritten("Clients", english) == "customer"
expect rewritten("zipper", english) == "zipper"

test "a later group takes a phrase from an earlier one" {
  expect rewritten("client", english + [["browser", "client"]]) == "browser"
}

test "blank phrases and empty groups are ignored" {
  expect rewritten("plz", [[], ["", "postcode", "PLZ"]]) == "postcode"
}
