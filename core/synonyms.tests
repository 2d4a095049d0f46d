fn rewritten(name: Str, groups: [List<Text>]) -> Text {
  Synonyms(groups).rewrite(words.split(name)).join(" ")
}

test "a phrase is found however it's spaced" {
  name = each("home_zip", "homeZipCode", "home zipcode", "Home Postal-Code")
  expect rewritten(name, english) == "home postcode"
}

expect rewritten("E-Mail Address 2", english) == "email 2"
expect rewritten("surname", english) == "last name"
expect rewritten("Clients", english) == "customer"
expect rewritten("zipper", english) == "zipper"

test "a group joins another that has one of its phrases" {
  expect rewritten(each("browser", "client"), english + [["browser", "client"]]) == "customer"
}

test "blank phrases and empty groups are ignored" {
  expect rewritten("plz", [[], ["", "postcode", "PLZ"]]) == "postcode"
}

test "whatever counts as the plural of a word has the word's synonyms" (letters: List<u8>) {
  // A single letter has no plural.
  stem = "xx" + letters.map(letter => "{Char(u8(Int('a') + letter % 26))}").join("")
  (word, plural) = each((stem, "{stem}s"), (stem, "{stem}es"), ("{stem}y", "{stem}ies"))
  expect words.likeness(word.char_list(), plural.char_list()) == 950
  expect rewritten("home {plural}", [["a", word]]) == "home a"
}
