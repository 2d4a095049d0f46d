test "every usual way to write a name has the same words" {
  name = each("zip code 2", "ZIPCode2", "zipCode2", "ZIP_CODE_2", " Zip-Code (2) ", "zip.code.2")
  expect split(name) == ["zip", "code", "2"]
}

expect split("userIDs") == ["user", "ids"]
expect split("XMLAsset") == ["xml", "asset"]
expect split("Prénom") == ["prenom"] and split("Pre\u{301}nom") == ["prenom"]
expect split("ДатаРождения") == ["дата", "рождения"]
expect split("顧客_名前") == ["顧客", "名前"]
expect split("जन्म तिथि").size == 2
expect split("\u{feff}id") == ["id"]
expect split(" # ") == ["#"]
expect split(" ") == []
expect split("Q01_100_00") == ["q", "1", "100", "0"] and split(each("Q٠٧", "Q០៧")) == ["q", "7"]
expect split("(%)") == ["%"] and split("*") == ["*"]

test "the signs of a name are counted, wherever they stand" {
  expect signs(each("+ Rate %", "rate_%+", "Rate (％＋)")) == "%+"
  expect signs("C++") == "++" and signs("C#") == "#" and signs("₹ or £") == "£₹"
  expect signs("a-b_c.d*e/f&g?") == ""
}

expect letters("Unit-Price ($)") == "unitprice" and letters("#") == ""
expect letters("Q 1.1 a") == letters("q1_1a") and letters("Q1_1") != letters("Q11")
expect after(letters("Q1_2"), "q1") == "2" and after("q12", "q1") is none

fn alike(a: Str, b: Str) -> Int { likeness(a.char_list(), b.char_list()) }

test "plurals, abbreviations and typing slips are alike" {
  expect alike("city", "city") == 1000
  expect alike("id", "ids") == 950 and alike("cities", "city") == 950
  expect alike("cust", "customer") == 800
  expect alike("address", each("adress", "addrses", "addrass", "addresx")) == 600
  expect alike("qty", "quantity") == 700
}

test "short words and numbers that only look close aren't alike" {
  expect alike("date", "data") == 0 and alike("id", "idea") == 0
  expect alike("100", "1000") == 0 and alike("cat", "contact") == 0
  expect alike("billing", "shipping") == 0
}

test "any two names can be compared, in either order" (a: Text, b: Text) {
  expect alike(a, b) == alike(b, a)
  for word in split(a) {
    for other in split(b) { expect alike(word, other) == alike(other, word) }
  }
}

// An alphabet's vowels, and four of its consonants.
table Alphabet | vowels: Str        | consonants: Str {
  latin        | "aeiouáèïôüåæøœıə" | "kltm"
  greek        | "αεηιουωάέήϊ"      | "κλτμ"
  cyrillic     | "аеёиоуыэюяіїє"    | "клтм"
}

test "only a word without vowels is a contraction, in any alphabet" (alphabet: Alphabet, at: u8) {
  vowels = alphabet.vowels.char_list()
  vowel = vowels[at % vowels.size]
  [k, l, t, m] = alphabet.consonants.char_list() else panic("there are four")
  long = split("{k}{l}{vowel}{t}{t}{m}")[0]
  expect alike(split("{k}{t}{m}")[0], long) == contracted
  expect alike(split("{k}{vowel}{m}")[0], long) == 0
}

test "invisible characters at either end of a name change none of its words" (
  before: List<u8>,
  after: List<u8>,
) {
  unseen = "\u{feff}\u{200b}\u{200d}\u{200e}\u{2060}\u{ad}\u{0}\u{1a}\u{a0}\t ".char_list()
  name = each("", "*", "#", "zip code")
  [start, end] = [before, after].map(
    picks => picks.map(at => "{unseen[at % unseen.size]}").join("")
  ) else panic("there are two")
  expect split(start + name + end) == split(name)
}
