// Rewrites the different ways of saying a thing as one of them.

import ./words

// In each group, every phrase stands for the first.
pub const english: List<List<Text>> = [
  ["first name", "given name", "forename", "fname"],
  ["last name", "family name", "surname", "lname"],
  ["birth date", "date of birth", "birthday", "dob"],
  ["email", "email address", "mail"],
  ["phone", "phone number", "telephone", "telephone number", "tel"],
  ["postcode", "postal code", "zip", "zip code"],
  ["city", "town"],
  ["state", "province"],
  ["company", "organization", "organisation", "org"],
  ["customer", "client"],
  ["supplier", "vendor"],
  ["shipping", "delivery", "ship to"],
  ["billing", "bill to"],
  ["number", "no", "nr", "num"],
  ["id", "identifier"],
  ["url", "link", "website"],
  ["note", "comment", "remark"],
]

pub type Synonyms {
  // A phrase's key is its words run together, so "zip code" also covers "zipcode".
  meanings: Map<Text, List<Text>>,
  longest_key: Size,
}

// A phrase that's in several groups belongs to the last of them.
pub fn Synonyms.new(groups: [List<Text>]) -> Synonyms {
  var synonyms = Synonyms { meanings: Map(), longest_key: 0 }
  for group in groups {
    phrases = group.map(phrase => words.split(phrase)).filter(phrase => not phrase.is_empty())
    for phrase in phrases {
      key = words.run_together(phrase)
      synonyms.meanings[key] = phrases[0]
      synonyms.longest_key = max(synonyms.longest_key, key.size)
    }
  }

  synonyms
}

// Returns the ways to write a name with its words run together: as it is, in the singular, and as
// each synonym.
pub fn Synonyms.keys_for(self, name: [Text]) -> List<Text> {
  key = words.run_together(name)
  meaning = @meaning_of(key) else return words.forms(key)
  words.forms(key)
    + @meanings.filter_map((other, found) => if found == meaning { copy other } else { none })
}

// Takes the words of a phrase or its plural, run together.
fn Synonyms.meaning_of(self, key: Str) -> List<Text>? {
  words.forms(key).filter_map(form => @meanings.get(form)).first()
}

// Replaces each phrase or its plural among a name's words, from the left, taking the longest that
// fits.
pub fn Synonyms.rewrite(self, name: [Text]) -> List<Text> {
  var rewritten = List<Text>(), at = 0
  while at < name.size {
    var meaning: List<Text> = [name[at]], used = 1, key = ""
    for index, word in name[at..] {
      words.run_on(edit key, word)
      if words.forms(key).all(form => form.size > @longest_key) { break }
      if @meaning_of(key) is some(found) { (meaning, used) = (found, index + 1) }
    }

    rewritten.append(meaning)
    at += used
  }

  rewritten
}
