// Splits a name into words, and says how alike two words are.

import text_search
import unicode
import ./scores { Score, full }

type CharClass = upper | lower | digit | mark | separator

fn class_of(c: Char) -> CharClass {
  if unicode.is_upper(c) { return :upper }
  if unicode.is_letter(c) { return :lower }
  if unicode.is_digit(c) { return :digit }
  is_mark = unicode.category(c) is :nonspacing_mark | :spacing_mark | :enclosing_mark
  if is_mark { :mark } else { :separator }
}

// Whether a character begins a word, given the classes of the ones around it.
table starts_word(before: CharClass, current: CharClass, after: CharClass) -> Bool {
  :separator | _      | _      => true
  _          | :mark  | _      => false
  :digit     | :digit | _      => false
  :digit     | _      | _      => true
  _          | :digit | _      => true
  :lower     | :upper | _      => true
  :upper     | :upper | :lower => true
  _          | _      | _      => false
}

// Returns a name's words in lower case and without accents, so that "ZIPCode2" and "zip_code_2"
// have the same ones. A number has no leading zeros. A name with no letters or digits is a word by
// itself, or its signs are.
pub fn split(name: Str) -> List<Text> { split_padded(name).map(without_padding) }

// The same, with each number's leading zeros.
pub fn split_padded(name: Str) -> List<Text> {
  chars = unicode.nfkc(name).char_list()
  var words = List<Text>(), before = CharClass.separator
  for at, c in chars {
    current = class_of(c)
    if current is not :separator {
      if starts_word(before, current, class_after(chars, at)) { words.push("") }
      edit word = words[words.size - 1]
      if unicode.digit_value(c) is some(digit) { word.add_int(digit) } else { word.push_char(c) }
    }

    before = current
  }

  if words.is_empty() and signs(name) != "" { return [signs(name)] }
  if words.is_empty() {
    words = unicode.words(visible(name)).map(symbols => copy symbols)
  }

  words.map(word => text_search.fold(word))
}

fn without_padding(word: Str) -> Text {
  if not is_number(word) { return word }
  rest = word[word.bytes.skip(0, "0")..]
  if is_number(rest) { rest } else { "0{rest}" }
}

// Takes a word from `split`, which writes the digits of any script in ASCII.
pub fn is_number(word: Str) -> Bool { word.bytes.first() is some(byte) and byte.is_digit() }

// Joins words with nothing between them, but for a space between two digits, so that "Q1_1" isn't
// "Q11".
pub fn run_together(words: [Text]) -> Text {
  var letters = ""
  for word in words { run_on(edit letters, word) }
  letters
}

pub fn run_on(edit letters: Text, word: Str) {
  if ends_in_digit(letters) and is_number(word) { letters.push(' ') }
  letters.add(word)
}

// Undoes `run_on`, if some letters begin with these and that cuts no number in two.
pub fn after(letters: Str, start: Str) -> Str? {
  from letters

  rest = try letters.strip_prefix(start)
  if ends_in_digit(start) and is_number(rest) { none } else { rest.trim_start() }
}

fn ends_in_digit(letters: Str) -> Bool { letters.bytes.last() is some(byte) and byte.is_digit() }

// Puts a space for each character that shows nothing, such as a file's byte order mark.
fn visible(name: Str) -> Text {
  var shown = ""
  for c in name.chars {
    shown.push_char(if unicode.category(c) is :format | :control { ' ' } else { c })
  }

  shown
}

// Returns the signs in a name, in an order that doesn't depend on where they stand.
pub fn signs(name: Str) -> Text {
  var signs = ""
  for c in unicode.nfkc(name).char_list().sorted() {
    if c is '%' | '#' | '+' or unicode.category(c) is :currency_symbol { signs.push_char(c) }
  }

  signs
}

// Returns a name's words run together, or nothing if it has only signs and punctuation.
pub fn letters(name: Str) -> Text {
  has_any = unicode.nfkc(name).char_list().any(c => class_of(c) is not :separator)
  if has_any { run_together(split(name)) } else { "" }
}

// The "s" of "IDs" is a plural, and doesn't make "Ds" a word.
fn class_after(chars: [Char], at: Size) -> CharClass {
  next = chars.get(at + 1) else return :separator
  ends_word = not (chars.get(at + 2) is some(c) and class_of(c) is :lower)
  if next == 's' and ends_word { :separator } else { class_of(next) }
}

// Words that score less than this aren't the same word, even in short.
pub const contracted: Score = 700

pub fn likeness(a: [Char], b: [Char]) -> Score {
  claim never panics

  if a.size <= b.size { likeness_by_size(a, b) } else { likeness_by_size(b, a) }
}

fn likeness_by_size(short: [Char], long: [Char]) -> Score {
  require short.size <= long.size

  if short == long { return full }

  // Numbers that are nearly the same, such as those of "q100" and "q1000", mean different things.
  if short.size < 2 or short[0] != long[0] or unicode.is_digit(short[0]) { return 0 }
  if is_plural(short, long) { return 950 }
  if short.size >= 3 and long[..short.size] == short { return 800 }
  if short.size >= 3 and is_contraction(short, long) { return contracted }

  // This may be a slip of the finger, or another word altogether, as "county" is to "country".
  if short.size >= 5 and is_one_edit_apart(short, long) { 600 } else { 0 }
}

fn is_plural(short: [Char], long: [Char]) -> Bool {
  stem = shared_prefix(short, long)
  match (short[stem..], long[stem..]) {
    ([], ['s']) | ([], ['e', 's']) | (['y'], ['i', 'e', 's']) => true
    else => false
  }
}

// Returns a word, and then those that it may be the plural of.
pub fn forms(word: Str) -> List<Text> {
  var forms: List<Text> = [word]
  for (plural, singular) in [("s", ""), ("es", ""), ("ies", "y")] {
    if word.strip_suffix(plural) is some(stem) and not stem.is_empty() {
      forms.push(stem + singular)
    }
  }

  forms
}

// Whether one letter was added, changed, or swapped with the next.
fn is_one_edit_apart(short: [Char], long: [Char]) -> Bool {
  if long.size > short.size + 1 { return false }
  stem = shared_prefix(short, long)
  match (short[stem..], long[stem..]) {
    (rest, [_, ..]) if short.size < long.size => rest == long[stem + 1..]
    ([a, b, ..], [c, d, ..]) if a == d and b == c => short[stem + 2..] == long[stem + 2..]
    else => short[stem + 1..] == long[stem + 1..]
  }
}

// Those of the Latin, Greek and Cyrillic alphabets, once their accents are gone.
const vowels: List<Char> = "aeiouαεηιουωаеиоуыэюяіє".char_list()

// Whether `short` is `long` without its vowels and perhaps other letters, as "qty" is of
// "quantity".
fn is_contraction(short: [Char], long: [Char]) -> Bool {
  require not short.is_empty()

  if short[1..].any(c => vowels.has(c)) { return false }
  var found = 0
  for c in long {
    if short.get(found) == c { found += 1 }
  }

  found == short.size
}

fn shared_prefix(a: [Char], b: [Char]) -> Size {
  claim result <= a.size and result <= b.size

  var size = 0
  while size < a.size and size < b.size and a[size] == b[size] { size += 1 }
  size
}
