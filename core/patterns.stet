// Recognizes what one sample value looks like. These are hints for a comparison, and don't
// validate anything.

import addr
import text_search
import unicode

pub type Format =
  | email
  | url
  | uuid
  | ip_address
  | date
  | time
  | phone
  | boolean
  | number
  | code
  | text

const digits = ascii_set("0123456789")
const hex_digits = ascii_set("0123456789abcdef")
const phone_marks = ascii_set("0123456789+-(). ")
const number_marks = ascii_set("0123456789.,'")
const decimal_marks = ascii_set(".,")
const date_separators = ascii_set("-/.")
const month_separators = ascii_set("-/., ")

const months: List<Text> = [
  "january", "february", "march", "april", "may", "june", "july", "august", "september", "october",
  "november", "december",
]

const no_values: List<Text> = [
  "null",
  "none",
  "nil",
  "na",
  "n/a",
  "#n/a",
  "nan",
  `\n`,
  "undefined",
  "unknown",
]

// Returns the spelling by which two values are compared, or none if the sample stands for no value.
pub fn normalize(sample: Str) -> Text? {
  value = text_search.fold(unicode.trim(sample))
  if is_made_of(value, "-") or no_values.has(value) { none } else { value }
}

// Takes a value from `normalize`.
pub fn format_of(value: Str) -> Format {
  is_one_word = not value.has(' ')
  if is_one_word and (value.contains("://") or value.starts_with("www.")) { return :url }
  if is_one_word and value.cut('@').1 is some(domain) and domain.has('.') { return :email }
  if is_uuid(value) { return :uuid }
  if addr.parse(value) is not none { return :ip_address }
  if is_date_in_digits(value) or is_date_in_words(value) { return :date }
  if is_time(value) { return :time }
  if value is "true" | "false" | "yes" | "no" | "y" | "n" { return :boolean }
  if is_phone(value) { return :phone }
  if is_number(value) { return :number }
  if is_one_word and value.bytes.any(byte => byte.is_digit()) { :code } else { :text }
}

fn is_made_of(value: Str, marks: AsciiSet) -> Bool { value.bytes.all(byte => marks.has(byte)) }

fn leading_digits(value: Str) -> Int { value.bytes.skip(0, digits) }

fn is_uuid(value: Str) -> Bool {
  value.split('-').map(part => part.size) == [8, 4, 4, 4, 12]
    and value.split('-').all(part => is_made_of(part, hex_digits))
}

// A time may follow, so that timestamps count as dates.
fn is_date_in_digits(value: Str) -> Bool {
  [first, second, third, ..] = value.split_in(date_separators) else return false
  if not is_made_of(first, digits) or not is_made_of(second, digits) { return false }
  (first.size, second.size, leading_digits(third)) is (4, 1..=2, 1..=2) | (1..=2, 1..=2, 2 | 4)
}

fn is_date_in_words(value: Str) -> Bool {
  parts = value.split_in(month_separators).filter(part => not part.is_empty())
  [first, second, third, ..] = parts else return false
  leading_digits(third) > 0
    and (leading_digits(first) > 0 and is_month(second)
      or is_month(first) and leading_digits(second) > 0)
}

fn is_month(word: Str) -> Bool {
  word.size >= 3 and months.any(month => month.starts_with(word))
}

fn is_time(value: Str) -> Bool {
  (hour, some(rest)) = value.cut(':') else return false
  1 <= hour.size <= 2 and is_made_of(hour, digits) and leading_digits(rest) == 2
}

// Bare digits could be anything, so a phone number needs a plus sign or its punctuation.
fn is_phone(value: Str) -> Bool {
  is_made_of(value, phone_marks)
    and 7 <= digit_count(value) <= 15
    and (not is_number(value) or value.starts_with("+") and is_made_of(value[1..], digits))
}

// A number may have a sign, separators, and a currency or percent sign.
fn is_number(value: Str) -> Bool {
  amount = unicode.trim_where(value, is_sign)
  is_made_of(amount, number_marks) and amount.bytes.any(byte => byte.is_digit())
}

fn is_sign(c: Char) -> Bool {
  c is '+' | '-' | '%' | ' ' or unicode.category(c) is :currency_symbol
}

// Whether a value is a number of one or two digits, but for its signs and any zeros after its point
// or comma. Accounts put a negative one in brackets.
pub fn is_small_number(value: Str) -> Bool {
  amount = unicode.trim_where(value, c => is_sign(c) or c is '#' | '(' | ')')
  (whole, fraction) = amount.cut_in(decimal_marks)
  is_number(amount) and (amount.size <= 2 or whole.size <= 2 and is_made_of(fraction else "", "0"))
}

// Returns what a sample counts as in a comparison, if that's something plainer. An amount in
// brackets would pass for a code, and a zero with a unit for a text that few fields share.
pub fn plainer(sample: Str) -> Text? {
  signed = with_minus(sample) else return bare_zero(sample)
  bare_zero(signed) else signed
}

fn with_minus(sample: Str) -> Text? {
  (before, some(rest)) = sample.cut('(') else return none
  (inside, some(after)) = rest.cut(')') else return none
  amount = unicode.trim(inside)
  unbracketed = "{before}{amount}{after}"
  number: Str = without_word(unbracketed) else unbracketed
  is_negative = is_amount(number) and digit_count(number) <= digit_count(amount)
  if is_negative { "{before}-{amount}{after}" } else { none }
}

fn bare_zero(sample: Str) -> Text? {
  if not sample.has('0') { return none }
  number = try without_word(sample)
  is_zero = not number.bytes.any(byte => byte is '1'..='9') and is_amount(number)
  if is_zero { copy number } else { none }
}

fn is_amount(sample: Str) -> Bool {
  normalize(sample) is some(value) and (format_of(value) is :number or is_small_number(value))
}

// Returns the rest of a sample that begins or ends with a word.
fn without_word(sample: Str) -> Str? {
  whole = unicode.trim(sample)
  parts = unicode.words(whole)
  (first, last) = (try parts.first(), try parts.last())
  if is_word(first) { return unicode.trim(whole.trim_prefix(first)) }
  if is_word(last) { unicode.trim(whole.trim_suffix(last)) } else { none }
}

// A unit may have other characters too, as "US$" and "m2" do.
fn is_word(part: Str) -> Bool {
  part[..part.bytes.find_in(digits) else part.size].char_list().any(c => unicode.is_letter(c))
}

fn digit_count(text: Str) -> Int { text.bytes.count(byte => byte.is_digit()) }

// Returns a sample's layout, such as "AAA-9999" for "SKU-0042" and "Aa Aa" for "Ann Lee". Lengths
// that vary within a field are left out: those of lower-case words, of a decimal's whole part, and
// of sentences.
pub fn shape_of(sample: Str, format: Format) -> Text {
  if unicode.words(sample).size > 4 { return "sentence" }
  var shape = ""
  for c in unicode.trim(sample).chars {
    if unicode.is_digit(c) {
      shape.push('9')
    } else if unicode.is_upper(c) {
      shape.push('A')
    } else if not unicode.is_letter(c) {
      shape.push_char(c)
    } else if not shape.ends_with("a") {
      shape.push('a')
    }
  }

  if format is :number and shape.cut_last('.') is (whole, some(fraction)) {
    return "{whole.replace("9", "").replace(",", "")}.{fraction}"
  }

  shape
}
