// Names that are alike but for their signs.

import colmatch { Field, Matcher, Options, Pair, Score }
import ./helpers { column, columns, leaves, mapping, record, wrapped }
import ./trials { Trial }

test "a rate isn't swapped with an amount" {
  matcher = Matcher(
    columns(["Discount %", "Discount $", "C++", "C#"]),
    columns(["C#", "C++", "Discount $", "Discount %"]),
  )

  expect leaves(matcher) == [
    "Discount % > Discount % (clear)",
    "Discount $ > Discount $ (clear)",
    "C++ > C++ (clear)",
    "C# > C# (clear)",
  ]
}

test "having no signs counts as having the same" {
  matcher = Matcher(columns(["Margin", "Margin %"]), columns(["margin_%", "margin"]))
  expect leaves(matcher) == ["Margin > margin (clear)", "Margin % > margin_% (clear)"]
}

test "a sign alone doesn't stop a match, and other punctuation makes no difference" {
  matcher = Matcher(
    columns(["Discount %", "First Name*", "e-mail"]),
    columns(["email", "first_name", "discount"]),
  )

  expect leaves(matcher) == [
    "Discount % > discount (clear)",
    "First Name* > first_name (clear)",
    "e-mail > email (clear)",
  ]
}

test "a field's own signs outweigh a shared sample" {
  matcher = Matcher(
    [column("Discount %", ["12.5"])],
    [column("Discount $", ["12.5"]), column("Discount %", ["7"])],
  )

  expect leaves(matcher) == ["Discount % > Discount % (clear)"]
}

test "a name that's only a sign wins over another sign, even by a wide margin" {
  numbers = ["1001", "1002"]
  matcher = Matcher(
    [column("#", numbers)],
    [column("%", numbers), column("(#)", numbers)],
    Options { margin: 200 },
  )
  expect leaves(matcher) == ["# > (#) (clear)"]
}

test "a name with other signs is still a second choice" {
  matcher = Matcher(columns(["Discount %", "Discount %"]), columns(["Discount $", "Discount %"]))
  expect mapping(matcher) == ["Discount % > Discount %", "Discount % > Discount $"]
}

test "the signs of groups say where their fields go" {
  quarters = columns(["q1", "q2"])
  matcher = Matcher(
    [record("Growth %", quarters)],
    [record("Growth $", quarters), record("Growth %", wrapped(each([], ["2026"]), quarters))],
  )

  expect mapping(matcher).size == 3 and mapping(matcher).all(line => not line.contains("$"))
}

test "a sign doesn't pull a field out of its group" {
  group = each("buyer", "person")
  matcher = Matcher(
    [record("buyer", columns(["name", "email", "phone"]))],
    [
      record("warehouse", columns(["code", "phone"])),
      record(group, columns(["name", "email", "phone #"])),
    ],
  )

  expect leaves(matcher).has("buyer.phone > {group}.phone # (clear)")
}

// The rest draws whole families of such names.

table Sign    | text: Str {
  nothing     | ""
  percent     | "%"
  hash        | "#"
  plus        | "+"
  two_pluses  | "++"
  dollar      | "$"
  euro        | "€"
  yen_percent | "¥%"
}

// The same name, a synonym, an abbreviation, half of it, another name, and none.
table Stem | text: Str {
  same     | "phone"
  synonym  | "tel"
  short    | "phon"
  longer   | "home phone"
  unlike   | "weight"
  blank    | ""
}

type Style = suffix | bracketed | prefix
type Content = nothing | phones | words

// A column. Its style changes only the case, the spaces and the punctuation of its name.
type Column { stem: Stem, sign: Sign, style: Style, content: Content }
type Columns = List<Column> where it.size <= 6

fn Column.field(self) -> Field {
  name = match @style {
    :suffix => "{@stem.text} {@sign.text}"
    :bracketed => "{@stem.text.upper_ascii()}_({@sign.text})"
    :prefix => "{@sign.text}{@stem.text}*"
  }

  match @content {
    :nothing => column(name)
    :phones => column(name, ["+47 555 01 001"])
    :words => column(name, ["none given"])
  }
}

// Whether `other` is like this column but for its sign, and has the sign that's wanted.
fn Column.gives_way_to(self, other: Column, wanted: Sign) -> Bool {
  other.stem == @stem and other.content == @content and other.sign == wanted and @sign != wanted
}

test "no field gets other signs while an equal candidate with its own is free" (
  drawn: Columns,
  twins: List<(u8, Sign, Style)>,
  sources: Columns,
  rejections: List<(u8, u8)>,
  threshold: Score,
) {
  if drawn.is_empty() or sources.is_empty() { return }
  var targets: List<Column> = drawn
  for (at, sign, style) in twins.first_items(6) {
    targets.insert(at % 2 * targets.size, Column { ..drawn[at % drawn.size], sign, style })
  }

  a = sources.map(each => each.field())
  b = targets.map(each => each.field())
  options = Options { threshold: each(0, 400, threshold) }
  var trial = Trial.in_order(a, b, options)
  for (source, target) in rejections.first_items(4) {
    trial.reject_pair(Pair { source: source % a.size, target: target % b.size })
  }

  pairs = trial.propose().matches.map(found => found.pair)
  for pair in pairs {
    for target, other in targets {
      is_free = not pairs.any(taken => taken.target == target)
        and not trial.is_rejected(Pair { ..pair, target })

      expect not (is_free and targets[pair.target].gives_way_to(other, sources[pair.source].sign))
    }
  }
}

test "a convincing candidate with a field's own signs is its clear match" (
  source: Column,
  target: Column,
  margin: u8,
) {
  if source.sign == target.sign { return }
  right = Column { ..target, sign: source.sign }.field()
  options = Options { margin: each(50, margin) }
  alone = Matcher([source.field()], [right], options).propose().matches

  // Side by side, or in two groups that nothing else tells apart.
  targets = each([target.field(), right], [record("x", [target.field()]), record("y", [right])])
  matcher = Matcher([source.field()], targets, options)
  for found in matcher.propose().matches {
    expect found.pair.target == matcher.target().fields.size - 1 and found.status == :clear
  }

  if targets[1] == right { expect matcher.propose().matches.size == alone.size }
}

test "with no better candidate, a sign changes no score" (source: Column, target: Column) {
  // A name that's only a sign is a word by itself.
  if source.stem is :blank or target.stem is :blank { return }
  signed = Matcher([source.field()], [target.field()])
  bare = Matcher(
    [Column { ..source, sign: :nothing }.field()],
    [Column { ..target, sign: :nothing }.field()],
  )
  expect signed.propose() == bare.propose()
}
