// A name with other signs, beside a similar one that has the field's own.

import colmatch { Field, Matcher, Options, Pair }
import ./helpers { Cutoffs, column, evidence_for, free_score, leaves, schema, wrapped }
import ./trials { Trial, expect_clear }

test "a percentage isn't imported as an amount" {
  right = each("Disc %", "Discounts %")
  expect_clear("Discount %", "Discount $, {right}", [("Discount %", copy right)])
}

test "the amount is still matched once the percentage is rejected, or taken" {
  var matcher = Matcher(schema("Discount %"), schema("Discount $, Disc %"))
  matcher.reject(matcher.pair(["Discount %"], ["Disc %"]))
  expect leaves(matcher) == ["Discount % > Discount $ (clear)"]

  expect_clear("Discount %, Disc %", "Discount $, Disc %", [
    ("Discount %", "Discount $"),
    ("Disc %", "Disc %"),
  ])
}

test "two such names don't count as taken by each other's mistake" {
  expect_clear("Discount %, Disc $", "Discount $, Disc %", [
    ("Discount %", "Disc %"),
    ("Disc $", "Discount $"),
  ])
}

test "a group takes its fields along to the name with its own signs" {
  expect_clear(`Discount %{gross, net}`, `Discount ${gross, net}, Disc %{gross, net}`, [
    ("Discount %.gross", "Disc %.gross"),
    ("Discount %.net", "Disc %.net"),
  ])
}

test "a candidate doesn't count if it's elsewhere, or differs by more, or a name has no signs" {
  (field, wrong, other) = each(
    ("Discount %", "Discount $", `row{Disc %}`),
    ("Discount %", "Discount $", "Discount Limit %"),
    ("Net Discount %", "Net Discount $", "Net Discount Limit %"),
    ("Discount %", "Discount $", "Discuont %"),
    ("Discount %", "Discount", "Disc %"),
    ("Discount", "Discount $", "Disc"),
  )

  expect_clear(field, "{wrong}, {other}", [(copy field, copy wrong)])
}

// The rest draws whole families of such names.

table Sign | text: Str {
  percent  | "%"
  dollar   | "$"
  hash     | "#"
}

// Each of the first five is a plural, a synonym or an abbreviation of each other one.
table Stem | text: Str {
  plain    | "customer"
  plural   | "Customers"
  synonym  | "client"
  short    | "cust"
  shorter  | "cus"
  unlike   | "weight"
}

type Column { stem: Stem, sign: Sign }
type Columns = List<Column> where it.size <= 5

fn Column.field(self) -> Field { column("{@stem.text} {@sign.text}") }

// Whether a field should rather have another column than this one.
fn Column.gives_way_to(self, other: Column, field: Column) -> Bool {
  (@stem is :unlike) == (other.stem is :unlike) and other.sign == field.sign and @sign != field.sign
}

// The columns lie at the top, or in groups.
type Sheets { sources: Columns, targets: Columns, is_source_nested: Bool, is_target_nested: Bool }

test "no field gets other signs while a similar candidate with its own is convincing and free" (
  drawn: Sheets,
  rejections: List<(u8, u8)>,
  cutoffs: Cutoffs,
) {
  Sheets { sources, targets, is_source_nested, is_target_nested } = drawn
  if sources.is_empty() or targets.is_empty() { return }

  // A group comes before its columns, which then start at 1.
  a = wrapped(if is_source_nested { ["row"] } else { [] }, sources.map(each => each.field()))
  b = wrapped(if is_target_nested { ["line"] } else { [] }, targets.map(each => each.field()))
  (first_source, first_target) = (a[0].children.size.sign(), b[0].children.size.sign())
  pairs = List.filled_by(sources.size, row => {
    List.filled_by(targets.size, at => Pair {
      source: first_source + row,
      target: first_target + at,
    })
  })

  options = each(Options { runners_up: 99 }, cutoffs.options())
  var matcher = Matcher(a, b, options)
  for (row, at) in rejections.first_items(2) {
    matcher.reject(pairs[row % sources.size][at % targets.size])
  }

  proposal = matcher.propose()
  for found in proposal.matches {
    row = Size.of(found.pair.source - first_source) else continue
    at = Size.of(found.pair.target - first_target) else continue
    for left in proposal.unmatched_targets {
      other = Size.of(left.field - first_target) else continue
      if targets[at].gives_way_to(targets[other], sources[row]) {
        rival = pairs[row][other]
        expect matcher.is_rejected(rival) or free_score(proposal, rival) < options.threshold
      }
    }

    for left in proposal.unmatched_sources {
      other = Size.of(left.field - first_source) else continue
      if sources[row].gives_way_to(sources[other], targets[at]) {
        rival = pairs[other][at]
        expect matcher.is_rejected(rival) or free_score(proposal, rival) < options.threshold
      }
    }
  }
}

type Fate = free | rejected | confirmed_elsewhere | outbid

test "such a candidate is the clear match, and changes nothing if it can't be had" (
  stems: [Stem; 3],
  fate: Fate,
  cutoffs: Cutoffs,
) {
  [own, wrong, right] = stems
  if stems.has(:unlike) or wrong == right or fate is :outbid and own == right { return }
  var a = [Column { stem: own, sign: :percent }.field()].list()
  b = [
    Column { stem: wrong, sign: :dollar }.field(),
    Column { stem: right, sign: :percent }.field(),
  ]
  if fate is :confirmed_elsewhere | :outbid { a.push(b[1]) }

  options = each(Options { runners_up: 99 }, cutoffs.options())
  var trial = Trial.in_order(a, b, options)
  wrong_pair = Pair { source: 0, target: 0 }
  right_pair = Pair { source: 0, target: 1 }
  if fate is :rejected { trial.reject_pair(right_pair) }
  if fate is :confirmed_elsewhere { trial.confirm_pair(Pair { source: 1, target: 1 }) }

  proposal = trial.propose()
  if fate is :free and free_score(proposal, right_pair) >= options.threshold {
    [found] = proposal.matches else panic("the field is matched")
    expect found.pair == right_pair and found.evidence.ceiling is none
    expect found.status is :clear or found.score <= options.margin
  } else {
    expect evidence_for(proposal, wrong_pair).ceiling is none
  }
}
