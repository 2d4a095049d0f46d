// Fields that are alike but for the groups that they lie in.

import colmatch { Field, Matcher, Status }
import ./helpers { column, columns, leaves, mapping, record, wrapped }

// A group with a street and a city, inside these extra levels.
fn place(name: Str, levels: [Str] = [], cities: [Str] = []) -> Field {
  record(name, wrapped(levels, [column("street"), column("city", cities)]))
}

// What `leaves` says if the street and the city of one group go to those of another.
fn moved(from: Str, to: Str, status: Status) -> List<Text> {
  ["{from}.street > {to}.street ({status})", "{from}.city > {to}.city ({status})"]
}

fn confirm_groups(edit matcher: Matcher, groups: [(Str, Str)]) {
  for (source, target) in groups { matcher.confirm(matcher.pair([source], [target])) }
}

test "an extra level doesn't send billing to shipping" {
  path = each("address", "details.address")
  levels = path.split('.').list()
  flat = [place("billing"), place("shipping")]
  deep = each(
    [place("shipping", levels), place("billing", levels)],
    [place("billing", levels), place("shipping", levels)],
  )

  forward = mapping(Matcher(flat, deep))
  backward = mapping(Matcher(deep, flat))
  for group in ["billing", "shipping"] {
    expect forward.has("{group} > {group}") or forward.has("{group} > {group}.{path}")
    for field in ["street", "city"] {
      expect forward.has("{group}.{field} > {group}.{path}.{field}")
      expect backward.has("{group}.{path}.{field} > {group}.{field}")
    }
  }
}

test "groups that nothing tells apart are ambiguous until they're confirmed" {
  var matcher =
    Matcher([place("a"), place("b")], [place("x", ["address"]), place("y", ["address"])])
  expect leaves(matcher)
    == moved("a", "x.address", :ambiguous) + moved("b", "y.address", :ambiguous)

  confirm_groups(edit matcher, [("a", "y"), ("b", "x")])
  expect leaves(matcher) == moved("a", "y.address", :clear) + moved("b", "x.address", :clear)
}

test "a group of the same name beats one of the same shape" {
  matcher = Matcher([place("shipping")], [place("billing"), place("shipping", ["address"])])
  [group, street, city] = mapping(matcher) else panic("all three are matched")
  expect group == "shipping > shipping" or group == "shipping > shipping.address"
  expect street == "shipping.street > shipping.address.street"
  expect city == "shipping.city > shipping.address.city"
}

test "confirmed groups outweigh a shared sample" {
  var matcher = Matcher(
    [place("billing", [], ["Oslo"]), place("shipping", [], ["Lima"])],
    [place("shipping", ["address"], ["Oslo"]), place("billing", ["address"], ["Lima"])],
  )

  confirm_groups(edit matcher, [("billing", "billing"), ("shipping", "shipping")])
  expect leaves(matcher)
    == moved("billing", "billing.address", :clear) + moved("shipping", "shipping.address", :clear)
}

test "confirming a group doesn't fence its fields in" {
  var matcher = Matcher(
    [record("billing", columns(["street", "city", "email"]))],
    [place("billing", ["address"]), column("email")],
  )

  confirm_groups(edit matcher, [("billing", "billing")])
  expect leaves(matcher)
    == moved("billing", "billing.address", :clear) + ["billing.email > email (clear)"]
}
