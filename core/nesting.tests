import ./schema { Field }
import ./synonyms { Synonyms }

fn group(name: Str, children: [Field]) -> Field { Field { name, children } }

fn plain(names: [Str]) -> List<Field> { names.map(name => Field { name }) }

// What's found for the last field of a schema, as labels.
fn of_last(fields: [Field], names: [Str] = []) -> (List<Text>, List<Text>) {
  own = Schema(fields)
  both = readings.both(own, Schema(plain(names)), Synonyms(synonyms.english))
  Nesting { outer, named } = find(:source, own, both)[own.fields.size - 1]
  (
    outer.map(id => own.label(id)).sorted(),
    named.map((name, id) => "{names[name]}: {own.label(id)}").sorted(),
  )
}

test "namesakes are found in each group further out, and not beside the field or off its path" {
  lines = group("lines", plain(["ID", "id"]))
  order =
    group("order", plain(["identifier", "order_id", "date"]) + [group("x", plain(["id"])), lines])
  expect of_last(plain(["id"]) + [order]).0 == ["id", "order.identifier", "order.order_id"]
}

test "a group is no namesake of a plain field" {
  expect of_last([group("id", plain(["x"])), group("order", plain(["id"]))]).0.is_empty()
}

test "a name points to the nearest group that it spells out, or then has a word of" {
  order = group("order", plain(["id"]) + [group("line_items", plain(["id"]))])
  names: List<Str> = [
    "id", "item_id", "order_id", "orderid", "orderly", "order_item_id", "line_item_id",
  ]
  expect of_last([order], names).1 == [
    "line_item_id: order.line_items",
    "order_id: order",
    "order_item_id: order.line_items",
    "orderid: order",
  ]
}

test "a group's words don't count if they're part of the field's own name" {
  customer = group("customer", plain(["client_no"]) + [group("orders", plain(["client_no"]))])
  names: List<Str> = ["client_no", "customer_no", "customer_number", "customer_client_no"]
  expect of_last([customer], names).1 == ["customer_client_no: customer"]
}
