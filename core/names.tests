import ./schema { Field }

fn compared(source: Schema, target: Schema, groups: List<List<Text>> = []) -> Grid {
  known = Synonyms(groups)
  compare(source, target, readings.both(source, target, known), known)
}

fn score(a: Str, b: Str, groups: List<List<Text>> = []) -> Int {
  compared(Schema([Field { name: a }]), Schema([Field { name: b }]), groups).at(0, 0)
}

test "only the same name gets the full score" {
  expect score("first_name", each("FirstName", "firstname", "FIRST NAME")) == 1000
  expect score("first_name", "name_first") == 900
  expect score("cust_addr", "customer_address") == 720
}

test "an added word costs less than a word that disagrees" {
  expect score("email", "email_address") == 599
  expect score("first_name", "last_name") == 225
  expect score("email", "weight") == 0
}

test "a synonym scores a little less than the name itself" {
  expect score("Surname", "last_name", [["last name", "surname"]]) == 900
  expect score("Surname", "last_name") == 0
}

test "having a synonym doesn't hide a word's own plural or abbreviation" {
  groups: List<List<Text>> = [["customer", "client"], ["shipping", "delivery"]]
  expect score("clients", "client") == 855 and score("clients", "client", groups) == 900
  expect score("deliv_date", "delivery_date", groups) == score("deliv_date", "delivery_date")
}

test "synonyms may have other numbers, and lend them to no other name" {
  groups: List<List<Text>> = [["Q1_1", "Q7"], ["street", "address line 1"]]
  expect score("q1.1", "q7", groups) == 900 and score("Q11", "Q7", groups) == renumbered
  expect score("address_line_1", "street_2", groups) == renumbered
}

test "blank names have nothing in common" { expect score("", each("", " ", "id")) == 0 }

test "nor have names that are only accents" { expect score("´", each("´", "¨")) == 0 }

test "a flat name matches the nested field that its words lead to" {
  flat = Schema([Field { name: "order_billing_city" }])
  address: List<Field> = [Field { name: "city" }, Field { name: "zip" }]
  nested = Schema([
    Field {
      name: "order",
      children: [
        Field { name: "billing", children: address },
        Field { name: "shipping", children: address },
      ],
    },
  ])

  grid = compared(flat, nested)
  expect grid.at(0, nested.find(["order", "billing", "city"])) == 900
  expect grid.at(0, nested.find(["order", "shipping", "city"])) == 599
  expect grid.at(0, nested.find(["order", "billing", "zip"])) == 0
}

test "a name may be run together with its group's" {
  nested = Schema([Field { name: "customer", children: [Field { name: "id" }] }])
  expect compared(Schema([Field { name: "CUSTOMERID" }]), nested).at(0, 1) == 900
}

test "names score the same from either side" (a: List<Field>, b: List<Field>) {
  forward = compared(Schema(a), Schema(b))
  backward = compared(Schema(b), Schema(a))
  expect forward == Grid.filled_by(forward.rows, forward.columns, (x, y) => backward.at(y, x))
}
