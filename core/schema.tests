fn order() -> Schema {
  Schema([
    Field { name: "id" },
    Field { name: "billing", children: [Field { name: "city" }, Field { name: "zip" }] },
    Field { name: "billing.city" },
  ])
}

test "fields are numbered with each one before its children" {
  schema = order()
  expect schema.fields.map(field => field.name) == ["id", "billing", "city", "zip", "billing.city"]
  expect schema.top_level == [0, 1, 4]
  expect schema.fields[1].children == [2, 3] and schema.fields[3].parent == 1
  expect schema.path(3) == ["billing", "zip"] and schema.label(3) == "billing.zip"
}

test "a dot in a name isn't a step in a path" {
  expect order().find(["billing", "city"]) == 2
  expect order().find(["billing.city"]) == 4
}

test "a path has to lead to exactly one field" {
  expect order().find(["city"]) fails :missing(_)
  expect order().find([]) fails :missing(_)

  twins = Schema([
    Field { name: "phone", children: [Field { name: "home" }] },
    Field { name: "phone", children: [Field { name: "work" }] },
  ])

  expect twins.find(["phone"]) fails :repeated(_)
  expect twins.find(["phone", "work"]) == 3
}

fn plain_paths(fields: [Field], above: List<Text>) -> List<List<Text>> {
  var paths = List<List<Text>>()
  for field in fields {
    path = above + [field.name]
    paths.push(path)
    paths.append(plain_paths(field.children, path))
  }

  paths
}

test "every field of any tree is kept, under its own path" (fields: List<Field>) {
  schema = Schema(fields)
  expect List.filled_by(schema.fields.size, id => schema.path(id)) == plain_paths(fields, [])
}
