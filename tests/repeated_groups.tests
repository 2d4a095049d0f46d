// Names that have a group more than once, as when a table that points to itself is flattened.

import ./helpers { Trial, schema }

test "the name of the manager's manager isn't imported as the manager's" {
  trial = Trial(schema("name, manager_name, manager_manager_name"), schema(`name, manager{name}`))
  expect trial.leaves() == ["manager_name > manager.name (clear)", "name > name (clear)"]
}

test "a parent doesn't fill the grandparent's columns" {
  columns = "parent_id, parent_name, parent_parent_id, parent_parent_name"
  expect Trial(schema(`parent{id, name}`), schema(columns)).leaves()
    == ["parent.id > parent_id (clear)", "parent.name > parent_name (clear)"]
}

test "the longer name is matched once the other is rejected" {
  var trial = Trial(schema(`parent{id}`), schema("parent_id, parent_parent_id"))
  trial.reject("parent.id", "parent_id")
  expect trial.leaves() == ["parent.id > parent_parent_id (clear)"]
}

test "the field's own name counts as part of its path" {
  (own, shorter) = each(("product_id", "product_id"), ("producer_id", "prod_id"))
  trial = Trial(schema("product\{{own}}"), schema("{shorter}, product_{shorter}"))
  expect trial.leaves() == ["product.{own} > product_{shorter} (clear)"]
}
