// Names that have a group more than once, as when a table that points to itself is flattened.

import colmatch { Field, Matcher, Options, english_synonyms }
import ./drawing { Owner, Stem, Style, add_path }
import ./helpers { leaves, schema }
import ./trials { Trial }

test "the name of the manager's manager isn't imported as the manager's" {
  trial = Trial(schema("name, manager_name, manager_manager_name"), schema(`name, manager{name}`))
  expect trial.leaves() == ["manager_name > manager.name (clear)", "name > name (clear)"]
}

test "nor is it where the columns have a synonym of the group" {
  options = Options { synonyms: english_synonyms + [["boss", "manager"]] }
  matcher = Matcher(schema("boss_boss_name, boss_name"), schema(`manager{name}`), options)
  expect leaves(matcher) == ["boss_name > manager.name (clear)"]
  [left] = matcher.propose().unmatched_sources else panic("one source is left")
  expect left.field == 0 and left.reason == :outbid
}

test "a parent doesn't fill the grandparent's columns" {
  columns = "parent_id, parent_name, parent_parent_id, parent_parent_name"
  expect Trial(schema(`parent{id, name}`), schema(columns)).leaves()
    == ["parent.id > parent_id (clear)", "parent.name > parent_name (clear)"]
}

test "the grandparent's column doesn't go to the parent while the grandparent has the field" {
  var trial = Trial(
    schema(`parent{id, name, city, parent{name, city}}`),
    schema("parent_id, parent_name, parent_parent_city"),
  )

  expect trial.leaves().has("parent.parent.city > parent_parent_city (clear)")
  trial.reject("parent.parent.city", "parent_parent_city")
  expect trial.leaves().has("parent.city > parent_parent_city (clear)")
}

test "the longer name is matched once the other is rejected" {
  var trial = Trial(schema(`parent{id}`), schema("parent_id, parent_parent_id"))
  trial.reject("parent.id", "parent_id")
  expect trial.leaves() == ["parent.id > parent_parent_id (clear)"]
}

test "the field's own name counts as part of its path" {
  (own, shorter) = each(("product_id", "product_id"), ("producer_id", "prod_id"))
  trial = Trial(schema("product\{{own}}"), schema("{shorter}, product_{shorter}"))
  expect trial.leaves() == ["product.{own} > product_{shorter} (clear)"]
}

// The rest draws whole families of such schemas.

type Depth = Int where 1 <= it <= 3

// An owner that holds itself this deep, and columns for each level and some more, which may lie in
// a row. Each level has the field, or has it in an address.
type Chain {
  owner: Owner,
  stem: Stem,
  style: Style,
  depth: Depth,
  beyond: [Depth; 2],
  is_in_address: Bool,
  is_in_row: Bool,
}

fn Chain.field(self, level: Size) -> List<Text> {
  inside: List<Text> = if @is_in_address { ["address", @stem.text] } else { [@stem.text] }
  List.filled(level, copy @owner.text) + inside
}

fn Chain.column(self, level: Size) -> List<Text> {
  // A name that's run together only matches if it has just the field's own group.
  has_one_group = @depth == 1 and not @is_in_address
  style: Style = if @style is :run_together and not has_one_group { :snake } else { @style }
  inside = if @is_in_address {
    style.join(@owner, "address_{@stem.text}")
  } else {
    style.name(@owner, @stem)
  }

  name = "{@owner.text}_".repeat(level - 1) + inside
  if @is_in_row { ["row", name] } else { [name] }
}

test "each field goes to the name that has its group as often as its path does" (chain: Chain) {
  var a = List<Field>(), b = List<Field>()
  for level in 1..=chain.depth {
    add_path(edit a, chain.field(level), [])
    add_path(edit b, chain.column(level), [])
  }

  for more in chain.beyond { add_path(edit b, chain.column(chain.depth + more), []) }

  outcomes = Trial(a, b).outcomes()
  for level in 1..=chain.depth {
    found = outcomes.first_where(each => each.from == chain.field(level).join("."))
    expect found?.to == chain.column(level).join(".")
    if chain.depth == 1 { expect found?.status == :clear }
  }
}
