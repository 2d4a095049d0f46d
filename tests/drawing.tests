// What the drawn tests build their names and schemas from.

import colmatch { Field }
import ./helpers { column, record }

// A group's name, and other ways to write it.
pub table Owner | text: Str  | synonym: Str | short: Str {
  customer      | "customer" | "client"     | "cust"
  supplier      | "supplier" | "vendor"     | "suppl"
}

pub table Stem | text: Str   | synonym: Str {
  id           | "id"        | "identifier"
  phone        | "phone"     | "tel"
  surname      | "last name" | "surname"
}

pub type Style =
  | snake
  | shouted
  | suffix
  | plural
  | other_group
  | other_field
  | short
  | run_together

pub fn Style.name(self, owner: Owner, stem: Stem) -> Text {
  @join(owner, if self is :other_field { stem.synonym } else { stem.text })
}

pub fn Style.join(self, owner: Owner, name: Str) -> Text {
  match self {
    :snake | :other_field => "{owner.text}_{name}"
    :shouted => "{owner.text} {name}".upper_ascii()
    :suffix => "{name} ({owner.text})"
    :plural => "{owner.text}s.{name}"
    :other_group => "{owner.synonym}_{name}"
    :short => "{owner.short}_{name}"
    :run_together => "{owner.text}{name}".replace(" ", "")
  }
}

// Adds the field with this path, unless it's there.
pub fn add_path(edit fields: List<Field>, path: [Text], samples: [Str]) {
  if not fields.any(field => field.name == path[0]) {
    fields.push(if path.size == 1 { column(path[0], samples) } else { record(path[0], []) })
  }

  edit field = fields.first_where(each => each.name == path[0]) else panic("it's just been added")
  if path.size > 1 { add_path(edit field.children, path[1..], samples) }
}
