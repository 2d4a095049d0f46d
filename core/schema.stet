// The trees of fields that a caller describes, and the numbered form that the matching works on.

pub type Kind =
  | text
  | integer
  | decimal
  | boolean
  | date
  | time
  | timestamp
  | binary
  | record
  | list
  | unknown

pub data Field {
  name: Text,
  kind: Kind = :unknown,
  samples: List<Text> = [],
  children: List<Field> = [],
}

// A field's position in its schema, counting from 0, with each field before its children. Names
// can't do this job, since real files have blank and repeated headers.
pub type FieldId = Size

// A field without its subtree.
pub data Node {
  name: Text,
  kind: Kind,
  samples: List<Text>,
  parent: FieldId?,
  children: List<FieldId>,
}

// A parent comes before its children, so every walk up or down a schema ends.
pub type Schema { pub readonly fields: List<Node>, pub readonly top_level: List<FieldId> }
  where (every id in 0..fields.size { (fields[id].parent else -1) < id })
    and (every field in fields {
      every child in field.children { child < fields.size }
    })
    and every id in top_level { id < fields.size }
  claim are_linked(@fields, @top_level)

// A path led to no field, or to several.
pub type PathError = missing(List<Text>) | repeated(List<Text>)

pub PathError is Shown {
  fn text(self) -> Text {
    match self {
      :missing(path) => "no field has the path {path.join(".")}"
      :repeated(path) => "several fields have the path {path.join(".")}"
    }
  }
}

// A field that's waiting for its number.
type Pending { field: read Field, parent: FieldId? }

pub fn Schema.new(top_level: [Field]) -> Schema {
  claim result.numbers(flattened(top_level))
  claim every id, node in result.fields {
    lies_in(flattened(top_level)[id], node.parent, top_level)
  }

  var fields = List<Node>(), top_ids = List<FieldId>()
  spec all = flattened(top_level)

  // This keeps its own stack, so that a schema can be of any depth.
  var stack = List<Pending>()
  push_all(edit stack, top_level, none)
  while stack.pop() is some(next) {
    invariant are_linked(fields, top_ids)
    invariant fields.size <= all.size and waiting(stack) == all[fields.size..]
    invariant are_copies(fields, all[..fields.size])
    invariant every id, node in fields { lies_in(all[id], node.parent, top_level) }
    invariant every each in stack {
      lies_in(each.field, each.parent, top_level) and (each.parent else -1) < fields.size
    }

    decreases waiting(stack).size

    Field { name, kind, samples, children } = next.field
    id = fields.size
    if next.parent is some(owner) { fields[owner].children.push(id) } else { top_ids.push(id) }
    fields.push(Node { name, kind, samples, parent: next.parent, children: [] })
    push_all(edit stack, children, id)
  }

  Schema { fields, top_level: top_ids }
}

fn push_all(edit stack: List<Pending>, fields: [Field], parent: FieldId?) {
  from fields

  claim waiting(stack) == flattened(fields) + waiting(old stack)

  for at, field in reverse fields {
    invariant waiting(stack) == flattened(fields[at..]) + waiting(old stack)

    stack.push(Pending { field, parent })
  }
}

pub fn Schema.kinds(self) -> List<Kind> { @fields.map(field => field.kind) }

pub fn Schema.has_siblings(self, id: FieldId) -> Bool {
  require id < @fields.size

  if @fields[id].parent is some(parent) {
    @fields[parent].children.size > 1
  } else {
    @top_level.size > 1
  }
}

// Returns the groups around a field, from the nearest outward.
pub fn Schema.ancestors(self, id: FieldId) -> List<FieldId> {
  require id < @fields.size

  var groups = List<FieldId>(), next = @fields[id].parent
  while next is some(group) {
    decreases (next else -1) + 1

    groups.push(group)
    next = @fields[group].parent
  }

  groups
}

// Returns a field and all those in it, however deep.
pub fn Schema.subtree(self, root: FieldId) -> Set<FieldId> {
  require root < @fields.size
  claim every id: FieldId { result.has(id) == @is_within(id, root) }

  var ids = Set.of([root])
  for id in root + 1..@fields.size {
    invariant every seen: FieldId { ids.has(seen) == (seen < id and @is_within(seen, root)) }

    if @fields[id].parent is some(parent) and ids.has(parent) { ids.add(id) }
  }

  ids
}

// Returns the names that lead from the top level down to a field.
pub fn Schema.path(self, id: FieldId) -> List<Text> {
  require id < @fields.size

  var names = List<Text>(), next: FieldId? = id
  while next is some(at) {
    decreases (next else -1) + 1

    names.push(@fields[at].name)
    next = @fields[at].parent
  }

  names.reversed()
}

// Returns a field's path as people write it, such as "billing.city".
pub fn Schema.label(self, id: FieldId) -> Text {
  require id < @fields.size
  claim terminates

  @path(id).join(".")
}

// Returns the one field that has exactly these names as its path.
pub fn Schema.find(self, path: [Str]) -> FieldId fails PathError {
  var found = List<FieldId>(), level = copy @top_level
  for name in path {
    found = level.filter(id => @fields[id].name == name)
    level = found.flat_map(id => @fields[id].children)
  }

  match found {
    [id] => id
    [] => fail :missing(path.map(name => copy name))
    else => fail :repeated(path.map(name => copy name))
  }
}

// The claims are written in these terms.

// Every field of some trees, each before its children.
pub spec fn flattened(fields: [Field]) -> [Field] {
  fields.flat_map(field => [field] + flattened(field.children))
}

// Whether a schema has just these fields, in this order, with their names, kinds and samples.
pub spec fn Schema.numbers(self, fields: [Field]) -> Bool { are_copies(@fields, fields) }

// Whether a field is this one, or lies in it at any depth.
pub spec fn Schema.is_within(self, id: FieldId, root: FieldId) -> Bool {
  claim if result { root <= id }
  decreases id

  field = @fields.get(id) else return false
  id == root or field.parent is some(parent) and @is_within(parent, root)
}

spec fn are_copies(nodes: [Node], fields: [Field]) -> Bool {
  nodes.size == fields.size and every id, node in nodes {
    node.name == fields[id].name
      and node.kind == fields[id].kind
      and node.samples == fields[id].samples
  }
}

// Whether parents and children name each other, with each parent first.
spec fn are_linked(nodes: [Node], top_level: [FieldId]) -> Bool {
  (every id, node in nodes {
    (if node.parent is some(parent) { parent < id and nodes[parent].children.has(id) })
      and every child in node.children { id < child < nodes.size and nodes[child].parent == id }
  }) and every id in top_level { id < nodes.size and nodes[id].parent is none }
}

// Whether the caller put a field in the one with this id, or else at the top level.
spec fn lies_in(field: Field, parent: FieldId?, top_level: [Field]) -> Bool {
  id = parent else return top_level.has(field)
  flattened(top_level).get(id) is some(group) and group.children.has(field)
}

// The fields that have no number yet, in the order that they'll get them.
spec fn waiting(stack: [Pending]) -> [Field] {
  next = stack.last() else return []
  [next.field] + flattened(next.field.children) + waiting(stack[..stack.size - 1])
}
