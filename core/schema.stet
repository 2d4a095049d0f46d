// The trees of fields that a caller describes, and the numbered form that the matching works on.

pub type Kind =
  | text
  | integer
  | decimal
  | boolean
  | date
  | time
  | timestamp
  | binary
  | record
  | list
  | unknown

pub data Field {
  name: Text,
  kind: Kind = :unknown,
  samples: List<Text> = [],
  children: List<Field> = [],
}

// A field's position in its schema, counting from 0, with each field before its children. Names
// can't do this job, since real files have blank and repeated headers.
pub type FieldId = Size

// A field without its subtree.
pub data Node {
  name: Text,
  kind: Kind,
  samples: List<Text>,
  parent: FieldId?,
  children: List<FieldId>,
}

pub type Schema { pub readonly fields: List<Node>, pub readonly top_level: List<FieldId> }

// A path led to no field, or to several.
pub type PathError = missing(List<Text>) | repeated(List<Text>)

pub PathError is Shown {
  fn text(self) -> Text {
    match self {
      :missing(path) => "no field has the path {path.join(".")}"
      :repeated(path) => "several fields have the path {path.join(".")}"
    }
  }
}

// A field that's waiting for its number.
type Pending { field: read Field, parent: FieldId? }

pub fn Schema.new(top_level: [Field]) -> Schema {
  var schema = Schema { fields: [], top_level: [] }

  // This keeps its own stack, so that a schema can be of any depth.
  var stack = List<Pending>()
  for field in reverse top_level { stack.push(Pending { field, parent: none }) }
  while stack.pop() is some(next) {
    id = schema.add(next.field, next.parent)
    for field in reverse next.field.children { stack.push(Pending { field, parent: id }) }
  }

  schema
}

fn Schema.add(edit self, field: Field, parent: FieldId?) -> FieldId {
  id = @fields.size
  if parent is some(owner) { @fields[owner].children.push(id) } else { @top_level.push(id) }
  @fields.push(Node {
    name: field.name,
    kind: field.kind,
    samples: field.samples,
    parent,
    children: [],
  })

  id
}

pub fn Schema.kinds(self) -> List<Kind> { @fields.map(field => field.kind) }

pub fn Schema.has_siblings(self, id: FieldId) -> Bool {
  require id < @fields.size

  if @fields[id].parent is some(parent) {
    @fields[parent].children.size > 1
  } else {
    @top_level.size > 1
  }
}

// Returns the names that lead from the top level down to a field.
pub fn Schema.path(self, id: FieldId) -> List<Text> {
  require id < @fields.size

  var names = List<Text>(), next: FieldId? = id
  while next is some(at) {
    names.push(@fields[at].name)
    next = @fields[at].parent
  }

  names.reversed()
}

// Returns a field's path as people write it, such as "billing.city".
pub fn Schema.label(self, id: FieldId) -> Text {
  require id < @fields.size

  @path(id).join(".")
}

// Returns the one field that has exactly these names as its path.
pub fn Schema.find(self, path: [Str]) -> FieldId fails PathError {
  var found = List<FieldId>(), level = copy @top_level
  for name in path {
    found = level.filter(id => @fields[id].name == name)
    level = found.flat_map(id => @fields[id].children)
  }

  match found {
    [id] => id
    [] => fail :missing(path.map(name => copy name))
    else => fail :repeated(path.map(name => copy name))
  }
}
