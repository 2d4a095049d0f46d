// Builds small schemas from generated values, with so few names that ties and rivals are common.

import ./schema { Field, Kind }

pub table Word | text: Str {
  id           | "id"
  signed_id    | "id #"
  person       | "name"
  city         | "city"
  billing      | "billing"
  billing_city | "billing_city"
  blank        | ""
}

pub type Samples = nothing | emails | cities | numbers
pub type FewKinds = text | date | boolean | unknown

pub fn FewKinds.kind(self) -> Kind {
  Kind.from_name(@name) else panic("each of the few kinds is a kind")
}

// A field, which becomes a child of the one before it if that's less deep.
pub data Sketch { word: Word, kind: FewKinds, samples: Samples, depth: Depth }
pub type Depth = Int where 0 <= it <= 2
pub type Sketches = List<Sketch> where it.size <= 9

pub fn fields_of(sketches: [Sketch]) -> List<Field> {
  var fields = List<Field>(), at = 0
  while at < sketches.size {
    sketch = sketches[at]
    rest = sketches[at + 1..]
    below = rest[..rest.find_where(other => other.depth <= sketch.depth) else rest.size]
    fields.push(Field {
      name: sketch.word.text,
      kind: sketch.kind.kind(),
      samples: samples_of(sketch.samples),
      children: fields_of(below),
    })

    at += 1 + below.size
  }

  fields
}

fn samples_of(samples: Samples) -> List<Text> {
  match samples {
    :nothing => []
    :emails => ["ann@example.com", "bo@example.org"]
    :cities => ["Oslo", "Lima", "Oslo"]
    :numbers => ["7", "1200"]
  }
}
