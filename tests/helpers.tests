import colmatch { Field, Kind, Matcher, Unmatched }

pub fn column(name: Str, samples: [Str] = [], kind: Kind = :text) -> Field {
  Field { name, kind, samples: samples.map(sample => copy sample) }
}

pub fn columns(names: [Str]) -> List<Field> { names.map(name => column(name)) }

pub fn record(name: Str, children: [Field]) -> Field { Field { name, kind: :record, children } }

// Returns the proposed matches, each as "source > target".
pub fn mapping(matcher: Matcher) -> List<Text> {
  matcher.propose().matches.map(found => {
    "{matcher.source().label(found.pair.source)} > {matcher.target().label(found.pair.target)}"
  })
}

pub fn ids(unmatched: [Unmatched]) -> List<Int> { unmatched.map(each => Int(each.field)) }
