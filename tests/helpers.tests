import colmatch { Field, Kind, Matcher, Unmatched }

pub fn column(name: Str, samples: [Str] = [], kind: Kind = :text) -> Field {
  Field { name, kind, samples: samples.map(sample => copy sample) }
}

pub fn columns(names: [Str]) -> List<Field> { names.map(name => column(name)) }

pub fn record(name: Str, children: [Field]) -> Field { Field { name, kind: :record, children } }

// Puts fields inside these levels, of which the first is the outermost.
pub fn wrapped(levels: [Str], fields: [Field]) -> List<Field> {
  if levels.is_empty() { copy fields } else { [record(levels[0], wrapped(levels[1..], fields))] }
}

// Returns the proposed matches, each as "source > target".
pub fn mapping(matcher: Matcher) -> List<Text> {
  matcher.propose().matches.map(found => {
    "{matcher.source().label(found.pair.source)} > {matcher.target().label(found.pair.target)}"
  })
}

// Returns the matches of the source fields that have no children, as "source > target (status)".
pub fn leaves(matcher: Matcher) -> List<Text> {
  source = matcher.source()
  matcher.propose().matches
    .filter(found => source.fields[found.pair.source].children.is_empty())
    .map(found => {
      "{source.label(found.pair.source)} > {matcher.target().label(found.pair.target)} ({found.status})"
    })
}

pub fn ids(unmatched: [Unmatched]) -> List<Int> { unmatched.map(each => Int(each.field)) }
