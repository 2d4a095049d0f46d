import colmatch { Evidence, Field, Kind, Matcher, Options, Pair, Proposal, Score, Unmatched }

pub fn column(name: Str, samples: [Str] = [], kind: Kind = :text) -> Field {
  Field { name, kind, samples: samples.map(sample => copy sample) }
}

pub fn columns(names: [Str]) -> List<Field> { names.map(name => column(name)) }

pub fn record(name: Str, children: [Field]) -> Field { Field { name, kind: :record, children } }

// Puts fields inside these levels, of which the first is the outermost.
pub fn wrapped(levels: [Str], fields: [Field]) -> List<Field> {
  if levels.is_empty() { copy fields } else { [record(levels[0], wrapped(levels[1..], fields))] }
}

fn written_column(text: Str) -> Field {
  (name, some(samples)) = text.cut('[') else return column(text)
  column(name, samples.trim_suffix("]").split(';').map(sample => sample.trim()))
}

// Reads fields that are written as `a[x; y], b{c, d}`, where b is a record, the others are text,
// and a has two samples.
pub fn schema(text: Str) -> List<Field> {
  var open: List<Field> = [record("", [])], name = ""
  for c in "{text},".chars {
    if c == '{' {
      open.push(record(name.trim(), []))
    } else if c is ',' | '}' {
      if not name.is_blank() {
        open[open.size - 1].children.push(written_column(name.trim()))
      }

      if c == '}' {
        closed = open.remove(open.size - 1)
        open[open.size - 1].children.push(closed)
      }
    }

    if c is '{' | ',' | '}' { name.clear() } else { name.push_char(c) }
  }

  open[0].children
}

// The same fields in the opposite order, at every level.
pub fn in_reverse(fields: [Field]) -> List<Field> {
  fields.reversed().map(field => Field { ..field, children: in_reverse(field.children) })
}

// Returns the proposed matches, each as "source > target".
pub fn mapping(matcher: Matcher) -> List<Text> {
  matcher.propose().matches.map(found => {
    "{matcher.source().label(found.pair.source)} > {matcher.target().label(found.pair.target)}"
  })
}

// Returns the matches of the source fields that have no children, as "source > target (status)".
pub fn leaves(matcher: Matcher) -> List<Text> {
  source = matcher.source()
  matcher.propose().matches
    .filter(found => source.fields[found.pair.source].children.is_empty())
    .map(found => {
      "{source.label(found.pair.source)} > {matcher.target().label(found.pair.target)} ({found.status})"
    })
}

pub fn ids(unmatched: [Unmatched]) -> List<Int> { unmatched.map(each => Int(each.field)) }

// Any threshold and margin, with every candidate listed.
pub data Cutoffs { threshold: Score, margin: Score }

pub fn Cutoffs.options(self) -> Options {
  Options { threshold: @threshold, margin: @margin, runners_up: 999 }
}

// The evidence for a candidate pair. The proposal has to list them all.
pub fn evidence_for(proposal: Proposal, pair: Pair) -> Evidence {
  others = proposal.matches.flat_map(found => found.other_targets)
    + proposal.unmatched_sources.flat_map(left => left.nearest)
  proposal.matches.first_where(found => found.pair == pair)?.evidence
    else others.first_where(other => other.pair == pair)?.evidence
    else panic("the pair is a candidate")
}

pub fn shown_score(proposal: Proposal, pair: Pair) -> Score { evidence_for(proposal, pair).score() }

// What a candidate pair would score if nothing held it back.
pub fn free_score(proposal: Proposal, pair: Pair) -> Score {
  Evidence { ..evidence_for(proposal, pair), ceiling: none }.score()
}
