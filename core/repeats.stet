// Finds the names that have one of a field's groups more often than its path does, as
// "manager_manager_name" has for "manager.name".

import ./names
import ./outlines
import ./readings { Name, Reading, Stripped }
import ./schema { FieldId, Schema }
import ./scores { Grid }
import ./sides { Side }

// Some names that have a group at least as often as a field's path does, and otherwise equal ones
// that have it more often.
pub data Step { fewer: List<FieldId>, more: List<FieldId> }

// All such names for one field.
pub type Repeats { pub readonly steps: List<Step> = [] }

// Whether a name has one of the field's groups too often, while another has it less often.
pub fn Repeats.is_excessive(self, name: FieldId) -> Bool { @steps.any(step => step.more.has(name)) }

// Returns an entry for each field of one side.
pub fn find(
  side: Side,
  own: Schema,
  other: Schema,
  readings: [Reading],
  likeness: Grid,
) -> List<Repeats> {
  contents = outlines.contents(other)
  var found = List.filled(own.fields.size, Repeats {})
  for group, node in own.fields {
    if node.children.is_empty() { continue }
    for reading in readings {
      (labels, others) = (side.names(reading), side.other().names(reading))
      all_series = series_of(labels[group], others, contents)
      if all_series.is_empty() { continue }
      for field in own.subtree(group) {
        if field == group { continue }
        wanted = times_in_path(field, group, side, own, readings)
        wording = labels[field].without_any(labels[group]).rest
        for series in all_series {
          suitable = series.names.filter(((id, times)) => {
            pair = side.pair(field, id)

            // The "prod" of "prod_id" may be short for the field's "producer", and not for its
            // group.
            times >= wanted
              and likeness.at(pair.source, pair.target) >= names.like
              and wording.words.all(word => series.rest.has(word) or not others[id].has(word))
          })

          for step in steps(suitable) { found[field].steps.push_unique(step) }
        }
      }
    }
  }

  found
}

// Fields that are alike but for how many times their names have a group's, and the rest of those.
type Series { rest: Name, names: List<(FieldId, Size)> = [] }

fn series_of(label: Name, others: [Name], contents: [List<Size>]) -> List<Series> {
  var found = Map<(List<Size>, Text), Series>()
  for id, name in others {
    if not name.has_more_than(label) and not label.compounds.has(name.letters) { continue }
    Stripped { rest, times } = name.without_any(label)
    found.get_or_insert((contents[id], rest.letters), Series { rest }).names.push((id, times))
  }

  found.values().filter(series => series.names.any(((_, times)) => times != series.names[0].1))
}

// How many times a field's path has a group's name, in whichever reading finds most.
fn times_in_path(
  field: FieldId,
  group: FieldId,
  side: Side,
  own: Schema,
  readings: [Reading],
) -> Int {
  path = own.ancestors(field) + [field]
  var most = 0
  for reading in readings {
    labels = side.names(reading)
    most = max(most, path.sum(id => {
      Stripped { rest, times } = labels[id].without_any(labels[group])
      if rest.has_all(labels[group]) { Int(times) + 1 } else { Int(times) }
    }))
  }

  most
}

fn steps(series: [(FieldId, Size)]) -> List<Step> {
  series.group_by(((_, times)) => times).filter_map((least, fewer) => {
    more = series.filter_map(((id, times)) => if times > least { id } else { none })
    if more.is_empty() { none } else { Step { fewer: fewer.map(((id, _)) => id), more } }
  })
}
