// A group hasn't left a group around it if that one's counterpart has room for all of its plain
// fields, however deep they lie on either side.

import ./clues { Clues }
import ./counterparts { Counterparts, same_name }
import ./decisions { Decisions }
import ./names
import ./pairing { Pair }
import ./schema { FieldId }
import ./sides { Side }
import ./spans { Spans }

// The room that the other schema has for one side's groups.
pub type Room {
  side: Side,
  clues: read Clues,
  decisions: read Decisions,
  counts_skipped: Bool,
  spans: Spans,
  // The answers so far, for a group and one around it.
  homes: Map<(FieldId, FieldId), List<FieldId>> = Map(),
}

pub fn Room.new(
  side: Side,
  clues: Clues,
  decisions: Decisions,
  counts_skipped: Bool = false,
) -> Room {
  Room { side, clues, decisions, counts_skipped, spans: Spans(side.other().schema(clues)) }
}

// Of the counterparts that a group would leave by going to a place, returns those with room for it.
// `found` only has to be finished for the groups around it.
pub fn Room.left_behind(
  edit self,
  group: FieldId,
  place: FieldId,
  found: Counterparts,
) -> List<FieldId> {
  var left = List<FieldId>()
  for outer in @side.schema(@clues).ancestors(group) {
    if not found.has_any[outer] { continue }
    if found.nearest[outer].any(home => @spans.covers(home, place)) { break }
    if not @homes.has((group, outer)) {
      @homes[(group, outer)] = found.nearest[outer].filter(home => @suffices(group, outer, home))
    }

    left.extend(@homes[(group, outer)])
  }

  left
}

// Each plain field needs a like-named one to itself. It has to share those with the other fields of
// `outer` whose own groups are in the home too.
fn Room.suffices(self, group: FieldId, outer: FieldId, home: FieldId) -> Bool {
  (own, other) = (@side.schema(@clues), @side.other().schema(@clues))
  (in_group, in_home) = (own.subtree(group), other.subtree(home).keys())
  spots = in_home.filter(id => other.fields[id].children.is_empty())
  wants = Set.of(in_group.keys().filter_map(field => {
    is_mover = own.fields[field].children.is_empty() and @counts(@side.pair(field, home))
    if is_mover { spots.filter(spot => @may_take(field, spot)) } else { none }
  }))

  if wants.is_empty() or wants.any(wanted => wanted.is_empty()) { return false }

  subgroups = in_home.filter(id => not other.fields[id].children.is_empty())
  claimants = own.subtree(outer)
    .keys()
    .filter(id => not own.fields[id].children.is_empty())
    .filter(id => id == outer or in_group.has(id) or subgroups.any(sub => @are_same(id, sub)))
    .flat_map(id => own.fields[id].children)
    .filter(id => own.fields[id].children.is_empty())

  wants.all(wanted => claimants.count(id => wanted.any(spot => @may_take(id, spot))) <= wanted.size)
}

fn Room.are_same(self, own: FieldId, other: FieldId) -> Bool {
  @decisions.confirmed.has(@side.pair(own, other))
    or @side.name_likeness(@clues, own, other) >= same_name and @counts(@side.pair(own, other))
}

// Whether two fields are confirmed, or are like-named and have no decision against them.
fn Room.may_take(self, own: FieldId, other: FieldId) -> Bool {
  pair = @side.pair(own, other)
  if @decisions.confirmed.has(pair) { return true }
  @side.name_likeness(@clues, own, other) >= names.like
    and if @decisions.skips(pair) { @counts_skipped } else { @decisions.is_open(pair) }
}

fn Room.counts(self, pair: Pair) -> Bool { @counts_skipped or not @decisions.skips(pair) }
