// Says which groups of the two schemas correspond, because they were confirmed, by their names or
// because one has moved. A group is a field with children.

import ./clues { Clues }
import ./decisions { Decisions }
import ./names
import ./pairing { Pair }
import ./room { Room }
import ./schema { FieldId }
import ./scores { Grid, Score, full }
import ./sides { Side }
import ./spans { Spans }

// Names that score this much are the same name, or its synonym or plural. Those that merely agree,
// as "order" and "order_items" do, may mean different things.
pub const same_name: Score = 850

pub data Counterparts {
  // How well each of one side's groups corresponds to each of the other's, or 0 if it doesn't.
  likeness: Grid,
  // Whether each of that side's fields corresponds to any group.
  has_any: List<Bool>,
  // Whether each is a group that has no counterpart, and wasn't confirmed as a plain field either.
  is_lone: List<Bool>,
  // For each group, its counterparts, or else those of its nearest ancestor that has any.
  nearest: List<List<FieldId>>,
  // The pairs of groups whose names agree, but whose fields belong elsewhere.
  strays: List<Pair> = [],
}
  where has_any.size == likeness.rows
    and is_lone.size == likeness.rows
    and nearest.size == likeness.rows

pub fn Counterparts.new(
  side: Side,
  clues: Clues,
  decisions: Decisions,
  overruled: Set<Pair>,
  moved: Set<Pair> = Set(),
) -> Counterparts {
  claim result.fits(side, clues)

  own = side.schema(clues)
  other = side.other().schema(clues)
  spans = Spans(other)
  held = fields_held(side, clues, decisions)
  var room = Room(side, clues, decisions)
  var found = Counterparts {
    likeness: Grid(own.fields.size, other.fields.size),
    has_any: List.filled(own.fields.size, false),
    is_lone: List.filled(own.fields.size, false),
    nearest: List.filled(own.fields.size, List<FieldId>()),
  }

  for group, field in own.fields {
    if field.children.is_empty() { continue }
    outer = if field.parent is some(parent) { found.nearest[parent] } else { [] }
    search = Search { spans, held: held[group] }

    var counterparts = List<FieldId>()
    for candidate, node in other.fields {
      pair = side.pair(group, candidate)
      if node.children.is_empty() or decisions.rules_out(pair) { continue }

      var likeness = full
      if not decisions.confirmed.has(pair) and not moved.has(pair) {
        name = clues.names.at(pair.source, pair.target)
        if name < names.agreeing or not decisions.confirmed.has_room_for(pair) { continue }
        if overruled.has(pair) { continue }
        is_stray = not outer.any(counterpart => spans.covers(counterpart, candidate))
          and search.is_stray(
            candidate,
            node.parent,
            name,
            outer + room.left_behind(group, candidate, found),
          )

        if is_stray {
          found.strays.push(pair)
          continue
        }

        if name < same_name and search.has_fuller_rival(candidate) { continue }

        // Of two names that are alike but for their signs, the one with the same is better.
        likeness = if clues.has_same_signs(pair) { name } else { name - 1 }
      }

      found.likeness.put(group, candidate, likeness)
      counterparts.push(candidate)
    }

    found.has_any[group] = not counterparts.is_empty()
    found.is_lone[group] =
      counterparts.is_empty() and side.partners(decisions.confirmed)[group] is none
    found.nearest[group] = if counterparts.is_empty() { outer } else { counterparts }
  }

  found
}

// Whether this has a row for each field of one side, and a column for each of the other.
pub fn Counterparts.fits(self, side: Side, clues: Clues) -> Bool {
  @likeness.rows == side.schema(clues).fields.size
    and @likeness.columns == side.other().schema(clues).fields.size
}

// Makes some of a group's counterparts correspond less well than any of the better ones, and
// returns whether that changed anything.
pub fn Counterparts.demote(edit self, group: FieldId, worse: [FieldId], better: [FieldId]) -> Bool {
  least =
    better.map(id => @likeness.at(group, id)).filter(score => score > 0).min() else return false
  too_high = worse.filter(id => @likeness.at(group, id) >= least)
  for id in too_high { @likeness.put(group, id, least - 1) }
  not too_high.is_empty()
}

// An extra level is a group with no counterpart, inside one that has one. Returns how well each of
// this side's groups corresponds to the group around each of the other's extra levels.
pub fn Counterparts.bridges(self, side: Side, clues: Clues, opposite: Counterparts) -> Grid {
  require @fits(side, clues) and opposite.fits(side.other(), clues)
  claim result.rows == @likeness.rows and result.columns == @likeness.columns

  Counterparts { likeness, has_any, .. } = self
  other = side.other().schema(clues)
  var bridges = Grid(likeness.rows, likeness.columns)
  for group, field in side.schema(clues).fields {
    if field.children.is_empty() { continue }
    for level, node in other.fields {
      around = node.parent else continue
      if opposite.has_any[level] or likeness.at(group, level) > 0 { continue }
      if has_any[group] {
        bridges.put(group, level, max(likeness.at(group, around), bridges.at(group, around)))
      } else if field.parent is some(parent) {
        // Two extra levels may be unrelated groups, so they get half as much.
        bridges.put(group, level, bridges.at(parent, level) / if has_any[parent] { 2 } else { 1 })
      }
    }
  }

  bridges
}

// Returns the pairs of groups whose names the user has overruled, by confirming that a field of one
// goes outside the other, although that holds a name that's as good. A field that only follows its
// group's move overrules nothing.
pub fn overruled(clues: Clues, decisions: Decisions, moved: Set<Pair> = Set()) -> Set<Pair> {
  var pairs = Set<Pair>()
  for side in Side.all {
    own = side.schema(clues)
    spans = Spans(side.other().schema(clues))
    for field, confirmed in side.partners(decisions.confirmed) {
      partner = confirmed else continue
      parents = (own.fields[field].parent, side.other().schema(clues).fields[partner].parent)
      if parents is (some(from), some(to)) and moved.has(side.pair(from, to)) { continue }

      least = max(side.name_likeness(clues, field, partner), names.agreeing)
      for candidate, holds in holders_of(field, least, side, clues, decisions) {
        if holds == 0 or spans.covers(candidate, partner) { continue }
        var next = own.fields[field].parent
        while next is some(group) {
          decreases (next else -1) + 1

          pairs.add(side.pair(group, candidate))
          next = own.fields[group].parent
        }
      }
    }
  }

  pairs
}

// The search for one group's counterparts. `held` says how many of its fields each candidate holds.
type Search { spans: read Spans, held: [Size] }

// "order" doesn't mean "order_items" if more of its fields are in "purchase".
fn Search.has_fuller_rival(self, candidate: FieldId) -> Bool {
  for rival, count in @held {
    elsewhere = if @spans.covers(rival, candidate) { count - @held[candidate] } else { count }
    if elsewhere > @held[candidate] { return true }
  }

  false
}

// "shipping.address" doesn't mean "billing.address" if its fields are in "shipping" as well. But
// "order.customer" does mean a "customer" that's beside "order", and in no rival of it. `left` has
// the counterparts of groups around this one, which the candidate lies outside.
fn Search.is_stray(
  self,
  candidate: FieldId,
  parent: FieldId?,
  name: Score,
  left: [FieldId],
) -> Bool {
  left.any(counterpart => {
    is_beside = parent is not some(shared) or @spans.covers(shared, counterpart)
    @held[counterpart] >= @held[candidate] and not (is_beside and name >= same_name)
  })
}

// For each group on this side and each on the other, counts the plain fields under the first whose
// names agree with one under the second.
fn fields_held(side: Side, clues: Clues, decisions: Decisions) -> List<List<Size>> {
  claim result.size == side.schema(clues).fields.size

  own = side.schema(clues)
  other = side.other().schema(clues)
  var held = own.fields.map(
    field => List<Size>.filled(if field.children.is_empty() { 0 } else { other.fields.size }, 0)
  )
  for id, field in reverse own.fields {
    parent = field.parent else continue
    counts = if field.children.is_empty() {
      holders_of(id, names.agreeing, side, clues, decisions)
    } else {
      held[id]
    }

    for group, count in counts { held[parent][group] += count }
  }

  held
}

// Has a 1 for each group of the other schema that holds a name at least this like the field's.
// Skipped fields don't count, on either side.
pub fn holders_of(
  field: FieldId,
  least: Score,
  side: Side,
  clues: Clues,
  decisions: Decisions,
) -> List<Size> {
  other = side.other().schema(clues)
  var holds = List<Size>.filled(other.fields.size, 0)
  for id, node in reverse other.fields {
    parent = node.parent else continue
    is_like =
      side.name_likeness(clues, field, id) >= least and not decisions.skips(side.pair(field, id))
    if holds[id] == 1 or is_like { holds[parent] = 1 }
  }

  holds
}
