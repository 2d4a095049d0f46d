// Says where a field's candidates lie, given the groups that correspond to the field's own.

import ./clues { Clues }
import ./counterparts { Counterparts, same_name }
import ./decisions { Decisions }
import ./homes { Homes }
import ./pairing { Pair }
import ./schema { FieldId }
import ./scores { Grid, Score }
import ./sides { Side }
import ./spelling { Variant }

// The other schema's groups, as the fields of one side see them.
pub type Groups {
  side: Side,
  clues: read Clues,
  moved: Set<Pair>,
  // This side's groups that have moved.
  movers: Set<FieldId>,
  pub readonly counterparts: Counterparts,
  // Which groups have a counterpart by name or by confirmation. A move doesn't count, since a few
  // shared names don't show that the "id" beside "buyer_id" is the buyer's.
  is_known: List<Bool>,
  // The same, leaving out a counterpart that's only the fuller name of something in the group, as
  // "customer_address" is beside "address".
  pub readonly has_equal: List<Bool>,
  homes: Homes,
  // The counterparts and the homes of the other side.
  opposite: Counterparts,
  opposite_homes: Homes,
  // For each of this side's groups, its highest likeness to an ancestor of each of the other's
  // fields.
  above: Grid,
}

pub fn Groups.new(
  side: Side,
  clues: Clues,
  decisions: Decisions,
  counterparts: Counterparts,
  opposite: Counterparts,
  moved: Set<Pair>,
) -> Groups {
  from clues

  require counterparts.fits(side, clues) and opposite.fits(side.other(), clues)

  own = side.schema(clues)
  other = side.other().schema(clues)
  movers = movers_on(side, moved)
  is_known = List.filled_by(own.fields.size, id => counterparts.has_any[id] and not movers.has(id))
  var groups = Groups {
    side,
    clues,
    moved,
    movers,
    counterparts,
    is_known,
    has_equal: List.filled_by(own.fields.size, id => {
      is_known[id] and not has_only_fuller_names(id, side, clues, counterparts)
    }),
    homes: Homes(side, clues, decisions, counterparts, opposite, movers),
    opposite,
    opposite_homes: Homes(
      side.other(),
      clues,
      decisions,
      opposite,
      counterparts,
      movers_on(side.other(), moved),
    ),
    above: Grid(own.fields.size, other.fields.size),
  }

  for group, has_any in counterparts.has_any {
    if has_any { groups.fill_above(group) }
  }

  groups
}

fn Groups.fill_above(edit self, group: FieldId) {
  // The place that a group has moved to may hold the counterpart of one that it has left, and ends
  // where that begins.
  left: List<FieldId> = if @movers.has(group) { @side.schema(@clues).ancestors(group) } else { [] }
  for id, node in @side.other().schema(@clues).fields {
    parent = node.parent else continue
    likeness = @counterparts.likeness.at(group, parent)
    is_left = @opposite.has_any[parent] and @opposite.nearest[parent].all(outer => left.has(outer))
    @above.put(group, id, if is_left { likeness } else { max(likeness, @above.at(group, parent)) })
  }
}

// Some of a group's candidates, and those that they beat by their names or their signs.
pub data Choice { winners: [FieldId], losers: [FieldId] }

// Where a group goes to a preferred name, or to one with its own signs, its fields have to go there
// too.
pub fn Groups.follow(edit self, group: FieldId, choices: [Choice]) {
  var has_changed = false
  for Choice { winners, losers } in choices {
    if @counterparts.demote(group, losers, winners) { has_changed = true }
  }

  if has_changed { @fill_above(group) }
}

fn has_only_fuller_names(group: FieldId, side: Side, clues: Clues, found: Counterparts) -> Bool {
  variants = Set.of(side.variants(clues)[group].flat_map(variants => variants))
  found.nearest[group].all(field => {
    found.likeness.at(group, field) < same_name and variants.has(Variant { field, group })
  })
}

fn movers_on(side: Side, moved: Set<Pair>) -> Set<FieldId> {
  Set.of(moved.map(pair => side.field(pair)))
}

// Whether a candidate lies under the group that a field's own was confirmed as, or has moved to.
pub fn Groups.is_home(self, field: FieldId, candidate: FieldId) -> Bool {
  @homes.has(field, candidate, group => @above.at(group, candidate) > 0)
}

// Which of a field's homes a candidate lies in, if any.
pub fn Groups.home_around(self, field: FieldId, candidate: FieldId) -> FieldId? {
  if not @is_home(field, candidate) { return none }
  anchor = try @homes.anchors[field]
  around = @side.other().schema(@clues).ancestors(candidate)
  around.first_where(group => @counterparts.likeness.at(anchor.group, group) > 0)
}

// Whether a field, which has these groups around it, lies in a candidate's home.
pub fn Groups.is_in_home_of(self, candidate: FieldId, field: FieldId, around: [FieldId]) -> Bool {
  @opposite_homes.has(candidate, field, outer => @corresponds(outer, around))
}

// Whether it would, but that the candidate lies in a move that has no claim on the field.
pub fn Groups.is_taken_along(self, candidate: FieldId, field: FieldId, around: [FieldId]) -> Bool {
  @opposite_homes.leaves_out(candidate, field, outer => @corresponds(outer, around))
}

// The groups around a field, from the nearest outward. One that has moved is left out if a nearer
// one corresponds to a group around its place, and none in it: the fields of "customer.order"
// aren't the buyer's.
pub fn Groups.around(self, field: FieldId) -> List<FieldId> {
  var groups = List<FieldId>()
  for group in @side.schema(@clues).ancestors(field) {
    has_moved = @counterparts.has_any[group] and not @is_known[group]
    is_left = has_moved and groups.any(nearer => {
      @counterparts.nearest[group].any(place => @known_above(nearer, place) > 0)
        and @counterparts.nearest[nearer].all(counterpart => @above.at(group, counterpart) == 0)
    })

    if not is_left { groups.push(group) }
  }

  groups
}

// Whether a group of the other schema corresponds to one of these.
fn Groups.corresponds(self, other: FieldId, groups: [FieldId]) -> Bool {
  groups.any(group => @opposite.likeness.at(other, group) > 0)
}

// Whether a candidate lies directly in a counterpart of the group around a field.
pub fn Groups.is_direct(self, field: FieldId, candidate: FieldId) -> Bool {
  @side.schema(@clues).fields[field].parent is some(group)
    and @side.other().schema(@clues).fields[candidate].parent is some(parent)
    and @counterparts.likeness.at(group, parent) >= same_name
}

// How well a group corresponds to those around a candidate, by name or by confirmation.
pub fn Groups.known_above(self, group: FieldId, candidate: FieldId) -> Score {
  if @is_known[group] { @above.at(group, candidate) } else { 0 }
}

// A group's highest likeness to one around a candidate, even if that's by a move.
pub fn Groups.likeness_above(self, group: FieldId, candidate: FieldId) -> Score {
  @above.at(group, candidate)
}

// Whether a field is a group that has moved to this candidate, or may have.
pub fn Groups.is_move(self, field: FieldId, candidate: FieldId) -> Bool {
  @moved.has(@side.pair(field, candidate))
}

pub fn Groups.name_likeness(self, field: FieldId, candidate: FieldId) -> Score {
  @side.name_likeness(@clues, field, candidate)
}
