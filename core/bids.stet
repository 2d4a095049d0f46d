// Finds where each group may have moved to, by counting like-named fields, and which other groups
// want the same places.

import ./clues { Clues }
import ./counterparts { Counterparts }
import ./decisions { Decisions }
import ./names
import ./pairing { Pair }
import ./room { Room }
import ./schema { FieldId }
import ./sides { Side }
import ./spans { Spans }

// Why a group wants one that has no counterpart, from the best reason to the worst. Only the middle
// two are moves.
pub table Reason | is_move: Bool {
  // That's an extra level inside its own counterpart.
  extra_level    | false
  // It has moved, and stays under the counterpart of the group around it.
  moved_within   | true
  moved_out      | true
  // Neither of the two is inside a group that has a counterpart.
  renamed        | false
}

// A group of one side, a group of the other, and the pairs of their like-named fields.
pub data Bid { side: Side, groups: Pair, reason: Reason, fields: List<Pair> }

// How many fields of the bidding group have a like-named one in the other.
fn Bid.count(self) -> Size { Set.of(@fields.map(pair => @side.field(pair))).size }

pub fn find(
  clues: Clues,
  decisions: Decisions,
  sources: Counterparts,
  targets: Counterparts,
) -> List<Bid> {
  require sources.fits(:source, clues) and targets.fits(:target, clues)

  forward = View { side: :source, clues, decisions, own: sources, other: targets }
  backward = View { side: :target, clues, decisions, own: targets, other: sources }
  var bids = List<Bid>()
  for view in [forward, backward] {
    var moves = backward.allowed(forward.allowed(view.moves()))

    // Skipped fields can't stop a move, but they still show where the rest of their group has gone.
    if not decisions.skipped.is_empty() {
      known = Set.of(moves.map(bid => bid.groups))
      more = view.with_skipped().moves().filter(bid => not known.has(bid.groups))
      moves.append(backward.with_skipped().allowed(forward.with_skipped().allowed(more)))
    }

    bids.extend(moves)
    bids.append(view.extra_levels(Set.of(moves.map(bid => view.side.other().field(bid.groups)))))
  }

  if not bids.is_empty() { bids.append(forward.renamings() + backward.renamings()) }
  bids
}

// The groups of one side and those of the other, with their counterparts.
type View {
  side: Side,
  clues: read Clues,
  decisions: read Decisions,
  own: read Counterparts,
  other: read Counterparts,
  counts_skipped: Bool = false,
} where own.fits(side, clues) and other.fits(side.other(), clues)

fn View.with_skipped(self) -> View { View { ..self, counts_skipped: true } }

// A group has moved to one that has at least two of its fields, and at least twice as many as there
// are anywhere else under the counterpart of the group around it.
fn View.moves(self) -> List<Bid> {
  own = @side.schema(@clues)
  spans = Spans(@side.other().schema(@clues))
  var bids = List<Bid>()

  // Where each group may have moved to, or the groups around it.
  var places = List.filled(own.fields.size, List<FieldId>())
  for group, node in own.fields {
    if not @own.is_lone[group] or @own.nearest[group].is_empty() { continue }
    if node.parent is some(parent) { places[group] = places[parent] }
    lies_under = @nearest_above(Set.of(@own.nearest[group] + places[group]))
    at_home =
      node.children.map(field => @like_named(field).filter(id => lies_under[id] is not none))
    for place, fields in @places_for(group) {
      reason: Reason = if lies_under[place] is none { :moved_out } else { :moved_within }
      bid = Bid { side: @side, groups: @side.pair(group, place), reason, fields }

      // The outer group's counterpart may itself be inside the place.
      elsewhere = at_home.count(ids => {
        ids.any(
          id => not spans.covers(place, id) or lies_under[id] is some(outer) and outer > place
        )
      })

      if bid.count() < max(2, 2 * elsewhere) { continue }
      bids.push(bid)
      places[group].push_unique(place)
    }
  }

  bids
}

// Keeps the moves that this side's groups are free to make, whichever side has bid.
fn View.allowed(self, moves: [Bid]) -> List<Bid> {
  var room = Room(@side, @clues, @decisions, @counts_skipped)
  @respecting_homes(moves).filter(bid => {
    room.left_behind(@side.field(bid.groups), @side.other().field(bid.groups), @own).is_empty()
  })
}

// Drops the moves that would tear an extra level out of a confirmed group, whichever end it's at.
// It's one unless the move has twice as many fields as the group's partner needs from it.
fn View.respecting_homes(self, moves: [Bid]) -> List<Bid> {
  own = @side.schema(@clues)
  spans = Spans(@side.other().schema(@clues))
  partners = @side.partners(@decisions.confirmed)
  var needed = Map<FieldId, Size>()
  moves.filter(bid => {
    group = @side.field(bid.groups)
    var outer = group
    while partners[outer] is none { outer = own.fields[outer].parent else return true }
    home = partners[outer] else panic("the loop ends at a confirmed group")
    if spans.covers(home, @side.other().field(bid.groups)) { return true }

    need = needed.get_or_insert_by(group, () => own.fields[group].children.count(field => {
      @like_named(field).any(id => {
        spans.covers(home, id)
          and own.fields[outer].children.all(near => not @are_like_named(near, id))
      })
    }))

    bid.count() >= 2 * need
  })
}

// A group may need one of these places for the fields that aren't directly in its counterpart.
fn View.extra_levels(self, places: Set<FieldId>) -> List<Bid> {
  other = @side.other().schema(@clues)
  var bids = List<Bid>()
  for group in Set.of(places.keys().flat_map(place => @other.nearest[place])) {
    placed = Set.of(@side.schema(@clues).fields[group].children.filter(field => {
      @like_named(field).any(id => {
        other.fields[id].parent is some(parent) and @own.likeness.at(group, parent) > 0
      })
    }))

    for place, pairs in @places_for(group) {
      if not places.has(place) or not @other.nearest[place].has(group) { continue }
      fields = pairs.filter(pair => not placed.has(@side.field(pair)))
      bids.push(Bid { side: @side, groups: @side.pair(group, place), reason: :extra_level, fields })
    }
  }

  bids
}

fn View.renamings(self) -> List<Bid> {
  var bids = List<Bid>()
  for group, is_lone in @own.is_lone {
    if not is_lone or not @own.nearest[group].is_empty() { continue }
    for place, fields in @places_for(group) {
      if not @other.nearest[place].is_empty() { continue }
      bids.push(Bid { side: @side, groups: @side.pair(group, place), reason: :renamed, fields })
    }
  }

  bids
}

// Pairs a group's fields with the like-named ones in each group that has no counterpart.
fn View.places_for(self, group: FieldId) -> Map<FieldId, List<Pair>> {
  var places = Map<FieldId, List<Pair>>()
  for field in @side.schema(@clues).fields[group].children {
    for id in @like_named(field) {
      place = @side.other().schema(@clues).fields[id].parent else continue
      if @other.is_lone[place] and not @decisions.rules_out(@side.pair(group, place)) {
        places.get_or_insert(place, []).push(@side.pair(field, id))
      }
    }
  }

  places
}

fn View.like_named(self, field: FieldId) -> List<FieldId> {
  claim every id in result { id < @side.other().schema(@clues).fields.size }

  List<FieldId>
    .filled_by(@side.other().schema(@clues).fields.size, id => id)
    .filter(id => @are_like_named(field, id))
}

fn View.are_like_named(self, own: FieldId, other: FieldId) -> Bool {
  @side.name_likeness(@clues, own, other) >= names.like
    and (@counts_skipped or not @decisions.skips(@side.pair(own, other)))
}

// For each field of the other schema, the nearest of these groups that it lies under.
fn View.nearest_above(self, groups: Set<FieldId>) -> List<FieldId?> {
  claim result.size == @side.other().schema(@clues).fields.size

  var nearest = List<FieldId?>()
  for node in @side.other().schema(@clues).fields {
    nearest.push(match node.parent {
      some(parent) => if groups.has(parent) { parent } else { nearest[parent] }
      none => none
    })
  }

  nearest
}
