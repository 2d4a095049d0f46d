// Chooses one place for each group that has moved, so that its fields stay together.

import ./bids { Bid }
import ./clues { Clues }
import ./decisions { Decisions }
import ./evidence { Evidence, kind_likeness }
import ./pairing { Pair }
import ./schema { FieldId }
import ./scores { Score, full }
import ./sides { Side }

// Two groups, and the pairs that their like-named fields can make.
pub data Move { groups: Pair, fields: List<Pair> }

pub fn Move.pairs(self) -> List<Pair> { @fields + [@groups] }

// No field is in two of the chosen moves. The rivals are the pairs of groups that might have
// changed a move, and only lost to a bid that was no better by its room or its reason.
pub data Moves { chosen: List<Move>, rivals: List<Pair> }

// The bid with room for most fields goes first. After that it's by reason, by fit and by signs.
pub fn choose(found: [Bid], clues: Clues, decisions: Decisions) -> Moves {
  var entries = found.map(bid => Entry(bid, clues, decisions))
  entries.sort_by(entry => {
    Pair { source, target } = entry.bid.groups
    (entry.standing(), -entry.fit, entry.other_signs, source, target)
  })

  var auction = Auction { entries }
  var rooms = entries.map(entry => entry.room)
  for room in reverse 1..=(rooms.max() else 0) {
    for at, entry in entries {
      if rooms[at] != room { continue }

      // If better bids have taken some of its room, it waits for its new turn.
      fields = auction.left_for(entry.bid)
      rooms[at] = room_in(fields)
      if rooms[at] == room and auction.allows(entry, room) { auction.grant(at, fields) }
    }
  }

  Moves {
    rivals: entries.filter(entry => auction.is_rival(entry)).map(entry => entry.bid.groups),
    chosen: auction.chosen,
  }
}

type Auction {
  entries: [Entry],
  chosen: List<Move> = [],
  taken: Set<End> = Set(),
  // For each group, the first entry with it that was granted.
  holders: Map<End, Size> = Map(),
  // The groups that need no other place, and the pairs of them that got all that they bid for.
  settled: Set<End> = Set(),
  whole: Set<Pair> = Set(),
}

fn Auction.left_for(self, bid: Bid) -> List<Pair> {
  bid.fields.filter(pair => not ends(pair).any(end => @taken.has(end)))
}

// Moved groups can share a place. But one doesn't take the fields of a group whose extra level that
// is, and a single field doesn't bring it into a group that's been renamed.
fn Auction.allows(self, entry: Entry, room: Size) -> Bool {
  Bid { side, groups, .. } = entry.bid
  if @settled.has(End(side, groups)) { return false }
  holder = @holders.get(End(side.other(), groups)) else return true
  match @entries[holder].bid.reason {
    :extra_level => room == entry.room
    :renamed => room > 1
    :moved_within | :moved_out => true
  }
}

fn Auction.grant(edit self, at: Size, fields: [Pair]) {
  Bid { groups, reason, .. } = @entries[at].bid
  for pair in fields { @taken.extend(ends(pair)) }
  for end in ends(groups) { _ = @holders.get_or_insert(end, at) }
  if reason is not :extra_level { @settled.extend(ends(groups)) }
  if fields == @entries[at].bid.fields { _ = @whole.add(groups) }
  if reason.is_move { @chosen.push(Move { groups, fields }) }
}

fn Auction.is_rival(self, entry: Entry) -> Bool {
  Bid { groups, reason, .. } = entry.bid
  if entry.room == 0 or @whole.has(groups) { return false }
  holders = ends(groups).filter_map(end => @holders.get(end))
  (reason.is_move or holders.any(at => @entries[at].bid.reason.is_move))
    and holders.all(at => @entries[at].standing() >= entry.standing())
}

// A bid with just the pairs that decisions allow.
type Entry { bid: Bid, room: Size, fit: Score, other_signs: Size }

// Lower is better.
fn Entry.standing(self) -> (Int, Int) { (-@room, Int(@bid.reason)) }

fn Entry.new(bid: Bid, clues: Clues, decisions: Decisions) -> Entry {
  fields = bid.fields.filter(pair => decisions.is_open(pair) or decisions.confirmed.has(pair))
  var bests = Map<End, Score>()
  for pair in fields {
    score = if decisions.confirmed.has(pair) { full } else { unaided(clues, pair).score() }
    for end in ends(pair) { bests[end] = max(bests.get(end) else 0, score) }
  }

  size = clues.source.fields[bid.groups.source].children.size
    + clues.target.fields[bid.groups.target].children.size

  Entry {
    room: room_in(fields),
    fit: Evidence { ..unaided(clues, bid.groups), children: bests.values().sum() / size }.score(),
    other_signs: fields.count(pair => not clues.has_same_signs(pair)),
    bid: Bid { ..bid, fields },
  }
}

// What's known of a pair before any flooding.
fn unaided(clues: Clues, pair: Pair) -> Evidence {
  Evidence {
    name: clues.names.at(pair.source, pair.target),
    kind: kind_likeness(
      clues.source.fields[pair.source].kind,
      clues.target.fields[pair.target].kind,
    ),
    values: clues.values.at(pair.source, pair.target),
  }
}

// How many fields these pairs have, on the side that has fewer.
fn room_in(pairs: [Pair]) -> Size {
  min(Set.of(pairs.map(pair => pair.source)).size, Set.of(pairs.map(pair => pair.target)).size)
}

// A field of either schema.
type End { side: Side, field: FieldId }

fn End.new(side: Side, pair: Pair) -> End { End { side, field: side.field(pair) } }

fn ends(pair: Pair) -> [End; 2] { [End(:source, pair), End(:target, pair)] }
