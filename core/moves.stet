// Chooses one place for each group that has moved, so that its fields stay together.

import ./bids { Bid }
import ./clues { Clues }
import ./decisions { Decisions }
import ./evidence { Evidence }
import ./pairing { Pair }
import ./scores { Score, full }
import ./sides { End, ends }

// Two groups, and the pairs that their like-named fields can make.
pub data Move { groups: Pair, fields: List<Pair> }

pub fn Move.pairs(self) -> List<Pair> { @fields + [@groups] }

// Only `picked` depends on the order of the fields, so no score may depend on that.
pub data Moves {
  // These are granted however ties are broken, and no field is in two of them.
  sure: List<Move>,
  // Whether these are granted hangs on a tie.
  tied: List<Move>,
  // Those of the tied moves that are granted if the groups that come first win.
  picked: List<Move>,
  // The pairs of groups that might have changed a move, and only lost to a bid that was no better
  // by its room or its reason.
  rivals: List<Pair>,
}

pub fn Moves.possible(self) -> List<Move> { @sure + @tied }

// The bid with room for most fields goes first. After that it's by reason, by fit and by signs.
pub fn choose(found: [Bid], clues: Clues, decisions: Decisions) -> Moves {
  var entries = found.map(bid => Entry(bid, clues, decisions))
  entries.sort_by(entry => (entry.merit(), entry.bid.groups.source, entry.bid.groups.target))

  auction = Auction(entries, at => entries[at].merit())
  sure = Set.of(auction.granted.map(move => move.groups))
  tied = auction.tied.values().filter(move => not sure.has(move.groups))
  picked = if tied.is_empty() { [] } else { Auction(entries, at => at).granted }
  Moves {
    sure: auction.granted,
    tied,
    picked: picked.filter(move => auction.tied.has(move.groups) and not sure.has(move.groups)),
    rivals: entries.filter(entry => auction.is_rival(entry)).map(entry => entry.bid.groups),
  }
}

type Auction {
  entries: [Entry],
  granted: List<Move> = [],
  taken: Set<End> = Set(),
  // For each group, the first entry with it that was granted.
  holders: Map<End, Size> = Map(),
  // The groups that need no other place, and the pairs of them that got all that they bid for.
  settled: Set<End> = Set(),
  whole: Set<Pair> = Set(),
  // The moves that hang on a tie, and what they and other such bids would take.
  tied: Map<Pair, Move> = Map(),
  doubtful: Demand = Demand {},
  // For each group, the first entry with it that was granted or hangs on a tie.
  leaders: Map<End, Size> = Map(),
}

// Entries that have the same key take their turn together.
fn Auction.new<K: Equal>(entries: [Entry], key: fn(Size) -> K) -> Auction {
  var auction = Auction { entries }
  var rooms = entries.map(entry => entry.room)
  positions = List<Size>.filled_by(entries.size, at => at)
  turns = positions.chunks_by(at => key(at))
  for room in reverse 1..=(rooms.max() else 0) {
    for turn in turns {
      var offers = List<Offer>()
      for at in turn {
        if rooms[at] != room { continue }

        // If better bids have taken some of its room, it waits for its new turn.
        entry = entries[at]
        fields = auction.left_for(entry.bid)
        rooms[at] = room_in(fields)
        if rooms[at] == room and auction.allows(entry, room) {
          offers.push(Offer { at, bid: Bid { ..entry.bid, fields }, has_all: room == entry.room })
        }
      }

      auction.decide(offers, room)
    }
  }

  auction
}

// An entry whose turn has come, with the fields that are left for it, and whether those give it all
// the room that it had.
type Offer { at: Size, bid: Bid, has_all: Bool }

// Grants the offers that would be granted whichever of them went first, and notes the others.
fn Auction.decide(edit self, offers: [Offer], room: Size) {
  var turn = Demand {}
  for offer in offers { turn.add(offer.bid) }

  var sure = List<Offer>(), unsure = List<Offer>(), placed = List<End>()
  for offer in offers {
    Bid { side, groups, reason, fields } = offer.bid
    rivalry = Rivalry { turn, earlier: @doubtful, groups }
    is_place_wanted = rivalry.over(:group(End(side.other(), groups)))
    may_lose = reason is not :extra_level and rivalry.over(:group(End(side, groups)))
      or is_place_wanted and not (offer.has_all and room > 1)
      or fields.any(pair => ends(pair).any(end => rivalry.over(:field(end))))

    if may_lose { unsure.push(offer) } else { sure.push(offer) }

    // A group that has a place to itself gets that one or another as good, and needs no worse one.
    if reason is not :extra_level and not is_place_wanted { placed.push(End(side, groups)) }
  }

  // Both sides may have bid for the same two groups.
  var done = Set<Pair>()
  for offer in sure {
    if done.add(offer.bid.groups) { @grant(offer.at, offer.bid.fields) }
  }

  for offer in unsure {
    if done.add(offer.bid.groups) { @doubt(offer) }
  }

  @settled.extend(placed)
}

fn Auction.doubt(edit self, offer: Offer) {
  Bid { groups, reason, fields, .. } = offer.bid
  @doubtful.add(offer.bid)
  for end in ends(groups) { _ = @leaders.get_or_insert(end, offer.at) }
  if reason.is_move { _ = @tied.get_or_insert(groups, Move { groups, fields }) }
}

// A subgroup can be wanted as one of its group's fields, and as a group of its own.
type Prize = field(End) | group(End)

// The one pair of groups that wants each prize, or none if several do.
type Demand { bidders: Map<Prize, Pair?> = Map() }

fn Demand.add(edit self, bid: Bid) {
  for end in ends(bid.groups) { @note(:group(end), bid.groups) }
  for pair in bid.fields {
    for end in ends(pair) { @note(:field(end), bid.groups) }
  }
}

fn Demand.note(edit self, prize: Prize, groups: Pair) {
  @bidders[prize] = if @has_other(prize, groups) { none } else { groups }
}

fn Demand.has_other(self, prize: Prize, groups: Pair) -> Bool {
  @bidders.get(prize) is some(bidder) and bidder != groups
}

// What the bids that might go before one pair of groups want.
type Rivalry { turn: read Demand, earlier: read Demand, groups: Pair }

fn Rivalry.over(self, prize: Prize) -> Bool {
  @turn.has_other(prize, @groups) or @earlier.has_other(prize, @groups)
}

fn Auction.left_for(self, bid: Bid) -> List<Pair> {
  bid.fields.filter(pair => not ends(pair).any(end => @taken.has(end)))
}

// Moved groups can share a place. But one doesn't take the fields of a group whose extra level that
// is, and a single field doesn't bring it into a group that's been renamed.
fn Auction.allows(self, entry: Entry, room: Size) -> Bool {
  Bid { side, groups, .. } = entry.bid
  if @settled.has(End(side, groups)) { return false }
  holder = @holders.get(End(side.other(), groups)) else return true
  match @entries[holder].bid.reason {
    :extra_level => room == entry.room
    :renamed => room > 1
    :moved_within | :moved_out => true
  }
}

fn Auction.grant(edit self, at: Size, fields: [Pair]) {
  Bid { groups, reason, .. } = @entries[at].bid
  for pair in fields { @taken.extend(ends(pair)) }
  for end in ends(groups) {
    _ = @holders.get_or_insert(end, at)
    _ = @leaders.get_or_insert(end, at)
  }

  if reason is not :extra_level { @settled.extend(ends(groups)) }
  if fields == @entries[at].bid.fields { _ = @whole.add(groups) }
  if reason.is_move { @granted.push(Move { groups, fields }) }
}

fn Auction.is_rival(self, entry: Entry) -> Bool {
  Bid { groups, reason, .. } = entry.bid
  if entry.room == 0 or @whole.has(groups) { return false }
  leaders = ends(groups).filter_map(end => @leaders.get(end))
  (reason.is_move or leaders.any(at => @entries[at].bid.reason.is_move))
    and leaders.all(at => @entries[at].standing() >= entry.standing())
}

// A bid with just the pairs that decisions allow.
type Entry { bid: Bid, room: Size, fit: Score, other_signs: Size }

// Lower is better.
fn Entry.standing(self) -> (Int, Int) { (-@room, Int(@bid.reason)) }

fn Entry.merit(self) -> ((Int, Int), Int, Size) { (@standing(), -@fit, @other_signs) }

fn Entry.new(bid: Bid, clues: Clues, decisions: Decisions) -> Entry {
  fields = bid.fields.filter(pair => decisions.is_open(pair) or decisions.confirmed.has(pair))
  var bests = Map<End, Score>()
  for pair in fields {
    score = if decisions.confirmed.has(pair) { full } else { clues.unaided(pair).score() }
    for end in ends(pair) { bests[end] = max(bests.get(end) else 0, score) }
  }

  size = clues.source.fields[bid.groups.source].children.count(id => not decisions.skipped.has(id))
    + clues.target.fields[bid.groups.target].children.size

  Entry {
    room: room_in(fields),
    fit: Evidence { ..clues.unaided(bid.groups), children: bests.values().sum() / size }.score(),
    other_signs: fields.count(pair => not clues.has_same_signs(pair)),
    bid: Bid { ..bid, fields },
  }
}

// How many fields these pairs have, on the side that has fewer.
fn room_in(pairs: [Pair]) -> Size {
  min(Set.of(pairs.map(pair => pair.source)).size, Set.of(pairs.map(pair => pair.target)).size)
}
