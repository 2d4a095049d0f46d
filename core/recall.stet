// Settles which saved decisions apply to two schemas, and which are passed on.

import ./clues { Clues }
import ./decisions { Decisions }
import ./memory { Memory, Saved, SavedField }
import ./pairing { Pair }
import ./paths { Paths }
import ./patterns { Format }
import ./schema { FieldId, Schema }

// A saved decision that wasn't recalled, with its paths as they were spelled then.
pub data Unrecalled {
  source: List<Text>,
  target: List<Text>,
  is_confirmation: Bool,
  reason: Obstacle,
}

// Why a saved decision wasn't recalled. It's the first of these that fits.
pub type Obstacle =
  // A path fits no field.
  | missing
  // A path fits several.
  | repeated
  // A field had values then and has values now, and no format occurs both times.
  | changed
  // It confirms kinds that are now declared incompatible.
  | incompatible
  // It shares a field with another confirmation that none of the above stops.
  | contested

// A saved decision, which is recalled if it has no obstacle. It has a pair if each of its paths
// fits just one field.
type Entry { saved: Saved, pair: Pair? = none, obstacle: Obstacle? }
  claim @obstacle is not none or @pair is not none

pub type Recall { entries: List<Entry> }

pub fn Recall.new(memory: Memory, clues: Clues, decisions: Decisions) -> Recall {
  claim result.holds(memory)

  (sources, targets) = views(clues)
  entries = memory.decisions.map(saved => Entry(saved, sources, targets, decisions))
  confirmations = entries.filter_map(entry => entry.recalled_confirmation())
  Recall {
    entries: entries.map(entry => {
      if entry.is_contested(confirmations) {
        Entry { ..entry, obstacle: :contested }
      } else {
        entry
      }
    }),
  }
}

// Finds any obstacle that doesn't depend on the other saved decisions.
fn Entry.new(saved: Saved, sources: View, targets: View, decisions: Decisions) -> Entry {
  source_ids = sources.paths.fitting(saved.source.path)
  target_ids = targets.paths.fitting(saved.target.path)
  if source_ids.is_empty() or target_ids.is_empty() { return Entry { saved, obstacle: :missing } }
  if source_ids.size > 1 or target_ids.size > 1 { return Entry { saved, obstacle: :repeated } }

  pair = Pair { source: source_ids[0], target: target_ids[0] }
  is_changed = has_changed(saved.source.formats, sources.formats[pair.source])
    or has_changed(saved.target.formats, targets.formats[pair.target])
  if is_changed { return Entry { saved, pair, obstacle: :changed } }

  is_incompatible = saved.is_confirmation and decisions.kinds_clash(pair)
  Entry { saved, pair, obstacle: if is_incompatible { :incompatible } else { none } }
}

fn has_changed(before: [Format], now: [Format]) -> Bool {
  not before.is_empty() and not now.is_empty() and not before.any(format => now.has(format))
}

fn Entry.recalled_confirmation(self) -> Pair? {
  if @saved.is_confirmation and @obstacle is none { @pair } else { none }
}

fn Entry.is_contested(self, confirmations: [Pair]) -> Bool {
  pair = @recalled_confirmation() else return false
  confirmations.any(other => {
    other != pair and (other.source == pair.source or other.target == pair.target)
  })
}

// Whether the user's own decisions have replaced this one, be it recalled or not.
fn Entry.has_fallen(self, own: Decisions) -> Bool {
  pair = @pair else return false
  own.confirmed.has(pair)
    or own.rejected.has(pair)
    or @saved.is_confirmation and (own.skips(pair) or not own.confirmed.has_room_for(pair))
}

fn Entry.pair_in_force(self, own: Decisions) -> Pair? {
  if @obstacle is none and not @has_fallen(own) { @pair } else { none }
}

// Returns the user's own decisions, and the recalled ones that haven't fallen, as if those had been
// taken by hand too.
pub fn Recall.in_force(self, own: Decisions) -> Decisions {
  claim result.source_kinds == own.source_kinds and result.target_kinds == own.target_kinds
  claim result.incompatible == own.incompatible and identical(result.skipped, own.skipped)
  claim every pair: Pair {
    result.confirmed.has(pair) == (own.confirmed.has(pair) or still_confirms(@entries, own, pair))
      and result.rejected.has(pair)
        == (own.rejected.has(pair) or still_rejects(@entries, own, pair))
  }

  var decisions = copy own
  for entry in @entries {
    pair = entry.pair_in_force(own) else continue
    if entry.saved.is_confirmation {
      decisions.confirm(pair) catch _ { panic("a confirmation that's in force is of an open pair") }
    } else {
      decisions.reject(pair) catch _ {
        panic("a rejection that's in force isn't of a confirmed pair")
      }
    }
  }

  decisions
}

pub fn Recall.unrecalled(self) -> List<Unrecalled> {
  claim every entry in @entries {
    entry.obstacle is none or any left in result { entry.is_listed_as(left) }
  }

  claim every left in result {
    any entry in @entries { entry.is_listed_as(left) }
  }

  @entries.filter_map(entry => Unrecalled {
    reason: try entry.obstacle,
    source: entry.saved.source.path,
    target: entry.saved.target.path,
    is_confirmation: entry.saved.is_confirmation,
  })
}

// Returns the saved decisions that haven't fallen, and those of the user's own that can be saved.
pub fn Recall.passed_on(self, clues: Clues, own: Decisions) -> List<Saved> {
  claim every entry in @entries { entry.has_fallen(own) or result.has(entry.saved) }

  standing = @entries.filter_map(entry => if entry.has_fallen(own) { none } else { entry.saved })
  standing + savable(clues, own)
}

fn savable(clues: Clues, decisions: Decisions) -> List<Saved> {
  (sources, targets) = views(clues)
  var pairs = decisions.rejected.keys()
  for source, partner in decisions.confirmed.target_of {
    if partner is some(target) { pairs.push(Pair { source, target }) }
  }

  pairs.filter_map(pair => Saved {
    source: try sources.saved_field(pair.source),
    target: try targets.saved_field(pair.target),
    is_confirmation: decisions.confirmed.has(pair),
  })
}

// One schema, as a memory sees it.
type View { schema: read Schema, formats: [List<Format>], paths: Paths }

fn View.new(schema: Schema, formats: [List<Format>]) -> View {
  View { schema, formats, paths: Paths(schema) }
}

fn views(clues: Clues) -> (View, View) {
  (View(clues.source, clues.values.source_formats), View(clues.target, clues.values.target_formats))
}

// Returns a field as it's saved, or none if its path fits several.
fn View.saved_field(self, id: FieldId) -> SavedField? {
  path = @schema.path(id)
  if @paths.fitting(path).size > 1 { none } else { SavedField { path, formats: @formats[id] } }
}

// The claims are written in these terms.

// Whether there's an entry for each of a memory's decisions, and no other.
pub spec fn Recall.holds(self, memory: Memory) -> Bool {
  @entries.size == memory.decisions.size
    and every at, entry in @entries { entry.saved == memory.decisions[at] }
}

spec fn Entry.is_listed_as(self, left: Unrecalled) -> Bool {
  @obstacle == left.reason
    and @saved.source.path == left.source
    and @saved.target.path == left.target
    and @saved.is_confirmation == left.is_confirmation
}

spec fn recalls(entries: [Entry], pair: Pair, is_confirmation: Bool) -> Bool {
  any entry in entries {
    entry.obstacle is none and entry.pair == pair and entry.saved.is_confirmation == is_confirmation
  }
}

// Whether a pair's confirmation is recalled, and the user has neither rejected the pair nor
// confirmed or skipped one of its fields.
spec fn still_confirms(entries: [Entry], own: Decisions, pair: Pair) -> Bool {
  recalls(entries, pair, true)
    and own.confirmed.has_room_for(pair)
    and not own.rejected.has(pair)
    and not own.skipped.has(pair.source)
}

spec fn still_rejects(entries: [Entry], own: Decisions, pair: Pair) -> Bool {
  recalls(entries, pair, false) and not own.confirmed.has(pair)
}

pub spec fn Recall.confirms(self, own: Decisions, pair: Pair) -> Bool {
  still_confirms(@entries, own, pair)
}

pub spec fn Recall.rejects(self, own: Decisions, pair: Pair) -> Bool {
  still_rejects(@entries, own, pair)
}
