// The decisions that one matcher passes on to the next, and the text that they're stored as.

import json { Json }
import ./paths { PlainName }
import ./patterns { Format }

// A field as it was when a decision was taken. Its names are kept as they were spelled, since a
// later version may compare them differently. Samples are customers' data, so only their formats
// are kept.
pub data SavedField { path: List<Text>, formats: List<Format> } where not path.is_empty()

pub data Saved { source: SavedField, target: SavedField, is_confirmation: Bool }

pub type Memory { internal readonly decisions: List<Saved> }

Memory is Json {
  is_saved = true
  decisions as "colmatch_memory"
}

pub data NotAMemory {}

pub NotAMemory is Shown {
  fn text(self) -> Text { "this text isn't a whole memory" }
}

pub fn Memory.empty() -> Memory { Memory { decisions: [] } }

// Reads the text that a matcher gave as its memory.
pub fn Memory.new(text: Str) -> Memory fails NotAMemory {
  memory = json.decode_strict<Memory>(text) catch _ { fail NotAMemory {} }

  // No matcher saves two decisions on one pair, and nothing would say which of them is right.
  pairs = Set.of(memory.decisions.map(saved => (saved.source.names(), saved.target.names())))
  if pairs.size < memory.decisions.size { fail NotAMemory {} }
  memory
}

fn SavedField.names(self) -> List<PlainName> { @path.map(name => PlainName(name)) }

// Sorts the decisions, so that the order in which they were taken doesn't show.
pub fn text_of(take decisions: List<Saved>) -> Text {
  decisions.sort_by(saved => (saved.source.path[..], saved.target.path[..]))
  json.encode(Memory { decisions })
}
