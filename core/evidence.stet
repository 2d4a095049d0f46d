// What's known for and against one pair of fields, and the score that it adds up to.

import ./schema { Kind }
import ./scores { Score, full, scaled }

// A part is none where there's nothing to compare.
pub data Evidence {
  // How alike the names are.
  name: Score,
  // How well the kinds suit each other.
  kind: Score,
  // How alike the samples are, if both fields have some.
  values: Score? = none,
  // How well the children pair up, if either field has some.
  children: Score? = none,
  // The score of the two parents, if both fields have one, or 1000 if both are at the top level.
  // Across extra levels, it's at least how well the groups around those correspond.
  parent: Score? = none,
  // How well the siblings would pair up without these two, if both fields have some.
  siblings: Score? = none,
  // The score that the pair is held down to, if a like candidate is to be preferred or asked about.
  ceiling: Score? = none,
  // The score that the pair is raised to, if another one wins and is to be asked about.
  floor: Score? = none,
}

// What kinds score if one can hardly hold the other's values.
pub const unsuited: Score = 600

// Files often give every field as text, so that suits any kind of plain value.
pub table kind_likeness(a: Kind, b: Kind) -> Score {
  :unknown             | _                    => 950
  _                    | :unknown             => 950
  :record or :list     | :record or :list     => if a == b { full } else { 900 }
  :record or :list     | _                    => unsuited
  _                    | :record or :list     => unsuited
  :text                | _                    => if a == b { full } else { 950 }
  _                    | :text                => 950
  :integer or :decimal | :integer or :decimal => if a == b { full } else { 950 }
  :date or :timestamp  | :date or :timestamp  => if a == b { full } else { 950 }
  _                    | _                    => if a == b { full } else { unsuited }
}

// These stand in for missing evidence. They're below what agreement scores, and above a mismatch.
pub const unknown_content: Score = 250
const unknown_context: Score = 500

// Children's scores have been discounted once already, so this much counts as the same content.
const good_children: Score = 800

// Raising any part never lowers the score.
pub fn Evidence.score(self) -> Score {
  @score_in(if @is_blank() { 0 } else { @context() })
}

// What a pair passes on to its relatives. That's its score, unless it's blank: missing evidence
// counts for less against a family that otherwise fits. The flooding can only settle because better
// relatives never lower this.
pub fn Evidence.passed_on(self) -> Score { @score_in(@context()) }

// Whether the names have nothing in common, and there's nothing else to compare.
pub fn Evidence.is_blank(self) -> Bool { @name == 0 and @values is none and @children is none }

fn Evidence.score_in(self, context: Score) -> Score {
  own = scaled(own_likeness(@name, @content()), @kind)

  // Relatives can take away up to two fifths, but can't make strangers alike.
  earned = scaled(own, 600 + scaled(context, 400))
  min(max(earned, @floor else 0), @ceiling else full)
}

// A pair that has no likeness of its own scores the same, whatever its parents and siblings do.
pub proof fn strangers_gain_nothing(evidence: Evidence, parent: Score?, siblings: Score?) {
  require evidence.name == 0 and (evidence.values else 0) == 0 and (evidence.children else 0) == 0
  claim Evidence { ..evidence, parent, siblings }.score() == evidence.score()
}

// What the two fields hold, whether that's values or other fields.
fn Evidence.content(self) -> Score {
  children = @children else return @values else unknown_content
  max(@values else 0, min(children, good_children) * full / good_children)
}

fn Evidence.context(self) -> Score {
  match (@parent, @siblings) {
    (some(parent), some(siblings)) => (parent + siblings) / 2
    (some(only), none) | (none, some(only)) => only
    (none, none) => unknown_context
  }
}

// Where the names agree, the content only has to not contradict them. Where they don't, it has to
// make the case by itself, and a common pattern hardly helps.
fn own_likeness(name: Score, content: Score) -> Score {
  doubt = full - content
  if_names_agree = full - scaled(scaled(doubt, doubt), 350)
  if_names_differ = scaled(content, 450 + scaled(content, 450))
  (name * if_names_agree + (full - name) * if_names_differ) / full
}
