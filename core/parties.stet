// Finds the words that set a field's group apart from a candidate's, as "billing" sets
// "billing_address" apart from "shipping_address", and the names that have them.

import ./clues { Clues }
import ./decisions { Decisions }
import ./names
import ./pairing { Pair }
import ./readings { Name }
import ./sides { Side }

// Returns those of a pair's rivals for its field on one side whose names join the field's to such a
// word, as "billing_city" does.
pub fn naming_own_party(
  rivals: [Pair],
  pair: Pair,
  side: Side,
  clues: Clues,
  decisions: Decisions,
) -> List<Pair> {
  claim every rival in result { rivals.has(rival) }

  if rivals.is_empty() { return [] }
  marks = marks_of(pair, side, clues, decisions)
  rivals.filter(rival => marks.any(mark => {
    own = side.names(clues.readings[mark.reading])[side.field(rival)]
    name = side.other().names(clues.readings[mark.reading])[side.other().field(rival)]
    rest = name.without(mark.word) else return false
    rest.letters == own.letters or clues.names.at(rival.source, rival.target) >= names.like
  }))
}

// A word that sets a group apart, in one of the readings.
type Mark { reading: Size, word: Name }

fn marks_of(pair: Pair, side: Side, clues: Clues, decisions: Decisions) -> List<Mark> {
  around = side.other().schema(clues).ancestors(side.other().field(pair))
  var marks = List<Mark>(), unconfirmed = copy around
  for group in side.schema(clues).ancestors(side.field(pair)) {
    // A confirmation settles its two groups, and those around them.
    if side.partners(decisions.confirmed)[group] is some(partner)
        and unconfirmed.find(partner) is some(at) {
      unconfirmed.truncate(at)
    }

    for at, reading in clues.readings {
      others = side.other().names(reading)
      for word in side.names(reading)[group].words {
        is_mark = not around.any(other => others[other].has(word))
          and unconfirmed.any(other => partly_disagree(side.pair(group, other), clues))
        if is_mark { marks.push(Mark { reading: at, word: Name([word]) }) }
      }
    }
  }

  marks
}

// Whether two names share a word, and each has one that the other lacks in any form.
fn partly_disagree(groups: Pair, clues: Clues) -> Bool {
  var is_any_shared = false
  for reading in clues.readings {
    (a, b) = (reading.source.names[groups.source], reading.target.names[groups.target])
    if a.words.all(word => b.has(word)) or b.words.all(word => a.has(word)) { return false }
    if a.words.any(word => b.has(word)) { is_any_shared = true }
  }

  is_any_shared
}
