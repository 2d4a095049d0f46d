// What a candidate has going for it by itself, for the rules that ask if two are otherwise equal.

import ./clues { Clues }
import ./evidence { kind_likeness, unknown_content, unsuited }
import ./names
import ./pairing { Pair }
import ./scores { Score }

// Namesakes are twins if they have the same.
pub data Appeal { names_agree: Bool, kinds_suit: Bool, values: Score }

// Where the names agree, samples only matter if they contradict them. A billing city can well have
// the same sample as a shipping city.
pub fn Appeal.new(clues: Clues, pair: Pair) -> Appeal {
  values = values_of(clues, pair)
  names_agree = clues.names.at(pair.source, pair.target) >= names.agreeing
  kind = kind_likeness(clues.source.fields[pair.source].kind, clues.target.fields[pair.target].kind)
  Appeal {
    names_agree,
    kinds_suit: kind > unsuited,
    values: if names_agree { min(values, unknown_content) } else { values },
  }
}

// The same for a candidate whose name has no letters or digits. Names such as "#" and "%" differ
// only by their signs, so the same good samples make them twins, whichever of them agrees.
pub fn Appeal.without_letters(clues: Clues, pair: Pair) -> Appeal {
  usual = Appeal(clues, pair)
  values = values_of(clues, pair)
  if values < names.agreeing { usual } else { Appeal { ..usual, names_agree: false, values } }
}

fn values_of(clues: Clues, pair: Pair) -> Score {
  clues.values.at(pair.source, pair.target) else unknown_content
}

// Whether one pair's kinds and signs are as good as another's.
pub fn is_as_fit(pair: Pair, rival: Pair, clues: Clues) -> Bool {
  Appeal(clues, pair).kinds_suit >= Appeal(clues, rival).kinds_suit
    and clues.has_same_signs(pair) >= clues.has_same_signs(rival)
}

// Whether its samples are too. As for twins, those only matter if they contradict the names.
pub fn suits_as_well(pair: Pair, rival: Pair, clues: Clues) -> Bool {
  own = Appeal(clues, pair)
  other = Appeal(clues, rival)
  is_as_fit(pair, rival, clues)
    and own.values
      >= if own.names_agree { min(other.values, unknown_content) } else { other.values }
}
