// Compares two names phrase by phrase, in every way that they can be cut into phrases. Rewriting a
// name only tries one, in which a longer phrase hides those inside it: "customer number" would stop
// being "client no" once it had a synonym of its own.

import ./synonyms { Synonyms }
import ./words

// For each word of a name, the phrases that begin there.
pub type Phrasing { starts: List<List<Phrase>> }

// How many words of the name a phrase has, and the words that it stands for.
type Phrase { size: Size, meaning: List<List<Char>> }

// Takes a name's words.
pub fn Phrasing.new(name: [Text], synonyms: Synonyms) -> Phrasing {
  parts = name.filter(word => not word.is_empty())
  Phrasing {
    starts: List.filled_by(parts.size, at => {
      synonyms.phrases_starting(parts[at..]).map(found => {
        Phrase { size: found.size, meaning: found.meaning.map(word => word.char_list()) }
      })
    }),
  }
}

// Whether two names are the same but for synonyms.
pub fn Phrasing.means(self, other: Phrasing) -> Bool {
  @pairs_up(other, (a, b) => a.meaning == b.meaning)
}

// Whether they're the same but for synonyms, plurals and abbreviations.
pub fn Phrasing.resembles(self, other: Phrasing) -> Bool {
  @pairs_up(other, (a, b) => a.resembles(b))
}

fn Phrase.resembles(self, other: Phrase) -> Bool {
  if @meaning.size != other.meaning.size { return false }
  for at, word in @meaning {
    if words.likeness(word, other.meaning[at]) < words.contracted { return false }
  }

  true
}

fn Phrasing.pairs_up(self, other: Phrasing, are_alike: fn(Phrase, Phrase) -> Bool) -> Bool {
  if @starts.is_empty() or other.starts.is_empty() { return false }

  // Most names differ from the start, and need no table.
  if not @starts[0].any(a => other.starts[0].any(b => are_alike(a, b))) { return false }

  // Says for each two counts of words whether those of the two names pair up.
  width = other.starts.size + 1
  var is_paired = List.filled((@starts.size + 1) * width, false)
  is_paired[0] = true
  for row, phrases in @starts {
    for column, rivals in other.starts {
      if not is_paired[row * width + column] { continue }
      for a in phrases {
        for b in rivals {
          if are_alike(a, b) { is_paired[(row + a.size) * width + column + b.size] = true }
        }
      }
    }
  }

  is_paired.last() == true
}
