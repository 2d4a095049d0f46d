// Compares two names phrase by phrase, in every way that they can be cut into phrases. Rewriting a
// name only tries one, in which a longer phrase hides those inside it: "customer number" would stop
// being "client no" once it had a synonym of its own.

import ./synonyms { Synonyms }
import ./words

// For each word of a name, the phrases that begin there.
pub type Phrasing { starts: List<List<Phrase>> }

// How many words a phrase has, and what it stands for, run together.
type Phrase { size: Size, meaning: Text }

pub fn Phrasing.new(name: Str, synonyms: Synonyms) -> Phrasing {
  parts = words.split(name).filter(word => not word.is_empty())
  Phrasing {
    starts: List.filled_by(parts.size, at => {
      synonyms.phrases_starting(parts[at..]).map(found => {
        Phrase { size: found.size, meaning: words.run_together(found.meaning) }
      })
    }),
  }
}

// Whether two names are the same but for synonyms.
pub fn Phrasing.means(self, other: Phrasing) -> Bool {
  (some(own), some(others)) = (@starts.first(), other.starts.first()) else return false
  if not own.any(a => others.any(b => a.meaning == b.meaning)) { return false }

  // Says for each two counts of words whether those of the two names pair up.
  width = other.starts.size + 1
  var is_paired = List.filled((@starts.size + 1) * width, false)
  is_paired[0] = true
  for row, phrases in @starts {
    for column, rivals in other.starts {
      if not is_paired[row * width + column] { continue }
      for a in phrases {
        for b in rivals {
          if a.meaning == b.meaning { is_paired[(row + a.size) * width + column + b.size] = true }
        }
      }
    }
  }

  is_paired.last() == true
}
