// The order of a category's levels, which decides its baseline unless the user chooses one.
import ./number { Number }

part proofs/level_order

// A level, with its number worked out just once.
pub data Level { text: Text, value: Number? }

pub fn Level.of(text: Text) -> Level { Level { text, value: Number.parse(text) } }

// Numeric codes come first, and in their own order, so that 2 is before 10. The rest, and ties such
// as 02 and 2, go by character code.
pub spec fn precedes(a: Level, b: Level) -> Bool {
  match (a.value, b.value) {
    (some(x), some(y)) =>
      x.value().is_less(y.value()) or (not y.value().is_less(x.value()) and a.text < b.text)
    (some(_), none) => true
    (none, some(_)) => false
    (none, none) => a.text < b.text
  }
}

pub spec fn is_in_order(texts: [Text]) -> Bool {
  every i in 0..texts.size {
    every j in 0..i { not precedes(Level.of(texts[i]), Level.of(texts[j])) }
  }
}

// This only says that there's memory enough to compare any two of them.
pub spec fn can_be_compared(texts: [Text]) -> Bool {
  every a in texts {
    every b in texts { Level.of(a).is_before(Level.of(b)) returns _ }
  }
}

pub fn sorted(texts: [Text]) -> List<Text> {
  claim is_permutation(result, texts)
  claim if can_be_compared(texts) { is_in_order(result) }

  var levels = texts.map(text => Level.of(text))
  spec unsorted = levels
  sort(edit levels)
  prove unsorted.map(level => level.text) == texts
  prove every level in levels { level == Level.of(level.text) }
  levels.map(level => level.text)
}

fn sort(edit levels: List<Level>) {
  claim is_permutation(levels, old levels)
  claim if every a in old levels {
    every b in old levels { a.is_before(b) returns _ }
  } {
    levels.sorted((a, b) => precedes(a, b))
  }

  prove every a in levels {
    every b in levels {
      every c in levels {
        not (precedes(a, b) and precedes(b, a))
          and (not precedes(a, c) or precedes(a, b) or precedes(b, c))
      }
    }
  } by {
    precedes_is_an_order(a, b, c)
  }

  levels.sort_with((a, b) => a.is_before(b))
}

pub fn Level.is_before(self, other: Level) -> Bool {
  claim result == precedes(self, other)

  order = match (@value, other.value) {
    (some(mine), some(theirs)) => mine.compare(theirs)
    (some(_), none) => -1
    (none, some(_)) => 1
    (none, none) => 0
  }

  order < 0 or (order == 0 and @text < other.text)
}
