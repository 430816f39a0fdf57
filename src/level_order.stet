// The order of a category's levels, which decides its baseline unless the user chooses one.
import ./number { Number }

// A level, with its number worked out just once.
type Level { text: Text, value: Number? }

// Numeric codes come first, and in their own order, so that 2 is before 10.
pub fn sorted(texts: [Text]) -> List<Text> {
  var levels = texts.map(text => Level { text, value: Number.parse(text) })
  levels.sort_with((a, b) => a.is_before(b))
  levels.map(level => level.text)
}

fn Level.is_before(self, other: Level) -> Bool {
  order = match (@value, other.value) {
    (some(mine), some(theirs)) => mine.compare(theirs)
    (some(_), none) => -1
    (none, some(_)) => 1
    (none, none) => 0
  }

  order < 0 or (order == 0 and @text < other.text)
}
