// Random formulas for the tests, each with its meaning worked out apart from the real code.
// A term is a bit mask of the variables a to e here, and 0 is the intercept.
import random

const letters: List<Text> = ["a", "b", "c", "d", "e"]

pub data Sample { text: Text, masks: Set<Int> }

pub fn names_in(mask: Int) -> List<Text> {
  var names = List<Text>()
  for bit, letter in letters {
    if ((mask >> bit) & 1) == 1 { names.push(letter) }
  }

  names
}

pub fn formula(seed: u64) -> Sample {
  var rng = random.new(seed), text = "y ~", masks = Set.of([0])
  for _ in 0..=rng.below(5) {
    part = if rng.below(6) == 0 {
      Sample { text: "1", masks: Set.of([0]) }
    } else {
      operand(edit rng, 3)
    }

    is_removal = rng.below(3) == 0
    text.add(if is_removal { " - {part.text}" } else { " + {part.text}" })
    for mask in part.masks {
      if is_removal { masks.swap_remove(mask) } else { masks.add(mask) }
    }
  }

  Sample { text, masks }
}

fn operand(edit rng: random.Rng, depth: Int) -> Sample {
  if depth == 0 or rng.below(5) == 0 {
    bit = rng.below(letters.size)
    return Sample { text: letters[bit], masks: Set.of([1 << bit]) }
  }

  x = operand(edit rng, depth - 1)
  y = operand(edit rng, depth - 1)
  either = x.masks.union(y.masks)
  match rng.below(7) {
    0 => Sample { text: "({x.text} - {y.text})", masks: x.masks.difference(y.masks) }
    1 => Sample { text: "({x.text}:{y.text})", masks: pairs(x.masks, y.masks) }
    2 => Sample { text: "({x.text}*{y.text})", masks: pairs(x.masks, y.masks).union(either) }
    3 => {
      exponent = 1 + rng.below(4)
      var masks = copy either
      for _ in 1..exponent { masks = pairs(masks, either).union(masks) }
      Sample { text: "(({x.text} + {y.text})^{exponent})", masks }
    }
    else => Sample { text: "({x.text} + {y.text})", masks: either }
  }
}

fn pairs(xs: Set<Int>, ys: Set<Int>) -> Set<Int> {
  Set.of(xs.keys().flat_map(x => ys.map(y => x | y)))
}

// Writes out each term, in the order given.
pub fn written_out(masks: [Int]) -> Text {
  "y ~ 0"
    + masks.map(mask => if mask == 0 { " + 1" } else { " + " + names_in(mask).join(":") }).join("")
}
