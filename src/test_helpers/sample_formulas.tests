// Random formulas for the tests, each with its meaning worked out apart from the real code.
// A term is a bit mask of the variables a to e here, and 0 is the intercept.
import random

pub const letters: List<Text> = ["a", "b", "c", "d", "e"]

pub data Sample { text: Text, masks: Set<Int> }

pub fn names_in(mask: Int) -> List<Text> {
  var names = List<Text>()
  for bit, letter in letters {
    if ((mask >> bit) & 1) == 1 { names.push(letter) }
  }

  names
}

pub fn formula(seed: u64) -> Sample {
  var rng = random.new(seed), text = "y ~", masks = Set.of([0])
  for _ in 0..=rng.below(5) {
    part = if rng.below(6) == 0 {
      Sample { text: "1", masks: Set.of([0]) }
    } else {
      operand(edit rng, 3)
    }

    is_removal = rng.below(3) == 0
    text.add(if is_removal { " - {part.text}" } else { " + {part.text}" })
    for mask in part.masks {
      if is_removal { masks.swap_remove(mask) } else { masks.add(mask) }
    }
  }

  Sample { text, masks }
}

fn operand(edit rng: random.Rng, depth: Int) -> Sample {
  if depth == 0 or rng.below(5) == 0 {
    bit = rng.below(letters.size)
    return Sample { text: letters[bit], masks: Set.of([1 << bit]) }
  }

  x = operand(edit rng, depth - 1)
  y = operand(edit rng, depth - 1)
  either = x.masks.union(y.masks)
  match rng.below(7) {
    0 => Sample { text: "({x.text} - {y.text})", masks: x.masks.difference(y.masks) }
    1 => Sample { text: "({x.text}:{y.text})", masks: pairs(x.masks, y.masks) }
    2 => Sample { text: "({x.text}*{y.text})", masks: pairs(x.masks, y.masks).union(either) }
    3 => {
      exponent = 1 + rng.below(4)
      var masks = copy either
      for _ in 1..exponent { masks = pairs(masks, either).union(masks) }
      Sample { text: "(({x.text} + {y.text})^{exponent})", masks }
    }
    else => Sample { text: "({x.text} + {y.text})", masks: either }
  }
}

// Unlike `formula`, this has long chains of operators, with only the parentheses around sums.
pub fn chained(seed: u64) -> Sample {
  var rng = random.new(seed)
  sum = chained_sum(edit rng, Set.of([0]), 2)
  Sample { text: "y ~{sum.text}", masks: sum.masks }
}

fn chained_sum(edit rng: random.Rng, take masks: Set<Int>, depth: Int) -> Sample {
  var text = ""
  for _ in 0..=rng.below(4) {
    part = chain(edit rng, "*", depth)
    is_removal = rng.below(3) == 0
    text.add(if is_removal { " - {part.text}" } else { " + {part.text}" })
    masks = if is_removal { masks.difference(part.masks) } else { masks.union(part.masks) }
  }

  Sample { text, masks }
}

// A chain of stars has chains of colons between them.
fn chain(edit rng: random.Rng, symbol: Str, depth: Int) -> Sample {
  var texts = List<Text>(), masks = Set<Int>()
  for at in 0..max(rng.below(4), 1) {
    part = if symbol == "*" { chain(edit rng, ":", depth) } else { powered(edit rng, depth) }
    texts.push(part.text)
    alone = if symbol == "*" or at == 0 { masks.union(part.masks) } else { Set<Int>() }
    masks = pairs(masks, part.masks).union(alone)
  }

  Sample { text: texts.join(symbol), masks }
}

fn powered(edit rng: random.Rng, depth: Int) -> Sample {
  var base = operand(edit rng, 0)
  if depth > 0 and rng.below(4) == 0 {
    sum = chained_sum(edit rng, Set<Int>(), depth - 1)
    base = Sample { text: "({sum.text})", masks: sum.masks }
  }

  if rng.below(3) > 0 { return base }

  exponent = 1 + rng.below(3)
  var masks = copy base.masks
  for _ in 1..exponent { masks = pairs(masks, base.masks).union(masks) }
  Sample { text: "{base.text}^{exponent}", masks }
}

// A formula's right side, with what was noted of its names as they were written.
pub data Spelling {
  text: Text = "",
  added: Set<Text> = Set(),
  removed: Set<Text> = Set(),
  squared: Set<Text> = Set(),
}

pub fn spelling(edit rng: random.Rng) -> Spelling {
  var written = Spelling {}
  _ = written.add_sum(edit rng, false, 2)
  written
}

// This and the next two return the name that they wrote, if it stands alone.
fn Spelling.add_sum(edit self, edit rng: random.Rng, is_removed: Bool, depth: Int) -> Text? {
  count = 1 + rng.below(3)
  var lone: Text? = none
  for _ in 0..count {
    is_removal = rng.below(3) == 0
    @text.add(if is_removal { " - " } else { " + " })
    name = @add_run(edit rng, "*", is_removed or is_removal, depth)
    if count == 1 and not is_removal { lone = name }
  }

  lone
}

fn Spelling.add_run(
  edit self,
  edit rng: random.Rng,
  symbol: Str,
  is_removed: Bool,
  depth: Int,
) -> Text? {
  var names = List<Text?>()
  for at in 0..max(rng.below(4), 1) {
    if at > 0 { @text.add(symbol) }
    lone = if symbol == "*" {
      @add_run(edit rng, ":", is_removed, depth)
    } else {
      @add_power(edit rng, is_removed, depth)
    }

    if lone is some(name) and names.has(lone) { @squared.add(name) }
    names.push(lone)
  }

  if names.size == 1 { names[0] } else { none }
}

fn Spelling.add_power(edit self, edit rng: random.Rng, is_removed: Bool, depth: Int) -> Text? {
  var lone: Text? = none
  if depth > 0 and rng.below(8) == 0 {
    @text.add("(")
    lone = @add_sum(edit rng, is_removed, depth - 1)
    @text.add(")")
  } else {
    name = letters[rng.below(letters.size)]
    @text.add(name)
    if is_removed { @removed.add(name) } else { @added.add(name) }
    lone = name
  }

  if rng.below(if lone is none { 2 } else { 12 }) > 0 { return lone }

  @text.add("^{1 + rng.below(3)}")
  if lone is some(name) { @squared.add(name) }
  none
}

fn pairs(xs: Set<Int>, ys: Set<Int>) -> Set<Int> {
  Set.of(xs.keys().flat_map(x => ys.map(y => x | y)))
}

// Writes out each term, in the order given.
pub fn written_out(masks: [Int]) -> Text {
  "y ~ 0"
    + masks.map(mask => if mask == 0 { " + 1" } else { " + " + names_in(mask).join(":") }).join("")
}

// The bits of `choice` say which of the 16 terms of a to d are there.
pub fn masks_of_four(choice: u16) -> List<Int> {
  List.filled_by(16, mask => mask).filter(mask => ((choice >> mask) & 1) == 1)
}

// Has few of the terms of a to d, so that a model seldom fits everything.
pub fn few_terms(edit rng: random.Rng) -> Text {
  written_out(List.filled_by(1 + rng.below(5), _ => rng.below(16)))
}
