// Random formulas for the tests, each with its meaning worked out apart from the real code.
// A term is a bit mask of the variables a to e here, and 0 is the intercept.
import big { Integer }
import random
import ./sparse

const letters: List<Text> = ["a", "b", "c", "d", "e"]

pub data Sample { text: Text, masks: Set<Int> }

pub fn names_in(mask: Int) -> List<Text> {
  var names = List<Text>()
  for bit, letter in letters {
    if ((mask >> bit) & 1) == 1 { names.push(letter) }
  }

  names
}

pub fn formula(seed: u64) -> Sample {
  var rng = random.new(seed), text = "y ~", masks = Set.of([0])
  for _ in 0..=rng.below(5) {
    part = if rng.below(6) == 0 {
      Sample { text: "1", masks: Set.of([0]) }
    } else {
      operand(edit rng, 3)
    }

    is_removal = rng.below(3) == 0
    text.add(if is_removal { " - {part.text}" } else { " + {part.text}" })
    for mask in part.masks {
      if is_removal { masks.swap_remove(mask) } else { masks.add(mask) }
    }
  }

  Sample { text, masks }
}

fn operand(edit rng: random.Rng, depth: Int) -> Sample {
  if depth == 0 or rng.below(5) == 0 {
    bit = rng.below(letters.size)
    return Sample { text: letters[bit], masks: Set.of([1 << bit]) }
  }

  x = operand(edit rng, depth - 1)
  y = operand(edit rng, depth - 1)
  either = x.masks.union(y.masks)
  match rng.below(7) {
    0 => Sample { text: "({x.text} - {y.text})", masks: x.masks.difference(y.masks) }
    1 => Sample { text: "({x.text}:{y.text})", masks: pairs(x.masks, y.masks) }
    2 => Sample { text: "({x.text}*{y.text})", masks: pairs(x.masks, y.masks).union(either) }
    3 => {
      exponent = 1 + rng.below(4)
      var masks = copy either
      for _ in 1..exponent { masks = pairs(masks, either).union(masks) }
      Sample { text: "(({x.text} + {y.text})^{exponent})", masks }
    }
    else => Sample { text: "({x.text} + {y.text})", masks: either }
  }
}

// Unlike `formula`, this has long chains of operators, with only the parentheses around sums.
pub fn chained(seed: u64) -> Sample {
  var rng = random.new(seed)
  sum = chained_sum(edit rng, Set.of([0]), 2)
  Sample { text: "y ~{sum.text}", masks: sum.masks }
}

fn chained_sum(edit rng: random.Rng, take masks: Set<Int>, depth: Int) -> Sample {
  var text = ""
  for _ in 0..=rng.below(4) {
    part = chain(edit rng, "*", depth)
    is_removal = rng.below(3) == 0
    text.add(if is_removal { " - {part.text}" } else { " + {part.text}" })
    masks = if is_removal { masks.difference(part.masks) } else { masks.union(part.masks) }
  }

  Sample { text, masks }
}

// A chain of stars has chains of colons between them.
fn chain(edit rng: random.Rng, symbol: Str, depth: Int) -> Sample {
  var texts = List<Text>(), masks = Set<Int>()
  for at in 0..max(rng.below(4), 1) {
    part = if symbol == "*" { chain(edit rng, ":", depth) } else { powered(edit rng, depth) }
    texts.push(part.text)
    alone = if symbol == "*" or at == 0 { masks.union(part.masks) } else { Set<Int>() }
    masks = pairs(masks, part.masks).union(alone)
  }

  Sample { text: texts.join(symbol), masks }
}

fn powered(edit rng: random.Rng, depth: Int) -> Sample {
  var base = operand(edit rng, 0)
  if depth > 0 and rng.below(4) == 0 {
    sum = chained_sum(edit rng, Set<Int>(), depth - 1)
    base = Sample { text: "({sum.text})", masks: sum.masks }
  }

  if rng.below(3) > 0 { return base }

  exponent = 1 + rng.below(3)
  var masks = copy base.masks
  for _ in 1..exponent { masks = pairs(masks, base.masks).union(masks) }
  Sample { text: "{base.text}^{exponent}", masks }
}

// A formula's right side, with what was noted of its names as they were written.
pub data Spelling {
  text: Text = "",
  added: Set<Text> = Set(),
  removed: Set<Text> = Set(),
  squared: Set<Text> = Set(),
}

pub fn spelling(edit rng: random.Rng) -> Spelling {
  var written = Spelling {}
  _ = written.add_sum(edit rng, false, 2)
  written
}

// This and the next two return the name that they wrote, if it stands alone.
fn Spelling.add_sum(edit self, edit rng: random.Rng, is_removed: Bool, depth: Int) -> Text? {
  count = 1 + rng.below(3)
  var lone: Text? = none
  for _ in 0..count {
    is_removal = rng.below(3) == 0
    @text.add(if is_removal { " - " } else { " + " })
    name = @add_run(edit rng, "*", is_removed or is_removal, depth)
    if count == 1 and not is_removal { lone = name }
  }

  lone
}

fn Spelling.add_run(
  edit self,
  edit rng: random.Rng,
  symbol: Str,
  is_removed: Bool,
  depth: Int,
) -> Text? {
  var names = List<Text?>()
  for at in 0..max(rng.below(4), 1) {
    if at > 0 { @text.add(symbol) }
    lone = if symbol == "*" {
      @add_run(edit rng, ":", is_removed, depth)
    } else {
      @add_power(edit rng, is_removed, depth)
    }

    if lone is some(name) and names.has(lone) { @squared.add(name) }
    names.push(lone)
  }

  if names.size == 1 { names[0] } else { none }
}

fn Spelling.add_power(edit self, edit rng: random.Rng, is_removed: Bool, depth: Int) -> Text? {
  var lone: Text? = none
  if depth > 0 and rng.below(8) == 0 {
    @text.add("(")
    lone = @add_sum(edit rng, is_removed, depth - 1)
    @text.add(")")
  } else {
    name = letters[rng.below(letters.size)]
    @text.add(name)
    if is_removed { @removed.add(name) } else { @added.add(name) }
    lone = name
  }

  if rng.below(if lone is none { 2 } else { 12 }) > 0 { return lone }

  @text.add("^{1 + rng.below(3)}")
  if lone is some(name) { @squared.add(name) }
  none
}

fn pairs(xs: Set<Int>, ys: Set<Int>) -> Set<Int> {
  Set.of(xs.keys().flat_map(x => ys.map(y => x | y)))
}

// Writes out each term, in the order given.
pub fn written_out(masks: [Int]) -> Text {
  "y ~ 0"
    + masks.map(mask => if mask == 0 { " + 1" } else { " + " + names_in(mask).join(":") }).join("")
}

// The bits of `choice` say which of the 16 terms of a to d are there.
pub fn masks_of_four(choice: u16) -> List<Int> {
  List.filled_by(16, mask => mask).filter(mask => ((choice >> mask) & 1) == 1)
}

// In `full_table`, a, b and c are categories with p as their baseline, and d is numeric.
fn values_of(name: Str) -> List<Text> {
  if name == "a" { ["p", "q", "r"] } else if name == "d" { ["2", "5"] } else { ["p", "q"] }
}

fn full_rows() -> List<List<Text>> {
  var rows: List<List<Text>> = [[]]
  for name in letters[..4] {
    rows = rows.flat_map(row => values_of(name).map(value => row + [value]))
  }

  rows
}

// Has a row for every combination of values.
pub fn full_table() -> Text {
  "a,b,c,d\n" + full_rows().map(row => row.join(",")).join("\n")
}

// Returns a term's columns, each as its parts, such as "a[q]" and "d".
pub fn plain_columns(mask: Int, is_present: fn(Int) -> Bool) -> List<List<Text>> {
  var columns: List<List<Text>> = [[]]
  for bit, name in letters[..4] {
    if ((mask >> bit) & 1) == 0 { continue }
    levels = values_of(name).filter(level => level != "p" or not is_present(mask - (1 << bit)))
    parts: List<Text> = if name == "d" { ["d"] } else { levels.map(level => "{name}[{level}]") }
    columns = columns.flat_map(column => parts.map(part => column + [part]))
  }

  columns
}

// Returns such a column's value in each row of `full_table`.
pub fn plain_values(parts: [Text]) -> List<Int> {
  full_rows().map(row => {
    known: List<Text> = ["a[{row[0]}]", "b[{row[1]}]", "c[{row[2]}]", "d"]
    if not parts.all(part => known.has(part)) { return 0 }
    if parts.has("d") { row[3].to_int() else panic("d is numeric") } else { 1 }
  })
}

// Counts the independent columns, by elimination modulo a large prime.
pub fn rank(columns: [List<Int>]) -> Int {
  var independent = List<(Int, List<Int>)>()
  for column in columns {
    var rest = copy column
    for (pivot, other) in independent {
      scale = rest[pivot]
      for at, edit value in rest {
        value = (value * other[pivot] - other[at] * scale).floor_mod(1_000_000_007)
      }
    }

    if rest.find_where(value => value != 0) is some(pivot) { independent.push((pivot, rest)) }
  }

  independent.size
}

pub fn sparse_rows(rows: [List<Int>]) -> List<sparse.Row> {
  rows.map(row => sparse.row_of(row.map(value => Integer.from_int(value))))
}

// a, b and c are categories, and d is a number of tenths.
pub fn random_rows(edit rng: random.Rng) -> List<Text> {
  List.filled_by(1 + rng.below(16), _ => {
    levels = [3, 2, 2].map(count => ["p", "q", "r"][rng.below(count)])
    "{levels.join(",")},{["0", "0.1", "-0.2", "1", "3e-1"][rng.below(5)]}"
  })
}

pub fn table_of(rows: [Text]) -> Text { "a,b,c,d\n{rows.join("\n")}" }

// Few of the terms, so that a model seldom fits everything.
pub fn random_formula(edit rng: random.Rng) -> Text {
  written_out(List.filled_by(1 + rng.below(5), _ => rng.below(16)))
}

pub fn tenths(cell: Str) -> Int {
  digits = if cell.contains(".") { cell.replace(".", "") } else { "{cell}0" }
  digits.to_int() else panic("it has at most one place")
}
