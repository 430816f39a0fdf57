// Finds, exactly, which columns of whole numbers are weighted sums of others. It takes a row at a
// time, and keeps a relation for each column that the rows so far haven't ruled out.
// elimination.stet says why there's a second method.
import big { Integer, Nat }
import ./integers { divided, values }
import ./linear { Weights, dot }

part proofs/span

// A weight for each column, such that the weighted sum of every row is zero.
type Relation { weights: List<Integer> }

// What the columns in `from..to` reproduce. One of those may only use the ones before it.
pub type Span {
  pub readonly from: Size,
  pub readonly to: Size,
  pub readonly rows: Set<List<Integer>>,
  relations: List<Relation?>,
}
  claim @from <= @to <= @relations.size
  claim every row in @rows { row.size == @relations.size }
  claim every column in 0..@relations.size {
    is_right(@relations[column], @rows, @relations.size, column, @from, @to)
  }

pub spec fn Span.width(self) -> Int { @relations.size }

// Whether every row's weighted sum is zero.
pub spec fn balances(weights: [Int], rows: Set<List<Integer>>) -> Bool {
  every row in rows { dot(weights, values(row)) == 0 }
}

// Where the columns that `column` may use end.
pub spec fn end_for(column: Int, from: Int, to: Int) -> Int {
  if from <= column < to { column } else { to }
}

// Whether the weights show that the span reproduces `column`.
pub spec fn shows(
  weights: [Int],
  rows: Set<List<Integer>>,
  width: Int,
  column: Int,
  from: Int,
  to: Int,
) -> Bool {
  weights.size == width
    and linear.isolates(weights, column, from, end_for(column, from, to))
    and balances(weights, rows)
}

// A column has a relation that shows it to be reproduced, or else no weights could.
spec fn is_right(
  relation: Relation?,
  rows: Set<List<Integer>>,
  width: Int,
  column: Int,
  from: Int,
  to: Int,
) -> Bool {
  opaque

  if relation is some(found) {
    return shows(values(found.weights), rows, width, column, from, to)
  }

  every weights: Weights { not shows(weights.of, rows, width, column, from, to) }
}

// With no rows, every column is reproduced.
pub fn Span.new(width: Size, from: Size, to: Size) -> Span {
  require from <= to <= width
  claim result.width() == width
    and result.from == from
    and result.to == to
    and result.rows.is_empty()

  Span {
    from,
    to,
    rows: Set(),
    relations: List.filled_by(width, column => some(Relation.only(column, width))),
  }
}

pub fn Span.of(rows: Set<List<Integer>>, width: Size, from: Size, to: Size) -> Span {
  proved require every row in rows { row.size == width }
  claim result.width() == width and result.from == from and result.to == to
  claim every row: List<Integer> { result.rows.has(row) == rows.has(row) }

  var span = Span.new(width, from, to)
  for row in rows { span.add_row(row) }
  span
}

pub spec fn Span.can_reproduce(self, column: Int) -> Bool {
  any weights: Weights { shows(weights.of, @rows, @width(), column, @from, @to) }
}

pub fn Span.reproduces(self, column: Int) -> Bool {
  require 0 <= column < @relations.size
  claim result == @can_reproduce(column)

  @relations[column] is not none
}

// Whether adding this row would change nothing.
pub fn Span.agrees_with(self, row: List<Integer>) -> Bool {
  proved require row.size == @width()
  claim if result and @from == 0 and @to == @width() {
    every weights: Weights {
      if weights.of.size == @width() and balances(weights.of, @rows) {
        dot(weights.of, values(row)) == 0
      }
    }
  }

  if @rows.has(row) { return true }

  missed = misses(@relations, row)
  prove every weights: Weights {
    if @from == 0
        and @to == @width()
        and (every miss in missed { miss.value() == 0 })
        and weights.of.size == @width()
        and balances(weights.of, @rows) {
      dot(weights.of, values(row)) == 0
    }
  } by {
    follows_from_relations(self, weights.of, @to, row)
  }

  missed.all(miss => miss.is_zero())
}

// The first of the span's own columns whose relation misses the row is no longer reproduced. Its
// relation is used up in mending the others that miss. If there's no such column, they're all lost.
pub fn Span.add_row(edit self, row: List<Integer>) {
  proved require row.size == @width()
  claim @width() == (old self).width() and @from == old @from and @to == old @to
  claim every other: List<Integer> { @rows.has(other) == (other == row or (old @rows).has(other)) }

  missed = misses(@relations, row)
  pivot = missed[@from..@to].find_where(miss => not miss.is_zero()).map(at => @from + at)
  spare = if pivot is some(at) { @relations[at].take() } else { none }
  @rows.add(row)
  spec start = @relations
  for column in 0..missed.size {
    // The relations so far are right for the rows with this one, and the rest are untouched.
    invariant every done in 0..column {
      is_right(@relations[done], @rows, missed.size, done, @from, @to)
    }

    invariant every later in column..missed.size { @relations[later] == start[later] }

    if missed[column].is_zero() {
      proof is_kept(old self, row, @rows, column)
    } else if @relations[column] is some(broken) and spare is some(other) and pivot is some(at) {
      cancelled = broken.cancel(missed[column], other, missed[at])
      proof is_mended(old self, row, @rows, column, at, values(cancelled.weights))
      mended = cancelled.in_lowest_terms()
      prove shows(values(mended.weights), @rows, missed.size, column, @from, @to)
      @relations[column] = mended
    } else {
      proof is_lost(old self, row, @rows, column)
      @relations[column] = none
    }

    prove is_right(@relations[column], @rows, missed.size, column, @from, @to)
  }
}

spec fn miss_of(relation: Relation?, row: [Integer]) -> Int {
  if relation is some(found) { dot(values(found.weights), values(row)) } else { 0 }
}

// Returns the row's weighted sum by each relation, or zero where there's none.
fn misses(relations: [Relation?], row: [Integer]) -> List<Integer> {
  proved require every relation in relations {
    if relation is some(found) { found.weights.size == row.size }
  }

  claim result.size == relations.size
    and every at in 0..result.size { result[at].value() == miss_of(relations[at], row) }

  // Most indicators are zero, so this saves a wide model most of its time.
  filled = filled_positions(row)
  relations.map(relation => relation?.sum(row, filled) else Integer.from_int(0))
}

spec fn nonzero_positions(row: [Int]) -> [Int] {
  claim every at in result { 0 <= at < row.size }

  if row.size == 0 { return [] }
  last = row.size - 1
  if row[last] == 0 {
    nonzero_positions(row[..last])
  } else {
    nonzero_positions(row[..last]) + [last]
  }
}

fn filled_positions(row: [Integer]) -> List<Int> {
  claim result == nonzero_positions(values(row))

  var filled = List<Int>()
  for at, value in row {
    if not value.is_zero() { filled.push(at) }
  }

  filled
}

fn Relation.only(column: Int, width: Size) -> Relation {
  Relation { weights: List.filled_by(width, at => Integer.from_int(Int(at == column))) }
}

fn Relation.sum(self, row: [Integer], filled: [Int]) -> Integer {
  proved require @weights.size == row.size, filled == nonzero_positions(values(row))
  claim result.value() == dot(values(@weights), values(row))

  var sum = Integer.from_int(0)
  for count, at in filled {
    invariant sum.value() == sum_at(filled[..count], values(@weights), values(row))

    if not @weights[at].is_zero() { sum = sum.add(@weights[at].mul(row[at])) }
  }

  proof zeros_add_nothing(values(@weights), values(row), row.size)
  sum
}

// Combines two relations that miss a row by these amounts into one that doesn't miss it.
fn Relation.cancel(self, miss: Integer, other: Relation, other_miss: Integer) -> Relation {
  claim values(result.weights)
    == linear.difference(values(@weights), other_miss.value(), values(other.weights), miss.value())

  Relation {
    weights: List.filled_by(
      @weights.size,
      at => @weights[at].mul(other_miss).sub(other.weights[at].mul(miss)),
    ),
  }
}

// Without this, each new row would double the length of the weights.
fn Relation.in_lowest_terms(self) -> Relation {
  claim result.weights.size == @weights.size and every at in 0..@weights.size {
    (result.weights[at].value() == 0) == (@weights[at].value() == 0)
  }

  claim every row: List<Integer> {
    if row.size == @weights.size and dot(values(@weights), values(row)) == 0 {
      dot(values(result.weights), values(row)) == 0
    }
  }

  var common = Nat.zero()
  for weight in @weights { common = weight.magnitude.gcd(common) }

  divisor = common.to_integer()
  weights = @weights.map(weight => divided(weight, divisor))
  prove every row: List<Integer> {
    if row.size == @weights.size and dot(values(@weights), values(row)) == 0 {
      dot(values(weights), values(row)) == 0
    }
  } by {
    linear.dot_of_multiple(values(@weights), values(weights), divisor.value(), values(row))
  }

  Relation { weights }
}
