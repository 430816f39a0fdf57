// Finds, exactly, which columns of whole numbers are weighted sums of others. It takes a row at a
// time, and keeps a relation for each column that the rows so far haven't ruled out.
import big { Integer, Nat }

// A weight for each column, such that the weighted sum of every row is zero.
type Relation { weights: List<Integer> }

// What the columns in `from..to` reproduce. One of those may only use the ones before it.
pub type Span {
  pub readonly from: Size,
  pub readonly to: Size,
  pub readonly rows: Set<List<Integer>>,
  relations: List<Relation?>,
}

// With no rows, every column is reproduced.
pub fn Span.new(width: Size, from: Size, to: Size) -> Span {
  Span {
    from,
    to,
    rows: Set(),
    relations: List.filled_by(width, column => some(Relation.only(column, width))),
  }
}

pub fn Span.of(rows: Set<List<Integer>>, width: Size, from: Size, to: Size) -> Span {
  var span = Span.new(width, from, to)
  for row in rows { span.add_row(row) }
  span
}

pub fn Span.reproduces(self, column: Int) -> Bool { @relations[column] is not none }

// Whether adding this row would change nothing.
pub fn Span.agrees_with(self, row: List<Integer>) -> Bool {
  @rows.has(row) or misses(@relations, row).all(miss => miss.is_zero())
}

// The first of the span's own columns whose relation misses the row is no longer reproduced. Its
// relation is used up in mending the others that miss. If there's no such column, they're all lost.
pub fn Span.add_row(edit self, row: List<Integer>) {
  missed = misses(@relations, row)
  pivot = missed[@from..@to].find_where(miss => not miss.is_zero()).map(at => @from + at)
  spare = if pivot is some(at) { @relations[at].take() } else { none }
  for column, edit relation in @relations {
    if missed[column].is_zero() { continue }
    relation = if relation is some(broken) and spare is some(other) and pivot is some(at) {
      broken.cancel(missed[column], other, missed[at]).in_lowest_terms()
    } else {
      none
    }
  }

  @rows.add(row)
}

// Returns the row's weighted sum by each relation, or zero where there's none.
fn misses(relations: [Relation?], row: [Integer]) -> List<Integer> {
  // Most indicators are zero, so this saves a wide model most of its time.
  filled = List.filled_by(row.size, at => at).filter(at => not row[at].is_zero())
  relations.map(relation => relation?.sum(row, filled) else Integer.from_int(0))
}

fn Relation.only(column: Int, width: Size) -> Relation {
  Relation { weights: List.filled_by(width, at => Integer.from_int(Int(at == column))) }
}

fn Relation.sum(self, row: [Integer], filled: [Int]) -> Integer {
  var sum = Integer.from_int(0)
  for at in filled {
    if not @weights[at].is_zero() { sum = sum.add(@weights[at].mul(row[at])) }
  }

  sum
}

// Combines two relations that miss a row by these amounts into one that doesn't miss it.
fn Relation.cancel(self, miss: Integer, other: Relation, other_miss: Integer) -> Relation {
  Relation {
    weights: List.filled_by(
      @weights.size,
      at => @weights[at].mul(other_miss).sub(other.weights[at].mul(miss)),
    ),
  }
}

// Without this, each new row would double the length of the weights.
fn Relation.in_lowest_terms(self) -> Relation {
  var common = Nat.zero()
  for weight in @weights { common = weight.magnitude.gcd(common) }

  divisor = common.to_integer()
  Relation { weights: @weights.map(weight => divided(weight, divisor)) }
}

fn divided(multiple: Integer, divisor: Integer) -> Integer {
  division = multiple.div_rem_truncated(divisor) else panic("a relation has a nonzero weight")
  if not division.remainder.is_zero() { panic("a common divisor leaves no remainder") }
  division.quotient
}
