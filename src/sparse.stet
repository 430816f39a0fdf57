// Rows of whole numbers with their zeros left out, since most of a wide model's cells are zero.
import big { Integer, Nat }
import ./span

pub data Entry { column: Size, value: Integer }

pub type Row = List<Entry>

pub fn row_of(values: [Integer]) -> Row {
  var row = List<Entry>()
  for column, value in values {
    if not value.is_zero() { row.push(Entry { column, value }) }
  }

  row
}

// Whether every row's weighted sum is exactly zero.
pub fn is_balanced(rows: [Row], weights: [Integer]) -> Bool {
  rows.all(row => weighted_sum(row, weights).is_zero())
}

fn weighted_sum(row: Row, weights: [Integer]) -> Integer {
  var total = Integer.from_int(0)
  for entry in row {
    weight = weights[entry.column]
    if not weight.is_zero() { total = total.add(weight.mul(entry.value)) }
  }

  total
}

// Whether the rows take at most this many different forms in the chosen columns. A row of zeros
// doesn't count, and nor does a multiple of another.
pub fn has_few_forms(rows: [Row], is_chosen: [Bool], most: Int) -> Bool {
  var forms = Set<Row>()
  for row in rows {
    part = row.filter(entry => is_chosen[entry.column])
    if not part.is_empty() { forms.put(in_lowest_terms(part)) }
    if forms.size > most { return false }
  }

  true
}

// Divides the row by its greatest common divisor, with the sign that makes it begin above zero.
fn in_lowest_terms(row: Row) -> Row {
  var common = Nat.zero()
  for entry in row {
    common = entry.value.magnitude.gcd(common)
    if common.to_u64() == 1 { break }
  }

  divisor = Integer.from_sign_and_magnitude(row[0].value.negative, common)
  row.map(entry => Entry { column: entry.column, value: span.divided(entry.value, divisor) })
}
