// Rows of whole numbers with their zeros left out, since most of a wide model's cells are zero.
import big { Integer }

pub data Entry { column: Size, value: Integer }

pub type Row = List<Entry>

pub fn row_of(values: [Integer]) -> Row {
  var row = List<Entry>()
  for column, value in values {
    if not value.is_zero() { row.push(Entry { column, value }) }
  }

  row
}

// Whether every row's weighted sum is exactly zero.
pub fn is_balanced(rows: [Row], weights: [Integer]) -> Bool {
  rows.all(row => weighted_sum(row, weights).is_zero())
}

fn weighted_sum(row: Row, weights: [Integer]) -> Integer {
  var total = Integer.from_int(0)
  for entry in row {
    weight = weights[entry.column]
    if not weight.is_zero() { total = total.add(weight.mul(entry.value)) }
  }

  total
}
