// Rows of whole numbers with their zeros left out, since most of a wide model's cells are zero.
import big { Integer, Nat }
import ./integers
import ./linear { Weights, dot }

part proofs/sparse

pub data Entry { column: Size, value: Integer }

pub type Row = List<Entry>

// The weighted sum of a row.
pub spec fn sum(weights: [Int], row: [Entry]) -> Int {
  last = row.last() else return 0
  sum(weights, row[..row.size - 1]) + (weights.get(last.column) else 0) * last.value.value()
}

pub spec fn balances(weights: [Int], rows: [Row]) -> Bool {
  every row in rows { sum(weights, row) == 0 }
}

// Whether only the chosen columns have a weight.
pub spec fn keeps_to(weights: [Int], is_chosen: [Bool]) -> Bool {
  weights.size == is_chosen.size
    and every at in 0..weights.size { weights[at] == 0 or is_chosen[at] }
}

// Whether no weighted sum of the chosen columns is zero, unless all of its weights are.
pub spec fn are_independent(is_chosen: [Bool], rows: [Row]) -> Bool {
  every weights: Weights {
    if keeps_to(weights.of, is_chosen) and balances(weights.of, rows) {
      every at in 0..weights.of.size { weights.of[at] == 0 }
    }
  }
}

pub fn row_of(values: [Integer]) -> Row {
  claim every weights: Weights {
    if weights.of.size == values.size {
      sum(weights.of, result) == dot(weights.of, integers.values(values))
    }
  }

  var row = List<Entry>()
  for column, value in values {
    invariant every weights: Weights {
      if weights.of.size == values.size {
        sum(weights.of, row) == dot(weights.of[..column], integers.values(values)[..column])
      }
    }

    if not value.is_zero() { row.push(Entry { column, value }) }
  }

  row
}

// Whether every row's weighted sum is exactly zero.
pub fn is_balanced(rows: [Row], weights: [Integer]) -> Bool {
  claim result == balances(integers.values(weights), rows)

  rows.all(row => weighted_sum(row, weights).is_zero())
}

fn weighted_sum(row: Row, weights: [Integer]) -> Integer {
  claim result.value() == sum(integers.values(weights), row)

  var total = Integer.from_int(0)
  for at, entry in row {
    invariant total.value() == sum(integers.values(weights), row[..at])

    weight = weights[entry.column]
    if not weight.is_zero() { total = total.add(weight.mul(entry.value)) }
  }

  total
}

// Whether the rows take at most this many different forms in the chosen columns. A row of zeros
// doesn't count, and nor does a multiple of another.
pub fn has_few_forms(rows: [Row], is_chosen: [Bool], most: Int) -> Bool {
  proved require most >= 0
  claim if result { are_any_more_dependent(most, is_chosen, rows) }

  var forms = Set<Row>()
  for at, row in rows {
    invariant forms.size <= most and are_forms(forms.keys(), rows[..at], is_chosen)

    part = chosen_part(row, is_chosen)
    spec before = forms.keys()
    if not part.is_empty() { forms.put(in_lowest_terms(part)) }
    prove every form in before { forms.keys().has(form) }

    if forms.size > most { return false }
  }

  prove every columns: Columns {
    if are_ascending(columns.of, is_chosen.size)
        and columns.of.size > most
        and every column in columns.of { is_chosen[column] } {
      are_dependent(columns.of, is_chosen.size, rows)
    }
  } by {
    few_forms_leave_no_room(forms.keys(), rows, is_chosen, columns.of)
  }

  true
}

fn chosen_part(row: Row, is_chosen: [Bool]) -> Row {
  claim every weights: Weights {
    if keeps_to(weights.of, is_chosen) { sum(weights.of, result) == sum(weights.of, row) }
  }

  var part = List<Entry>()
  for entry in row {
    if is_chosen[entry.column] { part.push(entry) }
  }

  part
}

// Divides the row by its greatest common divisor, with the sign that makes it begin above zero.
fn in_lowest_terms(row: Row) -> Row {
  claim every weights: Weights {
    if sum(weights.of, result) == 0 { sum(weights.of, row) == 0 }
  }

  var common = Nat.zero()
  for entry in row {
    common = entry.value.magnitude.gcd(common)
    if common.to_u64() == 1 { break }
  }

  divisor = Integer.from_sign_and_magnitude(row[0].value.negative, common)
  smaller =
    row.map(entry => Entry { column: entry.column, value: integers.divided(entry.value, divisor) })
  prove every weights: Weights {
    sum(weights.of, row) == sum(weights.of, smaller) * divisor.value()
  } by {
    sum_of_divided(weights.of, row, smaller, divisor.value())
  }

  smaller
}
