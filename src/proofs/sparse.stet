part of sparse

pub proof fn sum_of_multiple(multiple: [Int], base: [Int], factor: Int, row: [Entry]) {
  require multiple.size == base.size, every at in 0..base.size { multiple[at] == base[at] * factor }
  claim sum(multiple, row) == sum(base, row) * factor

  if row.size > 0 { sum_of_multiple(multiple, base, factor, row[..row.size - 1]) }
}

pub proof fn sum_of_difference(a: [Int], x: Int, b: [Int], y: Int, row: [Entry]) {
  require a.size == b.size
  claim sum(linear.difference(a, x, b, y), row) == sum(a, row) * x - sum(b, row) * y

  if row.size > 0 { sum_of_difference(a, x, b, y, row[..row.size - 1]) }
}

pub proof fn difference_balances(a: [Int], x: Int, b: [Int], y: Int, rows: [Row]) {
  require a.size == b.size, balances(a, rows), balances(b, rows)
  claim balances(linear.difference(a, x, b, y), rows)

  prove every row in rows { sum(linear.difference(a, x, b, y), row) == 0 } by {
    sum_of_difference(a, x, b, y, row)
  }
}

// Whether the weights balance the rows, with at least one of these columns and no others.
pub spec fn is_relation(weights: [Int], width: Int, columns: [Int], rows: [Row]) -> Bool {
  weights.size == width
    and balances(weights, rows)
    and (any at in 0..width { weights[at] != 0 })
    and every at in 0..width { weights[at] == 0 or columns.has(at) }
}

pub spec fn are_dependent(columns: [Int], width: Int, rows: [Row]) -> Bool {
  any weights: Weights { is_relation(weights.of, width, columns, rows) }
}

pub spec fn are_ascending(columns: [Int], width: Int) -> Bool {
  every i in 0..columns.size {
    0 <= columns[i] < width and every j in i + 1..columns.size { columns[i] < columns[j] }
  }
}

pub spec data Columns { of: [Int] }

// Whether any more than `most` of the chosen columns are dependent.
pub spec fn are_any_more_dependent(most: Int, is_chosen: [Bool], rows: [Row]) -> Bool {
  every columns: Columns {
    if are_ascending(columns.of, is_chosen.size)
        and columns.of.size > most
        and every column in columns.of { is_chosen[column] } {
      are_dependent(columns.of, is_chosen.size, rows)
    }
  }
}

// More columns than rows are dependent. Without the last row there are two relations, of which the
// second lacks a column that the first has. Some mix of them balances the last row too.
proof fn outnumbered(columns: [Int], width: Int, rows: [Row]) {
  require are_ascending(columns, width), columns.size > rows.size
  claim are_dependent(columns, width, rows)
  decreases rows.size

  if rows.size == 0 {
    spec only = Weights { of: range_list(0, width).map(at => Int(at == columns[0])) }
    prove only.of[columns[0]] != 0
  } else {
    spec earlier = rows[..rows.size - 1]
    outnumbered(columns, width, earlier)
    prove every first: Weights {
      if is_relation(first.of, width, columns, earlier) {
        every i in 0..columns.size {
          if first.of[columns[i]] != 0 { are_dependent(columns, width, rows) }
        }
      }
    } by {
      prove every i in 0..columns.size {
        if first.of[columns[i]] != 0 { are_dependent(columns, width, rows) }
      } by {
        spec fewer = columns[..i] + columns[i + 1..]
        outnumbered(fewer, width, earlier)
        prove every second: Weights {
          if is_relation(second.of, width, fewer, earlier) { are_dependent(columns, width, rows) }
        } by {
          mix(first.of, second.of, columns[i], columns, width, rows)
        }
      }
    }
  }
}

proof fn mix(first: [Int], second: [Int], column: Int, columns: [Int], width: Int, rows: [Row]) {
  require rows.size > 0, is_relation(first, width, columns, rows[..rows.size - 1])
  require is_relation(second, width, columns, rows[..rows.size - 1])
  require 0 <= column < width, first[column] != 0, second[column] == 0
  claim are_dependent(columns, width, rows)

  spec last = rows[rows.size - 1]
  spec mixed = Weights { of: linear.difference(first, sum(second, last), second, sum(first, last)) }
  if sum(second, last) == 0 {
    // The second needs no mixing.
    prove is_relation(Weights { of: second }.of, width, columns, rows)
  } else {
    difference_balances(first, sum(second, last), second, sum(first, last), rows[..rows.size - 1])
    sum_of_difference(first, sum(second, last), second, sum(first, last), last)
    prove mixed.of[column] != 0
  }
}

// Whether any weights of the chosen columns that balance the forms balance the rows too.
spec fn are_forms(forms: [Row], rows: [Row], is_chosen: [Bool]) -> Bool {
  every weights: Weights {
    if keeps_to(weights.of, is_chosen) and balances(weights.of, forms) {
      balances(weights.of, rows)
    }
  }
}

proof fn few_forms_leave_no_room(forms: [Row], rows: [Row], is_chosen: [Bool], columns: [Int]) {
  require are_forms(forms, rows, is_chosen), are_ascending(columns, is_chosen.size)
  require columns.size > forms.size, every column in columns { is_chosen[column] }
  claim are_dependent(columns, is_chosen.size, rows)

  outnumbered(columns, is_chosen.size, forms)
}

proof fn sum_of_divided(weights: [Int], row: [Entry], smaller: [Entry], divisor: Int) {
  require smaller.size == row.size,
    every at in 0..row.size {
      smaller[at].column == row[at].column
        and row[at].value.value() == smaller[at].value.value() * divisor
    }

  claim sum(weights, row) == sum(weights, smaller) * divisor

  if row.size > 0 {
    sum_of_divided(weights, row[..row.size - 1], smaller[..row.size - 1], divisor)
  }
}
