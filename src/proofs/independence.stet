part of independence

// Whether each column that isn't a pivot is redundant, apart from any that are `left`.
spec fn are_settled(is_pivot: [Bool], left: [Int], rows: [Row]) -> Bool {
  every column in 0..is_pivot.size {
    is_pivot[column] or left.has(column) or is_redundant(column, is_pivot.size, rows)
  }
}

spec fn are_pivots(columns: [Int], is_pivot: [Bool]) -> Bool {
  sparse.are_ascending(columns, is_pivot.size) and every column in columns { is_pivot[column] }
}

spec fn are_found_or_open(columns: [Int], open: [Search], width: Int, rows: [Row]) -> Bool {
  every column in columns {
    is_redundant(column, width, rows) or any search in open { search.column == column }
  }
}

// The pivots are independent, so a relation among some of them and one more column has that column.
proof fn is_the_dependent_one(column: Int, used: [Int], is_pivot: [Bool], rows: [Row]) {
  require sparse.are_independent(is_pivot, rows), 0 <= column < is_pivot.size
  require every at in used { 0 <= at < column and is_pivot[at] }
  require sparse.are_dependent(used + [column], is_pivot.size, rows)
  claim is_redundant(column, is_pivot.size, rows)
}

// Weights that reproduced a pivot could use other columns, but only before `end`. Replacing each of
// those by the columns that reproduce it, from the last, would leave a relation among the pivots.
proof fn cant_be_shown(weights: [Int], pivot: Int, end: Int, is_pivot: [Bool], rows: [Row]) {
  require sparse.are_independent(is_pivot, rows), are_settled(is_pivot, [], rows)
  require 0 <= end <= pivot < is_pivot.size, weights.size == is_pivot.size
  require every at in end..weights.size { weights[at] == 0 or is_pivot[at] }
  claim not shows(weights, pivot, is_pivot.size, rows)
  decreases end

  last = end - 1
  if end == 0 {
    // Only pivots have a weight now, and they're independent.
    prove sparse.keeps_to(Weights { of: weights }.of, is_pivot)
  } else if is_pivot[last] {
    cant_be_shown(weights, pivot, last, is_pivot, rows)
  } else if shows(weights, pivot, is_pivot.size, rows) {
    prove every own: Weights { not shows(own.of, last, is_pivot.size, rows) } by {
      if shows(own.of, last, is_pivot.size, rows) {
        spec replaced = linear.difference(weights, own.of[last], own.of, weights[last])
        sparse.difference_balances(weights, own.of[last], own.of, weights[last], rows)
        cant_be_shown(replaced, pivot, last, is_pivot, rows)
      }
    }
  }
}

proof fn no_pivot_is_redundant(is_pivot: [Bool], rows: [Row]) {
  require sparse.are_independent(is_pivot, rows), are_settled(is_pivot, [], rows)
  claim every column in 0..is_pivot.size {
    is_redundant(column, is_pivot.size, rows) == not is_pivot[column]
  }

  prove every column in 0..is_pivot.size {
    if is_pivot[column] { not is_redundant(column, is_pivot.size, rows) }
  } by {
    prove every weights: Weights { not shows(weights.of, column, is_pivot.size, rows) } by {
      if shows(weights.of, column, is_pivot.size, rows) {
        cant_be_shown(weights.of, column, column, is_pivot, rows)
      }
    }
  }
}
