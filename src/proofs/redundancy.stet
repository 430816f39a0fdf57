part of redundancy

proof fn baselines_line_up(blocks: [Block]) {
  claim blocks.flat_map(block => block.columns.map(column => column.factors.has(design.baseline)))
    == all_columns(blocks).map(((_, column)) => column.factors.has(design.baseline))

  if blocks.size > 0 { baselines_line_up(blocks[..blocks.size - 1]) }
}

spec fn only_redundant_go(columns: [(Term, Column)], stays: [Bool], sheet: Dataset) -> Bool {
  stays.size == columns.size
    and every at in 0..columns.size { stays[at] or is_reproduced(columns, at, 0, at, sheet) }
}

proof fn nothing_is_lost(columns: [(Term, Column)], stays: [Bool], sheet: Dataset) {
  require only_redundant_go(columns, stays, sheet)
  claim every column in columns {
    selection(columns, stays).has(column) or reproduce(selection(columns, stays), column, sheet)
  }

  prove every at in 0..columns.size {
    if stays[at] { selection(columns, stays).has(columns[at]) }
  } by {
    is_selected(columns, stays, at)
  }

  prove every at in 0..columns.size {
    if not stays[at] { reproduce(selection(columns, stays), columns[at], sheet) }
  } by {
    prove every weights: Weights {
      if shows_redundant(weights.of, columns, at, sheet) {
        reproduce(selection(columns, stays), columns[at], sheet)
      }
    } by {
      substitute(columns, stays, sheet, at, weights.of, at)
    }
  }
}

proof fn is_selected(columns: [(Term, Column)], stays: [Bool], at: Int) {
  require 0 <= at < columns.size <= stays.size, stays[at]
  claim selection(columns, stays).has(columns[at])

  if at < columns.size - 1 { is_selected(columns[..columns.size - 1], stays, at) }
}

spec fn shows_redundant(
  weights: [Int],
  columns: [(Term, Column)],
  at: Int,
  sheet: Dataset,
) -> Bool {
  weights.size == columns.size
    and linear.isolates(weights, at, 0, at)
    and cancels(weights, columns, sheet, sheet.row_count)
}

// The weights that reproduce a column may use others that are left out too, but only before `end`.
// The proof replaces each of those by the columns that reproduce it, from the last.
proof fn substitute(
  columns: [(Term, Column)],
  stays: [Bool],
  sheet: Dataset,
  at: Int,
  weights: [Int],
  end: Int,
) {
  require only_redundant_go(columns, stays, sheet), 0 <= end <= at < columns.size, not stays[at]
  require shows_redundant(weights, columns, at, sheet)
  require every other in end..at { stays[other] or weights[other] == 0 }
  claim reproduce(selection(columns, stays), columns[at], sheet)
  decreases end

  last = end - 1
  if end == 0 {
    remaining_reproduce(columns, stays, sheet, at, weights)
  } else if stays[last] {
    substitute(columns, stays, sheet, at, weights, last)
  } else {
    prove every own: Weights {
      if shows_redundant(own.of, columns, last, sheet) {
        reproduce(selection(columns, stays), columns[at], sheet)
      }
    } by {
      difference_cancels(weights, own.of[last], own.of, weights[last], columns, sheet)
      substitute(
        columns,
        stays,
        sheet,
        at,
        linear.difference(weights, own.of[last], own.of, weights[last]),
        last,
      )
    }
  }
}

// A row's values, as whole numbers of one unit.
spec fn counts_of(columns: [(Term, Column)], sheet: Dataset, row: Int, unit: Int) -> [Int] {
  linear.counts(row_of(columns, sheet, row), unit)
}

spec fn unit_of(columns: [(Term, Column)], sheet: Dataset, row: Int) -> Int {
  linear.lowest_place(row_of(columns, sheet, row))
}

proof fn difference_cancels(
  a: [Int],
  x: Int,
  b: [Int],
  y: Int,
  columns: [(Term, Column)],
  sheet: Dataset,
) {
  require a.size == columns.size, cancels(a, columns, sheet, sheet.row_count)
  require b.size == columns.size, cancels(b, columns, sheet, sheet.row_count)
  claim cancels(linear.difference(a, x, b, y), columns, sheet, sheet.row_count)

  prove every row in 0..sheet.row_count {
    linear.sums_to_zero(linear.difference(a, x, b, y), row_of(columns, sheet, row))
  } by {
    linear.dot_of_difference(
      a,
      x,
      b,
      y,
      counts_of(columns, sheet, row, unit_of(columns, sheet, row)),
    )
  }
}

// Whether the column at `at` is left out, and no other that's left out has a weight.
spec fn uses_only_remaining(weights: [Int], stays: [Bool], at: Int) -> Bool {
  weights.size <= stays.size
    and stays.get(at) == false
    and every other in 0..weights.size { other == at or stays[other] or weights[other] == 0 }
}

// The weights of the remaining columns, and then that of the one which they reproduce.
spec fn fewer_weights(weights: [Int], stays: [Bool], at: Int) -> [Int] {
  require 0 <= at < weights.size

  selection(weights, stays) + [weights[at]]
}

proof fn remaining_reproduce(
  columns: [(Term, Column)],
  stays: [Bool],
  sheet: Dataset,
  at: Int,
  weights: [Int],
) {
  spec remaining = selection(columns, stays)

  require shows_redundant(weights, columns, at, sheet), uses_only_remaining(weights, stays, at)

  claim reproduce(remaining, columns[at], sheet)

  as_many_remain(weights, columns, stays)
  prove every row in 0..sheet.row_count {
    linear.sums_to_zero(
      fewer_weights(weights, stays, at),
      row_of(remaining + [columns[at]], sheet, row),
    )
  } by {
    row_still_cancels(columns, stays, sheet, at, weights, row)
  }

  prove shows_redundant(
    fewer_weights(weights, stays, at),
    remaining + [columns[at]],
    remaining.size,
    sheet,
  )
}

proof fn row_still_cancels(
  columns: [(Term, Column)],
  stays: [Bool],
  sheet: Dataset,
  at: Int,
  weights: [Int],
  row: Int,
) {
  require weights.size == columns.size,
    0 <= at < columns.size,
    uses_only_remaining(weights, stays, at)
  require linear.sums_to_zero(weights, row_of(columns, sheet, row))
  claim linear.sums_to_zero(
    fewer_weights(weights, stays, at),
    row_of(selection(columns, stays) + [columns[at]], sheet, row),
  )

  spec unit = unit_of(columns, sheet, row)
  spec fewer = selection(columns, stays) + [columns[at]]
  sum_of_selection(columns, stays, sheet, at, weights, row, unit)
  prove counts_of(fewer, sheet, row, unit)
    == counts_of(selection(columns, stays), sheet, row, unit)
      + [counts_of(columns, sheet, row, unit)[at]]
  linear.sums_in_any_unit(
    fewer_weights(weights, stays, at),
    counts_of(fewer, sheet, row, unit),
    row_of(fewer, sheet, row),
    unit,
  )
}

// Columns with no weight add nothing to a row's sum, and a unit for all of them suits any of them.
proof fn sum_of_selection(
  columns: [(Term, Column)],
  stays: [Bool],
  sheet: Dataset,
  at: Int,
  weights: [Int],
  row: Int,
  unit: Int,
) {
  spec remaining = selection(columns, stays)
  spec counts = counts_of(columns, sheet, row, unit)

  require weights.size == columns.size, uses_only_remaining(weights, stays, at)
  require every value in row_of(columns, sheet, row) { unit <= value.place }

  claim selection(weights, stays).size == remaining.size
  claim every value in row_of(remaining, sheet, row) { unit <= value.place }
  claim dot(weights, counts)
    == dot(selection(weights, stays), counts_of(remaining, sheet, row, unit))
      + if at < columns.size { weights[at] * counts[at] } else { 0 }

  if columns.size > 0 {
    last = columns.size - 1
    sum_of_selection(columns[..last], stays, sheet, at, weights[..last], row, unit)
    prove counts_of(columns[..last], sheet, row, unit) == counts[..last]
    if stays[last] {
      prove counts_of(remaining, sheet, row, unit)
        == counts_of(selection(columns[..last], stays), sheet, row, unit) + [counts[last]]
    }
  }
}

proof fn as_many_remain(weights: [Int], columns: [(Term, Column)], stays: [Bool]) {
  require weights.size == columns.size
  claim selection(weights, stays).size == selection(columns, stays).size

  if columns.size > 0 {
    as_many_remain(weights[..weights.size - 1], columns[..columns.size - 1], stays)
  }
}

// Whether the same weights give zero in all of these sparse rows as in the table's first `count`.
spec fn are_rows_of(
  rows: [sparse.Row],
  columns: [(Term, Column)],
  sheet: Dataset,
  count: Int,
) -> Bool {
  every weights: Weights {
    if weights.of.size == columns.size {
      sparse.balances(weights.of, rows) == cancels(weights.of, columns, sheet, count)
    }
  }
}

proof fn are_rows_of_one_more(
  before: [sparse.Row],
  after: [sparse.Row],
  row: sparse.Row,
  columns: [(Term, Column)],
  sheet: Dataset,
  at: Int,
) {
  require at >= 0, are_rows_of(before, columns, sheet, at)
  require every other: sparse.Row { after.has(other) == (other == row or before.has(other)) }
  require every weights: Weights {
    if weights.of.size == columns.size {
      linear.sums_to_zero(weights.of, row_of(columns, sheet, at))
        == (sparse.sum(weights.of, row) == 0)
    }
  }

  claim are_rows_of(after, columns, sheet, at + 1)

  prove every weights: Weights {
    sparse.balances(weights.of, after)
      == (sparse.balances(weights.of, before) and sparse.sum(weights.of, row) == 0)
  }
}
