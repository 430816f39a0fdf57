part of fits

proof fn columns_of_both(first: [Block], second: [Block]) {
  claim all_columns(first + second) == all_columns(first) + all_columns(second)

  if second.size > 0 { columns_of_both(first, second[..second.size - 1]) }
}

// Whether the same weights give zero in all of these rows as in the table's first `count`.
spec fn stands_for(
  rows: Set<List<Integer>>,
  columns: [(Term, Column)],
  sheet: Dataset,
  count: Int,
) -> Bool {
  every weights: Weights {
    if weights.of.size == columns.size {
      span.balances(weights.of, rows) == cancels(weights.of, columns, sheet, count)
    }
  }
}

proof fn stands_for_one_more(
  before: Set<List<Integer>>,
  after: Set<List<Integer>>,
  row: List<Integer>,
  columns: [(Term, Column)],
  sheet: Dataset,
  at: Int,
) {
  require at >= 0,
    stands_for(before, columns, sheet, at),
    elimination.is_whole_row(row, columns, sheet, at)
  require every weights: Weights {
    if weights.of.size == columns.size {
      span.balances(weights.of, after)
        == (span.balances(weights.of, before) and linear.dot(weights.of, integers.values(row)) == 0)
    }
  }

  claim stands_for(after, columns, sheet, at + 1)
}

proof fn answers_for_table(part: Span, whole: Span, columns: [(Term, Column)], sheet: Dataset) {
  require stands_for(whole.rows, columns, sheet, sheet.row_count), part.width() == columns.size
  require every row: List<Integer> { part.rows.has(row) == whole.rows.has(row) }
  claim every at in 0..columns.size {
    part.can_reproduce(at)
      == is_reproduced(columns, at, part.from, span.end_for(at, part.from, part.to), sheet)
  }

  prove every weights: Weights {
    span.balances(weights.of, part.rows) == span.balances(weights.of, whole.rows)
  }
}

spec fn are_answers(found: [Finding], columns: [(Term, Column)], own: Span, other: Span) -> Bool {
  found.size == columns.size and every at in 0..found.size {
    found[at].term == columns[at].0
      and found[at].is_redundant == own.can_reproduce(own.from + at)
      and found[at].is_fit_by_other == other.can_reproduce(own.from + at)
  }
}

proof fn same_when_all_are_fit(found: Fit, first: [Block], second: [Block], sheet: Dataset) {
  spec columns = all_columns(first) + all_columns(second)

  require found.first.size == all_columns(first).size, found.second.size == all_columns(second).size
  require are_findings(found.first, columns, 0, found.first.size, columns.size, sheet)
  require are_findings(found.second, columns, found.first.size, 0, found.first.size, sheet)

  claim found.is_same() == fit_same_values(first, second, sheet)
}
