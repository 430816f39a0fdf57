part of span

proof fn difference_balances(span: Span, a: [Int], x: Int, b: [Int], y: Int) {
  require a.size == span.width(), b.size == span.width()
  require balances(a, span.rows), balances(b, span.rows)
  claim balances(linear.difference(a, x, b, y), span.rows)

  prove every row in span.rows { dot(linear.difference(a, x, b, y), values(row)) == 0 } by {
    linear.dot_of_difference(a, x, b, y, values(row))
  }
}

// Whether none of the relations of the span's columns before `end` misses the row.
spec fn none_miss(span: Span, end: Int, row: [Integer]) -> Bool {
  end <= span.width() and every at in span.from..end { miss_of(span.relations[at], row) == 0 }
}

// Any weights that balance the rows are made up of the relations, so a row that those don't miss
// is balanced by the weights too. The proof takes away one relation at a time, from the last.
proof fn follows_from_relations(span: Span, weights: [Int], end: Int, row: [Integer]) {
  require span.from <= end <= span.to, weights.size == span.width(), row.size == span.width()
  require every at in 0..weights.size { weights[at] == 0 or span.from <= at < end }
  require balances(weights, span.rows), none_miss(span, end, row)
  claim dot(weights, values(row)) == 0
  decreases end

  last = end - 1
  if end == span.from {
    // No column has a weight any more.
    linear.dot_of_zeros(weights, values(row))
  } else if weights[last] == 0 {
    follows_from_relations(span, weights, last, row)
  } else {
    if span.relations[last] is some(found) {
      own = values(found.weights)
      prove shows(own, span.rows, span.width(), last, span.from, span.to)
      follows_from_relations(
        span,
        linear.difference(weights, own[last], own, weights[last]),
        last,
        row,
      )
      linear.dot_of_difference(weights, own[last], own, weights[last], values(row))
    }
  }
}

spec fn is_next(span: Span, row: List<Integer>, rows: Set<List<Integer>>) -> Bool {
  row.size == span.width()
    and every other: List<Integer> { rows.has(other) == (other == row or span.rows.has(other)) }
}

proof fn balances_next(span: Span, row: List<Integer>, rows: Set<List<Integer>>, weights: [Int]) {
  require is_next(span, row, rows)
  claim balances(weights, rows) == (balances(weights, span.rows) and dot(weights, values(row)) == 0)
}

proof fn is_kept(span: Span, row: List<Integer>, rows: Set<List<Integer>>, column: Int) {
  require is_next(span, row, rows), 0 <= column < span.width()
  require miss_of(span.relations[column], row) == 0
  claim is_right(span.relations[column], rows, span.width(), column, span.from, span.to)

  if span.relations[column] is some(found) { balances_next(span, row, rows, values(found.weights)) }
}

proof fn is_mended(
  span: Span,
  row: List<Integer>,
  rows: Set<List<Integer>>,
  column: Int,
  pivot: Int,
  mended: [Int],
) {
  require is_next(span, row, rows), 0 <= column < span.width()
  require span.from <= pivot < end_for(column, span.from, span.to)
  require miss_of(span.relations[pivot], row) != 0
  require span.relations[column] is some(broken)
    and span.relations[pivot] is some(spare)
    and mended == linear.difference(
      values(broken.weights),
      miss_of(span.relations[pivot], row),
      values(spare.weights),
      miss_of(span.relations[column], row),
    )
  claim shows(mended, rows, span.width(), column, span.from, span.to)

  if span.relations[column] is some(broken) and span.relations[pivot] is some(spare) {
    (a, b) = (values(broken.weights), values(spare.weights))
    prove shows(a, span.rows, span.width(), column, span.from, span.to)
    prove shows(b, span.rows, span.width(), pivot, span.from, span.to)
    prove b[column] == 0
    difference_balances(span, a, dot(b, values(row)), b, dot(a, values(row)))
    linear.dot_of_difference(a, dot(b, values(row)), b, dot(a, values(row)), values(row))
    balances_next(span, row, rows, mended)
  }
}

// Two sets of weights for one column differ only by relations before it, so both miss or neither.
proof fn misses_too(span: Span, row: List<Integer>, column: Int, weights: [Int]) {
  require row.size == span.width(),
    shows(weights, span.rows, span.width(), column, span.from, span.to)
  require miss_of(span.relations[column], row) != 0
  require none_miss(span, end_for(column, span.from, span.to), row)
  claim dot(weights, values(row)) != 0

  if span.relations[column] is some(found) {
    own = values(found.weights)
    follows_from_relations(
      span,
      linear.difference(weights, own[column], own, weights[column]),
      end_for(column, span.from, span.to),
      row,
    )
    linear.dot_of_difference(weights, own[column], own, weights[column], values(row))
  }
}

proof fn is_lost(span: Span, row: List<Integer>, rows: Set<List<Integer>>, column: Int) {
  require is_next(span, row, rows), 0 <= column < span.width()
  require miss_of(span.relations[column], row) != 0
  require none_miss(span, end_for(column, span.from, span.to), row)
  claim is_right(none, rows, span.width(), column, span.from, span.to)

  prove every weights: Weights {
    not shows(weights.of, rows, span.width(), column, span.from, span.to)
  } by {
    balances_next(span, row, rows, weights.of)
    if shows(weights.of, span.rows, span.width(), column, span.from, span.to) {
      misses_too(span, row, column, weights.of)
    }
  }
}

spec fn sum_at(positions: [Int], weights: [Int], row: [Int]) -> Int {
  at = positions.last() else return 0
  sum_at(positions[..positions.size - 1], weights, row)
    + (weights.get(at) else 0) * (row.get(at) else 0)
}

proof fn zeros_add_nothing(weights: [Int], row: [Int], count: Int) {
  require weights.size == row.size, 0 <= count <= row.size
  claim sum_at(nonzero_positions(row[..count]), weights, row) == dot(weights[..count], row[..count])

  if count > 0 { zeros_add_nothing(weights, row, count - 1) }
}
