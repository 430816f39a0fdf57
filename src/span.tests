import ./test_helpers/plain

fn whole(row: [Int]) -> List<Integer> { row.map(value => Integer.from_int(value)) }

fn span_of(rows: [List<Int>], from: Size, to: Size) -> Span {
  Span.of(Set.of(rows.map(row => whole(row))), rows[0].size, from, to)
}

fn reproduced(rows: [List<Int>], from: Size, to: Size) -> List<Bool> {
  span = span_of(rows, from, to)
  List.filled_by(rows[0].size, column => span.reproduces(column))
}

test "a column is reproduced if it's zero, or a weighted sum of those before it" {
  expect reproduced([[0, 3, 1, 1, 2], [0, 6, 2, 0, 7]], 0, 5) == [true, false, true, false, true]
}

test "a column outside the span may use all of it, and nothing else" {
  expect reproduced([[2, 1, 1, 1], [4, 0, 2, 0]], 2, 3) == [true, false, false, false]
}

test "a difference that's a multiple of a large prime or a power of two is a difference" {
  gap = each(1_000_000_007, 998_244_353, (1 << 31) - 1, (1 << 61) - 1, 1 << 62)
  expect reproduced([[1, 1], [1, 1 + gap]], 0, 2) == [false, false]
}

// With numbers this small, no determinant reaches the prime that `plain.rank` works with.
type Small = Int where -2 <= it <= 2
type Rows = List<[Small; 6]> where 1 <= it.size <= 7
type Edge = Int where 0 <= it <= 6

test "a column is reproduced exactly when it adds nothing to the rank" (
  drawn: Rows,
  a: Edge,
  b: Edge,
) {
  rows = drawn.map(row => row.map(value => Int(value)))
  columns = List.filled_by(6, at => rows.map(row => row[at]))
  (from, to) = (min(a, b), max(a, b))
  for at, is_reproduced in reproduced(rows, from, to) {
    usable = columns[from..if from <= at < to { at } else { to }].map(column => column)
    expect is_reproduced == (plain.rank(usable + [columns[at]]) == plain.rank(usable))
  }
}

test "a row agrees exactly when it's a weighted sum of the others" (drawn: Rows, next: [Small; 6]) {
  rows = drawn.map(row => row.map(value => Int(value)))
  row = next.map(value => Int(value))
  span = span_of(rows, 0, 6)
  expect span.agrees_with(whole(row)) == (plain.rank(rows + [row]) == plain.rank(rows))
  expect span.agrees_with(whole(List.filled_by(6, at => rows.sum(each => each[at]))))
}
