import random
import ./span { Span }
import ./test_helpers/built

fn redundant(rows: [List<Int>]) -> List<Bool> {
  redundancies(built.sparse_rows(rows), rows[0].size)
}

test "a column is redundant if it's zero, or a weighted sum of those before it" {
  expect redundant([[0, 3, 1, 1, 2], [0, 6, 2, 0, 7]]) == [true, false, true, false, true]
}

test "a difference that's a multiple of the primes that are tried is a difference" {
  gap = each(2_147_483_647, 2_147_483_629, 2_147_483_647 * 2_147_483_629)
  expect redundant([[1, 1], [1, 1 + gap]]) == [false, false]
  expect redundant([[1, 0, 1], [0, 1, 1], [1, 1, 2 + gap]]) == [false, false, false]
  expect redundant([[gap, 1], [0, 0]]) == [false, true]
  expect redundant([[1, 0, gap], [0, 1, 1], [1, 1, gap + 1]]) == [false, false, true]
}

test "weights are accepted only if they balance every row, and their last is the column's" {
  rows = built.sparse_rows([[1, 2, 3], [2, 4, 7]])
  for (weights, column, is_right) in [
    ([2, -1, 0], 1, true),
    ([2, -1, 0], 0, false),
    ([2, -1, 0], 2, false),
    ([0, 0, 0], 2, false),
    ([3, 0, -1], 2, false),
  ] {
    expect reproduces(weights.map(weight => Integer.from_int(weight)), column, rows) == is_right
  }
}

fn left(rows: [List<Int>]) -> List<Int> {
  given = built.sparse_rows(rows)
  left_after_counting(given, Echelon.of(given, rows[0].size, Primes.new().next()))
}

test "counting settles the columns that follow a pivot for each row" {
  expect left([[1, 0, 0, 5], [0, 1, 0, 7], [1, 1, 1, 12]]) == []
  expect left([[1, 0, 0, 5], [0, 1, 0, 7], [1, 1, 0, 12]]) == [3]
}

test "counting settles a district's amount, in whatever units the rows are" {
  expect left([[1, 2, 5, 9], [-10, -20, -50, 4], [1, 3, 8, 1], [0, 0, 0, 6]]) == []
}

// Often zero, and otherwise small, long, or a multiple of some of the first primes that are tried.
fn awkward_number(edit rng: random.Rng) -> Integer {
  var number = Integer.from_int(rng.below(5) - 2), primes = Primes.new()
  for _ in 0..rng.below(2) * rng.below(5) {
    prime = primes.next()
    number = number.mul_int([1, Int(prime), rng.below(1 << 60)][rng.below(3)])
  }

  number
}

// Some columns are weighted sums of others, some miss that in one cell, and some rows are repeated.
fn awkward_rows(edit rng: random.Rng, width: Int) -> List<List<Integer>> {
  var rows = List.filled_by(1 + rng.below(8), _ => List<Integer>())
  for column in 0..width {
    weights = List.filled_by(column, _ => awkward_number(edit rng))
    (kind, period) = (rng.below(4), 1 + rng.below(8))
    for at in 0..rows.size {
      var value = if kind < 2 { Integer.from_int(0) } else { awkward_number(edit rng) }
      if kind < 2 {
        for other, weight in weights { value = value.add(weight.mul(rows[at][other])) }
      }

      if kind == 1 and at == 0 { value = value.add(awkward_number(edit rng)) }
      if kind == 2 and at >= period { value = rows[at - period][column] }
      rows[at].push(value)
    }
  }

  rows
}

test "the answers are those of exact elimination" (seed: u64) {
  var rng = random.new(seed)
  width = 1 + rng.below(7)
  rows = awkward_rows(edit rng, width)
  exact = Span.of(Set.of(rows), width, 0, width)
  expect redundancies(rows.map(row => sparse.row_of(row)), width)
    == List.filled_by(width, column => exact.reproduces(column))
}
