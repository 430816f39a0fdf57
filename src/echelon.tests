import ./test_helpers/built
import ./test_helpers/plain

fn echelon_of(rows: [List<Int>], prime: Prime) -> Echelon {
  Echelon.of(built.sparse_rows(rows), rows[0].size, prime)
}

test "the primes come from the largest" {
  var primes = Primes.new()
  expect List.filled_by(3, _ => Int(primes.next())) == [2_147_483_647, 2_147_483_629, 2_147_483_587]
}

test "a number of any size and sign has a residue" {
  expect residue(Integer.from_int(-3), 7) == 4
  expect residue(Integer.from_int(-10).pow(31), 7) == 4
}

test "a multiple of the prime looks like zero" {
  expect echelon_of([[1, 1], [1, 8]], 7).is_pivot == [true, false]
  expect echelon_of([[1, 1], [1, 8]], 5).is_pivot == [true, true]
}

test "clearing a column matches plain arithmetic" (drawn: [u32; 40], others: [u32; 40]) {
  prime: Prime = each(2, 7, 2_147_483_647)
  var row = drawn.map(value => value % u32(prime)), own = others.map(value => value % u32(prime))
  own[0] = 1
  expected = List.filled_by(40, at => u32((row[at] - Int(row[0]) * own[at]).floor_mod(prime)))
  clear(edit row, own, 0, prime)
  expect row == expected
}

// With numbers this small, no determinant reaches either prime.
type Small = Int where -2 <= it <= 2
type Rows = List<[Small; 6]> where 1 <= it.size <= 7

test "a pivot adds to the rank, and any other column has a relation" (drawn: Rows) {
  rows = drawn.map(row => row.map(value => Int(value)))
  columns = List.filled_by(6, at => rows.map(row => row[at]))
  found = echelon_of(rows, Primes.new().next())
  for at, is_pivot in found.is_pivot {
    expect is_pivot == (plain.rank(columns[..at + 1]) > plain.rank(columns[..at]))
    if is_pivot { continue }

    weights = found.relation(at)
    expect weights[at] == 1 and weights[at + 1..].all(weight => weight == 0)
    for row in rows {
      expect List.filled_by(6, column => row[column] * weights[column]).sum() % found.prime == 0
    }
  }
}
