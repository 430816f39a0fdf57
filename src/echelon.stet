// Gaussian elimination modulo a prime, where no number grows. Columns that are independent modulo a
// prime really are. The others are probably redundant, but that takes an exact check.
import big { Integer, is_congruent }
import ./linear { Weights, dot }
import ./sparse { Entry, Row }

part proofs/echelon

// The product of two residues fits in an Int.
pub type Prime = Int where 2 <= it < 1 << 31

pub type Primes { last: Int = 1 << 31 }

pub fn Primes.new() -> Primes { Primes {} }

// Returns each prime in turn, from the largest. There are a hundred million.
pub fn Primes.next(edit self) -> Prime {
  loop {
    @last -= 1
    if every divisor in 2..@last.isqrt() + 1 { @last % divisor != 0 } { return @last }
  }
}

pub fn residue(value: Integer, prime: Prime) -> u32 {
  claim is_congruent(result, value.value(), prime)

  if value.to_int() is some(small) { return u32(small.floor_mod(prime)) }

  division = value.div_rem_floor(Integer.from_int(prime)) else panic("a prime isn't zero")
  u32(division.remainder.to_int() else panic("a remainder is below the prime"))
}

// By Fermat's little theorem, the inverse is the power `prime - 2`.
pub fn inverse(value: u32, prime: Prime) -> u32 {
  var product = 1, square = Int(value), exponent = prime - 2
  while exponent > 0 {
    if exponent % 2 == 1 { product = product * square % prime }
    square = square * square % prime
    exponent /= 2
  }

  u32(product)
}

// A column is a pivot if those before it don't reproduce it, modulo the prime. Its row then begins
// with a 1 in that column, and has zeros in the other pivots.
pub type Echelon {
  pub readonly prime: Prime,
  pub readonly is_pivot: List<Bool>,
  pub readonly sources: List<Int>,  // the positions of the given rows that each added a pivot
  rows: List<List<u32>?>,
}
  claim @is_pivot.size == @rows.size
    and every at in 0..@rows.size { @is_pivot[at] == (@rows[at] is not none) }

// This is much quicker if the rows with the fewest entries come first.
pub fn Echelon.of(rows: [Row], width: Size, prime: Prime) -> Echelon {
  claim result.is_pivot.size == width and sparse.are_independent(result.is_pivot, rows)

  var reduced = List<List<u32>?>.filled(width, none), sources = List<Int>()
  for at, row in rows {
    invariant reduced.size == width and are_reduced(reduced, rows, prime)

    var rest = residues(row, width, prime)
    for column in 0..width {
      if rest[column] != 0 and reduced[column] is some(own) {
        spec before = rest
        clear(edit rest, own, column, prime)
        proof combination_follows(rest, before, -Int(before[column]), own, rows, prime)
      }
    }

    if rest.find_where(value => value != 0) is some(pivot) {
      insert(edit reduced, rest, pivot, prime, proof_only(rows))
      sources.push(at)
    }
  }

  is_pivot = reduced.map(row => row is not none)
  proof pivots_are_independent(is_pivot, reduced, rows, prime)
  Echelon { prime, is_pivot, sources, rows: reduced }
}

fn residues(row: Row, width: Size, prime: Prime) -> List<u32> {
  claim result.size == width and are_residues(result, row, prime)

  var values = List.filled(width, u32(0))
  prove every weights: Weights { dot(weights.of, ints(values)) == 0 }

  for at, entry in row {
    spec before = values
    values[entry.column] += residue(entry.value, prime)
    proof one_more_entry(before, values, row, at, prime)
  }

  values
}

// Takes from `row` the multiple of a pivot's own row that leaves a zero in that column.
simd fn clear(edit row: [u32], own: [u32], pivot: Int, prime: Prime) {
  require row.size == own.size, 0 <= pivot < row.size
  proved require begins_at(own, pivot)
  claim is_combination(row, old row, -Int((old row)[pivot]), own, prime)
  claim every at in 0..pivot { row[at] == (old row)[at] }

  (factor, modulus) = (row[pivot], u32(prime))
  ratio = u32(Int(factor) * (1 << 32) / prime)
  for at in pivot..row.size {
    row[at] = minus_product(row[at], own[at], factor, ratio, modulus)
  }
}

// This is Shoup's method, which needs no division, so that `clear` can do many columns at once. The
// quotient is at most one too small, so `rest` is below twice the prime. That fits in 32 bits, so
// the wrapping arithmetic loses nothing.
inline fn minus_product(value: u32, other: u32, factor: u32, ratio: u32, prime: u32) -> u32 {
  proved require 2 <= prime < 1 << 31, ratio == Int(factor) * (1 << 32) / prime
  claim is_congruent(result, Int(value) - Int(factor) * other, prime)

  quotient = u32((u64(ratio) * u64(other)) >> 32)
  rest = factor *% other -% quotient *% prime
  proof quotient_is_close(other, factor, ratio, quotient, prime)
  prove rest == Int(factor) * other - Int(quotient) * prime
  product = if rest >= prime { rest -% prime } else { rest }
  if value >= product { value -% product } else { value +% (prime -% product) }
}

fn insert(
  edit reduced: [List<u32>?],
  row: [u32],
  pivot: Int,
  prime: Prime,
  rows: ProofOnly<[Row]>,
) {
  proved require are_reduced(reduced, rows, prime),
    row.size == reduced.size,
    follows(row, rows, prime)
  proved require 0 <= pivot < row.size, every at in 0..pivot { row[at] == 0 }
  claim are_reduced(reduced, rows, prime)

  factor = Int(inverse(row[pivot], prime))
  own = row.map(value => if value == 0 { value } else { u32(value * factor % prime) })
  if own[pivot] != 1 { panic("a nonzero residue has an inverse") }
  proof combination_follows(own, row, factor - 1, row, rows, prime)

  for earlier in 0..pivot {
    invariant are_reduced(reduced, rows, prime)

    if edit reduced[earlier] is some(other) and other[pivot] != 0 {
      spec before = other
      clear(edit other, own, pivot, prime)
      proof combination_follows(other, before, -Int(before[pivot]), own, rows, prime)
    }
  }

  reduced[pivot] = own
}

// Returns a weight for each column, such that each row's weighted sum is zero modulo the prime.
// `column` isn't a pivot, and gets a 1. Only pivots before it get any other weight.
pub fn Echelon.relation(self, column: Int) -> List<u32> {
  claim result.size == @is_pivot.size
    and every at in 0..result.size { result[at] == 0 or at == column or @is_pivot[at] }

  var weights = @rows.map(row => {
    if row is some(own) and own[column] != 0 { u32(@prime - own[column]) } else { u32(0) }
  })

  weights[column] = 1
  weights
}
