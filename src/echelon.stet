// Gaussian elimination modulo a prime, where no number grows. Columns that are independent modulo a
// prime really are. The others are probably redundant, but that takes an exact check.
import big { Integer }
import ./sparse { Row }

// The product of two residues fits in an Int.
pub type Prime = Int where 2 <= it < 1 << 31

pub type Primes { last: Int = 1 << 31 }

pub fn Primes.new() -> Primes { Primes {} }

// Returns each prime in turn, from the largest. There are a hundred million.
pub fn Primes.next(edit self) -> Prime {
  loop {
    @last -= 1
    if every divisor in 2..@last.isqrt() + 1 { @last % divisor != 0 } { return @last }
  }
}

pub fn residue(value: Integer, prime: Prime) -> u32 {
  if value.to_int() is some(small) { return u32(small.floor_mod(prime)) }

  division = value.div_rem_floor(Integer.from_int(prime)) else panic("a prime isn't zero")
  u32(division.remainder.to_int() else panic("a remainder is below the prime"))
}

// By Fermat's little theorem, the inverse is the power `prime - 2`.
pub fn inverse(value: u32, prime: Prime) -> u32 {
  var product = 1, square = Int(value), exponent = prime - 2
  while exponent > 0 {
    if exponent % 2 == 1 { product = product * square % prime }
    square = square * square % prime
    exponent /= 2
  }

  u32(product)
}

// A column is a pivot if those before it don't reproduce it, modulo the prime. Its row then begins
// with a 1 in that column, and has zeros in the other pivots.
pub type Echelon {
  pub readonly prime: Prime,
  pub readonly sources: List<Int>,  // the positions of the given rows that each added a pivot
  rows: List<List<u32>?>,
}

// This is much quicker if the rows with the fewest entries come first.
pub fn Echelon.of(rows: [Row], width: Size, prime: Prime) -> Echelon {
  var reduced = List<List<u32>?>.filled(width, none), sources = List<Int>()
  for at, row in rows {
    var rest = residues(row, width, prime)
    for column in 0..width {
      if rest[column] != 0 and reduced[column] is some(own) { clear(edit rest, own, column, prime) }
    }

    if rest.find_where(value => value != 0) is some(pivot) {
      insert(edit reduced, rest, pivot, prime)
      sources.push(at)
    }
  }

  Echelon { prime, sources, rows: reduced }
}

fn residues(row: Row, width: Size, prime: Prime) -> List<u32> {
  var values = List.filled(width, u32(0))
  for entry in row { values[entry.column] = residue(entry.value, prime) }
  values
}

// Takes from `row` the multiple of a pivot's own row that leaves a zero in that column.
fn clear(edit row: [u32], own: [u32], pivot: Int, prime: Prime) {
  require row.size == own.size, 0 <= pivot < row.size

  factor = prime - row[pivot]
  for at in pivot..row.size {
    if own[at] != 0 { row[at] = u32((row[at] + factor * own[at]) % prime) }
  }
}

fn insert(edit reduced: [List<u32>?], row: [u32], pivot: Int, prime: Prime) {
  factor = Int(inverse(row[pivot], prime))
  own = row.map(value => if value == 0 { value } else { u32(value * factor % prime) })
  if own[pivot] != 1 { panic("a nonzero residue has an inverse") }

  for earlier in 0..pivot {
    if edit reduced[earlier] is some(other) and other[pivot] != 0 {
      clear(edit other, own, pivot, prime)
    }
  }

  reduced[pivot] = own
}

pub fn Echelon.width(self) -> Size { @rows.size }

// Says of each column whether it's a pivot.
pub fn Echelon.pivots(self) -> List<Bool> { @rows.map(row => row is not none) }

// Returns a weight for each column, such that each row's weighted sum is zero modulo the prime.
// `column` isn't a pivot, and gets a 1. Only pivots before it get any other weight.
pub fn Echelon.relation(self, column: Int) -> List<u32> {
  var weights = @rows.map(row => {
    if row is some(own) and own[column] != 0 { u32(@prime - own[column]) } else { u32(0) }
  })

  weights[column] = 1
  weights
}
