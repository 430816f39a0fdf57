import ./echelon { Primes }

// Guesses the numerators from the residues of their fractions, modulo this many primes.
fn guessed(numerators: [Int], common: Int, count: Int) -> List<Int?>? {
  var primes = Primes.new(), known: Remainders? = none
  for _ in 0..count {
    prime = primes.next()
    inverse = Int(echelon.inverse(u32(common.floor_mod(prime)), prime))
    residues = numerators.map(value => u32(value.floor_mod(prime) * inverse % prime))
    if edit known is some(remainders) {
      remainders.add(residues, prime)
    } else {
      known = Remainders.new(residues, prime)
    }
  }

  known?.guess().map(weights => weights.map(weight => weight.to_int()))
}

test "one prime is enough for small fractions" {
  expect guessed([3, 0, -4, 6], 6, 1) == [some(3), some(0), some(-4), some(6)]
}

type Numerators = List<Int> where it.size <= 8

test "five primes are enough for any Ints" (others: Numerators, drawn: u32) {
  common = Int(drawn) % 2_000_000_000 + 1
  numerators = others + [1, common]
  expect guessed(numerators, common, 5) == numerators.map(value => some(value))
}
