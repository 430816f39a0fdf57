// Guesses whole weights from their residues modulo some primes. With too few primes the guess may
// be wrong, so the caller has to check it.
import big { Integer }
import ./echelon { Prime }

// What's known of some fractions: their remainders modulo a product of different primes.
pub type Remainders { values: List<Integer>, modulus: Integer }

pub fn Remainders.new(residues: [u32], prime: Prime) -> Remainders {
  Remainders {
    values: residues.map(residue => Integer.from_int(residue)),
    modulus: Integer.from_int(prime),
  }
}

// This is the Chinese remainder theorem. Adding a multiple of the modulus keeps the old residues.
pub fn Remainders.add(edit self, residues: [u32], prime: Prime) {
  inverse = Int(echelon.inverse(echelon.residue(@modulus, prime), prime))
  for at, edit value in @values {
    gap = Int(residues[at]) - echelon.residue(value, prime)
    if gap != 0 {
      value = value.add(@modulus.mul_int((gap * inverse).floor_mod(prime)))
    }
  }

  @modulus = @modulus.mul_int(prime)
}

// Returns the fractions times their common denominator. They're right once the modulus has a little
// over twice as many bits as any of those numbers.
pub fn Remainders.guess(self) -> List<Integer>? {
  most_bits = @modulus.magnitude.bit_length() / 2 - 1
  var common = Integer.from_int(1)
  for value in @values {
    if value.is_zero() { continue }

    common = common.mul(denominator(nearest_zero(value.mul(common), @modulus), @modulus, most_bits))
    if common.magnitude.bit_length() > most_bits { return none }
  }

  @values.map(value => if value.is_zero() {
    value
  } else {
    nearest_zero(value.mul(common), @modulus)
  })
}

// Runs Euclid's algorithm until the remainder is short enough to be a numerator.
fn denominator(value: Integer, modulus: Integer, most_bits: Int) -> Integer {
  var numerators = (modulus, value.abs()), denominators = (Integer.from_int(0), Integer.from_int(1))
  while numerators.1.magnitude.bit_length() > most_bits {
    division = numerators.0.div_rem_floor(numerators.1) else panic("a number with bits isn't zero")
    numerators = (numerators.1, division.remainder)
    denominators = (denominators.1, denominators.0.add(denominators.1.mul(division.quotient)))
  }

  denominators.1
}

// Returns the number that's nearest to zero, of those with the same remainder.
fn nearest_zero(value: Integer, modulus: Integer) -> Integer {
  division = value.div_rem_floor(modulus) else panic("a product of primes isn't zero")
  below = division.remainder.sub(modulus)
  if below.magnitude.compare(division.remainder.magnitude) < 0 { below } else { division.remainder }
}
