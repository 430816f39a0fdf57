// Exact decimal numbers of any size, so that 0.1 times 3 is 0.3 and a long number keeps its digits.
import big { Integer }
import ./numeral { Value }

part proofs/number

// The value is `digits` times ten to the power of `exponent`.
pub type Number { digits: Integer, exponent: Integer }

pub spec fn Number.value(self) -> Value {
  Value { digits: @digits.value(), place: @exponent.value() }
}

pub fn Number.zero() -> Number {
  claim result.value() == Value { digits: 0, place: 0 }

  Number { digits: Integer.from_int(0), exponent: Integer.from_int(0) }
}

pub fn Number.one() -> Number {
  claim result.value() == Value { digits: 1, place: 0 }

  Number { digits: Integer.from_int(1), exponent: Integer.from_int(0) }
}

// Reads forms such as 12, -0.5, .5, 3. and 1.2e-3.
pub fn Number.parse(text: Str) -> Number? {
  claim if result is some(number) {
    numeral.value_of(text) == number.value()
  } else {
    numeral.value_of(text) is none
  }

  lowered = text.lower_ascii()
  (mantissa, exponent_text) = lowered.cut('e')
  (whole, after_point) = mantissa.cut('.')
  fraction = after_point else ""
  if not is_digits(fraction) { return none }

  digits = try parse_integer(whole + fraction)
  exponent = try parse_integer(exponent_text else "0")
  Number { digits, exponent: exponent.sub_int(fraction.size) }
}

fn is_digits(text: Str) -> Bool { text.bytes.all(byte => byte.is_digit()) }

fn parse_integer(text: Str) -> Integer? {
  claim if result is some(integer) {
    parsed_int(text) == integer.value()
  } else {
    parsed_int(text) is none
  }

  unsigned = text.strip_prefix("-") else text.strip_prefix("+") else text
  if unsigned.is_empty() or not is_digits(unsigned) { return none }

  magnitude = try big.Nat.parse_decimal(unsigned, max_digits: unsigned.size)
  Integer.from_sign_and_magnitude(text.starts_with("-"), magnitude)
}

pub fn Number.times(self, other: Number) -> Number {
  claim result.value() == @value().times(other.value())

  Number { digits: @digits.mul(other.digits), exponent: @exponent.add(other.exponent) }
}

// Returns -1, 0 or 1, as this number is less than, equal to or greater than `other`.
pub fn Number.compare(self, other: Number) -> Int {
  claim (result < 0) == @value().is_less(other.value())
    and (result > 0) == other.value().is_less(@value())

  match @exponent.compare(other.exponent) {
    0 => @digits.compare(other.digits)
    1 => compare_shifted(@digits, @exponent.sub(other.exponent), other.digits)
    else => -compare_shifted(other.digits, other.exponent.sub(@exponent), @digits)
  }
}

// Compares `digits` followed by that many zeros with `other`.
fn compare_shifted(digits: Integer, zeros: Integer, other: Integer) -> Int {
  proved require zeros.value() >= 0
  claim result == (digits.value() * big.power(10, zeros.value()) - other.value()).sign()

  bits = other.magnitude.bit_length()
  if zeros.to_int() is some(count) and count <= bits {
    return digits.mul(Integer.from_int(10).pow(count)).compare(other)
  }

  // The zeros may be too many to write out, and they make any digit outweigh `other`.
  proof tens_outgrow_twos(bits, zeros.value())
  if digits.is_zero() { -other.sign() } else { digits.sign() }
}

// Whether every nonzero digit is at most this many places before or after the point.
pub fn Number.is_within(self, places: Size) -> Bool {
  if @digits.is_zero() { return true }

  exponent = @exponent.to_int() else return false
  all_digits = @digits.magnitude.decimal()
  zeros = all_digits.size - all_digits.trim_chars("0").size
  -places - zeros <= exponent <= places - all_digits.size
}

// Multiplies all of the numbers by one power of ten that makes them whole. Their zeros get written
// out, so the caller has to limit their places. Zero itself may have any exponent.
pub fn made_whole(numbers: [Number]) -> List<Integer> {
  claim any unit: Int {
    numeral.are_in_units(
      result.map(whole => whole.value()),
      numbers.map(number => number.value()),
      unit,
    )
  }

  var unit = 0
  for number in numbers {
    if not number.digits.is_zero() { unit = min(unit, number.place()) }
  }

  ten = Integer.from_int(10)
  wholes = numbers.map(number => {
    if number.digits.is_zero() { return number.digits }
    number.digits.mul(ten.pow(number.place() - unit))
  })

  prove numeral.are_in_units(
    wholes.map(whole => whole.value()),
    numbers.map(number => number.value()),
    unit,
  )
  wholes
}

fn Number.place(self) -> Int { @exponent.to_int() else panic("its places were limited") }

// A number that would need more zeros than this beside its digits is written with an exponent.
const most_zeros = 20

pub fn Number.text(self) -> Text {
  claim numeral.spells(result, @value())

  if @digits.is_zero() { return "0" }

  all_digits = @digits.magnitude.decimal()
  digits = all_digits.trim_chars("0")
  exponent = @exponent.add_int(all_digits.size - digits.size)
  sign = if @digits.negative { "-" } else { "" }
  proof trimming_keeps_value(@digits.magnitude.value(), digits)
  spec core = Value { digits: signed(sign, value_of_digits(digits, 10)), place: exponent.value() }
  if exponent.to_int() is some(shift) and -digits.size - most_zeros <= shift <= most_zeros {
    unsigned = with_point(digits, digits.size + shift)
    proof reads_without_exponent(sign, unsigned)
    proof padding_keeps_value(core, max(shift, 0), all_digits.size - digits.size)
    return sign + unsigned
  }

  unsigned = with_point(digits, 1)
  written_exponent = exponent.add_int(digits.size - 1)
  proof reads_with_exponent(sign, unsigned, written_exponent.value())
  "{sign}{unsigned}e{written_exponent.decimal()}"
}

// Puts the decimal point after `whole_digits` digits, and adds zeros to reach it.
fn with_point(digits: Str, whole_digits: Int) -> Text {
  proved require digits.size > 0, numeral.are_digits(digits)
  claim is_unsigned(result)
  claim numeral.mantissa_value(result) == padded(
    Value { digits: value_of_digits(digits, 10), place: whole_digits - digits.size },
    max(whole_digits - digits.size, 0),
  )

  if whole_digits <= 0 {
    zeros = "0".repeat(-whole_digits)
    proof leading_zeros("0" + zeros, digits)
    return "0.{zeros}{digits}"
  }

  if whole_digits >= digits.size {
    zeros = "0".repeat(whole_digits - digits.size)
    proof trailing_zeros(digits, zeros)
    return digits + zeros
  }

  "{digits[..whole_digits]}.{digits[whole_digits..]}"
}
