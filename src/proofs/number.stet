part of number

proof fn tens_outgrow_twos(bits: Int, zeros: Int) {
  require 0 <= bits <= zeros
  claim big.power(2, bits) <= big.power(10, zeros)

  if bits > 0 { tens_outgrow_twos(bits - 1, zeros - 1) }
}

// Any unit that's small enough gives the same comparison.
proof fn compares_in_any_unit(a: Value, b: Value, unit: Int) {
  require unit <= a.place, unit <= b.place
  claim a.is_less(b) == (a.in_units(unit) < b.in_units(unit))

  least = min(a.place, b.place)
  big.exponents_add(10, a.place - least, least - unit)
  big.exponents_add(10, b.place - least, least - unit)
}

// This is what a sort needs of an order.
pub proof fn less_is_an_order(a: Value, b: Value, c: Value) {
  claim not (a.is_less(b) and b.is_less(a))
  claim if a.is_less(c) { a.is_less(b) or b.is_less(c) }

  unit = min(a.place, min(b.place, c.place))
  compares_in_any_unit(a, b, unit)
  compares_in_any_unit(b, c, unit)
}

// The same number, with more zeros among its digits.
spec fn padded(value: Value, zeros: Int) -> Value {
  Value { digits: value.digits * big.power(10, zeros), place: value.place - zeros }
}

proof fn padding_keeps_value(value: Value, a: Int, b: Int) {
  require a >= 0, b >= 0
  claim padded(value, a).equals(padded(value, b))

  big.exponents_add(10, b, max(a, b) - b)
}

spec fn are_zeros(text: [u8]) -> Bool {
  every c in text { c == '0' }
}

proof fn leading_zeros(zeros: [u8], digits: [u8]) {
  require are_zeros(zeros)
  claim value_of_digits(zeros + digits, 10) == value_of_digits(digits, 10)
  decreases zeros.size + digits.size

  if digits.size > 0 {
    leading_zeros(zeros, digits[..digits.size - 1])
  } else if zeros.size > 0 {
    leading_zeros(zeros[..zeros.size - 1], digits)
  }
}

proof fn trailing_zeros(digits: [u8], zeros: [u8]) {
  require are_zeros(zeros)
  claim value_of_digits(digits + zeros, 10)
    == value_of_digits(digits, 10) * big.power(10, zeros.size)

  if zeros.size > 0 { trailing_zeros(digits, zeros[..zeros.size - 1]) }
}

proof fn trimming_keeps_value(whole: Int, digits: [u8]) {
  require whole > 0, digits == decimal(whole).trim_chars("0")
  claim 0 < digits.size <= decimal(whole).size and numeral.are_digits(digits)
  claim whole == value_of_digits(digits, 10) * big.power(10, decimal(whole).size - digits.size)

  all = decimal(whole)
  decimal_back(whole)
  prove digits == all[..digits.size]
  trailing_zeros(digits, all[digits.size..])
}

spec fn is_unsigned(text: [u8]) -> Bool {
  text.size > 0 and text[0] != '.' and every c in text { '0' <= c <= '9' or c == '.' }
}

spec fn signed(sign: [u8], magnitude: Int) -> Int {
  if sign == "-" { -magnitude } else { magnitude }
}

proof fn reads_with_sign(sign: [u8], unsigned: [u8]) {
  require sign == "" or sign == "-", is_unsigned(unsigned)
  claim if numeral.mantissa_value(unsigned) is some(value) {
    numeral.mantissa_value(sign + unsigned)
      == Value { digits: signed(sign, value.digits), place: value.place }
  }
}

proof fn reads_without_exponent(sign: [u8], unsigned: [u8]) {
  require sign == "" or sign == "-", is_unsigned(unsigned)
  claim if numeral.mantissa_value(unsigned) is some(value) {
    numeral.value_of(sign + unsigned)
      == Value { digits: signed(sign, value.digits), place: value.place }
  }

  reads_with_sign(sign, unsigned)
}

proof fn reads_with_exponent(sign: [u8], unsigned: [u8], exponent: Int) {
  require sign == "" or sign == "-", is_unsigned(unsigned)
  claim if numeral.mantissa_value(unsigned) is some(value) {
    numeral.value_of(sign + unsigned + "e" + signed_decimal(exponent))
      == Value { digits: signed(sign, value.digits), place: value.place + exponent }
  }

  text = sign + unsigned + "e" + signed_decimal(exponent)
  prove text.lower_ascii() == text
}

pub proof fn zero_is_spelled(value: Value) {
  require value.digits == 0
  claim numeral.spells("0", value)
}
