// Which number a text such as -1.25e3 stands for. This is only for claims.
import big

// The number that is `digits` times ten to the power of `place`, with no limit on either.
pub spec data Value { digits: Int, place: Int }

// Counts in units of ten to the power of `unit`, which is at most the place.
pub spec fn Value.in_units(self, unit: Int) -> Int { @digits * big.power(10, @place - unit) }

pub spec fn Value.equals(self, other: Value) -> Bool {
  unit = min(@place, other.place)
  @in_units(unit) == other.in_units(unit)
}

pub spec fn Value.is_less(self, other: Value) -> Bool {
  unit = min(@place, other.place)
  @in_units(unit) < other.in_units(unit)
}

pub spec fn Value.times(self, other: Value) -> Value {
  Value { digits: @digits * other.digits, place: @place + other.place }
}

pub spec fn are_digits(text: [u8]) -> Bool {
  every c in text { '0' <= c <= '9' }
}

pub spec fn spells(text: [u8], value: Value) -> Bool {
  value_of(text) is some(written) and written.equals(value)
}

// Returns none if the text isn't a number.
pub spec fn value_of(text: [u8]) -> Value? {
  (mantissa, exponent_text) = text.lower_ascii().cut('e')
  unscaled = try mantissa_value(mantissa)
  exponent = if exponent_text is some(written) { try parsed_int(written) } else { 0 }
  Value { digits: unscaled.digits, place: unscaled.place + exponent }
}

pub spec fn mantissa_value(text: [u8]) -> Value? {
  (whole, after_point) = text.cut('.')
  fraction = after_point else []
  if not are_digits(fraction) { return none }
  Value { digits: try parsed_int(whole + fraction), place: -fraction.size }
}

// Whether each of `counts` is the value in the same position, in units of ten to the power of
// `unit`.
pub spec fn are_in_units(counts: [Int], values: [Value], unit: Int) -> Bool {
  counts.size == values.size and every at in 0..values.size {
    if values[at].digits == 0 {
      counts[at] == 0
    } else {
      unit <= values[at].place and counts[at] == values[at].in_units(unit)
    }
  }
}
