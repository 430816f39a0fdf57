part of number

proof fn tens_outgrow_twos(bits: Int, zeros: Int) {
  require 0 <= bits <= zeros
  claim big.power(2, bits) <= big.power(10, zeros)

  if bits > 0 { tens_outgrow_twos(bits - 1, zeros - 1) }
}

// Any unit that's small enough gives the same comparison.
proof fn compares_in_any_unit(a: Value, b: Value, unit: Int) {
  require unit <= a.place, unit <= b.place
  claim a.is_less(b) == (a.in_units(unit) < b.in_units(unit))

  least = min(a.place, b.place)
  big.exponents_add(10, a.place - least, least - unit)
  big.exponents_add(10, b.place - least, least - unit)
  prove a.in_units(unit) == a.in_units(least) * big.power(10, least - unit)
  prove b.in_units(unit) == b.in_units(least) * big.power(10, least - unit)
}

// This is what a sort needs of an order.
pub proof fn less_is_an_order(a: Value, b: Value, c: Value) {
  claim not (a.is_less(b) and b.is_less(a))
  claim if a.is_less(c) { a.is_less(b) or b.is_less(c) }

  unit = min(a.place, min(b.place, c.place))
  compares_in_any_unit(a, b, unit)
  compares_in_any_unit(b, c, unit)
  compares_in_any_unit(a, c, unit)
}
