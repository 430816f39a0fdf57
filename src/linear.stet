// What it means for a column to be a weighted sum of others. This is only for claims.
import big
import ./numeral { Value }

// A whole weight for each column, of any size. Fractions add nothing: multiplied by a common
// denominator they're whole, and the column that they reproduce gets minus that denominator.
pub spec data Weights { of: [Int] }

// The weighted sum of a row.
pub spec fn dot(weights: [Int], row: [Int]) -> Int {
  if weights.size == 0 or row.size == 0 { return 0 }
  dot(weights[..weights.size - 1], row[..row.size - 1])
    + weights[weights.size - 1] * row[row.size - 1]
}

// Whether the weighted sum of these decimals is exactly zero.
pub spec fn sums_to_zero(weights: [Int], values: [Value]) -> Bool {
  dot(weights, counts(values, lowest_place(values))) == 0
}

pub spec fn counts(values: [Value], unit: Int) -> [Int] {
  values.map(value => value.in_units(unit))
}

pub spec fn lowest_place(values: [Value]) -> Int {
  claim every value in values { result <= value.place }

  last = values.last() else return 0
  min(lowest_place(values[..values.size - 1]), last.place)
}

// Whether `column` has a weight, and the only others that do are in `from..to`. If every row's
// weighted sum is then zero, those others reproduce it.
pub spec fn isolates(weights: [Int], column: Int, from: Int, to: Int) -> Bool {
  0 <= column < weights.size
    and weights[column] != 0
    and every at in 0..weights.size { weights[at] == 0 or at == column or from <= at < to }
}

// Each of `a` times `x`, less the same one of `b` times `y`.
pub spec fn difference(a: [Int], x: Int, b: [Int], y: Int) -> [Int] {
  claim result.size == a.size
  claim every at in 0..min(a.size, b.size) { result[at] == a[at] * x - b[at] * y }

  range_list(0, a.size).map(at => a[at] * x - (b.get(at) else 0) * y)
}

pub proof fn dot_of_difference(a: [Int], x: Int, b: [Int], y: Int, row: [Int]) {
  require a.size == row.size, b.size == row.size
  claim dot(difference(a, x, b, y), row) == dot(a, row) * x - dot(b, row) * y

  if row.size > 0 {
    last = row.size - 1
    dot_of_difference(a[..last], x, b[..last], y, row[..last])
    prove difference(a, x, b, y)[..last] == difference(a[..last], x, b[..last], y)
  }
}

pub proof fn dot_of_multiple(multiple: [Int], base: [Int], factor: Int, other: [Int]) {
  require multiple.size == other.size, base.size == other.size
  require every at in 0..other.size { multiple[at] == base[at] * factor }
  claim dot(multiple, other) == dot(base, other) * factor
  claim dot(other, multiple) == dot(other, base) * factor

  if other.size > 0 {
    last = other.size - 1
    dot_of_multiple(multiple[..last], base[..last], factor, other[..last])
  }
}

pub proof fn dot_of_zeros(weights: [Int], row: [Int]) {
  require every at in 0..weights.size { weights[at] == 0 }
  claim dot(weights, row) == 0

  if weights.size > 0 and row.size > 0 {
    dot_of_zeros(weights[..weights.size - 1], row[..row.size - 1])
  }
}

proof fn dot_in_smaller_unit(
  weights: [Int],
  wholes: [Int],
  values: [Value],
  unit: Int,
  smaller: Int,
) {
  require weights.size == values.size, numeral.are_in_units(wholes, values, unit), smaller <= unit
  claim (dot(weights, counts(values, smaller)) == 0) == (dot(weights, wholes) == 0)

  factor = big.power(10, unit - smaller)
  prove every at in 0..values.size { counts(values, smaller)[at] == wholes[at] * factor } by {
    if values[at].digits != 0 {
      big.exponents_add(10, values[at].place - unit, unit - smaller)
    }
  }

  dot_of_multiple(counts(values, smaller), wholes, factor, weights)
}

// Any unit that makes the values whole tells whether their weighted sum is zero.
pub proof fn sums_in_any_unit(weights: [Int], wholes: [Int], values: [Value], unit: Int) {
  require weights.size == values.size, numeral.are_in_units(wholes, values, unit)
  claim sums_to_zero(weights, values) == (dot(weights, wholes) == 0)

  lowest = lowest_place(values)

  // Both sums are compared with the one in the smaller of the two units.
  dot_in_smaller_unit(weights, wholes, values, unit, min(unit, lowest))
  dot_in_smaller_unit(weights, counts(values, lowest), values, lowest, min(unit, lowest))
}
