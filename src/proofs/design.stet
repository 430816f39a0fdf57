part of design

// Whether every other factor for this variable is 0 in this row.
spec fn is_only_factor(factor: Factor, name: Text, sheet: Dataset, row: Int) -> Bool {
  every other: Factor {
    other == factor or factor_value(other, name, sheet, row).digits == 0
  }
}

proof fn other_cells_are_zero(
  factors: [Factor],
  matching: [Factor],
  names: [Text],
  sheet: Dataset,
  row: Int,
) {
  require factors.size == names.size, matching.size == names.size, factors != matching
  require every at in 0..names.size { is_only_factor(matching[at], names[at], sheet, row) }
  claim cell_value(factors, names, sheet, row).digits == 0

  last = names.size - 1
  if factors[last] == matching[last] {
    other_cells_are_zero(factors[..last], matching[..last], names[..last], sheet, row)
  }
}
