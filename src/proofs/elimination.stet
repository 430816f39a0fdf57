part of elimination

proof fn has_same_sums(
  wholes: [Integer],
  numbers: [Number],
  columns: [(Term, Column)],
  sheet: Dataset,
  row: Int,
) {
  require design.are_values(numbers, columns, sheet, row)
  require any unit: Int {
    numeral.are_in_units(
      wholes.map(whole => whole.value()),
      numbers.map(each => each.value()),
      unit,
    )
  }

  claim is_whole_row(wholes, columns, sheet, row)

  prove every unit: Int {
    if numeral.are_in_units(
      wholes.map(whole => whole.value()),
      numbers.map(each => each.value()),
      unit,
    ) {
      is_whole_row(wholes, columns, sheet, row)
    }
  } by {
    prove every weights: Weights {
      if weights.of.size == columns.size {
        linear.sums_to_zero(weights.of, row_of(columns, sheet, row))
          == (linear.dot(weights.of, integers.values(wholes)) == 0)
      }
    } by {
      linear.sums_in_any_unit(
        weights.of,
        integers.values(wholes),
        row_of(columns, sheet, row),
        unit,
      )
    }
  }
}
