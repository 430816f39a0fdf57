part of sparse

pub proof fn sum_of_multiple(multiple: [Int], base: [Int], factor: Int, row: [Entry]) {
  require multiple.size == base.size, every at in 0..base.size { multiple[at] == base[at] * factor }
  claim sum(multiple, row) == sum(base, row) * factor

  if row.size > 0 { sum_of_multiple(multiple, base, factor, row[..row.size - 1]) }
}
