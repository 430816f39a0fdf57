part of echelon

spec fn ints(residues: [u32]) -> [Int] { residues.map(value => Int(value)) }

// Whether any weights that balance the rows balance these residues too, modulo the prime.
spec fn follows(residues: [u32], rows: [Row], prime: Int) -> Bool {
  opaque

  every weights: Weights {
    if weights.of.size == residues.size and sparse.balances(weights.of, rows) {
      is_congruent(dot(weights.of, ints(residues)), 0, prime)
    }
  }
}

spec fn begins_at(own: [u32], pivot: Int) -> Bool {
  0 <= pivot < own.size and own[pivot] == 1 and every at in 0..pivot { own[at] == 0 }
}

spec fn are_reduced(reduced: [List<u32>?], rows: [Row], prime: Int) -> Bool {
  every pivot in 0..reduced.size {
    if reduced[pivot] is some(own) {
      own.size == reduced.size and begins_at(own, pivot) and follows(own, rows, prime)
    }
  }
}

// Whether `sums` is `a` plus `factor` times `b`, modulo the prime.
spec fn is_combination(sums: [u32], a: [u32], factor: Int, b: [u32], prime: Int) -> Bool {
  prime > 0
    and a.size == sums.size == b.size
    and every at in 0..sums.size { is_congruent(sums[at], a[at] + factor * b[at], prime) }
}

proof fn quotient_is_close(value: Int, factor: Int, ratio: Int, quotient: Int, prime: Int) {
  require prime > 0, factor >= 0, 0 <= value < 1 << 32
  require ratio == factor * (1 << 32) / prime, quotient == ratio * value / (1 << 32)
  claim 0 <= factor * value - quotient * prime < 2 * prime

  spec first = factor * (1 << 32) - ratio * prime
  spec second = ratio * value - quotient * (1 << 32)

  // Scaled up, the error is what the two divisions dropped.
  prove (factor * value - quotient * prime) * (1 << 32) == first * value + second * prime
  prove 0 <= first * value < prime * (1 << 32) and 0 <= second * prime < prime * (1 << 32)
}

proof fn congruent_sums(x: Int, y: Int, u: Int, v: Int, weight: Int, prime: Int) {
  require is_congruent(x, y, prime), is_congruent(u, v, prime)
  claim is_congruent(x + weight * u, y + weight * v, prime)
}

proof fn dot_of_combination(
  weights: [Int],
  sums: [u32],
  a: [u32],
  factor: Int,
  b: [u32],
  prime: Int,
) {
  require weights.size == sums.size, is_combination(sums, a, factor, b, prime)
  claim is_congruent(
    dot(weights, ints(sums)),
    dot(weights, ints(a)) + factor * dot(weights, ints(b)),
    prime,
  )

  if weights.size > 0 {
    last = weights.size - 1
    dot_of_combination(weights[..last], sums[..last], a[..last], factor, b[..last], prime)
    prove ints(sums)[..last] == ints(sums[..last])
      and ints(a)[..last] == ints(a[..last])
      and ints(b)[..last] == ints(b[..last])
    congruent_sums(
      dot(weights[..last], ints(sums[..last])),
      dot(weights[..last], ints(a[..last])) + factor * dot(weights[..last], ints(b[..last])),
      sums[last],
      a[last] + factor * b[last],
      weights[last],
      prime,
    )
  }
}

proof fn combination_follows(
  sums: [u32],
  a: [u32],
  factor: Int,
  b: [u32],
  rows: [Row],
  prime: Int,
) {
  require is_combination(sums, a, factor, b, prime),
    follows(a, rows, prime),
    follows(b, rows, prime)
  claim follows(sums, rows, prime)

  prove every weights: Weights {
    if weights.of.size == sums.size and sparse.balances(weights.of, rows) {
      is_congruent(dot(weights.of, ints(sums)), 0, prime)
    }
  } by {
    dot_of_combination(weights.of, sums, a, factor, b, prime)
  }
}

// Whether each weighted sum of the residues is that of the entries, modulo the prime.
spec fn are_residues(residues: [u32], entries: [Entry], prime: Int) -> Bool {
  every weights: Weights {
    if weights.of.size == residues.size {
      is_congruent(dot(weights.of, ints(residues)), sparse.sum(weights.of, entries), prime)
    }
  }
}

proof fn dot_after_change(weights: [Int], before: [Int], after: [Int], changed: Int) {
  require weights.size == before.size == after.size, changed >= 0
  require every at in 0..after.size { at == changed or after[at] == before[at] }
  claim dot(weights, after)
    == dot(weights, before)
      + if changed < after.size { weights[changed] * (after[changed] - before[changed]) } else { 0 }

  if after.size > 0 {
    last = after.size - 1
    dot_after_change(weights[..last], before[..last], after[..last], changed)
  }
}

proof fn one_more_entry(before: [u32], after: [u32], row: [Entry], done: Int, prime: Int) {
  require 0 <= done < row.size, row[done].column < after.size == before.size
  require are_residues(before, row[..done], prime)
  require every at in 0..after.size { at == row[done].column or after[at] == before[at] }
  require is_congruent(
    Int(after[row[done].column]) - before[row[done].column],
    row[done].value.value(),
    prime,
  )
  claim are_residues(after, row[..done + 1], prime)

  spec column = row[done].column
  prove every weights: Weights {
    if weights.of.size == after.size {
      is_congruent(dot(weights.of, ints(after)), sparse.sum(weights.of, row[..done + 1]), prime)
    }
  } by {
    dot_after_change(weights.of, ints(before), ints(after), column)
  }
}

// Whether the weights balance the rows, and only the pivots have any.
spec fn is_among_pivots(weights: [Int], reduced: [List<u32>?], rows: [Row], prime: Int) -> Bool {
  prime >= 2
    and are_reduced(reduced, rows, prime)
    and weights.size == reduced.size
    and sparse.balances(weights, rows)
    and every at in 0..weights.size { weights[at] == 0 or reduced[at] is not none }
}

proof fn only_pivot_counts(weights: [Int], own: [Int], pivot: Int, prime: Int) {
  require weights.size == own.size, pivot >= 0, prime > 0
  require every at in 0..own.size {
    if at <= pivot { own[at] == Int(at == pivot) } else { is_congruent(weights[at], 0, prime) }
  }

  claim is_congruent(dot(weights, own), weights.get(pivot) else 0, prime)

  if own.size > 0 {
    last = own.size - 1
    only_pivot_counts(weights[..last], own[..last], pivot, prime)
  }
}

// From the last pivot back, each one's own row shows that the prime divides its weight.
proof fn prime_divides(weights: [Int], reduced: [List<u32>?], rows: [Row], prime: Int, from: Int) {
  require is_among_pivots(weights, reduced, rows, prime), 0 <= from <= weights.size
  claim every at in from..weights.size { is_congruent(weights[at], 0, prime) }
  decreases weights.size - from

  if from < weights.size {
    prime_divides(weights, reduced, rows, prime, from + 1)
    if reduced[from] is some(own) { only_pivot_counts(weights, ints(own), from, prime) }
  }
}

// The weights can be divided by the prime again and again, which only zeros can.
proof fn has_no_weight(
  weights: [Int],
  reduced: [List<u32>?],
  rows: [Row],
  prime: Int,
  column: Int,
) {
  require is_among_pivots(weights, reduced, rows, prime), 0 <= column < weights.size
  claim weights[column] == 0
  decreases weights[column].abs()

  if weights[column] != 0 {
    prime_divides(weights, reduced, rows, prime, 0)
    spec smaller = weights.map(weight => weight / prime)

    prove every row in rows { sparse.sum(smaller, row) == 0 } by {
      sparse.sum_of_multiple(weights, smaller, prime, row)
    }

    has_no_weight(smaller, reduced, rows, prime, column)
  }
}

proof fn pivots_are_independent(is_pivot: [Bool], reduced: [List<u32>?], rows: [Row], prime: Int) {
  require prime >= 2, are_reduced(reduced, rows, prime), is_pivot.size == reduced.size
  require every at in 0..reduced.size { is_pivot[at] == (reduced[at] is not none) }
  claim sparse.are_independent(is_pivot, rows)

  prove every weights: Weights {
    if is_among_pivots(weights.of, reduced, rows, prime) {
      every at in 0..weights.of.size { weights.of[at] == 0 }
    }
  } by {
    prove every at in 0..weights.of.size { weights.of[at] == 0 } by {
      has_no_weight(weights.of, reduced, rows, prime, at)
    }
  }
}
