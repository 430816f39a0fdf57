import random
import ./choices { Choices }
import ./test_helpers/built
import ./test_helpers/plain
import ./test_helpers/sample_formulas { few_terms }
import ./test_helpers/sample_tables { random_rows, table_of }

fn fit_of(first: Str, second: Str, text: Str, choices: Choices = Choices {}) -> Fit {
  (one, other) = (built.terms_of(first), built.terms_of(second))
  sheet = dataset.read(text, design.variable_names(one.union(other)), choices)
  fit(design.blocks(one, sheet), design.blocks(other, sheet), sheet)
}

fn adds_nothing(column: List<Int>, others: [List<Int>]) -> Bool {
  plain.rank(others + [column]) == plain.rank(others)
}

test "a column of zeros is redundant, and any model reproduces it" {
  expect fit_of("0 + x", "0 + z", "x,z\n0,1\n0e999,2\n").report() == """
    On this table, the first is nested in the second:
      rows                     2
      rank of the first        0 of 1
      rank of the second       1 of 1
      rank of both             1
      redundant in the first   x
      redundant in the second  nothing
      only the first fits      nothing
      only the second fits     z

    """
}

test "a product may have more places than a cell, and its last one counts" {
  rows = "a,b,c\n1e-400,1e-400,0\n1,1,1\n2,3,6\n"
  expect not fit_of("0 + a:b", "0 + c", rows).is_same()
  expect fit_of("0 + a:b", "0 + c", rows.replace("1e-400", "1e-200").replace(",0\n", ",1e-400\n"))
    .is_same()
}

test "only a model's own rank makes the rows too few" {
  rows = "a,b\n1,0\n2,0\n4,1\n"
  expect not fit_of("a", "b", rows).has_too_few_rows()
  expect fit_of("a + b", "b", rows).has_too_few_rows()
  expect fit_of("a", "a + b", rows).has_too_few_rows()
}

test "the findings match plain ranks of the printed columns" (seed: u64) {
  var rng = random.new(seed)
  text = table_of(random_rows(edit rng))
  (first, second) = (few_terms(edit rng), few_terms(edit rng))
  found = fit_of(first, second, text)
  firsts = built.design_of(first, text).columns_in_tenths()
  seconds = built.design_of(second, text).columns_in_tenths()
  for (columns, own, other) in [(found.first, firsts, seconds), (found.second, seconds, firsts)] {
    expect columns.size == own.size and rank(columns) == plain.rank(own)
    for at, column in columns {
      expect column.is_redundant == adds_nothing(own[at], own[..at])
      expect column.is_fit_by_other == adds_nothing(own[at], other)
    }
  }

  expect found.joint_rank == plain.rank(firsts + seconds)
  expect found.is_same() == (rank(found.first) == found.joint_rank == rank(found.second))
}

test "the verdict and the ranks don't depend on the baselines or the rows' order" (seed: u64) {
  var rng = random.new(seed), rows = random_rows(edit rng)
  (first, second) = (few_terms(edit rng), few_terms(edit rng))
  before = fit_of(first, second, table_of(rows)).report()

  rng.shuffle(edit rows)
  expect fit_of(first, second, table_of(rows)).report() == before

  levels = rows[0].split(',').list()
  choices = Choices { baselines: [("a", levels[0]), ("b", levels[1]), ("c", levels[2])] }
  expect fit_of(first, second, table_of(rows), choices).report().lines()[..5] == before.lines()[..5]
}
