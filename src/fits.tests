import random
import ./choices { Choices }
import ./parser
import ./samples { random_formula, random_rows, table_of, tenths }

fn terms_of(formula: Str) -> Set<Term> { model.expand(parser.parse(formula)).terms }

fn fit_of(first: Str, second: Str, text: Str, choices: Choices = Choices {}) -> Fit {
  names = design.variable_names(terms_of(first).union(terms_of(second)))
  sheet = dataset.read(text, names, choices)
  fit(design.blocks(terms_of(first), sheet), design.blocks(terms_of(second), sheet), sheet)
}

test "a column of zeros is redundant, and any model reproduces it" {
  expect fit_of("0 + x", "0 + z", "x,z\n0,1\n0e999,2\n").report() == """
    On this table, the first is nested in the second:
      rows                     2
      rank of the first        0 of 1
      rank of the second       1 of 1
      rank of both             1
      redundant in the first   x
      redundant in the second  nothing
      only the first fits      nothing
      only the second fits     z

    """
}

test "a product may have more places than a cell, and its last one counts" {
  rows = "a,b,c\n1e-400,1e-400,0\n1,1,1\n2,3,6\n"
  expect not fit_of("0 + a:b", "0 + c", rows).is_same()
  expect fit_of("0 + a:b", "0 + c", rows.replace("1e-400", "1e-200").replace(",0\n", ",1e-400\n"))
    .is_same()
}

test "only a model's own rank makes the rows too few" {
  rows = "a,b\n1,0\n2,0\n4,1\n"
  expect not fit_of("a", "b", rows).has_too_few_rows()
  expect fit_of("a + b", "b", rows).has_too_few_rows()
  expect fit_of("a", "a + b", rows).has_too_few_rows()
}

// The numbers that `columns` prints, in tenths, a column at a time.
fn printed_columns(formula: Str, text: Str) -> List<List<Int>> {
  sheet = dataset.read(text, design.variable_names(terms_of(formula)), Choices {})
  blocks = design.blocks(terms_of(formula), sheet)
  rows = List.filled_by(sheet.row_count, row => design.number_row(blocks, sheet, row))
  List.filled_by(rows[0].size, at => rows.map(row => tenths(row[at])))
}

fn adds_nothing(column: List<Int>, others: [List<Int>]) -> Bool {
  samples.rank(others + [column]) == samples.rank(others)
}

test "the findings match plain ranks of the printed columns" (seed: u64) {
  var rng = random.new(seed)
  text = table_of(random_rows(edit rng))
  (first, second) = (random_formula(edit rng), random_formula(edit rng))
  found = fit_of(first, second, text)
  (firsts, seconds) = (printed_columns(first, text), printed_columns(second, text))
  for (columns, own, other) in [(found.first, firsts, seconds), (found.second, seconds, firsts)] {
    expect columns.size == own.size and rank(columns) == samples.rank(own)
    for at, column in columns {
      expect column.is_redundant == adds_nothing(own[at], own[..at])
      expect column.is_fit_by_other == adds_nothing(own[at], other)
    }
  }

  expect found.joint_rank == samples.rank(firsts + seconds)
  expect found.is_same() == (rank(found.first) == found.joint_rank == rank(found.second))
}

test "the verdict and the ranks don't depend on the baselines or the rows' order" (seed: u64) {
  var rng = random.new(seed), rows = random_rows(edit rng)
  (first, second) = (random_formula(edit rng), random_formula(edit rng))
  before = fit_of(first, second, table_of(rows)).report()

  rng.shuffle(edit rows)
  expect fit_of(first, second, table_of(rows)).report() == before

  levels = rows[0].split(',').list()
  choices = Choices { baselines: [("a", levels[0]), ("b", levels[1]), ("c", levels[2])] }
  expect fit_of(first, second, table_of(rows), choices).report().lines()[..5] == before.lines()[..5]
}
