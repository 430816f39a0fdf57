import random
import ./test_helpers/built
import ./test_helpers/plain
import ./test_helpers/sample_formulas
import ./test_helpers/sample_tables

fn reduction_of(formula: Str, text: Str) -> Reduction {
  found = built.design_of(formula, text)
  reduce(found.blocks, found.sheet)
}

// Each heading, with the numbers that are printed below it.
fn headed_columns(found: built.Design) -> List<(Text, List<Int>)> {
  (headings, columns) = (found.headings(), found.columns_in_tenths())
  List.filled_by(headings.size, at => (headings[at], columns[at]))
}

fn names_a_baseline(heading: Str, sheet: Dataset) -> Bool {
  sheet.variables.any((name, variable) => {
    variable is :category(category) and heading.contains("{name}[{category.levels[0]}]")
  })
}

test "zeros are left out, and so is the later of two equal columns" {
  expect reduction_of("0 + c + b + a", "a,b,c\n0,1,1.0\n0e999,2,2\n").left_out == ["a", "c"]
}

test "one row leaves one column" {
  expect reduction_of("a*b", "a,b\n2,3\n").left_out == ["a", "b", "a:b"]
}

test "a baseline that nothing covers stays, even if it's all zeros" {
  reduction = reduction_of("0 + a:x", "a,x\np,0\nq,0\nr,1\n")
  expect reduction.left_out == ["a[q]:x"]
  expect reduction.redundant_baselines == ["a[p]:x"]
}

test "what remains matches plain ranks of the printed columns, and loses nothing" (seed: u64) {
  var rng = random.new(seed)
  text = sample_tables.table_of(sample_tables.random_rows(edit rng))
  whole = built.design_of(sample_formulas.few_terms(edit rng), text)
  all = headed_columns(whole)
  values = all.map(column => column.1)

  var redundant = List<Text>()
  for at, column in all {
    if plain.rank(values[..at + 1]) == plain.rank(values[..at]) { redundant.push(column.0) }
  }

  reduction = reduce(whole.blocks, whole.sheet)
  expect reduction.left_out
    == redundant.filter(heading => not names_a_baseline(heading, whole.sheet))
  expect reduction.redundant_baselines
    == redundant.filter(heading => names_a_baseline(heading, whole.sheet))

  remaining = headed_columns(built.Design { ..whole, blocks: reduction.blocks })
  expect remaining == all.filter(column => not reduction.left_out.has(column.0))
  expect plain.rank(remaining.map(column => column.1)) == plain.rank(values)
}
