import random
import ./choices { Choices }
import ./model
import ./parser
import ./samples

fn design_of(formula: Str, text: Str) -> (List<Block>, Dataset) {
  terms = model.expand(parser.parse(formula)).terms
  sheet = dataset.read(text, design.variable_names(terms), Choices {})
  (design.blocks(terms, sheet), sheet)
}

fn reduction_of(formula: Str, text: Str) -> Reduction {
  (blocks, sheet) = design_of(formula, text)
  reduce(blocks, sheet)
}

test "zeros are left out, and so is the later of two equal columns" {
  expect reduction_of("0 + c + b + a", "a,b,c\n0,1,1.0\n0e999,2,2\n").left_out == ["a", "c"]
}

test "one row leaves one column" {
  expect reduction_of("a*b", "a,b\n2,3\n").left_out == ["a", "b", "a:b"]
}

test "a baseline that nothing covers stays, even if it's all zeros" {
  reduction = reduction_of("0 + a:x", "a,x\np,0\nq,0\nr,1\n")
  expect reduction.left_out == ["a[q]:x"]
  expect reduction.redundant_baselines == ["a[p]:x"]
}

// Each heading, with the numbers that are printed below it, in tenths.
fn printed(blocks: [Block], sheet: Dataset) -> List<(Text, List<Int>)> {
  headings = design.heading_row(blocks, sheet)
  rows = List.filled_by(sheet.row_count, row => design.number_row(blocks, sheet, row))
  List.filled_by(headings.size, at => (headings[at], rows.map(row => samples.tenths(row[at]))))
}

fn names_a_baseline(heading: Str, sheet: Dataset) -> Bool {
  sheet.variables.any((name, variable) => {
    variable is :category(category) and heading.contains("{name}[{category.levels[0]}]")
  })
}

test "what remains matches plain ranks of the printed columns, and loses nothing" (seed: u64) {
  var rng = random.new(seed)
  text = samples.table_of(samples.random_rows(edit rng))
  (blocks, sheet) = design_of(samples.random_formula(edit rng), text)
  all = printed(blocks, sheet)
  values = all.map(column => column.1)

  var redundant = List<Text>()
  for at, column in all {
    if samples.rank(values[..at + 1]) == samples.rank(values[..at]) { redundant.push(column.0) }
  }

  reduction = reduce(blocks, sheet)
  expect reduction.left_out == redundant.filter(heading => not names_a_baseline(heading, sheet))
  expect reduction.redundant_baselines
    == redundant.filter(heading => names_a_baseline(heading, sheet))

  remaining = printed(reduction.blocks, sheet)
  expect remaining == all.filter(column => not reduction.left_out.has(column.0))
  expect samples.rank(remaining.map(column => column.1)) == samples.rank(values)
}
