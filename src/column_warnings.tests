import ./choices { Choices }
import ./model
import ./parser
import ./redundancy
import ./samples

fn warnings_for(formula: Str, text: Str, choices: Choices = Choices {}) -> List<Text> {
  terms = model.expand(parser.parse(formula)).terms
  sheet = dataset.read(text, design.variable_names(terms), choices)
  messages(terms, design.blocks(terms, sheet), sheet)
}

test "columns that overlap get a warning" {
  expect warnings_for("0 + a + b", samples.full_table())
    == ["the columns of a and b overlap, so a fit has no unique answer"]
  expect warnings_for("a:b", samples.full_table())
    == ["the columns of a:b and the intercept overlap, so a fit has no unique answer"]
  expect warnings_for(each("a*b", "0 + a:b", "a + a:b", "a:d"), samples.full_table()).is_empty()
}

test "so does a category with one level" {
  expect warnings_for("a", "a\np\np\n")
    == ["a has only one level, so its effect can't be estimated"]
}

test "codes, bands and words don't" {
  expect warnings_for("a", "a\n18-24\n65+\n<5\n$\nzone 2\n").is_empty()
  expect warnings_for("a", "a\n1\n2.5\n18-24\n", Choices { categories: ["a"] }).is_empty()
}

test "on complete data, there's a warning exactly when the columns are dependent" (choice: u16) {
  masks = samples.masks_of_four(choice)
  columns = masks.flat_map(mask => samples.plain_columns(mask, simpler => masks.has(simpler)))
  is_independent = samples.rank(columns.map(parts => samples.plain_values(parts))) == columns.size
  expect warnings_for(samples.written_out(masks), samples.full_table()).is_empty() == is_independent
}

fn warnings_after_leaving_out(formula: Str) -> (List<Text>, redundancy.Reduction) {
  terms = model.expand(parser.parse(formula)).terms
  sheet = dataset.read(samples.full_table(), design.variable_names(terms), Choices {})
  reduction = redundancy.reduce(design.blocks(terms, sheet), sheet)
  (messages(terms, reduction.blocks, sheet), reduction)
}

test "an overlap that was removed gets no warning, and one that a baseline keeps does" {
  expect warnings_after_leaving_out(each("0 + a + b + c", "a:b", "a:d + b:d")).0.is_empty()
  expect warnings_after_leaving_out("a:b + a:c").0
    == ["the columns of a:b and a:c overlap, so a fit has no unique answer"]
}

test "there's no warning of an overlap unless a redundant column remains" (choice: u16) {
  (warnings, reduction) =
    warnings_after_leaving_out(samples.written_out(samples.masks_of_four(choice)))
  expect warnings.is_empty() or not reduction.redundant_baselines.is_empty()
}
