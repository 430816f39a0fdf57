import ./choices { Choices }
import ./redundancy
import ./test_helpers/built
import ./test_helpers/plain
import ./test_helpers/sample_formulas
import ./test_helpers/sample_tables

fn warnings_for(formula: Str, text: Str, choices: Choices = Choices {}) -> List<Text> {
  found = built.design_of(formula, text, choices)
  messages(found.terms, found.blocks, found.sheet)
}

fn warnings_after_leaving_out(formula: Str) -> (List<Text>, redundancy.Reduction) {
  found = built.design_of(formula, sample_tables.full_table())
  reduction = redundancy.reduce(found.blocks, found.sheet)
  (messages(found.terms, reduction.blocks, found.sheet), reduction)
}

test "columns that overlap get a warning" {
  expect warnings_for("0 + a + b", sample_tables.full_table())
    == ["the columns of a and b overlap, so a fit has no unique answer"]
  expect warnings_for("a:b", sample_tables.full_table())
    == ["the columns of a:b and the intercept overlap, so a fit has no unique answer"]
  expect warnings_for(each("a*b", "0 + a:b", "a + a:b", "a:d"), sample_tables.full_table())
    .is_empty()
}

test "a category with one level gets a warning" {
  expect warnings_for("a", "a\np\np\n")
    == ["a has only one level, so its effect can't be estimated"]
}

test "levels that are codes, bands or words get no warning" {
  expect warnings_for("a", "a\n18-24\n65+\n<5\n$\nzone 2\n").is_empty()
  expect warnings_for("a", "a\n1\n2.5\n18-24\n", Choices { categories: ["a"] }).is_empty()
}

test "on complete data, there's a warning exactly when the columns are dependent" (choice: u16) {
  masks = sample_formulas.masks_of_four(choice)
  columns = masks.flat_map(mask => plain.term_columns(mask, simpler => masks.has(simpler)))
  is_independent = plain.rank(columns.map(parts => plain.column_values(parts))) == columns.size
  expect warnings_for(sample_formulas.written_out(masks), sample_tables.full_table()).is_empty()
    == is_independent
}

test "an overlap that was removed gets no warning, and one that a baseline keeps does" {
  expect warnings_after_leaving_out(each("0 + a + b + c", "a:b", "a:d + b:d")).0.is_empty()
  expect warnings_after_leaving_out("a:b + a:c").0
    == ["the columns of a:b and a:c overlap, so a fit has no unique answer"]
}

test "there's no warning of an overlap unless a redundant column remains" (choice: u16) {
  (warnings, reduction) =
    warnings_after_leaving_out(sample_formulas.written_out(sample_formulas.masks_of_four(choice)))
  expect warnings.is_empty() or not reduction.redundant_baselines.is_empty()
}
