import ./test_helpers/built
import ./test_helpers/plain
import ./test_helpers/sample_formulas
import ./test_helpers/sample_tables

const survey = "x,r,s\n2,e,f\n0.5,n,m\n-3,w,m\n"

fn headings(formula: Str) -> Text { built.design_of(formula, survey).headings().join(" ") }

fn on_full_table(masks: [Int]) -> built.Design {
  built.design_of(sample_formulas.written_out(masks), sample_tables.full_table())
}

test "the intercept covers the baseline of a category alone" {
  expect headings("r") == "(Intercept) r[n] r[w]"
  expect headings("0 + r") == "r[e] r[n] r[w]"
  expect headings("0 + r + s") == "r[e] r[n] r[w] s[f] s[m]"
}

test "in a combined term, the same term without the category covers its baseline" {
  expect headings("x + x:r") == "(Intercept) x r[n]:x r[w]:x"
  expect headings("r + x:r") == "(Intercept) r[n] r[w] r[e]:x r[n]:x r[w]:x"
  expect headings("r*s") == "(Intercept) r[n] r[w] s[m] r[n]:s[m] r[w]:s[m]"
  expect headings("r + r:s") == "(Intercept) r[n] r[w] r[e]:s[m] r[n]:s[m] r[w]:s[m]"
  expect headings("x + x:r:s").count("r[e]:s[f]:x") == 1
}

test "a cell is the product of its indicators and values" {
  expect built.design_of("s + x:s", survey).rows().map(row => row.join(" "))
    == ["1 0 2 0", "1 1 0 0.5", "1 1 0 -3"]
}

test "a level can't imitate another heading" {
  expect built.design_of("0 + a + a:b", "a,b\nx]:b[q,p\nx,q\n").headings()
    == ["a[x]", "a[x]]:b[q]", "a[x]:b[q]", "a[x]]:b[q]:b[q]"]
}

test "headings and cells match a plain model" (choice: u16) {
  masks = sample_formulas.masks_of_four(choice)
  found = on_full_table(masks)
  var expected = Map<Text, List<Text>>()
  for mask in masks {
    for parts in plain.term_columns(mask, simpler => masks.has(simpler)) {
      heading = if mask == 0 { "(Intercept)" } else { parts.join(":") }
      expected[heading] = plain.column_values(parts).map(value => "{value}")
    }
  }

  rows = found.rows()
  expect found.headings().size == expected.size
  for at, heading in found.headings() { expect expected.get(heading) == rows.map(row => row[at]) }
}

test "the values are the numbers that are printed" (choice: u16) {
  found = on_full_table(sample_formulas.masks_of_four(choice))
  for row, printed in found.rows() {
    expect value_row(found.blocks, found.sheet, row).map(value => value.text()) == printed
  }
}

// This is the harm that the rule about baselines is there to prevent.
test "omitting baselines never loses a pattern that all the indicators could fit" (choice: u16) {
  masks = sample_formulas.masks_of_four(choice)
  ours = on_full_table(masks).columns_in_tenths()
  full = masks
    .flat_map(mask => plain.term_columns(mask, _ => false))
    .map(parts => plain.column_values(parts))
  expect plain.rank(ours) == plain.rank(ours + full)
}
