import ./choices { Choices }
import ./parser
import ./samples

// Returns the headings, and then each row.
fn matrix(formula: Str, text: Str) -> List<List<Text>> {
  terms = model.expand(parser.parse(formula)).terms
  sheet = dataset.read(text, variable_names(terms), Choices {})
  all = blocks(terms, sheet)
  [heading_row(all, sheet)] + List.filled_by(sheet.row_count, row => number_row(all, sheet, row))
}

const survey = "x,r,s\n2,e,f\n0.5,n,m\n-3,w,m\n"

fn headings(formula: Str) -> Text { matrix(formula, survey)[0].join(" ") }

test "the intercept covers the baseline of a category alone" {
  expect headings("r") == "(Intercept) r[n] r[w]"
  expect headings("0 + r") == "r[e] r[n] r[w]"
  expect headings("0 + r + s") == "r[e] r[n] r[w] s[f] s[m]"
}

test "in a combined term, the same term without the category covers its baseline" {
  expect headings("x + x:r") == "(Intercept) x r[n]:x r[w]:x"
  expect headings("r + x:r") == "(Intercept) r[n] r[w] r[e]:x r[n]:x r[w]:x"
  expect headings("r*s") == "(Intercept) r[n] r[w] s[m] r[n]:s[m] r[w]:s[m]"
  expect headings("r + r:s") == "(Intercept) r[n] r[w] r[e]:s[m] r[n]:s[m] r[w]:s[m]"
  expect headings("x + x:r:s").count("r[e]:s[f]:x") == 1
}

test "a cell is the product of its indicators and values" {
  expect matrix("s + x:s", survey)[1..].map(row => row.join(" "))
    == ["1 0 2 0", "1 1 0 0.5", "1 1 0 -3"]
}

test "a level can't imitate another heading" {
  expect matrix("0 + a + a:b", "a,b\nx]:b[q,p\nx,q\n")[0]
    == ["a[x]", "a[x]]:b[q]", "a[x]:b[q]", "a[x]]:b[q]:b[q]"]
}

test "headings and cells match a plain model" (choice: u16) {
  masks = samples.masks_of_four(choice)
  rows = matrix(samples.written_out(masks), samples.full_table())
  var expected = Map<Text, List<Text>>()
  for mask in masks {
    for parts in samples.plain_columns(mask, simpler => masks.has(simpler)) {
      heading = if mask == 0 { "(Intercept)" } else { parts.join(":") }
      expected[heading] = samples.plain_values(parts).map(value => "{value}")
    }
  }

  expect rows[0].size == expected.size
  for at, heading in rows[0] {
    expect expected.get(heading) == rows[1..].map(row => row[at])
  }
}

test "the values are the numbers that are printed" (choice: u16) {
  terms = model.expand(parser.parse(samples.written_out(samples.masks_of_four(choice)))).terms
  sheet = dataset.read(samples.full_table(), variable_names(terms), Choices {})
  all = blocks(terms, sheet)
  for row in 0..sheet.row_count {
    expect value_row(all, sheet, row).map(value => value.text()) == number_row(all, sheet, row)
  }
}

// This is the harm that the rule about baselines is there to prevent.
test "omitting baselines never loses a pattern that all the indicators could fit" (choice: u16) {
  masks = samples.masks_of_four(choice)
  rows = matrix(samples.written_out(masks), samples.full_table())
  ours = List.filled_by(
    rows[0].size,
    at => rows[1..].map(row => row[at].to_int() else panic("it's whole")),
  )
  full = masks
    .flat_map(mask => samples.plain_columns(mask, _ => false))
    .map(parts => samples.plain_values(parts))
  expect samples.rank(ours) == samples.rank(ours + full)
}
