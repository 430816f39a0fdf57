import ./parser
import ./test_helpers/sample_formulas

fn expanded(text: Str) -> Text { expand(parser.parse(text)).text() }

test "the spec's example" {
  expect expanded("income ~ (aid + region)^2 - region") == "income ~ 1 + aid + aid:region"
}

test "a combined term appears once, whatever the order of its variables" {
  expect expanded("b:a + a:b + a:b:a") == "~ 1 + a:b"
  expect expanded("a*b - b:a") == "~ 1 + a + b"
}

test "additions and removals take effect from left to right" {
  expect expanded("a - a + a") == "~ 1 + a"
  expect expanded("a + a - a") == "~ 1"
  expect expanded("-a + a*b") == "~ 1 + a + b + a:b"
  expect expanded("0 + a + 1") == "~ 1 + a"
  expect expanded("1 + a - 1") == "~ 0 + a"
  expect expanded("0") == "~ 0"
}

test "a removal in parentheses stays inside them" {
  expect expanded("a + (b - a)") == "~ 1 + a + b"
  expect expanded("a + b - (a - b)") == "~ 1 + b"
}

test "the response can't be left among the terms" {
  expect expanded("y ~ a + a:y") fails ResponseAmongTerms { name: "y" }
  expect expanded("y ~ a + y - y") == "y ~ 1 + a"
}

test "expansion matches a model that uses bit masks" (seed: u64) {
  sample = if each(false, true) {
    sample_formulas.chained(seed)
  } else {
    sample_formulas.formula(seed)
  }

  model = expand(parser.parse(sample.text))
  expect Set.of(model.terms.map(term => term.variables))
    == Set.of(sample.masks.map(mask => sample_formulas.names_in(mask)))

  // Both ways of writing it out read back as the same model.
  expect expand(parser.parse(model.text())) == model
  expect expand(parser.parse(parser.parse(sample.text).text())) == model
}

test "each term is printed once, from the simplest and then by name" (seed: u64) {
  sample = sample_formulas.chained(seed)
  var written =
    sample.masks.filter(mask => mask != 0).map(mask => sample_formulas.names_in(mask).join(":"))
  written.sort_by(text => (text.size, text[..]))
  written.insert(0, if sample.masks.has(0) { "1" } else { "0" })
  expect expanded(sample.text) == "y ~ {written.join(" + ")}"
}

test "left to right holds inside parentheses" {
  expect expanded("0 + (a - a + a)") == "~ 0 + a"
  expect expanded("0 + (-a + a*b - b):c") == "~ 0 + a:c + a:b:c"
  expect expanded("a + b - (a + b - a)") == "~ 1 + a"
}
