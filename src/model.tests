import ./parser
import ./samples

fn expanded(text: Str) -> Text { expand(parser.parse(text)).text() }

test "the spec's example" {
  expect expanded("income ~ (aid + region)^2 - region") == "income ~ 1 + aid + aid:region"
}

test "a combined term appears once, whatever the order of its variables" {
  expect expanded("b:a + a:b + a:b:a") == "~ 1 + a:b"
  expect expanded("a*b - b:a") == "~ 1 + a + b"
}

test "additions and removals take effect from left to right" {
  expect expanded("a - a + a") == "~ 1 + a"
  expect expanded("a + a - a") == "~ 1"
  expect expanded("-a + a*b") == "~ 1 + a + b + a:b"
  expect expanded("0 + a + 1") == "~ 1 + a"
  expect expanded("1 + a - 1") == "~ 0 + a"
  expect expanded("0") == "~ 0"
}

test "a removal in parentheses stays inside them" {
  expect expanded("a + (b - a)") == "~ 1 + a + b"
  expect expanded("a + b - (a - b)") == "~ 1 + b"
}

test "the response can't be left among the terms" {
  expect expanded("y ~ a + a:y") fails ResponseAmongTerms { name: "y" }
  expect expanded("y ~ a + y - y") == "y ~ 1 + a"
}

test "expansion matches a model that uses bit masks" (seed: u64) {
  sample = samples.formula(seed)
  model = expand(parser.parse(sample.text))
  expect Set.of(model.terms.map(term => term.variables))
    == Set.of(sample.masks.map(mask => samples.names_in(mask)))

  // Both ways of writing it out read back as the same model.
  expect expand(parser.parse(model.text())) == model
  expect expand(parser.parse(parser.parse(sample.text).text())) == model
}
