import ./parser
import ./test_helpers/sample_formulas

fn factored(text: Str) -> Text {
  sum_of(model.expand(parser.parse("0 + {text}")).terms).text()
}

test "stars and common factors are found" {
  expect factored("b + a + b:a") == "a*b"
  expect factored("a + b + c + a:b + a:c + b:c + a:b:c") == "a*b*c"
  expect factored("a + b + c + d + a:c + a:d + b:c + b:d") == "(a + b)*(c + d)"
  expect factored("a:b:x + a:b:y + a:b:z") == "a:b:(x + y + z)"
  expect factored("a:b + c + a:b:c") == "a:b*c"
}

test "powers are found" {
  expect factored("a*b + a*c + b*c") == "(a + b + c)^2"
  expect factored("a*b*c*d - a:b:c:d") == "(a + b + c + d)^3"
  expect factored("a*b*c + d*(a + b + c)") == "a*(d + b*c) + d*(b + c)"  // A power only ties.
  expect factored("a*b*c + d*e*(a + b + c) - d:e:(a + b + c)") == "(a + b + c + d + e)^2 + a:b:c"
}

test "terms with nothing in common are written out" {
  expect factored("c:b + a") == "a + b:c"
  expect factored("a + a:b") == "a + a:b"
}

// The bits of `choice` say which of the 31 terms of five variables are there.
test "the summands add up to the terms" (choice: u32) {
  var terms = Set<Term>()
  for mask in 1..32 {
    if ((choice >> mask) & 1) == 1 { terms.add(Term.of(sample_formulas.names_in(mask))) }
  }

  expect model.terms_of(sum_of(terms)) == terms
}
