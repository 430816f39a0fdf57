import unicode
import ./test_helpers/sample_formulas

fn compacted(text: Str) -> Text {
  formula = parser.parse(text)
  compact(formula, model.expand(formula))
}

test "the intercept is mentioned only if it has to be" {
  expect compacted("y ~ 1 + b + a") == "y ~ a + b"
  expect compacted("y ~ a + b + a:b - 1") == "y ~ 0 + a*b"
  expect compacted("y ~ a - a") == "y ~ 1"
  expect compacted("y ~ a - a - 1") == "y ~ 0"
}

test "a removal is used where it's shorter" {
  expect compacted("y ~ x + a*b*c*d - a:b:c:d - a:b:c - a:b:d - a:c:d - b:c:d")
    == "y ~ (a + b + c + d)^2 + x"
  expect compacted("y ~ b + c + a:b + a:c + b:c + a:b:c + x") == "y ~ a*b*c - a + x"
  expect compacted("y ~ age*(sex + job + aid) + sex*(job + aid) + job:aid + town*(age + sex + job)")
    == "y ~ (age + aid + job + sex + town)^2 - aid:town"
}

test "the original stays if the search does worse" {
  expect compacted("y~(a+b+c)^2*(d+e+f)^2") == "y ~ (a + b + c)^2*(d + e + f)^2"
}

test "text that is too deep to read back is noticed" {
  expect is_too_deep("(".repeat(501) + "a" + ")".repeat(501))
  expect not is_too_deep("(a)")
}

fn expect_faithful(sample: sample_formulas.Sample) {
  text = compacted(sample.text)
  expect Set.of(model.expand(parser.parse(text)).terms.map(term => term.variables))
    == Set.of(sample.masks.map(mask => sample_formulas.names_in(mask)))
  expect text.replace(" ", "").size <= sample.text.replace(" ", "").size

  // The search's own answer is right too, even where the original hides it.
  wanted = model.expand(parser.parse(sample.text))
  expect stands_for(propose(wanted).text(), wanted)
}

test "any formula stays the same model, and gets no longer" (seed: u64) {
  expect_faithful(sample_formulas.formula(seed))
  expect_faithful(sample_formulas.chained(seed))
}

test "every model of three variables stays the same, and gets no longer" {
  for choice in 0..256 {
    masks = [0, 1, 2, 3, 4, 5, 6, 7].filter(mask => ((choice >> mask) & 1) == 1)
    expect_faithful(sample_formulas.Sample {
      text: sample_formulas.written_out(masks),
      masks: Set.of(masks),
    })
  }
}

test "the search ignores the order that terms were written in" (picks: List<u8>) {
  masks = picks.map(pick => Int(pick) % 32)
  forward = model.expand(parser.parse(sample_formulas.written_out(masks)))
  backward = model.expand(parser.parse(sample_formulas.written_out(masks.reversed())))
  expect propose(forward) == propose(backward)
}

test "a name that changes when it's composed is written back, and no longer than its composed form" {
  for code in 0..0x30000 {
    c = Char.of(u32(code)) else continue
    if unicode.nfc("{c}") == "{c}" { continue }
    for text in ["~{c}", "~a{c}", "~`a{c}`"] {
      _ = parser.parse(text) catch _ { continue }
      expect compacted(text).replace(" ", "").char_count() <= unicode.nfc(text).char_count()
    }
  }
}
