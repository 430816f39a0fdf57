// Checks that these levels end up in this order, from either end.
fn expect_order(words: Str) {
  levels: List<Text> = words.words().map(word => "{word}")
  expect sorted(levels) == levels
  expect sorted(levels.reversed()) == levels
}

test "numbers that a float can't tell apart are in numeric order" {
  expect_order("-10000000000000001 -9999999999999999 9999999999999999 10000000000000001")
  expect_order("0 2e-9999 1e-999 0.99999999999999999999 1 2e400 1e999")
}

test "equal numbers are in the order of their spelling" {
  expect_order("+0 -0 0 0e9 02 2 2.0 20e-1 10")
}

test "words come after every number, even those that look like a float" {
  expect_order("1e999 -inf 1,200 Infinity NaN abc inf")
}

test "codes of any length are in the order of their values" (codes: List<i128>) {
  expect sorted(codes.map(code => "{code}")) == codes.sorted().map(code => "{code}")
}
