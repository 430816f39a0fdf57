fn number(text: Str) -> Number { Number.parse(text) else panic("that's a number") }

fn product(a: Str, b: Str) -> Text { number(a).times(number(b)).text() }

test "numbers are written plainly" {
  expect ["12", "+012.50", "-.5", "3.", "1.2E-3", "1e+3", "-0.0"].map(text => number(text).text())
    == ["12", "12.5", "-0.5", "3", "0.0012", "1000", "0"]
}

test "very large and very small numbers get an exponent" {
  expect number("1e20").text() == "100000000000000000000"
  expect number("-120e20").text() == "-1.2e22"
  expect number("1e-21").text() == "0.000000000000000000001"
  expect number("1e-22").text() == "1e-22"
  expect product("1e9223372036854775807", "10") == "1e9223372036854775808"
}

test "other text isn't a number" {
  text =
    each("", ".", "-", "e5", "1e", "1.2.3", ".-5", "--1", "1e1.5", "1,200", "1_0", "inf", "0x1")
  expect Number.parse(text) is none
}

test "products are exact" {
  expect product("0.1", "3") == "0.3"
  expect product("-2.5", "-4") == "10"
  expect product("9007199254740993", "10000000001") == "90071992556417129254740993"
}

test "products agree with whole numbers and with floats" (a: i16, b: i16, up: u8, down: u8) {
  whole = Int(a) * b
  expect product("{a}", "{b}") == "{whole}"
  expect product("{a}e{up}", "{b}e-{down}").to_float() == "{whole}e{Int(up) - down}".to_float()
}

test "numbers compare as whole numbers do" (a: i16, b: i16, up: u8, down: u8, offset: i8) {
  (a_zeros, b_zeros) = (Int(up) % 12, Int(down) % 12)
  expect number("{a}e{a_zeros + offset}").compare(number("{b}e{b_zeros + offset}"))
    == (Int(a) * 10.pow(a_zeros) - Int(b) * 10.pow(b_zeros)).sign()
}

test "a huge exponent is compared without writing out its zeros" {
  huge = "e{each("999999999999", "99999999999999999999")}"
  expect number("1{huge}").compare(number("999")) == 1
  expect number("-1{huge}").compare(number("-999")) == -1
  expect number("-999").compare(number("0{huge}")) == -1
  expect number("0").compare(number("0{huge}")) == 0
}

fn whole_texts(texts: [Text]) -> Text {
  made_whole(texts.map(text => number(text))).map(whole => whole.decimal()).join(" ")
}

test "numbers are made whole in proportion" {
  expect whole_texts(["1", "-2.5", "0.125", "3e2"]) == "1000 -2500 125 300000"
  expect whole_texts(["7", "1e1"]) == "7 10"
  expect whole_texts(["0.5", "0e{each("", "-")}99999999999999999999"]) == "5 0"
}

test "only nonzero digits count toward a number's places" {
  zeros = "0".repeat(500)
  huge = "99999999999999999999"
  within = each("9e399", "-1e-400", "1000e-403", "0.01e401", "{zeros}1.{zeros}", "0e{huge}")
  beyond = each("1e400", "-10e399", "1.5e-400", "1{zeros}", "1.{zeros}1", "1e{huge}", "1e-{huge}")
  expect number(within).is_within(400) and not number(beyond).is_within(400)
  expect not number("1e{each(Int.min_value(), Int.max_value())}").is_within(400)
}

type Shift = Int where -9 <= it <= 9

test "a number's places are those of its digits, written out" (digits: i16, shift: Shift) {
  written = number("{Int(digits).abs()}e{shift}").text()
  (whole, fraction) = written.cut('.')
  places = each(1..12)
  expect number("{digits}e{shift}").is_within(places)
    == (whole.size <= places and (fraction else "").size <= places)
}
