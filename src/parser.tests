fn tidied(text: Str) -> Text { parse(text).text() }

// Returns the column and the message of a formula's mistake.
fn mistake(text: Str) -> Text {
  _ = parse(text) catch scan.ParseError(e) { return "{e.column}: {e.message}" }
  "none"
}

test "a formula is written back with even spacing, and only the parentheses that it needs" {
  expect tidied("income~( aid+region )^2-region") == "income ~ (aid + region)^2 - region"
  expect tidied("y ~ (a:b)*((c)) - (d - e)") == "y ~ a:b*c - (d - e)"
  expect tidied("(a*b):(c^2)^3 + (-a)") == "~ (a*b):(c^2)^3 + (- a)"
}

test "a power binds tightest, then a colon, then a star" {
  power = Expression.power(:variable("c"), 2)
  operand = Expression.cross([:variable("a"), :combine([:variable("b"), power])])
  expect parse("~ a*b:c^2").steps == [Step { sign: :add, operand }]
}

test "0 is the opposite of 1" {
  expect tidied("y ~ -1 + a") == "y ~ 0 + a"
  expect tidied("y ~ a + 0 - 0") == "y ~ a - 1 + 1"
}

test "names may be in any script, or in backticks" {
  expect tidied("`net income` ~ `aid` + hh.size_2 + आय") == "`net income` ~ aid + hh.size_2 + आय"
  expect parse("regio\u{301}n") == parse("regi\u{f3}n")
  expect tidied("`1` + `a:b`") == "~ `1` + `a:b`"
}

test "any kind of space will do" {
  expect tidied("y\u{a0}~\u{a0}a\u{2009}+\n\tb\u{a0}") == "y ~ a + b"
}

test "a mistake is reported where it is" {
  expect mistake("") == "1: expected a variable or ("
  expect mistake("y ~ a +") == "8: expected a variable or ("
  expect mistake("y ~ a b") == "7: expected +, -, *, : or ^"
  expect mistake("y ~ (a + b") == "5: this ( is never closed"
  expect mistake("y ~ a)") == "6: this ) closes nothing"
  expect mistake(each("y ~ `a", "y ~ `a +\nb")) == "5: this ` is never closed"
  expect mistake(each("y ~ ``", "y ~ ` `")) == "5: a name can't be empty"
  expect mistake("y + z ~ a").starts_with("7: there can only be one ~")
  expect mistake("y ~ log(a)").starts_with("8: expected an operator")
  expect mistake("y ~ a/b").starts_with("6: nesting isn't supported")
  expect mistake("y ~ a^2^2") == "8: a power of a power needs parentheses"
  expect mistake("y ~ 2nd").starts_with("5: a name that starts with a digit")
  expect mistake("y ~ a^{each("0", "-1", "1.5", "b", "")}").starts_with("7: expected a whole")
  expect mistake(each("2", "1:a", "a*0", "a + (b - 1)", "1.0")).ends_with(misplaced_number)
}

test "nesting is limited" {
  expect tidied("(".repeat(max_nesting) + "a" + ")".repeat(max_nesting)) == "~ a"
  expect parse("(".repeat(max_nesting + 1)) fails TooDeep {}
}

const pieces: List<Text> = [
  "a", "b", "é", "1", "0", "2", "+", "-", "*", ":", "^", "(", ")", "~", "`", " ",
]

test "any text is either refused, or written back as text that reads the same" (picks: List<u8>) {
  written = tidied(picks.map(pick => pieces[pick % pieces.size]).join("")) catch _ { return }
  expect tidied(written) == written
}

test "a name that composes to a backtick is refused, since it couldn't be written back" {
  expect mistake("y ~ `a\u{1fef}b`")
    == "5: a name can't have a ` in it, or the accent that looks like one"
}

test "a hidden character in backticks is pointed out" {
  expect mistake("y ~ `aid\u{200f}`") == "9: a name can't have the hidden character U+200F in it"
}

test "a backtick is only called unclosed if it is" {
  for code in 0..0x3000 {
    c = Char.of(u32(code)) else continue
    expect not mistake("`a{c}b`").contains("never closed")
  }
}
