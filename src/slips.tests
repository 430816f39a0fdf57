import ./parser

fn stray(formulas: [Text]) -> List<Text> { stray_names(formulas.map(text => parser.parse(text))) }

test "a name is stray if it's only within what's removed, at any depth" {
  expect stray([each("a*b - a:c", "a + (b - c)", "a - (a - c)", "a:(-c)^2", "-c - c")]) == ["c"]
}

test "a name that's added anywhere isn't stray, and nor is the response" {
  expect stray([each("a - c + c", "c - c", "a:c - c", "(c - c):a", "c ~ a - c", "a - 1")]) == []
}

test "each formula has its own stray names" {
  expect stray(["b ~ a - c - b", "c + b - a - B - d - d", "c ~ -d"]) == ["B", "a", "c", "d"]
}

test "a name is squared if it's raised alone, or stands alone twice in one run" {
  formula = each("a^2", "a^1", "(a)^3", "a:b:a", "a*b*(a)", "b*(c + a:a)^2", "b - a^2", "a^2 + a*a")
  expect squared_names([parser.parse(formula)]) == ["a"]
}

test "no other meeting of a name with itself counts" {
  formula = each("(a + b)^2", "(a + b):(a + c)", "a*a:b", "a:b*a:c", "(a:b):a", "(a:b)^2", "a + a")
  expect squared_names([parser.parse(formula)]) == []
}

test "only a lone name before a ^ counts as raised, at any depth" {
  expect raises_a_name(parser.parse(each("a^1", "(a)^2", "b - a^2", "b:(c*a^2)", "(b + a^2)^2")))
  expect not raises_a_name(parser.parse(each("a:a", "a*a", "(a + b)^2", "(a:b)^2")))
}

test "stray names come first, and a warning spells a name as a formula does" {
  expect warnings([parser.parse("a^2 - ` hh size`^2")]) == [
    "`hh size` is removed but never added",
    "a combined with itself is just a. To square it, give its square a column",
    "`hh size` combined with itself is just `hh size`. To square it, give its square a column",
  ]
}
