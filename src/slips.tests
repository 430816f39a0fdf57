import ./parser

fn stray(formulas: [Text]) -> List<Text> { stray_names(formulas.map(text => parser.parse(text))) }

test "a name is stray if it's only within what's removed, at any depth" {
  expect stray([each("a*b - a:c", "a + (b - c)", "a - (a - c)", "a:(-c)^2", "-c - c")]) == ["c"]
}

test "a name that's added anywhere isn't stray, and nor is the response" {
  expect stray([each("a - c + c", "c - c", "a:c - c", "(c - c):a", "c ~ a - c", "a - 1")]) == []
}

test "each formula has its own stray names" {
  expect stray(["b ~ a - c - b", "c + b - a - B - d - d", "c ~ -d"]) == ["B", "a", "c", "d"]
}

test "a warning spells a name as a formula does" {
  expect warnings([parser.parse("a - ` hh size`")]) == ["`hh size` is removed but never added"]
}
