test "a term ignores the order of its variables, and repeats" {
  expect Term.of(["region", "aid", "region"]) == Term.of(["aid", "region"])
  expect Term.of(["b"]).combined(Term.of(["c", "a", "b"])).variables == ["a", "b", "c"]
}

test "taking out the last variable leaves the intercept" {
  expect Term.of(["a", "b"]).without("a") == Term.of(["b"])
  expect Term.of(["a"]).without("a") == Term.intercept()
}

test "a common factor can be found and taken out" {
  abc = Term.of(["a", "b", "c"])
  expect abc.shared_with(Term.of(["c", "d", "a"])) == Term.of(["a", "c"])
  expect abc.divided_by(Term.of(["a", "c"])) == Term.of(["b"])
  expect abc.divided_by(Term.of(["a", "d"])) is none
}
