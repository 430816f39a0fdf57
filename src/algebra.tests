// Reads "a ab" as the terms a and a:b.
fn terms(words: Str) -> Set<Term> {
  Set.of(words.words().map(word => Term.of(word.char_list().map(letter => "{letter}"))))
}

test "a colon combines, and a star means both alone and combined" {
  expect combine(terms("a b"), terms("b c")) == terms("ab ac b bc")
  expect cross(terms("a b"), terms("c")) == terms("a b c ac bc")
  expect combine(terms("a"), terms("")) == terms("")
  expect cross(terms("a"), terms("")) == terms("a")
}

test "a power combines up to that many terms" {
  expect power(terms("a b c"), 1) == terms("a b c")
  expect power(terms("a b c"), 2) == terms("a b c ab ac bc")
  expect power(terms("ab cd"), 2) == terms("ab cd abcd")
  expect power(terms("a b"), Int.max_value()) == terms("a b ab")
}

test "changes take effect from left to right" {
  add = Change { sign: :add, terms: terms("a b") }
  remove = Change { sign: :remove, terms: terms("a") }
  expect apply_in_order([add, remove]) == terms("b")
  expect apply_in_order([remove, add]) == terms("a b")
}
