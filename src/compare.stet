// Says whether two models are the same, and if not, how they differ.
import ./model { Model }
import ./syntax
import ./term { Term }
import ./wording

pub data Comparison {
  has_same_response: Bool,
  only_first: Set<Term>,
  only_second: Set<Term>,
  shared: Set<Term>,
}

pub fn compare(first: Model, second: Model) -> Comparison {
  claim result.is_same()
    == (first.response == second.response
      and every term: Term { first.terms.has(term) == second.terms.has(term) })

  claim every term: Term {
    result.only_first.has(term) == (first.terms.has(term) and not second.terms.has(term))
      and result.only_second.has(term) == (second.terms.has(term) and not first.terms.has(term))
      and result.shared.has(term) == (first.terms.has(term) and second.terms.has(term))
  }

  Comparison {
    has_same_response: first.response == second.response,
    only_first: first.terms.difference(second.terms),
    only_second: second.terms.difference(first.terms),
    shared: first.terms.intersection(second.terms),
  }
}

pub fn Comparison.is_same(self) -> Bool {
  @has_same_response and @only_first.is_empty() and @only_second.is_empty()
}

pub fn Comparison.report(self, first: Model, second: Model) -> Text {
  if @is_same() { return "The models are the same:\n  {first.text()}\n" }

  var rows = List<(Text, Text)>()
  if not @has_same_response { rows.push(("responses", responses_text(first, second))) }

  rows.push(("only in the first", model.terms_text(@only_first)))
  rows.push(("only in the second", model.terms_text(@only_second)))
  rows.push(("in both", model.terms_text(@shared)))
  wording.section("The models are different:", rows)
}

pub fn responses_text(first: Model, second: Model) -> Text {
  "{response_text(first)} in the first, {response_text(second)} in the second"
}

fn response_text(expanded: Model) -> Text {
  if expanded.response is some(name) { syntax.name_text(name) } else { "(none)" }
}
