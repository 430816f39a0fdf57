// A model is what a formula means: a response and a set of terms.
import ./algebra { Change }
import ./syntax { Expression, Formula, Step }
import ./term { Term }

pub data Model { response: Text?, terms: Set<Term> }

pub type ResponseAmongTerms { pub name: Text }

pub fn expand(formula: Formula) -> Model {
  claim if succeeds {
    result.response == formula.response and every term: Term {
      result.terms.has(term) == algebra.ends_up_present(term, changes_of(formula))
    }
  }

  // The response never explains itself.
  claim if succeeds and result.response is some(name) {
    every term in result.terms { not term.variables.has(name) }
  }

  // And nothing else is refused.
  claim if fails {
    formula.response is some(name) and any term: Term {
      algebra.ends_up_present(term, changes_of(formula)) and term.variables.has(name)
    }
  }

  terms = algebra.apply_in_order(changes_of(formula))
  if formula.response is some(name) and terms.any(term => term.variables.has(name)) {
    fail ResponseAmongTerms { name }
  }

  Model { response: formula.response, terms }
}

// Every formula begins with this step, without saying so.
pub const implied_step = Step { sign: :add, operand: :intercept }

// Returns the change that the implied step makes, and then one for each written step.
pub fn changes_of(formula: Formula) -> List<Change> {
  var changes: List<Change> = [change_of(implied_step)]
  for step in formula.steps { changes.push(change_of(step)) }
  changes
}

fn change_of(step: Step) -> Change { Change { sign: step.sign, terms: terms_of(step.operand) } }

pub fn terms_of(expression: Expression) -> Set<Term> {
  match expression {
    :intercept => Set.of([Term.intercept()])
    :variable(name) => Set.of([Term.of([name])])
    :sum(steps) => algebra.apply_in_order(steps.map(step => change_of(step)))
    :cross(operands) => fold(operands, (left, right) => algebra.cross(left, right))
    :combine(operands) => fold(operands, (left, right) => algebra.combine(left, right))
    :power(base, exponent) => algebra.power(terms_of(base), exponent)
  }
}

fn fold(operands: [Expression], operator: fn(Set<Term>, Set<Term>) -> Set<Term>) -> Set<Term> {
  var terms = terms_of(operands[0])
  for operand in operands[1..] { terms = operator(terms, terms_of(operand)) }
  terms
}

// Lists simpler terms first, and then by name, so that equal models always look alike.
pub fn in_order(terms: Set<Term>) -> List<Term> {
  claim every term: Term { result.has(term) == terms.has(term) }
  claim every i in 0..result.size {
    every j in i + 1..result.size { result[i] != result[j] }
  }

  terms.keys().sorted_by(term => (term.degree(), term.variables[..]))
}

// Returns the formula that has each term written out.
pub fn Model.text(self) -> Text {
  var parts = in_order(@terms).map(term => syntax.term_text(term))
  if not @terms.has(Term.intercept()) { parts.insert(0, "0") }
  "{syntax.left_side_text(@response)} {parts.join(" + ")}"
}

pub fn terms_text(terms: Set<Term>) -> Text {
  if terms.is_empty() { return "nothing" }
  in_order(terms).map(term => syntax.term_text(term)).join(", ")
}
