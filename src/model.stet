// A model is what a formula means: a response and a set of terms.
import ./algebra { Change }
import ./meaning
import ./syntax { Expression, Formula, Step }
import ./term { Term }

part proofs/model

pub data Model { response: Text?, terms: Set<Term> }

pub type ResponseAmongTerms { pub name: Text }

pub fn expand(formula: Formula) -> Model {
  claim if succeeds {
    result.response == formula.response
      and every term: Term { result.terms.has(term) == meaning.formula_has(formula, term) }
  }

  // The response never explains itself.
  claim if succeeds and result.response is some(name) {
    every term in result.terms { not term.variables.has(name) }
  }

  // And nothing else is refused.
  claim if fails {
    formula.response is some(name) and any term: Term {
      meaning.formula_has(formula, term) and term.variables.has(name)
    }
  }

  terms = algebra.apply_in_order(changes_of(formula))
  if formula.response is some(name) and terms.any(term => term.variables.has(name)) {
    fail ResponseAmongTerms { name }
  }

  Model { response: formula.response, terms }
}

// Every formula begins with this step, without saying so.
pub const implied_step = Step { sign: :add, operand: :intercept }

// Returns the change that the implied step makes, and then one for each written step.
pub fn changes_of(formula: Formula) -> List<Change> {
  claim are_changes_of(result, [implied_step] + formula.steps)
  claim every term: Term {
    algebra.ends_up_present(term, result) == meaning.formula_has(formula, term)
  } by {
    same_ending(result, [implied_step] + formula.steps, term)
    implied_step_comes_first(formula.steps, term)
  }

  var changes: List<Change> = [change_of(implied_step)]
  for step in formula.steps { changes.push(change_of(step)) }
  changes
}

// Whether the changes are those that the steps describe, in the same order.
pub spec fn are_changes_of(changes: [Change], steps: [Step]) -> Bool {
  changes.size == steps.size and every at in 0..steps.size { is_change_of(changes[at], steps[at]) }
}

pub spec fn is_change_of(change: Change, step: Step) -> Bool {
  change.sign == step.sign and every term: Term {
    change.terms.has(term) == meaning.mentions(step.operand, term)
  }
}

fn change_of(step: Step) -> Change {
  claim is_change_of(result, step)

  Change { sign: step.sign, terms: terms_of(step.operand) }
}

pub fn terms_of(expression: Expression) -> Set<Term> {
  claim every term: Term { result.has(term) == meaning.mentions(expression, term) }

  match expression {
    :intercept => Set.of([Term.intercept()])
    :variable(name) => Set.of([Term.of([name])])
    :sum(steps) => terms_of_sum(steps)
    :cross(operands) => terms_of_cross(operands)
    :combine(operands) => terms_of_combination(operands)
    :power(base, exponent) => terms_of_power(base, exponent)
  }
}

fn terms_of_sum(steps: [Step]) -> Set<Term> {
  claim every term: Term { result.has(term) == meaning.steps_leave(steps, term, false) }

  changes = steps.map(step => change_of(step))

  // The changes decide each term as the written steps do.
  prove every term: Term {
    algebra.ends_up_present(term, changes) == meaning.steps_leave(steps, term, false)
  } by {
    same_ending(changes, steps, term)  // This goes by induction on the steps.
  }

  algebra.apply_in_order(changes)
}

fn terms_of_cross(operands: [Expression]) -> Set<Term> {
  claim every term: Term { result.has(term) == meaning.cross_has(operands, term) }

  var terms = terms_of(operands[0])
  for at in 1..operands.size {
    next = terms_of(operands[at])
    spec before = terms
    terms = algebra.cross(terms, next)
    proof cross_grows(operands[..at + 1], before, next, terms)
  }

  terms
}

fn terms_of_combination(operands: [Expression]) -> Set<Term> {
  claim every term: Term { result.has(term) == meaning.combination_has(operands, term) }

  var terms = terms_of(operands[0])
  for at in 1..operands.size {
    invariant every term: Term {
      terms.has(term) == meaning.combination_has(operands[..at], term)
    }

    terms = algebra.combine(terms, terms_of(operands[at]))
  }

  terms
}

fn terms_of_power(base: Expression, exponent: algebra.Exponent) -> Set<Term> {
  claim every term: Term { result.has(term) == meaning.power_has(base, exponent, term) }

  terms = terms_of(base)
  proof same_power(terms, base, exponent)
  algebra.power(terms, exponent)
}

// Lists simpler terms first, and then by name, so that equal models always look alike.
pub fn in_order(terms: Set<Term>) -> List<Term> {
  claim every term: Term { result.has(term) == terms.has(term) }
  claim every i in 0..result.size {
    every j in i + 1..result.size { result[i] != result[j] }
  }

  terms.keys().sorted_by(term => (term.degree(), term.variables[..]))
}

// Returns the formula that has each term written out.
pub fn Model.text(self) -> Text {
  var parts = in_order(@terms).map(term => syntax.term_text(term))
  if not @terms.has(Term.intercept()) { parts.insert(0, "0") }
  "{syntax.left_side_text(@response)} {parts.join(" + ")}"
}

pub fn terms_text(terms: Set<Term>) -> Text {
  if terms.is_empty() { return "nothing" }
  in_order(terms).map(term => syntax.term_text(term)).join(", ")
}
