part of model

proof fn same_ending(changes: [Change], steps: [Step], term: Term) {
  require are_changes_of(changes, steps)
  claim algebra.ends_up_present(term, changes) == meaning.steps_leave(steps, term, false)

  if steps.size > 0 {
    same_ending(changes[..steps.size - 1], steps[..steps.size - 1], term)
  }
}

proof fn implied_step_comes_first(steps: [Step], term: Term) {
  claim meaning.steps_leave([implied_step] + steps, term, false)
    == meaning.steps_leave(steps, term, term.variables.size == 0)

  if steps.size > 0 { implied_step_comes_first(steps[..steps.size - 1], term) }
}

proof fn same_power(terms: Set<Term>, base: Expression, exponent: Int) {
  require every term: Term { terms.has(term) == meaning.mentions(base, term) }
  claim every term: Term {
    algebra.is_in_power(term, terms, exponent) == meaning.power_has(base, exponent, term)
  }

  decreases exponent

  if exponent > 1 { same_power(terms, base, exponent - 1) }
}

proof fn cross_grows(operands: [Expression], left: Set<Term>, right: Set<Term>, both: Set<Term>) {
  require operands.size > 0
  require every term: Term {
    left.has(term) == meaning.cross_has(operands[..operands.size - 1], term)
  }

  require every term: Term {
    right.has(term) == meaning.mentions(operands[operands.size - 1], term)
  }

  require every term: Term {
    both.has(term)
      == (left.has(term) or right.has(term) or algebra.is_combination(term, left, right))
  }

  claim every term: Term { both.has(term) == meaning.cross_has(operands, term) }
}
