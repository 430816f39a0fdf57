// Which terms a written formula means. This is only for claims, and shares no code with expansion.
import ./syntax { Expression, Formula, Step }
import ./term { Term }

// The intercept is there at the start.
pub spec fn formula_has(formula: Formula, term: Term) -> Bool {
  steps_leave(formula.steps, term, term.variables.size == 0)
}

pub spec fn are_same(first: Formula, second: Formula) -> Bool {
  first.response == second.response
    and every term: Term { formula_has(first, term) == formula_has(second, term) }
}

// The last step that mentions a term decides whether it's there.
pub spec fn steps_leave(steps: [Step], term: Term, was_present: Bool) -> Bool {
  last = steps.last() else return was_present
  if mentions(last.operand, term) { return last.sign == :add }
  steps_leave(steps[..steps.size - 1], term, was_present)
}

pub spec fn mentions(expression: Expression, term: Term) -> Bool {
  match expression {
    :intercept => term.variables.size == 0
    :variable(name) => term.variables == [name]
    :sum(steps) => steps_leave(steps, term, false)  // Parentheses start with nothing.
    :cross(operands) => cross_has(operands, term)
    :combine(operands) => combination_has(operands, term)
    :power(base, exponent) => power_has(base, exponent, term)
  }
}

// `a:b:c` joins a term of each operand.
pub spec fn combination_has(operands: [Expression], term: Term) -> Bool {
  last = operands.last() else return false
  if operands.size == 1 { return mentions(last, term) }
  any a: Term {
    combination_has(operands[..operands.size - 1], a)
      and any b: Term { mentions(last, b) and term.joins(a, b) }
  }
}

// `a*b` is `a + b + a:b`.
pub spec fn cross_has(operands: [Expression], term: Term) -> Bool {
  last = operands.last() else return false
  earlier = operands[..operands.size - 1]
  cross_has(earlier, term) or mentions(last, term) or any a: Term {
    cross_has(earlier, a) and any b: Term { mentions(last, b) and term.joins(a, b) }
  }
}

// `a^3` is `a^2 + a^2:a`.
pub spec fn power_has(base: Expression, exponent: Int, term: Term) -> Bool {
  if exponent <= 1 { return mentions(base, term) }
  power_has(base, exponent - 1, term) or any a: Term {
    power_has(base, exponent - 1, a) and any b: Term { mentions(base, b) and term.joins(a, b) }
  }
}

// Nothing that was asked for is lost, unless a later step removes it.
pub proof fn an_added_term_stays(steps: [Step], at: Int, term: Term, was_present: Bool) {
  require 0 <= at < steps.size, steps[at].sign == :add, mentions(steps[at].operand, term)
  require every later in at + 1..steps.size {
    steps[later].sign == :add or not mentions(steps[later].operand, term)
  }

  claim steps_leave(steps, term, was_present)

  if at < steps.size - 1 {
    an_added_term_stays(steps[..steps.size - 1], at, term, was_present)
  }
}

// Nothing that was removed comes back, unless a later step adds it.
pub proof fn a_removed_term_stays_out(steps: [Step], at: Int, term: Term, was_present: Bool) {
  require 0 <= at < steps.size, steps[at].sign == :remove, mentions(steps[at].operand, term)
  require every later in at + 1..steps.size {
    steps[later].sign == :remove or not mentions(steps[later].operand, term)
  }

  claim not steps_leave(steps, term, was_present)

  if at < steps.size - 1 {
    a_removed_term_stays_out(steps[..steps.size - 1], at, term, was_present)
  }
}
