// What each operator of a formula does to sets of terms.
import ./term { Term }

pub type Sign = add | remove

// The terms that one `+` adds, or that one `-` removes.
pub data Change { sign: Sign, terms: Set<Term> }

pub fn Change.apply(self, edit terms: Set<Term>) {
  match @sign {
    :add => terms.add_all(@terms)
    :remove => terms.remove_all(@terms)
  }
}

// The last change that mentions a term decides whether it's there.
pub spec fn ends_up_present(term: Term, changes: [Change]) -> Bool {
  last = changes.last() else return false
  if last.terms.has(term) { return last.sign == :add }
  ends_up_present(term, changes[..changes.size - 1])
}

// `a + b - c`
pub fn apply_in_order(changes: [Change]) -> Set<Term> {
  claim every term: Term { result.has(term) == ends_up_present(term, changes) }

  var terms = Set<Term>()
  for change in changes { change.apply(edit terms) }

  terms
}

pub spec fn is_combination(term: Term, left: Set<Term>, right: Set<Term>) -> Bool {
  any a in left {
    any b in right { term.joins(a, b) }
  }
}

// `left:right`
pub fn combine(left: Set<Term>, right: Set<Term>) -> Set<Term> {
  // The next claim is much slower to prove without this one.
  claim every term in result {
    any a in left {
      any b in right { term == a.combined(b) }
    }
  }

  claim every term: Term { result.has(term) == is_combination(term, left, right) }

  var terms = Set<Term>()
  for a in left { terms.extend(right.map(b => a.combined(b))) }

  terms
}

// `left*right`
pub fn cross(left: Set<Term>, right: Set<Term>) -> Set<Term> {
  claim every term: Term {
    result.has(term) == (left.has(term) or right.has(term) or is_combination(term, left, right))
  }

  combine(left, right).union(left).union(right)
}

pub type Exponent = Int where it >= 1

// Whether `term` is a combination of at least one of the base's terms, and at most `most` of them.
pub spec fn is_in_power(term: Term, base: Set<Term>, most: Int) -> Bool {
  decreases most

  if most <= 1 { return base.has(term) }
  is_in_power(term, base, most - 1) or any a: Term {
    is_in_power(a, base, most - 1) and any b in base { term.joins(a, b) }
  }
}

// `base^exponent`: every combination of up to that many of the base's terms.
pub fn power(base: Set<Term>, exponent: Exponent) -> Set<Term> {
  claim every term: Term { result.has(term) == is_in_power(term, base, exponent) }

  var terms = copy base, newest = copy base
  for round in 1..exponent {
    invariant every term: Term { terms.has(term) == is_in_power(term, base, round) }
    invariant every term in newest { terms.has(term) }
    invariant every a in terms {
      newest.has(a) or every b in base {
        every term: Term {
          if term.joins(a, b) { terms.has(term) }
        }
      }
    }

    // Only the last round's new terms can lead to more, so a huge exponent ends early.
    newest = combine(newest, base).difference(terms)
    prove every term: Term {
      (terms.has(term) or newest.has(term)) == is_in_power(term, base, round + 1)
    }

    if newest.is_empty() {
      proof power_stays(base, round, exponent)
      break
    }

    terms.add_all(newest)
  }

  terms
}

// Once a round adds nothing, no later one does.
proof fn power_stays(base: Set<Term>, round: Int, most: Int) {
  require 1 <= round <= most
  require every term: Term {
    is_in_power(term, base, round + 1) == is_in_power(term, base, round)
  }

  claim every term: Term {
    is_in_power(term, base, most) == is_in_power(term, base, round)
  }

  decreases most

  if most > round { power_stays(base, round, most - 1) }
}
