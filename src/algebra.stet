// What each operator of a formula does to sets of terms.
import ./term { Term }

pub type Sign = add | remove

// The terms that one `+` adds, or that one `-` removes.
pub data Change { sign: Sign, terms: Set<Term> }

pub fn Change.apply(self, edit terms: Set<Term>) {
  match @sign {
    :add => terms.add_all(@terms)
    :remove => terms.remove_all(@terms)
  }
}

// The last change that mentions a term decides whether it's there.
pub spec fn ends_up_present(term: Term, changes: [Change]) -> Bool {
  last = changes.last() else return false
  if last.terms.has(term) { return last.sign == :add }
  ends_up_present(term, changes[..changes.size - 1])
}

// `a + b - c`
pub fn apply_in_order(changes: [Change]) -> Set<Term> {
  claim every term: Term { result.has(term) == ends_up_present(term, changes) }

  var terms = Set<Term>()
  for change in changes { change.apply(edit terms) }

  terms
}

// `left:right`
pub fn combine(left: Set<Term>, right: Set<Term>) -> Set<Term> {
  claim every a in left {
    every b in right { result.has(a.combined(b)) }
  }

  claim every term in result {
    any a in left {
      any b in right { term == a.combined(b) }
    }
  }

  var terms = Set<Term>()
  for a in left { terms.extend(right.map(b => a.combined(b))) }

  terms
}

// `left*right`
pub fn cross(left: Set<Term>, right: Set<Term>) -> Set<Term> {
  claim every term: Term {
    result.has(term) == (left.has(term) or right.has(term) or combine(left, right).has(term))
  }

  combine(left, right).union(left).union(right)
}

pub type Exponent = Int where it >= 1

// `base^exponent`: every combination of up to that many of the base's terms.
pub fn power(base: Set<Term>, exponent: Exponent) -> Set<Term> {
  var terms = copy base, newest = copy base
  for _ in 1..exponent {
    // Only the last round's new terms can lead to more, so a huge exponent ends early.
    newest = combine(newest, base).difference(terms)
    if newest.is_empty() { break }
    terms.add_all(newest)
  }

  terms
}
