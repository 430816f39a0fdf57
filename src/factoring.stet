// Writes a set of terms as a short sum, by a greedy search for stars, powers and common factors.
// The parts of the sum may overlap, since a term that's added twice still appears once.
import ./algebra
import ./model
import ./syntax { Expression, Step }
import ./term { Term }

// One part of a sum, and the terms that it stands for.
type Summand { expression: Expression, terms: Set<Term> }

// How long a text is, for choosing between formulas. Spaces are free.
pub fn length(text: Str) -> Int { text.char_count() - text.count(" ") }

// Returns expressions that add up to exactly `terms`, none of which may be the intercept.
pub fn summands(terms: Set<Term>) -> List<Expression> {
  var expressions = List<Expression>(), unwritten = model.in_order(terms)
  while unwritten.any(term => term.degree() > 1) {
    summand = best_summand(terms, unwritten)
    unwritten.retain(term => not summand.terms.has(term))
    expressions.push(summand.expression)
  }

  unwritten.map(term => written_out(term)) + expressions
}

// Returns a summand that stays within `allowed`, and has at least one of the unwritten terms.
fn best_summand(allowed: Set<Term>, unwritten: [Term]) -> Summand {
  var candidates: List<Summand> = [factored_summand(allowed, unwritten)]
  for same_degree in unwritten.chunks_by(term => term.degree()) {
    if power_summand(allowed, same_degree[0]) is some(summand) { candidates.push(summand) }
  }

  if candidates.size == 1 { return candidates.remove(0) }

  best =
    candidates.find_max_by(summand => saving(summand, unwritten)) else panic("there are candidates")
  candidates.remove(best)
}

// How much shorter a summand is than its unwritten terms would be, each with its plus sign.
fn saving(summand: Summand, unwritten: [Term]) -> Int {
  plain = unwritten.sum(term => {
    if summand.terms.has(term) { length(syntax.term_text(term)) + 1 } else { 0 }
  })

  plain - length(summand.expression.text()) - 1
}

// Takes the commonest variable out of the terms that have it, to give `left:right` or `left*right`.
// Each side has fewer variables than the whole, so the recursion ends.
fn factored_summand(allowed: Set<Term>, unwritten: [Term]) -> Summand {
  pivot = commonest_variable(unwritten)
  group = unwritten.filter(term => term.variables.has(pivot))
  var common = copy group[0]
  for term in group[1..] { common = common.shared_with(term) }
  if group.size == 1 {
    return Summand { expression: written_out(common), terms: Set.of(group) }
  }

  right = Set.of(group.filter_map(term => term.divided_by(common)))
    .filter(term => not term.is_intercept())
  is_star = allowed.has(common) and allowed.has_all(right)
  var left = partners(right, allowed, Set.of(unwritten))
  if is_star { left.retain_all(allowed) }

  operands: List<Expression> = [sum_of(left), sum_of(right)]
  if is_star {
    return Summand { expression: :cross(operands), terms: algebra.cross(left, right) }
  }

  Summand { expression: :combine(operands), terms: algebra.combine(left, right) }
}

// Counts only combined terms, since there's nothing to take out of the others.
fn commonest_variable(terms: [Term]) -> Text {
  var counts = Map<Text, Int>()
  for term in terms {
    if term.degree() == 1 { continue }
    for name in term.variables { counts.increment(name) }
  }

  commonest = counts.entry_list().min_by(entry => (-entry.value, entry.key[..]))
    else panic("there is a combined term")
  commonest.key
}

// Returns the terms of other variables whose combinations with `right` are all allowed, and include
// an unwritten one.
fn partners(right: Set<Term>, allowed: Set<Term>, unwritten: Set<Term>) -> Set<Term> {
  taken = Set.of(right.keys().flat_map(term => term.variables))
  Set.of(allowed.filter_map(term => term.divided_by(right.key_at(0)))).filter(partner => {
    not partner.is_intercept()
      and not partner.variables.any(name => taken.has(name))
      and right.all(term => allowed.has(partner.combined(term)))
      and right.any(term => unwritten.has(partner.combined(term)))
  })
}

// Grows `(a + b + …)^n` from the n variables of `seed`, by each other variable that fits.
fn power_summand(allowed: Set<Term>, seed: Term) -> Summand? {
  exponent = seed.degree()
  if exponent < 2 { return none }

  var terms = Set<Term>()
  for name in seed.variables {
    if not grow_power(edit terms, Term.of([name]), exponent, allowed) { return none }
  }

  for single in model.in_order(allowed.filter(term => term.degree() == 1)) {
    if not terms.has(single) { _ = grow_power(edit terms, single, exponent, allowed) }
  }

  base = terms.filter(term => term.degree() == 1)
  if base.size == exponent { return none }  // Stars say that more briefly.

  Summand { expression: :power(sum_of(base), exponent), terms }
}

// Adds a variable to the terms of a power, unless that would bring in a term that isn't allowed.
fn grow_power(edit terms: Set<Term>, single: Term, exponent: Int, allowed: Set<Term>) -> Bool {
  if not allowed.has(single) { return false }

  var added: List<Term> = [single]
  for term in terms {
    if term.degree() == exponent { continue }
    combined = term.combined(single)
    if not allowed.has(combined) { return false }
    added.push(combined)
  }

  terms.extend(added)
  true
}

fn sum_of(terms: Set<Term>) -> Expression {
  var parts = summands(terms)
  if parts.size == 1 { return parts.remove(0) }
  :sum(parts.map(operand => Step { sign: :add, operand }))
}

fn written_out(term: Term) -> Expression {
  if term.variables is [name] { return :variable(name) }
  :combine(term.variables.map(name => Expression.variable(name)))
}
