// Writes a short formula for a model. A search proposes one, and expanding it again checks it.
import ./algebra
import ./factoring
import ./model { Model }
import ./parser
import ./syntax { Formula, Step }
import ./term { Term }

// `original` is a formula for `wanted`, and is kept if the search finds nothing as short.
pub fn compact(original: Formula, wanted: Model) -> Text {
  claim stands_for(result, wanted)
  claim factoring.length(result) <= factoring.length(original.text())

  proposed = propose(wanted).text()
  written = original.text()
  is_usable = factoring.length(proposed) <= factoring.length(written) and not is_too_deep(proposed)
  text = if is_usable { proposed } else { written }
  if not stands_for(text, wanted) { panic("the compact formula is a different model") }

  text
}

fn stands_for(text: Str, wanted: Model) -> Bool {
  expanded = model.expand(parser.parse(text)) catch _ { return false }
  expanded == wanted
}

// Factoring can nest more deeply than the original did.
fn is_too_deep(text: Str) -> Bool {
  _ = parser.parse(text) catch e { return e is TooDeep(_) }
  false
}

fn propose(wanted: Model) -> Formula {
  var steps = List<Step>()
  if not wanted.terms.has(Term.intercept()) {
    steps.push(Step { sign: :remove, operand: :intercept })
  }

  // No two groups share a variable, so one's removals can't touch another's terms.
  for group in connected_groups(wanted.terms) { steps.append(shortest_steps(group)) }

  Formula { response: wanted.response, steps }
}

// Splits the terms, apart from the intercept, into groups that share no variable.
fn connected_groups(terms: Set<Term>) -> List<Set<Term>> {
  ordered = model.in_order(terms)
  var unvisited = Map<Text, List<Int>>()  // For each variable, the positions of its terms.
  for at, term in ordered {
    for name in term.variables { unvisited.get_or_insert(name, []).push(at) }
  }

  var groups = List<Set<Term>>()
  for first in ordered {
    var group = Set<Term>(), pending = copy first.variables
    while pending.pop() is some(name) {
      positions = unvisited.swap_remove(name) else continue
      for at in positions {
        if group.add(ordered[at]) { pending.extend(ordered[at].variables) }
      }
    }

    if not group.is_empty() { groups.push(group) }
  }

  groups
}

// It may be shorter to add a more regular set of terms, and then remove what's too much.
fn shortest_steps(terms: Set<Term>) -> List<Step> {
  var candidates: List<List<Step>> = [steps_through(terms, terms)]

  // That seldom pays if more is removed than is left, and such a set could be huge.
  most = 2 * terms.size
  for filled in [with_simpler_terms(terms, most), whole_power(terms, most)] {
    if filled is some(larger) and larger.size > terms.size {
      candidates.push(steps_through(larger, terms))
    }
  }

  best = candidates.find_min_by(steps => steps.sum(step => factoring.length(step.text())))
    else panic("there are candidates")
  candidates.remove(best)
}

fn steps_through(larger: Set<Term>, wanted: Set<Term>) -> List<Step> {
  factoring.summands(larger).map(operand => Step { sign: :add, operand })
    + factoring.summands(larger.difference(wanted)).map(operand => Step { sign: :remove, operand })
}

// Returns the terms and all that they contain, or none if that's more than `most`.
fn with_simpler_terms(terms: Set<Term>, most: Int) -> Set<Term>? {
  var filled = copy terms, pending = terms.keys()
  while pending.pop() is some(term) {
    for name in term.variables {
      simpler = term.without(name)
      if not simpler.is_intercept() and filled.add(simpler) { pending.push(simpler) }
      if filled.size > most { return none }
    }
  }

  filled
}

// Returns the smallest power of the variables that has all the terms, or none if it has more than
// `most`.
fn whole_power(terms: Set<Term>, most: Int) -> Set<Term>? {
  exponent = try terms.map(term => term.degree()).max()
  var filled = Set<Term>()
  for name in Set.of(terms.keys().flat_map(term => term.variables)) {
    single = Set.of([Term.of([name])])
    filled.add_all(algebra.cross(filled.filter(term => term.degree() < exponent), single))
    if filled.size > most { return none }
  }

  filled
}
