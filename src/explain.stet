// Explains a formula's terms, and how it arrived at them.
import ./algebra { Change }
import ./model { Model }
import ./slips
import ./syntax { Formula, name_text, term_text }
import ./term { Term }
import ./wording

pub fn report(formula: Formula, expanded: Model) -> Text {
  var sections: List<Text> = [
    "{expanded.text()}\n",
    terms_section(expanded),
    steps_section(formula),
  ]

  // The note is about `^`, so `aid:aid` doesn't get it.
  if slips.raises_a_name(formula) {
    sections.push(
      "Note: ^ combines different terms, so x^2 is just x. To square x, give its square a column.\n"
    )
  }

  sections.join("\n")
}

fn terms_section(expanded: Model) -> Text {
  subject = if expanded.response is some(name) { name_text(name) } else { "The response" }
  if expanded.terms.is_empty() { return "{subject} is explained by no terms.\n" }

  rows = model.in_order(expanded.terms).map(term => (term_text(term), meaning(term)))
  wording.section("{subject} is explained by {rows.size.with_noun("term", "terms")}:", rows)
}

fn meaning(term: Term) -> Text {
  names = wording.listed(term.variables.map(name => name_text(name)))
  match term.degree() {
    0 => "the intercept, a constant for every row"
    1 => "{names} alone"
    2 => "{names} combined: the effect of one depends on the other"
    else => "{names} combined: the effect of each depends on the others together"
  }
}

fn steps_section(formula: Formula) -> Text {
  labels = ["{model.implied_step.text()} (implied)"] + formula.steps.map(step => step.text())
  var present = Set<Term>(), rows = List<(Text, Text)>()
  for at, change in model.changes_of(formula) {
    rows.push((labels[at], effect(change, present)))
    change.apply(edit present)
  }

  wording.section("From left to right:", rows)
}

// Says what a change does to the terms that are present before it, and what it leaves as it was.
fn effect(change: Change, present: Set<Term>) -> Text {
  there = change.terms.intersection(present)
  absent = change.terms.difference(present)
  (verb, changed, reason, unchanged) = match change.sign {
    :add => ("adds", absent, "already there", there)
    :remove => ("removes", there, "not there", absent)
  }

  aside = if unchanged.is_empty() { "" } else { " ({reason}: {model.terms_text(unchanged)})" }
  "{verb} {model.terms_text(changed)}{aside}"
}
