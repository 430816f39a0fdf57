// Explains where a model's columns come from, and warns of those that would trouble a fit.
import ./dataset { Dataset }
import ./design { Block, Factor }
import ./syntax { name_text, term_text }
import ./term { Term }
import ./variable { Variable }
import ./wording

pub fn report(terms: Set<Term>, blocks: [Block], sheet: Dataset) -> Text {
  var sections = List<Text>()
  if not sheet.variables.is_empty() {
    rows = sheet.variables.map((name, variable) => (name_text(name), variable_text(variable)))
    sections.push(wording.section("Variables:", rows))
  }

  var rows = List<(Text, Text)>()
  for block in blocks {
    headings = if block.columns.is_empty() {
      "no columns"
    } else {
      block.headings(sheet).join(", ")
    }

    rows.push((term_text(block.term), headings))
    for name in block.term.variables {
      if sheet.variable(name) is :category(_) {
        rows.push(("", baseline_text(name, block.term, terms, sheet)))
      }
    }
  }

  width = design.column_count(blocks).with_noun("column", "columns")
  sections.push(wording.section("{width} of {sheet.row_count.with_noun("row", "rows")}:", rows))
  sections.join("\n")
}

fn variable_text(variable: Variable) -> Text {
  :category(category) = variable else return "numeric"
  levels = ["{category.levels[0]} (baseline)"] + category.levels[1..].map(level => level)
  "a category: {levels.join(", ")}"
}

fn has_baseline(name: Text, term: Term, terms: Set<Term>, sheet: Dataset) -> Bool {
  design.factors_of(name, sheet.variable(name), term, terms).has(design.baseline)
}

fn baseline_text(name: Text, term: Term, terms: Set<Term>, sheet: Dataset) -> Text {
  simpler = label(term.without(name))
  if has_baseline(name, term, terms, sheet) {
    "keeps the baseline of {name_text(name)}, since {simpler} is absent"
  } else {
    "omits the baseline of {name_text(name)}, since {simpler} is present"
  }
}

fn label(term: Term) -> Text {
  if term.is_intercept() { "the intercept" } else { term_text(term) }
}

// `blocks` has the columns that a fit gets, which may be only some of the model's.
pub fn warnings(terms: Set<Term>, blocks: [Block], sheet: Dataset) -> List<Text> {
  var messages = List<Text>()
  for name, variable in sheet.variables {
    if variable is :category(category) and category.levels.size == 1 {
      messages.push("{name_text(name)} has only one level, so its effect can't be estimated")
    }
  }

  if overlap(terms, blocks, sheet) is some((first, second)) {
    messages.push(
      "the columns of {label(first)} and {label(second)} overlap, so a fit has no unique answer"
    )
  }

  messages
}

// Finds two terms whose columns are linearly dependent, whatever the data. The indicators of a
// category that keeps its baseline add up to 1, so a term's columns also span each simpler term
// that lacks only such categories. The simplest of those is its core.
fn overlap(terms: Set<Term>, blocks: [Block], sheet: Dataset) -> (Term, Term)? {
  spans = blocks.filter_map(block => {
    if block.columns.is_empty() { return none }
    core = block.term.variables.filter(name => not has_baseline(name, block.term, terms, sheet))
    Span { core: Term.of(core), whole: block.term, columns: block.columns }
  })

  for wide in spans {
    if wide.core == wide.whole { continue }  // Two terms that span only themselves can't overlap.
    for other in spans {
      if other.whole == wide.whole or not wide.meets(other) { continue }
      common = wide.whole.shared_with(other.whole)
      if wide.sums(common, sheet).has_any(other.sums(common, sheet)) {
        return (wide.whole, other.whole)
      }
    }
  }

  none
}

type Span { core: Term, whole: Term, columns: [design.Column] }

fn Span.meets(self, other: Span) -> Bool {
  @whole.divided_by(other.core) is not none and other.whole.divided_by(@core) is not none
}

// Returns the factors of each column of a simpler term that some of these columns add up to. That
// takes one for every level of the other categories, so leaving out any of them spoils the sum.
fn Span.sums(self, simpler: Term, sheet: Dataset) -> Set<List<Factor>> {
  var positions = List<Int>(), needed = 1
  for at, name in @whole.variables {
    if simpler.variables.has(name) {
      positions.push(at)
    } else if sheet.variable(name) is :category(category) {
      needed *= category.levels.size
    }
  }

  var counts = Map<List<Factor>, Int>()
  for column in @columns { counts.increment(positions.map(at => column.factors[at])) }

  counts.retain((_, count) => count == needed)
  Set.of(counts.keys())
}
