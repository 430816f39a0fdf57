// Warns of columns that would trouble a fit: a category with one level, and terms that overlap.
import ./dataset { Dataset }
import ./design { Block, Column, Factor }
import ./syntax { name_text, term_phrase }
import ./term { Term }

// `blocks` has the columns that a fit gets, which may be only some of the model's.
pub fn messages(terms: Set<Term>, blocks: [Block], sheet: Dataset) -> List<Text> {
  var found = List<Text>()
  for name, variable in sheet.variables {
    if variable is :category(category) and category.levels.size == 1 {
      found.push("{name_text(name)} has only one level, so its effect can't be estimated")
    }
  }

  if overlap(terms, blocks, sheet) is some((first, second)) {
    both = "{term_phrase(first)} and {term_phrase(second)}"
    found.push("the columns of {both} overlap, so a fit has no unique answer")
  }

  found
}

// Finds two terms whose columns are linearly dependent, whatever the data. The indicators of a
// category that keeps its baseline add up to 1, so a term's columns also span each simpler term
// that lacks only such categories. The simplest of those is its core.
fn overlap(terms: Set<Term>, blocks: [Block], sheet: Dataset) -> (Term, Term)? {
  reaches = blocks.filter_map(block => {
    if block.columns.is_empty() { return none }
    core =
      block.term.variables.filter(name => not design.keeps_baseline(name, block.term, terms, sheet))
    Reach { core: Term.of(core), whole: block.term, columns: block.columns }
  })

  for wide in reaches {
    if wide.core == wide.whole { continue }  // Two terms that span only themselves can't overlap.
    for other in reaches {
      if other.whole == wide.whole or not wide.meets(other) { continue }
      common = wide.whole.shared_with(other.whole)
      if wide.sums(common, sheet).has_any(other.sums(common, sheet)) {
        return (wide.whole, other.whole)
      }
    }
  }

  none
}

// The columns of the term `whole`, which also span each simpler term down to `core`.
type Reach { core: Term, whole: Term, columns: [Column] }

fn Reach.meets(self, other: Reach) -> Bool {
  @whole.divided_by(other.core) is not none and other.whole.divided_by(@core) is not none
}

// Returns the factors of each column of a simpler term that some of these columns add up to. That
// takes one for every level of the other categories, so leaving out any of them spoils the sum.
fn Reach.sums(self, simpler: Term, sheet: Dataset) -> Set<List<Factor>> {
  var positions = List<Int>(), needed = 1
  for at, name in @whole.variables {
    if simpler.variables.has(name) {
      positions.push(at)
    } else if sheet.variable(name) is :category(category) {
      needed *= category.levels.size
    }
  }

  var counts = Map<List<Factor>, Int>()
  for column in @columns { counts.increment(positions.map(at => column.factors[at])) }

  counts.retain((_, count) => count == needed)
  Set.of(counts.keys())
}
