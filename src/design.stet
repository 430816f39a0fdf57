// Works out the numeric columns that a fit would use, which statisticians call the design matrix.
import ./dataset { Dataset, Variable }
import ./model
import ./number { Number }
import ./syntax
import ./term { Term }

// What one variable contributes to a column: its value, or whether the row has a certain level.
pub type Factor = value | indicator(level: Int)

pub const baseline = Factor.indicator(0)

// A column is the product of one factor for each of its term's variables, in the term's order.
pub data Column { factors: List<Factor> }

pub data Block { term: Term, columns: List<Column> }

pub fn variable_names(terms: Set<Term>) -> List<Text> {
  Set.of(terms.keys().flat_map(term => term.variables)).keys().sorted()
}

// Returns each term's columns. `sheet` has to have all of the terms' variables.
pub fn blocks(terms: Set<Term>, sheet: Dataset) -> List<Block> {
  model.in_order(terms).map(term => Block { term, columns: columns_of(term, terms, sheet) })
}

// Returns what the variable called `name` contributes to the columns of `term`.
pub fn factors_of(name: Text, variable: Variable, term: Term, terms: Set<Term>) -> List<Factor> {
  // The baseline is omitted exactly when the simpler term that covers it is present.
  claim if variable is :category(_) { result.has(baseline) == not terms.has(term.without(name)) }

  // No other level is ever lost, and none has two columns.
  claim if variable is :category(category) {
    every level in 1..category.levels.size { result.has(:indicator(level)) }
  }

  claim every i in 0..result.size {
    every j in i + 1..result.size { result[i] != result[j] }
  }

  :category(category) = variable else return [:value]
  first = if terms.has(term.without(name)) { 1 } else { 0 }
  List.filled_by(category.levels.size - first, at => Factor.indicator(first + at))
}

// Returns every way to choose one factor for each variable.
fn columns_of(term: Term, terms: Set<Term>, sheet: Dataset) -> List<Column> {
  var columns: List<Column> = [Column { factors: [] }]
  for name in term.variables {
    factors = factors_of(name, sheet.variable(name), term, terms)
    columns = columns.flat_map(column => factors.map(factor => Column {
      factors: column.factors + [factor],
    }))
  }

  columns
}

pub fn Block.headings(self, sheet: Dataset) -> List<Text> {
  if @term.is_intercept() { return ["(Intercept)"] }

  @columns.map(column => {
    List
      .filled_by(@term.degree(), at => factor_text(@term.variables[at], column.factors[at], sheet))
      .join(":")
  })
}

// A level's ] is doubled, so that no level can imitate another column's heading.
fn factor_text(name: Text, factor: Factor, sheet: Dataset) -> Text {
  if sheet.variable(name) is :category(category) and factor is :indicator(level) {
    return "{syntax.name_text(name)}[{category.levels[level].replace("]", "]]")}]"
  }

  syntax.name_text(name)
}

// In each row, just one column of a term can have all of its indicators at 1. It gets the product
// of the numeric variables, and the rest get 0.
pub fn Block.cells(self, sheet: Dataset, row: Int) -> List<Text> {
  var product = Number.one(), matching = List<Factor>()
  for name in @term.variables {
    match sheet.variable(name) {
      :numeric(values) => {
        product = product.times(values[row])
        matching.push(:value)
      }
      :category(category) => matching.push(:indicator(category.row_levels[row]))
    }
  }

  @columns.map(column => if column.factors == matching { product.text() } else { "0" })
}
