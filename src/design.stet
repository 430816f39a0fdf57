// Works out the numeric columns that a fit would use, which statisticians call the design matrix.
import ./dataset { Dataset }
import ./model
import ./number { Number }
import ./numeral { Value }
import ./syntax
import ./term { Term, same_variables_same_term }
import ./variable { Variable }

part proofs/design

// What one variable contributes to a column: its value, or whether the row has a certain level.
pub type Factor = value | indicator(level: Int)

pub const baseline = Factor.indicator(0)

// A column is the product of one factor for each of its term's variables, in the term's order.
pub data Column { factors: List<Factor> }

pub type Block { pub readonly term: Term, pub readonly columns: List<Column> }
  claim every column in @columns { column.factors.size == @term.variables.size }

pub fn variable_names(terms: Set<Term>) -> List<Text> {
  claim every name: Text {
    result.has(name) == any term in terms { term.variables.has(name) }
  }

  Set.of(terms.keys().flat_map(term => term.variables)).keys().sorted()
}

// Whether this factor may stand for the variable `name` in a column of `term`.
pub spec fn is_wanted(
  factor: Factor,
  name: Text,
  variable: Variable,
  term: Term,
  terms: Set<Term>,
) -> Bool {
  match variable {
    :numeric(_) => factor is :value
    :category(category) => factor is :indicator(level)
      and 0 <= level < category.levels.size
      and (level > 0 or not is_covered(name, term, terms))
  }
}

// Whether the model has the simpler term that covers a category's baseline: `term` without it.
pub spec fn is_covered(name: Text, term: Term, terms: Set<Term>) -> Bool {
  any simpler in terms {
    every other: Text {
      simpler.variables.has(other) == (term.variables.has(other) and other != name)
    }
  }
}

// Whether `factors` has a wanted factor for each of the first `count` variables of `term`.
pub spec fn are_wanted(
  factors: [Factor],
  count: Int,
  term: Term,
  terms: Set<Term>,
  sheet: Dataset,
) -> Bool {
  factors.size == count and count <= term.variables.size and every at in 0..count {
    sheet.variables.get(term.variables[at]) is some(variable)
      and is_wanted(factors[at], term.variables[at], variable, term, terms)
  }
}

// Whether the block has each column that its term should have, just once, and no other.
pub spec fn Block.is_complete(self, terms: Set<Term>, sheet: Dataset) -> Bool {
  @columns.all_distinct(each => each) and every column: Column {
    @columns.has(column) == are_wanted(column.factors, @term.variables.size, @term, terms, sheet)
  }
}

// Whether there's one block for each of the terms, and no other, and each is complete.
pub spec fn are_blocks_of(blocks: [Block], terms: Set<Term>, sheet: Dataset) -> Bool {
  blocks.all_distinct(block => block.term)
    and (every term in terms {
      any block in blocks { block.term == term }
    })
    and every block in blocks { terms.has(block.term) and block.is_complete(terms, sheet) }
}

// Returns each term's columns. `sheet` has to have all of the terms' variables.
pub fn blocks(terms: Set<Term>, sheet: Dataset) -> List<Block> {
  claim are_blocks_of(result, terms, sheet)

  model.in_order(terms).map(term => Block { term, columns: columns_of(term, terms, sheet) })
}

// Returns what the variable called `name` contributes to the columns of `term`.
pub fn factors_of(name: Text, variable: Variable, term: Term, terms: Set<Term>) -> List<Factor> {
  // No level has two columns.
  claim every i in 0..result.size {
    every j in i + 1..result.size { result[i] != result[j] }
  }

  // The baseline is omitted exactly when the simpler term that covers it is present, and no other
  // level is ever lost.
  claim every factor: Factor {
    result.has(factor) == is_wanted(factor, name, variable, term, terms)
  }

  :category(category) = variable else return [:value]
  prove every simpler in terms {
    if every other: Text {
      simpler.variables.has(other) == (term.variables.has(other) and other != name)
    } {
      simpler == term.without(name)
    }
  } by {
    same_variables_same_term(simpler, term.without(name))
  }

  first = if terms.has(term.without(name)) { 1 } else { 0 }
  List.filled_by(category.levels.size - first, at => Factor.indicator(first + at))
}

pub fn keeps_baseline(name: Text, term: Term, terms: Set<Term>, sheet: Dataset) -> Bool {
  factors_of(name, sheet.variable(name), term, terms).has(baseline)
}

// Returns every way to choose one factor for each variable.
fn columns_of(term: Term, terms: Set<Term>, sheet: Dataset) -> List<Column> {
  claim result.all_distinct(each => each)
  claim every column: Column {
    result.has(column) == are_wanted(column.factors, term.variables.size, term, terms, sheet)
  }

  var columns: List<Column> = [Column { factors: [] }]
  for at, name in term.variables {
    // So far, the columns are the wanted choices for the variables before this one.
    invariant every column: Column {
      columns.has(column) == are_wanted(column.factors, at, term, terms, sheet)
    }

    factors = factors_of(name, sheet.variable(name), term, terms)
    spec shorter = columns
    columns = extended(columns, factors)
    prove every column: Column {
      columns.has(column) == are_wanted(column.factors, at + 1, term, terms, sheet)
    } by {
      if column.factors.size > 0 {
        prove shorter.has(Column { factors: column.factors[..column.factors.size - 1] })
          == are_wanted(column.factors[..column.factors.size - 1], at, term, terms, sheet)
      }
    }
  }

  columns
}

// Returns each of the columns followed by each of the factors.
fn extended(columns: [Column], factors: [Factor]) -> List<Column> {
  proved require columns.all_distinct(each => each), factors.all_distinct(each => each)
  claim result.all_distinct(each => each)
  claim every longer: Column { result.has(longer) == extends(longer, columns, factors) }

  var all = List<Column>()
  for i, column in columns {
    for j, factor in factors {
      invariant every longer: Column {
        all.has(longer)
          == (extends(longer, columns[..i], factors) or extends(longer, [column], factors[..j]))
      }

      all.push(Column { factors: column.factors + [factor] })
    }
  }

  all
}

spec fn extends(longer: Column, columns: [Column], factors: [Factor]) -> Bool {
  last = longer.factors.last() else return false
  factors.has(last)
    and any column in columns { column.factors == longer.factors[..longer.factors.size - 1] }
}

// All of the blocks' columns, each with its term, in the order that they're printed.
pub spec fn all_columns(blocks: [Block]) -> [(Term, Column)] {
  last = blocks.last() else return []
  all_columns(blocks[..blocks.size - 1]) + last.columns.map(column => (last.term, column))
}

pub fn column_count(blocks: [Block]) -> Size {
  claim result == all_columns(blocks).size

  blocks.sum(block => block.columns.size)
}

// The items that `stays` is true for, in the same order.
pub spec fn selection<T: Exact>(items: [T], stays: [Bool]) -> [T] {
  last = items.last() else return []
  earlier = selection(items[..items.size - 1], stays)
  if stays.get(items.size - 1) == true { earlier + [last] } else { earlier }
}

// Returns the blocks with only some of their columns. `stays` has an answer for each, in order.
pub fn select(blocks: [Block], stays: [Bool]) -> List<Block> {
  claim all_columns(result) == selection(all_columns(blocks), stays)

  var selected = List<Block>(), start = 0
  for done, block in blocks {
    invariant start == all_columns(blocks[..done]).size
    invariant all_columns(selected) == selection(all_columns(blocks[..done]), stays)

    var columns = List<Column>()
    for at, column in block.columns {
      invariant every each in columns { each.factors.size == block.term.variables.size }
      invariant all_columns(selected) + columns.map(each => (block.term, each)) == selection(
        all_columns(blocks[..done]) + block.columns[..at].map(each => (block.term, each)),
        stays,
      )

      if stays[start + at] { columns.push(column) }
    }

    selected.push(Block { term: block.term, columns })
    start += block.columns.size
  }

  selected
}

pub fn heading_row(blocks: [Block], sheet: Dataset) -> List<Text> {
  claim are_headings(result, all_columns(blocks), sheet)

  var row = List<Text>()
  for block in blocks { row.append(block.headings(sheet)) }

  row
}

pub spec fn are_headings(texts: [Text], columns: [(Term, Column)], sheet: Dataset) -> Bool {
  texts.size == columns.size
    and every at in 0..columns.size { texts[at] == heading(columns[at].0, columns[at].1, sheet) }
}

pub fn Block.headings(self, sheet: Dataset) -> List<Text> {
  @columns.map(column => heading(@term, column, sheet))
}

pub fn heading(term: Term, column: Column, sheet: Dataset) -> Text {
  if term.is_intercept() { return "(Intercept)" }

  List
    .filled_by(term.degree(), at => factor_text(term.variables[at], column.factors[at], sheet))
    .join(":")
}

// A level's ] is doubled, so that no level can imitate another column's heading.
fn factor_text(name: Text, factor: Factor, sheet: Dataset) -> Text {
  if sheet.variable(name) is :category(category) and factor is :indicator(level) {
    return "{syntax.name_text(name)}[{category.levels[level].replace("]", "]]")}]"
  }

  syntax.name_text(name)
}

// A numeric variable contributes its value, and an indicator 1 if the row has its level, or else 0.
pub spec fn factor_value(factor: Factor, name: Text, sheet: Dataset, row: Int) -> Value {
  match (factor, sheet.variables.get(name)) {
    (:value, some(:numeric(values))) if 0 <= row < values.size => values[row].value()
    (:indicator(level), some(:category(category)))
      if category.row_levels.get(row) == level => Value { digits: 1, place: 0 }
    else => Value { digits: 0, place: 0 }
  }
}

// The product of what each factor contributes, for the variable in the same position.
pub spec fn cell_value(factors: [Factor], names: [Text], sheet: Dataset, row: Int) -> Value {
  if factors.size == 0 or names.size == 0 { return Value { digits: 1, place: 0 } }
  cell_value(factors[..factors.size - 1], names[..names.size - 1], sheet, row)
    .times(factor_value(factors[factors.size - 1], names[names.size - 1], sheet, row))
}

// Whether the texts spell each column's exact value in this row.
pub spec fn are_cells(texts: [Text], columns: [(Term, Column)], sheet: Dataset, row: Int) -> Bool {
  texts.size == columns.size and every at in 0..columns.size {
    numeral.spells(
      texts[at],
      cell_value(columns[at].1.factors, columns[at].0.variables, sheet, row),
    )
  }
}

pub fn number_row(blocks: [Block], sheet: Dataset, row: Int) -> List<Text> {
  claim are_cells(result, all_columns(blocks), sheet, row)

  var cells = List<Text>()
  for at, block in blocks {
    invariant are_cells(cells, all_columns(blocks[..at]), sheet, row)

    cells.append(block.cells(sheet, row))
  }

  cells
}

// Whether the numbers are each column's exact value in this row.
pub spec fn are_values(
  numbers: [Number],
  columns: [(Term, Column)],
  sheet: Dataset,
  row: Int,
) -> Bool {
  numbers.size == columns.size and every at in 0..columns.size {
    is_value(numbers[at], cell_value(columns[at].1.factors, columns[at].0.variables, sheet, row))
  }
}

pub spec fn is_value(given: Number, value: Value) -> Bool {
  given.value() == value or given.value().digits == 0 == value.digits
}

// Returns the numbers that `number_row` spells.
pub fn value_row(blocks: [Block], sheet: Dataset, row: Int) -> List<Number> {
  claim are_values(result, all_columns(blocks), sheet, row)

  var values = List<Number>()
  for at, block in blocks {
    invariant are_values(values, all_columns(blocks[..at]), sheet, row)

    values.append(block.values(sheet, row))
  }

  values
}

fn Block.cells(self, sheet: Dataset, row: Int) -> List<Text> {
  claim result.size == @columns.size and every at in 0..result.size {
    numeral.spells(result[at], cell_value(@columns[at].factors, @term.variables, sheet, row))
  }

  (matching, product) = @filled_cell(sheet, row)

  // Each of the other columns is zero in this row, which "0" spells.
  prove every column in @columns {
    if column.factors != matching {
      numeral.spells("0", cell_value(column.factors, @term.variables, sheet, row))
    }
  } by {
    number.zero_is_spelled(cell_value(column.factors, @term.variables, sheet, row))
  }

  @columns.map(column => if column.factors == matching { product.text() } else { "0" })
}

fn Block.values(self, sheet: Dataset, row: Int) -> List<Number> {
  claim result.size == @columns.size and every at in 0..result.size {
    is_value(result[at], cell_value(@columns[at].factors, @term.variables, sheet, row))
  }

  (matching, product) = @filled_cell(sheet, row)
  @columns.map(column => if column.factors == matching { product } else { Number.zero() })
}

// In each row, just one column of a term can have all of its indicators at 1. Returns its factors,
// and the product of the numeric variables, which it gets. The rest get 0.
fn Block.filled_cell(self, sheet: Dataset, row: Int) -> (List<Factor>, Number) {
  claim result.1.value() == cell_value(result.0, @term.variables, sheet, row)
  claim every column in @columns {
    column.factors == result.0
      or cell_value(column.factors, @term.variables, sheet, row).digits == 0
  }

  var product = Number.one(), matching = List<Factor>()
  for at, name in @term.variables {
    invariant matching.size == at
      and product.value() == cell_value(matching, @term.variables[..at], sheet, row)
    invariant every k in 0..at { is_only_factor(matching[k], @term.variables[k], sheet, row) }

    spec before = matching
    match sheet.variable(name) {
      :numeric(values) => {
        product = product.times(values[row])
        matching.push(:value)
      }
      :category(category) => matching.push(:indicator(category.row_levels[row]))
    }

    prove matching[..at] == before
  }

  prove every column in @columns {
    if column.factors != matching {
      cell_value(column.factors, @term.variables, sheet, row).digits == 0
    }
  } by {
    other_cells_are_zero(column.factors, matching, @term.variables, sheet, row)
  }

  (matching, product)
}
