// Reads the variables that a model uses from a CSV table, each as numbers or as a category.
import unicode
import ./level_order
import ./number { Number }
import ./syntax { cleaned }
import ./table_meaning {
  declares, has_cell, is_column, is_mark, is_missing, is_number, is_repeat, is_written_as,
  names_level, obeys, rows_of,
}
import ./table_problem { Cell, Problem }
import ./table_rows

pub type Dataset {
  pub readonly row_count: Size,
  pub readonly variables: Map<Text, Variable>,
  lines: List<Int>,  // each row's line in the table
}
  // Each variable has one value for each row.
  claim every _, variable in @variables { variable.row_count() == @row_count }

pub fn Dataset.variable(self, name: Str) -> read Variable {
  @variables.get(name) else panic("each of the model's variables was read")
}

// Fails at a number with a nonzero digit more than this many places before or after the point.
pub fn Dataset.check_places(self, places: Size) {
  for name, variable in @variables {
    if variable is :numeric(values)
        and values.find_where(value => not value.is_within(places)) is some(row) {
      fail Problem.too_many_places(name, @lines[row], places)
    }
  }
}

pub type Variable = numeric(List<Number>) | category(Category)

// The first level is the baseline. `row_levels` has the position of each row's level.
pub type Category { pub readonly levels: List<Text>, pub readonly row_levels: List<Int> }
  where levels.size > 0
  claim @levels.all_distinct(level => level)
  claim every level in @row_levels { 0 <= level < @levels.size }

pub spec fn Variable.row_count(self) -> Int {
  match self {
    :numeric(values) => values.size
    :category(category) => category.row_levels.size
  }
}

// Whether the variable's value in this row is what a cell with this text says.
pub spec fn Variable.holds(self, row: Int, text: Text) -> Bool {
  match self {
    :numeric(values) => 0 <= row < values.size and Number.parse(text) == values[row]
    :category(category) =>
      category.row_levels.get(row) is some(at) and category.levels.get(at) == text
  }
}

// What the user has said about the columns. Each pair is a column's name and one of its levels, and
// makes that column a category too.
pub data Choices {
  categories: List<Text> = [],
  baselines: List<(Text, Text)> = [],
  not_missing: List<(Text, Text)> = [],
}

// What other programs write for a missing value. As a level, NA could also be Namibia.
const missing_marks: List<Text> = ["NA", "N/A", "#N/A", "NaN", "NULL", "."]

fn is_missing_mark(text: Str) -> Bool {
  claim result == is_mark(text)

  missing_marks.any(mark => text.bytes.equals_no_case_ascii(mark))
}

// The last three are Arabic's percent sign, decimal point and thousands separator.
const amount_marks: List<Char> = ['.', ',', '\'', '%', '\u{66a}', '\u{66b}', '\u{66c}']

// Whether a person would read a number here, as in 1,200, $5 or 12%, although we don't.
pub fn is_formatted_amount(text: Str) -> Bool {
  unsigned = text.strip_prefix("-") else text.strip_prefix("\u{2212}") else text.trim_prefix("+")
  unsigned.chars.all(c => can_be_in_amount(c))
    and unsigned.chars.any(c => unicode.is_digit(c))
    and Number.parse(text) is none
}

fn can_be_in_amount(c: Char) -> Bool {
  amount_marks.has(c)
    or unicode.category(c) is :decimal_number | :currency_symbol | :space_separator
}

// Whether the dataset has each of the table's rows, and each of these columns.
pub spec fn Dataset.is_read_from(self, text: [u8], names: [Text]) -> Bool {
  @row_count == rows_of(text).size - 1 and every name in names {
    @variables.get(name) is some(variable) and is_column(variable, name, rows_of(text))
  }
}

// The table has to have a column for each `stray` name too, but those aren't read.
pub fn read(text: Str, names: [Text], choices: Choices, stray: [Text] = []) -> Dataset {
  claim if succeeds { result.is_read_from(text, names) }

  // A row that repeats the header is never counted as data.
  claim if succeeds {
    every at in 1..=result.row_count { not is_repeat(rows_of(text)[at], rows_of(text)[0]) }
  }

  // Each choice reaches the column that it names.
  claim if succeeds {
    every name in names {
      result.variables.get(name) is some(variable) and obeys(variable, name, choices)
    }
  }

  header = table_rows.header_of(text)
  (categories, baselines) = choices.by_name()
  named_levels = choices.named_levels()
  for name in categories { _ = position_of(name, header) }
  positions = names.map(name => position_of(name, header))
  if stray.first_where(name => not header.has(name)) is some(name) { fail Problem.no_column(name) }

  prove every at in 0..names.size { has_cell(rows_of(text)[0], positions[at], names[at]) }
  table_rows.Body { lines, columns } = table_rows.body_of(text, header, positions)
  row_count = lines.size
  if row_count == 0 { fail Problem.no_rows }

  var variables = Map<Text, Variable>()
  for at, name in names {
    invariant every done in names[..at] {
      variables.get(done) is some(variable)
        and is_column(variable, done, rows_of(text))
        and obeys(variable, done, choices)
    }

    variable =
      variable_of(name, columns[at], categories.has(name), baselines.get(name), named_levels)

    // Each value comes from its own row's cell.
    prove every row in 0..row_count {
      has_cell(rows_of(text)[row + 1], positions[at], columns[at][row].text)
        and variable.holds(row, columns[at][row].text)
    }

    variables[name] = variable
  }

  Dataset { row_count, variables, lines }
}

// Returns the declared categories and the chosen baselines, under their cleaned names.
fn Choices.by_name(self) -> (Set<Text>, Map<Text, Text>) {
  claim if succeeds {
    every name: Text { result.0.has(name) == declares(self, name) }
  }

  claim if succeeds {
    every choice in @baselines {
      every name: Text {
        if is_written_as(name, choice.0) {
          result.1.get(name) is some(level) and is_written_as(level, choice.1)
        }
      }
    }
  }

  var categories = Set.of(@categories.map(name => cleaned(name)))
  var baselines = Map<Text, Text>()
  for (name, level) in @baselines {
    if baselines.has(cleaned(name)) { fail Problem.two_baselines(name) }
    baselines[cleaned(name)] = cleaned(level)
    categories.add(cleaned(name))
  }

  for (name, _) in @not_missing { categories.add(cleaned(name)) }

  (categories, baselines)
}

// Returns each level that's named outright, after the name of its column. Both are cleaned.
fn Choices.named_levels(self) -> Set<(Text, Text)> {
  claim every name: Text {
    every level: Text { result.has((name, level)) == names_level(self, name, level) }
  }

  Set.of((@baselines + @not_missing).map(((name, level)) => (cleaned(name), cleaned(level))))
}

fn position_of(name: Text, header: [Text]) -> Int {
  claim if succeeds {
    0 <= result < header.size
      and every at in 0..header.size { (header[at] == name) == (at == result) }
  }

  position = header.find(name) else fail Problem.no_column(name)
  if header[position + 1..].has(name) { fail Problem.two_columns(name) }

  position
}

fn variable_of(
  name: Text,
  cells: [Cell],
  is_declared_category: Bool,
  baseline: Text?,
  named_levels: Set<(Text, Text)>,
) -> Variable {
  claim if succeeds {
    result.row_count() == cells.size
      and every row in 0..cells.size { result.holds(row, cells[row].text) }
  }

  // Nothing is guessed for a missing value, and a column is numeric just when it's all numbers.
  claim if succeeds {
    every cell in cells {
      not is_missing(cell.text, named_levels.has((name, cell.text)))
    }
  }

  claim if succeeds {
    (result is :numeric(_))
      == (not is_declared_category and every cell in cells { is_number(cell.text) })
  }

  claim if succeeds and result is :category(_) and not is_declared_category {
    every cell in cells {
      not is_number(cell.text) and not is_formatted_amount(cell.text)
    }
  }

  claim if succeeds and result is :category(category) {
    (every level in category.levels {
      any cell in cells { cell.text == level }
    }) and if baseline is some(level) { category.levels[0] == level }
  }

  // A complete column of one kind is accepted, unless it lacks the chosen baseline.
  claim if fails {
    (any cell in cells { is_missing(cell.text, named_levels.has((name, cell.text))) })
      or (not is_declared_category and any cell in cells { is_formatted_amount(cell.text) })
      or (not is_declared_category
        and (any cell in cells { is_number(cell.text) })
        and (any cell in cells { not is_number(cell.text) }))
      or (baseline is some(level) and every cell in cells { cell.text != level })
  }

  for cell in cells {
    if cell.text.is_empty()
        or (is_missing_mark(cell.text) and not named_levels.has((name, cell.text))) {
      fail Problem.missing_value(name, cell)
    }
  }

  if is_declared_category { return :category(category_of(name, cells, baseline)) }

  numbers = cells.filter_map(cell => Number.parse(cell.text))
  if numbers.size == cells.size { return :numeric(numbers) }

  if cells.first_where(cell => is_formatted_amount(cell.text)) is some(amount) {
    fail Problem.formatted_amount(name, amount)
  }

  // One mistyped number mustn't turn the whole column into indicators.
  if cells.first_where(cell => Number.parse(cell.text) is not none) is some(numeral)
      and cells.first_where(cell => Number.parse(cell.text) is none) is some(word) {
    fail Problem.mixed_values(name, numeral, word)
  }

  :category(category_of(name, cells, baseline))
}

fn category_of(name: Str, cells: [Cell], baseline: Text?) -> Category {
  claim if succeeds {
    result.row_levels.size == cells.size
      and every row in 0..cells.size { result.levels[result.row_levels[row]] == cells[row].text }
  }

  // No level is made up.
  claim if succeeds {
    every level in result.levels {
      any cell in cells { cell.text == level }
    }
  }

  claim if succeeds and baseline is some(level) { result.levels[0] == level }
  claim if succeeds and level_order.can_be_compared(result.levels) {
    level_order.is_in_order(result.levels[Int(baseline is not none)..])
  }

  claim fails == (baseline is some(level) and every cell in cells { cell.text != level })

  var levels = level_order.sorted(Set.of(cells.map(cell => cell.text)).keys())

  // The levels are the cells' texts, each just once.
  prove levels.all_distinct(level => level) and every level: Text {
    levels.has(level) == any cell in cells { cell.text == level }
  }

  if baseline is some(level) {
    at = levels.find(level) else fail Problem.no_level(name, level)
    _ = levels.remove(at)
    levels.insert(0, level)
  }

  positions = Set.of(levels)
  prove positions.keys() == levels
  row_levels = cells.map(cell => positions.position(cell.text) else panic("each cell is a level"))
  Category { levels, row_levels }
}
