// Reads the variables that a model uses from a CSV table, each as numbers or as a category.
import csv
import unicode
import ./level_order
import ./number { Number }
import ./syntax { name_text }

pub data Dataset { row_count: Size, variables: Map<Text, Variable> }

pub fn Dataset.variable(self, name: Str) -> read Variable {
  @variables.get(name) else panic("each of the model's variables was read")
}

pub type Variable = numeric(List<Number>) | category(Category)

// The first level is the baseline. `row_levels` has the position of each row's level.
pub data Category { levels: List<Text>, row_levels: List<Int> } where levels.size > 0

// What the user has said about the columns. One that has a baseline is a category too.
pub data Choices { categories: List<Text> = [], baselines: List<(Text, Text)> = [] }

pub type Problem =
  | no_rows
  | no_column(name: Text)
  | two_baselines(name: Text)
  | no_level(name: Text, level: Text)
  | missing_value(name: Text, cell: Cell)
  | mixed_values(name: Text, numeral: Cell, word: Cell)

pub data Cell { line: Int, text: Text }

pub fn Problem.message(self) -> Text {
  match self {
    :no_rows => "the table has no rows of data"
    :no_column(name) => "the table has no column called {name_text(name)}"
    :two_baselines(name) => "{name_text(name)} is given more than one baseline"
    :no_level(name, level) =>
      "{name_text(name)} is never \"{level}\", so that can't be its baseline"
    :missing_value(name, cell) if cell.text.is_empty() =>
      "line {cell.line}: {name_text(name)} has no value"
    :missing_value(name, cell) =>
      "line {cell.line}: {name_text(name)} is \"{cell.text}\", which means missing. "
        + "If it's a level, name the column with --category"
    :mixed_values(name, numeral, word) => "{name_text(name)} is a number on line {numeral.line}, but \"{word.text}\" on line {word.line}. "
      + "If it's a category, name the column with --category"
  }
}

// What other programs write for a missing value. As a level, NA could also be Namibia.
const missing_marks: List<Text> = ["NA", "N/A", "#N/A", "NaN", "nan", "NULL", "."]

pub fn read(text: Str, names: [Text], choices: Choices) -> Dataset {
  var reader = csv.named_reader(text, ',')
  reader.rename_columns(name => cleaned(name))
  if reader.names.is_empty() { fail Problem.no_rows }

  var categories = Set.of(choices.categories.map(name => cleaned(name)))
  var baselines = Map<Text, Text>()
  for (name, level) in choices.baselines {
    if baselines.has(cleaned(name)) { fail Problem.two_baselines(name) }
    baselines[cleaned(name)] = cleaned(level)
    categories.add(cleaned(name))
  }

  for name in categories { _ = position_of(name, reader.names) }
  positions = names.map(name => position_of(name, reader.names))

  var columns = List.filled(names.size, List<Cell>()), row_count = 0
  while reader.next() {
    row_count += 1
    for at, position in positions {
      columns[at].push(Cell { line: reader.line, text: cleaned(reader.row[position]) })
    }
  }

  if row_count == 0 { fail Problem.no_rows }

  var variables = Map<Text, Variable>()
  for at, name in names {
    variables[name] = variable_of(name, columns[at], categories.has(name), baselines.get(name))
  }

  Dataset { row_count, variables }
}

// Texts that look alike have to be alike, or one level would be split in two.
fn cleaned(text: Str) -> Text { unicode.nfc(unicode.trim(text)) }

fn position_of(name: Text, header: [Text]) -> Int {
  header.find(name) else fail Problem.no_column(name)
}

fn variable_of(name: Str, cells: [Cell], is_declared_category: Bool, baseline: Text?) -> Variable {
  for cell in cells {
    if cell.text.is_empty() or (missing_marks.has(cell.text) and not is_declared_category) {
      fail Problem.missing_value(name, cell)
    }
  }

  if is_declared_category { return :category(category_of(name, cells, baseline)) }

  numbers = cells.filter_map(cell => Number.parse(cell.text))
  if numbers.size == cells.size { return :numeric(numbers) }

  // One mistyped number mustn't turn the whole column into indicators.
  if cells.first_where(cell => Number.parse(cell.text) is not none) is some(numeral)
      and cells.first_where(cell => Number.parse(cell.text) is none) is some(word) {
    fail Problem.mixed_values(name, numeral, word)
  }

  :category(category_of(name, cells, baseline))
}

fn category_of(name: Str, cells: [Cell], baseline: Text?) -> Category {
  var levels = level_order.sorted(Set.of(cells.map(cell => cell.text)).keys())
  if baseline is some(level) {
    at = levels.find(level) else fail Problem.no_level(name, level)
    _ = levels.remove(at)
    levels.insert(0, level)
  }

  positions = Set.of(levels)
  row_levels = cells.map(cell => positions.position(cell.text) else panic("each cell is a level"))
  Category { levels, row_levels }
}
