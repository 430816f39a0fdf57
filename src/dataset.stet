// Reads the variables that a model uses from a CSV table, each as numbers or as a category.
import csv
import unicode
import ./level_order
import ./number { Number }
import ./syntax { cleaned, name_text }

part proofs/dataset

pub type Dataset {
  pub readonly row_count: Size,
  pub readonly variables: Map<Text, Variable>,
  lines: List<Int>,  // each row's line in the table
}
  // Each variable has one value for each row.
  claim every _, variable in @variables { variable.row_count() == @row_count }

pub fn Dataset.variable(self, name: Str) -> read Variable {
  @variables.get(name) else panic("each of the model's variables was read")
}

// Fails at a number with a nonzero digit more than this many places before or after the point.
pub fn Dataset.check_places(self, places: Size) {
  for name, variable in @variables {
    if variable is :numeric(values)
        and values.find_where(value => not value.is_within(places)) is some(row) {
      fail Problem.too_many_places(name, @lines[row], places)
    }
  }
}

pub type Variable = numeric(List<Number>) | category(Category)

// The first level is the baseline. `row_levels` has the position of each row's level.
pub type Category { pub readonly levels: List<Text>, pub readonly row_levels: List<Int> }
  where levels.size > 0
  claim @levels.all_distinct(level => level)
  claim every level in @row_levels { 0 <= level < @levels.size }

pub spec fn Variable.row_count(self) -> Int {
  match self {
    :numeric(values) => values.size
    :category(category) => category.row_levels.size
  }
}

// Whether the variable's value in this row is what a cell with this text says.
pub spec fn Variable.holds(self, row: Int, text: Text) -> Bool {
  match self {
    :numeric(values) => 0 <= row < values.size and Number.parse(text) == values[row]
    :category(category) =>
      category.row_levels.get(row) is some(at) and category.levels.get(at) == text
  }
}

// What the user has said about the columns. Each pair is a column's name and one of its levels, and
// makes that column a category too.
pub data Choices {
  categories: List<Text> = [],
  baselines: List<(Text, Text)> = [],
  not_missing: List<(Text, Text)> = [],
}

pub type Problem =
  | no_rows
  | repeated_header(line: Int)
  | no_column(name: Text)
  | two_columns(name: Text)
  | two_baselines(name: Text)
  | no_level(name: Text, level: Text)
  | missing_value(name: Text, cell: Cell)
  | formatted_amount(name: Text, cell: Cell)
  | mixed_values(name: Text, numeral: Cell, word: Cell)
  | too_many_places(name: Text, line: Int, places: Int)

pub data Cell { line: Int, text: Text }

pub fn Problem.message(self) -> Text {
  match self {
    :no_rows => "the table has no rows of data"
    :repeated_header(line) =>
      "line {line} repeats the header. Delete it, or if it's data, rename a heading"
    :no_column(name) => "the table has no column called {name_text(name)}"
    :two_columns(name) => "the table has more than one column called {name_text(name)}"
    :two_baselines(name) => "{name_text(name)} is given more than one baseline"
    :no_level(name, level) =>
      "{name_text(name)} is never \"{level}\", so that can't be its baseline"
    :missing_value(name, cell) if cell.text.is_empty() =>
      "line {cell.line}: {name_text(name)} has no value"
    :missing_value(name, cell) =>
      "line {cell.line}: {name_text(name)} is \"{cell.text}\", which means missing. "
        + "If it's a level, say so with --not-missing NAME=TEXT"
    :formatted_amount(name, cell) =>
      "line {cell.line}: {name_text(name)} is \"{cell.text}\", which looks like an amount. "
        + "Write plain numbers, or if it's a level, name the column with --category"
    :mixed_values(name, numeral, word) => "{name_text(name)} is a number on line {numeral.line}, but \"{word.text}\" on line {word.line}. "
      + "If it's a category, name the column with --category"
    :too_many_places(name, line, places) =>
      "line {line}: {name_text(name)} has a digit more than {places} places from the point"
  }
}

// What other programs write for a missing value. As a level, NA could also be Namibia.
const missing_marks: List<Text> = ["NA", "N/A", "#N/A", "NaN", "NULL", "."]

fn is_missing_mark(text: Str) -> Bool {
  claim result == is_mark(text)

  missing_marks.any(mark => text.bytes.equals_no_case_ascii(mark))
}

// The claims have their own list, so that a slip in the code's is caught.
spec fn is_mark(text: Str) -> Bool {
  lowered = text.lower_ascii()
  lowered == "na"
    or lowered == "n/a"
    or lowered == "#n/a"
    or lowered == "nan"
    or lowered == "null"
    or lowered == "."
}

// The last three are Arabic's percent sign, decimal point and thousands separator.
const amount_marks: List<Char> = ['.', ',', '\'', '%', '\u{66a}', '\u{66b}', '\u{66c}']

// Whether a person would read a number here, as in 1,200, $5 or 12%, although we don't.
fn is_formatted_amount(text: Str) -> Bool {
  unsigned = text.strip_prefix("-") else text.strip_prefix("\u{2212}") else text.trim_prefix("+")
  unsigned.chars.all(c => can_be_in_amount(c))
    and unsigned.chars.any(c => unicode.is_digit(c))
    and Number.parse(text) is none
}

fn can_be_in_amount(c: Char) -> Bool {
  amount_marks.has(c)
    or unicode.category(c) is :decimal_number | :currency_symbol | :space_separator
}

// The header and then each row. The csv library says where a line ends, and what its cells are.
spec fn rows_of(text: [u8]) -> List<List<List<u8>>> { header_and_rows(csv.without_bom(text, true)) }

// The header is the first line that isn't blank.
spec fn header_and_rows(text: [u8]) -> List<List<List<u8>>> {
  decreases text.size

  (cells, rest) = (csv.cells_of(text, ','), csv.after_records(text, ',', true, 1))
  if rest.size >= text.size { return [] }
  if is_blank(cells) { header_and_rows(rest) } else { [cells] + rows_below(cells.size, rest) }
}

// Every line is a row, unless it's blank and so too short for a header of this width.
spec fn rows_below(width: Int, text: [u8]) -> List<List<List<u8>>> {
  decreases text.size

  (cells, rest) = (csv.cells_of(text, ','), csv.after_records(text, ',', true, 1))
  if rest.size >= text.size { return [] }
  if is_blank(cells) and width > 1 { return rows_below(width, rest) }
  [cells] + rows_below(width, rest)
}

spec fn is_blank(cells: [List<u8>]) -> Bool { cells.size == 1 and cells[0].size == 0 }

// Whether `text` is what's written in a row's cell, once that's trimmed and composed.
spec fn has_cell(row: [List<u8>], position: Int, text: Text) -> Bool {
  0 <= position < row.size and any written: Text {
    written.bytes == row[position] and is_written_as(text, written)
  }
}

// Whether each of the variable's values is that of its own row's cell, under the heading `name`.
spec fn Variable.is_column(self, name: Text, rows: [List<List<u8>>]) -> Bool {
  rows.size > 0 and any position: Int {
    has_cell(rows[0], position, name) and every row in 0..rows.size - 1 {
      any text: Text {
        has_cell(rows[row + 1], position, text) and @holds(row, text)
      }
    }
  }
}

// Whether each of the row's cells is the header's, with or without a byte-order mark at its start.
spec fn is_repeat(row: [List<u8>], header: [List<u8>]) -> Bool {
  row.size == header.size and every at in 0..row.size {
    any text: Text {
      has_cell(header, at, text)
        and (has_cell(row, at, text) or has_cell([csv.without_bom(row[at], at == 0)], 0, text))
    }
  }
}

// Whether the dataset has each of the table's rows, and each of these columns.
pub spec fn Dataset.is_read_from(self, text: [u8], names: [Text]) -> Bool {
  @row_count == rows_of(text).size - 1 and every name in names {
    @variables.get(name) is some(variable) and variable.is_column(name, rows_of(text))
  }
}

// A column that the choices name is a category, with its chosen baseline first. Any other can only
// be a category if it's all words, and an amount isn't one. A mark is a level only if they name it
// for this very column.
spec fn Variable.obeys(self, name: Text, choices: Choices) -> Bool {
  match self {
    :numeric(_) => not choices.declares(name)
    :category(category) => (choices.declares(name) or every level in category.levels {
      not is_number(level) and not is_formatted_amount(level)
    })
      and (every level in category.levels {
        not is_missing(level, choices.names_level(name, level))
      })
      and every choice in choices.baselines {
        if is_written_as(name, choice.0) { is_written_as(category.levels[0], choice.1) }
      }
  }
}

spec fn Choices.declares(self, name: Text) -> Bool {
  (any written in @categories { is_written_as(name, written) })
    or (any choice in @baselines { is_written_as(name, choice.0) })
    or any choice in @not_missing { is_written_as(name, choice.0) }
}

spec fn Choices.names_level(self, name: Text, level: Text) -> Bool {
  (any choice in @baselines {
    is_written_as(name, choice.0) and is_written_as(level, choice.1)
  })
    or any choice in @not_missing {
      is_written_as(name, choice.0) and is_written_as(level, choice.1)
    }
}

spec fn is_written_as(text: Text, written: Text) -> Bool {
  cleaned(written) returns _ and cleaned(written) == text
}

// The table has to have a column for each `stray` name too, but those aren't read.
pub fn read(text: Str, names: [Text], choices: Choices, stray: [Text] = []) -> Dataset {
  claim if succeeds { result.is_read_from(text, names) }

  // A row that repeats the header is never counted as data.
  claim if succeeds {
    every at in 1..=result.row_count { not is_repeat(rows_of(text)[at], rows_of(text)[0]) }
  }

  // Each choice reaches the column that it names.
  claim if succeeds {
    every name in names {
      result.variables.get(name) is some(variable) and variable.obeys(name, choices)
    }
  }

  var reader = csv.reader_with_blank_lines(text.trim_prefix("\u{feff}"), ',')
  header = read_header(edit reader)

  // The header is the first row, and the reader has yet to read the others.
  prove rows_of(text).size > 0
    and rows_of(text)[1..] == rows_below(header.size, reader.remaining())
    and every at in 0..header.size { has_cell(rows_of(text)[0], at, header[at]) }

  (categories, baselines) = choices.by_name()
  named_levels = choices.named_levels()
  for name in categories { _ = position_of(name, header) }
  positions = names.map(name => position_of(name, header))
  if stray.first_where(name => not header.has(name)) is some(name) { fail Problem.no_column(name) }

  prove every at in 0..names.size { has_cell(rows_of(text)[0], positions[at], names[at]) }
  (lines, columns) = read_columns(edit reader, header, positions) catch csv.ParseError(mistake) {
    if line_of_repeat(text, header) is some(line) { fail Problem.repeated_header(line) }
    fail mistake
  }

  row_count = lines.size
  prove every at in 1..=row_count { not is_repeat(rows_of(text)[at], rows_of(text)[0]) } by {
    prove not has_headings(rows_of(text)[1..][at - 1], header)
    if is_repeat(rows_of(text)[at], rows_of(text)[0]) {
      repeat_has_headings(rows_of(text)[at], rows_of(text)[0], header)
    }
  }

  if row_count == 0 { fail Problem.no_rows }

  var variables = Map<Text, Variable>()
  for at, name in names {
    invariant every done in names[..at] {
      variables.get(done) is some(variable)
        and variable.is_column(done, rows_of(text))
        and variable.obeys(done, choices)
    }

    variable =
      variable_of(name, columns[at], categories.has(name), baselines.get(name), named_levels)

    // Each value comes from its own row's cell.
    prove every row in 0..row_count {
      has_cell(rows_of(text)[row + 1], positions[at], columns[at][row].text)
        and variable.holds(row, columns[at][row].text)
    }

    variables[name] = variable
  }

  Dataset { row_count, variables, lines }
}

// Returns the declared categories and the chosen baselines, under their cleaned names.
fn Choices.by_name(self) -> (Set<Text>, Map<Text, Text>) {
  claim if succeeds {
    every name: Text { result.0.has(name) == @declares(name) }
  }

  claim if succeeds {
    every choice in @baselines {
      every name: Text {
        if is_written_as(name, choice.0) {
          result.1.get(name) is some(level) and is_written_as(level, choice.1)
        }
      }
    }
  }

  var categories = Set.of(@categories.map(name => cleaned(name)))
  var baselines = Map<Text, Text>()
  for (name, level) in @baselines {
    if baselines.has(cleaned(name)) { fail Problem.two_baselines(name) }
    baselines[cleaned(name)] = cleaned(level)
    categories.add(cleaned(name))
  }

  for (name, _) in @not_missing { categories.add(cleaned(name)) }

  (categories, baselines)
}

// Returns each level that's named outright, after the name of its column. Both are cleaned.
fn Choices.named_levels(self) -> Set<(Text, Text)> {
  claim every name: Text {
    every level: Text { result.has((name, level)) == @names_level(name, level) }
  }

  Set.of((@baselines + @not_missing).map(((name, level)) => (cleaned(name), cleaned(level))))
}

fn read_header(edit reader: csv.Reader) -> List<Text> {
  proved require reader.separator_byte() == ',' and reader.is_exact()
  claim reader.separator_byte() == ',' and reader.is_exact()
  claim if succeeds {
    rows = header_and_rows((old reader).remaining())
    rows.size > 0
      and rows[0].size == result.size
      and rows[1..] == rows_below(result.size, reader.remaining())
      and every at in 0..result.size { has_cell(rows[0], at, result[at]) }
  }

  while reader.next() {
    invariant header_and_rows(reader.remaining()) == header_and_rows((old reader).remaining())

    if reader.row is not [""] { return reader.row.map(name => cleaned(name)) }
  }

  fail Problem.no_rows
}

fn repeats_header(row: [Text], header: [Text]) -> Bool {
  row.size == header.size
    and row.size > 0
    and (cleaned(row[0]) == header[0] or cleaned(row[0].trim_prefix("\u{feff}")) == header[0])
    and every at in 1..row.size { cleaned(row[at]) == header[at] }
}

// Searches a table that couldn't be read, as far as its quotes make sense. A row of the wrong
// length may have come first, or the repeat may itself be the fault: the csv library refuses a
// quote after a byte-order mark.
fn line_of_repeat(text: Str, header: [Text]) -> Int? {
  unmarked = text.trim_prefix("\u{feff}").replace("\n\u{feff}\"", "\n\"")
  var reader = csv.reader_with_blank_lines(unmarked, ',')
  {
    _ = read_header(edit reader)
    while reader.next() {
      if repeats_header(reader.row, header) { return reader.line }
    }
  } catch _ {}

  none
}

// Returns the line of each row that was left to read, and their cells at each of the positions.
fn read_columns(
  edit reader: csv.Reader,
  header: [Text],
  positions: [Int],
) -> (List<Int>, List<List<Cell>>) {
  spec rows = rows_below(header.size, (old reader).remaining())

  proved require reader.separator_byte() == ',' and reader.is_exact()
  claim if succeeds {
    result.0.size == rows.size and are_columns(result.1, positions, rows)
  }

  claim if succeeds {
    every row in rows { not has_headings(row, header) }
  }

  width = header.size
  var columns = List.filled(positions.size, List<Cell>()), lines = List<Int>()
  while reader.next() {
    // The columns have the rows that have been read, and the reader has the rest.
    invariant lines.size <= rows.size
      and rows[lines.size..] == rows_below(width, reader.remaining())
      and are_columns(columns, positions, rows[..lines.size])
    invariant every row in rows[..lines.size] { not has_headings(row, header) }

    // With just one column, a blank line is how a spreadsheet writes an empty cell.
    if reader.row is [""] and width > 1 { continue }
    if reader.row.size != width {
      fail csv.ParseError { line: reader.line, kind: :wrong_cell_count }
    }

    if repeats_header(reader.row, header) { fail Problem.repeated_header(reader.line) }
    prove not has_headings(rows[lines.size], header) by {
      if has_headings(rows[lines.size], header) {
        headings_as_read(rows[lines.size], reader.row, header)
      }
    }

    for at, position in positions {
      invariant every k in 0..at { are_cells(columns[k], positions[k], rows[..lines.size + 1]) }

      text = cleaned(reader.row[position])
      columns[at].push(Cell { line: reader.line, text })
    }

    lines.push(reader.line)
  }

  (lines, columns)
}

spec fn are_columns(columns: [List<Cell>], positions: [Int], rows: [List<List<u8>>]) -> Bool {
  columns.size == positions.size
    and every at in 0..positions.size { are_cells(columns[at], positions[at], rows) }
}

spec fn are_cells(cells: [Cell], position: Int, rows: [List<List<u8>>]) -> Bool {
  cells.size == rows.size
    and every row in 0..rows.size { has_cell(rows[row], position, cells[row].text) }
}

fn position_of(name: Text, header: [Text]) -> Int {
  claim if succeeds {
    0 <= result < header.size
      and every at in 0..header.size { (header[at] == name) == (at == result) }
  }

  position = header.find(name) else fail Problem.no_column(name)
  if header[position + 1..].has(name) { fail Problem.two_columns(name) }

  position
}

spec fn is_missing(text: Text, is_named_level: Bool) -> Bool {
  text == "" or (is_mark(text) and not is_named_level)
}

spec fn is_number(text: Text) -> Bool { Number.parse(text) is not none }

fn variable_of(
  name: Text,
  cells: [Cell],
  is_declared_category: Bool,
  baseline: Text?,
  named_levels: Set<(Text, Text)>,
) -> Variable {
  claim if succeeds {
    result.row_count() == cells.size
      and every row in 0..cells.size { result.holds(row, cells[row].text) }
  }

  // Nothing is guessed for a missing value, and a column is numeric just when it's all numbers.
  claim if succeeds {
    every cell in cells {
      not is_missing(cell.text, named_levels.has((name, cell.text)))
    }
  }

  claim if succeeds {
    (result is :numeric(_))
      == (not is_declared_category and every cell in cells { is_number(cell.text) })
  }

  claim if succeeds and result is :category(_) and not is_declared_category {
    every cell in cells {
      not is_number(cell.text) and not is_formatted_amount(cell.text)
    }
  }

  claim if succeeds and result is :category(category) {
    (every level in category.levels {
      any cell in cells { cell.text == level }
    }) and if baseline is some(level) { category.levels[0] == level }
  }

  // A complete column of one kind is accepted, unless it lacks the chosen baseline.
  claim if fails {
    (any cell in cells { is_missing(cell.text, named_levels.has((name, cell.text))) })
      or (not is_declared_category and any cell in cells { is_formatted_amount(cell.text) })
      or (not is_declared_category
        and (any cell in cells { is_number(cell.text) })
        and (any cell in cells { not is_number(cell.text) }))
      or (baseline is some(level) and every cell in cells { cell.text != level })
  }

  for cell in cells {
    if cell.text.is_empty()
        or (is_missing_mark(cell.text) and not named_levels.has((name, cell.text))) {
      fail Problem.missing_value(name, cell)
    }
  }

  if is_declared_category { return :category(category_of(name, cells, baseline)) }

  numbers = cells.filter_map(cell => Number.parse(cell.text))
  if numbers.size == cells.size { return :numeric(numbers) }

  if cells.first_where(cell => is_formatted_amount(cell.text)) is some(amount) {
    fail Problem.formatted_amount(name, amount)
  }

  // One mistyped number mustn't turn the whole column into indicators.
  if cells.first_where(cell => Number.parse(cell.text) is not none) is some(numeral)
      and cells.first_where(cell => Number.parse(cell.text) is none) is some(word) {
    fail Problem.mixed_values(name, numeral, word)
  }

  :category(category_of(name, cells, baseline))
}

fn category_of(name: Str, cells: [Cell], baseline: Text?) -> Category {
  claim if succeeds {
    result.row_levels.size == cells.size
      and every row in 0..cells.size { result.levels[result.row_levels[row]] == cells[row].text }
  }

  // No level is made up.
  claim if succeeds {
    every level in result.levels {
      any cell in cells { cell.text == level }
    }
  }

  claim if succeeds and baseline is some(level) { result.levels[0] == level }
  claim if succeeds and level_order.can_be_compared(result.levels) {
    level_order.is_in_order(result.levels[Int(baseline is not none)..])
  }

  claim fails == (baseline is some(level) and every cell in cells { cell.text != level })

  var levels = level_order.sorted(Set.of(cells.map(cell => cell.text)).keys())

  // The levels are the cells' texts, each just once.
  prove levels.all_distinct(level => level) and every level: Text {
    levels.has(level) == any cell in cells { cell.text == level }
  }

  if baseline is some(level) {
    at = levels.find(level) else fail Problem.no_level(name, level)
    _ = levels.remove(at)
    levels.insert(0, level)
  }

  positions = Set.of(levels)
  prove positions.keys() == levels
  row_levels = cells.map(cell => positions.position(cell.text) else panic("each cell is a level"))
  Category { levels, row_levels }
}
