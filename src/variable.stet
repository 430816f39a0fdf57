// Judges a column's cells, and makes them a variable: either numbers or a category.
import unicode
import ./choices { Choice }
import ./level_order
import ./number { Number }
import ./table_meaning { is_mark, is_missing, is_number }
import ./table_problem { Cell, Problem }

pub type Variable = numeric(List<Number>) | category(Category)

// The first level is the baseline. `row_levels` has the position of each row's level.
pub type Category { pub readonly levels: List<Text>, pub readonly row_levels: List<Int> }
  where levels.size > 0
  claim @levels.all_distinct(level => level)
  claim every level in @row_levels { 0 <= level < @levels.size }

pub spec fn Variable.row_count(self) -> Int {
  match self {
    :numeric(values) => values.size
    :category(category) => category.row_levels.size
  }
}

// Whether the variable's value in this row is what a cell with this text says.
pub spec fn Variable.holds(self, row: Int, text: Text) -> Bool {
  match self {
    :numeric(values) => 0 <= row < values.size and Number.parse(text) == values[row]
    :category(category) =>
      category.row_levels.get(row) is some(at) and category.levels.get(at) == text
  }
}

// `choice` is none if no option names the column.
pub fn Variable.of(name: Text, cells: [Cell], choice: Choice?) -> Variable {
  claim if succeeds {
    result.row_count() == cells.size
      and every row in 0..cells.size { result.holds(row, cells[row].text) }
  }

  // Nothing is guessed for a missing value, and a column is numeric just when it's all numbers.
  claim if succeeds {
    every cell in cells {
      not is_missing(cell.text, choice?.levels.has(cell.text) == true)
    }
  }

  claim if succeeds {
    (result is :numeric(_)) == (choice is none and every cell in cells { is_number(cell.text) })
  }

  claim if succeeds and result is :category(_) and choice is none {
    every cell in cells {
      not is_number(cell.text) and not is_formatted_amount(cell.text)
    }
  }

  claim if succeeds and result is :category(category) {
    (every level in category.levels {
      any cell in cells { cell.text == level }
    }) and if choice?.baseline is some(level) { category.levels[0] == level }
  }

  // A complete column of one kind is accepted, unless it lacks the chosen baseline.
  claim if fails {
    (any cell in cells { is_missing(cell.text, choice?.levels.has(cell.text) == true) })
      or (choice is none and any cell in cells { is_formatted_amount(cell.text) })
      or (choice is none
        and (any cell in cells { is_number(cell.text) })
        and (any cell in cells { not is_number(cell.text) }))
      or (choice?.baseline is some(level) and every cell in cells { cell.text != level })
  }

  for cell in cells {
    if cell.text.is_empty()
        or (is_missing_mark(cell.text) and choice?.levels.has(cell.text) != true) {
      fail Problem.missing_value(name, cell)
    }
  }

  if choice is some(chosen) { return :category(category_of(name, cells, chosen.baseline)) }

  numbers = cells.filter_map(cell => Number.parse(cell.text))
  if numbers.size == cells.size { return :numeric(numbers) }

  if cells.first_where(cell => is_formatted_amount(cell.text)) is some(amount) {
    fail Problem.formatted_amount(name, amount)
  }

  // One mistyped number mustn't turn the whole column into indicators.
  if cells.first_where(cell => Number.parse(cell.text) is not none) is some(numeral)
      and cells.first_where(cell => Number.parse(cell.text) is none) is some(word) {
    fail Problem.mixed_values(name, numeral, word)
  }

  :category(category_of(name, cells, baseline: none))
}

fn category_of(name: Str, cells: [Cell], baseline: Text?) -> Category {
  claim if succeeds {
    result.row_levels.size == cells.size
      and every row in 0..cells.size { result.levels[result.row_levels[row]] == cells[row].text }
  }

  // No level is made up.
  claim if succeeds {
    every level in result.levels {
      any cell in cells { cell.text == level }
    }
  }

  claim if succeeds and baseline is some(level) { result.levels[0] == level }
  claim if succeeds and level_order.can_be_compared(result.levels) {
    level_order.is_in_order(result.levels[Int(baseline is not none)..])
  }

  claim fails == (baseline is some(level) and every cell in cells { cell.text != level })

  var levels = level_order.sorted(Set.of(cells.map(cell => cell.text)).keys())

  // The levels are the cells' texts, each just once.
  prove levels.all_distinct(level => level) and every level: Text {
    levels.has(level) == any cell in cells { cell.text == level }
  }

  if baseline is some(level) {
    at = levels.find(level) else fail Problem.no_level(name, level)
    _ = levels.remove(at)
    levels.insert(0, level)
  }

  positions = Set.of(levels)
  prove positions.keys() == levels
  row_levels = cells.map(cell => positions.position(cell.text) else panic("each cell is a level"))
  Category { levels, row_levels }
}

// What other programs write for a missing value. As a level, NA could also be Namibia.
const missing_marks: List<Text> = ["NA", "N/A", "#N/A", "NaN", "NULL", "."]

fn is_missing_mark(text: Str) -> Bool {
  claim result == is_mark(text)

  missing_marks.any(mark => text.bytes.equals_no_case_ascii(mark))
}

// The last three are Arabic's percent sign, decimal point and thousands separator.
const amount_marks: List<Char> = ['.', ',', '\'', '%', '\u{66a}', '\u{66b}', '\u{66c}']

// Whether a person would read a number here, as in 1,200, $5 or 12%, although we don't.
pub fn is_formatted_amount(text: Str) -> Bool {
  unsigned = text.strip_prefix("-") else text.strip_prefix("\u{2212}") else text.trim_prefix("+")
  unsigned.chars.all(c => can_be_in_amount(c))
    and unsigned.chars.any(c => unicode.is_digit(c))
    and Number.parse(text) is none
}

fn can_be_in_amount(c: Char) -> Bool {
  amount_marks.has(c)
    or unicode.category(c) is :decimal_number | :currency_symbol | :space_separator
}
