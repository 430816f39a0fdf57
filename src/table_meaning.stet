// What a table's text holds, and what the user's choices ask of it. This is only for claims.
import csv
import ./choices { Choice, Choices }
import ./number { Number }
import ./syntax { cleaned }
import ./table_problem { Cell }
import ./variable { Variable, is_formatted_amount }

// The header and then each row. The csv library says where a line ends, and what its cells are.
pub spec fn rows_of(text: [u8]) -> List<List<List<u8>>> {
  header_and_rows(csv.without_bom(text, true))
}

// The header is the first line that isn't blank.
pub spec fn header_and_rows(text: [u8]) -> List<List<List<u8>>> {
  decreases text.size

  (cells, rest) = (csv.cells_of(text, ','), csv.after_records(text, ',', true, 1))
  if rest.size >= text.size { return [] }
  if is_blank(cells) { header_and_rows(rest) } else { [cells] + rows_below(cells.size, rest) }
}

// Every line is a row, unless it's blank and so too short for a header of this width.
pub spec fn rows_below(width: Int, text: [u8]) -> List<List<List<u8>>> {
  decreases text.size

  (cells, rest) = (csv.cells_of(text, ','), csv.after_records(text, ',', true, 1))
  if rest.size >= text.size { return [] }
  if is_blank(cells) and width > 1 { return rows_below(width, rest) }
  [cells] + rows_below(width, rest)
}

spec fn is_blank(cells: [List<u8>]) -> Bool { cells.size == 1 and cells[0].size == 0 }

// Whether `text` is what's written in a row's cell, once that's trimmed and composed.
pub spec fn has_cell(row: [List<u8>], position: Int, text: Text) -> Bool {
  0 <= position < row.size and any written: Text {
    written.bytes == row[position] and is_written_as(text, written)
  }
}

pub spec fn is_written_as(text: Text, written: Text) -> Bool {
  cleaned(written) returns _ and cleaned(written) == text
}

// Whether these are the texts of the table's first row.
pub spec fn is_header_of(header: [Text], text: [u8]) -> Bool {
  rows = rows_of(text)
  rows.size > 0
    and rows[0].size == header.size
    and every at in 0..header.size { has_cell(rows[0], at, header[at]) }
}

// Whether each column has the rows' cells at its position.
pub spec fn are_columns(columns: [List<Cell>], positions: [Int], rows: [List<List<u8>>]) -> Bool {
  columns.size == positions.size
    and every at in 0..positions.size { are_cells(columns[at], positions[at], rows) }
}

pub spec fn are_cells(cells: [Cell], position: Int, rows: [List<List<u8>>]) -> Bool {
  cells.size == rows.size
    and every row in 0..rows.size { has_cell(rows[row], position, cells[row].text) }
}

// Whether each of the row's cells is the header's, with or without a byte-order mark at its start.
pub spec fn is_repeat(row: [List<u8>], header: [List<u8>]) -> Bool {
  row.size == header.size and every at in 0..row.size {
    any text: Text {
      has_cell(header, at, text)
        and (has_cell(row, at, text) or has_cell([csv.without_bom(row[at], at == 0)], 0, text))
    }
  }
}

// The claims have their own list, so that a slip in the code's is caught.
pub spec fn is_mark(text: Str) -> Bool {
  lowered = text.lower_ascii()
  lowered == "na"
    or lowered == "n/a"
    or lowered == "#n/a"
    or lowered == "nan"
    or lowered == "null"
    or lowered == "."
}

pub spec fn is_missing(text: Text, is_named_level: Bool) -> Bool {
  text == "" or (is_mark(text) and not is_named_level)
}

pub spec fn is_number(text: Text) -> Bool { Number.parse(text) is not none }

// Whether each of the variable's values is that of its own row's cell, under the heading `name`.
pub spec fn is_column(variable: Variable, name: Text, rows: [List<List<u8>>]) -> Bool {
  rows.size > 0 and any position: Int {
    has_cell(rows[0], position, name) and every row in 0..rows.size - 1 {
      any text: Text {
        has_cell(rows[row + 1], position, text) and variable.holds(row, text)
      }
    }
  }
}

// A column that the choices name is a category, with its chosen baseline first. Any other can only
// be a category if it's all words, and an amount isn't one. A mark is a level only if they name it
// for this very column.
pub spec fn obeys(variable: Variable, name: Text, choices: Choices) -> Bool {
  match variable {
    :numeric(_) => not declares(choices, name)
    :category(category) => (declares(choices, name) or every level in category.levels {
      not is_number(level) and not is_formatted_amount(level)
    })
      and (every level in category.levels {
        not is_missing(level, names_level(choices, name, level))
      })
      and every choice in choices.baselines {
        if is_written_as(name, choice.0) { is_written_as(category.levels[0], choice.1) }
      }
  }
}

pub spec fn declares(choices: Choices, name: Text) -> Bool {
  (any written in choices.categories { is_written_as(name, written) })
    or (any choice in choices.baselines { is_written_as(name, choice.0) })
    or any choice in choices.not_missing { is_written_as(name, choice.0) }
}

pub spec fn names_level(choices: Choices, name: Text, level: Text) -> Bool {
  (any choice in choices.baselines {
    is_written_as(name, choice.0) and is_written_as(level, choice.1)
  })
    or any choice in choices.not_missing {
      is_written_as(name, choice.0) and is_written_as(level, choice.1)
    }
}

// Whether `chosen` has just the columns that the choices name, each with its baseline and with just
// the levels that they name for it.
pub spec fn are_gathered_from(chosen: Map<Text, Choice>, choices: Choices) -> Bool {
  (every name: Text { chosen.has(name) == declares(choices, name) })
    and (every baseline in choices.baselines {
      every name: Text {
        if is_written_as(name, baseline.0) {
          chosen.get(name)?.baseline is some(level) and is_written_as(level, baseline.1)
        }
      }
    })
    and every name: Text {
      every level: Text {
        (chosen.get(name) is some(choice) and choice.levels.has(level))
          == names_level(choices, name, level)
      }
    }
}
