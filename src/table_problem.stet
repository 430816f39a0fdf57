// Why a table is refused, and the message for each reason.
import ./syntax { name_text }

pub type Problem =
  | no_rows
  | repeated_header(line: Int)
  | no_column(name: Text)
  | two_columns(name: Text)
  | two_baselines(name: Text)
  | no_level(name: Text, level: Text)
  | missing_value(name: Text, cell: Cell)
  | formatted_amount(name: Text, cell: Cell)
  | mixed_values(name: Text, numeral: Cell, word: Cell)
  | too_many_places(name: Text, line: Int, places: Int)

pub data Cell { line: Int, text: Text }

pub fn Problem.message(self) -> Text {
  match self {
    :no_rows => "the table has no rows of data"
    :repeated_header(line) =>
      "line {line} repeats the header. Delete it, or if it's data, rename a heading"
    :no_column(name) => "the table has no column called {name_text(name)}"
    :two_columns(name) => "the table has more than one column called {name_text(name)}"
    :two_baselines(name) => "{name_text(name)} is given more than one baseline"
    :no_level(name, level) =>
      "{name_text(name)} is never \"{level}\", so that can't be its baseline"
    :missing_value(name, cell) if cell.text.is_empty() =>
      "line {cell.line}: {name_text(name)} has no value"
    :missing_value(name, cell) =>
      "line {cell.line}: {name_text(name)} is \"{cell.text}\", which means missing. "
        + "If it's a level, say so with --not-missing NAME=TEXT"
    :formatted_amount(name, cell) =>
      "line {cell.line}: {name_text(name)} is \"{cell.text}\", which looks like an amount. "
        + "Write plain numbers, or if it's a level, name the column with --category"
    :mixed_values(name, numeral, word) => "{name_text(name)} is a number on line {numeral.line}, but \"{word.text}\" on line {word.line}. "
      + "If it's a category, name the column with --category"
    :too_many_places(name, line, places) =>
      "line {line}: {name_text(name)} has a digit more than {places} places from the point"
  }
}
