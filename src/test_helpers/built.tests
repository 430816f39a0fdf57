// Builds a test's input with the real code.
import big { Integer }
import ../choices { Choices }
import ../dataset { Dataset }
import ../design { Block }
import ../model
import ../parser
import ../sparse
import ../term { Term }

pub fn terms_of(formula: Str) -> Set<Term> { model.expand(parser.parse(formula)).terms }

pub data Design { terms: Set<Term>, blocks: List<Block>, sheet: Dataset }

// Goes from a formula and a table to the model's columns, as `columns` does.
pub fn design_of(formula: Str, text: Str, choices: Choices = Choices {}) -> Design {
  terms = terms_of(formula)
  sheet = dataset.read(text, design.variable_names(terms), choices)
  Design { terms, blocks: design.blocks(terms, sheet), sheet }
}

pub fn Design.headings(self) -> List<Text> { design.heading_row(@blocks, @sheet) }

// The rows of numbers that `columns` prints.
pub fn Design.rows(self) -> List<List<Text>> {
  List.filled_by(@sheet.row_count, row => design.number_row(@blocks, @sheet, row))
}

// The same numbers, in tenths, a column at a time.
pub fn Design.columns_in_tenths(self) -> List<List<Int>> {
  rows = @rows()
  List.filled_by(rows[0].size, at => rows.map(row => tenths(row[at])))
}

fn tenths(cell: Str) -> Int {
  digits = if cell.contains(".") { cell.replace(".", "") } else { "{cell}0" }
  digits.to_int() else panic("it has at most one place")
}

pub fn sparse_rows(rows: [List<Int>]) -> List<sparse.Row> {
  rows.map(row => sparse.row_of(row.map(value => Integer.from_int(value))))
}
