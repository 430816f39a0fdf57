// Rows of whole numbers with their zeros left out, since most of a wide model's cells are zero.
import big { Integer }

pub data Entry { column: Size, value: Integer }

pub type Row = List<Entry>

pub fn row_of(values: [Integer]) -> Row {
  var row = List<Entry>()
  for column, value in values {
    if not value.is_zero() { row.push(Entry { column, value }) }
  }

  row
}
