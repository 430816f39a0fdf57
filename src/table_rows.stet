// Reads a CSV table's header and the rows below it, without judging what's in their cells.
import csv
import ./syntax { cleaned }
import ./table_meaning {
  are_cells, are_columns, has_cell, header_and_rows, is_header_of, is_repeat, is_written_as,
  rows_below, rows_of,
}
import ./table_problem { Cell, Problem }

part proofs/table_rows

// What's below the header: each row's line, and the cells of each column that was asked for.
pub data Body { lines: List<Int>, columns: List<List<Cell>> }

pub fn header_of(text: Str) -> List<Text> {
  claim if succeeds { is_header_of(result, text) }

  var reader = reader_of(text)
  read_header(edit reader)
}

// Refuses the first repeat of the header, or else the first row that isn't well-formed.
pub fn body_of(text: Str, header: [Text], positions: [Int]) -> Body {
  spec rows = rows_of(text)

  proved require is_header_of(header, text)
  claim if succeeds {
    result.lines.size == rows.size - 1 and are_columns(result.columns, positions, rows[1..])
  }

  claim if succeeds {
    every at in 1..rows.size { not is_repeat(rows[at], rows[0]) }
  }

  var reader = reader_of(text)
  _ = read_header(edit reader)
  body = read_body(edit reader, header, positions) catch csv.ParseError(mistake) {
    refuse_hidden_repeat(text, header)
    fail mistake
  }

  prove every at in 1..rows.size { not is_repeat(rows[at], rows[0]) } by {
    prove not has_headings(rows[1..][at - 1], header)
    if is_repeat(rows[at], rows[0]) { repeat_has_headings(rows[at], rows[0], header) }
  }

  body
}

fn reader_of(text: Str) -> csv.Reader {
  csv.reader_with_blank_lines(text.trim_prefix("\u{feff}"), ',')
}

fn read_header(edit reader: csv.Reader) -> List<Text> {
  proved require reader.separator_byte() == ',' and reader.is_exact()
  claim reader.separator_byte() == ',' and reader.is_exact()
  claim if succeeds {
    rows = header_and_rows((old reader).remaining())
    rows.size > 0
      and rows[0].size == result.size
      and rows[1..] == rows_below(result.size, reader.remaining())
      and every at in 0..result.size { has_cell(rows[0], at, result[at]) }
  }

  while reader.next() {
    invariant header_and_rows(reader.remaining()) == header_and_rows((old reader).remaining())

    if reader.row is not [""] { return reader.row.map(name => cleaned(name)) }
  }

  fail Problem.no_rows
}

fn read_body(edit reader: csv.Reader, header: [Text], positions: [Int]) -> Body {
  spec rows = rows_below(header.size, (old reader).remaining())

  proved require reader.separator_byte() == ',' and reader.is_exact()
  claim if succeeds {
    result.lines.size == rows.size and are_columns(result.columns, positions, rows)
  }

  claim if succeeds {
    every row in rows { not has_headings(row, header) }
  }

  width = header.size
  var columns = List.filled(positions.size, List<Cell>()), lines = List<Int>()
  while next_row(edit reader, header) {
    // The columns have the rows that have been read, and the reader has the rest.
    invariant lines.size <= rows.size
      and rows[lines.size..] == rows_below(width, reader.remaining())
      and are_columns(columns, positions, rows[..lines.size])
    invariant every row in rows[..lines.size] { not has_headings(row, header) }

    // With just one column, a blank line is how a spreadsheet writes an empty cell.
    if reader.row is [""] and width > 1 { continue }
    if reader.row.size != width {
      fail csv.ParseError { line: reader.line, kind: :wrong_cell_count }
    }

    prove not has_headings(rows[lines.size], header) by {
      if has_headings(rows[lines.size], header) {
        headings_as_read(rows[lines.size], reader.row, header)
      }
    }

    for at, position in positions {
      invariant every k in 0..at { are_cells(columns[k], positions[k], rows[..lines.size + 1]) }

      text = cleaned(reader.row[position])
      columns[at].push(Cell { line: reader.line, text })
    }

    lines.push(reader.line)
  }

  Body { lines, columns }
}

// Returns false if no row is left. Every row below the header is read by this, and it's the one
// place that refuses a repeat.
inline fn next_row(edit reader: csv.Reader, header: [Text]) -> Bool {
  if not reader.next() { return false }
  if repeats_header(reader.row, header) { fail Problem.repeated_header(reader.line) }
  true
}

fn repeats_header(row: [Text], header: [Text]) -> Bool {
  row.size == header.size
    and row.size > 0
    and (cleaned(row[0]) == header[0] or cleaned(row[0].trim_prefix("\u{feff}")) == header[0])
    and every at in 1..row.size { cleaned(row[at]) == header[at] }
}

// A fault in the CSV can hide a repeat. A row of the wrong length may have come first, or the
// repeat may itself be the fault, since the csv library refuses a quote after a byte-order mark. So
// this goes through the rows again without such marks, as far as their quotes make sense.
fn refuse_hidden_repeat(text: Str, header: [Text]) {
  unmarked = text.replace("\n\u{feff}\"", "\n\"")
  var reader = reader_of(unmarked)
  {
    _ = read_header(edit reader)
    while next_row(edit reader, header) {}
  } catch csv.ParseError(_) {}
}
