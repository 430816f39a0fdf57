part of table_rows

// Whether the row repeats a header that has been read as these texts.
spec fn has_headings(row: [List<u8>], header: [Text]) -> Bool {
  row.size == header.size and every at in 0..row.size {
    has_cell(row, at, header[at]) or has_cell([csv.without_bom(row[at], at == 0)], 0, header[at])
  }
}

proof fn repeat_has_headings(row: [List<u8>], first: [List<u8>], header: [Text]) {
  require first.size == header.size, every at in 0..header.size { has_cell(first, at, header[at]) }
  require is_repeat(row, first)
  claim has_headings(row, header)
}

proof fn headings_as_read(cells: [List<u8>], row: [Text], header: [Text]) {
  require cells.size == row.size > 0, every at in 0..row.size { cells[at] == row[at].bytes }
  require has_headings(cells, header)
  claim is_written_as(header[0], row[0]) or is_written_as(header[0], row[0].trim_prefix("\u{feff}"))
  claim every at in 1..row.size { is_written_as(header[at], row[at]) }
}
