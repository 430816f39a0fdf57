// Slow, plain models that the tests check the real code against. They share none of its code.
import ./sample_formulas { letters }
import ./sample_tables { full_rows, values_of }

// Returns a term's columns over `full_table`, each as its parts, such as "a[q]" and "d".
pub fn term_columns(mask: Int, is_present: fn(Int) -> Bool) -> List<List<Text>> {
  var columns: List<List<Text>> = [[]]
  for bit, name in letters[..4] {
    if ((mask >> bit) & 1) == 0 { continue }
    levels = values_of(name).filter(level => level != "p" or not is_present(mask - (1 << bit)))
    parts: List<Text> = if name == "d" { ["d"] } else { levels.map(level => "{name}[{level}]") }
    columns = columns.flat_map(column => parts.map(part => column + [part]))
  }

  columns
}

// Returns such a column's value in each row of `full_table`.
pub fn column_values(parts: [Text]) -> List<Int> {
  full_rows().map(row => {
    known: List<Text> = ["a[{row[0]}]", "b[{row[1]}]", "c[{row[2]}]", "d"]
    if not parts.all(part => known.has(part)) { return 0 }
    if parts.has("d") { row[3].to_int() else panic("d is numeric") } else { 1 }
  })
}

// Counts the independent columns, by elimination modulo a large prime.
pub fn rank(columns: [List<Int>]) -> Int {
  var independent = List<(Int, List<Int>)>()
  for column in columns {
    var rest = copy column
    for (pivot, other) in independent {
      scale = rest[pivot]
      for at, edit value in rest {
        value = (value * other[pivot] - other[at] * scale).floor_mod(1_000_000_007)
      }
    }

    if rest.find_where(value => value != 0) is some(pivot) { independent.push((pivot, rest)) }
  }

  independent.size
}
