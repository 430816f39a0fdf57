// Tables for the tests, whose columns are a to d.
import random
import ./sample_formulas { letters }

// In `full_table`, a, b and c are categories with p as their baseline, and d is numeric.
pub fn values_of(name: Str) -> List<Text> {
  if name == "a" { ["p", "q", "r"] } else if name == "d" { ["2", "5"] } else { ["p", "q"] }
}

pub fn full_rows() -> List<List<Text>> {
  var rows: List<List<Text>> = [[]]
  for name in letters[..4] {
    rows = rows.flat_map(row => values_of(name).map(value => row + [value]))
  }

  rows
}

// Has a row for every combination of values.
pub fn full_table() -> Text {
  "a,b,c,d\n" + full_rows().map(row => row.join(",")).join("\n")
}

// a, b and c are categories, and d is a number of tenths.
pub fn random_rows(edit rng: random.Rng) -> List<Text> {
  List.filled_by(1 + rng.below(16), _ => {
    levels = [3, 2, 2].map(count => ["p", "q", "r"][rng.below(count)])
    "{levels.join(",")},{["0", "0.1", "-0.2", "1", "3e-1"][rng.below(5)]}"
  })
}

pub fn table_of(rows: [Text]) -> Text { "a,b,c,d\n{rows.join("\n")}" }
