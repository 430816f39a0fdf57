// Reads the variables that a model uses from a CSV table, each as numbers or as a category.
import ./syntax { cleaned }
import ./table_meaning {
  declares, has_cell, is_column, is_repeat, is_written_as, names_level, obeys, rows_of,
}
import ./table_problem { Problem }
import ./table_rows
import ./variable { Variable }

pub type Dataset {
  pub readonly row_count: Size,
  pub readonly variables: Map<Text, Variable>,
  lines: List<Int>,  // each row's line in the table
}
  // Each variable has one value for each row.
  claim every _, variable in @variables { variable.row_count() == @row_count }

pub fn Dataset.variable(self, name: Str) -> read Variable {
  @variables.get(name) else panic("each of the model's variables was read")
}

// Fails at a number with a nonzero digit more than this many places before or after the point.
pub fn Dataset.check_places(self, places: Size) {
  for name, variable in @variables {
    if variable is :numeric(values)
        and values.find_where(value => not value.is_within(places)) is some(row) {
      fail Problem.too_many_places(name, @lines[row], places)
    }
  }
}

// What the user has said about the columns. Each pair is a column's name and one of its levels, and
// makes that column a category too.
pub data Choices {
  categories: List<Text> = [],
  baselines: List<(Text, Text)> = [],
  not_missing: List<(Text, Text)> = [],
}

// Whether the dataset has each of the table's rows, and each of these columns.
pub spec fn Dataset.is_read_from(self, text: [u8], names: [Text]) -> Bool {
  @row_count == rows_of(text).size - 1 and every name in names {
    @variables.get(name) is some(variable) and is_column(variable, name, rows_of(text))
  }
}

// The table has to have a column for each `stray` name too, but those aren't read.
pub fn read(text: Str, names: [Text], choices: Choices, stray: [Text] = []) -> Dataset {
  claim if succeeds { result.is_read_from(text, names) }

  // A row that repeats the header is never counted as data.
  claim if succeeds {
    every at in 1..=result.row_count { not is_repeat(rows_of(text)[at], rows_of(text)[0]) }
  }

  // Each choice reaches the column that it names.
  claim if succeeds {
    every name in names {
      result.variables.get(name) is some(variable) and obeys(variable, name, choices)
    }
  }

  header = table_rows.header_of(text)
  (categories, baselines) = choices.by_name()
  named_levels = choices.named_levels()
  for name in categories { _ = position_of(name, header) }
  positions = names.map(name => position_of(name, header))
  if stray.first_where(name => not header.has(name)) is some(name) { fail Problem.no_column(name) }

  prove every at in 0..names.size { has_cell(rows_of(text)[0], positions[at], names[at]) }
  table_rows.Body { lines, columns } = table_rows.body_of(text, header, positions)
  row_count = lines.size
  if row_count == 0 { fail Problem.no_rows }

  var variables = Map<Text, Variable>()
  for at, name in names {
    invariant every done in names[..at] {
      variables.get(done) is some(variable)
        and is_column(variable, done, rows_of(text))
        and obeys(variable, done, choices)
    }

    variable =
      Variable.of(name, columns[at], categories.has(name), baselines.get(name), named_levels)

    // Each value comes from its own row's cell.
    prove every row in 0..row_count {
      has_cell(rows_of(text)[row + 1], positions[at], columns[at][row].text)
        and variable.holds(row, columns[at][row].text)
    }

    variables[name] = variable
  }

  Dataset { row_count, variables, lines }
}

// Returns the declared categories and the chosen baselines, under their cleaned names.
fn Choices.by_name(self) -> (Set<Text>, Map<Text, Text>) {
  claim if succeeds {
    every name: Text { result.0.has(name) == declares(self, name) }
  }

  claim if succeeds {
    every choice in @baselines {
      every name: Text {
        if is_written_as(name, choice.0) {
          result.1.get(name) is some(level) and is_written_as(level, choice.1)
        }
      }
    }
  }

  var categories = Set.of(@categories.map(name => cleaned(name)))
  var baselines = Map<Text, Text>()
  for (name, level) in @baselines {
    if baselines.has(cleaned(name)) { fail Problem.two_baselines(name) }
    baselines[cleaned(name)] = cleaned(level)
    categories.add(cleaned(name))
  }

  for (name, _) in @not_missing { categories.add(cleaned(name)) }

  (categories, baselines)
}

// Returns each level that's named outright, after the name of its column. Both are cleaned.
fn Choices.named_levels(self) -> Set<(Text, Text)> {
  claim every name: Text {
    every level: Text { result.has((name, level)) == names_level(self, name, level) }
  }

  Set.of((@baselines + @not_missing).map(((name, level)) => (cleaned(name), cleaned(level))))
}

fn position_of(name: Text, header: [Text]) -> Int {
  claim if succeeds {
    0 <= result < header.size
      and every at in 0..header.size { (header[at] == name) == (at == result) }
  }

  position = header.find(name) else fail Problem.no_column(name)
  if header[position + 1..].has(name) { fail Problem.two_columns(name) }

  position
}
