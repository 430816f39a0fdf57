// Reads the variables that a model uses from a CSV table, each as numbers or as a category.
import ./choices { Choices }
import ./table_meaning { has_cell, is_column, is_repeat, obeys, rows_of }
import ./table_problem { Problem }
import ./table_rows
import ./variable { Variable }

pub type Dataset {
  pub readonly row_count: Size,
  pub readonly variables: Map<Text, Variable>,
  lines: List<Int>,  // each row's line in the table
}
  // Each variable has one value for each row.
  claim every _, variable in @variables { variable.row_count() == @row_count }

pub fn Dataset.variable(self, name: Str) -> read Variable {
  @variables.get(name) else panic("each of the model's variables was read")
}

// Fails at a number with a nonzero digit more than this many places before or after the point.
pub fn Dataset.check_places(self, places: Size) {
  for name, variable in @variables {
    if variable is :numeric(values)
        and values.find_where(value => not value.is_within(places)) is some(row) {
      fail Problem.too_many_places(name, @lines[row], places)
    }
  }
}

// Whether the dataset has each of the table's rows, and each of these columns.
pub spec fn Dataset.is_read_from(self, text: [u8], names: [Text]) -> Bool {
  @row_count == rows_of(text).size - 1 and every name in names {
    @variables.get(name) is some(variable) and is_column(variable, name, rows_of(text))
  }
}

// The table has to have a column for each `stray` name too, but those aren't read. If it has
// several faults, the one that's refused is the first of these, in the order of the steps below:
// 1. no header, or one that isn't well-formed
// 2. two baselines for one column
// 3. no column or two for a name in the options, then in the model, and then none for a stray name
// 4. a repeated header, or else a row that isn't well-formed, or else no rows
// 5. a fault in the cells, a variable at a time
pub fn read(text: Str, names: [Text], choices: Choices, stray: [Text] = []) -> Dataset {
  claim if succeeds { result.is_read_from(text, names) }

  // A row that repeats the header is never counted as data.
  claim if succeeds {
    every at in 1..=result.row_count { not is_repeat(rows_of(text)[at], rows_of(text)[0]) }
  }

  // Each choice reaches the column that it names.
  claim if succeeds {
    every name in names {
      result.variables.get(name) is some(variable) and obeys(variable, name, choices)
    }
  }

  header = table_rows.header_of(text)
  chosen = choices.by_column()
  for name, _ in chosen { _ = position_of(name, header) }
  positions = names.map(name => position_of(name, header))
  if stray.first_where(name => not header.has(name)) is some(name) { fail Problem.no_column(name) }

  prove every at in 0..names.size { has_cell(rows_of(text)[0], positions[at], names[at]) }
  table_rows.Body { lines, columns } = table_rows.body_of(text, header, positions)
  row_count = lines.size
  if row_count == 0 { fail Problem.no_rows }

  var variables = Map<Text, Variable>()
  for at, name in names {
    invariant every done in names[..at] {
      variables.get(done) is some(variable)
        and is_column(variable, done, rows_of(text))
        and obeys(variable, done, choices)
    }

    variable = Variable.of(name, columns[at], chosen.get(name))

    // Each value comes from its own row's cell.
    prove every row in 0..row_count {
      has_cell(rows_of(text)[row + 1], positions[at], columns[at][row].text)
        and variable.holds(row, columns[at][row].text)
    }

    variables[name] = variable
  }

  Dataset { row_count, variables, lines }
}

fn position_of(name: Text, header: [Text]) -> Int {
  claim if succeeds {
    0 <= result < header.size
      and every at in 0..header.size { (header[at] == name) == (at == result) }
  }

  position = header.find(name) else fail Problem.no_column(name)
  if header[position + 1..].has(name) { fail Problem.two_columns(name) }

  position
}
