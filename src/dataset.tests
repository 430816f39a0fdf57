import csv

// Reads the column x, and describes it.
fn described(text: Str, choices: Choices = Choices {}) -> Text {
  dataset = read(text, ["x"], choices) catch Problem(problem) { return problem.message() }
  match dataset.variable("x") {
    :numeric(numbers) => numbers.map(value => value.text()).join(" ")
    :category(category) => "{category.levels.join("|")} {category.row_levels}"
  }
}

const odd_cells: List<Text> = ["", " ", "w", " w", "X", "NA", "1", `""`, "\"a,\n\nb\""]

// Reading the rows.

test "spaces, line endings and ways of typing an accent don't matter" {
  expect described("\u{feff}w, x \r\n1, 2\r\n\r\n3,4") == "2 4"
  expect described("\u{feff}{each("", "\r\n\n")}\"x\"\n2\n") == "2"
  expect described("x\nPeru\u{301}\n Per\u{fa} \n") == "Per\u{fa} [0, 0]"
}

test "a heading may be repeated among the columns that the model doesn't use" {
  expect described("other,x,other\na,1,b\n") == "1"
}

test "nothing in the other columns changes how x is read" (others: List<([u8; 3], Bool)>) {
  var lines: List<Text> = ["x", "1", "2"]
  for (picks, is_before) in others {
    for at, edit line in lines {
      cell = odd_cells[picks[at] % odd_cells.size]
      line = if is_before { "{cell},{line}" } else { "{line},{cell}" }
    }
  }

  expect described(lines.join("\n")) == "1 2"
}

test "a table without the data is refused" {
  expect described(each("", "x\n")) == "the table has no rows of data"
  expect described("X\n1\n") == "the table has no column called x"
  expect described("x\n1\n", Choices { categories: ["z"] }) == "the table has no column called z"
  expect described("x\n1\n", Choices { not_missing: [("z", "NA")] })
    == "the table has no column called z"
  expect described("x, x\n1,2\n") == "the table has more than one column called x"
  expect described("w,x\n{each("1", "1,2,3")}\n") fails csv.ParseError {
    kind: :wrong_cell_count,
    line: 2,
  }
}

test "a row that only resembles the header is data" {
  expect described("w,x\n{each("W", "x", "w\u{feff}", " \u{feff}w")},x\n") == "x [0]"
  expect described("w,x\nw,\u{feff}x\n") == "\u{feff}x [0]"
}

test "a repeated header is refused after a missing column, or a quote that spoils the rest" {
  expect described("w\nw\n") == "the table has no column called x"
  expect described("x\n1\"\nx\n") fails csv.ParseError { kind: :bare_quote, line: 2 }
  expect described("x\n\u{feff}\"w\"\n") fails csv.ParseError { kind: :bare_quote, line: 2 }
}

test "a stray name needs a column, which is checked after the model's and before any cell" {
  expect read("x,w,w\n1,NA,\n", ["x"], Choices {}, ["w"]).variables.keys() == ["x"]
  expect read("x\nNA\n", ["x"], Choices {}, ["w"]) fails Problem.no_column("w")
  expect read("z\n1\n", ["x"], Choices {}, ["w"]) fails Problem.no_column("x")
}

test "the choices are checked first, and their columns in the order of their kinds" {
  expect described("w\n1\n", Choices { categories: ["c"], baselines: [("b", "1"), ("b", "2")] })
    == "b is given more than one baseline"

  named = Choices { baselines: [("b", "1")], not_missing: [("n", "NA")] }
  expect described("w\n1\n", Choices { ..named, categories: ["c"] })
    == "the table has no column called c"
  expect described("w\n1\n", named) == "the table has no column called b"
  expect described("b\n1\n", named) == "the table has no column called n"
}

test "a damaged table never causes a panic" (position: u16, new_char: Char) {
  var chars = "x,w\n1.5e2,\"a,b\"\n-3,c\n".char_list()
  chars[position % chars.size] = new_char
  _ = described(chars.map(c => "{c}").join("")) catch _ { return }
}

// Numbers and categories.

test "a column of numbers is numeric, and a column of words is a category" {
  expect described("x,unused\n1.50,\n-2,NA\n") == "1.5 -2"
  expect described("x\nsouth\nnorth\nsouth\n") == "north|south [1, 0, 1]"
}

test "numeric codes can be declared a category" {
  expect described("x\n10\nother\n2\nZA\n02\n", Choices { categories: ["x"] })
    == "02|2|10|ZA|other [2, 4, 1, 3, 0]"
  expect described("x\n10\nother\n2\nNA\n02\n", Choices { not_missing: [("x", "NA")] })
    == "02|2|10|NA|other [2, 4, 1, 3, 0]"
}

test "long codes come in numeric order too" {
  expect described("x\n10000000000000001\n9999999999999999\n", Choices { categories: ["x"] })
    == "9999999999999999|10000000000000001 [1, 0]"
}

test "a baseline can be chosen" {
  expect described("x\n1\n2\n3\n", Choices { baselines: [("x", "3")] }) == "3|1|2 [1, 2, 0]"
  expect described("x\na\n", Choices { baselines: [("x", "b")] })
    == "x is never \"b\", so that can't be its baseline"
  expect described("x\na\nb\n", Choices { baselines: [("x", "a"), ("x", "b")] })
    == "x is given more than one baseline"
}

test "a choice about a column that the model doesn't use has no effect" {
  choices = each(
    Choices { categories: ["w"] },
    Choices { baselines: [("w", "absent")] },
    Choices { not_missing: [("w", "NA")] },
  )
  expect described("w,x\n,2\n1,3\n", choices) == "2 3"
}

test "a number with too many places is found by its line, but a level isn't" {
  text = "w,x,note\n1e9,1,\"a\nb\"\n\n2,0.001,\n3,1e9,\n"
  sheet = read(text, ["w", "x"], Choices { categories: ["w"] })
  expect sheet.check_places(2) fails Problem.too_many_places("x", 5, 2)
  expect sheet.check_places(9) fails Problem.too_many_places("x", 6, 9)
  sheet.check_places(10)
}

// Missing values.

test "missing and mistyped values are refused" {
  expect described("w,x\n1,2\n\n3, \n") == "line 4: x has no value"
  expect described("w,x\n1,\n", Choices { categories: ["x"] }) == "line 2: x has no value"
  expect described("x\n{each("1", "a")}\nNA\n").starts_with("line 3: x is \"NA\", which means")
  expect described("x\n10\n1O\n").starts_with("x is a number on line 2, but \"1O\" on line 3")
}

test "a blank line in a table of one column is a missing value" {
  expect described("x\n1\n\n3\n") == "line 3: x has no value"
  expect described("x\r\n1\r\n3\r\n\r\n") == "line 4: x has no value"
}

test "each mark for a missing value is refused, unless a choice names it" {
  mark = each("NA", "N/A", "#N/A", "NaN", "nan", "NULL", ".")
  expect described("x\n{mark}\n").starts_with("line 2: x is \"{mark}\", which means missing")
  expect described("x\n{mark}\n", Choices { categories: ["x"] })
    .starts_with("line 2: x is \"{mark}\", which means missing")
  expect described("x\n{mark}\n", Choices { not_missing: [("x", mark)] }) == "{mark} [0]"
  expect described("x\n{mark}\n", Choices { baselines: [("x", mark)] }) == "{mark} [0]"
}

test "a mark is one in any mix of capitals" (is_capital: [Bool; 4]) {
  lowered = each("na", "n/a", "#n/a", "nan", "null")
  var mark = ""
  for at in 0..lowered.size {
    letter = lowered[at..at + 1]
    mark.add(if is_capital[at] { letter.upper_ascii() } else { letter })
  }

  expect described("x\nnorth\n{mark}\n").starts_with("line 3: x is \"{mark}\", which means missing")
}

test "a word that only resembles a mark is a level" {
  word = each("N", "Nana", "N.A.", "#NA", "none", "nul", "..", "-", "ña")
  expect described("x\n{word}\n") == "{word} [0]"
}

test "a choice allows just that spelling, in just that column" {
  pair = each(("x", "na"), ("x", "NULL"), ("x", ""), ("w", "NA"))
  choices = each(
    Choices { categories: ["x"], not_missing: [pair] },
    Choices { categories: ["x"], baselines: [pair] },
  )
  expect described("w,x\nNA,ZA\nNA,NA\n", choices).starts_with("line 3: x is \"NA\", which means")
}

test "several marks can be allowed, and each more than once" {
  not_missing: List<(Text, Text)> = [("x", "NA"), (" x ", " . "), ("x", "NA"), ("x", "null")]
  expect described("x\nNA\n.\nnull\n", Choices { baselines: [("x", "null")], not_missing })
    == "null|.|NA [2, 1, 0]"
}

test "a text that isn't missing makes its column a category, though it's absent or no mark" {
  expect described("x\n10\n2\n", Choices { not_missing: [("x", each("NA", "2", "other", ""))] })
    == "2|10 [1, 0]"
}

test "no choice allows an empty cell" {
  choices = each(Choices { not_missing: [("x", "")] }, Choices { baselines: [("x", " ")] })
  expect described("w,x\n1,a\n2, \n", choices) == "line 3: x has no value"
}

// Amounts.

test "an amount is refused among numbers or words too" {
  expect described("x\n{each("950", "north")}\n $5 \n12%\n")
    .starts_with("line 3: x is \"$5\", which looks like an amount")
}

test "an amount is a level only if a choice names its own column" {
  name = each("x", "w")
  choices = each(
    Choices { categories: [name] },
    Choices { baselines: [(name, "10%")] },
    Choices { not_missing: [(name, "NA")] },
  )
  description = described("w,x\n10%,25%\n10%,10%\n", choices)
  if name == "x" {
    expect description == "10%|25% [1, 0]"
  } else {
    expect description.starts_with("line 2: x is \"25%\", which looks like an amount")
  }
}
