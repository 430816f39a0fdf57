// Which tables are refused, and which only look as if they should be.
import random
import server/scenarios { CommandResult, run_command, write_file }
import ../main { printed, refused, survey, with_tool }

fn refused_mark(line: Int, name: Str, mark: Str) -> CommandResult {
  refused(
    "standard input: line {line}: {name} is \"{mark}\", which means missing. "
      + "If it's a level, say so with --not-missing NAME=TEXT"
  )
}

fn refused_amount(line: Int, name: Str, amount: Str) -> CommandResult {
  refused(
    "standard input: line {line}: {name} is \"{amount}\", which looks like an amount. "
      + "Write plain numbers, or if it's a level, name the column with --category"
  )
}

fn refused_repeat(line: Int) -> CommandResult {
  refused(
    "standard input: line {line} repeats the header. Delete it, or if it's data, rename a heading"
  )
}

// Each list has the ways to write one heading.
const headings_as_written: List<List<Text>> = [
  ["a", " a\u{a0}", `"a"`],
  ["Per\u{fa}", "Peru\u{301}", "\" Per\u{fa}\""],
  ["7", "7 ", `"7"`],
]

fn written_header(edit rng: random.Rng, width: Int) -> Text {
  mark = if rng.below(2) == 0 { "\u{feff}" } else { "" }
  mark + headings_as_written[..width].map(ways => ways[rng.below(ways.size)]).join(",")
}

// The table as a whole.

test "a bad table is refused before anything is printed" with scenarios {
  with_tool(() => {
    expect run_command("columns aid gone.csv") == refused("\"gone.csv\": no such file or folder")
    expect run_command("columns age survey.csv")
      == refused("survey.csv: the table has no column called age")
    expect run_command("columns x -", input: "x,y\n1,2\n,3\n")
      == refused("standard input: line 3: x has no value")
    expect run_command("columns x -", input: "x,y\n1\n")
      == refused("standard input: a row has a different number of cells than the header, on line 2")
    write_file("latin.csv", [u8('x'), '\n', 0xe9])
    expect run_command("columns x latin.csv") == refused("latin.csv: the table isn't UTF-8")
    expect run_command("columns region survey.csv --baseline south")
      == refused("--baseline takes NAME=LEVEL")
    expect run_command("columns 0 survey.csv") == refused("the model has no columns")
  })
}

test "fits refuses what columns would, in either formula" with scenarios {
  (formula, option) = each(
    ("y ~ a +", ""),
    ("y ~ y", ""),
    ("y ~ 0", ""),
    ("y ~ absent", ""),
    ("y ~ mark", ""),
    ("y ~ amount", ""),
    ("y ~ mixed", ""),
    ("y ~ empty", "--category empty"),
    ("y ~ a", "--baseline a=9"),
    ("y ~ a", "--baseline a"),
    ("y ~ a", "--not-missing absent=NA"),
  )
  formulas = each("'{formula}' 'y ~ 1'", "'y ~ 1' '{formula}'")
  input = "a,mark,amount,mixed,empty\n1,NA,$5,1,\n2,ZA,$7,x,\n"
  with_tool(() => {
    run = run_command("fits {formulas} - {option}", input)
    expect run.exit_code == 2 and run.stdout == ""
    expect run == run_command("columns '{formula}' - {option}", input)
    expect run == run_command("columns '{formula}' - {option} --drop-redundant", input)
  })
}

test "the response's cells aren't checked" with scenarios {
  with_tool(() => {
    expect run_command("columns 'y ~ 0 + x' -", input: "y,x\nNA,1\n$5,2\n,3\n")
      == printed("x\n1\n2\n3")
  })
}

// A repeated header.

test "a survey that's joined to itself is refused" with scenarios {
  command = each("columns 'income ~ region' -", "fits 'income ~ aid' 'income ~ aid + region' -")
  with_tool(() => {
    expect run_command(command, input: "{survey}\n{survey}\n") == refused_repeat(5)
  })
}

test "a header is repeated in spite of a byte-order mark and spaces" with scenarios {
  input = "\u{feff}region,wave\r\nnorth,1\r\nsouth,1\r\n\u{feff}region, wave\r\nnorth,2\r\n"
  with_tool(() => {
    expect run_command("columns 'y ~ region + wave' - --category wave", input) == refused_repeat(4)
  })
}

test "a quoted repeat of the header is refused ahead of a mark and a short row" with scenarios {
  input = "\"aid\",\"region\"\n10,north\nNA,south\n4\n\u{feff}\"aid\",\"region\"\n7,east\n"
  with_tool(() => {
    expect run_command("columns 'y ~ aid + region' -", input) == refused_repeat(5)
  })
}

test "a row with only some of the headings in it is data" with scenarios {
  input = "treated,village\ntreated,Abu\ncontrol,village\ntreated,Cam\n"
  with_tool(() => {
    expect run_command("columns 'y ~ treated' -", input)
      == printed("(Intercept),treated[treated]\n1,1\n1,0\n1,1")
  })
}

test "however tables are joined, the first repeat of the header is what's refused" (seed: u64)
    with scenarios {
  var rng = random.new(seed)
  width = 1 + rng.below(3)
  ending = if rng.below(2) == 0 { "\n" } else { "\r\n" }
  cells: List<Text> = ["north", "south", "1", "", "NA", "$5", "1e400", "\"x\ny\"", "too,many"]
  parts = List.filled_by(2 + rng.below(2), _ => {
    var part = written_header(edit rng, width) + ending
    for _ in 0..rng.below(3) {
      part.add(List.filled_by(width, _ => cells[rng.below(cells.size)]).join(",") + ending)
    }

    part
  })

  command = ["columns a", "columns 1", "columns a --drop-redundant", "fits a 1"][rng.below(4)]
  option = ["", "--category a", "--baseline a=a", "--not-missing a=a"][rng.below(4)]
  with_tool(() => {
    expect run_command("{command} - {option}", input: parts.join(""))
      == refused_repeat(parts[0].count("\n") + 1)
  })
}

// Missing values.

test "choosing a baseline doesn't hide a missing value" with scenarios {
  with_tool(() => {
    run = run_command("columns region - --baseline region=south", input: "region\nNA\nsouth\n")
    expect run == refused_mark(2, "region", "NA")
    expect run_command(
      "columns 'y ~ region' - --baseline region=south",
      input: "region,aid\nnorth,1\nsouth,2\nn/a,3\n",
    ) == refused_mark(4, "region", "n/a")
  })
}

test "declaring a category doesn't hide a missing value" with scenarios {
  with_tool(() => {
    expect run_command(
      "columns 'y ~ wave + aid' - --category wave",
      input: "wave,aid\n1,10\nNA,4\n2,7\n",
    ) == refused_mark(3, "wave", "NA")
  })
}

test "NA is a level, with no warning, if an option names it" with scenarios {
  with_tool(() => {
    expect run_command(
      "columns 'y ~ aid*country' - --not-missing country=NA --baseline country=ZA",
      input: "country,aid,note\nZA,10,NA\nNA,2.5,\nBW,4,null\n",
    )
      == printed("""
        (Intercept),aid,country[BW],country[NA],aid:country[BW],aid:country[NA]
        1,10,0,0,0,0
        1,2.5,0,1,0,2.5
        1,4,1,0,4,0
        """)
    expect run_command(
      "columns 'y ~ country + wave' - --baseline country=NA --not-missing wave=NULL",
      input: "country,wave\nBW,1\nNA,2\nZA,10\nNA,1\n",
    )
      == printed("""
        (Intercept),country[BW],country[ZA],wave[2],wave[10]
        1,1,0,0,0
        1,0,0,1,0
        1,0,1,0,1
        1,0,0,0,0
        """)
  })
}

test "allowing NA in one column excuses no other column, and no other spelling" with scenarios {
  with_tool(() => {
    expect run_command(
      "columns 'y ~ country + origin' - --not-missing country=NA --category origin",
      input: "country,origin\nNA,ZA\nZA,NA\n",
    ) == refused_mark(3, "origin", "NA")
    expect run_command(
      "columns 'y ~ country' - --not-missing country=NA",
      input: "country,aid\nNA,1\nZA,2\nna,3\n",
    ) == refused_mark(4, "country", "na")
  })
}

test "--not-missing can be repeated, and is read as --baseline is" with scenarios {
  with_tool(() => {
    expect run_command(
      "columns '`a=b`' - --not-missing '` a=b `= NA ' --not-missing '`a=b`=.'",
      input: "a=b\nNA\n.\n",
    ) == printed("(Intercept),`a=b`[NA]\n1,1\n1,0")
    expect run_command("columns region survey.csv --not-missing {each("NA", "'`a=b`'")}")
      == refused("--not-missing takes NAME=TEXT")
    expect run_command("columns region survey.csv --not-missing country=NA")
      == refused("survey.csv: the table has no column called country")
  })
}

test "whatever the options, a mark for a missing value is refused unless it's named"
    with scenarios {
  mark = each("NA", "N/A", "#N/A", "NaN", "nan", "NULL", ".", "n/a", "null")
  other = each("1", "north")
  option = each(
    "",
    "--category x",
    "--baseline x={other}",
    "--baseline 'x={mark}'",
    "--not-missing x={other}",
    "--not-missing 'x={mark}'",
  )
  with_tool(() => {
    run = run_command("columns x - {option}", input: "x\n{other}\n{mark}\n")
    if option.contains(mark) {
      expect run.exit_code == 0 and run.stderr == ""
    } else {
      expect run == refused_mark(3, "x", mark)
    }
  })
}

// Amounts.

test "amounts don't turn into indicators unnoticed" with scenarios {
  with_tool(() => {
    expect run_command("columns aid -", input: "aid\n\"1,200\"\n\"3,400\"\n")
      == refused_amount(2, "aid", "1,200")
    expect run_command(
      "columns 'y ~ region + aid' -",
      input: "region,aid\nnorth,\"1,200\"\nsouth,\"2,400\"\nnorth,\"3,100\"\n",
    ) == refused_amount(2, "aid", "1,200")
  })
}

test "10% can be the name of a group, with no warning" with scenarios {
  with_tool(() => {
    expect run_command(
      "columns 'y ~ subsidy' - --category subsidy",
      input: "subsidy,cost\n10%,$5\n25%,$7\n10%,$6\n50%,$9\n",
    ) == printed("(Intercept),subsidy[25%],subsidy[50%]\n1,0,0\n1,1,0\n1,0,0\n1,0,1")
  })
}

test "however amounts are written, they're read as numbers or refused" with scenarios {
  before = each("", "-", "\u{2212}", "$", "-€ ")
  after = each("", ".5", ",5", ",200.50", "\u{202f}200", "'200", "%", " ₹", "٣٫٥")
  with_tool(() => {
    run = run_command("columns 0+x -", input: "x\n\"{before}1{after}\"\n\"{before}2{after}\"\n")
    if before is "" | "-" and after is "" | ".5" {
      expect run == printed("x\n{before}1{after}\n{before}2{after}")
    } else {
      expect run == refused_amount(2, "x", "{before}1{after}")
    }
  })
}

// Numbers with too many places.

test "fits refuses a digit too far from the point, which columns accepts" with scenarios {
  cell = each("1e400", "1.5e-400", "1e99999999999999999999")
  formulas = each("'y ~ aid' 'y ~ aid + size'", "'y ~ aid + size' 'y ~ aid'")
  input = "aid,size,note\n1,3,1e999\n2,5,NA\n4,{cell},\n5,2,x\n"
  with_tool(() => {
    expect run_command("fits {formulas} -", input)
      == refused("standard input: line 4: size has a digit more than 400 places from the point")
    expect run_command("fits {formulas} - --category size", input).exit_code == 1
    expect run_command("columns size -", input).exit_code == 0
  })
}

test "--drop-redundant refuses a digit too far from the point" with scenarios {
  input = "aid,size\n1,3\n2,5\n4,{each("1e400", "1.5e-400", "1e99999999999999999999")}\n5,2\n"
  with_tool(() => {
    expect run_command("columns 'y ~ aid + size' - --drop-redundant", input)
      == refused("standard input: line 4: size has a digit more than 400 places from the point")
  })
}
