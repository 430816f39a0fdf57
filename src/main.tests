// Runs the real main on a simulated machine. The tests in command_tests/ share these helpers.
import random
import server/scenarios { CommandResult, run_command, start_command, write_file }
import ./test_helpers/sample_formulas

pub const survey = """
  income,aid,region,wave
  210,10,north,1
  340,0,south,2
  185,2.5,east,2
  """

pub fn with_tool(scene: fn()) {
  scenarios.run(main, autostart: false, files: [("survey.csv", survey)], scene)
}

pub fn printed(lines: Str) -> CommandResult { CommandResult { stdout: "{lines}\n" } }

pub fn refused(message: Str) -> CommandResult {
  CommandResult { exit_code: 2, stderr: "formula: {message}\n" }
}

pub fn warned(messages: [Text]) -> Text {
  messages.map(message => "formula: warning: {message}\n").join("")
}

fn left_out(headings: Str, lines: Str) -> CommandResult {
  CommandResult { ..printed(lines), stderr: "formula: left out: {headings}\n" }
}

test "--drop-redundant leaves out a combination that never occurs" with scenarios {
  with_tool(() => {
    write_file(
      "survey.csv",
      """
        income,region,sex
        210,north,f
        185,north,m
        340,south,f
        305,north,f
        220,south,f
        """,
    )
    expect run_command("columns 'income ~ region*sex' survey.csv --drop-redundant") == left_out(
      "region[south]:sex[m]",
      """
        (Intercept),region[south],sex[m]
        1,0,0
        1,0,1
        1,1,0
        1,0,0
        1,1,0
        """,
    )
  })
}

test "--drop-redundant has no tolerance" with scenarios {
  with_tool(() => {
    input = """
      cash,food,total,written
      0.1,0.2,0.3,0.3
      1,5,6,6
      2.5,1e1,12.5,12.5
      4,0.7,4.7,4.7
      7,3,10,10.000000000000000000000000000001
      """
    expect run_command("columns 'y ~ cash + food + total + written' - --drop-redundant", input)
      == left_out(
        "total",
        """
          (Intercept),cash,food,written
          1,0.1,0.2,0.3
          1,1,5,6
          1,2.5,10,12.5
          1,4,0.7,4.7
          1,7,3,10.000000000000000000000000000001
          """,
      )
  })
}

test "--drop-redundant isn't misled by a difference that's a multiple of a prime" with scenarios {
  input = "paid,planned,total\n1,1,2\n2,2147483649,2147483651\n3,3,6\n"
  with_tool(() => {
    expect run_command("columns 'y ~ 0 + paid + planned + total' - --drop-redundant", input)
      == left_out("total", "paid,planned\n1,1\n2,2147483649\n3,3")
  })
}

test "--drop-redundant quotes a heading that has a comma" with scenarios {
  input = "aid,region\n0,east\n0,north\n4.50,\"south, coast\"\n"
  with_tool(() => {
    expect run_command("columns 'y ~ 0 + aid:region' - --drop-redundant", input) == CommandResult {
      stdout: "aid:region[east],\"aid:region[south, coast]\"\n0,0\n0,0\n0,4.5\n",
      stderr: warned([
        "redundant, but kept as a baseline that no simpler term covers: aid:region[east]",
      ]) + "formula: left out: aid:region[north]\n",
    }
  })
}

test "--drop-redundant works with the table's options" with scenarios {
  with_tool(() => {
    input = """
      camp,country,rain,size
      1,NA,30,4
      2,NA,45,6
      10,ZA,80,3
      1,NA,30,5
      2,NA,45,2
      10,ZA,80,7
      """
    options = "--drop-redundant --category camp --not-missing country=NA --baseline country=ZA"
    expect run_command("columns 'y ~ camp + country + rain + size' - {options}", input) == left_out(
      "country[NA], rain",
      """
        (Intercept),camp[2],camp[10],size
        1,0,0,4
        1,1,0,6
        1,0,1,3
        1,0,0,5
        1,1,0,2
        1,0,1,7
        """,
    )
  })
}

test "--drop-redundant doesn't warn of an overlap that it has removed" with scenarios {
  with_tool(() => {
    input = "region,sex\nnorth,f\nnorth,m\nsouth,f\nsouth,m\nnorth,f\n"
    expect run_command("columns 'y ~ 0 + region + sex' - --drop-redundant", input)
      == left_out("sex[m]", "region[north],region[south],sex[f]\n1,0,1\n1,0,0\n0,1,1\n0,1,0\n1,0,1")
  })
}

test "--drop-redundant still warns of a category with one level" with scenarios {
  with_tool(() => {
    expect run_command("columns a+x - --drop-redundant", input: "a,x\np,2\np,2\n")
      == CommandResult {
        stdout: "(Intercept)\n1\n1\n",
        stderr: """
          formula: warning: a has only one level, so its effect can't be estimated
          formula: left out: x

          """,
      }
  })
}

test "--drop-redundant says nothing if no column is redundant" with scenarios {
  with_tool(() => {
    input = "aid,region\n10,north\n0,south\n2.5,north\n7.25,south\n4,north\n"
    expect run_command("columns 'y ~ aid*region' - --drop-redundant", input) == printed("""
      (Intercept),aid,region[south],aid:region[south]
      1,10,0,0
      1,0,1,0
      1,2.5,0,0
      1,7.25,1,7.25
      1,4,0,0
      """)
  })
}

test "--drop-redundant keeps a baseline that no simpler term covers, and says so" with scenarios {
  command = "columns 'y ~ 0 + aid:region' - --drop-redundant"
  input = "aid,region\n0,east\n0,north\n4,south\n"
  with_tool(() => {
    expect run_command(command, input) == CommandResult {
      stdout: "aid:region[east],aid:region[south]\n0,0\n0,0\n0,4\n",
      stderr: "formula: warning: redundant, but kept as a baseline that no simpler term covers: "
        + "aid:region[east]\nformula: left out: aid:region[north]\n",
    }

    expect run_command("{command} --baseline region=south", input)
      == left_out("aid:region[east], aid:region[north]", "aid:region[south]\n0\n0\n4")
  })
}

test "what's left out is listed on one line, as fits lists it" with scenarios {
  input = "a,b\np,p\nq,\"x{each("\n", "\t", "\u{1b}[31m", ", ]")}y\"\np,p\n"
  with_tool(() => {
    (_, listed) = run_command("fits a+b a -", input).stdout.lines()[5].cut_text("first   ")
    expect run_command("columns a+b - --drop-redundant", input)
      == left_out(listed else panic("fits lists them"), "(Intercept),a[q]\n1,0\n1,1\n1,0")
  })
}

test "--drop-redundant refuses a model with no column left" with scenarios {
  with_tool(() => {
    expect run_command("columns 'y ~ 0 + aid' - --drop-redundant", input: "aid\n0\n0.00\n0\n")
      == refused("the model has no columns left, since each is all zeros")
  })
}

test "--drop-redundant doesn't go with --explain" with scenarios {
  with_tool(() => {
    expect run_command("columns 'y ~ aid' - --drop-redundant --explain", input: "aid\n1\n2\n4\n")
      == refused("--drop-redundant can't be used with --explain")
  })
}

test "no other command takes --drop-redundant" with scenarios {
  command = each("expand aid", "compact aid", "compare aid aid", "fits aid aid survey.csv")
  with_tool(() => {
    run = run_command("{command} --drop-redundant")
    expect run.exit_code == 2 and run.stdout == "" and run.stderr.contains("--drop-redundant")
  })
}

test "a mistyped removal is refused if there's a table to check it against" with scenarios {
  with_tool(() => {
    expect run_command("columns 'income ~ (aid + region)^2 - Region' survey.csv")
      == refused("survey.csv: the table has no column called Region")
  })
}

test "with no table, a mistyped removal gets a warning" with scenarios {
  with_tool(() => {
    expect run_command("compare 'y ~ b*a' 'y ~ a*b - a:B'") == CommandResult {
      stdout: "The models are the same:\n  y ~ 1 + a + b + a:b\n",
      stderr: warned(["B is removed but never added"]),
    }
  })
}

test "a stray name that the table has gets a warning, and its cells aren't checked" with scenarios {
  input = "aid,region,wave\n10,north,1\n2.5,south,NA\n4,north,\n"
  with_tool(() => {
    expect run_command("columns 'y ~ aid + (region - wave)' -", input) == CommandResult {
      stdout: "(Intercept),aid,region[south]\n1,10,0\n1,2.5,1\n1,4,0\n",
      stderr: warned(["wave is removed but never added"]),
    }
  })
}

fn lost_square(name: Str) -> Text {
  "{name} combined with itself is just {name}. To square it, give its square a column"
}

test "fits warns that a name's power is no square, and answers as before" with scenarios {
  with_tool(() => {
    expect run_command("fits 'income ~ aid + aid^2' 'income ~ aid' survey.csv") == CommandResult {
      stderr: warned([lost_square("aid")]),
      stdout: """
        On this table, the models fit the same values:
          rows                     3
          rank of the first        2 of 2
          rank of the second       2 of 2
          rank of both             2
          redundant in the first   nothing
          redundant in the second  nothing
          only the first fits      nothing
          only the second fits     nothing

        """,
    }
  })
}

test "compact warns of a name that's combined with itself" with scenarios {
  with_tool(() => {
    expect run_command("compact 'y ~ aid:region:aid'")
      == CommandResult { stdout: "y ~ aid:region\n", stderr: warned([lost_square("aid")]) }
  })
}

// Each command that warns, with F and G in place of its formulas.
const warning_commands: List<Text> = [
  "compact F",
  "compare F G",
  "columns F -",
  "columns F - --explain",
  "columns F - --drop-redundant",
  "fits F G -",
]

fn run_on(command: Str, formulas: [Text]) -> CommandResult {
  line = command.replace("F", "'{formulas[0]}'").replace("G", "'{formulas[1]}'")
  run_command(line, input: "a,b,c,d\np,p,1,2\np,q,3,5\n")
}

// The table lacks e, and it draws the warnings of one level, of an overlap and of too few rows.
test "a formula gets the answer of its terms written out, after a warning of each slip" (seed: u64)
    with scenarios {
  var rng = random.new(seed)
  command = warning_commands[rng.below(warning_commands.size)]
  spellings = List.filled_by(2, _ => sample_formulas.spelling(edit rng))
  formulas = spellings.map(spelling => "y ~{spelling.text}")
  given = spellings[..if command.contains("G") { 2 } else { 1 }]
  stray = Set.of(given.flat_map(spelling => spelling.removed.difference(spelling.added).keys()))
  squared = Set.of(given.flat_map(spelling => spelling.squared.keys()))
  warnings = warned(stray.keys().sorted().map(name => "{name} is removed but never added"))
    + warned(squared.keys().sorted().map(name => lost_square(name)))
  with_tool(() => {
    run = run_on(command, formulas)
    plain = run_on(command, formulas.map(formula => read_formula(formula).1.text()))
    if command.contains(" -") and stray.has("e") {
      expect run == refused("standard input: the table has no column called e")
    } else if plain.exit_code == 2 {
      expect run == plain
    } else if command == "compact F" {
      expect run.exit_code == 0 and run.stderr == warnings
      expect read_formula(run.stdout).1 == read_formula(plain.stdout).1
    } else {
      expect run == CommandResult { ..plain, stderr: warnings + plain.stderr }
    }
  })
}

test "a reader that goes away ends the tool with 141" with scenarios {
  with_tool(() => {
    process = start_command("expand a")
    process.close_output()
    expect process.wait_for_exit(1m) == 141
  })
}
