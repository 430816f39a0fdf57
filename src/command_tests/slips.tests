// How the commands treat a stray name, and a name that's combined with itself.
import random
import server/scenarios { CommandResult, run_command }
import ../main { refused, warned, with_tool }
import ../model
import ../parser
import ../test_helpers/sample_formulas

fn lost_square(name: Str) -> Text {
  "{name} combined with itself is just {name}. To square it, give its square a column"
}

// Each command that warns, with F and G in place of its formulas.
const warning_commands: List<Text> = [
  "compact F",
  "compare F G",
  "columns F -",
  "columns F - --explain",
  "columns F - --drop-redundant",
  "fits F G -",
]

fn run_on(command: Str, formulas: [Text]) -> CommandResult {
  line = command.replace("F", "'{formulas[0]}'").replace("G", "'{formulas[1]}'")
  run_command(line, input: "a,b,c,d\np,p,1,2\np,q,3,5\n")
}

fn model_of(formula: Str) -> model.Model { model.expand(parser.parse(formula)) }

test "a mistyped removal is refused if there's a table to check it against" with scenarios {
  with_tool(() => {
    expect run_command("columns 'income ~ (aid + region)^2 - Region' survey.csv")
      == refused("survey.csv: the table has no column called Region")
  })
}

test "with no table, a mistyped removal gets a warning" with scenarios {
  with_tool(() => {
    expect run_command("compare 'y ~ b*a' 'y ~ a*b - a:B'") == CommandResult {
      stdout: "The models are the same:\n  y ~ 1 + a + b + a:b\n",
      stderr: warned(["B is removed but never added"]),
    }
  })
}

test "a stray name that the table has gets a warning, and its cells aren't checked" with scenarios {
  input = "aid,region,wave\n10,north,1\n2.5,south,NA\n4,north,\n"
  with_tool(() => {
    expect run_command("columns 'y ~ aid + (region - wave)' -", input) == CommandResult {
      stdout: "(Intercept),aid,region[south]\n1,10,0\n1,2.5,1\n1,4,0\n",
      stderr: warned(["wave is removed but never added"]),
    }
  })
}

test "fits warns that a name's power is no square, and treats it as the name alone" with scenarios {
  with_tool(() => {
    expect run_command("fits 'income ~ aid + aid^2' 'income ~ aid' survey.csv") == CommandResult {
      stderr: warned([lost_square("aid")]),
      stdout: """
        On this table, the models fit the same values:
          rows                     3
          rank of the first        2 of 2
          rank of the second       2 of 2
          rank of both             2
          redundant in the first   nothing
          redundant in the second  nothing
          only the first fits      nothing
          only the second fits     nothing

        """,
    }
  })
}

test "compact warns of a name that's combined with itself" with scenarios {
  with_tool(() => {
    expect run_command("compact 'y ~ aid:region:aid'")
      == CommandResult { stdout: "y ~ aid:region\n", stderr: warned([lost_square("aid")]) }
  })
}

// The table lacks e, and it draws the warnings of one level, of an overlap and of too few rows.
test "a formula gets the answer of its terms written out, after a warning of each slip" (seed: u64)
    with scenarios {
  var rng = random.new(seed)
  command = warning_commands[rng.below(warning_commands.size)]
  spellings = List.filled_by(2, _ => sample_formulas.spelling(edit rng))
  formulas = spellings.map(spelling => "y ~{spelling.text}")
  given = spellings[..if command.contains("G") { 2 } else { 1 }]
  stray = Set.of(given.flat_map(spelling => spelling.removed.difference(spelling.added).keys()))
  squared = Set.of(given.flat_map(spelling => spelling.squared.keys()))
  warnings = warned(stray.keys().sorted().map(name => "{name} is removed but never added"))
    + warned(squared.keys().sorted().map(name => lost_square(name)))
  with_tool(() => {
    run = run_on(command, formulas)
    plain = run_on(command, formulas.map(formula => model_of(formula).text()))
    if command.contains(" -") and stray.has("e") {
      expect run == refused("standard input: the table has no column called e")
    } else if plain.exit_code == 2 {
      expect run == plain
    } else if command == "compact F" {
      expect run.exit_code == 0 and run.stderr == warnings
      expect model_of(run.stdout) == model_of(plain.stdout)
    } else {
      expect run == CommandResult { ..plain, stderr: warnings + plain.stderr }
    }
  })
}
