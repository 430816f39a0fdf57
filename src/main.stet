// The command line. This is the only module that reads or prints anything.
import cli
import io
import scan
import unicode
import ./compact
import ./compare
import ./explain
import ./model { Model }
import ./parser
import ./syntax { Formula }

// Expands model formulas, such as 'income ~ (aid + region)^2 - region'.
type Command =
  | expand(formula: Text)               // list a formula's terms, and explain them
  | compare(first: Text, second: Text)  // say whether two formulas are the same model
  | compact(formula: Text)              // write a short formula for the same model

Command is cli.Cli

// A mistake in what the user gave, with the message for them.
type Refusal { message: Text }

const different_code: u8 = 1
const refused_code: u8 = 2
const lost_output_code: u8 = 3

fn read_formula(text: Str) -> (Formula, Model) {
  formula = parser.parse(text) catch e {
    fail Refusal {
      message: match e {
        scan.ParseError(mistake) => pointed_out(text, mistake)
        TooDeep(_) => "parentheses are nested more than {parser.max_nesting} deep"
      },
    }
  }

  expanded = model.expand(formula) catch e {
    fail Refusal { message: "{syntax.name_text(e.name)} is the response, so it can't be in a term" }
  }

  (formula, expanded)
}

// Returns the message, the line of the formula that it's about, and a caret below the place.
fn pointed_out(text: Str, mistake: scan.ParseError) -> Text {
  before = text[..mistake.offset].split('\n').last() else panic("a split has at least one part")
  (after, _) = text[mistake.offset..].cut('\n')
  line = "{before}{after}".replace("\t", " ")
  indent = " ".repeat(unicode.display_width(before.replace("\t", " ")))
  "{mistake.message}\n  {line}\n  {indent}^"
}

fn print(text: Str) { io.with_stdout(add => add(text)) }

// Returns the exit code.
fn run(command: Command) -> u8 {
  match command {
    :expand(text) => {
      (formula, expanded) = read_formula(text)
      print(explain.report(formula, expanded))
    }
    :compare(first_text, second_text) => {
      (_, first) = read_formula(first_text)
      (_, second) = read_formula(second_text)
      comparison = compare.compare(first, second)
      print(comparison.report(first, second))
      if not comparison.is_same() { return different_code }
    }
    :compact(text) => {
      (formula, expanded) = read_formula(text)
      print("{compact.compact(formula, expanded)}\n")
    }
  }

  0
}

fn main() -> u8 {
  command = cli.read<Command>("formula") catch e { return cli.report(e) }
  run(command) catch e {
    match e {
      Refusal(refusal) => {
        io.print_error("formula: {refusal.message}")
        refused_code
      }
      io.Error(reason) => io.report(lost_output_code, "formula: the output is incomplete: {reason}")
    }
  }
}
