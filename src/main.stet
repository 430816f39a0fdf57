// The command line. This is the only module that reads or prints anything.
import cli
import csv
import io
import scan
import unicode
import ./choices { Choices }
import ./column_warnings
import ./compact
import ./compare
import ./dataset { Dataset }
import ./design { Block }
import ./elimination
import ./explain
import ./explain_columns
import ./fits
import ./meaning
import ./model { Model }
import ./parser
import ./redundancy { Reduction }
import ./slips
import ./syntax { Formula }
import ./table_problem
import ./term { Term }
import ./wording

// Expands model formulas, such as 'income ~ (aid + region)^2 - region'.
type Command =
  | expand(formula: Text)               // list a formula's terms, and explain them
  | compare(first: Text, second: Text)  // say whether two formulas are the same model
  | compact(formula: Text)              // write a short formula for the same model
  // build the numeric columns that a fit would use, from a CSV table (- for standard input)
  | columns(formula: Text, csv_file: cli.FileOrDash, TableOptions, ColumnOptions)
  // say whether two models fit the same values on a CSV table (- for standard input)
  | fits(first: Text, second: Text, csv_file: cli.FileOrDash, TableOptions)

data TableOptions {
  categories: List<Text>,   // treat this column as a category, even if it has numbers
  baselines: List<Text>,    // choose a category's baseline, in place of its first level
  not_missing: List<Text>,  // take this text, such as NA, as a real level of this category
}

data ColumnOptions {
  explain: Bool,  // explain the columns, in place of printing their numbers
  // leave out columns that are zeros or weighted sums of earlier ones, except baselines
  drop_redundant: Bool,
}

Command is cli.Cli

ColumnOptions is cli.Cli

TableOptions is cli.Cli {
  categories as "--category NAME",
  baselines as "--baseline NAME=LEVEL",
  not_missing as "--not-missing NAME=TEXT"
}

// What `columns` prints.
type ColumnOutput = all_columns | without_redundant | explanation

// A mistake in what the user gave, with the message for them.
type Refusal { message: Text }

const different_code: u8 = 1
const refused_code: u8 = 2
const lost_output_code: u8 = 3

fn read_formula(text: Str) -> (Formula, Model) {
  claim if succeeds {
    parser.parse(text) == result.0 and result.1.response == result.0.response and every term: Term {
      result.1.terms.has(term) == meaning.formula_has(result.0, term)
    }
  }

  formula = parser.parse(text) catch e {
    fail Refusal {
      message: match e {
        scan.ParseError(mistake) => pointed_out(text, mistake)
        TooDeep(_) => "parentheses are nested more than {parser.max_nesting} deep"
      },
    }
  }

  expanded = model.expand(formula) catch e {
    fail Refusal { message: "{syntax.name_text(e.name)} is the response, so it can't be in a term" }
  }

  (formula, expanded)
}

// Returns the message, the line of the formula that it's about, and a caret below the place.
fn pointed_out(text: Str, mistake: scan.ParseError) -> Text {
  before = text[..mistake.offset].split('\n').last() else panic("a split has at least one part")
  (after, _) = text[mistake.offset..].cut('\n')
  line = "{before}{after}".replace("\t", " ")
  indent = " ".repeat(unicode.display_width(before.replace("\t", " ")))
  "{mistake.message}\n  {line}\n  {indent}^"
}

// An option may put a name in backticks, as a formula does.
fn TableOptions.choices(self) -> Choices {
  Choices {
    categories: @categories.map(name => without_backticks(name)),
    baselines: @baselines.map(text => name_and_level(text, "--baseline takes NAME=LEVEL")),
    not_missing: @not_missing.map(text => name_and_level(text, "--not-missing takes NAME=TEXT")),
  }
}

fn without_backticks(name: Str) -> Text { name.strip_prefix("`")?.strip_suffix("`") else name }

// A level may have an = in it, and so may a name that's in backticks.
fn name_and_level(text: Str, usage: Str) -> (Text, Text) {
  (name, level) = if text.strip_prefix("`") is some(rest) {
    rest.cut_text("`=")
  } else {
    text.cut('=')
  }

  (name, level else fail Refusal { message: usage })
}

fn ColumnOptions.output(self) -> ColumnOutput {
  match (@explain, @drop_redundant) {
    (false, false) => :all_columns
    (false, true) => :without_redundant
    (true, false) => :explanation
    (true, true) => fail Refusal { message: "--drop-redundant can't be used with --explain" }
  }
}

fn source_name(file: cli.FileOrDash) -> Text {
  if file.file() is none { "standard input" } else { file.text() }
}

fn read_table(
  file: cli.FileOrDash,
  names: [Text],
  options: TableOptions,
  formulas: [Formula],
) -> Dataset {
  claim if succeeds {
    any io.Reader.read_all returned contents { result.is_read_from(contents, names) }
  }

  choices = options.choices()
  bytes = io.reader_or_stdin(file.path()).read_all() catch e { fail Refusal { message: "{e}" } }
  source = source_name(file)
  text = bytes.utf8() else fail Refusal { message: "{source}: the table isn't UTF-8" }
  dataset.read(text, names, choices, slips.stray_names(formulas)) catch e {
    fail Refusal {
      message: match e {
        table_problem.Problem(problem) => "{source}: {problem.message()}"
        csv.ParseError(mistake) => "{source}: {mistake}"
      },
    }
  }
}

fn blocks_of(expanded: Model, sheet: Dataset) -> List<Block> {
  blocks = design.blocks(expanded.terms, sheet)
  if design.column_count(blocks) == 0 { fail Refusal { message: "the model has no columns" } }

  blocks
}

fn check_places(sheet: Dataset, file: cli.FileOrDash) {
  sheet.check_places(elimination.most_places) catch problem {
    fail Refusal { message: "{source_name(file)}: {problem.message()}" }
  }
}

fn without_redundant(blocks: [Block], sheet: Dataset, file: cli.FileOrDash) -> Reduction {
  check_places(sheet, file)
  reduction = redundancy.reduce(blocks, sheet)
  if design.column_count(reduction.blocks) == 0 {
    fail Refusal { message: "the model has no columns left, since each is all zeros" }
  }

  reduction
}

// This is apart from `warn_of_table`, so that a typo is pointed out before a long fit begins.
fn warn_of_slips(formulas: [Formula]) { print_warnings(slips.warnings(formulas)) }

fn warn_of_table(warnings: [Text]) { print_warnings(warnings) }

fn print_warnings(warnings: [Text]) {
  for warning in warnings { io.print_error("formula: warning: {warning}") }
}

fn print(text: Str) { io.with_stdout(add => add(text)) }

fn csv_line(cells: [Text]) -> Text {
  claim result == csv.format_row(cells, cells.size, ',') + "\n"

  var writer = csv.Writer.for_programs(',', line_ending: :lf)
  writer.write_row(cells)
  writer.take_text()
}

fn heading_line(blocks: [Block], sheet: Dataset) -> Text {
  csv_line(design.heading_row(blocks, sheet))
}

fn number_line(blocks: [Block], sheet: Dataset, row: Int) -> Text {
  csv_line(design.number_row(blocks, sheet, row))
}

spec fn columns_text(blocks: [Block], sheet: Dataset) -> [u8] {
  heading_line(blocks, sheet).bytes
    + range_list(0, sheet.row_count).flat_map(row => number_line(blocks, sheet, row).bytes)
}

// Prints a row at a time, since the columns can be much larger than the table.
fn print_columns(blocks: [Block], sheet: Dataset) {
  claim if succeeds { io.printed() == columns_text(blocks, sheet) }

  io.with_stdout(add => {
    add(heading_line(blocks, sheet))
    for row in 0..sheet.row_count { add(number_line(blocks, sheet, row)) }
  })
}

fn run_columns(
  formula_text: Str,
  file: cli.FileOrDash,
  options: TableOptions,
  output: ColumnOutput,
) {
  // All that's printed is the columns of this formula, over the table that was read.
  claim if succeeds and output == :all_columns {
    any read_formula(text) returned (_, given) {
      text == formula_text and any read_table(_, names, _, _) returned loaded {
        names == design.variable_names(given.terms) and any design.blocks returned found {
          design.are_blocks_of(found, given.terms, loaded)
            and io.printed() == columns_text(found, loaded)
        }
      }
    }
  }

  // With `--drop-redundant`, it's what remains of those columns.
  claim if succeeds and output == :without_redundant {
    any read_formula(text) returned (_, given) {
      text == formula_text and any read_table(_, names, chosen, _) returned loaded {
        names == design.variable_names(given.terms)
          and chosen == options
          and any redundancy.reduce(all, _) returned reduced {
            design.are_blocks_of(all, given.terms, loaded)
              and redundancy.remains_of(reduced.blocks, all, loaded)
              and redundancy.loses_nothing(reduced.blocks, all, loaded)
              and io.printed() == columns_text(reduced.blocks, loaded)
          }
      }
    }
  }

  (formula, expanded) = read_formula(formula_text)
  sheet = read_table(file, design.variable_names(expanded.terms), options, [formula])
  blocks = blocks_of(expanded, sheet)
  shown = if output == :without_redundant {
    without_redundant(blocks, sheet, file)
  } else {
    Reduction { blocks }
  }

  warn_of_slips([formula])
  warn_of_table(column_warnings.messages(expanded.terms, shown.blocks, sheet) + shown.warnings())
  if not shown.left_out.is_empty() {
    io.print_error("formula: left out: {wording.on_one_line(shown.left_out)}")
  }

  if output == :explanation {
    print(explain_columns.report(expanded.terms, shown.blocks, sheet))
  } else {
    print_columns(shown.blocks, sheet)
  }
}

// Returns the exit code.
fn run_compare(first_text: Str, second_text: Str) -> u8 {
  (first_formula, first) = read_formula(first_text)
  (second_formula, second) = read_formula(second_text)
  warn_of_slips([first_formula, second_formula])
  comparison = compare.compare(first, second)
  print(comparison.report(first, second))
  if comparison.is_same() { 0 } else { different_code }
}

// Returns the exit code.
fn run_fits(first_text: Str, second_text: Str, file: cli.FileOrDash, options: TableOptions) -> u8 {
  // The code is 0 exactly when these formulas' columns, over the table that was read, reproduce
  // each other.
  claim if succeeds {
    any read_formula(text) returned (_, one) {
      text == first_text and any read_formula(other_text) returned (_, other) {
        other_text == second_text
          and one.response == other.response
          and any read_table(_, names, chosen, _) returned loaded {
            names == design.variable_names(one.terms.union(other.terms))
              and chosen == options
              and any fits.fit(ones, others, _) returned _ {
                design.are_blocks_of(ones, one.terms, loaded)
                  and design.are_blocks_of(others, other.terms, loaded)
                  and result == if fits.fit_same_values(ones, others, loaded) { 0 } else { 1 }
              }
          }
      }
    }
  }

  (first_formula, first) = read_formula(first_text)
  (second_formula, second) = read_formula(second_text)
  if first.response != second.response {
    fail Refusal { message: "the responses differ: {compare.responses_text(first, second)}" }
  }

  formulas = [first_formula, second_formula]
  sheet =
    read_table(file, design.variable_names(first.terms.union(second.terms)), options, formulas)
  (first_blocks, second_blocks) = (blocks_of(first, sheet), blocks_of(second, sheet))
  check_places(sheet, file)

  warn_of_slips(formulas)
  fit = fits.fit(first_blocks, second_blocks, sheet)
  warn_of_table(fit.warnings())
  print(fit.report())
  if fit.is_same() { 0 } else { different_code }
}

// Returns the exit code.
fn run(command: Command) -> u8 {
  claim if succeeds and command is :compare(first, second) {
    result == if meaning.are_same(parser.parse(first), parser.parse(second)) { 0 } else { 1 }
  }

  // The columns are built from what was given, and nothing is printed beside them.
  claim before run_columns(text, _, chosen, output) {
    command is :columns(formula_text, _, options, flags)
      and text == formula_text
      and chosen == options
      and (output == :explanation) == flags.explain
      and (output == :without_redundant) == flags.drop_redundant
  }

  claim if succeeds and command is :columns(_, _, _, flags) {
    run_columns returned _ and any read_table returned loaded {
      if flags.drop_redundant {
        not flags.explain and any redundancy.reduce returned reduced {
          io.printed() == columns_text(reduced.blocks, loaded)
        }
      } else {
        flags.explain
          or any design.blocks returned all { io.printed() == columns_text(all, loaded) }
      }
    }
  }

  // The verdict of `fits` is about what was given, and its code is passed on.
  claim if succeeds and command is :fits(first, second, _, options) {
    any run_fits(one, other, _, chosen) returned code {
      one == first and other == second and chosen == options and result == code
    }
  }

  // No command but `expand`, which shows what each step did, succeeds without looking for slips.
  claim if succeeds and command is not :expand(_) { warn_of_slips returned _ }

  // The slips come ahead of any other warning, and a refused run has no warning.
  claim before warn_of_table(_) { warn_of_slips returned _ }
  claim if fails Refusal(_) { print_warnings never called }

  match command {
    :expand(text) => {
      (formula, expanded) = read_formula(text)
      print(explain.report(formula, expanded))
    }
    :compare(first_text, second_text) => return run_compare(first_text, second_text)
    :compact(text) => {
      (formula, expanded) = read_formula(text)
      warn_of_slips([formula])
      print("{compact.compact(formula, expanded)}\n")
    }
    :columns(text, file, options, flags) => run_columns(text, file, options, flags.output())
    :fits(first_text, second_text, file, options) =>
      return run_fits(first_text, second_text, file, options)
  }

  0
}

fn main() -> u8 {
  // The command's exit code is the program's, and a failure is never taken for a verdict.
  claim every run returned code { result == code }
  claim if run failed _ { result > 1 }

  command = cli.read<Command>("formula") catch e { return cli.report(e) }
  run(command) catch e {
    match e {
      Refusal(refusal) => {
        io.print_error("formula: {refusal.message}")
        refused_code
      }
      io.Error(reason) => io.report(lost_output_code, "formula: the output is incomplete: {reason}")
    }
  }
}
