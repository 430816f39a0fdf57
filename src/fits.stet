// Says whether two models fit the same values on a table, and if not, how they differ.
import ./dataset { Dataset }
import ./design { Block }
import ./model
import ./number
import ./span { Span }
import ./term { Term }
import ./wording

// A cell's digits may lie this far before or after the point. The limit comes from the owner.
pub const most_places = 400

// What's known of one column of a model.
pub data Finding { term: Term, heading: Text, is_redundant: Bool, is_fit_by_other: Bool }

pub data Fit { row_count: Size, first: List<Finding>, second: List<Finding>, joint_rank: Size }

// `sheet` has to have the variables of both models, within `most_places`.
pub fn fit(first: [Block], second: [Block], sheet: Dataset) -> Fit {
  middle = first.sum(block => block.columns.size)
  width = middle + second.sum(block => block.columns.size)
  both = span_of_table(first + second, width, sheet)

  // The few rows that `both` kept stand for the whole table.
  of_first = Span.of(both.rows, width, 0, middle)
  of_second = Span.of(both.rows, width, middle, width)
  Fit {
    row_count: sheet.row_count,
    first: findings(first, sheet, of_first, of_second),
    second: findings(second, sheet, of_second, of_first),
    joint_rank: List.filled_by(width, at => at).count(at => not both.reproduces(at)),
  }
}

// Multiplying a row by a power of ten doesn't change which of its weighted sums are zero.
fn span_of_table(blocks: [Block], width: Size, sheet: Dataset) -> Span {
  var all = Span.new(width, 0, width)
  for at in 0..sheet.row_count {
    row = number.made_whole(design.value_row(blocks, sheet, at))
    if not all.agrees_with(row) { all.add_row(row) }
  }

  all
}

fn findings(blocks: [Block], sheet: Dataset, own: Span, other: Span) -> List<Finding> {
  var found = List<Finding>()
  for block in blocks {
    for heading in block.headings(sheet) {
      at = own.from + found.size
      found.push(Finding {
        term: block.term,
        heading,
        is_redundant: own.reproduces(at),
        is_fit_by_other: other.reproduces(at),
      })
    }
  }

  found
}

fn rank(columns: [Finding]) -> Size { columns.count(column => not column.is_redundant) }

fn is_nested(columns: [Finding]) -> Bool { columns.all(column => column.is_fit_by_other) }

pub fn Fit.is_same(self) -> Bool { is_nested(@first) and is_nested(@second) }

// A model with as many independent columns as rows fits anything.
pub fn Fit.has_too_few_rows(self) -> Bool {
  rank(@first) == @row_count or rank(@second) == @row_count
}

table verdict(is_first_nested: Bool, is_second_nested: Bool) -> Str {
  true  | true  => "the models fit the same values"
  true  | false => "the first is nested in the second"
  false | true  => "the second is nested in the first"
  false | false => "neither is nested in the other"
}

pub fn Fit.report(self) -> Text {
  wording.section("On this table, {verdict(is_nested(@first), is_nested(@second))}:", [
    ("rows", @row_count.with_commas()),
    ("rank of the first", rank_text(@first)),
    ("rank of the second", rank_text(@second)),
    ("rank of both", @joint_rank.with_commas()),
    ("redundant in the first", redundant_text(@first)),
    ("redundant in the second", redundant_text(@second)),
    ("only the first fits", unmatched_text(@first)),
    ("only the second fits", unmatched_text(@second)),
  ])
}

fn rank_text(columns: [Finding]) -> Text {
  "{rank(columns).with_commas()} of {columns.size.with_commas()}"
}

fn redundant_text(columns: [Finding]) -> Text {
  headings = columns.filter(column => column.is_redundant).map(column => column.heading)
  if headings.is_empty() { "nothing" } else { headings.join(", ") }
}

fn unmatched_text(columns: [Finding]) -> Text {
  unmatched = columns.filter(column => not column.is_fit_by_other)
  model.terms_text(Set.of(unmatched.map(column => column.term)))
}
