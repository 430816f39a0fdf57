// Says whether two models fit the same values on a table, and if not, how they differ.
import big { Integer }
import ./dataset { Dataset }
import ./design { Block, Column, all_columns }
import ./elimination { cancels, is_reproduced }
import ./integers
import ./linear { Weights }
import ./model
import ./span { Span }
import ./term { Term }
import ./wording

part proofs/fits

// What's known of one column of a model.
pub data Finding { term: Term, heading: Text, is_redundant: Bool, is_fit_by_other: Bool }

pub data Fit { row_count: Size, first: List<Finding>, second: List<Finding>, joint_rank: Size }

// Whether each model reproduces every column of the other.
pub spec fn fit_same_values(first: [Block], second: [Block], sheet: Dataset) -> Bool {
  (both, middle) = (all_columns(first) + all_columns(second), all_columns(first).size)
  (every at in 0..middle { is_reproduced(both, at, middle, both.size, sheet) })
    and every at in middle..both.size { is_reproduced(both, at, 0, middle, sheet) }
}

// Whether these are the findings on the model whose columns begin at `from`, where the other
// model has those in `other_from..other_to`.
pub spec fn are_findings(
  found: [Finding],
  columns: [(Term, Column)],
  from: Int,
  other_from: Int,
  other_to: Int,
  sheet: Dataset,
) -> Bool {
  0 <= from <= columns.size - found.size and every at in 0..found.size {
    found[at].term == columns[from + at].0
      and found[at].is_redundant == is_reproduced(columns, from + at, from, from + at, sheet)
      and found[at].is_fit_by_other
        == is_reproduced(columns, from + at, other_from, other_to, sheet)
  }
}

// `sheet` has to have the variables of both models, within `elimination.most_places`.
pub fn fit(first: [Block], second: [Block], sheet: Dataset) -> Fit {
  spec columns = all_columns(first) + all_columns(second)
  claim result.is_same() == fit_same_values(first, second, sheet)
  claim result.first.size == all_columns(first).size
    and result.second.size == all_columns(second).size
  claim are_findings(result.first, columns, 0, result.first.size, columns.size, sheet)
  claim are_findings(result.second, columns, result.first.size, 0, result.first.size, sheet)
  claim result.joint_rank
    == range_list(0, columns.size).count(at => not is_reproduced(columns, at, 0, at, sheet))

  middle = design.column_count(first)
  width = middle + design.column_count(second)
  proof columns_of_both(first, second)
  both = span_of_table(first + second, width, sheet)

  // The few rows that `both` kept stand for the whole table.
  of_first = Span.of(both.rows, width, 0, middle)
  of_second = Span.of(both.rows, width, middle, width)
  proof answers_for_table(both, both, columns, sheet)
  proof answers_for_table(of_first, both, columns, sheet)
  proof answers_for_table(of_second, both, columns, sheet)
  found = Fit {
    row_count: sheet.row_count,
    first: findings(first, sheet, of_first, of_second),
    second: findings(second, sheet, of_second, of_first),
    joint_rank: List.filled_by(width, at => at).count(at => not both.reproduces(at)),
  }

  prove are_findings(found.first, columns, 0, middle, width, sheet)
  prove are_findings(found.second, columns, middle, 0, middle, sheet)
  proof same_when_all_are_fit(found, first, second, sheet)
  found
}

fn span_of_table(blocks: [Block], width: Size, sheet: Dataset) -> Span {
  proved require width == all_columns(blocks).size
  claim result.width() == width and result.from == 0 and result.to == width
  claim stands_for(result.rows, all_columns(blocks), sheet, sheet.row_count)

  var all = Span.new(width, 0, width)
  for at in 0..sheet.row_count {
    invariant all.width() == width and all.from == 0 and all.to == width
    invariant stands_for(all.rows, all_columns(blocks), sheet, at)

    row = elimination.whole_row(blocks, sheet, at)
    spec before = all.rows
    if not all.agrees_with(row) { all.add_row(row) }
    proof stands_for_one_more(before, all.rows, row, all_columns(blocks), sheet, at)
  }

  all
}

fn findings(blocks: [Block], sheet: Dataset, own: Span, other: Span) -> List<Finding> {
  claim are_answers(result, all_columns(blocks), own, other)

  var found = List<Finding>()
  for done, block in blocks {
    invariant are_answers(found, all_columns(blocks[..done]), own, other)

    start = own.from + found.size
    found.append(List.filled_by(block.columns.size, at => Finding {
      term: block.term,
      heading: design.heading(block.term, block.columns[at], sheet),
      is_redundant: own.reproduces(start + at),
      is_fit_by_other: other.reproduces(start + at),
    }))
  }

  found
}

fn rank(columns: [Finding]) -> Size { columns.count(column => not column.is_redundant) }

fn is_nested(columns: [Finding]) -> Bool { columns.all(column => column.is_fit_by_other) }

pub fn Fit.is_same(self) -> Bool { is_nested(@first) and is_nested(@second) }

pub fn Fit.warnings(self) -> List<Text> {
  if not @has_too_few_rows() { return [] }
  ["too few rows: a model whose rank is the number of rows fits anything"]
}

fn Fit.has_too_few_rows(self) -> Bool { rank(@first) == @row_count or rank(@second) == @row_count }

table verdict(is_first_nested: Bool, is_second_nested: Bool) -> Str {
  true  | true  => "the models fit the same values"
  true  | false => "the first is nested in the second"
  false | true  => "the second is nested in the first"
  false | false => "neither is nested in the other"
}

pub fn Fit.report(self) -> Text {
  wording.section("On this table, {verdict(is_nested(@first), is_nested(@second))}:", [
    ("rows", @row_count.with_commas()),
    ("rank of the first", rank_text(@first)),
    ("rank of the second", rank_text(@second)),
    ("rank of both", @joint_rank.with_commas()),
    ("redundant in the first", redundant_text(@first)),
    ("redundant in the second", redundant_text(@second)),
    ("only the first fits", unmatched_text(@first)),
    ("only the second fits", unmatched_text(@second)),
  ])
}

fn rank_text(columns: [Finding]) -> Text {
  "{rank(columns).with_commas()} of {columns.size.with_commas()}"
}

fn redundant_text(columns: [Finding]) -> Text {
  headings = columns.filter(column => column.is_redundant).map(column => column.heading)
  if headings.is_empty() { "nothing" } else { headings.join(", ") }
}

fn unmatched_text(columns: [Finding]) -> Text {
  unmatched = columns.filter(column => not column.is_fit_by_other)
  model.terms_text(Set.of(unmatched.map(column => column.term)))
}
