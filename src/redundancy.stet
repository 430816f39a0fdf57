// Leaves out the columns that add nothing to a fit on this table, for `--drop-redundant`.
import ./dataset { Dataset }
import ./design { Block, Column, all_columns, selection }
import ./elimination { cancels, is_reproduced, row_of }
import ./independence
import ./linear { Weights, dot }
import ./sparse
import ./term { Term }
import ./wording

part proofs/redundancy

pub data Reduction {
  blocks: List<Block>,                   // the columns that remain
  left_out: List<Text> = [],             // the headings of the others
  redundant_baselines: List<Text> = [],  // the headings of those that remain but are redundant
}

pub fn Reduction.warnings(self) -> List<Text> {
  if @redundant_baselines.is_empty() { return [] }
  headings = wording.on_one_line(@redundant_baselines)
  ["redundant, but kept as a baseline that no simpler term covers: {headings}"]
}

// Whether each column stays: it does if it's a baseline's, or those before it don't reproduce it.
pub spec fn staying(columns: [(Term, Column)], sheet: Dataset) -> [Bool] {
  range_list(0, columns.size).map(at => {
    columns[at].1.factors.has(design.baseline) or not is_reproduced(columns, at, 0, at, sheet)
  })
}

// Whether `remaining` has just the columns of `blocks` that stay, in the same order.
pub spec fn remains_of(remaining: [Block], blocks: [Block], sheet: Dataset) -> Bool {
  all_columns(remaining) == selection(all_columns(blocks), staying(all_columns(blocks), sheet))
}

// Whether some weighted sum of the columns equals `other`, in every row.
pub spec fn reproduce(columns: [(Term, Column)], other: (Term, Column), sheet: Dataset) -> Bool {
  is_reproduced(columns + [other], columns.size, 0, columns.size, sheet)
}

// Whether the remaining columns reproduce every column of `blocks` that isn't among them.
pub spec fn loses_nothing(remaining: [Block], blocks: [Block], sheet: Dataset) -> Bool {
  every column in all_columns(blocks) {
    all_columns(remaining).has(column) or reproduce(all_columns(remaining), column, sheet)
  }
}

// `sheet` has to have the model's variables, within `elimination.most_places`.
pub fn reduce(blocks: [Block], sheet: Dataset) -> Reduction {
  claim remains_of(result.blocks, blocks, sheet)
  claim loses_nothing(result.blocks, blocks, sheet)

  is_redundant = redundancies(blocks, sheet)

  // A model only has a baseline's column if no simpler term covers it, and then it has to stay.
  is_baseline =
    blocks.flat_map(block => block.columns.map(column => column.factors.has(design.baseline)))
  stays = List.filled_by(is_redundant.size, at => is_baseline[at] or not is_redundant[at])
  proof baselines_line_up(blocks)
  prove stays == staying(all_columns(blocks), sheet)
  proof nothing_is_lost(all_columns(blocks), stays, sheet)

  var left_out = List<Text>(), redundant_baselines = List<Text>()
  for at, heading in design.heading_row(blocks, sheet) {
    if not stays[at] {
      left_out.push(heading)
    } else if is_redundant[at] {
      redundant_baselines.push(heading)
    }
  }

  Reduction { blocks: design.select(blocks, stays), left_out, redundant_baselines }
}

// Says of each column whether it's redundant.
fn redundancies(blocks: [Block], sheet: Dataset) -> List<Bool> {
  claim result.size == all_columns(blocks).size and every at in 0..result.size {
    result[at] == is_reproduced(all_columns(blocks), at, 0, at, sheet)
  }

  var rows = Set<sparse.Row>()
  for at in 0..sheet.row_count {
    invariant are_rows_of(rows.keys(), all_columns(blocks), sheet, at)

    row = sparse.row_of(elimination.whole_row(blocks, sheet, at))
    spec before = rows.keys()
    rows.add(row)
    proof are_rows_of_one_more(before, rows.keys(), row, all_columns(blocks), sheet, at)
  }

  independence.redundancies(rows.into_list(), design.column_count(blocks))
}
