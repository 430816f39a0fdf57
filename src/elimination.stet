// What the two exact eliminations share. Each finds the columns that are weighted sums of others.
//
// `fits` goes from fits.stet to span.stet, which eliminates in whole numbers. A span can be limited
// to one model's columns, so it also says which of the other model's columns those reproduce. But
// its weights grow long, which makes it slow on a wide model.
//
// `columns --drop-redundant` goes from redundancy.stet to independence.stet, which eliminates
// modulo primes, with the help of sparse.stet, echelon.stet and lifting.stet. That's quick on a
// wide model, but it only says whether a column is reproduced by all of those before it.
//
// independence.tests checks one method against the other, so neither should use the other's code.
import big { Integer }
import ./dataset { Dataset }
import ./design { Block, Column, all_columns }
import ./integers
import ./linear { Weights }
import ./number { Number }
import ./numeral { Value }
import ./term { Term }

part proofs/elimination

// A cell's digits may lie this far before or after the point. The limit comes from the owner.
pub const most_places = 400

pub spec fn row_of(columns: [(Term, Column)], sheet: Dataset, row: Int) -> [Value] {
  columns.map(((term, column)) => design.cell_value(column.factors, term.variables, sheet, row))
}

// Whether the columns' weighted sum is zero in each of the first `count` rows.
pub spec fn cancels(weights: [Int], columns: [(Term, Column)], sheet: Dataset, count: Int) -> Bool {
  every row in 0..count { linear.sums_to_zero(weights, row_of(columns, sheet, row)) }
}

// Whether some weighted sum of the columns in `from..to` equals the one at `at`, in every row.
pub spec fn is_reproduced(
  columns: [(Term, Column)],
  at: Int,
  from: Int,
  to: Int,
  sheet: Dataset,
) -> Bool {
  any weights: Weights {
    weights.of.size == columns.size
      and linear.isolates(weights.of, at, from, to)
      and cancels(weights.of, columns, sheet, sheet.row_count)
  }
}

// Whether the same weights give zero for these whole numbers as for the table's row.
pub spec fn is_whole_row(
  wholes: [Integer],
  columns: [(Term, Column)],
  sheet: Dataset,
  row: Int,
) -> Bool {
  wholes.size == columns.size and every weights: Weights {
    if weights.of.size == columns.size {
      linear.sums_to_zero(weights.of, row_of(columns, sheet, row))
        == (linear.dot(weights.of, integers.values(wholes)) == 0)
    }
  }
}

// Multiplying a row by a power of ten doesn't change which of its weighted sums are zero.
pub fn whole_row(blocks: [Block], sheet: Dataset, row: Int) -> List<Integer> {
  claim is_whole_row(result, all_columns(blocks), sheet, row)

  numbers = design.value_row(blocks, sheet, row)
  wholes = number.made_whole(numbers)
  proof has_same_sums(wholes, numbers, all_columns(blocks), sheet, row)
  wholes
}
