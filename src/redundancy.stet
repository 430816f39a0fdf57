// Leaves out the columns that add nothing to a fit on this table.
import ./dataset { Dataset }
import ./design { Block }
import ./fits

pub data Reduction {
  blocks: List<Block>,              // the columns that remain
  left_out: List<Text>,             // the headings of the others
  redundant_baselines: List<Text>,  // the headings of those that remain although they're redundant
}

// `sheet` has to have the model's variables, within `fits.most_places`.
pub fn reduce(blocks: [Block], sheet: Dataset) -> Reduction {
  is_redundant = fits.redundancies(blocks, sheet)

  // A model only has a baseline's column if no simpler term covers it, and then it has to stay.
  is_baseline =
    blocks.flat_map(block => block.columns.map(column => column.factors.has(design.baseline)))
  stays = List.filled_by(is_redundant.size, at => is_baseline[at] or not is_redundant[at])

  var left_out = List<Text>(), redundant_baselines = List<Text>()
  for at, heading in design.heading_row(blocks, sheet) {
    if not stays[at] {
      left_out.push(heading)
    } else if is_redundant[at] {
      redundant_baselines.push(heading)
    }
  }

  Reduction { blocks: design.select(blocks, stays), left_out, redundant_baselines }
}
