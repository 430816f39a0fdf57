part of redundancy

proof fn baselines_line_up(blocks: [Block]) {
  claim blocks.flat_map(block => block.columns.map(column => column.factors.has(design.baseline)))
    == all_columns(blocks).map(((_, column)) => column.factors.has(design.baseline))

  if blocks.size > 0 { baselines_line_up(blocks[..blocks.size - 1]) }
}
