// Cuts the runs down to the blocks that are selected. Sorting and checking see only what's left.

import ./blocksort { Selection, Tag }
import ./runs { Run, find_runs }

// The blocks are read from the whole list, since a selection may cut one. That block is left out,
// as it couldn't move without leaving part of itself behind.
pub fn find_selected_runs(tags: [Tag], selection: Selection) -> List<Run> {
  runs = find_runs(tags)
  if selection.start <= 0 and tags.size <= selection.end { return runs }

  var selected = List<Run>()
  for run in runs {
    from = run.blocks.partition_point(block => block.start < selection.start)
    to = run.blocks.partition_point(block => block.end <= selection.end)
    if to - from > 1 {
      selected.push(Run { section: run.section, blocks: run.blocks[from..to] })
    }
  }

  selected
}
