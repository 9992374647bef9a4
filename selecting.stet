// Cuts the runs down to the blocks that are selected. Sorting and checking see only what's left.

part proofs/selecting

import ./blocksort { Block, Selection, Tag }
import ./reading { is_selected }
import ./runs {
  Run, are_runs, are_selected_runs, are_siblings, end_of, find_runs, has_pair, is_run, leaves_whole,
  run_is_of_neighbors, start_of,
}

// The blocks are read from the whole list, since a selection may cut one. That block is left out,
// as it couldn't move without leaving part of itself behind.
pub fn find_selected_runs(tags: [Tag], selection: Selection) -> List<Run> {
  claim are_selected_runs(tags, selection, result)
  claim if selection.start <= 0 and tags.size <= selection.end { result == find_runs(tags) }

  runs = find_runs(tags)
  if selection.start <= 0 and tags.size <= selection.end { return runs }

  var selected = List<Run>()
  for index, run in runs {
    // What's kept of the runs so far is still runs, and has all their selected siblings.
    invariant has_selected(tags, selection, runs, index, selected)

    spec last = selected
    from = run.blocks.partition_point(block => block.start < selection.start)
    to = run.blocks.partition_point(block => block.end <= selection.end)
    if to - from > 1 {
      selected.push(Run { section: run.section, blocks: run.blocks[from..to] })
    }

    proof next_run_is_selected(tags, selection, runs, index, from, to, last, selected)
  }

  selected
}
