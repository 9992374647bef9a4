// Shows that the selected part of a run is a run too, and that no selected siblings are lost.

part of selecting

spec fn keeps_pairs(selection: Selection, blocks: [Block], selected: [Run]) -> Bool {
  every j in 0..blocks.size {
    every i in 0..j {
      if is_selected(selection, blocks[i]) and is_selected(selection, blocks[j]) {
        has_pair(selected, blocks[i].entry, blocks[j].entry)
      }
    }
  }
}

// What `find_selected_runs` has made of the first `done` runs.
spec fn has_selected(
  tags: [Tag],
  selection: Selection,
  runs: [Run],
  done: Int,
  selected: [Run],
) -> Bool {
  0 <= done <= runs.size
    and are_runs(tags, selected)
    and (every run in selected {
      every block in run.blocks { is_selected(selection, block) }
    })
    and (every run in selected {
      every later in runs[done..] {
        run.section <= later.section and leaves_whole(later.blocks, run)
      }
    })
    and every run in runs[..done] { keeps_pairs(selection, run.blocks, selected) }
}

proof fn next_run_is_selected(
  tags: [Tag],
  selection: Selection,
  runs: [Run],
  index: Int,
  from: Int,
  to: Int,
  last: [Run],
  selected: [Run],
) {
  require are_runs(tags, runs),
    0 <= index < runs.size,
    has_selected(tags, selection, runs, index, last)

  run = runs[index]

  require 0 <= from, to <= run.blocks.size
  require every slot, block in run.blocks { is_selected(selection, block) == (from <= slot < to) }
  require if to - from > 1 {
    selected.size == last.size + 1
      and selected[..last.size] == last
      and selected[last.size].section == run.section
      and selected[last.size].blocks == run.blocks[from..to]
  } else {
    selected == last
  }

  claim has_selected(tags, selection, runs, index + 1, selected)

  if to - from <= 1 { return }
  added = selected[last.size]
  run_is_of_neighbors(tags, run.blocks)
  prove start_of(run.blocks) <= start_of(added.blocks)
    and end_of(added.blocks) <= end_of(run.blocks)
  prove is_run(tags, added.blocks) and are_siblings(tags, added.blocks)
  prove keeps_pairs(selection, run.blocks, selected)
  prove every done in runs[..index] { keeps_pairs(selection, done.blocks, selected) }
}
