// Definitions and lemmas for the proofs in checking.stet.

part of checking

// Each pair is out of order, and is in a later section than the one before.
spec fn are_real<T>(
  items: [T],
  tags: [Tag],
  selection: Selection,
  before: fn(T, T) -> Bool,
  found: [Misorder],
) -> Bool {
  (every pair in found {
    is_misordered(items, tags, selection, before, pair.first, pair.second)
      and pair.section == section_at(tags, pair.first.start)
  })
    and every j in 0..found.size {
      every i in 0..j { found[i].section < found[j].section }
    }
}

// Whether each pair that's out of order in a run has been found, or else an earlier one has.
spec fn is_covered<T>(items: [T], before: fn(T, T) -> Bool, found: [Misorder], run: Run) -> Bool {
  (every block in run.blocks { block.end <= items.size }) and every slot in 1..run.blocks.size {
    if before(items[run.blocks[slot].entry], items[run.blocks[slot - 1].entry]) {
      any pair in found {
        pair.section == run.section and pair.second.start <= run.blocks[slot].start
      }
    }
  }
}

proof fn every_misorder_is_covered<T>(
  items: [T],
  tags: [Tag],
  selection: Selection,
  before: fn(T, T) -> Bool,
  runs: [Run],
  found: [Misorder],
) {
  require items.size == tags.size,
    are_selected_runs(tags, selection, runs),
    are_real(items, tags, selection, before, found)
  require every run in runs { is_covered(items, before, found, run) }
  claim is_report(items, tags, selection, before, found)

  prove every first: Block {
    every second: Block {
      if is_misordered(items, tags, selection, before, first, second) {
        any pair in found {
          pair.section == section_at(tags, first.start) and pair.second.start <= second.start
        }
      }
    }
  } by {
    neighbors_are_in_a_run(tags, selection, runs, first, second)
  }
}
