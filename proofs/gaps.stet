// Shows that each spacer between siblings keeps its gap.

part of placement

// Whether `place` puts the first gap of `blocks` after the first of `sorted`, and so on.
spec fn alternates(blocks: [Block], sorted: [Block], place: fn(Int) -> Int) -> Bool {
  sorted.size <= blocks.size and every slot in 1..sorted.size {
    every spacer in blocks[slot - 1].end..blocks[slot].start {
      every i in 0..sorted.size { (place(sorted[i].entry) < place(spacer)) == (i < slot) }
    }
  }
}

spec fn spaces_run(blocks: [Block], targets: [Int]) -> Bool {
  every slot in 1..blocks.size {
    every spacer in blocks[slot - 1].end..blocks[slot].start {
      blocks.count(block => lands_before(targets, block.entry, spacer)) == slot
    }
  }
}

proof fn counts_a_prefix(blocks: [Block], size: Int, is_counted: fn(Block) -> Bool) {
  require 0 <= size <= blocks.size, every i, block in blocks { is_counted(block) == (i < size) }
  claim blocks.count(is_counted) == size
}

proof fn sorting_spaces_run(blocks: [Block], sorted: [Block], targets: [Int]) {
  require are_apart(blocks), end_of(blocks) <= targets.size, is_permutation(sorted, blocks)
  require alternates(blocks, sorted, at => targets.get(at) else 0)
  claim spaces_run(blocks, targets)

  prove every slot in 1..blocks.size {
    every spacer in blocks[slot - 1].end..blocks[slot].start {
      blocks.count(block => lands_before(targets, block.entry, spacer)) == slot
    }
  } by {
    counts_a_prefix(sorted, slot, block => lands_before(targets, block.entry, spacer))
  }
}

proof fn shuffle_keeps_outer_gaps(outer: [Block], run: Run, earlier: [Int], targets: [Int]) {
  require are_apart(outer), end_of(outer) <= targets.size, leaves_whole(outer, run)
  require is_shuffle(run.blocks, earlier, targets), spaces_run(outer, earlier)
  claim spaces_run(outer, targets)

  prove every slot in 1..outer.size {
    every spacer in outer[slot - 1].end..outer[slot].start {
      outer.count(block => lands_before(targets, block.entry, spacer)) == slot
    }
  } by {
    count_same(
      outer,
      block => lands_before(targets, block.entry, spacer),
      block => lands_before(earlier, block.entry, spacer),
    )
  }
}

proof fn runs_keep_gaps(tags: [Tag], selection: Selection, runs: [Run], targets: [Int]) {
  require are_selected_runs(tags, selection, runs), targets.size == tags.size
  require every run in runs { spaces_run(run.blocks, targets) }
  claim keeps_gaps(tags, selection, targets)

  prove every first: Block {
    every second: Block {
      if are_neighbors_in(tags, selection, first, second) {
        keeps_gap(tags, selection, targets, first, second)
      }
    }
  } by {
    neighbors_are_in_a_run(tags, selection, runs, first, second)
    prove every index, run in runs {
      every slot in 1..run.blocks.size {
        if run.blocks[slot - 1] == first and run.blocks[slot] == second {
          keeps_gap(tags, selection, targets, first, second)
        }
      }
    } by {
      run_has_all_siblings(tags, selection, runs, index, first)
      prove every spacer in first.end..second.start {
        run.blocks.count(block => block.entry < spacer) == slot
      } by {
        counts_a_prefix(run.blocks, slot, block => block.entry < spacer)
      }
    }
  }
}
