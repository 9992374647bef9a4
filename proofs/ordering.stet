// Shows that each run comes out in order, and that the runs inside it leave it that way.

part of placement

// Whether `place` puts the blocks in this order.
spec fn follows(sorted: [Block], place: fn(Int) -> Int) -> Bool {
  every j in 0..sorted.size {
    every i in 0..j { place(sorted[i].entry) < place(sorted[j].entry) }
  }
}

spec fn orders_run<T>(
  items: [T],
  blocks: [Block],
  before: fn(T, T) -> Bool,
  targets: [Int],
) -> Bool {
  every j in 0..blocks.size {
    every i in 0..j {
      (first, second) = (blocks[i].entry, blocks[j].entry)
      first < second < targets.size == items.size
        and (targets[second] < targets[first]) == before(items[second], items[first])
    }
  }
}

proof fn order_holds_in_run<T>(items: [T], tags: [Tag], before: fn(T, T) -> Bool, blocks: [Block]) {
  require items.size == tags.size, are_siblings(tags, blocks)
  claim if is_order(items, tags, before) {
    is_strict_weak_order(blocks, (a, b) => before(items[a.entry], items[b.entry]))
  }
}

proof fn sorting_orders_run<T>(
  items: [T],
  tags: [Tag],
  before: fn(T, T) -> Bool,
  blocks: [Block],
  sorted: [Block],
  targets: [Int],
) {
  require is_run(tags, blocks),
    are_siblings(tags, blocks),
    is_order(items, tags, before),
    items.size == tags.size == targets.size
  require is_permutation(sorted, blocks), every block in sorted { block.entry < items.size }
  require sorted.sorted((a, b) => before(items[a.entry], items[b.entry]))
  require keeps_ties(sorted, blocks, (a, b) => before(items[a.entry], items[b.entry]))
  require follows(sorted, at => targets.get(at) else 0)
  claim orders_run(items, blocks, before, targets)
}

// Whether a run's entries are in the same order in `targets` as in `earlier`.
spec fn keeps_run(blocks: [Block], earlier: [Int], targets: [Int]) -> Bool {
  end_of(blocks) <= targets.size and earlier.size == targets.size and every a in blocks {
    every b in blocks {
      a.entry < targets.size
        and b.entry < targets.size
        and (targets[a.entry] < targets[b.entry]) == (earlier[a.entry] < earlier[b.entry])
    }
  }
}

proof fn shuffle_keeps_outer_run(outer: [Block], run: Run, earlier: [Int], targets: [Int]) {
  require are_apart(outer), end_of(outer) <= targets.size, leaves_whole(outer, run)
  require is_shuffle(run.blocks, earlier, targets)
  claim keeps_run(outer, earlier, targets)
}

proof fn runs_order_siblings<T>(
  items: [T],
  tags: [Tag],
  selection: Selection,
  before: fn(T, T) -> Bool,
  runs: [Run],
  targets: [Int],
) {
  require are_selected_runs(tags, selection, runs), items.size == tags.size == targets.size
  claim if every run in runs { orders_run(items, run.blocks, before, targets) } {
    orders_siblings(items, tags, selection, before, targets)
  }
}

// If no neighbors are out of order, then no two blocks of a run are, so sorting leaves it as it is.
proof fn sorting_leaves_ordered_run<T>(
  items: [T],
  tags: [Tag],
  selection: Selection,
  before: fn(T, T) -> Bool,
  blocks: [Block],
  sorted: [Block],
  targets: [Int],
) {
  require items.size == tags.size == targets.size, is_run(tags, blocks), are_siblings(tags, blocks)
  require every block in blocks { is_selected(selection, block) }
  require is_in_order(items, tags, selection, before)
  require is_permutation(sorted, blocks), follows(sorted, at => targets.get(at) else 0)
  require is_placement(targets), orders_run(items, blocks, before, targets)
  claim sorted == blocks

  run_is_of_neighbors(tags, blocks)

  permutation_sorted(
    sorted,
    blocks,
    (a, b) => (targets.get(a.entry) else 0) < (targets.get(b.entry) else 0),
  )
}
