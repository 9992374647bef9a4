// Shows that each run comes out in order, and that the runs inside it leave it that way.

part of placement

// Whether `place` puts the blocks in this order.
spec fn follows(sorted: [Block], place: fn(Int) -> Int) -> Bool {
  every j in 0..sorted.size {
    every i in 0..j { place(sorted[i].entry) < place(sorted[j].entry) }
  }
}

spec fn orders_run<T>(
  items: [T],
  blocks: [Block],
  before: fn(T, T) -> Bool,
  targets: [Int],
) -> Bool {
  every j in 0..blocks.size {
    every i in 0..j {
      (first, second) = (blocks[i].entry, blocks[j].entry)
      first < second < targets.size == items.size
        and (targets[second] < targets[first]) == before(items[second], items[first])
    }
  }
}

// Whether `sorted` is what a stable sort makes of `blocks`.
spec fn is_sort_of<T>(
  items: [T],
  before: fn(T, T) -> Bool,
  blocks: [Block],
  sorted: [Block],
) -> Bool {
  is_permutation(sorted, blocks)
    and (every block in blocks { block.entry < items.size })
    and (every block in sorted { block.entry < items.size })
    and if is_strict_weak_order(blocks, (a, b) => before(items[a.entry], items[b.entry])) {
      sorted.sorted((a, b) => before(items[a.entry], items[b.entry]))
        and keeps_ties(sorted, blocks, (a, b) => before(items[a.entry], items[b.entry]))
    }
}

proof fn order_holds_in_run<T>(items: [T], tags: [Tag], before: fn(T, T) -> Bool, blocks: [Block]) {
  require items.size == tags.size, are_siblings(tags, blocks)
  claim if is_order(items, tags, before) {
    is_strict_weak_order(blocks, (a, b) => before(items[a.entry], items[b.entry]))
  }
}

proof fn sorting_orders_run<T>(
  items: [T],
  tags: [Tag],
  before: fn(T, T) -> Bool,
  blocks: [Block],
  sorted: [Block],
  targets: [Int],
) {
  require is_run(tags, blocks),
    are_siblings(tags, blocks),
    is_order(items, tags, before),
    items.size == tags.size == targets.size
  require is_sort_of(items, before, blocks, sorted)
  require follows(sorted, at => targets.get(at) else 0)
  claim orders_run(items, blocks, before, targets)

  order_holds_in_run(items, tags, before, blocks)
}

// Whether a run's entries are in the same order in `targets` as in `earlier`.
spec fn keeps_run(blocks: [Block], earlier: [Int], targets: [Int]) -> Bool {
  end_of(blocks) <= targets.size and earlier.size == targets.size and every a in blocks {
    every b in blocks {
      a.entry < targets.size
        and b.entry < targets.size
        and (targets[a.entry] < targets[b.entry]) == (earlier[a.entry] < earlier[b.entry])
    }
  }
}

proof fn shuffle_keeps_outer_run(outer: [Block], run: Run, earlier: [Int], targets: [Int]) {
  require are_apart(outer), end_of(outer) <= targets.size, leaves_whole(outer, run)
  require is_shuffle(run.blocks, earlier, targets)
  claim keeps_run(outer, earlier, targets)
}

// If no neighbors are out of order, then no two blocks of a run are, so sorting leaves it as it is.
proof fn sorting_leaves_ordered_run<T>(
  items: [T],
  tags: [Tag],
  selection: Selection,
  before: fn(T, T) -> Bool,
  blocks: [Block],
  sorted: [Block],
  targets: [Int],
) {
  require items.size == tags.size == targets.size, is_run(tags, blocks), are_siblings(tags, blocks)
  require every block in blocks { is_selected(selection, block) }
  require is_in_order(items, tags, selection, before)
  require is_permutation(sorted, blocks), follows(sorted, at => targets.get(at) else 0)
  require is_placement(targets), orders_run(items, blocks, before, targets)
  claim sorted == blocks

  run_is_of_neighbors(tags, blocks)

  permutation_sorted(
    sorted,
    blocks,
    (a, b) => (targets.get(a.entry) else 0) < (targets.get(b.entry) else 0),
  )
}

// The runs from `from` on are in order, and nothing has moved if they all were already.
spec fn has_sorted<T>(
  items: [T],
  tags: [Tag],
  selection: Selection,
  before: fn(T, T) -> Bool,
  runs: [Run],
  from: Int,
  targets: [Int],
) -> Bool {
  0 <= from <= runs.size
    and if is_order(items, tags, before) {
      (every done in runs[from..] { orders_run(items, done.blocks, before, targets) })
        and if is_in_order(items, tags, selection, before) {
          every at, to in targets { to == at }
        }
    }
}

proof fn next_run_is_sorted<T>(
  items: [T],
  tags: [Tag],
  selection: Selection,
  before: fn(T, T) -> Bool,
  runs: [Run],
  index: Int,
  sorted: [Block],
  last: [Int],
  targets: [Int],
) {
  require items.size == tags.size == targets.size, are_selected_runs(tags, selection, runs)
  require has_ordered(runs, index, sorted, last, targets)
  require has_sorted(items, tags, selection, before, runs, index + 1, last)
  require is_sort_of(items, before, runs[index].blocks, sorted)
  claim has_sorted(items, tags, selection, before, runs, index, targets)

  if not is_order(items, tags, before) { return }
  blocks = runs[index].blocks
  sorting_orders_run(items, tags, before, blocks, sorted, targets)
  if is_in_order(items, tags, selection, before) {
    sorting_leaves_ordered_run(items, tags, selection, before, blocks, sorted, targets)
  }
}
