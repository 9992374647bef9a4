// Definitions and lemmas for the proofs in placement.stet.

part of placement

// Where these steps send an item.
spec fn target(steps: [Int], at: Int) -> Int {
  if 0 <= at < steps.size { at + steps[..at + 1].sum() } else { at }
}

spec fn targets_of(steps: [Int]) -> [Int] {
  opaque

  claim result.size == max(steps.size - 1, 0)
  claim every at in 0..result.size { result[at] == target(steps, at) }

  range_list(0, steps.size - 1).map(at => target(steps, at))
}

// Whether no item moves further than `limit`.
spec fn stays_within(steps: [Int], limit: Int) -> Bool {
  every at in 0..steps.size { -limit <= target(steps, at) - at <= limit }
}

proof fn steps_are_small(steps: [Int], limit: Int) {
  require stays_within(steps, limit)
  claim every step in steps { -2 * limit <= step <= 2 * limit }

  prove every at in 0..steps.size { steps[at] == target(steps, at) - target(steps, at - 1) - 1 }
}

spec fn has_no_steps(steps: [Int], run: Run) -> Bool {
  every at, step in steps { step == 0 or not splits(at, run) }
}

proof fn run_moves_as_one(steps: [Int], run: Run) {
  require has_no_steps(steps, run), end_of(run.blocks) < steps.size
  claim every at in start_of(run.blocks)..end_of(run.blocks) {
    target(steps, at) - at == target(steps, start_of(run.blocks)) - start_of(run.blocks)
  }
}

proof fn placing_permutes<T: Exact>(items: [T], targets: [Int], output: [T]) {
  require is_placement(targets), is_placed(items, targets, output)
  claim is_permutation(output, items)

  positions = range_list(0, items.size)
  pigeonhole_in_range(targets, to => to, 0, items.size)
  prove every to in positions { targets.count_of(to) == 1 and positions.count_of(to) == 1 }
  permutation_map(positions, targets, to => output[to])
  prove identical(positions.map(to => output[to]), output)
  prove identical(targets.map(to => output[to]), items)
}

// The run has only moved as a whole so far, so its items now trade their targets.
proof fn reordering_is_a_shuffle(run: Run, sorted: [Block], earlier: [Int], steps: [Int]) {
  require run.blocks.size > 0, are_apart(run.blocks), end_of(run.blocks) < steps.size
  require has_no_steps(earlier, run), shuffles(run.blocks, earlier, steps)
  require is_placement(targets_of(earlier))
  require is_permutation(sorted, run.blocks), follows(sorted, at => moved(earlier, steps, at))
  require alternates(run.blocks, sorted, at => moved(earlier, steps, at))
  claim alternates(run.blocks, sorted, at => targets_of(steps).get(at) else 0)
  claim is_shuffle(run.blocks, targets_of(earlier), targets_of(steps))
  claim follows(sorted, at => targets_of(steps).get(at) else 0)

  (start, end) = (start_of(run.blocks), end_of(run.blocks))
  run_moves_as_one(earlier, run)
  prove every at in 0..steps.size - 1 {
    target(steps, at) == target(earlier, moved(earlier, steps, at))
  }

  prove is_placement(targets_of(steps))
  prove every at in 0..steps.size - 1 {
    (start <= at < end) == (0 <= targets_of(earlier)[at] - targets_of(earlier)[start] < end - start)
  } by {
    piece_is_full(targets_of(earlier), start, end, at)
  }

  prove every block in run.blocks { moves_as_one(targets_of(steps), block.start, block.end) } by {
    has_one_distance(steps, block.start, block.end)
  }

  prove every slot in 1..run.blocks.size {
    moves_as_one(targets_of(steps), run.blocks[slot - 1].end, run.blocks[slot].start)
  }
}

proof fn has_one_distance(steps: [Int], start: Int, end: Int) {
  require 0 <= start <= end < steps.size, every at in start + 1..end { steps[at] == 0 }
  claim moves_as_one(targets_of(steps), start, end)
}

// What `place_runs` has done once it has reordered the runs from `index` on. This is kept apart
// from `has_sorted`, so that it's also proved for a comparison that a claim can't call.
spec fn has_moved(
  tags: [Tag],
  selection: Selection,
  runs: [Run],
  index: Int,
  steps: [Int],
) -> Bool {
  0 <= index <= runs.size
    and steps.size == tags.size + 1
    and target(steps, tags.size) == tags.size
    and stays_within(steps, steps.size)
    and is_safe(tags, targets_of(steps))
    and respects_selection(tags, selection, targets_of(steps))
    and (every inner in runs[..index] { has_no_steps(steps, inner) })
    and every done in runs[index..] { spaces_run(done.blocks, targets_of(steps)) }
}

// Whether the change from `earlier` to `steps` is what `reorder` does to a run.
spec fn has_reordered(run: Run, sorted: [Block], earlier: [Int], steps: [Int]) -> Bool {
  is_permutation(sorted, run.blocks)
    and earlier.size == steps.size
    and has_laid(run.blocks, sorted, sorted.size, earlier, steps, end_of(run.blocks))
}

// Whether going from the targets `last` to `targets` puts run `index` in the order of `sorted`,
// keeps the order of the runs after it, and moves nothing if that run was already so.
spec fn has_ordered(runs: [Run], index: Int, sorted: [Block], last: [Int], targets: [Int]) -> Bool {
  0 <= index < runs.size
    and (every block in runs[index].blocks { block.entry < targets.size })
    and is_placement(targets)
    and follows(sorted, at => targets.get(at) else 0)
    and (every done in runs[index + 1..] { keeps_run(done.blocks, last, targets) })
    and if sorted == runs[index].blocks { targets == last }
}

proof fn next_run_is_moved(
  tags: [Tag],
  selection: Selection,
  runs: [Run],
  index: Int,
  sorted: [Block],
  earlier: [Int],
  steps: [Int],
) {
  require are_selected_runs(tags, selection, runs), 0 <= index < runs.size
  require has_moved(tags, selection, runs, index + 1, earlier),
    has_reordered(runs[index], sorted, earlier, steps)
  claim has_moved(tags, selection, runs, index, steps)
  claim has_ordered(runs, index, sorted, targets_of(earlier), targets_of(steps))

  (run, last, targets) = (runs[index], targets_of(earlier), targets_of(steps))
  all_are_laid(run.blocks, sorted, earlier, steps, end_of(run.blocks))
  prove every inner in runs[..index] { has_no_steps(steps, inner) }
  reordering_is_a_shuffle(run, sorted, earlier, steps)
  shuffle_is_safe(tags, run.blocks, last, targets)
  shuffle_respects_selection(tags, selection, run.blocks, last, targets)
  prove target(steps, tags.size) == tags.size

  sorting_spaces_run(run.blocks, sorted, targets)
  prove every done in runs[index + 1..] { spaces_run(done.blocks, targets) } by {
    shuffle_keeps_outer_gaps(done.blocks, run, last, targets)
  }

  prove every done in runs[index + 1..] { keeps_run(done.blocks, last, targets) } by {
    shuffle_keeps_outer_run(done.blocks, run, last, targets)
  }
}
