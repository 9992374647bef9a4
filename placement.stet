// Works out where each item goes, and puts it there.
//
// An item moves by the sum of the distances that the blocks around it move. Those are recorded only
// at each block's two ends, in a list of steps, and added up in one pass. So the work doesn't grow
// with the depth.

part proofs/placement, proofs/shuffles, proofs/ordering, proofs/gaps

import ./blocksort { Block, Tag }
import ./proofs/rereading { safe_moves_keep_owners }
import ./rules {
  are_in_siblings, are_neighbors, belongs_to, continues, depth_at, ends_block, is_among_siblings,
  is_block, is_consistent, is_entry, is_order, is_placed, is_placement, is_row, is_safe,
  keeps_block, keeps_gap, keeps_gaps, keeps_owners, keeps_rows, lands_before, leaves_the_rest,
  may_trade, only_siblings_cross, orders_siblings, respects_barriers, respects_blocks,
}
import ./runs {
  Run, are_apart, are_complete, are_nested, are_siblings, end_of, find_runs, is_in, is_run,
  leaves_whole, neighbors_are_in_a_run, run_has_all_siblings, run_is_of_neighbors, run_is_unparted,
  slot_of, splits, start_of,
}

// Returns each item's position in the output.
pub fn find_targets<T>(items: [T], tags: [Tag], before: fn(T, T) -> Bool) -> List<Int> {
  proved require items.size == tags.size
  claim is_safe(tags, result)
  claim keeps_gaps(tags, result)
  claim keeps_owners(tags, result) by { safe_moves_keep_owners(tags, result) }
  claim if is_order(items, tags, before) { orders_siblings(items, tags, before, result) }

  runs = find_runs(tags)
  var steps = List.filled(tags.size + 1, 0)

  // The order doesn't change the sums, but the proof needs a run to come before those inside it.
  for index, run in reverse runs {
    invariant every inner in runs[..index] { has_no_steps(steps, inner) }

    // The rules hold after each run, and not only at the end.
    invariant is_safe(tags, targets_of(steps))
    invariant every done in runs[index..] { spaces_run(done.blocks, targets_of(steps)) }
    invariant if is_order(items, tags, before) {
      every done in runs[index..] { orders_run(items, done.blocks, before, targets_of(steps)) }
    }

    prove if is_order(items, tags, before) {
      is_strict_weak_order(run.blocks, (a, b) => before(items[a.entry], items[b.entry]))
    } by {
      order_holds_in_run(items, tags, before, run.blocks)
    }

    var sorted = copy run.blocks
    sorted.sort_with((a, b) => before(items[a.entry], items[b.entry]))
    spec earlier = steps
    reorder(edit steps, run, sorted)
    proof reordering_is_a_shuffle(run, sorted, earlier, steps)
    proof shuffle_is_safe(tags, run.blocks, targets_of(earlier), targets_of(steps))
    prove if is_order(items, tags, before) {
      orders_run(items, run.blocks, before, targets_of(steps))
    } by {
      sorting_orders_run(items, tags, before, run.blocks, sorted, targets_of(steps))
    }

    proof sorting_spaces_run(run.blocks, sorted, targets_of(steps))
    prove every done in runs[index + 1..] { spaces_run(done.blocks, targets_of(steps)) } by {
      shuffle_keeps_outer_gaps(done.blocks, run, targets_of(earlier), targets_of(steps))
    }

    prove every done in runs[index + 1..] {
      keeps_run(done.blocks, targets_of(earlier), targets_of(steps))
    } by {
      shuffle_keeps_outer_run(done.blocks, run, targets_of(earlier), targets_of(steps))
    }
  }

  prove if is_order(items, tags, before) {
    orders_siblings(items, tags, before, targets_of(steps))
  } by {
    runs_order_siblings(items, tags, before, runs, targets_of(steps))
  }

  proof runs_keep_gaps(tags, runs, targets_of(steps))
  add_up(steps)
}

// Lays a run's blocks out in their sorted order, with its gaps in their old order between them.
fn reorder(edit steps: [Int], run: Run, sorted: [Block]) {
  proved require run.blocks.size > 0 and are_apart(run.blocks) and end_of(run.blocks) < steps.size
  proved require is_permutation(sorted, run.blocks)
  claim shuffles(run.blocks, old steps, steps)
  claim follows(sorted, at => moved(old steps, steps, at))
  claim alternates(run.blocks, sorted, at => moved(old steps, steps, at))

  spec start = start_of(run.blocks)
  proof permutation_sum(sorted, run.blocks, size_of)
  var to = run.blocks[0].start
  for slot, block in sorted {
    invariant start <= to
      and to == start + gaps_before(run.blocks, slot) + sorted[..slot].sum(size_of)
    invariant packs(old steps, steps, start, to, at => is_laid(run.blocks, sorted, slot, at))
    invariant follows(sorted[..slot], at => moved(old steps, steps, at))
    invariant alternates(run.blocks, sorted[..slot], at => moved(old steps, steps, at))

    // Nothing is moved twice.
    proof next_are_unlaid(run.blocks, sorted, slot)
    if slot > 0 {
      to = move(edit steps, run.blocks[slot - 1].end, run.blocks[slot].start, to)
    }

    to = move(edit steps, block.start, block.end, to)
  }

  proof permutation_has_same_items(sorted, run.blocks)
  prove every at in start..end_of(run.blocks) { is_laid(run.blocks, sorted, sorted.size, at) }
}

// Moves the items in `start..end` so that they start at `to`, and returns where they then end.
fn move(edit steps: [Int], start: Size, end: Size, to: Size) -> Size {
  proved require start <= end < steps.size
  claim result == to + end - start
  claim every at in 0..steps.size {
    target(steps, at) == target(old steps, at) + if start <= at < end { to - start } else { 0 }
  }

  claim every at in 0..steps.size { at == start or at == end or steps[at] == (old steps)[at] }

  distance = to - start
  steps[start] += distance
  steps[end] -= distance
  end + distance
}

fn add_up(steps: [Int]) -> List<Int> {
  claim result == targets_of(steps)

  var targets = List<Int>(), distance = 0
  for at in 0..steps.size - 1 {
    invariant distance == steps[..at].sum() and targets == targets_of(steps)[..at]

    distance += steps[at]
    targets.push(at + distance)
  }

  targets
}

// Returns copies of the items, each at its target.
pub fn rearranged<T: Copy>(items: [T], targets: [Int]) -> List<T> {
  proved require targets.size == items.size and is_placement(targets)
  claim is_placed(items, targets, result)
  claim is_permutation(result, items) by { placing_permutes(items, targets, result) }

  var sources = List.filled(items.size, 0)
  for source, to in targets { sources[to] = source }

  sources.map(source => items[source])
}
