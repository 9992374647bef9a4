// Definitions and lemmas for the proofs in placement.stet.

part of placement

// Where these steps send an item.
spec fn target(steps: [Int], at: Int) -> Int {
  if 0 <= at < steps.size { at + steps[..at + 1].sum() } else { at }
}

spec fn targets_of(steps: [Int]) -> [Int] {
  opaque

  claim result.size == max(steps.size - 1, 0)
  claim every at in 0..result.size { result[at] == target(steps, at) }

  range_list(0, steps.size - 1).map(at => target(steps, at))
}

// Where an item would go if only the change from `earlier` to `steps` were made.
spec fn moved(earlier: [Int], steps: [Int], at: Int) -> Int {
  at + target(steps, at) - target(earlier, at)
}

spec fn size_of(block: Block) -> Int { block.end - block.start }

// Whether one of the blocks starts or ends at this position.
spec fn is_cut(blocks: [Block], at: Int) -> Bool {
  any block in blocks { at == block.start or at == block.end }
}

// Where the first `slot` blocks end.
spec fn frontier(blocks: [Block], slot: Int) -> Int {
  if 0 < slot <= blocks.size { blocks[slot - 1].end } else { start_of(blocks) }
}

// Whether `reorder` has dealt with an item once it has filled `slot` slots.
spec fn is_laid(blocks: [Block], sorted: [Block], slot: Int, at: Int) -> Bool {
  0 <= slot <= sorted.size
    and (is_in(sorted[..slot], at)
      or (start_of(blocks) <= at < frontier(blocks, slot) and not is_in(blocks, at)))
}

// The total size of the gaps between the first `slot` blocks.
spec fn gaps_before(blocks: [Block], slot: Int) -> Int {
  if 0 <= slot <= blocks.size {
    frontier(blocks, slot) - start_of(blocks) - blocks[..slot].sum(size_of)
  } else {
    0
  }
}

// Whether a change gives each chosen item a position of its own in `start..end`, and moves no
// other.
spec fn packs(
  earlier: [Int],
  steps: [Int],
  start: Int,
  end: Int,
  is_chosen: fn(Int) -> Bool,
) -> Bool {
  (every at in 0..steps.size {
    if is_chosen(at) {
      start <= moved(earlier, steps, at) < end
    } else {
      moved(earlier, steps, at) == at
    }
  })
    and every a in 0..steps.size {
      every b in 0..a {
        if is_chosen(a) and is_chosen(b) { moved(earlier, steps, a) != moved(earlier, steps, b) }
      }
    }
}

// Whether a change only reorders the items of a run, and splits none of its blocks.
spec fn shuffles(blocks: [Block], earlier: [Int], steps: [Int]) -> Bool {
  (start, end) = (start_of(blocks), end_of(blocks))
  earlier.size == steps.size
    and packs(earlier, steps, start, end, at => start <= at < end)
    and every at in 0..steps.size { is_cut(blocks, at) or steps[at] == earlier[at] }
}

spec fn has_no_steps(steps: [Int], run: Run) -> Bool {
  every at, step in steps { step == 0 or not splits(at, run) }
}

proof fn run_moves_as_one(steps: [Int], run: Run) {
  require has_no_steps(steps, run), end_of(run.blocks) < steps.size
  claim every at in start_of(run.blocks)..end_of(run.blocks) {
    target(steps, at) - at == target(steps, start_of(run.blocks)) - start_of(run.blocks)
  }
}

proof fn placing_permutes<T: Exact>(items: [T], targets: [Int], output: [T]) {
  require is_placement(targets), is_placed(items, targets, output)
  claim is_permutation(output, items)

  positions = range_list(0, items.size)
  pigeonhole_in_range(targets, to => to, 0, items.size)
  prove every to in positions { targets.count_of(to) == 1 and positions.count_of(to) == 1 }
  permutation_map(positions, targets, to => output[to])
  prove identical(positions.map(to => output[to]), output)
  prove identical(targets.map(to => output[to]), items)
}

// The run has only moved as a whole so far, so its items now trade their targets.
proof fn reordering_is_a_shuffle(run: Run, sorted: [Block], earlier: [Int], steps: [Int]) {
  require run.blocks.size > 0, are_apart(run.blocks), end_of(run.blocks) < steps.size
  require has_no_steps(earlier, run), shuffles(run.blocks, earlier, steps)
  require is_placement(targets_of(earlier))
  require is_permutation(sorted, run.blocks), follows(sorted, at => moved(earlier, steps, at))
  require alternates(run.blocks, sorted, at => moved(earlier, steps, at))
  claim alternates(run.blocks, sorted, at => targets_of(steps).get(at) else 0)
  claim is_shuffle(run.blocks, targets_of(earlier), targets_of(steps))
  claim follows(sorted, at => targets_of(steps).get(at) else 0)

  (start, end) = (start_of(run.blocks), end_of(run.blocks))
  run_moves_as_one(earlier, run)
  prove every at in 0..steps.size - 1 {
    target(steps, at) == target(earlier, moved(earlier, steps, at))
  }

  prove is_placement(targets_of(steps))
  prove moves_as_one(targets_of(earlier), start, end)
  prove every at in 0..steps.size - 1 {
    (start <= at < end) == (0 <= targets_of(earlier)[at] - targets_of(earlier)[start] < end - start)
  } by {
    piece_is_full(targets_of(earlier), start, end, at)
  }

  prove every at in start..end {
    0 <= targets_of(steps)[at] - targets_of(earlier)[start] < end - start
  }

  prove every block in run.blocks { moves_as_one(targets_of(steps), block.start, block.end) } by {
    has_one_distance(steps, block.start, block.end)
  }

  prove every slot in 1..run.blocks.size {
    moves_as_one(targets_of(steps), run.blocks[slot - 1].end, run.blocks[slot].start)
  } by {
    has_one_distance(steps, run.blocks[slot - 1].end, run.blocks[slot].start)
  }
}

proof fn has_one_distance(steps: [Int], start: Int, end: Int) {
  require 0 <= start <= end < steps.size, every at in start + 1..end { steps[at] == 0 }
  claim moves_as_one(targets_of(steps), start, end)

  prove every at in start..end { target(steps, at) - at == target(steps, start) - start }
}

// Filling a slot deals with one gap and one block, which hadn't been dealt with before.
proof fn next_are_unlaid(blocks: [Block], sorted: [Block], slot: Int) {
  require are_apart(blocks),
    is_permutation(sorted, blocks),
    0 <= slot < sorted.size,
    slot < blocks.size
  claim every at: Int {
    Int(is_laid(blocks, sorted, slot + 1, at))
      == Int(is_laid(blocks, sorted, slot, at))
        + Int(frontier(blocks, slot) <= at < blocks[slot].start)
        + Int(sorted[slot].start <= at < sorted[slot].end)
  }
}
