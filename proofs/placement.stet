// Definitions and lemmas for the proofs in placement.stet.

part of placement

// Where these steps send an item.
spec fn target(steps: [Int], at: Int) -> Int {
  if 0 <= at < steps.size { at + steps[..at + 1].sum() } else { at }
}

spec fn targets_of(steps: [Int]) -> [Int] {
  opaque

  claim result.size == max(steps.size - 1, 0)
  claim every at in 0..result.size { result[at] == target(steps, at) }

  range_list(0, steps.size - 1).map(at => target(steps, at))
}

// Where an item would go if only the change from `earlier` to `steps` were made.
spec fn moved(earlier: [Int], steps: [Int], at: Int) -> Int {
  at + target(steps, at) - target(earlier, at)
}

spec fn size_of(block: Block) -> Int { block.end - block.start }

// Whether one of the blocks starts or ends at this position.
spec fn is_cut(blocks: [Block], at: Int) -> Bool {
  any block in blocks { at == block.start or at == block.end }
}

spec fn is_covered(blocks: [Block], at: Int) -> Bool {
  any block in blocks { block.start <= at < block.end }
}

// Where the first `slot` blocks end.
spec fn frontier(blocks: [Block], slot: Int) -> Int {
  if 0 < slot <= blocks.size { blocks[slot - 1].end } else { start_of(blocks) }
}

// Whether `reorder` has dealt with an item once it has filled `slot` slots.
spec fn is_laid(blocks: [Block], sorted: [Block], slot: Int, at: Int) -> Bool {
  0 <= slot <= sorted.size
    and (is_covered(sorted[..slot], at)
      or (start_of(blocks) <= at < frontier(blocks, slot) and not is_covered(blocks, at)))
}

// The total size of the gaps between the first `slot` blocks.
spec fn gaps_before(blocks: [Block], slot: Int) -> Int {
  if 0 <= slot <= blocks.size {
    frontier(blocks, slot) - start_of(blocks) - blocks[..slot].sum(size_of)
  } else {
    0
  }
}

// Whether a change gives each chosen item a position of its own in `start..end`, and moves no
// other.
spec fn packs(
  earlier: [Int],
  steps: [Int],
  start: Int,
  end: Int,
  is_chosen: fn(Int) -> Bool,
) -> Bool {
  (every at in 0..steps.size {
    if is_chosen(at) {
      start <= moved(earlier, steps, at) < end
    } else {
      moved(earlier, steps, at) == at
    }
  })
    and every a in 0..steps.size {
      every b in 0..a {
        if is_chosen(a) and is_chosen(b) { moved(earlier, steps, a) != moved(earlier, steps, b) }
      }
    }
}

// Whether a change only reorders the items of a run, and splits none of its blocks.
spec fn shuffles(blocks: [Block], earlier: [Int], steps: [Int]) -> Bool {
  (start, end) = (start_of(blocks), end_of(blocks))
  earlier.size == steps.size
    and packs(earlier, steps, start, end, at => start <= at < end)
    and every at in 0..steps.size { is_cut(blocks, at) or steps[at] == earlier[at] }
}

spec fn has_no_steps(steps: [Int], run: Run) -> Bool {
  every at, step in steps { step == 0 or not splits(at, run) }
}

proof fn run_moves_as_one(steps: [Int], run: Run) {
  require has_no_steps(steps, run), end_of(run.blocks) < steps.size
  claim every at in start_of(run.blocks)..end_of(run.blocks) {
    target(steps, at) - at == target(steps, start_of(run.blocks)) - start_of(run.blocks)
  }
}

proof fn placing_permutes<T: Exact>(items: [T], targets: [Int], output: [T]) {
  require is_placement(targets), is_placed(items, targets, output)
  claim is_permutation(output, items)

  positions = range_list(0, items.size)
  pigeonhole_in_range(targets, to => to, 0, items.size)
  prove every to in positions { targets.count_of(to) == 1 and positions.count_of(to) == 1 }
  permutation_map(positions, targets, to => output[to])
  prove identical(positions.map(to => output[to]), output)
  prove identical(targets.map(to => output[to]), items)
}

spec fn is_uncut(blocks: [Block], outer: Block) -> Bool {
  every at in outer.start + 1..outer.end { not is_cut(blocks, at) }
}

// Nothing in a run ends a block that's shallower than the run.
proof fn run_is_deep(tags: [Tag], blocks: [Block], at: Int) {
  require is_run(tags, blocks), are_siblings(tags, blocks), start_of(blocks) <= at < end_of(blocks)
  claim not ends_block(tags[at], depth_at(tags, blocks[0].entry) - 1)
  claim if tags[at].kind is :continuation {
    any block in blocks { belongs_to(tags, at, block.entry) }
  }

  prove tags[at].kind is :spacer or is_covered(blocks, at)
}

// A run that cuts into a block is among its descendants.
proof fn run_is_inside(tags: [Tag], blocks: [Block], outer: Block) {
  require is_run(tags, blocks),
    are_siblings(tags, blocks),
    is_block(tags, outer),
    not is_uncut(blocks, outer)
  claim outer.entry < start_of(blocks) and end_of(blocks) <= outer.end
  claim every at in start_of(blocks)..end_of(blocks) { not continues(tags, at, outer.entry) }

  // The block that makes the cut is a descendant, so the whole run is deeper than `outer`.
  prove every inner in blocks {
    if outer.start < inner.start < outer.end or outer.start < inner.end < outer.end {
      belongs_to(tags, inner.entry, outer.entry)
    }
  }

  prove every at in start_of(blocks)..end_of(blocks) {
    not ends_block(tags[at], depth_at(tags, outer.entry))
  } by {
    run_is_deep(tags, blocks, at)
  }

  prove every at in start_of(blocks)..end_of(blocks) { not continues(tags, at, outer.entry) } by {
    run_is_deep(tags, blocks, at)
  }
}

proof fn reordering_keeps_block(
  tags: [Tag],
  blocks: [Block],
  earlier: [Int],
  steps: [Int],
  block: Block,
) {
  require is_run(tags, blocks), are_siblings(tags, blocks), is_block(tags, block)
  require earlier.size == tags.size + 1, shuffles(blocks, earlier, steps)
  require every at in 0..tags.size {
    target(steps, at) == target(earlier, moved(earlier, steps, at))
  }

  require keeps_block(tags, targets_of(earlier), block)
  claim keeps_block(tags, targets_of(steps), block)

  if is_uncut(blocks, block) {
    prove every at in block.start..block.end {
      moved(earlier, steps, at) - at == moved(earlier, steps, block.start) - block.start
    }
  } else {
    run_is_inside(tags, blocks, block)
    distance = target(earlier, block.entry) - block.entry
    prove every at in block.entry..block.end {
      block.entry + distance <= target(earlier, at) < block.end + distance
    }
  }
}

proof fn reordering_is_safe(tags: [Tag], run: Run, earlier: [Int], steps: [Int]) {
  require is_run(tags, run.blocks), are_siblings(tags, run.blocks), has_no_steps(earlier, run)
  require earlier.size == tags.size + 1, shuffles(run.blocks, earlier, steps)
  require is_safe(tags, targets_of(earlier))
  claim is_placement(targets_of(steps))
  claim respects_barriers(tags, targets_of(steps))
  claim respects_blocks(tags, targets_of(steps))

  // The run has only moved as a whole so far, so its items now trade their targets.
  run_moves_as_one(earlier, run)
  prove every at in 0..tags.size {
    target(steps, at) == target(earlier, moved(earlier, steps, at))
  }

  prove every block: Block {
    if is_block(tags, block) { keeps_block(tags, targets_of(steps), block) }
  } by {
    reordering_keeps_block(tags, run.blocks, earlier, steps, block)
  }
}

// Filling a slot deals with one gap and one block, which hadn't been dealt with before.
proof fn next_are_unlaid(blocks: [Block], sorted: [Block], slot: Int) {
  require are_apart(blocks),
    is_permutation(sorted, blocks),
    0 <= slot < sorted.size,
    slot < blocks.size
  claim every at: Int {
    Int(is_laid(blocks, sorted, slot + 1, at))
      == Int(is_laid(blocks, sorted, slot, at))
        + Int(frontier(blocks, slot) <= at < blocks[slot].start)
        + Int(sorted[slot].start <= at < sorted[slot].end)
  }
}
