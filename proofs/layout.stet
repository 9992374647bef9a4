// Shows that `reorder` lays out a run's blocks and gaps one after another.

part of placement

// Where an item would go if only the change from `earlier` to `steps` were made.
spec fn moved(earlier: [Int], steps: [Int], at: Int) -> Int {
  at + target(steps, at) - target(earlier, at)
}

spec fn size_of(block: Block) -> Int { block.end - block.start }

// Whether one of the blocks starts or ends at this position.
spec fn is_edge(blocks: [Block], at: Int) -> Bool {
  any block in blocks { at == block.start or at == block.end }
}

// Where the first `slot` blocks end.
spec fn frontier(blocks: [Block], slot: Int) -> Int {
  if 0 < slot <= blocks.size { blocks[slot - 1].end } else { start_of(blocks) }
}

// Whether `reorder` has dealt with an item once it has filled `slot` slots.
spec fn is_laid(blocks: [Block], sorted: [Block], slot: Int, at: Int) -> Bool {
  0 <= slot <= sorted.size
    and (is_in(sorted[..slot], at)
      or (start_of(blocks) <= at < frontier(blocks, slot) and not is_in(blocks, at)))
}

// The total size of the gaps between the first `slot` blocks.
spec fn gaps_before(blocks: [Block], slot: Int) -> Int {
  if 0 <= slot <= blocks.size {
    frontier(blocks, slot) - start_of(blocks) - blocks[..slot].sum(size_of)
  } else {
    0
  }
}

// Whether a change gives each chosen item a position of its own in `start..end`, and moves no
// other.
spec fn packs(
  earlier: [Int],
  steps: [Int],
  start: Int,
  end: Int,
  is_chosen: fn(Int) -> Bool,
) -> Bool {
  (every at in 0..steps.size {
    if is_chosen(at) {
      start <= moved(earlier, steps, at) < end
    } else {
      moved(earlier, steps, at) == at
    }
  })
    and every a in 0..steps.size {
      every b in 0..a {
        if is_chosen(a) and is_chosen(b) { moved(earlier, steps, a) != moved(earlier, steps, b) }
      }
    }
}

// Whether a change only reorders the items of a run, and splits none of its blocks.
spec fn shuffles(blocks: [Block], earlier: [Int], steps: [Int]) -> Bool {
  (start, end) = (start_of(blocks), end_of(blocks))
  earlier.size == steps.size
    and packs(earlier, steps, start, end, at => start <= at < end)
    and every at in 0..steps.size { is_edge(blocks, at) or steps[at] == earlier[at] }
}

// What `reorder` has done once it has filled `slot` slots, which end at `to`.
spec fn has_laid(
  blocks: [Block],
  sorted: [Block],
  slot: Int,
  earlier: [Int],
  steps: [Int],
  to: Int,
) -> Bool {
  opaque

  0 <= slot <= sorted.size
    and earlier.size == steps.size
    and start_of(blocks) <= to
    and to == start_of(blocks) + gaps_before(blocks, slot) + sorted[..slot].sum(size_of)
    and packs(earlier, steps, start_of(blocks), to, at => is_laid(blocks, sorted, slot, at))
    and follows(sorted[..slot], at => moved(earlier, steps, at))
    and alternates(blocks, sorted[..slot], at => moved(earlier, steps, at))
    and (every at in 0..steps.size { is_edge(blocks, at) or steps[at] == earlier[at] })
    and if sorted == blocks {
      every at in 0..steps.size { moved(earlier, steps, at) == at }
    }
}

// Whether `sorted` is the blocks of a run that has a step at each end.
spec fn can_lay(blocks: [Block], sorted: [Block], steps: [Int]) -> Bool {
  blocks.size > 0
    and are_apart(blocks)
    and end_of(blocks) < steps.size
    and is_permutation(sorted, blocks)
}

// Filling a slot deals with one gap and one block, which hadn't been dealt with before.
proof fn next_are_unlaid(blocks: [Block], sorted: [Block], slot: Int) {
  require are_apart(blocks),
    is_permutation(sorted, blocks),
    0 <= slot < sorted.size,
    slot < blocks.size
  claim every at: Int {
    Int(is_laid(blocks, sorted, slot + 1, at))
      == Int(is_laid(blocks, sorted, slot, at))
        + Int(frontier(blocks, slot) <= at < blocks[slot].start)
        + Int(sorted[slot].start <= at < sorted[slot].end)
  }
}

// Whether the change from `last` to `steps` moves the gap before a slot to `to`, and then `block`.
spec fn fills_slot(
  blocks: [Block],
  slot: Int,
  block: Block,
  to: Int,
  last: [Int],
  steps: [Int],
) -> Bool {
  if not (0 <= slot < blocks.size and last.size == steps.size) { return false }
  (gap_start, gap_end) = (frontier(blocks, slot), blocks[slot].start)
  (every at in 0..steps.size {
    target(steps, at)
      == target(last, at)
        + (if gap_start <= at < gap_end { to - gap_start } else { 0 })
        + (if block.start <= at < block.end { to + gap_end - gap_start - block.start } else { 0 })
  })
    and every at in 0..steps.size {
      at == gap_start
        or at == gap_end
        or at == block.start
        or at == block.end
        or steps[at] == last[at]
    }
}

proof fn next_slot_is_laid(
  blocks: [Block],
  sorted: [Block],
  slot: Int,
  earlier: [Int],
  last: [Int],
  to: Int,
  steps: [Int],
) {
  require can_lay(blocks, sorted, steps), 0 <= slot < sorted.size, slot < blocks.size
  require has_laid(blocks, sorted, slot, earlier, last, to)
  require fills_slot(blocks, slot, sorted[slot], to, last, steps)

  block = sorted[slot]
  (gap_start, gap_end) = (frontier(blocks, slot), blocks[slot].start)
  next_to = to + gap_end - gap_start + size_of(block)
  claim has_laid(blocks, sorted, slot + 1, earlier, steps, next_to)

  unfold has_laid(blocks, sorted, slot, earlier, last, to)

  // Nothing is moved twice.
  next_are_unlaid(blocks, sorted, slot)
  permutation_has_same_items(sorted, blocks)
  prove every other in sorted { start_of(blocks) <= other.start and other.end < steps.size }
  prove gap_start <= gap_end
  prove every at in 0..steps.size {
    moved(earlier, steps, at)
      == if gap_start <= at < gap_end {
        to + at - gap_start
      } else if block.start <= at < block.end {
        next_to + at - block.end
      } else {
        moved(earlier, last, at)
      }
  }

  prove packs(
    earlier,
    steps,
    start_of(blocks),
    next_to,
    at => is_laid(blocks, sorted, slot + 1, at),
  )
  prove every i in 0..slot { is_laid(blocks, sorted, slot, sorted[i].entry) }
  prove every i in 0..slot {
    moved(earlier, steps, sorted[i].entry) == moved(earlier, last, sorted[i].entry) < to
  }

  prove follows(sorted[..slot + 1], at => moved(earlier, steps, at))
  prove every i in 1..slot {
    every spacer in blocks[i - 1].end..blocks[i].start { is_laid(blocks, sorted, slot, spacer) }
  }
}

proof fn laying_stays_within(
  blocks: [Block],
  sorted: [Block],
  slot: Int,
  earlier: [Int],
  steps: [Int],
  to: Int,
) {
  require can_lay(blocks, sorted, earlier), 0 <= slot < sorted.size
  require has_laid(blocks, sorted, slot, earlier, steps, to), stays_within(earlier, earlier.size)
  claim steps.size == earlier.size and to <= 2 * steps.size and stays_within(steps, 3 * steps.size)

  prove every count in 0..blocks.size + 1 {
    0 <= blocks[..count].sum(size_of) <= frontier(blocks, count) - start_of(blocks)
  }

  prove sorted[..slot].sum(size_of) <= sorted.sum(size_of) <= end_of(blocks)
}

proof fn all_are_laid(blocks: [Block], sorted: [Block], earlier: [Int], steps: [Int], to: Int) {
  require can_lay(blocks, sorted, steps), has_laid(blocks, sorted, sorted.size, earlier, steps, to)
  claim to == end_of(blocks)
  claim shuffles(blocks, earlier, steps)
  claim follows(sorted, at => moved(earlier, steps, at))
  claim alternates(blocks, sorted, at => moved(earlier, steps, at))
  claim if sorted == blocks {
    every at in 0..steps.size { moved(earlier, steps, at) == at }
  }

  unfold has_laid(blocks, sorted, sorted.size, earlier, steps, to)
  permutation_sum(sorted, blocks, size_of)
  permutation_has_same_items(sorted, blocks)
  prove every at in start_of(blocks)..end_of(blocks) { is_laid(blocks, sorted, sorted.size, at) }
}
