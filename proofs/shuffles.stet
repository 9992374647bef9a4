// Shows that reordering one run keeps the rules, if the runs inside it haven't been reordered yet.

part of placement

spec fn moves_as_one(targets: [Int], start: Int, end: Int) -> Bool {
  0 <= start <= end <= targets.size
    and every at in start..end { targets[at] - at == targets[start] - start }
}

// Whether `targets` is `earlier`, except that the blocks and gaps of a run have traded places.
spec fn is_shuffle(blocks: [Block], earlier: [Int], targets: [Int]) -> Bool {
  (start, end) = (start_of(blocks), end_of(blocks))
  start < end
    and earlier.size == targets.size
    and is_placement(targets)
    and moves_as_one(earlier, start, end)
    and (every at, to in targets {
      (start <= at < end) == (0 <= to - earlier[start] < end - start)
        and (start <= at < end or to == earlier[at])
    })
    and (every block in blocks { moves_as_one(targets, block.start, block.end) })
    and every slot in 1..blocks.size {
      moves_as_one(targets, blocks[slot - 1].end, blocks[slot].start)
    }
}

spec fn has_no_edge_in(blocks: [Block], outer: Block) -> Bool {
  every at in outer.start + 1..outer.end { not is_edge(blocks, at) }
}

// Nothing in a run ends a block that's shallower than the run.
proof fn run_is_deep(tags: [Tag], blocks: [Block], at: Int) {
  require is_run(tags, blocks), are_siblings(tags, blocks), start_of(blocks) <= at < end_of(blocks)
  claim not ends_block(tags[at], depth_at(tags, blocks[0].entry) - 1)
  claim if tags[at].kind is :continuation {
    any block in blocks { belongs_to(tags, at, block.entry) }
  }

  run_is_unparted(tags, blocks)
}

// A run that has an edge inside a block is among its descendants.
proof fn run_is_inside(tags: [Tag], blocks: [Block], outer: Block) {
  require is_run(tags, blocks),
    are_siblings(tags, blocks),
    is_block(tags, outer),
    not has_no_edge_in(blocks, outer)
  claim outer.entry < start_of(blocks) and end_of(blocks) <= outer.end
  claim every at in start_of(blocks)..end_of(blocks) { not continues(tags, at, outer.entry) }
  claim every at in start_of(blocks)..end_of(blocks) { not is_own_note(tags, at, outer.entry) } by {
    run_is_unparted(tags, blocks)
  }

  // The block with that edge is a descendant, so the whole run is deeper than `outer`.
  prove every inner in blocks {
    if outer.start < inner.start < outer.end or outer.start < inner.end < outer.end {
      belongs_to(tags, inner.entry, outer.entry)
    }
  }

  prove every at in start_of(blocks)..end_of(blocks) {
    not ends_block(tags[at], depth_at(tags, outer.entry))
  } by {
    run_is_deep(tags, blocks, at)
  }

  prove every at in start_of(blocks)..end_of(blocks) { not continues(tags, at, outer.entry) } by {
    run_is_deep(tags, blocks, at)
  }
}

// Nothing else lands among items that move as one, since each of those positions is taken.
proof fn piece_is_full(targets: [Int], start: Int, end: Int, at: Int) {
  require is_placement(targets),
    moves_as_one(targets, start, end),
    start < end,
    0 <= at < targets.size
  claim (start <= at < end) == (0 <= targets[at] - targets[start] < end - start)

  rival = start + targets[at] - targets[start]
  prove if start <= rival < end { targets[rival] == targets[at] }
}

// A block that's in a run, but holds none of its edges, lies within one of the run's blocks.
proof fn inner_block_moves_as_one(
  tags: [Tag],
  blocks: [Block],
  earlier: [Int],
  targets: [Int],
  block: Block,
) {
  require is_run(tags, blocks), are_siblings(tags, blocks), is_shuffle(blocks, earlier, targets)
  require block.end <= tags.size, tags[block.entry].kind is :entry, has_no_edge_in(blocks, block)
  require start_of(blocks) < block.end, block.start < end_of(blocks)
  claim moves_as_one(targets, block.start, block.end)

  prove is_edge(blocks, start_of(blocks)) and is_edge(blocks, end_of(blocks))

  outer = blocks[slot_of(tags, blocks, block.entry)]
  prove is_edge(blocks, outer.start) and is_edge(blocks, outer.end)
}

proof fn shuffle_keeps_block(
  tags: [Tag],
  blocks: [Block],
  earlier: [Int],
  targets: [Int],
  block: Block,
) {
  require is_run(tags, blocks), are_siblings(tags, blocks), is_block(tags, block)
  require earlier.size == tags.size, is_shuffle(blocks, earlier, targets)
  require keeps_block(tags, earlier, block)
  claim keeps_block(tags, targets, block)

  (start, end) = (start_of(blocks), end_of(blocks))
  if block.end <= start or end <= block.start {
    prove every at in 0..tags.size {
      if start <= at < end { targets[at] == earlier[start + targets[at] - earlier[start]] }
    }
  } else if has_no_edge_in(blocks, block) {
    inner_block_moves_as_one(tags, blocks, earlier, targets, block)
    prove every at in 0..tags.size {
      (block.start <= at < block.end)
        == (0 <= targets[at] - targets[block.start] < block.end - block.start)
    } by {
      piece_is_full(targets, block.start, block.end, at)
    }
  } else {
    run_is_inside(tags, blocks, block)
    run_is_of_neighbors(tags, blocks)
    prove earlier[end - 1] == earlier[start] + end - 1 - start
  }
}

proof fn only_siblings_are_shuffled(tags: [Tag], blocks: [Block], earlier: [Int], targets: [Int]) {
  require is_run(tags, blocks), are_siblings(tags, blocks)
  require only_siblings_cross(tags, earlier), is_shuffle(blocks, earlier, targets)
  claim only_siblings_cross(tags, targets)

  prove every b in 0..tags.size {
    every a in 0..b {
      if targets[b] < targets[a] and tags[a].kind is not :spacer and tags[b].kind is not :spacer {
        are_in_siblings(tags, a, b)
      }
    }
  } by {
    if start_of(blocks) <= a and b < end_of(blocks) {
      (i, j) = (slot_of(tags, blocks, a), slot_of(tags, blocks, b))
      run_is_of_neighbors(tags, blocks)
      prove may_trade(tags, blocks[i], blocks[j])
    }
  }
}

proof fn shuffle_keeps_rows(tags: [Tag], blocks: [Block], earlier: [Int], targets: [Int]) {
  require is_run(tags, blocks), are_siblings(tags, blocks)
  require keeps_rows(tags, earlier), is_shuffle(blocks, earlier, targets)
  claim keeps_rows(tags, targets)

  prove every b in 0..tags.size {
    every a in 0..b {
      if is_row(tags, a, b) { targets[b] - targets[a] == b - a }
    }
  } by {
    prove every block in blocks { not (a < block.start <= b) and not (a < block.end <= b) }
  }
}

proof fn shuffle_is_safe(tags: [Tag], blocks: [Block], earlier: [Int], targets: [Int]) {
  require is_run(tags, blocks), are_siblings(tags, blocks)
  require is_safe(tags, earlier), is_shuffle(blocks, earlier, targets)
  claim respects_barriers(tags, targets)
  claim respects_blocks(tags, targets)
  claim only_siblings_cross(tags, targets) by {
    only_siblings_are_shuffled(tags, blocks, earlier, targets)
  }

  claim leaves_the_rest(tags, targets)
  claim keeps_rows(tags, targets) by { shuffle_keeps_rows(tags, blocks, earlier, targets) }

  run_is_unparted(tags, blocks)
  prove every block: Block {
    if is_block(tags, block) { keeps_block(tags, targets, block) }
  } by {
    shuffle_keeps_block(tags, blocks, earlier, targets, block)
  }
}

proof fn shuffle_respects_selection(
  tags: [Tag],
  selection: Selection,
  blocks: [Block],
  earlier: [Int],
  targets: [Int],
) {
  require is_run(tags, blocks), are_siblings(tags, blocks)
  require every block in blocks { is_selected(selection, block) }
  require respects_selection(tags, selection, earlier), is_shuffle(blocks, earlier, targets)
  claim respects_selection(tags, selection, targets)

  (start, end) = (start_of(blocks), end_of(blocks))
  run_is_of_neighbors(tags, blocks)
  prove is_edge(blocks, start) and is_edge(blocks, end)

  // A block whose entry is in the run lies wholly within it.
  prove every block: Block {
    if is_block(tags, block) and start <= block.entry < end { is_selected(selection, block) }
  } by {
    if not has_no_edge_in(blocks, block) { run_is_inside(tags, blocks, block) }
  }
}
