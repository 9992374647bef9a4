// Shows that someone who reads the output afresh finds each note in the same blocks.

part of rereading

spec fn is_note(tags: [Tag], at: Int) -> Bool { 0 <= at < tags.size and tags[at].kind is :note }

spec fn encloses(outer: Block, inner: Block) -> Bool {
  outer.start <= inner.start and inner.end <= outer.end
}

proof fn descendant_is_enclosed(tags: [Tag], outer: Block, inner: Block) {
  require is_block(tags, outer), is_block(tags, inner), belongs_to(tags, inner.entry, outer.entry)
  claim encloses(outer, inner) and depth_at(tags, outer.entry) < depth_at(tags, inner.entry)
}

// No note is both kept by one block and a leading note of the next.
proof fn overlapping_blocks_nest(tags: [Tag], a: Block, b: Block) {
  require is_block(tags, a), is_block(tags, b), a.start < b.end, b.start < a.end
  claim a == b or belongs_to(tags, b.entry, a.entry) or belongs_to(tags, a.entry, b.entry)
}

// The last item that stops a block from keeping a later note.
spec fn last_stop(tags: [Tag], block: Block, note: Int) -> Int {
  opaque

  require is_block(tags, block), is_note(tags, note), block.end <= note
  claim block.end <= result <= note and not may_trail(tags[result], depth_at(tags, block.entry))
  claim every at in result + 1..note + 1 { may_trail(tags[at], depth_at(tags, block.entry)) }

  prove not is_kept_by(tags, note, block.entry)
  prove any at in block.end..note + 1 { not may_trail(tags[at], depth_at(tags, block.entry)) }

  range_list(0, note + 1)
      .find_last_where(at => not may_trail(tags[at], depth_at(tags, block.entry)))
    else 0
}

// An item that a block couldn't keep at its end stays above something that belongs to the block.
proof fn stop_stays_inside(tags: [Tag], targets: [Int], block: Block, stop: Int) {
  require is_safe(tags, targets), is_block(tags, block), block.entry < stop < block.end
  require not may_trail(tags[stop], depth_at(tags, block.entry))
  claim any at in stop..block.end {
    belongs_to(tags, at, block.entry) and targets[stop] <= targets[at]
  }

  prove any at in stop..block.end { not is_neutral(tags[at]) }

  next = range_list(0, block.end).find_where(at => stop <= at and not is_neutral(tags[at])) else 0
  prove stop <= next < block.end and belongs_to(tags, next, block.entry)
  prove every at in stop..next { is_neutral(tags[at]) }

  // To cross `next`, it would have to be kept by a descendant, and so be deeper.
  prove every first: Block {
    if is_block(tags, first) and holds(first, stop) and first.end <= next {
      not is_note(tags, stop)
    }
  }

  prove targets[stop] <= targets[next]
}

proof fn note_stays_in(tags: [Tag], targets: [Int], output: [Tag], block: Block, note: Int) {
  require is_safe_move(tags, targets, output), is_block(tags, block)
  require is_note(tags, note), holds(block, note)
  claim holds(block_of(output, targets[block.entry]), targets[note])

  prove keeps_block(tags, targets, block)

  distance = targets[block.entry] - block.entry
  moved = block_of(output, targets[block.entry])
  if note < block.entry {
    prove every to in block.start + distance..moved.entry {
      output[to].kind is :note | :spacer
    } by {
      prove targets[to - distance] == to
    }
  } else if moved.end <= targets[note] {
    stop = source_of(targets, last_stop(output, moved, targets[note]))
    stop_stays_inside(tags, targets, block, stop)
    prove every at in stop..block.end {
      if belongs_to(tags, at, block.entry) { targets[at] < moved.end }
    } by {
      belonging_is_kept(tags, targets, output, at, block.entry)
    }
  }
}

// Whether every block that holds a note holds all of `block` too.
spec fn is_only_around(tags: [Tag], note: Int, block: Block) -> Bool {
  every other: Block {
    if is_block(tags, other) and holds(other, note) { encloses(other, block) }
  }
}

// A note stays in its own blocks, so it could only join one that's inside them.
proof fn joined_block_is_inner(
  tags: [Tag],
  targets: [Int],
  output: [Tag],
  block: Block,
  note: Int,
) {
  require is_safe_move(tags, targets, output), is_block(tags, block)
  require is_note(tags, note), not holds(block, note)
  require holds(block_of(output, targets[block.entry]), targets[note])
  claim is_only_around(tags, note, block)

  prove every other: Block {
    if is_block(tags, other) and holds(other, note) { encloses(other, block) }
  } by {
    note_stays_in(tags, targets, output, other, note)
    overlapping_blocks_nest(
      output,
      block_of(output, targets[block.entry]),
      block_of(output, targets[other.entry]),
    )
    belonging_is_kept(tags, targets, output, block.entry, other.entry)
    belonging_is_kept(tags, targets, output, other.entry, block.entry)
    if belongs_to(tags, other.entry, block.entry) { descendant_is_enclosed(tags, block, other) }
  }
}

// Such a note crosses nothing between itself and the block.
proof fn outer_note_crosses_nothing(tags: [Tag], targets: [Int], block: Block, note: Int, at: Int) {
  require is_safe(tags, targets),
    is_block(tags, block),
    is_note(tags, note),
    is_only_around(tags, note, block)
  require note < at <= block.entry or block.entry <= at < note, tags[at].kind is not :spacer
  claim (targets[at] < targets[note]) == (at < note)
}

proof fn outer_note_does_not_lead(
  tags: [Tag],
  targets: [Int],
  output: [Tag],
  block: Block,
  note: Int,
) {
  require is_safe_move(tags, targets, output), is_block(tags, block)
  require is_note(tags, note), not holds(block, note), is_only_around(tags, note, block)
  claim not may_begin(output, targets[note], targets[block.entry])

  outer_note_crosses_nothing(tags, targets, block, note, block.entry)
  if not may_begin(output, targets[note], targets[block.entry]) { return }

  // The item below it would have had to cross the entry, and so be the entry of a sibling.
  prove note < block.start and not is_above(tags, note, block.entry)
  next = range_list(0, block.entry)
      .find_where(at => note < at and tags[at].kind is not :note | :spacer)
    else 0
  prove note < next < block.entry
    and is_above(tags, note, next)
    and tags[next].kind is not :note | :spacer
  outer_note_crosses_nothing(tags, targets, block, note, next)
  prove every first: Block {
    every second: Block {
      if may_trade(tags, first, second) and holds(first, next) { not holds(second, block.entry) }
    }
  }
}

proof fn outer_note_is_not_kept(
  tags: [Tag],
  targets: [Int],
  output: [Tag],
  block: Block,
  note: Int,
) {
  require is_safe_move(tags, targets, output), is_block(tags, block)
  require is_note(tags, note), not holds(block, note), is_only_around(tags, note, block)
  claim not is_kept_by(output, targets[note], targets[block.entry])

  outer_note_crosses_nothing(tags, targets, block, note, block.entry)
  if note < block.entry { return }
  stop = last_stop(tags, block, note)
  if stop == note { return }

  // What stopped the block from keeping the note is still between them. A sibling that took it
  // across the entry would have kept the note.
  outer_note_crosses_nothing(tags, targets, block, note, stop)
  prove every first: Block {
    every second: Block {
      if may_trade(tags, first, second) and holds(first, block.entry) { not holds(second, stop) }
    }
  } by {
    if holds(second, stop) { prove stop < last_stop(tags, second, note) }
  }

  prove every to in targets[stop]..targets[note] {
    not belongs_to(output, to, targets[block.entry])
  } by {
    belonging_is_kept(tags, targets, output, source_of(targets, to), block.entry)
  }
}

// Nothing from outside a block comes to be at either of its ends.
proof fn ends_stay_in(tags: [Tag], targets: [Int], output: [Tag], block: Block, at: Int) {
  require is_safe_move(tags, targets, output), is_block(tags, block), 0 <= at < tags.size

  moved = block_of(output, targets[block.entry])

  require targets[at] == moved.start or targets[at] == moved.end - 1

  claim holds(block, at)

  belonging_is_kept(tags, targets, output, at, block.entry)
  if is_note(tags, at) and not holds(block, at) {
    joined_block_is_inner(tags, targets, output, block, at)
    outer_note_does_not_lead(tags, targets, output, block, at)
    outer_note_is_not_kept(tags, targets, output, block, at)
  }
}

proof fn note_keeps_its_blocks(tags: [Tag], targets: [Int], output: [Tag], note: Int, entry: Int) {
  require is_safe_move(tags, targets, output), is_entry(tags, entry), 0 <= note < tags.size
  claim is_note_in(output, targets[note], targets[entry]) == is_note_in(tags, note, entry)
  claim leads_to(output, targets[note], targets[entry]) == leads_to(tags, note, entry)

  if not is_note(tags, note) { return }
  (block, moved) = (block_of(tags, entry), block_of(output, targets[entry]))
  prove keeps_block(tags, targets, block)
  if holds(block, note) {
    note_stays_in(tags, targets, output, block, note)
  } else {
    ends_stay_in(tags, targets, output, block, source_of(targets, moved.start))
    ends_stay_in(tags, targets, output, block, source_of(targets, moved.end - 1))
  }
}
