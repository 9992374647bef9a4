// The invariants of the loops in runs.stet.

part of runs

spec fn OpenBlock.run_start(self) -> Int { @earlier.first()?.start else @start }

spec fn OpenBlock.is_sound(self, tags: [Tag], runs: [Run], end: Int) -> Bool {
  @start <= @entry < end
    and are_apart(@earlier)
    and (every block in @earlier { block.end <= @start })
    and has_no_barrier(tags, @run_start(), end)
    and every run in runs { leaves_whole(@earlier, run) and not splits(@start, run) }
}

// The runs and the open blocks hold no barrier, and nest inside each other.
spec fn is_sound(tags: [Tag], runs: [Run], open: [OpenBlock], end: Int) -> Bool {
  are_nested(runs)
    and (every run in runs { is_run(tags, run.blocks) and end_of(run.blocks) <= end })
    and (every block in open { block.is_sound(tags, runs, end) })
    and every j in 0..open.size {
      every i in 0..j { open[i].entry < open[j].run_start() }
    }
}

spec fn OpenBlock.is_read(self, tags: [Tag], end: Int) -> Bool {
  @entry < tags.size
    and tags[@entry].kind is :entry
    and @depth == depth_at(tags, @entry)
    and (@start == @entry or may_begin(tags, @start, @entry))
    and (end == @entry + 1 or extends(tags, end - 1, @entry))
    and (every at in 0..@start { not may_begin(tags, at, @entry) })
    and are_siblings(tags, @earlier)
    and (@earlier.is_empty()
      or (depth_at(tags, @earlier[0].entry) == @depth
        and are_spacers(tags, end_of(@earlier), @start)))
}

// The runs are made of whole blocks, and each open block is whole as far as `end`.
spec fn is_read(tags: [Tag], runs: [Run], open: [OpenBlock], end: Int) -> Bool {
  (every run in runs { are_siblings(tags, run.blocks) })
    and (every block in open { block.is_read(tags, end) })
    and every j in 0..open.size {
      every i in 0..j { open[i].depth < open[j].depth }
    }
}

spec fn OpenBlock.has_entry(self, entry: Int) -> Bool {
  @entry == entry or has_entry(@earlier, entry)
}

// Any two siblings before `end` are together, either in a run or in one that's still open.
spec fn misses_none(tags: [Tag], runs: [Run], open: [OpenBlock], end: Int) -> Bool {
  every first: Block {
    every second: Block {
      if may_trade(tags, first, second) and second.entry < end {
        has_pair(runs, first.entry, second.entry) or any block in open {
          has_entry(block.earlier, first.entry) and block.has_entry(second.entry)
        }
      }
    }
  }
}

// Each entry before `end` is still open, unless something before `next` parts it from later ones.
spec fn awaits_siblings(tags: [Tag], open: [OpenBlock], end: Int, next: Int) -> Bool {
  every entry in 0..tags.size {
    if entry < end
        and tags[entry].kind is :entry
        and is_unparted(tags, entry, next, depth_at(tags, entry)) {
      any block in open { block.has_entry(entry) }
    }
  }
}

// Whether the runs and the open blocks are right as far as `@end`.
spec fn Gathered.is_right(self, tags: [Tag]) -> Bool {
  is_sound(tags, @runs, @open, @end)
    and is_read(tags, @runs, @open, @end)
    and misses_none(tags, @runs, @open, @end)
    and @section == section_at(tags, @end)
    and are_numbered(tags, @runs)
    and every run in @runs { run.section <= @section }
}

// What holds while `next` is ending blocks. Nothing since `@end` has had a say, and no block has
// kept a note that an entry at `next` would begin with.
spec fn Gathered.has_reached(self, tags: [Tag], next: Int) -> Bool {
  @end <= next <= tags.size
    and @is_right(tags)
    and (every at in @end..next { is_neutral(tags[at]) })
    and (next == tags.size or awaits_siblings(tags, @open, @end, next + 1))
    and if is_entry(tags, next) {
      every note in 0..@end { not may_begin(tags, note, next) }
    }
}

// What holds between items. `@end` is just after the last one before `next` that had a say.
spec fn Gathered.has_read(self, tags: [Tag], next: Int) -> Bool {
  @end <= next <= tags.size
    and @is_right(tags)
    and (every at in @end..next { is_neutral(tags[at]) })
    and awaits_siblings(tags, @open, @end, @end)
    and (@end == 0 or not is_neutral(tags[@end - 1]))
}

// Whether the innermost block, if any, holds the item at `next` or is whole and its sibling, with
// no barrier on the way.
spec fn Gathered.is_ready_for(self, tags: [Tag], next: Int) -> Bool {
  top = @open.last() else return true
  top.start <= top.entry < @end <= next < tags.size
    and has_no_barrier(tags, @end, next + 1)
    and if ends_block(tags[next], top.depth) {
      is_entry(tags, next)
        and depth_at(tags, next) == top.depth
        and is_block(tags, Block { start: top.start, entry: top.entry, end: @end })
        and any start in @end..next + 1 {
          are_spacers(tags, @end, start) and not may_trail(tags[start], top.depth)
        }
    }
}

// The notes that the innermost open block keeps are kept by the others too.
proof fn open_blocks_keep_notes(tags: [Tag], gathered: Gathered, from: Size, unkept: Int) {
  (open, end) = (gathered.open, gathered.end)

  require open.size > 0, are_kept_notes(tags, open[open.size - 1].depth, from, end, unkept)
  require Gathered { ..gathered, end: from }.is_right(tags)

  claim gathered.is_right(tags)
}

spec fn cannot_trade(tags: [Tag], entry: Int) -> Bool {
  every first: Block {
    every second: Block {
      if may_trade(tags, first, second) { second.entry != entry }
    }
  }
}

// A block that `next` ends is whole, once it has the notes that it keeps. One that goes on after a
// barrier has no sibling to trade places with.
proof fn block_meets_its_fate(tags: [Tag], block: OpenBlock, end: Size, unkept: Int, next: Int) {
  require block.start <= block.entry < end <= unkept <= next <= tags.size, block.is_read(tags, end)
  require are_spacers(tags, end, unkept), every at in end..next { is_neutral(tags[at]) }
  require unkept == tags.size or not may_trail(tags[unkept], block.depth)
  require next == tags.size or not is_neutral(tags[next])

  is_ended = next == tags.size or ends_block(tags[next], block.depth)

  claim if is_ended {
    is_block(tags, Block { start: block.start, entry: block.entry, end })
  }

  claim if not is_ended and section_at(tags, end) < section_at(tags, next + 1) {
    cannot_trade(tags, block.entry)
  }

  if not is_ended { prove belongs_to(tags, next, block.entry) }
}

// Whether `runs` is what `add_run` makes of `earlier`.
spec fn has_added(earlier: [Run], section: Int, blocks: [Block], runs: [Run]) -> Bool {
  if blocks.size <= 1 { return runs == earlier }
  runs.size == earlier.size + 1
    and runs[..earlier.size] == earlier
    and runs[earlier.size].section == section
    and runs[earlier.size].blocks == blocks
}

// The innermost open block's run is finished, with that block if it can move.
proof fn run_is_closed(tags: [Tag], last: Gathered, can_move: Bool, gathered: Gathered) {
  require last.open.size > 0, last.end <= tags.size, last.is_right(tags)
  require gathered.open == last.open[..last.open.size - 1]
  require gathered.end == last.end, gathered.section == last.section

  top = last.open[last.open.size - 1]
  block = Block { start: top.start, entry: top.entry, end: last.end }
  blocks = if can_move { top.earlier + [block] } else { top.earlier }

  require if can_move { is_block(tags, block) } else { cannot_trade(tags, top.entry) }
  require has_added(last.runs, last.section, blocks, gathered.runs)

  claim gathered.is_right(tags)
}

// Whatever finished that run parts its entries from all later ones.
proof fn closed_run_awaits_none(tags: [Tag], last: Gathered, next: Int) {
  (open, end) = (last.open, last.end)

  require open.size > 0, last.has_reached(tags, next)
  require next == tags.size
    or last.section < section_at(tags, next + 1)
    or parts(tags[next], open[open.size - 1].depth)

  claim next == tags.size or awaits_siblings(tags, open[..open.size - 1], end, next + 1)
}

pub proof fn blocks_are_unique(tags: [Tag], a: Block, b: Block) {
  require is_block(tags, a), is_block(tags, b), a.entry == b.entry
  claim a == b
}

// Whether an item is in one of the blocks.
pub spec fn is_in(blocks: [Block], at: Int) -> Bool {
  any block in blocks { block.start <= at < block.end }
}

pub proof fn run_is_unparted(tags: [Tag], blocks: [Block]) {
  require is_run(tags, blocks), are_siblings(tags, blocks)
  claim every at in start_of(blocks)..end_of(blocks) {
    tags[at].kind is :spacer or is_in(blocks, at)
  }

  claim is_unparted(tags, start_of(blocks), end_of(blocks), depth_at(tags, blocks[0].entry))
}

pub proof fn run_is_of_neighbors(tags: [Tag], blocks: [Block]) {
  require is_run(tags, blocks), are_siblings(tags, blocks)
  claim every j in 0..blocks.size {
    every i in 0..j { may_trade(tags, blocks[i], blocks[j]) }
  }

  claim every slot in 1..blocks.size { are_neighbors(tags, blocks[slot - 1], blocks[slot]) }
  claim every block in blocks {
    section_at(tags, block.start) == section_at(tags, start_of(blocks))
  }

  run_is_unparted(tags, blocks)
}

pub proof fn neighbors_are_in_a_run(
  tags: [Tag],
  selection: Selection,
  runs: [Run],
  first: Block,
  second: Block,
) {
  require are_selected_runs(tags, selection, runs), are_neighbors_in(tags, selection, first, second)
  claim any run in runs {
    any slot in 1..run.blocks.size { run.blocks[slot - 1] == first and run.blocks[slot] == second }
  }

  if runs.first_where(
    run => has_entry(run.blocks, first.entry) and has_entry(run.blocks, second.entry)
  ) is some(run) {
    i = run.blocks.find_where(block => block.entry == first.entry) else 0
    j = run.blocks.find_where(block => block.entry == second.entry) else 0
    blocks_are_unique(tags, run.blocks[i], first)
    blocks_are_unique(tags, run.blocks[j], second)
    prove tags[run.blocks[i + 1].entry].kind is :entry
  }
}

// Which of a run's blocks holds an item.
pub spec fn slot_of(tags: [Tag], blocks: [Block], at: Int) -> Int {
  opaque

  require is_run(tags, blocks), are_siblings(tags, blocks)
  require start_of(blocks) <= at < end_of(blocks), tags[at].kind is not :spacer
  claim 0 <= result < blocks.size and blocks[result].start <= at < blocks[result].end

  run_is_unparted(tags, blocks)
  blocks.find_where(block => block.start <= at < block.end) else 0
}

// A run that has one of two siblings has the other, since no block is in two runs.
proof fn run_has_sibling(
  tags: [Tag],
  selection: Selection,
  runs: [Run],
  index: Int,
  first: Block,
  second: Block,
) {
  require are_selected_runs(tags, selection, runs),
    0 <= index < runs.size,
    may_trade_in(tags, selection, first, second)
  claim runs[index].blocks.has(first) == runs[index].blocks.has(second)

  prove has_pair(runs, first.entry, second.entry)

  both = runs.find_where(
    run => has_entry(run.blocks, first.entry) and has_entry(run.blocks, second.entry)
  ) else 0
  prove every block in runs[both].blocks {
    if block.entry == first.entry { block == first }
  }

  prove runs[both].blocks.has(first) and runs[both].blocks.has(second)
  prove every run in runs {
    every block in run.blocks { splits(block.start, run) or splits(block.end, run) }
  }
}

pub proof fn run_has_all_siblings(
  tags: [Tag],
  selection: Selection,
  runs: [Run],
  index: Int,
  block: Block,
) {
  require are_selected_runs(tags, selection, runs),
    0 <= index < runs.size,
    runs[index].blocks.has(block)
  claim are_all_siblings(tags, selection, block, runs[index].blocks)

  blocks = runs[index].blocks
  run_is_of_neighbors(tags, blocks)
  prove every other: Block {
    if may_trade_in(tags, selection, block, other) { blocks.has(other) }
  } by {
    run_has_sibling(tags, selection, runs, index, block, other)
  }
}

// The run that holds two siblings, and their slots.
pub spec fn locate(
  tags: [Tag],
  selection: Selection,
  runs: [Run],
  first: Block,
  second: Block,
) -> (Int, Int, Int) {
  opaque

  require are_selected_runs(tags, selection, runs), may_trade_in(tags, selection, first, second)
  claim 0 <= result.0 < runs.size and 0 <= result.1 < result.2 < runs[result.0].blocks.size
  claim runs[result.0].blocks[result.1] == first and runs[result.0].blocks[result.2] == second

  index = runs.find_where(
    run => has_entry(run.blocks, first.entry) and has_entry(run.blocks, second.entry)
  ) else 0
  blocks = runs[index].blocks
  i = blocks.find_where(block => block.entry == first.entry) else 0
  j = blocks.find_where(block => block.entry == second.entry) else 0
  blocks_are_unique(tags, blocks[i], first)
  blocks_are_unique(tags, blocks[j], second)
  (index, i, j)
}
