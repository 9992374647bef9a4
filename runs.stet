// Gathers tagged items into blocks, and the blocks into runs of siblings. It keeps its own stack,
// so there's no limit on nesting.

part proofs/runs

import ./blocksort { Block, Selection, Tag }
import ./reading {
  are_all_siblings, are_neighbors, are_neighbors_in, belongs_to, depth_at, ends_block, extends,
  is_block, is_entry, is_neutral, is_selected, is_unparted, may_begin, may_trade, may_trade_in,
  may_trail, parts, section_at,
}

// Two or more blocks that may trade places, in their input order. Only spacers lie between them.
pub data Run { section: Size, blocks: List<Block> }

// A block whose end isn't known yet, with the siblings that came before it in its run.
type OpenBlock { depth: Int, start: Size, entry: Size, earlier: List<Block> }

// What has been made of the items so far.
type Gathered {
  runs: List<Run> = [],
  open: List<OpenBlock> = [],  // The innermost is last.
  end: Size = 0,               // Where the open blocks end, unless something more belongs in them.
  section: Size = 0,           // The number of barriers before `end`.
}

// What the next item means for an open block.
type Fate =
  | goes_on        // The item is inside the block.
  | holds_barrier  // So is a barrier, so the block can't move, and its run ends without it.
  | meets_sibling  // The block ends, and its run goes on.
  | ends_run       // The block ends, and is the last of its run.

// Returns the runs a section at a time. Each comes after the runs inside it.
pub fn find_runs(tags: [Tag]) -> List<Run> {
  claim are_runs(tags, result) and are_complete(tags, result)

  var gathered = Gathered {}
  var barriers: Size = 0
  for at, tag in tags {
    // The runs so far are right, and miss no siblings but those that are still open.
    invariant gathered.has_read(tags, at) and barriers == section_at(tags, at)

    if tag.kind is :barrier { barriers += 1 }
    if not decides_fates(tag) { continue }

    gathered.end_blocks(tags, at, barriers)
    gathered.add_item(tags, at, barriers)
  }

  gathered.end_blocks(tags, tags.size, barriers)
  gathered.runs
}

// Whether an item can end a block. If it can't, a later one shows whether it's inside the block.
fn decides_fates(tag: Tag) -> Bool {
  match tag.kind {
    :entry | :continuation => true
    :barrier => tag.depth is not none
    :note | :spacer => false
  }
}

// The rule for when a block at `depth` ends. `next` is none at the end of the list.
fn fate_of(depth: Int, next: Tag?, is_past_barrier: Bool) -> Fate {
  tag = next else return :ends_run
  if is_inside(tag, depth) {
    return if is_past_barrier { :holds_barrier } else { :goes_on }
  }

  if is_sibling(tag, depth) and not is_past_barrier { :meets_sibling } else { :ends_run }
}

// Ends the open blocks that position `next` ends, from the innermost out. `barriers` counts those
// up to and at `next`. A block that meets its sibling is left on the stack, for `add_item`.
fn Gathered.end_blocks(edit self, tags: [Tag], next: Size, barriers: Size) {
  proved require @has_read(tags, next) and barriers == section_at(tags, next + 1)
  proved require next == tags.size or not is_neutral(tags[next])
  claim @has_reached(tags, next) and @is_ready_for(tags, next)

  var unkept = @end  // Only spacers lie between `@end` and here.
  while @open.last() is some(top) {
    invariant @has_reached(tags, next)

    fate = fate_of(top.depth, tags.get(next), is_past_barrier: barriers > @section)
    if fate is :goes_on { break }

    spec from = @end
    keep_notes(tags, top.depth, edit @end, edit unkept)
    proof open_blocks_keep_notes(tags, self, from, unkept)
    proof block_meets_its_fate(tags, top, @end, unkept, next)
    if fate is :meets_sibling { break }

    spec last = self
    block = @open.pop() else never
    blocks = if fate is :ends_run { block.close(@end) } else { block.earlier }
    add_run(edit @runs, @section, blocks)
    proof run_is_closed(tags, last, fate is :ends_run, self)
    proof closed_run_awaits_none(tags, last, next)
  }
}

// Adds an item to the open blocks. An entry opens its own too, in the place of any sibling.
fn Gathered.add_item(edit self, tags: [Tag], at: Size, barriers: Size) {
  proved require at < tags.size
    and not is_neutral(tags[at])
    and barriers == section_at(tags, at + 1)
  proved require @has_reached(tags, at) and @is_ready_for(tags, at)
  claim @has_read(tags, at + 1)

  if tags[at].kind is :entry {
    (depth, start) = (tags[at].depth else 0, block_start(tags, at))
    if edit @open.last() is some(top) and top.depth == depth {
      top.earlier.push(Block { start: top.start, entry: top.entry, end: @end })
      top.start = start
      top.entry = at
    } else {
      @open.push(OpenBlock { depth, start, entry: at, earlier: [] })
    }
  }

  @end = at + 1
  @section = barriers
}

// Moves `end` past the notes that a block at `depth` keeps. Its parent keeps those too, and goes on
// from `unkept`, so no spacer is read again however many blocks end here.
fn keep_notes(tags: [Tag], depth: Int, edit end: Size, edit unkept: Size) {
  proved require end <= unkept <= tags.size and are_spacers(tags, end, unkept)
  claim are_kept_notes(tags, depth, old end, end, unkept)
  claim unkept == tags.size or not may_trail(tags[unkept], depth)

  while unkept < tags.size {
    match tags[unkept].kind {
      :spacer => {}
      :note if is_inside(tags[unkept], depth) => end = unkept + 1
      else => break
    }

    unkept += 1
  }
}

// Returns where an entry's block starts, which is at the first of its leading notes if it has any.
fn block_start(tags: [Tag], entry: Size) -> Size {
  proved require entry < tags.size
  claim result <= entry and (result == entry or may_begin(tags, result, entry))
  claim every note in 0..result { not may_begin(tags, note, entry) }

  var start = entry
  for at in reverse 0..entry {
    match tags[at].kind {
      :note => if not is_inside(tags[at], tags[entry].depth else 0) { start = at }
      :spacer => {}
      else => break
    }
  }

  start
}

// Whether an item belongs in an open block whose entry is at `depth`.
fn is_inside(tag: Tag, depth: Int) -> Bool {
  match tag.kind {
    :entry => (tag.depth else 0) > depth
    :continuation => (tag.depth else depth) >= depth
    :note | :barrier => tag.depth is some(own) and own > depth
    :spacer => false
  }
}

fn is_sibling(tag: Tag, depth: Int) -> Bool { tag.kind is :entry and (tag.depth else 0) == depth }

// Returns the blocks of the run so far, with this one last.
fn OpenBlock.close(take self, end: Size) -> List<Block> {
  proved require @start <= @entry < end

  var blocks = take @earlier
  blocks.push(Block { start: @start, entry: @entry, end })
  blocks
}

fn add_run(edit runs: List<Run>, section: Size, take blocks: List<Block>) {
  if blocks.size > 1 { runs.push(Run { section, blocks }) }
}

// The claims are written in terms of these definitions.

pub spec fn start_of(blocks: [Block]) -> Int { blocks.first()?.start else 0 }

pub spec fn end_of(blocks: [Block]) -> Int { blocks.last()?.end else 0 }

pub spec fn are_apart(blocks: [Block]) -> Bool {
  every j in 0..blocks.size {
    every i in 0..j { blocks[i].end <= blocks[j].start }
  }
}

pub spec fn has_no_barrier(tags: [Tag], start: Int, end: Int) -> Bool {
  every at in 0..tags.size {
    if start <= at < end { tags[at].kind is not :barrier }
  }
}

pub spec fn is_run(tags: [Tag], blocks: [Block]) -> Bool {
  blocks.size > 1
    and are_apart(blocks)
    and end_of(blocks) <= tags.size
    and has_no_barrier(tags, start_of(blocks), end_of(blocks))
}

// Whether a block that started or ended at this position would split a run.
pub spec fn splits(at: Int, run: Run) -> Bool { start_of(run.blocks) < at < end_of(run.blocks) }

pub spec fn leaves_whole(blocks: [Block], run: Run) -> Bool {
  every block in blocks { not splits(block.start, run) and not splits(block.end, run) }
}

// No block starts or ends in the middle of an earlier run.
pub spec fn are_nested(runs: [Run]) -> Bool {
  every j in 0..runs.size {
    every i in 0..j { leaves_whole(runs[j].blocks, runs[i]) }
  }
}

pub spec fn are_spacers(tags: [Tag], start: Int, end: Int) -> Bool {
  every at in 0..tags.size {
    if start <= at < end { tags[at].kind is :spacer }
  }
}

// Whether `from..unkept` is only spacers and notes deeper than `depth`, and those notes end at
// `end`.
spec fn are_kept_notes(tags: [Tag], depth: Int, from: Int, end: Int, unkept: Int) -> Bool {
  0 <= from <= end <= unkept <= tags.size
    and (every at in from..unkept { may_trail(tags[at], depth) })
    and (end == from or tags[end - 1].kind is :note)
    and are_spacers(tags, end, unkept)
}

// Whether these are whole blocks at one depth, with only spacers between them.
pub spec fn are_siblings(tags: [Tag], blocks: [Block]) -> Bool {
  (every block in blocks {
    is_block(tags, block) and depth_at(tags, block.entry) == depth_at(tags, blocks[0].entry)
  })
    and every slot in 1..blocks.size { are_spacers(tags, blocks[slot - 1].end, blocks[slot].start) }
}

// Each run has the right section, and the sections are in order.
pub spec fn are_numbered(tags: [Tag], runs: [Run]) -> Bool {
  (every run in runs { run.section == section_at(tags, start_of(run.blocks)) })
    and every j in 0..runs.size {
      every i in 0..j { runs[i].section <= runs[j].section }
    }
}

// Whether these are runs of siblings, a section at a time, and each after the runs inside it.
pub spec fn are_runs(tags: [Tag], runs: [Run]) -> Bool {
  are_nested(runs)
    and are_numbered(tags, runs)
    and every run in runs { is_run(tags, run.blocks) and are_siblings(tags, run.blocks) }
}

pub spec fn has_entry(blocks: [Block], entry: Int) -> Bool {
  any block in blocks { block.entry == entry }
}

pub spec fn has_pair(runs: [Run], first: Int, second: Int) -> Bool {
  any run in runs {
    has_entry(run.blocks, first) and has_entry(run.blocks, second)
  }
}

// Any two blocks that may trade places are in one run.
pub spec fn are_complete(tags: [Tag], runs: [Run]) -> Bool {
  every first: Block {
    every second: Block {
      if may_trade(tags, first, second) { has_pair(runs, first.entry, second.entry) }
    }
  }
}

// Whether these are runs of selected blocks, and any two such that may trade places are in one.
pub spec fn are_selected_runs(tags: [Tag], selection: Selection, runs: [Run]) -> Bool {
  are_runs(tags, runs)
    and (every run in runs {
      every block in run.blocks { is_selected(selection, block) }
    })
    and every first: Block {
      every second: Block {
        if may_trade_in(tags, selection, first, second) {
          has_pair(runs, first.entry, second.entry)
        }
      }
    }
}
