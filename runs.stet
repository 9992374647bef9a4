// Gathers tagged items into blocks, and the blocks into runs of siblings. It keeps its own stack,
// so there's no limit on nesting.

part proofs/runs

import ./blocksort { Block, Selection, Tag }
import ./reading {
  are_all_siblings, are_neighbors, are_neighbors_in, belongs_to, depth_at, ends_block, extends,
  is_above, is_block, is_kept_by, is_neutral, is_selected, is_unparted, may_begin, may_trade,
  may_trade_in, may_trail, parts, section_at,
}

// Two or more blocks that may trade places, in their input order. Only spacers lie between them.
pub data Run { section: Size, blocks: List<Block> }

// A block whose end isn't known yet, with the siblings that came before it in its run.
type OpenBlock { depth: Int, start: Size, entry: Size, earlier: List<Block> }

// Returns the runs a section at a time. Each comes after the runs inside it.
pub fn find_runs(tags: [Tag]) -> List<Run> {
  claim are_runs(tags, result) and are_complete(tags, result)

  var runs = List<Run>()
  var open = List<OpenBlock>()  // The innermost is last.
  var end: Size = 0             // Where the open blocks end, unless something more belongs in them.
  var unkept: Size = 0          // Only spacers lie between `end` and here.
  var first_note: Size? = none  // Of those since the last item that's neither a note nor a spacer.
  var section: Size = 0         // The number of barriers before `end`.
  var barriers: Size = 0        // The number so far.
  for at, tag in tags {
    invariant end == unkept <= at and section <= barriers
    invariant is_sound(tags, runs, open, end) and is_read(tags, runs, open, end)
    invariant misses_none(tags, runs, open, end) and awaits_siblings(tags, open, end, end)
    invariant section == section_at(tags, end) and barriers == section_at(tags, at)
    invariant every between in end..at { is_neutral(tags[between]) }
    invariant if first_note is some(note) { end <= note and is_above(tags, note, at) }
    invariant every note in 0..(first_note else at) { not is_above(tags, note, at) }
    invariant if section == barriers { are_spacers(tags, end, first_note else at) }

    // Sections only go up, so each new run may be added last.
    invariant are_numbered(tags, runs) and every run in runs { run.section <= section }

    match tag.kind {
      :spacer => continue
      :note => {
        first_note = first_note else at
        continue
      }
      :barrier => {
        first_note = none
        barriers += 1

        // Only a later item can show whether this barrier is inside the open blocks.
        if tag.depth is none { continue }
      }
      :entry | :continuation => {}
    }

    is_past_barrier = barriers > section
    var earlier = List<Block>()
    spec last_end = end
    while open.last() is some(top) and (is_past_barrier or not is_inside(tag, top.depth)) {
      invariant last_end <= end <= unkept <= at and are_spacers(tags, end, unkept)
      invariant if tag.kind is :entry {
        every note in 0..end { not may_begin(tags, note, at) }
      }

      invariant is_sound(tags, runs, open, end) and earlier.is_empty()
      invariant is_read(tags, runs, open, end)
      invariant misses_none(tags, runs, open, end) and awaits_siblings(tags, open, end, at + 1)

      // Kept notes never take `end` past a barrier, so these runs are all in one section.
      invariant has_no_barrier(tags, last_end, end) and section == section_at(tags, end)
      invariant are_numbered(tags, runs) and every run in runs { run.section <= section }

      spec (kept, last_runs, last_open) = (end, runs, open)
      keep_notes(tags, top.depth, edit end, edit unkept)
      proof open_blocks_keep_notes(tags, runs, open, kept, end, unkept)
      block = open.remove(open.size - 1)
      if is_inside(tag, block.depth) {
        // This block holds a barrier, so it can't move, and is left out of its run.
        proof block_holds_barrier(tags, block, end, at)
        add_run(edit runs, section, block.earlier)
        proof run_is_closed(tags, last_runs, last_open, end, section, false, runs, open)
      } else if is_sibling(tag, block.depth) and not is_past_barrier {
        proof block_is_whole(tags, block, end, unkept, at)
        earlier = block.close(end)
        break
      } else {
        // This block is the last of its run.
        proof block_is_whole(tags, block, end, unkept, at)
        add_run(edit runs, section, block.close(end))
        proof run_is_closed(tags, last_runs, last_open, end, section, true, runs, open)
      }

      proof closed_run_awaits_none(tags, last_runs, last_open, kept, end, at, open)
    }

    if tag.kind is :entry {
      open.push(OpenBlock {
        depth: tag.depth else 0,
        start: block_start(tags, first_note else at, at),
        entry: at,
        earlier,
      })
    }

    end = at + 1
    unkept = end
    first_note = none
    section = barriers
  }

  while open.last() is some(top) {
    // The end of the list closes each block as an item would, and the same facts hold.
    invariant is_sound(tags, runs, open, end) and is_read(tags, runs, open, end)
    invariant misses_none(tags, runs, open, end)
    invariant section == section_at(tags, end)
    invariant are_numbered(tags, runs) and every run in runs { run.section <= section }

    spec (kept, last_runs, last_open) = (end, runs, open)
    keep_notes(tags, top.depth, edit end, edit unkept)
    proof open_blocks_keep_notes(tags, runs, open, kept, end, unkept)
    block = open.remove(open.size - 1)
    proof block_is_whole(tags, block, end, unkept, tags.size)
    add_run(edit runs, section, block.close(end))
    proof run_is_closed(tags, last_runs, last_open, end, section, true, runs, open)
  }

  runs
}

// Moves `end` past the notes that a block at `depth` keeps. Its parent keeps those too, and goes on
// from `unkept`, so no spacer is read again however many blocks end here.
fn keep_notes(tags: [Tag], depth: Int, edit end: Size, edit unkept: Size) {
  proved require end <= unkept <= tags.size and are_spacers(tags, end, unkept)
  claim are_kept_notes(tags, depth, old end, end, unkept)
  claim unkept == tags.size or not may_trail(tags[unkept], depth)

  while unkept < tags.size {
    match tags[unkept].kind {
      :spacer => {}
      :note if is_inside(tags[unkept], depth) => end = unkept + 1
      else => break
    }

    unkept += 1
  }
}

// Returns where an entry's block starts, given that only notes and spacers lie in `from..entry`.
fn block_start(tags: [Tag], from: Size, entry: Size) -> Size {
  proved require from <= entry < tags.size and (from == entry or is_above(tags, from, entry))
  claim from <= result <= entry and (result == entry or may_begin(tags, result, entry))
  claim every note in from..result { not may_begin(tags, note, entry) }

  for at in from..entry {
    if tags[at].kind is :note and not is_inside(tags[at], tags[entry].depth else 0) { return at }
  }

  entry
}

// Whether an item belongs in an open block whose entry is at `depth`.
fn is_inside(tag: Tag, depth: Int) -> Bool {
  match tag.kind {
    :entry => (tag.depth else 0) > depth
    :continuation => (tag.depth else depth) >= depth
    :note | :barrier => tag.depth is some(own) and own > depth
    :spacer => false
  }
}

fn is_sibling(tag: Tag, depth: Int) -> Bool { tag.kind is :entry and (tag.depth else 0) == depth }

// Returns the blocks of the run so far, with this one last.
fn OpenBlock.close(take self, end: Size) -> List<Block> {
  proved require @start <= @entry < end

  var blocks = take @earlier
  blocks.push(Block { start: @start, entry: @entry, end })
  blocks
}

fn add_run(edit runs: List<Run>, section: Size, take blocks: List<Block>) {
  if blocks.size > 1 { runs.push(Run { section, blocks }) }
}

// The claims are written in terms of these definitions.

pub spec fn start_of(blocks: [Block]) -> Int { blocks.first()?.start else 0 }

pub spec fn end_of(blocks: [Block]) -> Int { blocks.last()?.end else 0 }

pub spec fn are_apart(blocks: [Block]) -> Bool {
  every j in 0..blocks.size {
    every i in 0..j { blocks[i].end <= blocks[j].start }
  }
}

pub spec fn has_no_barrier(tags: [Tag], start: Int, end: Int) -> Bool {
  every at in 0..tags.size {
    if start <= at < end { tags[at].kind is not :barrier }
  }
}

pub spec fn is_run(tags: [Tag], blocks: [Block]) -> Bool {
  blocks.size > 1
    and are_apart(blocks)
    and end_of(blocks) <= tags.size
    and has_no_barrier(tags, start_of(blocks), end_of(blocks))
}

// Whether a block that started or ended at this position would split a run.
pub spec fn splits(at: Int, run: Run) -> Bool { start_of(run.blocks) < at < end_of(run.blocks) }

pub spec fn leaves_whole(blocks: [Block], run: Run) -> Bool {
  every block in blocks { not splits(block.start, run) and not splits(block.end, run) }
}

// No block starts or ends in the middle of an earlier run.
pub spec fn are_nested(runs: [Run]) -> Bool {
  every j in 0..runs.size {
    every i in 0..j { leaves_whole(runs[j].blocks, runs[i]) }
  }
}

pub spec fn are_spacers(tags: [Tag], start: Int, end: Int) -> Bool {
  every at in 0..tags.size {
    if start <= at < end { tags[at].kind is :spacer }
  }
}

// Whether `from..unkept` is only spacers and notes deeper than `depth`, and those notes end at
// `end`.
spec fn are_kept_notes(tags: [Tag], depth: Int, from: Int, end: Int, unkept: Int) -> Bool {
  0 <= from <= end <= unkept <= tags.size
    and (every at in from..unkept { may_trail(tags[at], depth) })
    and (end == from or tags[end - 1].kind is :note)
    and are_spacers(tags, end, unkept)
}

// Whether these are whole blocks at one depth, with only spacers between them.
pub spec fn are_siblings(tags: [Tag], blocks: [Block]) -> Bool {
  (every block in blocks {
    is_block(tags, block) and depth_at(tags, block.entry) == depth_at(tags, blocks[0].entry)
  })
    and every slot in 1..blocks.size { are_spacers(tags, blocks[slot - 1].end, blocks[slot].start) }
}

// Each run has the right section, and the sections are in order.
pub spec fn are_numbered(tags: [Tag], runs: [Run]) -> Bool {
  (every run in runs { run.section == section_at(tags, start_of(run.blocks)) })
    and every j in 0..runs.size {
      every i in 0..j { runs[i].section <= runs[j].section }
    }
}

// Whether these are runs of siblings, a section at a time, and each after the runs inside it.
pub spec fn are_runs(tags: [Tag], runs: [Run]) -> Bool {
  are_nested(runs)
    and are_numbered(tags, runs)
    and every run in runs { is_run(tags, run.blocks) and are_siblings(tags, run.blocks) }
}

pub spec fn has_entry(blocks: [Block], entry: Int) -> Bool {
  any block in blocks { block.entry == entry }
}

pub spec fn has_pair(runs: [Run], first: Int, second: Int) -> Bool {
  any run in runs {
    has_entry(run.blocks, first) and has_entry(run.blocks, second)
  }
}

// Any two blocks that may trade places are in one run.
pub spec fn are_complete(tags: [Tag], runs: [Run]) -> Bool {
  every first: Block {
    every second: Block {
      if may_trade(tags, first, second) { has_pair(runs, first.entry, second.entry) }
    }
  }
}

// Whether these are runs of selected blocks, and any two such that may trade places are in one.
pub spec fn are_selected_runs(tags: [Tag], selection: Selection, runs: [Run]) -> Bool {
  are_runs(tags, runs)
    and (every run in runs {
      every block in run.blocks { is_selected(selection, block) }
    })
    and every first: Block {
      every second: Block {
        if may_trade_in(tags, selection, first, second) {
          has_pair(runs, first.entry, second.entry)
        }
      }
    }
}
