// Gathers tagged items into blocks, and the blocks into runs of siblings. It keeps its own stack,
// so there's no limit on nesting.

import ./blocksort { Block, Tag }

// Two or more blocks that may trade places, in their input order. Only spacers lie between them.
pub data Run { section: Size, blocks: List<Block> }

// A block whose end isn't known yet, with the siblings that came before it in its run.
type OpenBlock { depth: Int, start: Size, entry: Size, earlier: List<Block> }

// Returns the runs a section at a time. Each comes after the runs inside it.
pub fn find_runs(tags: [Tag]) -> List<Run> {
  var runs = List<Run>()
  var open = List<OpenBlock>()  // The innermost is last.
  var end: Size = 0             // Where the open blocks end, unless something more belongs in them.
  var first_note: Size? = none  // Of the notes that are waiting for an entry.
  var section: Size = 0         // The number of barriers before `end`.
  var barriers: Size = 0        // The number so far.
  for at, tag in tags {
    match tag.kind {
      :spacer => continue
      :note => {
        first_note = first_note else at
        continue
      }
      :barrier => {
        first_note = none
        barriers += 1

        // Only a later item can show whether this barrier is inside the open blocks.
        if tag.depth is none { continue }
      }
      :entry | :continuation => {}
    }

    is_past_barrier = barriers > section
    var earlier = List<Block>()
    while open.last() is some(top) and (is_past_barrier or not is_inside(tag, top.depth)) {
      block = open.remove(open.size - 1)
      if is_inside(tag, block.depth) {
        // This block holds a barrier, so it can't move, and is left out of its run.
        add_run(edit runs, section, block.earlier)
      } else if is_sibling(tag, block.depth) and not is_past_barrier {
        earlier = block.close(end)
        break
      } else {
        add_run(edit runs, section, block.close(end))
      }
    }

    if tag.kind is :entry {
      open.push(OpenBlock {
        depth: tag.depth else 0,
        start: first_note else at,
        entry: at,
        earlier,
      })
    }

    end = at + 1
    first_note = none
    section = barriers
  }

  while open.pop() is some(block) { add_run(edit runs, section, block.close(end)) }
  runs
}

// Whether an item belongs in an open block whose entry is at `depth`.
fn is_inside(tag: Tag, depth: Int) -> Bool {
  match tag.kind {
    :entry => (tag.depth else 0) > depth
    :continuation => (tag.depth else depth) >= depth
    :barrier => tag.depth is some(own) and own > depth
    :note | :spacer => false
  }
}

fn is_sibling(tag: Tag, depth: Int) -> Bool { tag.kind is :entry and (tag.depth else 0) == depth }

// Returns the blocks of the run so far, with this one last.
fn OpenBlock.close(take self, end: Size) -> List<Block> {
  var blocks = take @earlier
  blocks.push(Block { start: @start, entry: @entry, end })
  blocks
}

fn add_run(edit runs: List<Run>, section: Size, take blocks: List<Block>) {
  if blocks.size > 1 { runs.push(Run { section, blocks }) }
}
