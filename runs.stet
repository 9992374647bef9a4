// Gathers tagged items into blocks, and the blocks into runs of siblings.

import ./blocksort { Block, Tag }

// Blocks that may trade places, in their input order. Only spacers lie between them.
pub data Run { blocks: List<Block> }

pub fn find_runs(tags: [Tag]) -> List<Run> {
  var runs = List<Run>()
  var first_note: Size? = none  // Of the notes that are waiting for an entry.
  var section_start = 0
  for at, tag in tags {
    match tag.kind {
      :spacer => {}
      :note => first_note = first_note else at
      :entry => {
        block = Block { start: first_note.take() else at, entry: at, end: at + 1 }
        if edit runs.last() is some(run) and run.blocks[0].start >= section_start {
          run.blocks.push(block)
        } else {
          runs.push(Run { blocks: [block] })
        }
      }
      :continuation => {
        first_note = none
        if edit runs.last() is some(run) and run.blocks[0].start >= section_start {
          run.blocks[run.blocks.size - 1].end = at + 1
        }
      }
      :barrier => {
        first_note = none
        section_start = at + 1
      }
    }
  }

  runs
}
