// Finds the first pair of blocks out of order in each section.

import ./blocksort { Misorder, Tag }
import ./runs { find_runs }

// `before` is given the positions of two entries.
pub fn find_misorders(tags: [Tag], before: fn(Size, Size) -> Bool) -> List<Misorder> {
  var found = List<Misorder>()
  for run in find_runs(tags) {
    for slot in 1..run.blocks.size {
      (first, second) = (run.blocks[slot - 1], run.blocks[slot])
      if before(second.entry, first.entry) {
        keep_earliest(edit found, Misorder { section: run.section, first, second })
        break
      }
    }
  }

  found
}

// A run comes after the runs inside it, so a later run may have the earlier pair.
fn keep_earliest(edit found: List<Misorder>, misorder: Misorder) {
  if edit found.last() is some(last) and last.section == misorder.section {
    if misorder.second.start < last.second.start { last = misorder }
  } else {
    found.push(misorder)
  }
}
