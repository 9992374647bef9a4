// Finds the first pair of blocks out of order in each section.

part proofs/checking

import ./blocksort { Block, Misorder, Tag }
import ./reading { section_at }
import ./rules { is_in_order, is_misordered, is_report }
import ./runs {
  Run, are_complete, are_siblings, find_runs, is_run, neighbors_are_in_a_run, run_is_of_neighbors,
}

pub fn find_misorders<T>(items: [T], tags: [Tag], before: fn(T, T) -> Bool) -> List<Misorder> {
  require items.size == tags.size
  claim is_report(items, tags, before, result)
  claim result.is_empty() == is_in_order(items, tags, before)

  runs = find_runs(tags)
  var found = List<Misorder>()
  for index, run in runs {
    // Nothing false has been reported, and nothing in the runs so far has been missed.
    invariant are_real(items, tags, before, found)
    invariant every done in runs[..index] { is_covered(items, before, found, done) }
    invariant every pair in found {
      every later in runs[index..] { pair.section <= later.section }
    }

    proof run_is_of_neighbors(tags, run.blocks)
    for slot in 1..run.blocks.size {
      invariant every at in 1..slot {
        not before(items[run.blocks[at].entry], items[run.blocks[at - 1].entry])
      }

      (first, second) = (run.blocks[slot - 1], run.blocks[slot])
      if before(items[second.entry], items[first.entry]) {
        keep_earliest(edit found, Misorder { section: run.section, first, second })
        break
      }
    }
  }

  proof every_misorder_is_covered(items, tags, before, runs, found)
  found
}

// A run comes after the runs inside it, so a later run may have the earlier pair.
fn keep_earliest(edit found: List<Misorder>, misorder: Misorder) {
  if edit found.last() is some(last) and last.section == misorder.section {
    if misorder.second.start < last.second.start { last = misorder }
  } else {
    found.push(misorder)
  }
}
