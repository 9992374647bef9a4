// Finds the first pair of blocks out of order in each section.

part proofs/checking

import ./blocksort { Block, Misorder, Names, Tag }
import ./links { link_items, link_siblings }
import ./reading { section_at }
import ./rules { is_in_order, is_misordered, is_report }
import ./runs {
  Run, are_complete, are_siblings, find_runs, is_run, neighbors_are_in_a_run, run_is_of_neighbors,
}

pub fn find_misorders<T>(items: [T], tags: [Tag], before: fn(T, T) -> Bool) -> List<Misorder> {
  require items.size == tags.size
  claim is_report(items, tags, before, result)
  claim result.is_empty() == is_in_order(items, tags, before)

  runs = find_runs(tags)
  var found = List<Misorder>()
  for index, run in runs {
    // Nothing false has been reported, and nothing in the runs so far has been missed.
    invariant are_real(items, tags, before, found)
    invariant every done in runs[..index] { is_covered(items, before, found, done) }
    invariant every pair in found {
      every later in runs[index..] { pair.section <= later.section }
    }

    proof run_is_of_neighbors(tags, run.blocks)
    for slot in 1..run.blocks.size {
      invariant every at in 1..slot {
        not before(items[run.blocks[at].entry], items[run.blocks[at - 1].entry])
      }

      (first, second) = (run.blocks[slot - 1], run.blocks[slot])
      if before(items[second.entry], items[first.entry]) {
        keep_earliest(edit found, Misorder { section: run.section, first, second })
        break
      }
    }
  }

  proof every_misorder_is_covered(items, tags, before, runs, found)
  found
}

// Like `find_misorders`, but a block is only out of order with one that it could move above.
pub fn find_linked_misorders<T>(
  items: [T],
  tags: [Tag],
  names: [Names],
  before: fn(T, T) -> Bool,
) -> List<Misorder> {
  require items.size == tags.size == names.size

  runs = find_runs(tags)
  links = link_siblings(runs, link_items(names))
  var found = List<Misorder>()
  for index, run in runs {
    if first_linked_pair(items, run.blocks, links[index], before) is some((first, second)) {
      keep_earliest(edit found, Misorder {
        section: run.section,
        first: run.blocks[first],
        second: run.blocks[second],
      })
    }
  }

  found
}

// Returns the slots of a run's first pair out of order. A block only has to be tried with the
// nearest one above it that doesn't sort before it. If it can't pass that one, it can pass no more.
fn first_linked_pair<T>(
  items: [T],
  blocks: [Block],
  links: [List<Size>],
  before: fn(T, T) -> Bool,
) -> (Size, Size)? {
  var peaks = List<Size>()  // The slots so far whose blocks sort before none that came since.
  for second, block in blocks {
    while peaks.last() is some(last) and before(items[blocks[last].entry], items[block.entry]) {
      _ = peaks.pop()
    }

    if peaks.last() is some(first)
        and links[second].all(linked => linked < first)
        and before(items[block.entry], items[blocks[first].entry]) {
      return (first, second)
    }

    peaks.push(second)
  }

  none
}

// A run comes after the runs inside it, so a later run may have the earlier pair.
fn keep_earliest(edit found: List<Misorder>, misorder: Misorder) {
  if edit found.last() is some(last) and last.section == misorder.section {
    if misorder.second.start < last.second.start { last = misorder }
  } else {
    found.push(misorder)
  }
}
