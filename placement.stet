// Works out where each item goes, and puts it there.
//
// An item moves by the sum of the distances that the blocks around it move. Those are recorded only
// at each block's two ends, in a list of steps, and added up in one pass. So the work doesn't grow
// with the depth.

import ./blocksort { Block, Tag }
import ./runs { Run, find_runs }

// Returns each item's position in the output. `before` is given the positions of two entries.
pub fn find_targets(tags: [Tag], before: fn(Size, Size) -> Bool) -> List<Int> {
  var steps = List.filled(tags.size + 1, 0)
  for run in reverse find_runs(tags) {
    var sorted = copy run.blocks
    sorted.sort_with((a, b) => before(a.entry, b.entry))
    reorder(edit steps, run, sorted)
  }

  var targets = List<Int>(), distance = 0
  for at in 0..tags.size {
    distance += steps[at]
    targets.push(at + distance)
  }

  targets
}

// Lays a run's blocks out in their sorted order, with its gaps in their old order between them.
fn reorder(edit steps: [Int], run: Run, sorted: [Block]) {
  var to = run.blocks[0].start
  for slot, block in sorted {
    if slot > 0 {
      to = move(edit steps, run.blocks[slot - 1].end, run.blocks[slot].start, to)
    }

    to = move(edit steps, block.start, block.end, to)
  }
}

// Moves the items in `start..end` so that they start at `to`, and returns where they then end.
fn move(edit steps: [Int], start: Size, end: Size, to: Size) -> Size {
  distance = to - start
  steps[start] += distance
  steps[end] -= distance
  end + distance
}

pub fn rearranged<T: Copy>(items: [T], targets: [Int]) -> List<T> {
  var sources = List.filled(items.size, 0)
  for source, target in targets { sources[target] = source }
  sources.map(source => items[source])
}
