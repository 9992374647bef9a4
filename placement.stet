// Works out where each item goes, and puts it there.

import ./blocksort { Tag }
import ./runs { find_runs }

// Returns each item's position in the output. `before` is given the positions of two entries.
pub fn find_targets(tags: [Tag], before: fn(Size, Size) -> Bool) -> List<Int> {
  var targets = List.filled_by(tags.size, at => at)
  for run in find_runs(tags) {
    var sorted = copy run.blocks
    sorted.sort_with((a, b) => before(a.entry, b.entry))

    var to = run.blocks[0].start
    for slot, block in sorted {
      if slot > 0 {
        move(edit targets, run.blocks[slot - 1].end, run.blocks[slot].start, edit to)
      }

      move(edit targets, block.start, block.end, edit to)
    }
  }

  targets
}

// Sends the items in `start..end` to the positions from `to` on, and advances `to` past them.
fn move(edit targets: [Int], start: Size, end: Size, edit to: Size) {
  for at in start..end {
    targets[at] = to
    to += 1
  }
}

pub fn rearranged<T: Copy>(items: [T], targets: [Int]) -> List<T> {
  var sources = List.filled(items.size, 0)
  for source, target in targets { sources[target] = source }
  sources.map(source => items[source])
}
