// Works out where each item goes, and puts it there.
//
// An item moves by the sum of the distances that the blocks around it move. Those are recorded only
// at each block's two ends, in a list of steps, and added up in one pass. So the work doesn't grow
// with the depth.

part proofs/placement

import ./rules {
  belongs_to, continues, depth_at, ends_block, is_block, is_neutral, is_placed, is_placement,
  keeps_block, respects_barriers, respects_blocks,
}
import ./blocksort { Block, Tag }
import ./runs {
  Run, are_apart, are_siblings, end_of, is_run, find_runs, leaves_whole, splits, start_of,
}

// Returns each item's position in the output. `before` is given the positions of two entries.
pub fn find_targets(tags: [Tag], before: fn(Size, Size) -> Bool) -> List<Int> {
  claim result.size == tags.size and is_placement(result)
  claim respects_barriers(tags, result) and respects_blocks(tags, result)

  runs = find_runs(tags)
  var steps = List.filled(tags.size + 1, 0)
  for index, run in reverse runs {
    invariant every inner in runs[..index] { is_level(steps, inner) }
    invariant every at in 0..tags.size { 0 <= target(steps, at) < tags.size }
    invariant every a in 0..tags.size {
      every b in 0..a { target(steps, a) != target(steps, b) }
    }

    invariant every barrier in 0..tags.size {
      if tags[barrier].kind is :barrier {
        target(steps, barrier) == barrier
          and every at in 0..tags.size { (target(steps, at) < barrier) == (at < barrier) }
      }
    }

    invariant respects_blocks(tags, targets_of(steps))

    var sorted = copy run.blocks
    sorted.sort_with((a, b) => before(a.entry, b.entry))
    spec earlier = steps
    proof level_run_moves_as_one(steps, run)
    reorder(edit steps, run, sorted)
    prove every at in 0..tags.size {
      target(steps, at) == target(earlier, moved(earlier, steps, at))
    }

    prove every block: Block {
      if is_block(tags, block) { keeps_block(tags, targets_of(steps), block) }
    } by {
      reordering_keeps_block(tags, run.blocks, earlier, steps, block)
    }
  }

  var targets = List<Int>(), distance = 0
  for at in 0..tags.size {
    invariant distance == steps[..at].sum()
    invariant targets.size == at and every done in 0..at { targets[done] == target(steps, done) }

    distance += steps[at]
    targets.push(at + distance)
  }

  targets
}

// Lays a run's blocks out in their sorted order, with its gaps in their old order between them.
fn reorder(edit steps: [Int], run: Run, sorted: [Block]) {
  proved require run.blocks.size > 0 and are_apart(run.blocks) and end_of(run.blocks) < steps.size
  proved require is_permutation(sorted, run.blocks)

  spec start = start_of(run.blocks)
  spec end = end_of(run.blocks)
  claim every at in 0..steps.size {
    if start <= at < end {
      start <= moved(old steps, steps, at) < end
    } else {
      moved(old steps, steps, at) == at
    }
  }

  claim every a in start..end {
    every b in start..a { moved(old steps, steps, a) != moved(old steps, steps, b) }
  }

  claim every at in 0..steps.size { is_cut(run.blocks, at) or steps[at] == (old steps)[at] }

  proof permutation_sum(sorted, run.blocks, size_of)
  var to = run.blocks[0].start
  for slot, block in sorted {
    invariant to
      == frontier(run.blocks, slot) - run.blocks[..slot].sum(size_of) + sorted[..slot].sum(size_of)
    invariant start <= to
    invariant every at in 0..steps.size {
      if is_laid(run.blocks, sorted, slot, at) {
        start <= moved(old steps, steps, at) < to
      } else {
        moved(old steps, steps, at) == at
      }
    }

    invariant every a in start..end {
      every b in start..a {
        if is_laid(run.blocks, sorted, slot, a) and is_laid(run.blocks, sorted, slot, b) {
          moved(old steps, steps, a) != moved(old steps, steps, b)
        }
      }
    }

    if slot > 0 {
      to = move(edit steps, run.blocks[slot - 1].end, run.blocks[slot].start, to)
    }

    to = move(edit steps, block.start, block.end, to)
  }

  proof permutation_has_same_items(sorted, run.blocks)
  prove every at in start..end { is_laid(run.blocks, sorted, sorted.size, at) }
}

// Moves the items in `start..end` so that they start at `to`, and returns where they then end.
fn move(edit steps: [Int], start: Size, end: Size, to: Size) -> Size {
  proved require start <= end < steps.size
  claim result == to + end - start
  claim every at in 0..steps.size {
    target(steps, at) == target(old steps, at) + if start <= at < end { to - start } else { 0 }
  }

  claim every at in 0..steps.size { at == start or at == end or steps[at] == (old steps)[at] }

  distance = to - start
  steps[start] += distance
  steps[end] -= distance
  end + distance
}

pub fn rearranged<T: Copy>(items: [T], targets: [Int]) -> List<T> {
  proved require targets.size == items.size and is_placement(targets)
  claim is_placed(items, targets, result)
  claim is_permutation(result, items) by { placing_permutes(items, targets, result) }

  var sources = List.filled(items.size, 0)
  for source, to in targets { sources[to] = source }

  sources.map(source => items[source])
}
