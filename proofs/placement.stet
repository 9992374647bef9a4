// Definitions and lemmas for the proofs in placement.stet.

part of placement

spec fn target(steps: [Int], at: Int) -> Int {
  if 0 <= at < steps.size { at + steps[..at + 1].sum() } else { at }
}

spec fn moved(earlier: [Int], steps: [Int], at: Int) -> Int {
  at + target(steps, at) - target(earlier, at)
}

spec fn size_of(block: Block) -> Int { block.end - block.start }

spec fn is_cut(blocks: [Block], at: Int) -> Bool {
  any block in blocks { at == block.start or at == block.end }
}

spec fn is_covered(blocks: [Block], at: Int) -> Bool {
  any block in blocks { block.start <= at < block.end }
}

spec fn frontier(blocks: [Block], slot: Int) -> Int {
  if 0 < slot <= blocks.size { blocks[slot - 1].end } else { start_of(blocks) }
}

spec fn is_laid(blocks: [Block], sorted: [Block], slot: Int, at: Int) -> Bool {
  0 <= slot <= sorted.size
    and (is_covered(sorted[..slot], at)
      or (start_of(blocks) <= at < frontier(blocks, slot) and not is_covered(blocks, at)))
}

spec fn is_level(steps: [Int], run: Run) -> Bool {
  every at, step in steps { step == 0 or not splits(at, run) }
}

proof fn level_run_moves_as_one(steps: [Int], run: Run) {
  require is_level(steps, run), end_of(run.blocks) < steps.size
  claim every at in start_of(run.blocks)..end_of(run.blocks) {
    target(steps, at) - at == target(steps, start_of(run.blocks)) - start_of(run.blocks)
  }
}

proof fn placing_permutes<T: Exact>(items: [T], targets: [Int], output: [T]) {
  require is_placement(targets), is_placed(items, targets, output)
  claim is_permutation(output, items)

  positions = range_list(0, items.size)
  pigeonhole_in_range(targets, to => to, 0, items.size)
  prove every to in positions { targets.count_of(to) == 1 and positions.count_of(to) == 1 }
  permutation_map(positions, targets, to => output[to])
  prove identical(positions.map(to => output[to]), output)
  prove identical(targets.map(to => output[to]), items)
}
