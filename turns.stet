// Puts one run of linked siblings in order, by placing them one at a time.

import ./blocksort { Block }

// Which of a run's blocks have to wait for which. A block is named by its slot, which is its
// position in the run.
type Waits {
  followers: List<List<Size>>,  // For each block, the later ones that are waiting for it.
  counts: List<Int>,            // How many times each block is among those followers.
}

// Returns the blocks in the order of their turns. The next is always the one that sorts first, of
// those that have no earlier block left that they're linked to or tie with.
pub fn order_linked<T>(
  items: [T],
  blocks: [Block],
  links: [List<Size>],
  before: fn(T, T) -> Bool,
) -> List<Block> {
  var by_key = List<Size>.filled_by(blocks.size, slot => slot)
  by_key.sort_with((a, b) => before(items[blocks[a].entry], items[blocks[b].entry]))

  var waits = Waits.of(links)
  for rank in 1..by_key.size {
    // A block only waits for earlier ones, so no comparison can make two wait for each other.
    (first, second) = (by_key[rank - 1], by_key[rank])
    if first < second and not before(items[blocks[first].entry], items[blocks[second].entry]) {
      waits.add(first, second)
    }
  }

  take_turns(by_key, waits).map(slot => blocks[slot])
}

fn Waits.of(links: [List<Size>]) -> Waits {
  var waits = Waits {
    followers: List.filled(links.size, List<Size>()),
    counts: List.filled(links.size, 0),
  }

  for second, earlier in links {
    for first in earlier { waits.add(first, second) }
  }

  waits
}

fn Waits.add(edit self, first: Size, second: Size) {
  @followers[first].push(second)
  @counts[second] += 1
}

// Returns the slots, taking each time the first in `by_key` that has nothing left to wait for.
fn take_turns(by_key: [Size], take waits: Waits) -> List<Size> {
  var ranks = List<Size>.filled(by_key.size, 0)
  var ready = Heap<Size>()  // Of ranks, which are positions in `by_key`.
  for rank, slot in by_key {
    ranks[slot] = rank
    if waits.counts[slot] == 0 { ready.push(rank, is_less) }
  }

  var turns = List<Size>()
  while ready.pop(is_less) is some(rank) {
    slot = by_key[rank]
    turns.push(slot)
    while waits.followers[slot].pop() is some(follower) {
      waits.counts[follower] -= 1
      if waits.counts[follower] == 0 { ready.push(ranks[follower], is_less) }
    }
  }

  turns
}

fn is_less(a: Size, b: Size) -> Bool { a < b }
