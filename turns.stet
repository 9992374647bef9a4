// Puts one run of linked siblings in order, by placing them one at a time. A block is named by its
// slot, which is its position in the run.

part proofs/turns, proofs/waits

import ./blocksort { Block }

// Which of a run's blocks have to wait for which.
type Waits {
  followers: List<List<Size>>,  // For each block, the later ones that are waiting for it.
  counts: List<Int>,            // How many times each block is among those followers.
}

// A block's rank by key, and then its slot.
type Ranked = (Size, Size)

// Returns the slots in the order of their turns. The next is always the block that sorts first, of
// those that have no earlier block left that they're linked to or tie with.
internal fn order_linked<T>(
  items: [T],
  blocks: [Block],
  links: [List<Size>],
  before: fn(T, T) -> Bool,
) -> List<Size> {
  proved require links.size == blocks.size and point_back(links)
  proved require every block in blocks { block.entry < items.size }
  claim is_ordering(result, blocks.size) and follows_links(links, result)
  claim if is_slot_order(blocks.size, (a, b) => slot_is_before(items, blocks, before, a, b)) {
    follows_keys(links, (a, b) => slot_is_before(items, blocks, before, a, b), result)
  }

  var by_key = List<Size>.filled_by(blocks.size, slot => slot)
  spec slots = by_key
  by_key.sort_with((a, b) => before(items[blocks[a].entry], items[blocks[b].entry]))
  proof reordering_is_an_ordering(slots, by_key)
  prove if is_slot_order(blocks.size, (a, b) => slot_is_before(items, blocks, before, a, b)) {
    is_by_key(by_key, (a, b) => slot_is_before(items, blocks, before, a, b))
  } by {
    prove is_strict_weak_order(
      slots,
      (a, b) => before(items[blocks[a].entry], items[blocks[b].entry]),
    )
  }

  var waits = Waits.of(links)
  for rank in 1..by_key.size {
    invariant waits.is_valid(blocks.size) and waits.has_links(links)
    invariant every slot, count in waits.counts { count < links[slot].size + rank }
    invariant waits.has_ties(
      links,
      by_key,
      rank,
      (a, b) => slot_is_before(items, blocks, before, a, b),
    )

    // A block only waits for earlier ones, so no comparison can make two wait for each other.
    (first, second) = (by_key[rank - 1], by_key[rank])
    if first < second and not before(items[blocks[first].entry], items[blocks[second].entry]) {
      waits.add(first, second)
    }
  }

  ranks = ranks_of(by_key)
  spec all = waits
  turns = take_turns(ranks, waits)
  proof turns_follow_keys(
    links,
    by_key,
    ranks,
    all,
    (a, b) => slot_is_before(items, blocks, before, a, b),
    turns,
  )
  turns
}

// Returns each slot's position in `by_key`.
fn ranks_of(by_key: [Size]) -> List<Size> {
  proved require is_ordering(by_key, by_key.size)
  claim result.size == by_key.size and every rank, slot in by_key { result[slot] == rank }

  var ranks = List<Size>.filled(by_key.size, 0)
  for rank, slot in by_key { ranks[slot] = rank }

  ranks
}

fn Waits.of(links: [List<Size>]) -> Waits {
  proved require point_back(links)
  claim result.is_valid(links.size) and result.has_links(links) and result.has_only(links)
  claim every slot, count in result.counts { count == links[slot].size }

  var waits = Waits {
    followers: List.filled(links.size, List<Size>()),
    counts: List.filled(links.size, 0),
  }

  for second, earlier in links {
    for done, first in earlier {
      invariant waits.counts.size == links.size and every slot, count in waits.counts {
        count == if slot < second { links[slot].size } else if slot == second { done } else { 0 }
      }

      invariant every added in earlier[..done] { waits.has(added, second) }

      waits.add(first, second)
    }
  }

  waits
}

fn Waits.add(edit self, first: Size, second: Size) {
  proved require @is_valid(@counts.size) and first < second < @counts.size
  proved require @counts[second] < Int.max_value()
  claim @is_valid(old @counts.size)
  claim every slot, count in @counts { count == (old @counts)[slot] + Int(slot == second) }
  claim every a in 0..@counts.size {
    every b in 0..@counts.size {
      @has(a, b) == ((old self).has(a, b) or (a == first and b == second))
    }
  }

  @followers[first].push(second)
  @counts[second] += 1
}

// Returns the slots, taking each time the lowest in rank that has nothing left to wait for.
fn take_turns(ranks: [Size], take waits: Waits) -> List<Size> {
  proved require waits.is_valid(ranks.size)
  claim is_ordering(result, ranks.size) and have_turns(ranks, old waits, result)

  var ready = Heap<Ranked>()
  for slot, rank in ranks {
    invariant is_queue(ranks, ready.items())
    invariant every other in 0..ranks.size {
      ready.items().count(each => each.1 == other) == Int(other < slot and waits.counts[other] == 0)
    }

    if waits.counts[slot] == 0 { ready.push((rank, slot), is_less) }
  }

  var turns = List<Size>()
  spec all = waits
  loop {
    invariant is_tallied(ranks, waits, ready.items(), turns)
    invariant has_released(all, waits, turns, -1) and have_turns(ranks, all, turns)
    decreases ranks.size - turns.size

    spec (last_ready, last_turns) = (ready.items(), turns)
    proof turns_are_bounded(ranks, waits, last_ready, turns)
    (_, slot) = ready.pop(is_less) else break
    turns.push(slot)
    proof next_turn_is_taken(ranks, all, waits, last_ready, last_turns, slot, ready.items())
    while waits.followers[slot].pop() is some(follower) {
      invariant is_tallied(ranks, waits, ready.items(), turns)
        and has_released(all, waits, turns, slot)
      decreases waits.followers[slot].size

      waits.counts[follower] -= 1
      if waits.counts[follower] == 0 { ready.push((ranks[follower], follower), is_less) }
    }
  }

  proof all_have_turns(ranks, all, waits, turns)
  turns
}

fn is_less(a: Ranked, b: Ranked) -> Bool { a.0 < b.0 }

// The claims are written in terms of these definitions.

pub spec fn point_back(links: [List<Size>]) -> Bool {
  every slot, earlier in links {
    every other in earlier { other < slot }
  }
}

pub spec fn position_in(order: [Size], slot: Int) -> Int {
  opaque

  claim 0 <= result <= order.size and (result == order.size or order[result] == slot)
  claim every at in 0..result { order[at] != slot }

  order.find_where(each => each == slot) else order.size
}

// Whether a list has each of `size` slots once.
pub spec fn is_ordering(order: [Size], size: Int) -> Bool {
  order.size == size
    and (every at, slot in order { slot < size and position_in(order, slot) == at })
    and every slot in 0..size { position_in(order, slot) < size }
}

pub spec fn follows_links(links: [List<Size>], turns: [Size]) -> Bool {
  every slot, earlier in links {
    every other in earlier { position_in(turns, other) < position_in(turns, slot) }
  }
}

pub spec fn slot_is_before<T>(
  items: [T],
  blocks: [Block],
  before: fn(T, T) -> Bool,
  a: Int,
  b: Int,
) -> Bool {
  0 <= a < blocks.size
    and 0 <= b < blocks.size
    and blocks[a].entry < items.size
    and blocks[b].entry < items.size
    and before(items[blocks[a].entry], items[blocks[b].entry])
}

pub spec fn is_slot_order(size: Int, before: fn(Int, Int) -> Bool) -> Bool {
  every a in 0..size {
    every c in 0..size {
      if before(a, c) {
        not before(c, a) and every b in 0..size { before(a, b) or before(b, c) }
      }
    }
  }
}

pub spec fn slots_tie(before: fn(Int, Int) -> Bool, a: Int, b: Int) -> Bool {
  not before(a, b) and not before(b, a)
}

// Ties keep their order, and a block only comes after one that it sorts before if it was waiting.
pub spec fn follows_keys(links: [List<Size>], before: fn(Int, Int) -> Bool, turns: [Size]) -> Bool {
  every b in 0..links.size {
    every a in 0..links.size {
      (if a < b and slots_tie(before, a, b) { position_in(turns, a) < position_in(turns, b) })
        and if position_in(turns, a) < position_in(turns, b) and before(b, a) {
          any awaited in 0..b {
            position_in(turns, a) <= position_in(turns, awaited)
              and (is_listed(links, awaited, b) or slots_tie(before, awaited, b))
          }
        }
    }
  }
}

pub spec fn is_listed(links: [List<Size>], first: Int, second: Int) -> Bool {
  0 <= second < links.size and any slot in links[second] { slot == first }
}
