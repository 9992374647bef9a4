// Shows that `take_turns` gives each block one turn, and always takes the right one next.

part of turns

spec fn Waits.has(self, first: Int, second: Int) -> Bool {
  0 <= first < @followers.size and any follower in @followers[first] { follower == second }
}

spec fn Waits.is_valid(self, size: Int) -> Bool {
  @followers.size == size
    and @counts.size == size
    and (every first, later in @followers {
      every second in later { first < second < size }
    })
    and every slot, count in @counts { count == times_listed(@followers, slot) }
}

spec fn times_listed(followers: [List<Size>], slot: Int) -> Int {
  followers.sum(later => later.count(follower => follower == slot))
}

proof fn counts_are_right(waits: Waits, size: Int, slot: Int) {
  require waits.is_valid(size), 0 <= slot < size
  claim waits.counts[slot] >= 0
  claim (waits.counts[slot] == 0) == every first in 0..size { not waits.has(first, slot) }
}

spec fn is_queue(ranks: [Size], ready: [Ranked]) -> Bool {
  is_heap(ready, is_less)
    and every each in ready { each.1 < ranks.size and each.0 == ranks[each.1] }
}

// Each block that has nothing to wait for is either ready or placed, just once, and no other is.
spec fn is_tallied(ranks: [Size], waits: Waits, ready: [Ranked], turns: [Size]) -> Bool {
  waits.is_valid(ranks.size)
    and is_queue(ranks, ready)
    and (every slot in turns { slot < ranks.size })
    and every slot, count in waits.counts {
      ready.count(each => each.1 == slot) + turns.count(each => each == slot) == Int(count == 0)
    }
}

// The waits that are left are those for blocks that haven't been placed, and any for `last`.
spec fn has_released(all: Waits, waits: Waits, turns: [Size], last: Int) -> Bool {
  all.followers.size == waits.followers.size and every slot, later in waits.followers {
    if slot != last {
      if position_in(turns, slot) < turns.size {
        later.is_empty()
      } else {
        later == all.followers[slot]
      }
    }
  }
}

// Whether all that a block waits for is placed in the first `turn` turns.
spec fn is_ready(all: Waits, turns: [Size], turn: Int, slot: Int) -> Bool {
  every first in 0..all.followers.size {
    if all.has(first, slot) { position_in(turns, first) < turn }
  }
}

// Each turn so far went to a ready block, and no ready one had a lower rank.
spec fn have_turns(ranks: [Size], all: Waits, turns: [Size]) -> Bool {
  every turn, slot in turns {
    slot < ranks.size
      and position_in(turns, slot) == turn
      and is_ready(all, turns, turn, slot)
      and every other, rank in ranks {
        if rank < ranks[slot] and turn <= position_in(turns, other) {
          not is_ready(all, turns, turn, other)
        }
      }
  }
}

proof fn turns_are_bounded(ranks: [Size], waits: Waits, ready: [Ranked], turns: [Size]) {
  require is_tallied(ranks, waits, ready, turns),
    every turn, slot in turns { position_in(turns, slot) == turn }
  claim turns.size <= ranks.size

  pigeonhole_in_range(turns, slot => slot, 0, ranks.size)
}

proof fn next_turn_is_taken(
  ranks: [Size],
  all: Waits,
  waits: Waits,
  last_ready: [Ranked],
  last_turns: [Size],
  slot: Size,
  ready: [Ranked],
) {
  require is_tallied(ranks, waits, last_ready, last_turns)
  require has_released(all, waits, last_turns, -1), have_turns(ranks, all, last_turns)
  require slot < ranks.size,
    is_permutation(ready + [(ranks[slot], slot)], last_ready),
    is_heap(ready, is_less)
  require every each in last_ready { ranks[slot] <= each.0 }

  turns = last_turns + [slot]

  claim is_tallied(ranks, waits, ready, turns)
  claim has_released(all, waits, turns, slot) and have_turns(ranks, all, turns)

  prove last_ready.count(each => each.1 == slot) + last_turns.count(each => each == slot)
    == Int(waits.counts[slot] == 0)

  prove every other in 0..ranks.size {
    (waits.counts[other] == 0) == is_ready(all, last_turns, last_turns.size, other)
  } by {
    counts_are_right(waits, ranks.size, other)
  }

  prove every turn in 0..turns.size {
    every other in 0..ranks.size {
      is_ready(all, turns, turn, other) == is_ready(all, last_turns, turn, other)
    }
  }

  prove every other, rank in ranks {
    if waits.counts[other] == 0 and position_in(last_turns, other) == last_turns.size {
      ranks[slot] <= rank
    }
  }
}

// The earliest block that was left would have nothing to wait for.
proof fn all_have_turns(ranks: [Size], all: Waits, waits: Waits, turns: [Size]) {
  require is_tallied(ranks, waits, [], turns),
    has_released(all, waits, turns, -1),
    have_turns(ranks, all, turns)
  claim is_ordering(turns, ranks.size)

  prove every slot in 0..ranks.size { position_in(turns, slot) < turns.size } by {
    prove every first in 0..ranks.size { not waits.has(first, slot) }
  }

  pigeonhole_in_range(turns, slot => slot, 0, ranks.size)
  pigeonhole_in_range(range_list(0, ranks.size), slot => position_in(turns, slot), 0, turns.size)
}
