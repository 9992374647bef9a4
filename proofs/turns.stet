// Shows that the turns keep links and ties, and otherwise follow the keys.

part of turns

proof fn reordering_is_an_ordering(slots: [Size], by_key: [Size]) {
  require is_permutation(by_key, slots), every at, slot in slots { slot == at }
  claim is_ordering(by_key, slots.size)
}

// Whether the slots are sorted, with ties in their own order.
spec fn is_by_key(by_key: [Size], before: fn(Int, Int) -> Bool) -> Bool {
  every j in 0..by_key.size {
    every i in 0..j {
      not before(by_key[j], by_key[i]) and (before(by_key[i], by_key[j]) or by_key[i] < by_key[j])
    }
  }
}

spec fn Waits.has_links(self, links: [List<Size>]) -> Bool {
  every second, earlier in links {
    every first in earlier { @has(first, second) }
  }
}

spec fn Waits.has_only(self, links: [List<Size>]) -> Bool {
  every first in 0..links.size {
    every second in 0..links.size {
      if @has(first, second) { is_listed(links, first, second) }
    }
  }
}

// Whether the waits beyond the links are just those between neighbors in `by_key[..end]` that tie.
spec fn Waits.has_ties(
  self,
  links: [List<Size>],
  by_key: [Size],
  end: Int,
  before: fn(Int, Int) -> Bool,
) -> Bool {
  if is_by_key(by_key, before) {
    (every rank in 1..by_key.size {
      if rank < end and not before(by_key[rank - 1], by_key[rank]) {
        @has(by_key[rank - 1], by_key[rank])
      }
    })
      and every first in 0..links.size {
        every second in 0..links.size {
          if @has(first, second) {
            is_listed(links, first, second) or slots_tie(before, first, second)
          }
        }
      }
  }
}

proof fn ties_take_turns(
  by_key: [Size],
  before: fn(Int, Int) -> Bool,
  turns: [Size],
  i: Int,
  j: Int,
) {
  require is_ordering(by_key, by_key.size),
    is_slot_order(by_key.size, before),
    is_by_key(by_key, before)
  require every rank in 1..by_key.size {
    before(by_key[rank - 1], by_key[rank])
      or position_in(turns, by_key[rank - 1]) < position_in(turns, by_key[rank])
  }

  require 0 <= i < j < by_key.size, not before(by_key[i], by_key[j])
  claim position_in(turns, by_key[i]) < position_in(turns, by_key[j])
  decreases j

  if i < j - 1 { ties_take_turns(by_key, before, turns, i, j - 1) }
}

proof fn turns_follow_keys(
  links: [List<Size>],
  by_key: [Size],
  ranks: [Size],
  all: Waits,
  before: fn(Int, Int) -> Bool,
  turns: [Size],
) {
  require is_ordering(by_key, links.size), is_ordering(turns, links.size), all.is_valid(links.size)
  require ranks.size == links.size, every rank, slot in by_key { ranks[slot] == rank }
  require all.has_ties(links, by_key, by_key.size, before), have_turns(ranks, all, turns)
  claim if is_slot_order(links.size, before) and is_by_key(by_key, before) {
    follows_keys(links, before, turns)
  }

  if not (is_slot_order(links.size, before) and is_by_key(by_key, before)) { return }
  prove every a in 0..links.size {
    every b in 0..links.size {
      if all.has(a, b) { position_in(turns, a) < position_in(turns, b) }
    }
  } by {
    prove is_ready(all, turns, position_in(turns, b), b)
  }

  prove every b in 0..links.size {
    every a in 0..b {
      if slots_tie(before, a, b) { position_in(turns, a) < position_in(turns, b) }
    }
  } by {
    ties_take_turns(by_key, before, turns, position_in(by_key, a), position_in(by_key, b))
  }

  prove every b in 0..links.size {
    every a in 0..links.size {
      if position_in(turns, a) < position_in(turns, b) and before(b, a) {
        not is_ready(all, turns, position_in(turns, a), b)
      }
    }
  }
}
