// The rules that the package is proved to keep. They speak of `targets`, which gives each input
// item's position in the output. They share no code with what they judge.

import ./blocksort { Block, Misorder, Tag }

// Whether `output` is `items`, moved in a way that keeps the rules that hold for any comparison.
pub spec fn is_safely_moved<T: Exact>(items: [T], tags: [Tag], output: [T]) -> Bool {
  any targets: List<Int> {
    is_placed(items, targets, output) and does_no_harm(tags, targets)
  }
}

// The same, and the siblings are sorted if the comparison is an order.
pub spec fn is_sorted_from<T>(
  items: [T],
  tags: [Tag],
  before: fn(T, T) -> Bool,
  output: [T],
) -> Bool {
  any targets: List<Int> {
    is_placed(items, targets, output)
      and does_no_harm(tags, targets)
      and if is_order(items, tags, before) { orders_siblings(items, tags, before, targets) }
  }
}

// Whether `output` is in order when it's read afresh, and is `items` if those were in order too.
pub spec fn is_settled<T>(
  items: [T],
  classify: fn(T) -> Tag,
  before: fn(T, T) -> Bool,
  output: [T],
) -> Bool {
  if is_order(items, items.map(classify), before) {
    is_order(output, output.map(classify), before)
      and is_in_order(output, output.map(classify), before)
      and if is_in_order(items, items.map(classify), before) { identical(output, items) }
  }
}

pub spec fn is_placed<T: Exact>(items: [T], targets: [Int], output: [T]) -> Bool {
  output.size == items.size
    and targets.size == items.size
    and every at, to in targets { 0 <= to < output.size and identical(output[to], items[at]) }
}

pub spec fn does_no_harm(tags: [Tag], targets: [Int]) -> Bool {
  is_safe(tags, targets) and keeps_gaps(tags, targets) and keeps_owners(tags, targets)
}

pub spec fn is_safe(tags: [Tag], targets: [Int]) -> Bool {
  is_placement(targets)
    and respects_barriers(tags, targets)
    and respects_blocks(tags, targets)
    and only_siblings_cross(tags, targets)
    and leaves_the_rest(tags, targets)
    and keeps_rows(tags, targets)
}

// Each item has a position of its own.
pub spec fn is_placement(targets: [Int]) -> Bool {
  (every to in targets { 0 <= to < targets.size }) and targets.all_distinct(to => to)
}

pub spec fn respects_barriers(tags: [Tag], targets: [Int]) -> Bool {
  tags.size == targets.size and every barrier, tag in tags {
    if tag.kind is :barrier {
      targets[barrier] == barrier and every at, to in targets { (to < barrier) == (at < barrier) }
    }
  }
}

pub spec fn respects_blocks(tags: [Tag], targets: [Int]) -> Bool {
  every block: Block {
    if is_block(tags, block) { keeps_block(tags, targets, block) }
  }
}

pub spec fn keeps_block(tags: [Tag], targets: [Int], block: Block) -> Bool {
  if block.end > targets.size { return false }
  distance = targets[block.entry] - block.entry

  // The block stays in one piece, so no child leaves its parent and nothing else gets in.
  is_whole = every at, to in targets {
    (block.start <= at < block.end) == (block.start <= to - distance < block.end)
  }

  // Only its descendants move within it, and the spacers between those.
  is_rigid = every at in block.start..block.end {
    if at < block.entry
        or continues(tags, at, block.entry)
        or not is_among_siblings(tags, at, block.entry) {
      targets[at] == at + distance
    } else {
      block.entry + distance < targets[at]
    }
  }

  // Nothing crosses one of its continuations, such as `} else {`.
  is_uncrossed = every at in block.entry..block.end {
    if continues(tags, at, block.entry) {
      every other in block.start..block.end { (targets[other] < targets[at]) == (other < at) }
    }
  }

  is_whole and is_rigid and is_uncrossed
}

// Apart from spacers, two items only change their order if they're in two blocks that may trade.
pub spec fn only_siblings_cross(tags: [Tag], targets: [Int]) -> Bool {
  tags.size == targets.size and every b in 0..tags.size {
    every a in 0..b {
      if targets[b] < targets[a] and tags[a].kind is not :spacer and tags[b].kind is not :spacer {
        are_in_siblings(tags, a, b)
      }
    }
  }
}

// An item keeps its position if it isn't among siblings, or is a note or a continuation that has no
// entry.
pub spec fn leaves_the_rest(tags: [Tag], targets: [Int]) -> Bool {
  tags.size == targets.size and every at, to in targets {
    if is_stray(tags, at) or not is_among_siblings(tags, at, -1) { to == at }
  }
}

pub spec fn keeps_rows(tags: [Tag], targets: [Int]) -> Bool {
  tags.size == targets.size and every b in 0..tags.size {
    every a in 0..b {
      if is_row(tags, a, b) { targets[b] - targets[a] == b - a }
    }
  }
}

// Whether `a..=b` is all spacers, or runs from a note as far as the item that it's written above.
pub spec fn is_row(tags: [Tag], a: Int, b: Int) -> Bool {
  0 <= a < b < tags.size
    and (leads_to(tags, a, b) or every at in a..b + 1 { tags[at].kind is :spacer })
}

pub spec fn are_in_siblings(tags: [Tag], a: Int, b: Int) -> Bool {
  any first: Block {
    any second: Block {
      may_trade(tags, first, second) and holds(first, a) and holds(second, b)
    }
  }
}

// Whether an item is in or between two blocks that may trade places, and that start after `after`.
pub spec fn is_among_siblings(tags: [Tag], at: Int, after: Int) -> Bool {
  any first: Block {
    any second: Block {
      may_trade(tags, first, second) and after < first.start <= at < second.end
    }
  }
}

// Whether an item is a note or a continuation that's in no block.
pub spec fn is_stray(tags: [Tag], at: Int) -> Bool {
  tags.get(at)?.kind is some(:note | :continuation)
    and every block: Block { not (is_block(tags, block) and holds(block, at)) }
}

pub spec fn holds(block: Block, at: Int) -> Bool { block.start <= at < block.end }

// Someone who reads the output afresh gives each item the same ancestors, parent or entry.
pub spec fn keeps_owners(tags: [Tag], targets: [Int]) -> Bool {
  every output: List<Tag> {
    if is_placed(tags, targets, output) { is_read_alike(tags, targets, output) }
  }
}

pub spec fn is_read_alike(tags: [Tag], targets: [Int], output: [Tag]) -> Bool {
  every entry, entry_to in targets {
    every at, to in targets {
      if is_entry(tags, entry) {
        belongs_to(output, to, entry_to) == belongs_to(tags, at, entry)
          and is_owned_by(output, to, entry_to) == is_owned_by(tags, at, entry)
          and leads_to(output, to, entry_to) == leads_to(tags, at, entry)
      }
    }
  }
}

// A spacer between siblings has as many of them before it as it had.
pub spec fn keeps_gaps(tags: [Tag], targets: [Int]) -> Bool {
  every first: Block {
    every second: Block {
      if are_neighbors(tags, first, second) { keeps_gap(tags, targets, first, second) }
    }
  }
}

pub spec fn keeps_gap(tags: [Tag], targets: [Int], first: Block, second: Block) -> Bool {
  second.start <= tags.size == targets.size and any siblings: List<Block> {
    are_all_siblings(tags, first, siblings) and every spacer in first.end..second.start {
      siblings.count(block => lands_before(targets, block.entry, spacer))
        == siblings.count(block => block.entry < spacer)
    }
  }
}

pub spec fn lands_before(targets: [Int], a: Int, b: Int) -> Bool {
  0 <= a < targets.size and 0 <= b < targets.size and targets[a] < targets[b]
}

// Whether a list has a block and all those that it may trade places with, once each.
pub spec fn are_all_siblings(tags: [Tag], block: Block, siblings: [Block]) -> Bool {
  siblings.all_distinct(sibling => sibling.entry) and every other: Block {
    siblings.has(other)
      == (other == block or may_trade(tags, block, other) or may_trade(tags, other, block))
  }
}

// Siblings come out in order: two of them trade places exactly if the later one has to come before
// the earlier one. So ties keep their order.
pub spec fn orders_siblings<T>(
  items: [T],
  tags: [Tag],
  before: fn(T, T) -> Bool,
  targets: [Int],
) -> Bool {
  items.size == tags.size == targets.size and every first: Block {
    every second: Block {
      if may_trade(tags, first, second) {
        (targets[second.entry] < targets[first.entry])
          == before(items[second.entry], items[first.entry])
      }
    }
  }
}

// Whether a comparison is a strict weak order on the entries, as `<` is on their keys.
pub spec fn is_order<T>(items: [T], tags: [Tag], before: fn(T, T) -> Bool) -> Bool {
  every a in 0..items.size {
    every b in 0..items.size {
      every c in 0..items.size {
        if is_entry(tags, a) and is_entry(tags, b) and is_entry(tags, c) {
          is_consistent(before, items[a], items[b], items[c])
        }
      }
    }
  }
}

// If `a` comes before `c`, then `c` doesn't come before `a`, and `b` can't tie with both.
pub spec fn is_consistent<T>(before: fn(T, T) -> Bool, a: T, b: T, c: T) -> Bool {
  if before(a, c) { not before(c, a) and (before(a, b) or before(b, c)) }
}

// Whether `found` is exactly the first pair out of order in each section that has one.
pub spec fn is_report<T>(
  items: [T],
  tags: [Tag],
  before: fn(T, T) -> Bool,
  found: [Misorder],
) -> Bool {
  (every pair in found {
    is_misordered(items, tags, before, pair.first, pair.second)
      and pair.section == section_at(tags, pair.first.start)
  })
    and (every j in 0..found.size {
      every i in 0..j { found[i].section < found[j].section }
    })
    and every first: Block {
      every second: Block {
        if is_misordered(items, tags, before, first, second) {
          any pair in found {
            pair.section == section_at(tags, first.start) and pair.second.start <= second.start
          }
        }
      }
    }
}

// Whether no two neighboring siblings are out of order.
pub spec fn is_in_order<T>(items: [T], tags: [Tag], before: fn(T, T) -> Bool) -> Bool {
  every first: Block {
    every second: Block { not is_misordered(items, tags, before, first, second) }
  }
}

pub spec fn is_misordered<T>(
  items: [T],
  tags: [Tag],
  before: fn(T, T) -> Bool,
  first: Block,
  second: Block,
) -> Bool {
  items.size == tags.size
    and are_neighbors(tags, first, second)
    and before(items[second.entry], items[first.entry])
}

// Whether two siblings have only spacers between them.
pub spec fn are_neighbors(tags: [Tag], first: Block, second: Block) -> Bool {
  may_trade(tags, first, second)
    and every at in first.end..second.start { tags[at].kind is :spacer }
}

// Whether a block is an entry with all of its notes and all that belongs to it, and no more.
pub spec fn is_block(tags: [Tag], block: Block) -> Bool {
  block.end <= tags.size
    and tags[block.entry].kind is :entry
    and (block.start == block.entry or leads_to(tags, block.start, block.entry))
    and (block.end == block.entry + 1 or belongs_to(tags, block.end - 1, block.entry))
    and (every at in 0..block.start { not leads_to(tags, at, block.entry) })
    and every at in block.end..tags.size { not belongs_to(tags, at, block.entry) }
}

// Whether two blocks, in this order, are siblings that are allowed to trade places.
pub spec fn may_trade(tags: [Tag], first: Block, second: Block) -> Bool {
  is_block(tags, first)
    and is_block(tags, second)
    and first.end <= second.start
    and depth_at(tags, first.entry) == depth_at(tags, second.entry)
    and is_unparted(tags, first.start, second.end, depth_at(tags, first.entry))
}

// Whether nothing in `start..end` keeps siblings at this depth apart.
pub spec fn is_unparted(tags: [Tag], start: Int, end: Int, depth: Int) -> Bool {
  every at in 0..tags.size {
    if start <= at < end { not parts(tags[at], depth) }
  }
}

// Whether an item keeps the siblings on each side of it apart, if they're at this depth.
pub spec fn parts(tag: Tag, depth: Int) -> Bool {
  match tag.kind {
    :barrier => true
    :entry => (tag.depth else 0) < depth
    :continuation => tag.depth is some(own) and own < depth
    :note | :spacer => false
  }
}

// The number of barriers above position `at`.
pub spec fn section_at(tags: [Tag], at: Int) -> Int {
  tags[..at.clamp(0, tags.size)].count(tag => tag.kind is :barrier)
}

// Whether `note` is a note that has only notes and spacers between it and position `at`.
pub spec fn leads_to(tags: [Tag], note: Int, at: Int) -> Bool {
  0 <= note < at <= tags.size
    and tags[note].kind is :note
    and every between in note..at { tags[between].kind is :note | :spacer }
}

// Whether the item at `at` is a continuation, a descendant or an inner barrier of `entry`.
pub spec fn belongs_to(tags: [Tag], at: Int, entry: Int) -> Bool {
  0 <= entry < at < tags.size
    and not is_neutral(tags[at])
    and every between in entry + 1..at + 1 { not ends_block(tags[between], depth_at(tags, entry)) }
}

// Whether the item at `at` belongs to `entry` itself, and not to a descendant.
pub spec fn is_owned_by(tags: [Tag], at: Int, entry: Int) -> Bool {
  belongs_to(tags, at, entry) and every child in entry + 1..at {
    tags[child].kind is not :entry or not belongs_to(tags, at, child)
  }
}

pub spec fn continues(tags: [Tag], at: Int, entry: Int) -> Bool {
  is_owned_by(tags, at, entry) and tags[at].kind is :continuation
}

pub spec fn ends_block(tag: Tag, depth: Int) -> Bool {
  match tag.depth {
    none => tag.kind is :entry and 0 <= depth
    some(own) => (tag.kind is :entry | :barrier and own <= depth)
      or (tag.kind is :continuation and own < depth)
  }
}

// Whether an item leaves it to later ones to say where a block ends.
pub spec fn is_neutral(tag: Tag) -> Bool {
  tag.kind is :note | :spacer or (tag.kind is :barrier and tag.depth is none)
}

pub spec fn is_entry(tags: [Tag], at: Int) -> Bool {
  0 <= at < tags.size and tags[at].kind is :entry
}

pub spec fn depth_at(tags: [Tag], entry: Int) -> Int { tags.get(entry)?.depth else 0 }

// The order of keys. One that isn't equal to itself has a NaN, and goes last.
pub spec fn is_lower<K: Ordered>(left: K, right: K) -> Bool {
  if left != left { false } else if right != right { true } else { left < right }
}
