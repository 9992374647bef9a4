// Shows what the output looks like to someone who reads it afresh. This follows from the rules
// alone, and doesn't depend on the code.

part notes, linked_rereading

import ../blocksort { Block, Names, Selection, Tag }
import ../reading {
  are_in_siblings, are_linked, are_linked_blocks, are_named, belongs_to, depth_at, ends_block,
  extends, holds, is_above, is_block, is_entry, is_kept_by, is_neutral, is_note_in, is_owned_by,
  is_selected, is_unparted, leads_to, may_begin, may_trade, may_trade_in, may_trail, parts,
}
import ../rules {
  could_rise, does_no_harm, gives_turns, holds_back, is_in_linked_order, is_in_order,
  is_linked_sort, is_order, is_placed, is_placement, is_read_alike, is_safe, is_sort, keeps_block,
  keeps_links, keeps_outside, keeps_owners, names_in, orders_siblings,
}

spec fn is_safe_move(tags: [Tag], targets: [Int], output: [Tag]) -> Bool {
  tags.size <= Size.largest() and is_safe(tags, targets) and is_placed(tags, targets, output)
}

// The block of an entry. Every entry has one, so the rules about blocks leave none out.
pub spec fn block_of(tags: [Tag], entry: Int) -> Block {
  opaque

  require tags.size <= Size.largest(), is_entry(tags, entry)
  claim result.entry == entry and is_block(tags, result)

  positions = range_list(0, tags.size)
  start = positions.find_where(at => may_begin(tags, at, entry)) else entry
  last = positions.find_last_where(at => extends(tags, at, entry)) else entry
  Block { start, entry, end: last + 1 }
}

// The item that lands at a position.
spec fn source_of(targets: [Int], to: Int) -> Int {
  opaque

  require is_placement(targets), 0 <= to < targets.size
  claim 0 <= result < targets.size and targets[result] == to

  pigeonhole_in_range(targets, each => each, 0, targets.size)
  targets.find(to) else 0
}

// If two items cross, then so do the whole of their blocks.
spec fn have_traded(tags: [Tag], targets: [Int], first: Block, second: Block) -> Bool {
  may_trade(tags, first, second)
    and second.end <= targets.size
    and every a in first.start..first.end {
      every b in second.start..second.end { targets[b] < targets[a] }
    }
}

proof fn crossing_items_have_traded(tags: [Tag], targets: [Int], a: Int, b: Int) {
  require is_safe(tags, targets), 0 <= a < b < tags.size, targets[b] < targets[a]
  require not is_neutral(tags[a]), not is_neutral(tags[b])
  claim any first: Block {
    any second: Block { cross_in(tags, targets, first, second, a, b) }
  }

  prove are_in_siblings(tags, a, b)
}

spec fn cross_in(tags: [Tag], targets: [Int], first: Block, second: Block, a: Int, b: Int) -> Bool {
  have_traded(tags, targets, first, second)
    and first.entry <= a < first.end
    and second.entry <= b < second.end
    and targets[first.entry] <= targets[a]
    and targets[second.entry] <= targets[b]
}

// A wall is an item that ends blocks at `depth`, or with `is_parting`, one that parts siblings
// there.
spec fn is_wall(tag: Tag, depth: Int, is_parting: Bool) -> Bool {
  if is_parting { parts(tag, depth) } else { ends_block(tag, depth) }
}

// If two items keep their order, the last wall between them is still between them.
proof fn a_wall_stays_between(
  tags: [Tag],
  targets: [Int],
  a: Int,
  b: Int,
  wall: Int,
  depth: Int,
  is_parting: Bool,
) {
  require is_safe(tags, targets), 0 <= a < wall <= b < tags.size, targets[a] < targets[b]
  require not is_neutral(tags[a]), not is_neutral(tags[b]), is_wall(tags[wall], depth, is_parting)
  require every at in wall + 1..b + 1 { not is_wall(tags[at], depth, is_parting) }
  claim targets[a] < targets[wall] <= targets[b]

  // If `b` had crossed the wall, the entry of the block that took it there would be a later wall.
  // If `a` had, whatever ends the wall's block before `b` would be one.
  if tags[wall].kind is not :barrier {
    if targets[wall] < targets[a] {
      crossing_items_have_traded(tags, targets, a, wall)
      prove every first: Block {
        every second: Block { not cross_in(tags, targets, first, second, a, wall) }
      } by {
        prove second.end <= b
        prove belongs_to(tags, b, second.entry)
      }
    }
  }
}

spec fn last_wall(tags: [Tag], b: Int, depth: Int, is_parting: Bool) -> Int {
  opaque

  require 0 <= b < tags.size
  claim -1 <= result <= b and (result < 0 or is_wall(tags[result], depth, is_parting))
  claim every at in result + 1..b + 1 { not is_wall(tags[at], depth, is_parting) }

  range_list(0, b + 1).find_last_where(at => is_wall(tags[at], depth, is_parting)) else -1
}

proof fn belonging_is_kept(tags: [Tag], targets: [Int], output: [Tag], at: Int, entry: Int) {
  require is_safe_move(tags, targets, output), is_entry(tags, entry), 0 <= at < tags.size
  claim belongs_to(output, targets[at], targets[entry]) == belongs_to(tags, at, entry)

  depth = depth_at(tags, entry)
  if belongs_to(tags, at, entry) {
    block = block_of(tags, entry)
    prove every to in targets[entry] + 1..targets[at] + 1 { not ends_block(output[to], depth) } by {
      prove entry < source_of(targets, to) < block.end
    }
  } else if not is_neutral(tags[at]) and targets[entry] < targets[at] {
    if at < entry {
      // The entry of the block that crossed it now ends its block.
      crossing_items_have_traded(tags, targets, at, entry)
    } else {
      wall = last_wall(tags, at, depth, false)
      a_wall_stays_between(tags, targets, entry, at, wall, depth, false)
    }
  }
}

// An item's owner is the one of its ancestors that belongs to all of the others.
proof fn owning_is_kept(tags: [Tag], targets: [Int], output: [Tag], at: Int, entry: Int) {
  require is_placement(targets),
    is_placed(tags, targets, output),
    is_entry(tags, entry),
    0 <= at < tags.size
  require keeps_ancestors(tags, targets, output)
  claim is_owned_by(output, targets[at], targets[entry]) == is_owned_by(tags, at, entry)

  if belongs_to(tags, at, entry) {
    prove every child in entry + 1..at {
      if is_entry(tags, child) and belongs_to(tags, at, child) {
        not is_owned_by(output, targets[at], targets[entry])
      }
    } by {
      prove belongs_to(tags, child, entry)
      prove belongs_to(output, targets[child], targets[entry])
        and belongs_to(output, targets[at], targets[child])
    }

    prove every to in targets[entry] + 1..targets[at] {
      if is_entry(output, to) and belongs_to(output, targets[at], to) {
        not is_owned_by(tags, at, entry)
      }
    } by {
      child = source_of(targets, to)
      prove belongs_to(output, to, targets[entry])
      prove belongs_to(tags, child, entry) and belongs_to(tags, at, child)
    }
  }
}

spec fn keeps_ancestors(tags: [Tag], targets: [Int], output: [Tag]) -> Bool {
  every entry, entry_to in targets {
    every at, to in targets {
      if is_entry(tags, entry) {
        belongs_to(output, to, entry_to) == belongs_to(tags, at, entry)
      }
    }
  }
}

proof fn output_is_read_alike(tags: [Tag], targets: [Int], output: [Tag]) {
  require is_safe_move(tags, targets, output)
  claim is_read_alike(tags, targets, output)

  prove every entry, entry_to in targets {
    every at, to in targets {
      if is_entry(tags, entry) {
        belongs_to(output, to, entry_to) == belongs_to(tags, at, entry)
          and leads_to(output, to, entry_to) == leads_to(tags, at, entry)
          and is_note_in(output, to, entry_to) == is_note_in(tags, at, entry)
      }
    }
  } by {
    belonging_is_kept(tags, targets, output, at, entry)
    note_keeps_its_blocks(tags, targets, output, at, entry)
  }

  prove every entry, entry_to in targets {
    every at, to in targets {
      if is_entry(tags, entry) {
        is_owned_by(output, to, entry_to) == is_owned_by(tags, at, entry)
      }
    }
  } by {
    owning_is_kept(tags, targets, output, at, entry)
  }
}

pub proof fn safe_moves_keep_owners(tags: [Tag], targets: [Int]) {
  require tags.size <= Size.largest(), is_safe(tags, targets)
  claim keeps_owners(tags, targets)

  prove every output: List<Tag> {
    if is_placed(tags, targets, output) { is_read_alike(tags, targets, output) }
  } by {
    output_is_read_alike(tags, targets, output)
  }
}

// Two entries that are siblings in the output, and that crossed, were siblings in the input.
proof fn crossed_siblings_were_siblings(
  tags: [Tag],
  targets: [Int],
  output: [Tag],
  a: Int,
  b: Int,
) {
  require is_safe_move(tags, targets, output), is_entry(tags, a), is_entry(tags, b), a < b
  require depth_at(tags, a) == depth_at(tags, b), targets[b] < targets[a]
  require is_unparted(output, targets[b], targets[a] + 1, depth_at(tags, a))
  claim may_trade(tags, block_of(tags, a), block_of(tags, b))

  crossing_items_have_traded(tags, targets, a, b)
}

// So were two that didn't cross.
proof fn uncrossed_siblings_were_siblings(
  tags: [Tag],
  targets: [Int],
  output: [Tag],
  a: Int,
  b: Int,
  second: Block,
) {
  require is_safe_move(tags, targets, output), is_entry(tags, a), is_entry(tags, b), a < b
  require depth_at(tags, a) == depth_at(tags, b), targets[a] < targets[b]
  require is_block(output, second), second.entry == targets[b]
  require is_unparted(output, targets[a], second.end, depth_at(tags, a))
  claim may_trade(tags, block_of(tags, a), block_of(tags, b))

  depth = depth_at(tags, a)
  wall = last_wall(tags, b, depth, true)
  if a < wall { a_wall_stays_between(tags, targets, a, b, wall, depth, true) }

  // A barrier in the second block would still be in it.
  block = block_of(tags, b)
  belonging_is_kept(tags, targets, output, block.end - 1, b)
}

// An item that was outside the selection is still there, and still in its block.
proof fn selected_block_was_selected(
  tags: [Tag],
  selection: Selection,
  targets: [Int],
  output: [Tag],
  entry: Int,
  moved: Block,
) {
  require is_safe_move(tags, targets, output),
    keeps_outside(selection, targets),
    is_entry(tags, entry)
  require is_block(output, moved), moved.entry == targets[entry], is_selected(selection, moved)
  claim is_selected(selection, block_of(tags, entry))

  block = block_of(tags, entry)
  prove holds(moved, targets[block.start]) by {
    note_keeps_its_blocks(tags, targets, output, block.start, entry)
  }

  prove holds(moved, targets[block.end - 1]) by {
    belonging_is_kept(tags, targets, output, block.end - 1, entry)
    note_keeps_its_blocks(tags, targets, output, block.end - 1, entry)
  }
}

proof fn output_is_in_order<T>(
  items: [T],
  tags: [Tag],
  selection: Selection,
  before: fn(T, T) -> Bool,
  targets: [Int],
  output: [T],
  output_tags: [Tag],
) {
  require is_safe_move(tags, targets, output_tags), is_placed(items, targets, output)
  require keeps_outside(selection, targets)
  require is_order(items, tags, before), orders_siblings(items, tags, selection, before, targets)
  claim is_in_order(output, output_tags, selection, before)

  prove every first: Block {
    every second: Block {
      if may_trade_in(output_tags, selection, first, second) {
        not before(output[second.entry], output[first.entry])
      }
    }
  } by {
    (a, b) = (source_of(targets, first.entry), source_of(targets, second.entry))
    selected_block_was_selected(tags, selection, targets, output_tags, a, first)
    selected_block_was_selected(tags, selection, targets, output_tags, b, second)
    if a < b {
      uncrossed_siblings_were_siblings(tags, targets, output_tags, a, b, second)
    } else {
      crossed_siblings_were_siblings(tags, targets, output_tags, b, a)
    }
  }
}

// The comparison is still an order, since the output has the same entries.
proof fn output_has_an_order<T>(
  items: [T],
  tags: [Tag],
  before: fn(T, T) -> Bool,
  targets: [Int],
  output: [T],
  output_tags: [Tag],
) {
  require is_placement(targets),
    is_placed(tags, targets, output_tags),
    is_placed(items, targets, output)
  require is_order(items, tags, before)
  claim is_order(output, output_tags, before)

  prove every to in 0..output.size {
    identical(output[to], items[source_of(targets, to)])
      and is_entry(output_tags, to) == is_entry(tags, source_of(targets, to))
  }
}

pub proof fn targets_give_sort<T>(
  items: [T],
  classify: fn(T) -> Tag,
  selection: Selection,
  before: fn(T, T) -> Bool,
  targets: [Int],
  output: [T],
) {
  tags = items.map(classify)

  require items.size <= Size.max_items(), is_placed(items, targets, output)
  require does_no_harm(tags, selection, targets)
  require if is_order(items, tags, before) {
    orders_siblings(items, tags, selection, before, targets)
  }

  require if is_order(items, tags, before) and is_in_order(items, tags, selection, before) {
    every at, to in targets { to == at }
  }

  claim is_sort(items, classify, selection, before, output)

  if is_order(items, tags, before) {
    prove is_placed(tags, targets, output.map(classify))
    output_has_an_order(items, tags, before, targets, output, output.map(classify))
    output_is_in_order(items, tags, selection, before, targets, output, output.map(classify))
  }
}
