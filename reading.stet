// Says what a list of tags means: its blocks, which of them are siblings, and its sections. It also
// says what's linked. The rules are written in these terms, which share no code with runs.stet or
// links.stet.

import ./blocksort { Block, Names, Selection, Tag }

// Whether a block is an entry with all of its notes and all that belongs to it, and no more.
pub spec fn is_block(tags: [Tag], block: Block) -> Bool {
  block.end <= tags.size
    and tags[block.entry].kind is :entry
    and (block.start == block.entry or may_begin(tags, block.start, block.entry))
    and (block.end == block.entry + 1 or extends(tags, block.end - 1, block.entry))
    and (every at in 0..block.start { not may_begin(tags, at, block.entry) })
    and every at in block.end..tags.size { not extends(tags, at, block.entry) }
}

// Whether `note` is a note that has only notes and spacers between it and position `at`.
pub spec fn is_above(tags: [Tag], note: Int, at: Int) -> Bool {
  0 <= note < at <= tags.size
    and tags[note].kind is :note
    and every between in note..at { tags[between].kind is :note | :spacer }
}

// Whether a note is above an entry, and no deeper. Its leading notes begin at the first such note.
pub spec fn may_begin(tags: [Tag], note: Int, entry: Int) -> Bool {
  is_above(tags, note, entry) and not is_deeper_note(tags[note], depth_at(tags, entry))
}

// Whether `note` is one of an entry's leading notes.
pub spec fn leads_to(tags: [Tag], note: Int, entry: Int) -> Bool {
  is_above(tags, note, entry) and any first in 0..note + 1 { may_begin(tags, first, entry) }
}

// Whether the block of `entry` reaches at least as far as the item at `at`.
pub spec fn extends(tags: [Tag], at: Int, entry: Int) -> Bool {
  belongs_to(tags, at, entry) or is_kept_by(tags, at, entry)
}

// Whether `note` is one of the deeper notes that directly follow an entry, or an item that belongs
// to it. Only spacers may come before or among them.
pub spec fn is_kept_by(tags: [Tag], note: Int, entry: Int) -> Bool {
  0 <= entry < note < tags.size and tags[note].kind is :note and any last in entry..note {
    (last == entry or belongs_to(tags, last, entry))
      and every at in last + 1..note + 1 { may_trail(tags[at], depth_at(tags, entry)) }
  }
}

pub spec fn may_trail(tag: Tag, depth: Int) -> Bool {
  tag.kind is :spacer or is_deeper_note(tag, depth)
}

pub spec fn is_deeper_note(tag: Tag, depth: Int) -> Bool {
  tag.kind is :note and tag.depth is some(own) and own > depth
}

// Whether `note` is a note anywhere in the block of `entry`.
pub spec fn is_note_in(tags: [Tag], note: Int, entry: Int) -> Bool {
  tags.get(note)?.kind is some(:note) and any block: Block {
    block.entry == entry and is_block(tags, block) and holds(block, note)
  }
}

// Whether the item at `at` is a note that's in the block of no entry after `entry`.
pub spec fn is_own_note(tags: [Tag], at: Int, entry: Int) -> Bool {
  tags.get(at)?.kind is some(:note) and every block: Block {
    if is_block(tags, block) and holds(block, at) { block.entry <= entry }
  }
}

// Whether the item at `at` is a continuation, a descendant or an inner barrier of `entry`.
pub spec fn belongs_to(tags: [Tag], at: Int, entry: Int) -> Bool {
  0 <= entry < at < tags.size
    and not is_neutral(tags[at])
    and every between in entry + 1..at + 1 { not ends_block(tags[between], depth_at(tags, entry)) }
}

// Whether the item at `at` belongs to `entry` itself, and not to a descendant.
pub spec fn is_owned_by(tags: [Tag], at: Int, entry: Int) -> Bool {
  belongs_to(tags, at, entry) and every child in entry + 1..at {
    tags[child].kind is not :entry or not belongs_to(tags, at, child)
  }
}

pub spec fn continues(tags: [Tag], at: Int, entry: Int) -> Bool {
  is_owned_by(tags, at, entry) and tags[at].kind is :continuation
}

pub spec fn ends_block(tag: Tag, depth: Int) -> Bool {
  match tag.depth {
    none => tag.kind is :entry and 0 <= depth
    some(own) => (tag.kind is :entry | :barrier and own <= depth)
      or (tag.kind is :continuation and own < depth)
  }
}

// Whether an item has no say in which block the entries and continuations after it are in.
pub spec fn is_neutral(tag: Tag) -> Bool {
  tag.kind is :note | :spacer or (tag.kind is :barrier and tag.depth is none)
}

// Whether two blocks, in this order, are siblings that are allowed to trade places.
pub spec fn may_trade(tags: [Tag], first: Block, second: Block) -> Bool {
  is_block(tags, first)
    and is_block(tags, second)
    and first.end <= second.start
    and depth_at(tags, first.entry) == depth_at(tags, second.entry)
    and is_unparted(tags, first.start, second.end, depth_at(tags, first.entry))
}

// Whether all of a block is in the selection.
pub spec fn is_selected(selection: Selection, block: Block) -> Bool {
  selection.start <= block.start and block.end <= selection.end
}

pub spec fn may_trade_in(tags: [Tag], selection: Selection, first: Block, second: Block) -> Bool {
  may_trade(tags, first, second)
    and is_selected(selection, first)
    and is_selected(selection, second)
}

// Whether nothing in `start..end` keeps siblings at this depth apart.
pub spec fn is_unparted(tags: [Tag], start: Int, end: Int, depth: Int) -> Bool {
  every at in 0..tags.size {
    if start <= at < end { not parts(tags[at], depth) }
  }
}

// Whether an item keeps the siblings on each side of it apart, if they're at this depth.
pub spec fn parts(tag: Tag, depth: Int) -> Bool {
  match tag.kind {
    :barrier => true
    :entry => (tag.depth else 0) < depth
    :continuation => tag.depth is some(own) and own < depth
    :note | :spacer => false
  }
}

// Whether two siblings have only spacers between them.
pub spec fn are_neighbors(tags: [Tag], first: Block, second: Block) -> Bool {
  may_trade(tags, first, second)
    and every at in first.end..second.start { tags[at].kind is :spacer }
}

pub spec fn are_neighbors_in(
  tags: [Tag],
  selection: Selection,
  first: Block,
  second: Block,
) -> Bool {
  are_neighbors(tags, first, second) and may_trade_in(tags, selection, first, second)
}

// Whether a list has a block and all those that it may trade places with, once each.
pub spec fn are_all_siblings(
  tags: [Tag],
  selection: Selection,
  block: Block,
  siblings: [Block],
) -> Bool {
  siblings.all_distinct(sibling => sibling.entry) and every other: Block {
    siblings.has(other)
      == (other == block
        or may_trade_in(tags, selection, block, other)
        or may_trade_in(tags, selection, other, block))
  }
}

pub spec fn are_in_siblings(tags: [Tag], a: Int, b: Int) -> Bool {
  any first: Block {
    any second: Block {
      may_trade(tags, first, second) and holds(first, a) and holds(second, b)
    }
  }
}

// Whether an item is in or between two blocks that may trade places, and that start after `after`.
pub spec fn is_among_siblings(tags: [Tag], at: Int, after: Int) -> Bool {
  any first: Block {
    any second: Block {
      may_trade(tags, first, second) and after < first.start <= at < second.end
    }
  }
}

// Whether an item is in or between two selected blocks that may trade places.
pub spec fn is_among_selected(tags: [Tag], selection: Selection, at: Int) -> Bool {
  any first: Block {
    any second: Block {
      may_trade_in(tags, selection, first, second) and first.start <= at < second.end
    }
  }
}

// Whether an item is a note or a continuation that's in no block.
pub spec fn is_stray(tags: [Tag], at: Int) -> Bool {
  tags.get(at)?.kind is some(:note | :continuation)
    and every block: Block { not (is_block(tags, block) and holds(block, at)) }
}

// Whether `a..=b` is all spacers, or runs from a note towards the item that it's written above, and
// no block starts or ends on the way. None can after a note that has no depth.
pub spec fn is_row(tags: [Tag], a: Int, b: Int) -> Bool {
  0 <= a < b < tags.size
    and ((is_above(tags, a, b) and is_in_same_blocks(tags, a, b))
      or every at in a..b + 1 { tags[at].kind is :spacer })
}

pub spec fn is_in_same_blocks(tags: [Tag], a: Int, b: Int) -> Bool {
  every block: Block {
    if is_block(tags, block) { not (a < block.start <= b) and not (a < block.end <= b) }
  }
}

// Whether one of two items sets a name that the other sets or uses.
pub spec fn are_linked(names: [Names], a: Int, b: Int) -> Bool {
  a != b and any name: Text {
    (sets(names, a, name) and mentions(names, b, name))
      or (sets(names, b, name) and mentions(names, a, name))
  }
}

pub spec fn are_linked_blocks(names: [Names], first: Block, second: Block) -> Bool {
  any a in first.start..first.end {
    any b in second.start..second.end { are_linked(names, a, b) }
  }
}

// Whether only entries and continuations have names.
pub spec fn are_named(tags: [Tag], names: [Names]) -> Bool {
  tags.size == names.size and every at, own in names {
    tags[at].kind is :entry | :continuation or (own.sets.is_empty() and own.uses.is_empty())
  }
}

pub spec fn sets(names: [Names], at: Int, name: Text) -> Bool {
  0 <= at < names.size and names[at].sets.has(name)
}

pub spec fn mentions(names: [Names], at: Int, name: Text) -> Bool {
  0 <= at < names.size and (names[at].sets.has(name) or names[at].uses.has(name))
}

// The number of barriers above position `at`.
pub spec fn section_at(tags: [Tag], at: Int) -> Int {
  tags[..at.clamp(0, tags.size)].count(tag => tag.kind is :barrier)
}

pub spec fn is_entry(tags: [Tag], at: Int) -> Bool {
  0 <= at < tags.size and tags[at].kind is :entry
}

pub spec fn depth_at(tags: [Tag], entry: Int) -> Int { tags.get(entry)?.depth else 0 }

pub spec fn holds(block: Block, at: Int) -> Bool { block.start <= at < block.end }
