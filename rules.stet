// The rules that the package is proved to keep. They speak of `targets`, which gives each input
// item's position in the output. They share no code with what they judge.

import ./blocksort { Block, Misorder, Names, Selection, Tag }
import ./reading {
  are_all_siblings, are_in_siblings, are_linked, are_linked_blocks, are_neighbors_in, belongs_to,
  continues, is_among_selected, is_among_siblings, is_block, is_entry, is_note_in, is_own_note,
  is_owned_by, is_row, is_selected, is_stray, leads_to, may_trade_in, mentions, section_at, sets,
}

// What the calls claim of the order. One that takes a key claims it of the comparison `by_key`.

pub spec fn is_sort<T>(
  items: [T],
  classify: fn(T) -> Tag,
  selection: Selection,
  before: fn(T, T) -> Bool,
  output: [T],
) -> Bool {
  is_sorted_from(items, items.map(classify), selection, before, output)
    and is_settled(items, classify, selection, before, output)
}

pub spec fn is_check<T>(
  items: [T],
  classify: fn(T) -> Tag,
  selection: Selection,
  before: fn(T, T) -> Bool,
  found: [Misorder],
) -> Bool {
  tags = items.map(classify)
  is_report(items, tags, selection, before, found)
    and found.is_empty() == is_in_order(items, tags, selection, before)
}

pub spec fn is_linked_sort<T>(
  items: [T],
  classify: fn(T) -> Tag,
  selection: Selection,
  names: fn(T) -> Names,
  before: fn(T, T) -> Bool,
  output: [T],
) -> Bool {
  (tags, named) = (items.map(classify), names_in(items, classify, names))
  is_sorted_with_links(items, tags, selection, named, before, output)
    and is_settled_with_links(items, classify, selection, names, before, output)
}

pub spec fn is_linked_check<T>(
  items: [T],
  classify: fn(T) -> Tag,
  selection: Selection,
  names: fn(T) -> Names,
  before: fn(T, T) -> Bool,
  found: [Misorder],
) -> Bool {
  (tags, named) = (items.map(classify), names_in(items, classify, names))
  if is_order(items, tags, before) {
    is_linked_report(items, tags, selection, named, before, found)
      and found.is_empty() == is_in_linked_order(items, tags, selection, named, before)
  }
}

// The rules about a whole output or report.

// Whether `output` is `items`, moved in a way that keeps the rules that hold for any comparison.
pub spec fn is_safely_moved<T>(
  items: [T],
  classify: fn(T) -> Tag,
  selection: Selection,
  output: [T],
) -> Bool {
  any targets: List<Int> {
    is_placed(items, targets, output) and does_no_harm(items.map(classify), selection, targets)
  }
}

// The same, and the siblings are sorted if the comparison is an order.
pub spec fn is_sorted_from<T>(
  items: [T],
  tags: [Tag],
  selection: Selection,
  before: fn(T, T) -> Bool,
  output: [T],
) -> Bool {
  any targets: List<Int> {
    is_placed(items, targets, output)
      and does_no_harm(tags, selection, targets)
      and if is_order(items, tags, before) {
        orders_siblings(items, tags, selection, before, targets)
      }
  }
}

// Whether `output` is in order when it's read afresh, and is `items` if those were in order too.
pub spec fn is_settled<T>(
  items: [T],
  classify: fn(T) -> Tag,
  selection: Selection,
  before: fn(T, T) -> Bool,
  output: [T],
) -> Bool {
  if is_order(items, items.map(classify), before) {
    is_order(output, output.map(classify), before)
      and is_in_order(output, output.map(classify), selection, before)
      and if is_in_order(items, items.map(classify), selection, before) { identical(output, items) }
  }
}

// Whether `output` only differs from `items` in the selection.
pub spec fn is_same_outside<T: Exact>(items: [T], selection: Selection, output: [T]) -> Bool {
  output.size == items.size and every at, item in items {
    selection.start <= at < selection.end or identical(output[at], item)
  }
}

// Whether `found` is exactly the first pair out of order in each section that has one.
pub spec fn is_report<T>(
  items: [T],
  tags: [Tag],
  selection: Selection,
  before: fn(T, T) -> Bool,
  found: [Misorder],
) -> Bool {
  (every pair in found {
    is_misordered(items, tags, selection, before, pair.first, pair.second)
      and pair.section == section_at(tags, pair.first.start)
  })
    and (every j in 0..found.size {
      every i in 0..j { found[i].section < found[j].section }
    })
    and every first: Block {
      every second: Block {
        if is_misordered(items, tags, selection, before, first, second) {
          any pair in found {
            pair.section == section_at(tags, first.start) and pair.second.start <= second.start
          }
        }
      }
    }
}

// The rules that hold for any comparison.

pub spec fn is_placed<T: Exact>(items: [T], targets: [Int], output: [T]) -> Bool {
  output.size == items.size
    and targets.size == items.size
    and every at, to in targets { 0 <= to < output.size and identical(output[to], items[at]) }
}

pub spec fn does_no_harm(tags: [Tag], selection: Selection, targets: [Int]) -> Bool {
  is_safe(tags, targets)
    and keeps_gaps(tags, selection, targets)
    and keeps_owners(tags, targets)
    and respects_selection(tags, selection, targets)
}

// The rules that are shown to hold after each run is sorted.
pub spec fn is_safe(tags: [Tag], targets: [Int]) -> Bool {
  is_placement(targets)
    and respects_barriers(tags, targets)
    and respects_blocks(tags, targets)
    and only_siblings_cross(tags, targets)
    and leaves_the_rest(tags, targets)
    and keeps_rows(tags, targets)
}

// Each item has a position of its own.
pub spec fn is_placement(targets: [Int]) -> Bool {
  (every to in targets { 0 <= to < targets.size }) and targets.all_distinct(to => to)
}

pub spec fn respects_barriers(tags: [Tag], targets: [Int]) -> Bool {
  tags.size == targets.size and every barrier, tag in tags {
    if tag.kind is :barrier {
      targets[barrier] == barrier and every at, to in targets { (to < barrier) == (at < barrier) }
    }
  }
}

pub spec fn respects_blocks(tags: [Tag], targets: [Int]) -> Bool {
  every block: Block {
    if is_block(tags, block) { keeps_block(tags, targets, block) }
  }
}

pub spec fn keeps_block(tags: [Tag], targets: [Int], block: Block) -> Bool {
  if block.end > targets.size { return false }
  distance = targets[block.entry] - block.entry

  // The block stays in one piece, so no child leaves its parent and nothing else gets in.
  is_whole = every at, to in targets {
    (block.start <= at < block.end) == (block.start <= to - distance < block.end)
  }

  // Only its descendants move within it, and the spacers between those.
  is_rigid = every at in block.start..block.end {
    if at < block.entry
        or continues(tags, at, block.entry)
        or is_own_note(tags, at, block.entry)
        or not is_among_siblings(tags, at, block.entry) {
      targets[at] == at + distance
    } else {
      block.entry + distance < targets[at]
    }
  }

  // Nothing crosses one of its continuations, such as `} else {`.
  is_uncrossed = every at in block.entry..block.end {
    if continues(tags, at, block.entry) {
      every other in block.start..block.end { (targets[other] < targets[at]) == (other < at) }
    }
  }

  is_whole and is_rigid and is_uncrossed
}

// Apart from spacers, two items only change their order if they're in two blocks that may trade.
pub spec fn only_siblings_cross(tags: [Tag], targets: [Int]) -> Bool {
  tags.size == targets.size and every b in 0..tags.size {
    every a in 0..b {
      if targets[b] < targets[a] and tags[a].kind is not :spacer and tags[b].kind is not :spacer {
        are_in_siblings(tags, a, b)
      }
    }
  }
}

// An item keeps its position if it isn't among siblings, or is a note or a continuation that has no
// entry.
pub spec fn leaves_the_rest(tags: [Tag], targets: [Int]) -> Bool {
  tags.size == targets.size and every at, to in targets {
    if is_stray(tags, at) or not is_among_siblings(tags, at, -1) { to == at }
  }
}

// An item keeps its position if it's outside the selection, or isn't among selected siblings. So
// does the entry of a block that the selection cuts.
pub spec fn respects_selection(tags: [Tag], selection: Selection, targets: [Int]) -> Bool {
  tags.size == targets.size
    and keeps_outside(selection, targets)
    and (every at, to in targets { to == at or is_among_selected(tags, selection, at) })
    and every block: Block {
      if is_block(tags, block) and not is_selected(selection, block) {
        targets[block.entry] == block.entry
      }
    }
}

pub spec fn keeps_outside(selection: Selection, targets: [Int]) -> Bool {
  every at, to in targets { to == at or selection.start <= at < selection.end }
}

// A note stays just above the item that follows it, unless a block starts or ends between them. A
// row of spacers stays in one piece.
pub spec fn keeps_rows(tags: [Tag], targets: [Int]) -> Bool {
  tags.size == targets.size and every b in 0..tags.size {
    every a in 0..b {
      if is_row(tags, a, b) { targets[b] - targets[a] == b - a }
    }
  }
}

// A spacer between selected siblings has as many of them before it as it had.
pub spec fn keeps_gaps(tags: [Tag], selection: Selection, targets: [Int]) -> Bool {
  every first: Block {
    every second: Block {
      if are_neighbors_in(tags, selection, first, second) {
        keeps_gap(tags, selection, targets, first, second)
      }
    }
  }
}

pub spec fn keeps_gap(
  tags: [Tag],
  selection: Selection,
  targets: [Int],
  first: Block,
  second: Block,
) -> Bool {
  second.start <= tags.size == targets.size and any siblings: List<Block> {
    are_all_siblings(tags, selection, first, siblings) and every spacer in first.end..second.start {
      siblings.count(block => lands_before(targets, block.entry, spacer))
        == siblings.count(block => block.entry < spacer)
    }
  }
}

pub spec fn lands_before(targets: [Int], a: Int, b: Int) -> Bool {
  0 <= a < targets.size and 0 <= b < targets.size and targets[a] < targets[b]
}

// Someone who reads the output afresh gives each item the same ancestors, parent or entry, and
// finds each note in the same blocks.
pub spec fn keeps_owners(tags: [Tag], targets: [Int]) -> Bool {
  every output: List<Tag> {
    if is_placed(tags, targets, output) { is_read_alike(tags, targets, output) }
  }
}

pub spec fn is_read_alike(tags: [Tag], targets: [Int], output: [Tag]) -> Bool {
  every entry, entry_to in targets {
    every at, to in targets {
      if is_entry(tags, entry) {
        belongs_to(output, to, entry_to) == belongs_to(tags, at, entry)
          and is_owned_by(output, to, entry_to) == is_owned_by(tags, at, entry)
          and leads_to(output, to, entry_to) == leads_to(tags, at, entry)
          and is_note_in(output, to, entry_to) == is_note_in(tags, at, entry)
      }
    }
  }
}

// The rules about order, which apply to the siblings that are selected.

// Siblings come out in order: two of them trade places exactly if the later one has to come before
// the earlier one. So ties keep their order.
pub spec fn orders_siblings<T>(
  items: [T],
  tags: [Tag],
  selection: Selection,
  before: fn(T, T) -> Bool,
  targets: [Int],
) -> Bool {
  items.size == tags.size == targets.size and every first: Block {
    every second: Block {
      if may_trade_in(tags, selection, first, second) {
        (targets[second.entry] < targets[first.entry])
          == before(items[second.entry], items[first.entry])
      }
    }
  }
}

// Whether no two neighboring siblings are out of order.
pub spec fn is_in_order<T>(
  items: [T],
  tags: [Tag],
  selection: Selection,
  before: fn(T, T) -> Bool,
) -> Bool {
  every first: Block {
    every second: Block {
      not is_misordered(items, tags, selection, before, first, second)
    }
  }
}

pub spec fn is_misordered<T>(
  items: [T],
  tags: [Tag],
  selection: Selection,
  before: fn(T, T) -> Bool,
  first: Block,
  second: Block,
) -> Bool {
  items.size == tags.size
    and are_neighbors_in(tags, selection, first, second)
    and before(items[second.entry], items[first.entry])
}

// Whether a comparison is a strict weak order on the entries, as `<` is on their keys.
pub spec fn is_order<T>(items: [T], tags: [Tag], before: fn(T, T) -> Bool) -> Bool {
  every a in 0..items.size {
    every b in 0..items.size {
      every c in 0..items.size {
        if is_entry(tags, a) and is_entry(tags, b) and is_entry(tags, c) {
          is_consistent(before, items[a], items[b], items[c])
        }
      }
    }
  }
}

// If `a` comes before `c`, then `c` doesn't come before `a`, and `b` can't tie with both.
pub spec fn is_consistent<T>(before: fn(T, T) -> Bool, a: T, b: T, c: T) -> Bool {
  if before(a, c) { not before(c, a) and (before(a, b) or before(b, c)) }
}

// The order of keys. One that isn't equal to itself has a NaN, and goes last.
pub spec fn is_lower<K: Ordered>(left: K, right: K) -> Bool {
  if left != left { false } else if right != right { true } else { left < right }
}

pub spec fn by_key<T, K: Ordered>(key: fn(T) -> K, a: T, b: T) -> Bool { is_lower(key(a), key(b)) }

// The rules about links.

// The names that count, which are those of entries and continuations.
pub spec fn names_in<T>(items: [T], classify: fn(T) -> Tag, names: fn(T) -> Names) -> [Names] {
  items.map(item => if classify(item).kind is :entry | :continuation {
    names(item)
  } else {
    Names {}
  })
}

// Whether `output` is `items`, moved in a way that keeps the rules for any comparison, and the
// links.
pub spec fn is_moved_with_links<T>(
  items: [T],
  classify: fn(T) -> Tag,
  selection: Selection,
  names: fn(T) -> Names,
  output: [T],
) -> Bool {
  (tags, named) = (items.map(classify), names_in(items, classify, names))
  any targets: List<Int> {
    is_placed(items, targets, output)
      and does_no_harm(tags, selection, targets)
      and keeps_links(named, targets)
      and keeps_meaning(named, targets)
  }
}

// The same, and the siblings take their turns if the comparison is an order.
pub spec fn is_sorted_with_links<T>(
  items: [T],
  tags: [Tag],
  selection: Selection,
  names: [Names],
  before: fn(T, T) -> Bool,
  output: [T],
) -> Bool {
  any targets: List<Int> {
    is_placed(items, targets, output)
      and does_no_harm(tags, selection, targets)
      and keeps_links(names, targets)
      and if is_order(items, tags, before) {
        gives_turns(items, tags, selection, names, before, targets)
      }
  }
}

// Whether `output` is in order when it's read afresh, and is `items` if those were in order too.
pub spec fn is_settled_with_links<T>(
  items: [T],
  classify: fn(T) -> Tag,
  selection: Selection,
  names: fn(T) -> Names,
  before: fn(T, T) -> Bool,
  output: [T],
) -> Bool {
  if is_order(items, items.map(classify), before) {
    is_order(output, output.map(classify), before)
      and is_in_linked_order(
        output,
        output.map(classify),
        selection,
        names_in(output, classify, names),
        before,
      )
      and if is_in_linked_order(
        items,
        items.map(classify),
        selection,
        names_in(items, classify, names),
        before,
      ) {
        identical(output, items)
      }
  }
}

pub spec fn keeps_links(names: [Names], targets: [Int]) -> Bool {
  names.size == targets.size and every b in 0..names.size {
    every a in 0..b {
      if are_linked(names, a, b) { targets[a] < targets[b] }
    }
  }
}

// Each mention of a name has the same settings of it above it as it had.
pub spec fn keeps_meaning(names: [Names], targets: [Int]) -> Bool {
  every name: Text {
    every setter, setter_to in targets {
      every at, to in targets {
        if sets(names, setter, name) and mentions(names, at, name) {
          (setter_to < to) == (setter < at)
        }
      }
    }
  }
}

// Whether a block has to wait for an earlier sibling, since they're linked or they tie.
pub spec fn holds_back<T>(
  items: [T],
  tags: [Tag],
  selection: Selection,
  names: [Names],
  before: fn(T, T) -> Bool,
  first: Block,
  second: Block,
) -> Bool {
  items.size == tags.size
    and may_trade_in(tags, selection, first, second)
    and (are_linked_blocks(names, first, second)
      or not (before(items[first.entry], items[second.entry])
        or before(items[second.entry], items[first.entry])))
}

// Each block is ready when it's placed, and no ready sibling sorts before it.
pub spec fn gives_turns<T>(
  items: [T],
  tags: [Tag],
  selection: Selection,
  names: [Names],
  before: fn(T, T) -> Bool,
  targets: [Int],
) -> Bool {
  items.size == tags.size == targets.size and every block: Block {
    every other: Block {
      (if holds_back(items, tags, selection, names, before, other, block) {
        targets[other.entry] < targets[block.entry]
      })
        and if (may_trade_in(tags, selection, block, other)
              or may_trade_in(tags, selection, other, block))
            and targets[block.entry] < targets[other.entry]
            and before(items[other.entry], items[block.entry]) {
              is_waiting(
                items,
                tags,
                selection,
                names,
                before,
                targets,
                other,
                targets[block.entry],
              )
            }
    }
  }
}

// Whether a block is held back by one that isn't placed before position `to`.
pub spec fn is_waiting<T>(
  items: [T],
  tags: [Tag],
  selection: Selection,
  names: [Names],
  before: fn(T, T) -> Bool,
  targets: [Int],
  block: Block,
  to: Int,
) -> Bool {
  tags.size == targets.size and any awaited: Block {
    holds_back(items, tags, selection, names, before, awaited, block)
      and to <= targets[awaited.entry]
  }
}

// Whether `second` sorts before `first`, and could move above it.
pub spec fn could_rise<T>(
  items: [T],
  tags: [Tag],
  selection: Selection,
  names: [Names],
  before: fn(T, T) -> Bool,
  first: Block,
  second: Block,
) -> Bool {
  items.size == tags.size
    and may_trade_in(tags, selection, first, second)
    and before(items[second.entry], items[first.entry])
    and not are_linked_blocks(names, first, second)
    and every between: Block {
      if may_trade_in(tags, selection, first, between) {
        not holds_back(items, tags, selection, names, before, between, second)
      }
    }
}

pub spec fn is_in_linked_order<T>(
  items: [T],
  tags: [Tag],
  selection: Selection,
  names: [Names],
  before: fn(T, T) -> Bool,
) -> Bool {
  every first: Block {
    every second: Block {
      not could_rise(items, tags, selection, names, before, first, second)
    }
  }
}

// Whether `found` is exactly the first such pair in each section that has one. That's the pair
// whose second block comes earliest, with the nearest first block.
pub spec fn is_linked_report<T>(
  items: [T],
  tags: [Tag],
  selection: Selection,
  names: [Names],
  before: fn(T, T) -> Bool,
  found: [Misorder],
) -> Bool {
  (every pair in found {
    could_rise(items, tags, selection, names, before, pair.first, pair.second)
      and pair.section == section_at(tags, pair.first.start)
      and every nearer: Block {
        if could_rise(items, tags, selection, names, before, nearer, pair.second) {
          nearer.start <= pair.first.start
        }
      }
  })
    and (every j in 0..found.size {
      every i in 0..j { found[i].section < found[j].section }
    })
    and every first: Block {
      every second: Block {
        if could_rise(items, tags, selection, names, before, first, second) {
          any pair in found {
            pair.section == section_at(tags, first.start) and pair.second.start <= second.start
          }
        }
      }
    }
}
