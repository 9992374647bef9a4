// Sorts the entries in a flat list while carrying their leading notes and trailing continuations
// along, leaving section barriers and spacing where they were.

pub module

import ./placement { find_targets, rearranged }

pub type Kind =
  | entry         // What is sorted, such as a setting or an import.
  | note          // Belongs to the entry that follows it, as a comment does.
  | continuation  // Belongs to an entry before it, as a wrapped line does.
  | spacer        // Keeps its place between blocks, as a blank line does.
  | barrier       // Ends a section, as a heading does. Nothing crosses it.

// What the caller says about one item. Depths are only compared, so they may be levels or columns.
// - An entry is a child of the nearest shallower entry above it. With no depth, it's at depth 0.
// - A continuation belongs to the nearest entry above it that isn't deeper, so a closing bracket
//   can follow that entry's children. With no depth, it extends the innermost open block.
// - A barrier ends the blocks at its depth or deeper. With no depth, it ends none by itself.
// - A note's or a spacer's depth is ignored.
pub data Tag { kind: Kind, depth: Int? = none }

// An entry with its notes, continuations and children, as positions in the input. It covers
// `start..end`.
pub data Block { start: Size, entry: Size, end: Size } where start <= entry < end

// Returns the items with the sibling blocks of each section in order. `before(a, b)` is given two
// entries, and says whether `a` has to come before `b`. Blocks that tie keep their order.
// `classify` is called once for each item, from first to last.
pub fn sort_with<T: Copy>(items: [T], classify: fn(T) -> Tag, before: fn(T, T) -> Bool) -> List<T> {
  tags = items.map(classify)
  rearranged(items, find_targets(tags, (a, b) => before(items[a], items[b])))
}
