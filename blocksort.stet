// Sorts the entries in a flat list while carrying their leading notes and trailing continuations
// along, leaving section barriers and spacing where they were.

pub module

import ./placement { find_targets, rearranged }

pub type Kind =
  | entry         // What is sorted, such as a setting or an import.
  | note          // Belongs to the entry that follows it, as a comment does.
  | continuation  // Belongs to an entry before it, as a wrapped line does.
  | spacer        // Keeps its place between blocks, as a blank line does.
  | barrier       // Ends a section, as a heading does. Nothing crosses it.

// What the caller says about one item.
pub data Tag { kind: Kind }

// An entry with all that travels with it, as positions in the input. It covers `start..end`.
pub data Block { start: Size, entry: Size, end: Size } where start <= entry < end

// Returns the items with the sibling blocks of each section in order. `before(a, b)` is given two
// entries, and says whether `a` has to come before `b`. Blocks that tie keep their order.
// `classify` is called once for each item, from first to last.
pub fn sort_with<T: Copy>(items: [T], classify: fn(T) -> Tag, before: fn(T, T) -> Bool) -> List<T> {
  tags = items.map(classify)
  rearranged(items, find_targets(tags, (a, b) => before(items[a], items[b])))
}
