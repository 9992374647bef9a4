// Sorts the entries in a flat list while carrying their leading notes and trailing continuations
// along, leaving section barriers and spacing where they were.

pub module

import ./checking { find_linked_misorders, find_misorders }
import ./keys {
  key_is_before, keys_give_linked_check, keys_give_linked_sort, keys_give_sort, keys_of,
}
import ./placement { find_linked_targets, find_targets, rearranged }
import ./proofs/rereading { targets_give_sort, targets_give_linked_sort }
import ./reading { are_named }
import ./rules {
  by_key, is_check, is_linked_check, is_linked_sort, is_moved_with_links, is_safely_moved,
  is_same_outside, is_sort,
}

pub type Kind =
  | entry         // What is sorted, such as a setting or an import.
  | note          // Belongs to the entry that follows it, as a comment does, unless it's deeper.
  | continuation  // Belongs to an entry before it, as a wrapped line does.
  | spacer        // Keeps its place between blocks, as a blank line does.
  | barrier       // Ends a section, as a heading does. Nothing crosses it.

// What the caller says about one item. Depths are only compared, so they may be levels or columns.
// - An entry is a child of the nearest shallower entry above it. With no depth, it's at depth 0.
// - A continuation belongs to the nearest entry above it that isn't deeper, so a closing bracket
//   can follow that entry's children. With no depth, it extends the innermost open block.
// - A barrier ends the blocks at its depth or deeper. With no depth, it ends none by itself.
// - A block keeps the notes that follow it, for as long as each is deeper than its entry. The next
//   entry's notes begin at the first one that has no depth, or is no deeper than that entry.
// - A spacer's depth is ignored.
pub data Tag { kind: Kind, depth: Int? = none }

// The names that an entry or a continuation sets and uses, which are compared exactly. Two items
// are linked if one sets a name that the other sets or uses.
pub data Names { sets: List<Text> = [], uses: List<Text> = [] }

// The positions `start..end` of the input, which count from 0. They may lie beyond the list, and if
// `start` isn't below `end`, there are none. A block is selected if all of its items are.
pub data Selection { start: Int, end: Int }

// Selects all of any list.
pub const whole_list: Selection = Selection { start: 0, end: Int.max_value() }

// An entry with its notes, continuations and children, as positions in the input. It covers
// `start..end`.
pub data Block { start: Size, entry: Size, end: Size } where start <= entry < end

// Two siblings, of which `second` should come before `first`. Without links, they're neighbors.
// `section` is the number of barriers above them.
pub data Misorder { section: Size, first: Block, second: Block }

// The claims below are defined in rules.stet. A sort's last claim covers most of the others, but it
// calls the comparison, so it says nothing of one that keeps state. That's why `is_safely_moved` or
// `is_moved_with_links` is claimed beside it: those hold for any comparison.

// Returns the items with the sibling blocks of each section in ascending order of their entries'
// keys. Blocks that tie keep their order, and a key that is or holds a NaN goes last.
// `classify` is called once for each item, and then `key` once for each entry, from first to last.
// If the keys' type holds a float, each is read to its end, so `sort_with` is faster for long ones.
// With a `selection`, only the selected blocks are sorted, and nothing outside it moves.
pub fn sort<T: Copy, K: Ordered>(
  items: [T],
  classify: fn(T) -> Tag,
  key: fn(T) -> K,
  selection: Selection = whole_list,
) -> List<T> {
  claim is_permutation(result, items)
  claim is_same_outside(items, selection, result)
  claim is_safely_moved(items, classify, selection, result)
  claim is_sort(items, classify, selection, (a, b) => by_key(key, a, b), result)

  tags = items.map(classify)
  keys = keys_of(items, tags, selection, key)
  targets = find_targets(keys, tags, selection, key_is_before)
  output = rearranged(items, targets)
  proof keys_give_sort(items, classify, selection, key, keys, targets, output)
  output
}

// Like `sort`, but `before(a, b)` is given two entries, and says whether `a` has to come before
// `b`. Compare with `<` or `>`, since `<=` would reorder ties on every call.
pub fn sort_with<T: Copy>(
  items: [T],
  classify: fn(T) -> Tag,
  before: fn(T, T) -> Bool,
  selection: Selection = whole_list,
) -> List<T> {
  claim is_permutation(result, items)
  claim is_same_outside(items, selection, result)
  claim is_safely_moved(items, classify, selection, result)
  claim is_sort(items, classify, selection, before, result)

  targets = find_targets(items, items.map(classify), selection, before)
  output = rearranged(items, targets)
  proof targets_give_sort(items, classify, selection, before, targets, output)
  output
}

// Returns the first pair of blocks out of order in each section, and so nothing if `sort` would
// leave the items as they are. With a `selection`, only the selected blocks are checked, but
// positions and sections still count from the top of the list.
pub fn check<T, K: Ordered>(
  items: [T],
  classify: fn(T) -> Tag,
  key: fn(T) -> K,
  selection: Selection = whole_list,
) -> List<Misorder> {
  claim is_check(items, classify, selection, (a, b) => by_key(key, a, b), result)

  tags = items.map(classify)
  keys = keys_of(items, tags, selection, key)
  find_misorders(keys, tags, selection, key_is_before)
}

// Like `check`, but for the order of `sort_with`.
pub fn check_with<T>(
  items: [T],
  classify: fn(T) -> Tag,
  before: fn(T, T) -> Bool,
  selection: Selection = whole_list,
) -> List<Misorder> {
  claim is_check(items, classify, selection, before, result)

  find_misorders(items, items.map(classify), selection, before)
}

// Like `sort`, but linked items keep their order, so each use of a name has the same settings of it
// above it as before. A block waits for the earlier siblings that it's linked to or ties with, and
// the next one placed is the first by key of those that aren't waiting.
// `names` is called once for each entry and continuation, from first to last.
pub fn sort_linked<T: Copy, K: Ordered>(
  items: [T],
  classify: fn(T) -> Tag,
  names: fn(T) -> Names,
  key: fn(T) -> K,
  selection: Selection = whole_list,
) -> List<T> {
  claim is_permutation(result, items)
  claim is_same_outside(items, selection, result)
  claim is_moved_with_links(items, classify, selection, names, result)
  claim is_linked_sort(items, classify, selection, names, (a, b) => by_key(key, a, b), result)

  tags = items.map(classify)
  named = names_of(items, tags, names)
  keys = keys_of(items, tags, selection, key)
  targets = find_linked_targets(keys, tags, selection, named, key_is_before)
  output = rearranged(items, targets)
  proof keys_give_linked_sort(items, classify, selection, names, named, key, keys, targets, output)
  output
}

// Like `sort_linked`, but for the order of `sort_with`. Linked items keep their order whatever
// `before` says.
pub fn sort_linked_with<T: Copy>(
  items: [T],
  classify: fn(T) -> Tag,
  names: fn(T) -> Names,
  before: fn(T, T) -> Bool,
  selection: Selection = whole_list,
) -> List<T> {
  claim is_permutation(result, items)
  claim is_same_outside(items, selection, result)
  claim is_moved_with_links(items, classify, selection, names, result)
  claim is_linked_sort(items, classify, selection, names, before, result)

  tags = items.map(classify)
  named = names_of(items, tags, names)
  targets = find_linked_targets(items, tags, selection, named, before)
  output = rearranged(items, targets)
  proof targets_give_linked_sort(items, classify, selection, names, named, before, targets, output)
  output
}

// Like `check`, but for `sort_linked`. Two siblings are out of order if the second sorts before the
// first, isn't linked to it, and is neither linked to nor tied with any sibling between them. If
// several blocks could be a pair's first, it's the nearest.
pub fn check_linked<T, K: Ordered>(
  items: [T],
  classify: fn(T) -> Tag,
  names: fn(T) -> Names,
  key: fn(T) -> K,
  selection: Selection = whole_list,
) -> List<Misorder> {
  claim is_linked_check(items, classify, selection, names, (a, b) => by_key(key, a, b), result)

  tags = items.map(classify)
  named = names_of(items, tags, names)
  keys = keys_of(items, tags, selection, key)
  found = find_linked_misorders(keys, tags, selection, named, key_is_before)
  proof keys_give_linked_check(items, classify, selection, names, named, key, keys, found)
  found
}

// Like `check_linked`, but for the order of `sort_with`.
pub fn check_linked_with<T>(
  items: [T],
  classify: fn(T) -> Tag,
  names: fn(T) -> Names,
  before: fn(T, T) -> Bool,
  selection: Selection = whole_list,
) -> List<Misorder> {
  claim is_linked_check(items, classify, selection, names, before, result)

  tags = items.map(classify)
  named = names_of(items, tags, names)
  find_linked_misorders(items, tags, selection, named, before)
}

// Returns each item's names. Notes, spacers and barriers have none.
fn names_of<T>(items: [T], tags: [Tag], names: fn(T) -> Names) -> List<Names> {
  claim if tags.size == items.size { are_named(tags, result) }

  List.filled_by(items.size, at => if tags[at].kind is :entry | :continuation {
    names(items[at])
  } else {
    Names {}
  })
}
