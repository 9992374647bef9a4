// Makes the entries' keys, and compares them. `<` would tie a NaN with everything, so a key that
// has one becomes none, and goes last. Looking for a NaN may read the whole key, so it's done once,
// and not at each comparison.

part proofs/keys

import ./blocksort { Misorder, Names, Selection, Tag }
import ./proofs/rereading { targets_give_sort, targets_give_linked_sort }
import ./reading { is_entry }
import ./rules {
  by_key, does_no_harm, gives_turns, is_in_linked_order, is_in_order, is_linked_check,
  is_linked_report, is_linked_sort, is_placed, is_sort, keeps_links, names_in, orders_siblings,
}

// Returns a list that has the key of each entry in the selection, at that entry's position.
pub fn keys_of<T, K: Ordered>(
  items: [T],
  tags: [Tag],
  selection: Selection,
  key: fn(T) -> K,
) -> List<K?> {
  List<K?>.filled_by(items.size, at => {
    if tags[at].kind is not :entry { return never_compared() }
    own = key(items[at])
    if selection.start <= at < selection.end { unless_nan(own) } else { never_compared() }
  })
}

// Fills a position that nothing reads, so any value would do. A case of its own would make Str keys
// larger, and slower to sort.
fn never_compared<K: Ordered>() -> K? { none }

fn unless_nan<K: Ordered>(take key: K) -> K? {
  if has_nan(key) { none } else { some(key) }
}

// `key != key` would read all of any key. `min` only looks for a NaN in a type that can hold one.
fn has_nan<K: Ordered>(key: K) -> Bool {
  claim result == (key != key)

  // An empty list is the least, so `min` only returns the other if that holds a NaN.
  just_key: [read K; 1] = [key]
  not min(just_key[..], []).is_empty()
}

pub fn key_is_before<K: Ordered>(a: K?, b: K?) -> Bool {
  match (a, b) {
    (some(left), some(right)) => left < right
    (some(_), none) => true
    (none, _) => false
  }
}
