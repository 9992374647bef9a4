// Shows that the rules say the same of the keys as of the items that they were made from.

part of keys

// Whether the entries in the selection compare as their keys do.
spec fn agree_in<K, T>(
  keys: [K],
  key_before: fn(K, K) -> Bool,
  items: [T],
  before: fn(T, T) -> Bool,
  tags: [Tag],
  selection: Selection,
) -> Bool {
  keys.size == items.size == tags.size and every a in selection.start..selection.end {
    every b in selection.start..selection.end {
      if is_entry(tags, a) and is_entry(tags, b) {
        key_before(keys[a], keys[b]) == before(items[a], items[b])
      }
    }
  }
}

proof fn same_order_gives_same_turns<K, T>(
  keys: [K],
  key_before: fn(K, K) -> Bool,
  items: [T],
  before: fn(T, T) -> Bool,
  tags: [Tag],
  selection: Selection,
  names: [Names],
  targets: [Int],
) {
  require agree_in(keys, key_before, items, before, tags, selection)
  claim if gives_turns(keys, tags, selection, names, key_before, targets) {
    gives_turns(items, tags, selection, names, before, targets)
  }

  claim if is_in_linked_order(items, tags, selection, names, before) {
    is_in_linked_order(keys, tags, selection, names, key_before)
  }
}

proof fn same_order_gives_same_report<K, T>(
  keys: [K],
  key_before: fn(K, K) -> Bool,
  items: [T],
  before: fn(T, T) -> Bool,
  tags: [Tag],
  selection: Selection,
  names: [Names],
  found: [Misorder],
) {
  require agree_in(keys, key_before, items, before, tags, selection)
  claim if is_linked_report(keys, tags, selection, names, key_before, found) {
    is_linked_report(items, tags, selection, names, before, found)
  }
}

pub proof fn keys_give_sort<T, K: Ordered>(
  items: [T],
  classify: fn(T) -> Tag,
  selection: Selection,
  key: fn(T) -> K,
  keys: [K?],
  targets: [Int],
  output: [T],
) {
  tags = items.map(classify)

  require agree_in(keys, key_is_before, items, (a, b) => by_key(key, a, b), tags, selection)
  require items.size <= Size.max_items(), is_placed(items, targets, output)
  require does_no_harm(tags, selection, targets)
  require orders_siblings(keys, tags, selection, key_is_before, targets)
  require if is_in_order(keys, tags, selection, key_is_before) {
    every at, to in targets { to == at }
  }

  claim is_sort(items, classify, selection, (a, b) => by_key(key, a, b), output)

  prove orders_siblings(items, tags, selection, (a, b) => by_key(key, a, b), targets)
  targets_give_sort(items, classify, selection, (a, b) => by_key(key, a, b), targets, output)
}

pub proof fn keys_give_linked_sort<T, K: Ordered>(
  items: [T],
  classify: fn(T) -> Tag,
  selection: Selection,
  names: fn(T) -> Names,
  named: [Names],
  key: fn(T) -> K,
  keys: [K?],
  targets: [Int],
  output: [T],
) {
  tags = items.map(classify)

  require named == names_in(items, classify, names)
  require agree_in(keys, key_is_before, items, (a, b) => by_key(key, a, b), tags, selection)
  require items.size <= Size.max_items(), is_placed(items, targets, output)
  require does_no_harm(tags, selection, targets), keeps_links(named, targets)
  require gives_turns(keys, tags, selection, named, key_is_before, targets)
  require if is_in_linked_order(keys, tags, selection, named, key_is_before) {
    every at, to in targets { to == at }
  }

  claim is_linked_sort(items, classify, selection, names, (a, b) => by_key(key, a, b), output)

  same_order_gives_same_turns(
    keys,
    key_is_before,
    items,
    (a, b) => by_key(key, a, b),
    tags,
    selection,
    named,
    targets,
  )
  targets_give_linked_sort(
    items,
    classify,
    selection,
    names,
    named,
    (a, b) => by_key(key, a, b),
    targets,
    output,
  )
}

pub proof fn keys_give_linked_check<T, K: Ordered>(
  items: [T],
  classify: fn(T) -> Tag,
  selection: Selection,
  names: fn(T) -> Names,
  named: [Names],
  key: fn(T) -> K,
  keys: [K?],
  found: [Misorder],
) {
  tags = items.map(classify)

  require named == names_in(items, classify, names)
  require agree_in(keys, key_is_before, items, (a, b) => by_key(key, a, b), tags, selection)
  require is_linked_report(keys, tags, selection, named, key_is_before, found)

  claim is_linked_check(items, classify, selection, names, (a, b) => by_key(key, a, b), found)

  same_order_gives_same_report(
    keys,
    key_is_before,
    items,
    (a, b) => by_key(key, a, b),
    tags,
    selection,
    named,
    found,
  )
}
