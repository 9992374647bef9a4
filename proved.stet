// A function that takes closures is only proved for the calls that the package makes. These calls
// stand for any items, any tags and any comparison, even one that isn't an order.

import ./blocksort { Tag }

pub data Item { id: Int, tag: Tag, key: Text }

pub fn sort_by_any_keys(items: [Item]) -> List<Item> {
  blocksort.sort(items, item => item.tag, item => item.key)
}

pub fn sort_by_any_comparison(items: [Item], ordered_ids: Set<(Int, Int)>) -> List<Item> {
  blocksort.sort_with(items, item => item.tag, (a, b) => ordered_ids.has((a.id, b.id)))
}
