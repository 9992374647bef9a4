// A function that takes closures is only proved for the calls that the package makes. These calls
// stand for any items, any tags and any comparison, even one that isn't an order.

import ./blocksort { Block, Misorder, Tag }
import ./rules { belongs_to, is_block, leads_to }

pub data Item { id: Int, tag: Tag, key: Text }

pub fn sort_by_any_keys(items: [Item]) -> List<Item> {
  blocksort.sort(items, item => item.tag, item => item.key)
}

pub fn sort_by_any_comparison(items: [Item], ordered_ids: Set<(Int, Int)>) -> List<Item> {
  blocksort.sort_with(items, item => item.tag, (a, b) => ordered_ids.has((a.id, b.id)))
}

pub fn check_by_any_keys(items: [Item]) -> List<Misorder> {
  blocksort.check(items, item => item.tag, item => item.key)
}

pub fn check_by_any_comparison(items: [Item], ordered_ids: Set<(Int, Int)>) -> List<Misorder> {
  blocksort.check_with(items, item => item.tag, (a, b) => ordered_ids.has((a.id, b.id)))
}

// The rule about blocks would say nothing of an entry that had none.
pub proof fn every_entry_has_a_block(tags: [Tag], entry: Size) {
  require entry < tags.size, tags[entry].kind is :entry
  claim any block: Block { block.entry == entry and is_block(tags, block) }

  positions = range_list(0, tags.size)
  start = positions.find_where(at => leads_to(tags, at, entry)) else entry
  last = positions.find_last_where(at => belongs_to(tags, at, entry)) else entry
  prove is_block(tags, Block { start, entry, end: last + 1 })
}
