// A slow version of the package, which shares no code with it. It swaps two neighboring siblings
// that are out of order, reads the whole list afresh, and repeats until there are none.

import blocksort { Block, Misorder, Selection, Tag }

// The id is the item's position in the input, which tells ties apart.
pub data Item { id: Int, tag: Tag, key: Int }

pub fn sorted(items: [Item], selection: Selection) -> List<Item> {
  var list = copy items
  while misordered_pairs(list, selection).first() is some((a, b)) {
    list = list[..a.start]
      + list[b.start..b.end]
      + list[a.end..b.start]
      + list[a.start..a.end]
      + list[b.end..]
  }

  list
}

pub fn misorders(items: [Item], selection: Selection) -> List<Misorder> {
  var found = List<Misorder>()
  for (first, second) in misordered_pairs(items, selection) {
    section = items[..first.start].count(is_barrier)
    if not found.any(other => other.section == section) {
      found.push(Misorder { section, first, second })
    }
  }

  found
}

// Returns them in the order of their second blocks.
fn misordered_pairs(items: [Item], selection: Selection) -> List<(Block, Block)> {
  blocks = selected_blocks(items, selection)
  var pairs = List<(Block, Block)>()
  for b in blocks {
    for a in blocks {
      if are_neighbors(items, a, b) and items[a.entry].key > items[b.entry].key {
        pairs.push((a, b))
      }
    }
  }

  pairs
}

pub fn is_barrier(item: Item) -> Bool { item.tag.kind == :barrier }

pub fn depth_of(entry: Item) -> Int { entry.tag.depth else 0 }

pub fn are_neighbors(items: [Item], a: Block, b: Block) -> Bool {
  a.end <= b.start
    and depth_of(items[a.entry]) == depth_of(items[b.entry])
    and items[a.end..b.start].all(item => item.tag.kind == :spacer)
    and not items[a.start..b.end].any(is_barrier)
}

pub fn selected_blocks(items: [Item], selection: Selection) -> List<Block> {
  blocks_of(items)
    .filter(block => [block.start, block.end - 1].all(at => selection.start <= at < selection.end))
}

fn blocks_of(items: [Item]) -> List<Block> {
  var blocks = List<Block>()
  for entry, item in items {
    if item.tag.kind == :entry {
      blocks.push(Block { start: start_of(items, entry), entry, end: end_of(items, entry) })
    }
  }

  blocks
}

fn start_of(items: [Item], entry: Int) -> Int {
  var start = entry
  for at in reverse 0..entry {
    match items[at].tag.kind {
      :note => if not is_deeper(items[at], items[entry]) { start = at }
      :spacer => {}
      else => break
    }
  }

  start
}

fn end_of(items: [Item], entry: Int) -> Int {
  depth = depth_of(items[entry])
  var end = entry + 1
  for at in entry + 1..items.size {
    match (items[at].tag.kind, items[at].tag.depth) {
      (:note | :spacer, _) | (:barrier, none) => continue
      (:entry | :barrier, _) => if depth_of(items[at]) <= depth { break }
      (:continuation, some(own)) => if own < depth { break }
      (:continuation, none) => {}
    }

    end = at + 1
  }

  for at in end..items.size {
    match items[at].tag.kind {
      :note if is_deeper(items[at], items[entry]) => end = at + 1
      :spacer => {}
      else => break
    }
  }

  end
}

fn is_deeper(note: Item, entry: Item) -> Bool {
  note.tag.depth is some(depth) and depth > depth_of(entry)
}
