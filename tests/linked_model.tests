// A slow version of the calls with links, which follows the rules word for word. It tries every
// pair of items for a link, and every sibling for each turn. `names` is looked up by an item's id.

import blocksort { Block, Misorder, Names, Selection }
import ./model { Item, are_neighbors, is_barrier, selected_blocks }

// Sorts one run at a time, and reads the whole list afresh for the next.
pub fn sorted(items: [Item], names: [Names], selection: Selection) -> List<Item> {
  var list = copy items
  for first in runs_of(items, selection).map(run => items[run[0].entry]) {
    run = runs_of(list, selection).first_where(run => list[run[0].entry] == first)
      else panic("a run is lost")
    var next = copy list[..run[0].start]
    for slot, block in placed(list, names, run) {
      next.extend(list[block.start..block.end])
      next.extend(list[run[slot].end..run.get(slot + 1)?.start else list.size])
    }

    list = next
  }

  list
}

fn placed(items: [Item], names: [Names], run: [Block]) -> List<Block> {
  var left = copy run, done = List<Block>()
  while left
        .filter(block => is_ready(items, names, left, block))
        .min_by(block => items[block.entry].key)
      is some(next) {
    done.push(next)
    left.retain(block => block != next)
  }

  done
}

fn is_ready(items: [Item], names: [Names], left: [Block], block: Block) -> Bool {
  not left.any(other => other.entry < block.entry and is_held_by(items, names, block, other))
}

pub fn misorders(items: [Item], names: [Names], selection: Selection) -> List<Misorder> {
  var pairs = List<(Block, Block)>()
  for run in runs_of(items, selection) {
    for j, second in run {
      for i, first in run[..j] {
        if items[second.entry].key < items[first.entry].key
            and not are_linked_blocks(items, names, first, second)
            and not run[i + 1..j].any(between => is_held_by(items, names, second, between)) {
          pairs.push((first, second))
        }
      }
    }
  }

  var found = List<Misorder>()
  for (first, second) in pairs.sorted_by(((first, second)) => (second.start, -first.start)) {
    section = items[..first.start].count(is_barrier)
    if not found.any(other => other.section == section) {
      found.push(Misorder { section, first, second })
    }
  }

  found
}

// Groups the selected blocks that may trade places.
fn runs_of(items: [Item], selection: Selection) -> List<List<Block>> {
  var runs = List<List<Block>>()
  for block in selected_blocks(items, selection) {
    match runs.find_where(run => are_neighbors(items, run[run.size - 1], block)) {
      some(index) => runs[index].push(block)
      none => runs.push([block])
    }
  }

  runs
}

fn is_held_by(items: [Item], names: [Names], block: Block, other: Block) -> Bool {
  items[block.entry].key == items[other.entry].key or are_linked_blocks(items, names, block, other)
}

fn are_linked_blocks(items: [Item], names: [Names], first: Block, second: Block) -> Bool {
  items[first.start..first.end].any(
    a => items[second.start..second.end].any(b => are_linked(names, a, b))
  )
}

pub fn are_linked(names: [Names], a: Item, b: Item) -> Bool {
  a.id != b.id
    and has_names(a)
    and has_names(b)
    and (sets_for(names[a.id], names[b.id]) or sets_for(names[b.id], names[a.id]))
}

pub fn has_names(item: Item) -> Bool { item.tag.kind is :entry | :continuation }

fn sets_for(setter: Names, other: Names) -> Bool {
  setter.sets.any(name => other.sets.has(name) or other.uses.has(name))
}
