// Makes the lists that the other tests sort, when those are too long or too many to write out.

import blocksort { Kind, Names, Tag }
import random
import ./model { Item }

// These serve as items, so that the closures can work out the rest from an item's position.
pub fn positions(size: Size) -> List<Int> { List.filled_by(size, at => at) }

pub fn as_entry<T>(_item: T) -> Tag { Tag { kind: :entry } }

pub fn no_names<T>(_item: T) -> Names { Names {} }

// With few depths, keys and names, a generated list often has siblings, ties and links.
pub type Small = Int where 0 <= it <= 2

// Every way to rank some entries from 0 up, with or without ties.
pub fn rankings(entries: Size) -> List<List<Int>> {
  List
    .filled_by(entries.pow(entries), number => digits(number, entries, entries))
    .filter(keys => keys.all(key => key == 0 or keys.has(key - 1)))
}

expect rankings(0) == [[]] and rankings(2) == [[0, 0], [1, 0], [0, 1]] and rankings(5).size == 541

pub fn digits(number: Int, base: Int, count: Size) -> List<Int> {
  List.filled_by(count, place => number / base.pow(place) % base)
}

// How long a random list is, how often it has a barrier or draws a new depth, and how many
// different keys it may have.
pub data Odds { size: Size, items_per_barrier: Int, items_per_depth: Int, keys: Int }

// Mostly entries, so that runs are long and deep.
pub fn random_items_with(edit rng: random.Rng, odds: Odds) -> List<Item> {
  var items = List<Item>(), depth = 0
  for id in 0..odds.size {
    kind: Kind = match rng.below(odds.items_per_barrier) {
      0 => :barrier
      1..=3 => :continuation
      4..=6 => :note
      7..=9 => :spacer
      else => :entry
    }

    if rng.below(odds.items_per_depth) == 0 { depth = rng.below(depth + 3) }
    is_given = kind == :entry or rng.below(2) == 0
    items.push(Item {
      id,
      tag: Tag { kind, depth: if is_given { depth } else { none } },
      key: rng.below(odds.keys),
    })
  }

  items
}

// The odds differ from one list to the next.
pub fn random_items(edit rng: random.Rng) -> List<Item> {
  (keys, items_per_depth) = (2 + rng.below(20), 1 + rng.below(6))
  random_items_with(edit rng, Odds { size: 40, items_per_barrier: 40, items_per_depth, keys })
}

pub fn random_names(edit rng: random.Rng, size: Size) -> List<Names> {
  choices = 1 + rng.below(60)
  List.filled_by(size, _ => Names {
    sets: List.filled_by(rng.below(5) / 2, _ => "{rng.below(choices)}"),
    uses: List.filled_by(rng.below(3), _ => "{rng.below(choices)}"),
  })
}
