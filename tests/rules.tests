// Tries the rules in NOTES.md on many lists, well formed or not.

import blocksort { Kind, Misorder, Tag }
import random
import ./model { Item, depth_of, is_barrier }

// With few depths and keys, siblings and ties are common.
type Small = Int where 0 <= it <= 2

test "the rules hold for generated lists" (drawn: List<(Kind, Small?, Small)>) {
  var items = List<Item>()
  for id, (kind, depth, key) in drawn {
    items.push(Item { id, tag: Tag { kind, depth: depth.map(n => Int(n)) }, key })
  }

  expect_rules(items)
}

test "the rules hold for every list of up to six items" {
  set_time_limit(120s)
  tags: List<Tag> = [
    Tag { kind: :entry },
    Tag { kind: :entry, depth: 1 },
    Tag { kind: :entry, depth: 2 },
    Tag { kind: :note },
    Tag { kind: :spacer },
    Tag { kind: :continuation },
    Tag { kind: :continuation, depth: 0 },
    Tag { kind: :barrier },
    Tag { kind: :barrier, depth: 1 },
  ]

  for size in 0..=6 {
    for number in 0..tags.size.pow(size) {
      // The keys fall, so everything that may move does.
      expect_rules(List.filled_by(size, id => Item {
        id,
        tag: tags[number / tags.size.pow(id) % tags.size],
        key: -id,
      }))
    }
  }
}

// Generated lists have so many barriers that their runs are short and shallow.
test "the rules hold for long lists that are mostly entries" {
  set_time_limit(120s)
  var rng = random.new(1)
  for _ in 0..500 {
    var items = List<Item>(), depth = 0
    for id in 0..60 {
      kind: Kind = match rng.below(30) {
        0 => :barrier
        1..=3 => :continuation
        4..=6 => :note
        7..=9 => :spacer
        else => :entry
      }

      if rng.below(2) == 0 { depth = rng.below(depth + 3) }
      is_given = kind == :entry or rng.below(2) == 0
      items.push(Item {
        id,
        tag: Tag { kind, depth: if is_given { depth } else { none } },
        key: rng.below(5),
      })
    }

    expect_rules(items)
  }
}

test "a comparison that isn't an order loses nothing and parts nothing" (
  drawn: List<(Tag, u8)>,
  seed: u64,
) {
  var rng = random.new(seed)
  items = List.filled_by(drawn.size, id => Item { id, tag: drawn[id].0, key: drawn[id].1 })
  expect_no_harm(items, blocksort.sort_with(items, item => item.tag, (_, _) => rng.below(2) == 0))
}

fn sorted(items: [Item]) -> List<Item> {
  blocksort.sort_with(items, item => item.tag, (a, b) => a.key < b.key)
}

fn checked(items: [Item]) -> List<Misorder> {
  blocksort.check_with(items, item => item.tag, (a, b) => a.key < b.key)
}

fn expect_rules(items: [Item]) {
  output = sorted(items)
  expect output == model.sorted(items)
  expect sorted(output) == output
  expect checked(items) == model.misorders(items)
  expect checked(items).is_empty() == (output == items)
  expect blocksort.sort(items, item => item.tag, item => item.key) == output
  expect blocksort.check(items, item => item.tag, item => item.key) == checked(items)
  expect_no_harm(items, output)
}

// This doesn't use the model's blocks, so it would notice if both had the wrong idea of one.
fn expect_no_harm(items: [Item], output: [Item]) {
  expect output.sorted_by(item => item.id) == items
  for at, item in output {
    expect owner_id(output, at) == owner_id(items, item.id)
    if is_barrier(item) {
      expect at == item.id and output[..at].all(other => other.id < at)
    }

    if item.tag.kind == :note { expect output.get(at + 1)?.id == items.get(item.id + 1)?.id }
    if item.tag.kind == :continuation {
      expect output[..at].all(
        other => other.id < item.id
          or owner_id(items, other.id) != owner_id(items, item.id)
          or owner_id(items, item.id) is none
      )
    }
  }
}

// The entry that a reader would take as an entry's parent, or as the one that a continuation
// extends.
fn owner_id(items: [Item], at: Int) -> Int? {
  var deepest = match items[at].tag.kind {
    :entry => i128(depth_of(items[at])) - 1
    :continuation => i128(items[at].tag.depth else Int.max_value())
    else => return none
  }

  for _, item in reverse items[..at] {
    match (item.tag.kind, item.tag.depth) {
      (:entry, _) if depth_of(item) <= deepest => return item.id
      (:continuation, some(depth)) => deepest = min(deepest, i128(depth))
      (:barrier, some(depth)) => deepest = min(deepest, i128(depth) - 1)
      else => {}
    }
  }

  none
}
