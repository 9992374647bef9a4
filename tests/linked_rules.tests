// Tries the rules for links on many lists, well formed or not.

import blocksort { Kind, Names, Selection, Tag, whole_list }
import random
import ./linked_model { are_linked, has_names }
import ./lists { Small, digits, random_items, random_names, rankings }
import ./model { Item }
import ./rules { expect_no_harm, expect_same_outside }

type Drawn { kind: Kind, depth: Small?, key: Small, sets: List<Small>, uses: List<Small> }

test "the rules hold for generated lists" (drawn: List<Drawn>) {
  items = List.filled_by(drawn.size, id => Item {
    id,
    tag: Tag { kind: drawn[id].kind, depth: drawn[id].depth.map(n => Int(n)) },
    key: drawn[id].key,
  })

  expect_rules(items, drawn.map(each => Names {
    sets: each.sets.map(n => "{n}"),
    uses: each.uses.map(n => "{n}"),
  }))
}

// Any way to link five items can be had by giving each link a name of its own.
test "the rules hold for five siblings with any links, and with their keys in every order" {
  set_time_limit(120s)
  var pairs = List<(Int, Int)>()
  for b in 0..5 {
    for a in 0..b { pairs.push((a, b)) }
  }

  choices = rankings(5)
  for number in 0..2.pow(pairs.size) {
    var names = List.filled(5, Names {})
    for index, (a, b) in pairs {
      if digits(number, 2, pairs.size)[index] == 1 {
        names[a].sets.push("{index}")
        names[b].uses.push("{index}")
      }
    }

    for keys in choices {
      expect_rules(
        List.filled_by(5, id => Item { id, tag: Tag { kind: :entry }, key: keys[id] }),
        names,
      )
    }
  }
}

const small_tags: List<Tag> = [
  Tag { kind: :entry },
  Tag { kind: :entry, depth: 1 },
  Tag { kind: :entry, depth: 2 },
  Tag { kind: :note, depth: 1 },
  Tag { kind: :continuation, depth: 0 },
  Tag { kind: :barrier, depth: 1 },
]

const small_names: List<Names> = [Names {}, Names { sets: ["X"] }, Names { uses: ["X"] }]

test "the rules hold for every list of up to five items with falling keys, and one name" {
  set_time_limit(120s)
  for size in 0..=5 {
    namings =
      List.filled_by(3.pow(size), number => digits(number, 3, size).map(n => small_names[n]))
    for number in 0..small_tags.size.pow(size) {
      tags = digits(number, small_tags.size, size).map(digit => small_tags[digit])
      items = List.filled_by(size, id => Item { id, tag: tags[id], key: -id })
      for names in namings { expect_rules(items, names) }
    }
  }
}

test "the rules hold for long lists, with few links or many" {
  set_time_limit(120s)
  var rng = random.new(3)
  for _ in 0..3000 {
    items = random_items(edit rng)
    expect_rules(items, random_names(edit rng, items.size))
  }
}

test "a comparison that isn't an order parts nothing, and keeps linked items in order" {
  var rng = random.new(4)
  for _ in 0..1000 {
    items = random_items(edit rng)
    names = random_names(edit rng, items.size)
    output = blocksort.sort_linked_with(
      items,
      item => item.tag,
      item => names[item.id],
      (_, _) => rng.below(2) == 0,
    )
    expect_no_harm(items, output)
    expect_same_meaning(items, names, output)
  }
}

test "if no items are linked, the answers are those of the calls without links" {
  var rng = random.new(5)
  for _ in 0..1000 {
    items = random_items(edit rng)
    expect blocksort.sort_linked(items, item => item.tag, unlinked, item => item.key)
      == blocksort.sort(items, item => item.tag, item => item.key)
    expect blocksort.check_linked(items, item => item.tag, unlinked, item => item.key)
      == blocksort.check(items, item => item.tag, item => item.key)
  }
}

fn unlinked(item: Item) -> Names { Names { sets: ["{item.id}"], uses: ["{item.id}", "unset"] } }

fn sorted(items: [Item], names: [Names], selection: Selection) -> List<Item> {
  blocksort.sort_linked_with(
    items,
    item => item.tag,
    item => names[item.id],
    (a, b) => a.key < b.key,
    selection,
  )
}

pub fn expect_rules(items: [Item], names: [Names], selection: Selection = whole_list) {
  output = sorted(items, names, selection)
  found = blocksort.check_linked_with(
    items,
    item => item.tag,
    item => names[item.id],
    (a, b) => a.key < b.key,
    selection,
  )
  expect output == linked_model.sorted(items, names, selection)
  expect found == linked_model.misorders(items, names, selection)
  expect sorted(output, names, selection) == output
  expect found.is_empty() == (output == items)
  expect blocksort.sort_linked(
    items,
    item => item.tag,
    item => names[item.id],
    item => item.key,
    selection,
  ) == output
  expect blocksort.check_linked(
    items,
    item => item.tag,
    item => names[item.id],
    item => item.key,
    selection,
  ) == found
  expect_no_harm(items, output)
  expect_same_outside(items, selection, output)
  expect_same_meaning(items, names, output)
}

fn expect_same_meaning(items: [Item], names: [Names], output: [Item]) {
  for at, item in output {
    expect output[..at].all(other => other.id < item.id or not are_linked(names, other, item))

    // This doesn't use the model's links, so it would notice if both had the wrong idea of one.
    if has_names(item) {
      for name in names[item.id].uses {
        expect settings_of(name, output[..at], names) == settings_of(name, items[..item.id], names)
      }
    }
  }
}

fn settings_of(name: Text, items: [Item], names: [Names]) -> List<Item> {
  items.filter(item => has_names(item) and names[item.id].sets.has(name))
}
