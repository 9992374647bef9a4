// Tries the rules on many selections, most of which cut through a block.

import blocksort { Selection, Tag }
import random
import ./linked_rules
import ./lists { digits, random_items, random_names }
import ./model { Item }
import ./rules { expect_no_harm, expect_same_outside, tags_with_deep_notes }

test "the rules hold for every selection of every list of up to five items whose keys fall" {
  set_time_limit(300s)
  alphabet = tags_with_deep_notes
  for size in 1..=5 {
    for number in 0..alphabet.size.pow(size) {
      tags = digits(number, alphabet.size, size).map(digit => alphabet[digit])
      items = List.filled_by(size, id => Item { id, tag: tags[id], key: -id })
      for end in 1..=size {
        for start in 0..end { rules.expect_rules(items, Selection { start, end }) }
      }
    }
  }
}

test "the rules hold for selections of long lists, with links and without" {
  set_time_limit(120s)
  var rng = random.new(6)
  for _ in 0..10_000 {
    items = random_items(edit rng)
    selection = random_selection(edit rng, items.size)
    rules.expect_rules(items, selection)
    linked_rules.expect_rules(items, random_names(edit rng, items.size), selection)
  }
}

test "a comparison that isn't an order parts nothing, and moves nothing outside the selection" {
  var rng = random.new(7)
  for _ in 0..1000 {
    items = random_items(edit rng)
    names = random_names(edit rng, items.size)
    selection = random_selection(edit rng, items.size)
    plain = blocksort.sort_with(items, tag_of, (_, _) => rng.below(2) == 0, selection)
    linked = blocksort.sort_linked_with(
      items,
      tag_of,
      item => names[item.id],
      (_, _) => rng.below(2) == 0,
      selection,
    )
    for output in [plain, linked] {
      expect_no_harm(items, output)
      expect_same_outside(items, selection, output)
    }
  }
}

test "selecting the whole list gives the same answers as giving no selection" {
  var rng = random.new(8)
  for _ in 0..1000 {
    items = random_items(edit rng)
    names = random_names(edit rng, items.size)
    all = Selection { start: 0, end: items.size }
    expect blocksort.sort(items, tag_of, key_of, all) == blocksort.sort(items, tag_of, key_of)
    expect blocksort.check(items, tag_of, key_of, all) == blocksort.check(items, tag_of, key_of)
    expect blocksort.sort_linked(items, tag_of, item => names[item.id], key_of, all)
      == blocksort.sort_linked(items, tag_of, item => names[item.id], key_of)
    expect blocksort.check_linked(items, tag_of, item => names[item.id], key_of, all)
      == blocksort.check_linked(items, tag_of, item => names[item.id], key_of)

    // These compare the calls by comparison with those by key.
    rules.expect_rules(items, all)
    linked_rules.expect_rules(items, names, all)
  }
}

fn tag_of(item: Item) -> Tag { item.tag }

fn key_of(item: Item) -> Int { item.key }

// Some are empty or backwards, and some run past an end of the list.
fn random_selection(edit rng: random.Rng, size: Size) -> Selection {
  start = rng.below(size + 4) - 2
  Selection { start, end: start + rng.below(size + 4) - 2 }
}
