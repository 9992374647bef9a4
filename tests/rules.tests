// Tries the rules in NOTES.md on many lists, well formed or not.

import blocksort { Kind, Misorder, Selection, Tag, whole_list }
import random
import ./lists { Odds, Small, digits, random_items_with, rankings }
import ./model { Item, depth_of, is_barrier }

test "the rules hold for generated lists" (drawn: List<(Kind, Small?, Small)>) {
  var items = List<Item>()
  for id, (kind, depth, key) in drawn {
    items.push(Item { id, tag: Tag { kind, depth: depth.map(n => Int(n)) }, key })
  }

  expect_rules(items)
}

const small_tags: List<Tag> = [
  Tag { kind: :entry },
  Tag { kind: :entry, depth: 1 },
  Tag { kind: :entry, depth: 2 },
  Tag { kind: :note },
  Tag { kind: :spacer },
  Tag { kind: :continuation },
  Tag { kind: :continuation, depth: 0 },
  Tag { kind: :barrier },
  Tag { kind: :barrier, depth: 1 },
]

test "the rules hold for every list of up to five items, with its keys in every order" {
  set_time_limit(120s)
  for size in 0..=5 { expect_rules_for_every_list(small_tags, size, rankings) }
}

test "the rules hold for every list of six items whose keys fall" {
  set_time_limit(120s)
  expect_rules_for_every_list(small_tags, 6, falling)
}

test "the rules hold for every list of six items that has two different keys or one" {
  set_time_limit(300s)
  expect_rules_for_every_list(
    small_tags,
    6,
    entries => rankings(entries).filter(keys => not keys.has(2)),
  )
}

pub const tags_with_deep_notes: List<Tag> = small_tags
  + [Tag { kind: :note, depth: 0 }, Tag { kind: :note, depth: 1 }, Tag { kind: :note, depth: 2 }]

test "the rules hold for every list of up to five items whose notes have depths" {
  set_time_limit(120s)
  for size in 0..=5 {
    expect_rules_for_every_list(tags_with_deep_notes, size, rankings)
  }
}

test "the rules hold for every list of six items whose notes have depths, and whose keys fall" {
  set_time_limit(300s)
  expect_rules_for_every_list(tags_with_deep_notes, 6, falling)
}

// `keys_for` returns the lists of keys to try, for that many entries.
fn expect_rules_for_every_list(alphabet: [Tag], size: Size, keys_for: fn(Size) -> List<List<Int>>) {
  choices = List.filled_by(size + 1, keys_for)
  for number in 0..alphabet.size.pow(size) {
    tags = digits(number, alphabet.size, size).map(digit => alphabet[digit])
    for keys in choices[tags.count(is_entry)] {
      expect_rules(List.filled_by(size, id => Item {
        id,
        tag: tags[id],
        key: if is_entry(tags[id]) { keys[tags[..id].count(is_entry)] } else { -id },
      }))
    }
  }
}

fn is_entry(tag: Tag) -> Bool { tag.kind == :entry }

// With these keys, everything that may move does.
fn falling(entries: Size) -> List<List<Int>> { [List.filled_by(entries, at => -at)] }

// Generated lists have so many barriers that their runs are short and shallow.
test "the rules hold for long lists that are mostly entries" {
  set_time_limit(120s)
  var rng = random.new(1)
  odds = Odds { size: 60, items_per_barrier: 30, items_per_depth: 2, keys: 5 }
  for _ in 0..500 { expect_rules(random_items_with(edit rng, odds)) }
}

test "the rules hold for long lists with rows of notes at many depths" {
  set_time_limit(120s)
  var rng = random.new(2)
  for _ in 0..2000 {
    var items = List<Item>()
    for id in 0..30 {
      kind: Kind = match rng.below(40) {
        0 => :barrier
        1..=2 => :continuation
        3..=7 => :spacer
        8..=22 => :note
        else => :entry
      }

      depth: Int? = if rng.below(8) == 0 { none } else { rng.below(5) - 1 }
      items.push(Item { id, tag: Tag { kind, depth }, key: rng.below(5) })
    }

    expect_rules(items)
  }
}

test "a comparison that isn't an order loses nothing and parts nothing" (
  drawn: List<(Tag, u8)>,
  seed: u64,
) {
  var rng = random.new(seed)
  items = List.filled_by(drawn.size, id => Item { id, tag: drawn[id].0, key: drawn[id].1 })
  expect_no_harm(items, blocksort.sort_with(items, item => item.tag, (_, _) => rng.below(2) == 0))
}

fn sorted(items: [Item], selection: Selection) -> List<Item> {
  blocksort.sort_with(items, item => item.tag, (a, b) => a.key < b.key, selection)
}

fn checked(items: [Item], selection: Selection) -> List<Misorder> {
  blocksort.check_with(items, item => item.tag, (a, b) => a.key < b.key, selection)
}

pub fn expect_rules(items: [Item], selection: Selection = whole_list) {
  output = sorted(items, selection)
  expect output == model.sorted(items, selection)
  expect sorted(output, selection) == output
  expect checked(items, selection) == model.misorders(items, selection)
  expect checked(items, selection).is_empty() == (output == items)
  expect blocksort.sort(items, item => item.tag, item => item.key, selection) == output
  expect blocksort.check(items, item => item.tag, item => item.key, selection)
    == checked(items, selection)
  expect_no_harm(items, output)
  expect_same_outside(items, selection, output)
}

pub fn expect_same_outside(items: [Item], selection: Selection, output: [Item]) {
  for at, item in items {
    expect selection.start <= at < selection.end or output[at] == item
  }
}

// This doesn't use the model's blocks, so it would notice if both had the wrong idea of one.
pub fn expect_no_harm(items: [Item], output: [Item]) {
  expect output.sorted_by(item => item.id) == items
  for at, item in output {
    expect owner_id(output, at) == owner_id(items, item.id)
    if is_barrier(item) {
      expect at == item.id and output[..at].all(other => other.id < at)
    }

    if item.tag.kind == :note {
      expect note_owner_id(output, at) == note_owner_id(items, item.id)
      if item.tag.depth is none { expect output.get(at + 1)?.id == items.get(item.id + 1)?.id }
    }

    if item.tag.kind == :continuation {
      expect output[..at].all(
        other => other.id < item.id
          or owner_id(items, other.id) != owner_id(items, item.id)
          or owner_id(items, item.id) is none
      )
    }
  }
}

fn owner_id(items: [Item], at: Int) -> Int? { owner_of(items, at).map(owner => items[owner].id) }

// The entry that a reader would take as an entry's parent, or as the one that a continuation
// extends.
fn owner_of(items: [Item], at: Int) -> Int? {
  var deepest = match items[at].tag.kind {
    :entry => i128(depth_of(items[at])) - 1
    :continuation => i128(items[at].tag.depth else Int.max_value())
    else => return none
  }

  for above, item in reverse items[..at] {
    match (item.tag.kind, item.tag.depth) {
      (:entry, _) if depth_of(item) <= deepest => return above
      (:continuation, some(depth)) => deepest = min(deepest, i128(depth))
      (:barrier, some(depth)) => deepest = min(deepest, i128(depth) - 1)
      else => {}
    }
  }

  none
}

// The entry that a reader would give a note to, going by the items above and below its row.
fn note_owner_id(items: [Item], at: Int) -> Int? {
  above = items[..at].find_last_where(ends_row) else -1
  below = at + (items[at..].find_where(ends_row) else items.size - at)
  notes = items[above + 1..at + 1].filter(item => item.tag.kind == :note)
  if items.get(below) is some(next) and is_entry(next.tag) and not are_under(notes, next) {
    return next.id
  }

  // It's in the innermost block that either goes on below it, or is shallower than its row so far.
  around = if below < items.size { owner_of(items, below) } else { none }
  var owner: Int? = if above < 0 {
    none
  } else if is_entry(items[above].tag) {
    above
  } else {
    owner_of(items, above)
  }

  while owner is some(entry) {
    if owner == around or are_under(notes, items[entry]) { return items[entry].id }
    owner = owner_of(items, entry)
  }

  around.map(entry => items[entry].id)
}

fn ends_row(item: Item) -> Bool { item.tag.kind is not :note | :spacer }

fn are_under(notes: [Item], entry: Item) -> Bool {
  notes.all(note => note.tag.depth is some(depth) and depth > depth_of(entry))
}
