// Comparing two entries has to cost no more than reading their keys as far as they differ. A call
// that reads further runs out of time on these tests.

import blocksort { Block, Misorder, Names, Selection, Tag }
import random
import ./lists { as_entry, no_names, positions }

const count = 50_000
const long = 1_000_000

// One long key among short ones, which a sort may compare with every other.

test "one long key doesn't slow the comparing of all the others" {
  var paths = List.filled_by(100_000, at => "app.module{at.zero_pad(6)}")
  paths.insert(0, "zone" + ".part".repeat(300_000))
  output = blocksort.sort(paths, as_entry, path => path.split('.').list())
  expect output == paths[1..] + paths[..1]
}

type Arrangement = first_belongs_last | middle_belongs_last | halves_swapped | shuffled

data Name { rank: Int, parts: List<Text> }

Name is Ordered

test "the entry that's compared most may be large, whatever the order and the type of key" {
  ranks = ranks_for(each(Arrangement.all))
  busiest = most_compared(ranks)
  names = List.filled_by(count, at => Name {
    rank: ranks[at],
    parts: List.filled(if at == busiest { long } else { 1 }, "part"),
  })

  expected = names.sorted_by(name => name.rank)
  expect_sorted_by(names, expected, name => name.rank.zero_pad(6) + name.parts.join("."))
  expect_sorted_by(names, expected, name => [name.rank.zero_pad(6)] + name.parts)
  expect_sorted_by(names, expected, name => [F64(name.rank)] + name.parts.map(_ => 0.5))
  expect_sorted_by(names, expected, name => (name.rank, name.parts[..]))
  expect_sorted_by(names, expected, name => name)
  expect blocksort.sort_with(names, as_entry, (a, b) => a < b) == expected
}

fn expect_sorted_by<K: Ordered>(names: [Name], expected: [Name], key: fn(Name) -> K) {
  expect blocksort.sort(names, as_entry, key) == expected
  expect blocksort.check(expected, as_entry, key) == []
}

// Returns each entry's position in the output.
fn ranks_for(arrangement: Arrangement) -> List<Int> {
  var ranks = positions(count)
  match arrangement {
    :first_belongs_last => ranks.insert(0, ranks.remove(count - 1))
    :middle_belongs_last => ranks.insert(count / 2, ranks.remove(count - 1))
    :halves_swapped => ranks = ranks[count / 2..] + ranks[..count / 2]
    :shuffled => {
      var rng = random.new(1)
      rng.shuffle(edit ranks)
    }
  }

  ranks
}

fn most_compared(ranks: [Int]) -> Int {
  var comparisons = List.filled(ranks.size, 0)
  _ = blocksort.sort_with(positions(ranks.size), as_entry, (a, b) => {
    comparisons[a] += 1
    comparisons[b] += 1
    ranks[a] < ranks[b]
  })

  comparisons.find_max_by(times => times) else panic("there are entries")
}

// Keys that share their parts, so all of them can be long, and still be cheap to make.

data Rest { rank: Int, words: [Text] }

Rest is Ordered

test "every key may be long, whatever its type, if that holds no float" {
  words = List<Text>.filled(long, "word")
  ranked = List.filled_by(count, at => (count - at).zero_pad(6)) + words
  all = Selection { start: 0, end: count }
  match each(0..6) {
    0 => expect_reversed(all, at => ranked[at..])
    1 => expect_reversed(all, at => (-at, words[..]))
    2 => expect_reversed(all, at => Rest { rank: -at, words })
    3 => expect_reversed(all, at => [ranked[at..], words[..]])
    4 => {
      rows = words.map(word => (word.size, [word]))
      expect_reversed(all, at => (-at, rows[..]))
    }
    else => {
      shared = Frozen.of(words)
      expect_reversed(all, at => (-at, shared))
    }
  }
}

test "the keys outside a selection may be long, even if they hold floats" {
  numbers = List.filled_by(long, at => F64(-at))
  words = List<Text>.filled(long, "word")
  selection = each(
    Selection { start: 0, end: 12 },
    Selection { start: count / 2, end: count / 2 + 12 },
    Selection { start: count - 12, end: count },
  )
  expect_reversed(selection, at => numbers[at..])
  expect_reversed(selection, at => (numbers[at], words[..]))
}

// Makes each of the calls that take a key, on entries whose keys fall.
fn expect_reversed<K: Ordered>(selection: Selection, key: fn(Int) -> K) {
  Selection { start, end } = selection
  items = positions(count)
  expected = items[..start] + items[start..end].reversed() + items[end..]
  expect blocksort.sort(items, as_entry, key, selection) == expected
  expect blocksort.sort_linked(items, as_entry, no_names, key, selection) == expected

  found = blocksort.check(items, as_entry, key, selection)
  expect found.map(pair => (pair.first.entry, pair.second.entry)) == [(start, start + 1)]
  expect blocksort.check_linked(items, as_entry, no_names, key, selection) == found
}

// A lock file of a million lines, whose tables all begin with the same line. So the items are line
// numbers, and an entry's key is the lines from there to the end.

const tables = 250_000

const first_pair = Misorder {
  section: 0,
  first: Block { start: 124, entry: 124, end: 127 },
  second: Block { start: 128, entry: 128, end: 131 },
}

// Multiplying by a prime shuffles the tables, and by 1 leaves them in order.
fn lock_file(stride: Int) -> List<Text> {
  var lines = List<Text>()
  for n in 0..tables {
    lines.append(["[[package]]", name_line(n * stride % tables), `version = "1.0"`, ""])
  }

  lines
}

fn name_line(number: Int) -> Text { "name = \"p{number.zero_pad(6)}\"" }

fn classify(line: Str) -> Tag {
  if line.is_blank() { return Tag { kind: :spacer } }
  Tag { kind: if line.starts_with("[[") { :entry } else { :continuation } }
}

// Each table sets its own name, so none holds another back.
fn names(line: Str) -> Names {
  if line.starts_with("name") { Names { sets: [line] } } else { Names {} }
}

fn sorted_lines(lines: [Text], has_links: Bool, selection: Selection) -> List<Text> {
  numbers = positions(lines.size)
  output = if has_links {
    blocksort.sort_linked(
      numbers,
      at => classify(lines[at]),
      at => names(lines[at]),
      at => lines[at..],
      selection,
    )
  } else {
    blocksort.sort(numbers, at => classify(lines[at]), at => lines[at..], selection)
  }

  output.map(at => lines[at])
}

fn checked_lines(lines: [Text], has_links: Bool, selection: Selection) -> List<Misorder> {
  numbers = positions(lines.size)
  if has_links {
    blocksort.check_linked(
      numbers,
      at => classify(lines[at]),
      at => names(lines[at]),
      at => lines[at..],
      selection,
    )
  } else {
    blocksort.check(numbers, at => classify(lines[at]), at => lines[at..], selection)
  }
}

test "the whole lock file is sorted and checked" {
  (lines, has_links) = (lock_file(7_919), each(false, true))
  output = sorted_lines(lines, has_links, blocksort.whole_list)
  expect output[5] == `name = "p000001"` and output == lock_file(1)
  expect checked_lines(lines, has_links, blocksort.whole_list) == [first_pair]
}

test "twelve lines of the lock file are sorted and checked" {
  (lines, has_links) = (lock_file(7_919), each(false, true))
  selection = Selection { start: 120, end: 132 }
  output = sorted_lines(lines, has_links, selection)
  expect [output[121], output[125], output[129]] == [3_408, 237_570, 245_489].map(name_line)
  expect output[..120] == lines[..120] and output[132..] == lines[132..]
  expect checked_lines(lines, has_links, selection) == [first_pair]
}
