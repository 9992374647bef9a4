// Keys may share their parts, so all of them can be long, and still be cheap to make and to
// compare. A call that reads each of those to its end runs out of time here.

import blocksort { Selection }
import ./lists { as_entry, no_names, positions }

const count = 50_000
const long = 1_000_000

data Rest { rank: Int, words: [Text] }

Rest is Ordered

test "every key may be long, whatever its type, if that holds no float" {
  words = List<Text>.filled(long, "word")
  ranked = List.filled_by(count, at => (count - at).zero_pad(6)) + words
  all = Selection { start: 0, end: count }
  match each(0..6) {
    0 => expect_reversed(all, at => ranked[at..])
    1 => expect_reversed(all, at => (-at, words[..]))
    2 => expect_reversed(all, at => Rest { rank: -at, words })
    3 => expect_reversed(all, at => [ranked[at..], words[..]])
    4 => {
      rows = words.map(word => (word.size, [word]))
      expect_reversed(all, at => (-at, rows[..]))
    }
    else => {
      shared = Frozen.of(words)
      expect_reversed(all, at => (-at, shared))
    }
  }
}

test "the keys outside a selection may be long, even if they hold floats" {
  numbers = List.filled_by(long, at => F64(-at))
  words = List<Text>.filled(long, "word")
  selection = each(
    Selection { start: 0, end: 12 },
    Selection { start: count / 2, end: count / 2 + 12 },
    Selection { start: count - 12, end: count },
  )
  expect_reversed(selection, at => numbers[at..])
  expect_reversed(selection, at => (numbers[at], words[..]))
}

// Makes each of the calls that take a key, on entries whose keys fall.
fn expect_reversed<K: Ordered>(selection: Selection, key: fn(Int) -> K) {
  Selection { start, end } = selection
  items = positions(count)
  expected = items[..start] + items[start..end].reversed() + items[end..]
  expect blocksort.sort(items, as_entry, key, selection) == expected
  expect blocksort.sort_linked(items, as_entry, no_names, key, selection) == expected

  found = blocksort.check(items, as_entry, key, selection)
  expect found.map(pair => (pair.first.entry, pair.second.entry)) == [(start, start + 1)]
  expect blocksort.check_linked(items, as_entry, no_names, key, selection) == found
}
