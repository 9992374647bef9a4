import blocksort { Selection }
import ./lists { as_entry, positions }
import ./notation { names_of, tag_of }

test "a key may borrow from its item" {
  words: List<Text> = ["a=2", "b=1"]
  expect blocksort.sort(words, tag_of, word => word[2..]) == ["b=1", "a=2"]
  expect blocksort.check(words, tag_of, word => word[2..]).size == 1
}

test "keys with a NaN go last, in their own order" {
  nan = 0.0 / 0.0
  keys: List<(Int, F64)> = [(1, 3.0), (1, nan), (1, 1.0), (0, nan), (1, 2.0)]
  output = blocksort.sort([0, 1, 2, 3, 4], as_entry, at => keys[at])
  expect output == [2, 4, 0, 1, 3]
  expect blocksort.check(output, as_entry, at => keys[at]) == []
}

test "the two zeros tie, and a NaN goes after infinity" {
  keys = [F64.nan(), 0.0, F64.infinity(), -0.0, -F64.infinity(), F64.nan()]
  expect blocksort.sort([0, 1, 2, 3, 4, 5], as_entry, at => keys[at]) == [4, 1, 3, 2, 0, 5]
}

test "checking reports a key with a NaN that isn't last" {
  nan = 0.0 / 0.0
  keys: List<List<F64>> = [[1.0], [0.0, nan], [nan], [F64.infinity()]]
  found = blocksort.check(keys, as_entry, key => key)
  expect found.map(pair => (pair.first.entry, pair.second.entry)) == [(2, 3)]
}

test "selected keys with a NaN go last too" {
  nan = 0.0 / 0.0
  keys: List<(Int, F64)> = [(1, 3.0), (1, nan), (1, 1.0), (0, nan), (1, 2.0)]
  selection = Selection { start: 1, end: 5 }
  expect blocksort.sort([0, 1, 2, 3, 4], as_entry, at => keys[at], selection) == [0, 2, 4, 1, 3]
}

type Pick = Int where 0 <= it < 8
type Position = Int where -1 <= it <= 12

data Reading { level: F64 }

Reading is Ordered

const shapes: List<Text> = ["a", "a", "a=X", "a$X", "a@1", "#", "+", "|"]
const numbers: List<F64> = [-1.0, -0.0, 0.0, 1.0, 2.0, F64.infinity(), 0.0 / 0.0, 0.0 / 0.0]

test "a NaN puts its key last wherever it's held, in each call and with any selection" (
  drawn: List<(Pick, Pick, Pick)>,
  start: Position,
  end: Position,
) {
  words = drawn.map(picks => shapes[picks.0])
  pairs: List<List<F64>> = drawn.map(picks => [numbers[picks.1], numbers[picks.2]])
  for selection in [Selection { start, end }, blocksort.whole_list] {
    expect_order_of(words, pairs, selection, at => pairs[at])
    expect_order_of(words, pairs, selection, at => pairs[at][..])
    expect_order_of(words, pairs, selection, at => ("same", F32(pairs[at][0]), [pairs[at][1]]))
    expect_order_of(words, pairs, selection, at => pairs[at].map(level => Reading { level }))
    expect_order_of(words, pairs, selection, at => Box.of(pairs[at]))
    expect_order_of(words, pairs, selection, at => Frozen.of(pairs[at]))
  }
}

// Expects the calls by key to give the same answers as comparing the pairs that the keys hold.
fn expect_order_of<K: Ordered>(
  words: [Text],
  pairs: [List<F64>],
  selection: Selection,
  key: fn(Int) -> K,
) {
  items = positions(words.size)
  (tags, names) = (words.map(tag_of), words.map(names_of))
  expect blocksort.sort(items, at => tags[at], key, selection) == blocksort.sort_with(
    items,
    at => tags[at],
    (a, b) => is_before(pairs[a], pairs[b]),
    selection,
  )
  expect blocksort.check(items, at => tags[at], key, selection) == blocksort.check_with(
    items,
    at => tags[at],
    (a, b) => is_before(pairs[a], pairs[b]),
    selection,
  )
  expect blocksort.sort_linked(items, at => tags[at], at => names[at], key, selection)
    == blocksort.sort_linked_with(
      items,
      at => tags[at],
      at => names[at],
      (a, b) => is_before(pairs[a], pairs[b]),
      selection,
    )
  expect blocksort.check_linked(items, at => tags[at], at => names[at], key, selection)
    == blocksort.check_linked_with(
      items,
      at => tags[at],
      at => names[at],
      (a, b) => is_before(pairs[a], pairs[b]),
      selection,
    )
}

fn is_before(a: [F64], b: [F64]) -> Bool {
  not a.any(number => number.is_nan()) and (b.any(number => number.is_nan()) or a < b)
}
