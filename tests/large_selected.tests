// Work for each block that the selection cuts mustn't grow with that block's size.

import blocksort { Names, Selection, Tag }
import ./lists { as_entry, positions }

const size = 1_000_000

// Every item is linked to the first, which is never selected.
fn names(at: Int) -> Names {
  if at == 0 { Names { sets: ["X"] } } else { Names { uses: ["X"] } }
}

// Returns the output for falling keys, once checking and the calls with links have agreed with it.
fn sorted(classify: fn(Int) -> Tag, selection: Selection) -> List<Int> {
  output = blocksort.sort(positions(size), classify, at => -at, selection)
  found = blocksort.check(positions(size), classify, at => -at, selection)
  expect found.size == 1 and blocksort.check(output, classify, at => -at, selection) == []
  expect blocksort.sort_linked(positions(size), classify, names, at => -at, selection) == output
  expect blocksort.check_linked(positions(size), classify, names, at => -at, selection) == found
  output
}

test "all but the first and last of a million siblings" {
  set_time_limit(120s)
  last = size - 1
  expect sorted(as_entry, Selection { start: 1, end: last })
    == [0] + positions(size)[1..last].reversed() + [last]
}

// Each level has three leaves, and then the parent of the next level, whose block is cut.
test "a selection that cuts a quarter of a million blocks, one inside another" {
  set_time_limit(120s)
  output = sorted(at => Tag { kind: :entry, depth: at / 4 }, Selection { start: 4, end: size - 1 })
  expect output == positions(size).map(at => if at < 4 { at } else { at + [2, 0, -2, 0][at % 4] })
}
