// These have far more links than could be listed, or links that span far more blocks than could be
// visited for each. Quadratic work would run out of time.

import blocksort { Names, Tag }
import ./lists { as_entry, positions }

const size = 1_000_000
const half = size / 2

// Returns the output, once checking has agreed with it.
fn sorted(classify: fn(Int) -> Tag, names: fn(Int) -> Names, key: fn(Int) -> Int) -> List<Int> {
  output = blocksort.sort_linked(positions(size), classify, names, key)
  expect blocksort.check_linked(positions(size), classify, names, key).is_empty()
    == (output == positions(size))
  expect blocksort.check_linked(output, classify, names, key) == []
  output
}

test "a million items that all set one name" {
  set_time_limit(120s)
  expect sorted(as_entry, at => Names { sets: ["all", "own{at}"], uses: ["all"] }, at => -at)
    == positions(size)
}

test "half a million uses of one name, and then half a million settings of it" {
  set_time_limit(120s)
  output = sorted(
    as_entry,
    at => if at < half { Names { uses: ["X"] } } else { Names { sets: ["X"] } },
    at => -at,
  )

  expect output == positions(size)[..half].reversed() + positions(size)[half..]
}

// Each use is far below the setting, which is the nearest block that sorts after it.
test "half a million uses that wait for the setting that sorts last" {
  set_time_limit(120s)
  output = sorted(
    as_entry,
    at => if at == 0 {
      Names { sets: ["X"] }
    } else if at % 2 == 1 {
      Names { uses: ["X"] }
    } else {
      Names {}
    },
    at => if at == 0 { size } else { at },
  )

  expect output
    == positions(size)[1..].filter(at => at % 2 == 0)
      + [0]
      + positions(size).filter(at => at % 2 == 1)
}

test "two chains of half a million links" {
  set_time_limit(120s)
  output =
    sorted(as_entry, at => Names { sets: ["{at}"], uses: ["{at - 2}"] }, at => at % 2 * -size - at)
  expect output
    == positions(size).filter(at => at % 2 == 1) + positions(size).filter(at => at % 2 == 0)
}

test "a million ties that wait for one block" {
  set_time_limit(120s)
  output = sorted(
    as_entry,
    at => if at < 2 { Names { sets: ["X"] } } else { Names {} },
    at => if at == 0 { 1 } else { 0 },
  )

  expect output == positions(size)
}

test "one item that repeats a name, after half a million uses of it" {
  set_time_limit(120s)
  output = sorted(
    as_entry,
    at => if at == half { Names { sets: List.filled(half, "X") } } else { Names { uses: ["X"] } },
    at => -at,
  )

  expect output
    == positions(size)[..half].reversed() + [half] + positions(size)[half + 1..].reversed()
}

// In each tower, every level has a leaf and then the parent of the next level, which has to move
// above the leaf. Each item of the second tower uses one of the first, so the towers stay in order.
test "links between two towers of a quarter of a million levels" {
  set_time_limit(120s)
  output = sorted(
    at => Tag { kind: :entry, depth: (at % half + 1) / 2 },
    at => Names { sets: ["{at}"], uses: ["{at - half}"] },
    at => -at,
  )

  tower = [0]
    + positions(size)[1..half].filter(at => at % 2 == 0)
    + positions(size)[..half].filter(at => at % 2 == 1).reversed()
  expect output == tower + tower.map(at => at + half)
}

// Each level's leaf sets a name that the deepest item uses, so no parent can move above its leaf.
test "links from the deepest of half a million levels to each of the others" {
  set_time_limit(120s)
  output = sorted(
    at => Tag { kind: :entry, depth: at / 2 },
    at => if at == size - 1 {
      Names { uses: List.filled_by(half, level => "{2 * level}") }
    } else {
      Names { sets: ["{at}"] }
    },
    at => -at,
  )

  expect output == positions(size)
}
