// A recursion would run out of stack on these, and quadratic work would run out of time.

import blocksort { Tag }
import ./lists { positions }

const size = 1_000_000

test "a million items in one run" {
  stride = 7_919  // A prime, so multiplying by it shuffles the entries.
  output = blocksort.sort(positions(size), noted_entry, at => at / 2 * stride % (size / 2))
  for slot in 0..size / 2 {
    (note, entry) = (output[2 * slot], output[2 * slot + 1])
    expect note + 1 == entry and entry / 2 * stride % (size / 2) == slot
  }
}

fn noted_entry(at: Int) -> Tag {
  Tag { kind: if at % 2 == 0 { :note } else { :entry } }
}

// Each level has a leaf, and then the parent of the next level, which has to move above the leaf.
test "half a million levels that are all out of order" {
  output = blocksort.sort(positions(size), at => Tag { kind: :entry, depth: at / 2 }, at => -at)
  for level in 0..size / 2 {
    expect output[level] == 2 * level + 1 and output[size - 1 - level] == 2 * level
  }
}

// The blocks all end at one row of spacers, and only the outermost keeps the notes after it.
test "a quarter of a million levels that end together, before many spacers and notes" {
  last = size - 1
  output = blocksort.sort(
    positions(size),
    at => if at < size / 4 or at == last {
      Tag { kind: :entry, depth: at % last }
    } else if at < size / 2 {
      Tag { kind: :spacer }
    } else {
      Tag { kind: :note, depth: 1 }
    },
    at => -at,
  )
  expect output == [last] + positions(size)[..last]
}

test "a quarter of a million sections that are all out of order" {
  found = blocksort.check(
    positions(size),
    at => Tag { kind: if at % 4 == 3 { :barrier } else { :entry } },
    at => -at,
  )
  expect found.size == size / 4
  for section, misorder in found {
    expect misorder.section == section and misorder.first.entry == 4 * section
  }
}
