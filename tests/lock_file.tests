// A lock file of a million lines, whose tables all begin with the same line. So the items are line
// numbers, and an entry's key is the lines from there to the end.

import blocksort { Block, Misorder, Names, Selection, Tag }
import ./lists { positions }

const tables = 250_000

const first_pair = Misorder {
  section: 0,
  first: Block { start: 124, entry: 124, end: 127 },
  second: Block { start: 128, entry: 128, end: 131 },
}

// Multiplying by a prime shuffles the tables, and by 1 leaves them in order.
fn lock_file(stride: Int) -> List<Text> {
  var lines = List<Text>()
  for n in 0..tables {
    lines.append(["[[package]]", name_line(n * stride % tables), `version = "1.0"`, ""])
  }

  lines
}

fn name_line(number: Int) -> Text { "name = \"p{number.zero_pad(6)}\"" }

fn classify(line: Str) -> Tag {
  if line.is_blank() { return Tag { kind: :spacer } }
  Tag { kind: if line.starts_with("[[") { :entry } else { :continuation } }
}

// Each table sets its own name, so none holds another back.
fn names(line: Str) -> Names {
  if line.starts_with("name") { Names { sets: [line] } } else { Names {} }
}

fn sorted(lines: [Text], has_links: Bool, selection: Selection) -> List<Text> {
  numbers = positions(lines.size)
  output = if has_links {
    blocksort.sort_linked(
      numbers,
      at => classify(lines[at]),
      at => names(lines[at]),
      at => lines[at..],
      selection,
    )
  } else {
    blocksort.sort(numbers, at => classify(lines[at]), at => lines[at..], selection)
  }

  output.map(at => lines[at])
}

fn checked(lines: [Text], has_links: Bool, selection: Selection) -> List<Misorder> {
  numbers = positions(lines.size)
  if has_links {
    blocksort.check_linked(
      numbers,
      at => classify(lines[at]),
      at => names(lines[at]),
      at => lines[at..],
      selection,
    )
  } else {
    blocksort.check(numbers, at => classify(lines[at]), at => lines[at..], selection)
  }
}

test "the whole lock file is sorted and checked" {
  (lines, has_links) = (lock_file(7_919), each(false, true))
  output = sorted(lines, has_links, blocksort.whole_list)
  expect output[5] == `name = "p000001"` and output == lock_file(1)
  expect checked(lines, has_links, blocksort.whole_list) == [first_pair]
}

test "twelve lines of the lock file are sorted and checked" {
  (lines, has_links) = (lock_file(7_919), each(false, true))
  selection = Selection { start: 120, end: 132 }
  output = sorted(lines, has_links, selection)
  expect [output[121], output[125], output[129]] == [3_408, 237_570, 245_489].map(name_line)
  expect output[..120] == lines[..120] and output[132..] == lines[132..]
  expect checked(lines, has_links, selection) == [first_pair]
}
