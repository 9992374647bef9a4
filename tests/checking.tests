import blocksort { Block, Misorder }
import ./notation { tag_of }

// Describes each pair by its section and its two entries.
fn checked(text: Str) -> Text {
  words = text.words().list()
  misorders = blocksort.check_with(words, tag_of, (a, b) => a[0] < b[0])
  misorders
    .map(found => "{found.section}: {words[found.first.entry]} {words[found.second.entry]}")
    .join(", ")
}

test "a list that's in order has nothing to report" {
  expect checked(each("", "a2 a1 b", "z | a", "a z@1 b y@1", "c a | +a")) == ""
}

test "each section reports its first pair and no other" {
  expect checked("a d c b | a b | | y x w") == "0: d c, 3: y x"
}

test "the first pair is the one whose second block comes earliest, at any depth" {
  expect checked("b z@1 y@1 a") == "0: z@1 y@1"
  expect checked("b a z@1 y@1") == "0: b a"
}

test "a barrier among children starts a section too" {
  expect checked("p z@1 y@1 | x@1 w@1") == "0: z@1 y@1, 1: x@1 w@1"
  expect checked("c b p z@1 y@1 |@1") == "0: c b"
}

test "a pair gives the whole of both blocks" {
  words = "| #b b +b _ #a a x@1 _".words().list()
  first = Block { start: 1, entry: 2, end: 4 }
  second = Block { start: 5, entry: 6, end: 8 }
  expect blocksort.check_with(words, tag_of, (a, b) => a < b)
    == [Misorder { section: 1, first, second }]
}
