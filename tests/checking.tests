import blocksort { Block, Misorder }
import ./notation { checked, tag_of }

test "a list that's in order has nothing to report" {
  expect checked(each("", "a2 a1 b", "z | a", "a z@1 b y@1", "c a | +a")) == ""
}

test "each section reports its first pair and no other" {
  expect checked("a d c b | a b | | y x w") == "0: (1, 1, 2) (2, 2, 3); 3: (9, 9, 10) (10, 10, 11)"
}

test "the first pair is the one whose second block comes earliest, at any depth" {
  expect checked("b z@1 y@1 a") == "0: (1, 1, 2) (2, 2, 3)"
  expect checked("b a z@1 y@1") == "0: (0, 0, 1) (1, 1, 4)"
}

test "a barrier among children starts a section too" {
  expect checked("p z@1 y@1 | x@1 w@1") == "0: (1, 1, 2) (2, 2, 3); 1: (4, 4, 5) (5, 5, 6)"
  expect checked("c b p z@1 y@1 |@1") == "0: (0, 0, 1) (1, 1, 2)"
}

test "a pair gives the whole of both blocks" {
  words = "| #b b +b _ #a a x@1 _".words().list()
  first = Block { start: 1, entry: 2, end: 4 }
  second = Block { start: 5, entry: 6, end: 8 }
  expect blocksort.check_with(words, tag_of, (a, b) => a < b)
    == [Misorder { section: 1, first, second }]
}
