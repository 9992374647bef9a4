// Whose a note is, when it has a depth.

import ./notation { checked, sorted }

test "a commented-out last child stays with its parent" {
  text = "app@0 web@0 image@2 #restart@2 db@0 user@2"
  expect sorted(text) == "app@0 db@0 user@2 web@0 image@2 #restart@2"
  expect checked(text) == "0: (1, 1, 4) (4, 4, 6)"
}

test "each block keeps the notes that are deeper than it, with the spacers before them" {
  expect sorted("q@0 d@1 c@1 #x@2 _ #y@1 _ #z@0 p@0") == "#z@0 p@0 _ q@0 c@1 #x@2 d@1 _ #y@1"
}

test "a block keeps its notes before a barrier, and at the end of the list" {
  text = "b@0 a@0 #x@1 #end@0 | d@0 c@0 #y@1"
  expect sorted(text) == "a@0 #x@1 b@0 #end@0 | c@0 #y@1 d@0"
  expect checked(text) == "0: (0, 0, 1) (1, 1, 3); 1: (5, 5, 6) (6, 6, 8)"
}

test "a child keeps its notes before its parent's continuation" {
  expect sorted("p@0 b@1 a@1 #x@2 #y@1 +}@0") == "p@0 a@1 #x@2 b@1 #y@1 +}@0"
}

test "a deeper note that no block keeps stays where it is" {
  expect sorted("#x@1 b@0 a@0 | #y@1 d@0 c@0") == "#x@1 a@0 b@0 | #y@1 c@0 d@0"
  expect sorted("z@2 #x@2 b@1 a@1") == "z@2 #x@2 a@1 b@1"
  expect sorted("q@0 #x@2 b@1 a@1 p@0") == "p@0 q@0 #x@2 a@1 b@1"
}

test "once an entry's notes have begun, they all go with it, however deep" {
  expect sorted("c@0 #x@0 #y@1 b@0 #z #w@1 a@0") == "#z #w@1 a@0 #x@0 #y@1 b@0 c@0"
}

test "a note with no depth isn't deeper than any entry" {
  (low, high) = (Int.min_value(), Int.max_value())
  expect sorted("b@{low} #x@{high} #y a@{low}") == "#y a@{low} b@{low} #x@{high}"
}
