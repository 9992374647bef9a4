import ./notation { sorted }

test "children stay under their parent, and are sorted there" {
  expect sorted("b z@1 y@1 q@2 p@2 a x@1") == "a x@1 b y@1 p@2 q@2 z@1"
}

test "a note goes with the next entry, unless it's deeper" {
  expect sorted("b #z z@1 y@1 #a@0 a") == "#a@0 a b y@1 #z z@1"
  expect sorted("b #z z@1 y@1 #b@1 a") == "a b y@1 #z z@1 #b@1"
}

test "a continuation with no depth extends the innermost block" {
  expect sorted("b +b z@1 +z y@1 a") == "a b +b y@1 z@1 +z"
}

test "a closing bracket follows the children of its entry" {
  expect sorted("b z@1 y@1 +b@0 +b a +a@0") == "a +a@0 b y@1 z@1 +b@0 +b"
}

test "children don't cross their parent's continuation" {
  expect sorted("if z@1 y@1 +else@0 x@1 w@1 +end@0 a") == "a if y@1 z@1 +else@0 w@1 x@1 +end@0"
}

test "a gap between children travels with their parent, and the one after them doesn't" {
  expect sorted("b _1 z@1 _2 y@1 _3 a") == "a _3 b _1 y@1 _2 z@1"
}

test "a shallower child is never moved above a deeper one, which it would adopt" {
  expect sorted("p z@4 y@4 b@2 a@2") == "p y@4 z@4 a@2 b@2"
  expect sorted("z@1 y@1 b a") == "y@1 z@1 a b"
}

test "depths may be any numbers" {
  (low, high) = (Int.min_value(), Int.max_value())
  expect sorted("b@{low} z@{high} y@{high} a@{low}") == "a@{low} b@{low} y@{high} z@{high}"
}

test "a block that holds a barrier stays put, and its siblings are sorted on each side" {
  barrier = each("|", "|@1")
  expect sorted("e d c z@1 y@1 {barrier} x@1 w@1 b a") == "d e c y@1 z@1 {barrier} w@1 x@1 a b"
  expect sorted("e d c {barrier} +c b a") == "d e c {barrier} +c a b"
}

test "a barrier after a block is inside it only if it's deeper" {
  expect sorted("c b x@1 | a") == "b x@1 c | a"
  expect sorted("c b x@1 |@0 a") == "b x@1 c |@0 a"
  expect sorted("c b x@1 |@1 a") == "c b x@1 |@1 a"
}

test "a barrier with a depth parts an entry from the deeper ones that follow" {
  expect sorted("b a |@0 z@1 y@1") == "a b |@0 y@1 z@1"
}

test "a heading needs depth 0 to end the block above it" {
  expect sorted("z a |@0 x@1") == "a z |@0 x@1"
  expect sorted("z a | x@1") == "z a | x@1"
}
