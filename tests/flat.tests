import ./notation { sorted }

test "entries are sorted, and ties keep their order" {
  expect sorted("c a b") == "a b c"
  expect sorted("b2 a2 b1 a1") == "a2 a1 b2 b1"
}

test "a list with nothing to sort comes back as it was" {
  text = each("", "a", "#", "+", "_", "|", "+2 +1 #2 #1 _ |")
  expect sorted(text) == text
}

test "notes and continuations stay with their entry, in their own order" {
  expect sorted("#b2 #b1 b +b2 +b1 #a a +a") == "#a a +a #b2 #b1 b +b2 +b1"
}

test "spacers keep their gaps" {
  expect sorted("_1 c _2 _3 b #a a +a _4") == "_1 #a a +a _2 _3 b c _4"
}

test "a spacer or a note inside a block travels with it" {
  expect sorted("#b _ b a") == "a #b _ b"
  expect sorted("b _ +b a") == "a b _ +b"
  expect sorted("b #b +b a") == "a b #b +b"
}

test "each section is sorted on its own" {
  expect sorted("f e |1 d c |2 |3 b a") == "e f |1 c d |2 |3 a b"
}

test "a note or a continuation that has no entry stays where it is" {
  expect sorted("b a #end") == "a b #end"
  expect sorted("d c #title | b a") == "c d #title | a b"
  expect sorted("+ b a") == "+ a b"
}
