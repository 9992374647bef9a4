import blocksort { Selection }
import ./notation { checked, checked_linked, sorted, sorted_linked }

fn span(start: Int, end: Int) -> Selection { Selection { start, end } }

test "only the selected entries are sorted" {
  expect sorted("e d c b a", span(1, 4)) == "e b c d a"
  expect checked("e d c b a", span(1, 4)) == "0: (1, 1, 2) (2, 2, 3)"
}

test "selected ties keep their order, and don't join those outside" {
  text = "b3 b2 a2 b1 a1 a0"
  expect sorted(text, span(1, 5)) == "b3 a2 a1 b2 b1 a0"
  expect checked(text, span(1, 5)) == "0: (1, 1, 2) (2, 2, 3)"
}

test "selected entries take their notes and continuations, and a spacer keeps its gap" {
  text = "z #n c +more _ b a y"
  expect sorted(text, span(1, 7)) == "z a _ b #n c +more y"
  expect checked(text, span(1, 7)) == "0: (1, 2, 4) (5, 5, 6)"
}

test "children may be selected without their parent" {
  text = "web@0 port@1 env@1 api@0 z@1 y@1"
  expect sorted(text, span(4, 6)) == "web@0 port@1 env@1 api@0 y@1 z@1"
  expect checked(text, span(4, 6)) == "0: (4, 4, 5) (5, 5, 6)"
}

test "a selection is sorted at every depth" {
  text = "web@0 port@1 env@1 db@0 z@1 y@1 api@0"
  expect sorted(text, span(0, 6)) == "db@0 y@1 z@1 web@0 env@1 port@1 api@0"
  expect checked(text, span(0, 6)) == "0: (1, 1, 2) (2, 2, 3)"
}

test "a selection may span sections, which count from the top of the list" {
  text = "b a | d c | f e | h g"
  expect sorted(text, span(3, 8)) == "b a | c d | e f | h g"
  expect checked(text, span(3, 8)) == "1: (3, 3, 4) (4, 4, 5); 2: (6, 6, 7) (7, 7, 8)"
}

test "a selection stops at either end of the list" {
  end = each(99, Int.max_value())
  expect sorted("c b a", span(1, end)) == "c a b"
  expect checked("c b a", span(1, end)) == "0: (1, 1, 2) (2, 2, 3)"
  expect sorted("c b a", span(each(-1, Int.min_value()), 2)) == "b c a"
  expect sorted("", span(0, end)) == ""
}

test "a selection that's empty, backwards or beyond the list selects nothing" {
  (start, end) = each((2, 2), (2, 1), (5, 9), (3, 0), (0, -1), (-9, -5))
  expect sorted("c b a", span(start, end)) == "c b a"
  expect checked("c b a", span(start, end)) == ""
}

test "a selection that holds no entry changes nothing" {
  expect sorted("b _ #n a", span(1, 3)) == "b _ #n a"
  expect checked("b _ #n a", span(1, 3)) == ""
}

test "an entry stays put unless its notes are selected too" {
  expect sorted("#1 #2 c b a", span(each(1, 2), 5)) == "#1 #2 c a b"
  expect checked("#1 #2 c b a", span(1, 5)) == "0: (3, 3, 4) (4, 4, 5)"
  expect sorted("c b a _ #kept@1", span(0, each(3, 4))) == "b c a _ #kept@1"
}

test "a header that isn't selected holds the first entry, even across a spacer" {
  expect sorted("#licence _ c b a", span(2, 5)) == "#licence _ c a b"
  expect checked("#licence _ c a b", span(2, 5)) == ""
}

test "an entry stays put unless its continuations and children are selected too" {
  rest = each("+more", "x@1")
  expect sorted("c b a {rest}", span(0, 3)) == "b c a {rest}"
  expect checked("c b a {rest}", span(1, 3)) == ""
}

test "a note or a continuation stays put unless its entry is selected too" {
  expect sorted("d +d c b #a a", span(1, 5)) == "d +d b c #a a"
}

test "the selected children of a block that's cut are sorted under it" {
  text = "q z@1 y@1 x@1 p o n w@1 v@1 u@1"
  expect sorted(text, span(2, 9)) == "q z@1 x@1 y@1 o p n v@1 w@1 u@1"
  expect checked(text, span(2, 9)) == "0: (2, 2, 3) (3, 3, 4)"
}

test "the selected children of a block that's cut don't cross its continuation" {
  text = "if z@1 y@1 +else@0 x@1 w@1 +end@0 a"
  expect sorted(text, span(1, 8)) == "if y@1 z@1 +else@0 w@1 x@1 +end@0 a"
  expect checked(text, span(1, 8)) == "0: (1, 1, 2) (2, 2, 3)"
}

test "a spacer beside a block that isn't selected keeps its position" {
  expect sorted("d _ c +c _ b _ a", span(1, 7)) == "d _ b _ c +c _ a"
}

test "selected items keep their links" {
  text = "z=Z port=P db$P$Z cache a"
  expect sorted_linked(text, span(1, 4)) == "z=Z cache port=P db$P$Z a"
  expect checked_linked(text, span(1, 4)) == "0: (2, 2, 3) (3, 3, 4)"
}

test "a link to a block that isn't selected holds nothing back" {
  expect sorted_linked("z +z=X c$X b$X a=X +a", span(1, 5)) == "z +z=X b$X c$X a=X +a"
}

test "a block isn't out of order with one that isn't selected" {
  expect checked_linked("c=X a$X b", span(0, 3)) == "0: (0, 0, 1) (2, 2, 3)"
  expect checked_linked("c=X a$X b", span(1, 3)) == ""
  expect sorted_linked("c=X a$X b", span(1, 3)) == "c=X a$X b"
}
