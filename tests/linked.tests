import blocksort
import ./lists { as_entry, no_names }
import ./notation { checked_linked, names_of, sorted_linked, tag_of }

test "a setting stays below those that it uses" {
  text = "port=P host=H #read db$H$P log app"
  expect sorted_linked(text) == "app host=H log port=P #read db$H$P"
  expect checked_linked(text) == "0: (0, 0, 1) (1, 1, 2)"
}

test "a block waits for what it needs, and doesn't pull that up" {
  text = "c=X a$X b"
  expect sorted_linked(text) == "b c=X a$X"
  expect checked_linked(text) == "0: (0, 0, 1) (2, 2, 3)"
}

test "the uses between two settings are sorted, and stay between them" {
  text = "d$X c=X b$X a$X e=X$X a=X"
  expect sorted_linked(text) == "d$X c=X a$X b$X e=X$X a=X"
  expect checked_linked(text) == "0: (2, 2, 3) (3, 3, 4)"
}

test "a link between children holds their parents in order" {
  text = "web@0 port@1 env@1=E api@0 env@1$E cache@0"
  expect sorted_linked(text) == "cache@0 web@0 env@1=E port@1 api@0 env@1$E"
  expect checked_linked(text) == "0: (1, 1, 2) (2, 2, 3)"
}

test "a link within a block doesn't hold that block back" {
  text = "web@0=W z@1=X$W b@1$X c@1 #x@1 api@0"
  expect sorted_linked(text) == "api@0 web@0=W c@1 z@1=X$W b@1$X #x@1"
  expect checked_linked(text) == "0: (1, 1, 2) (3, 3, 4)"
}

test "a continuation has names, and a note has none" {
  text = "z=X _ b +more$X _ _ m=Y #n$Y a"
  expect sorted_linked(text) == "#n$Y a _ m=Y _ _ z=X b +more$X"
  expect checked_linked(text) == "0: (0, 0, 1) (6, 6, 7)"
}

test "a name may be set in another section or never, and two items may use each other's" {
  text = "z=X y | b$X a$Q | d=Y$Z c=Z$Y"
  expect sorted_linked(text) == "y z=X | a$Q b$X | d=Y$Z c=Z$Y"
  expect checked_linked(text) == "0: (0, 0, 1) (1, 1, 2); 1: (3, 3, 4) (4, 4, 5)"
}

test "a block that holds a barrier stays put, and no linked sibling is out of order with it" {
  text = "e=X d$X c x@1 |@1 y@1 b a"
  expect sorted_linked(text) == "e=X d$X c x@1 |@1 y@1 a b"
  expect checked_linked(text) == "1: (6, 6, 7) (7, 7, 8)"
}

test "a link across a parent's continuation holds back no child on the other side" {
  text = "if z@1=X y@1$X +else@0 x@1$X w@1 +end@0 a"
  expect sorted_linked(text) == "a if z@1=X y@1$X +else@0 w@1 x@1$X +end@0"
  expect checked_linked(text) == "0: (4, 4, 5) (5, 5, 6)"
}

test "a linked block takes the notes that it keeps, and a spacer keeps its gap" {
  text = "c=X #old@1 _ a$X b"
  expect sorted_linked(text) == "b _ c=X #old@1 a$X"
  expect checked_linked(text) == "0: (0, 0, 2) (4, 4, 5)"
}

test "a block waits for an earlier one that it ties with" {
  expect sorted_linked("c=X b1$X b2") == "c=X b1$X b2"
  expect checked_linked("c=X b1$X b2") == ""
  expect sorted_linked("c=X b1$X b2 a") == "a c=X b1$X b2"
  expect checked_linked("c=X b1$X b2 a") == "0: (2, 2, 3) (3, 3, 4)"
}

test "of the blocks that could be a pair's first, the nearest is reported" {
  expect checked_linked("e=X d=X a$X c") == "0: (1, 1, 2) (3, 3, 4)"
}

test "a block that's linked to one between isn't out of order with those above" {
  expect checked_linked("d=X a=Y$X b$Y") == ""
}

test "a spacer and a barrier have no names" {
  expect sorted_linked("c _=X +c b$X |=Y e$Y d$Y") == "b$X c _=X +c |=Y d$Y e$Y"
}

test "a repeated name counts once" {
  expect sorted_linked("c=X=X$X b$X$X a$X") == "c=X=X$X a$X b$X$X"
}

test "siblings with equal keys keep their order, as a command's arguments have to" {
  words = "run@0 z@1 y@1$X x@1 env@0 b@1 a@1".words().list()
  var command: Text = ""
  output = blocksort.sort_linked(words, tag_of, names_of, word => {
    if word.ends_with("@0") { command = word }
    if command == "run@0" { "run" } else { word }
  })

  expect output.join(" ") == "env@0 a@1 b@1 run@0 z@1 y@1$X x@1"
}

test "keys with a NaN go last and tie, and what's linked to one waits for it" {
  nan = 0.0 / 0.0
  items: List<(Text, F64)> = [("p", nan), ("q=X", nan), ("r$X", 1.0), ("s", nan), ("t", 2.0)]
  output = blocksort.sort_linked(items, as_entry, item => names_of(item.0), item => item.1)
  expect output.map(item => item.0).join(" ") == "t p q=X r$X s"

  found = blocksort.check_linked(items, as_entry, item => names_of(item.0), item => item.1)
  expect found.map(pair => (pair.first.entry, pair.second.entry)) == [(3, 4)]
}

test "linked items keep their order, though the comparison always says otherwise" {
  words = "a=X b$X c=X d$X".words().list()
  answer = each(true, false)
  expect blocksort.sort_linked_with(words, tag_of, names_of, (_, _) => answer) == words
}

test "an empty list is in order" {
  expect checked_linked("") == ""
  expect blocksort.sort_linked(List<Int>(), as_entry, no_names, n => n) == []
}
