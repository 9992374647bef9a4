import ./tests/notation { names_of }

fn links_of(text: Str) -> Links { link_items(text.words().map(names_of)) }

test "a use is linked to the last setting of its name, and not to other uses" {
  expect links_of("a$X b=X c=Y d$X e$X$Y") == [[], [0], [], [1], [1, 2]]
}

test "a setting is linked to the last one, and to the uses since" {
  expect links_of("a=X b$X c$X d=X e=X") == [[], [0], [0], [0, 1, 2], [3]]
}

test "no item is linked to itself" { expect links_of("a=X=X$X$X") == [[]] }

test "names are compared exactly" {
  expect links_of("a=X b=x c=XX d= e$") == [[], [], [], [], [3]]
}
