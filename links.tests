import ./runs { find_runs }
import ./tests/notation { names_of, tag_of }

fn links_of(text: Str) -> Links { link_items(text.words().map(names_of)) }

test "a use is linked to the last setting of its name, and not to other uses" {
  expect links_of("a$X b=X c=Y d$X e$X$Y") == [[], [0], [], [1], [1, 2]]
}

test "a setting is linked to the last one, and to the uses since" {
  expect links_of("a=X b$X c$X d=X e=X") == [[], [0], [0], [0, 1, 2], [3]]
}

test "no item is linked to itself" { expect links_of("a=X=X$X$X") == [[]] }

test "names are compared exactly" {
  expect links_of("a=X b=x c=XX d= e$") == [[], [], [], [], [3]]
}

// Each run comes after the runs inside it.
fn sibling_links_of(text: Str) -> List<Links> {
  link_siblings(find_runs(text.words().map(tag_of)), links_of(text))
}

test "siblings are linked by any of their items, at any depth" {
  expect sibling_links_of("a +a=X _ b #c c d@1 e@2$X") == [[[], [], [0]]]
}

test "a link joins the siblings that hold its two ends, and no others" {
  expect sibling_links_of("a=Y p@1=X q@1$X$Y b r@1 s@1$X") == [[[], [0]], [[], []], [[], [0]]]
}

test "a link that leaves a run joins none of its siblings" {
  expect sibling_links_of("a=X b=Y | c d$X | e$Y") == [[[], []], [[], []]]
  expect sibling_links_of("a=X b p@1 q@1$X |@1 r@1") == [[[], []]]
}
