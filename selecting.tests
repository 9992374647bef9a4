import ./tests/notation { tag_of }

// Describes each run by its section and its entries.
fn runs_of(text: Str, start: Int, end: Int) -> Text {
  words = text.words().list()
  find_selected_runs(words.map(tag_of), Selection { start, end })
    .map(run => "{run.section}: {run.blocks.map(block => words[block.entry]).join(" ")}")
    .join("; ")
}

test "a selection includes its start, and not its end" {
  expect runs_of("a b c d e", 1, 4) == "0: b c d"
}

test "a block that the selection cuts is left out" {
  expect runs_of("#a a b c d +d", 1, 5) == "0: b c"
}

test "the selected children of a block that's cut are still a run" {
  expect runs_of("a b p@1 q@1 r@1", 0, 4) == "0: p@1 q@1"
}

test "sections count from the top of the list" {
  expect runs_of("a b | c d | e f", 1, 8) == "1: c d; 2: e f"
}

test "a selection may lie beyond the list, or be backwards" {
  (least, most) = (Int.min_value(), Int.max_value())
  expect runs_of("a b c", least, most) == "0: a b c"
  expect runs_of("a b c", least, 2) == "0: a b"
  expect runs_of("a b c", 1, most) == "0: b c"
  expect runs_of("a b c", most, least) == ""
}
