// The claims take the closures to have no state, so only these tests say how they're called.

import blocksort { Selection, Tag }
import ./lists { no_names }
import ./notation { tag_of }

const words: List<Text> = ["#b", "b", "+b", "_", "c", "a", "|"]

fn logged(edit log: List<Text>, word: Text) -> Text {
  log.push(word)
  word
}

fn logged_tag(edit log: List<Text>, word: Text) -> Tag { tag_of(logged(edit log, word)) }

test "sort and check classify each item once, and make each entry's key once, in order" {
  var classified = List<Text>(), keyed = List<Text>()
  if each(true, false) {
    _ = blocksort.sort(
      words,
      word => logged_tag(edit classified, word),
      word => logged(edit keyed, word),
    )
  } else {
    _ = blocksort.check(
      words,
      word => logged_tag(edit classified, word),
      word => logged(edit keyed, word),
    )
  }

  expect classified == words
  expect keyed == ["b", "c", "a"]
}

test "a key is made once for each entry, and the entries are sorted by what was made" {
  mixed: List<Text> = ["#", "b", "+", "_", "C", "a", "|"]
  var keyed = List<Text>()
  output = blocksort.sort(mixed, tag_of, word => logged(edit keyed, word).lower_ascii())
  expect output.join(" ") == "a _ # b + C |"
  expect keyed == ["b", "C", "a"]
}

test "sort_with and check_with classify each item once, in order, and compare just the entries" {
  var classified = List<Text>(), compared = List<Text>()
  if each(true, false) {
    _ = blocksort.sort_with(
      words,
      word => logged_tag(edit classified, word),
      (a, b) => logged(edit compared, a) < logged(edit compared, b),
    )
  } else {
    _ = blocksort.check_with(
      words,
      word => logged_tag(edit classified, word),
      (a, b) => logged(edit compared, a) < logged(edit compared, b),
    )
  }

  expect classified == words
  expect Set.of(compared).keys().sorted() == ["a", "b", "c"]
}

test "the calls with links ask once for the names of each entry and continuation, in order" {
  var classified = List<Text>(), named = List<Text>(), keyed = List<Text>()
  if each(true, false) {
    _ = blocksort.sort_linked(
      words,
      word => logged_tag(edit classified, word),
      word => no_names(logged(edit named, word)),
      word => logged(edit keyed, word),
    )
  } else {
    _ = blocksort.check_linked(
      words,
      word => logged_tag(edit classified, word),
      word => no_names(logged(edit named, word)),
      word => logged(edit keyed, word),
    )
  }

  expect classified == words
  expect named == ["b", "+b", "c", "a"]
  expect keyed == ["b", "c", "a"]
}

test "with a comparison they ask the same, and only compare entries" {
  var classified = List<Text>(), named = List<Text>(), compared = List<Text>()
  if each(true, false) {
    _ = blocksort.sort_linked_with(
      words,
      word => logged_tag(edit classified, word),
      word => no_names(logged(edit named, word)),
      (a, b) => logged(edit compared, a) < logged(edit compared, b),
    )
  } else {
    _ = blocksort.check_linked_with(
      words,
      word => logged_tag(edit classified, word),
      word => no_names(logged(edit named, word)),
      (a, b) => logged(edit compared, a) < logged(edit compared, b),
    )
  }

  expect classified == words
  expect named == ["b", "+b", "c", "a"]
  expect compared.all(word => tag_of(word).kind == :entry)
}

test "with a selection, each call still classifies the whole list once, in order" {
  selection = each(Selection { start: 1, end: 6 }, Selection { start: 2, end: 1 })
  var log = List<Text>()
  match each(0..8) {
    0 => _ = blocksort.sort(words, word => logged_tag(edit log, word), itself, selection)
    1 => _ = blocksort.check(words, word => logged_tag(edit log, word), itself, selection)
    2 => _ = blocksort.sort_with(words, word => logged_tag(edit log, word), is_less, selection)
    3 => _ = blocksort.check_with(words, word => logged_tag(edit log, word), is_less, selection)
    4 => _ =
      blocksort.sort_linked(words, word => logged_tag(edit log, word), no_names, itself, selection)
    5 => _ =
      blocksort.check_linked(words, word => logged_tag(edit log, word), no_names, itself, selection)
    6 => _ = blocksort.sort_linked_with(
      words,
      word => logged_tag(edit log, word),
      no_names,
      is_less,
      selection,
    )
    else => _ = blocksort.check_linked_with(
      words,
      word => logged_tag(edit log, word),
      no_names,
      is_less,
      selection,
    )
  }

  expect log == words
}

fn itself(word: Text) -> Text { word }

fn is_less(a: Text, b: Text) -> Bool { a < b }

test "names and keys are made for the whole list, but only selected blocks are compared" {
  selection = Selection { start: 1, end: 6 }
  var named = List<Text>(), keyed = List<Text>(), compared = List<Text>()
  _ = blocksort.sort_linked(
    words,
    tag_of,
    word => no_names(logged(edit named, word)),
    word => logged(edit keyed, word),
    selection,
  )
  _ = blocksort.sort_with(
    words,
    tag_of,
    (a, b) => logged(edit compared, a) < logged(edit compared, b),
    selection,
  )

  expect named == ["b", "+b", "c", "a"]
  expect keyed == ["b", "c", "a"]
  expect compared.all(word => word == "c" or word == "a")
}

// Anything inside brackets continues the entry that opened them, whatever it looks like.
fn tag_by_brackets(edit open: Int, word: Str) -> Tag {
  tag = if open > 0 { Tag { kind: :continuation } } else { tag_of(word) }
  open += word.count("[") - word.count("]")
  tag
}

fn sorted_by_brackets(text: Str) -> Text {
  var open = 0
  blocksort
    .sort(text.words().list(), word => tag_by_brackets(edit open, word), word => word)
    .join(" ")
}

test "classify may count open brackets" {
  output = "#a a[ | #x ] b[ z [ y ]] _ c"
  expect sorted_by_brackets("b[ z [ y ]] #a a[ | #x ] _ c") == output
  expect sorted_by_brackets(output) == output
}
