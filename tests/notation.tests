// A short way to write a list of items, as words. A word's first character gives its kind: # for a
// note, + for a continuation, _ for a spacer and | for a barrier. Any other word is an entry, and
// is sorted by its first character. A word with @2 has depth 2. After that, =X
// says that it sets the name X, and $X that it uses X.

import blocksort { Block, Kind, Misorder, Names, Selection, Tag, whole_list }

pub fn tag_of(word: Str) -> Tag {
  kind: Kind = match word[0] {
    '#' => :note
    '+' => :continuation
    '_' => :spacer
    '|' => :barrier
    else => :entry
  }

  Tag { kind, depth: word.cut('=').0.cut('$').0.cut('@').1?.to_int() }
}

pub fn names_of(word: Str) -> Names {
  Names { sets: names_after('=', word), uses: names_after('$', word) }
}

fn names_after(sign: u8, word: Str) -> List<Text> {
  word.split(sign).list()[1..].map(rest => copy rest.cut('=').0.cut('$').0)
}

expect tag_of("a@12=X$Y") == Tag { kind: :entry, depth: 12 }
expect names_of("a@1=X$Y=Z$Q") == Names { sets: ["X", "Z"], uses: ["Y", "Q"] }

// These make each call by key and by comparison, and expect the two to agree. Those that sort also
// expect their output to be in order.

pub fn sorted(text: Str, selection: Selection = whole_list) -> Text {
  words = text.words().list()
  output = blocksort.sort(words, tag_of, key_of, selection)
  expect blocksort.sort_with(words, tag_of, is_before, selection) == output
  expect blocksort.sort(output, tag_of, key_of, selection) == output
  expect checked(output.join(" "), selection) == ""
  output.join(" ")
}

pub fn checked(text: Str, selection: Selection = whole_list) -> Text {
  words = text.words().list()
  found = blocksort.check(words, tag_of, key_of, selection)
  expect blocksort.check_with(words, tag_of, is_before, selection) == found
  described(found)
}

pub fn sorted_linked(text: Str, selection: Selection = whole_list) -> Text {
  words = text.words().list()
  output = blocksort.sort_linked(words, tag_of, names_of, key_of, selection)
  expect blocksort.sort_linked_with(words, tag_of, names_of, is_before, selection) == output
  expect blocksort.sort_linked(output, tag_of, names_of, key_of, selection) == output
  expect checked_linked(output.join(" "), selection) == ""
  output.join(" ")
}

pub fn checked_linked(text: Str, selection: Selection = whole_list) -> Text {
  words = text.words().list()
  found = blocksort.check_linked(words, tag_of, names_of, key_of, selection)
  expect blocksort.check_linked_with(words, tag_of, names_of, is_before, selection) == found
  described(found)
}

fn key_of(word: Str) -> u8 { word[0] }

fn is_before(a: Str, b: Str) -> Bool { key_of(a) < key_of(b) }

// Describes each pair by its section, and by the start, entry and end of its blocks.
fn described(found: [Misorder]) -> Text {
  found.map(pair => "{pair.section}: {extent(pair.first)} {extent(pair.second)}").join("; ")
}

fn extent(block: Block) -> Text { "({block.start}, {block.entry}, {block.end})" }
