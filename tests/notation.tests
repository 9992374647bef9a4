// A short way to write a list of items, as words. A word's first character gives its kind: # for a
// note, + for a continuation, _ for a spacer and | for a barrier. Any other word is an entry, and
// is sorted by its first character. A word that ends in @2 has depth 2.

import blocksort { Kind, Tag }

pub fn tag_of(word: Str) -> Tag {
  kind: Kind = match word[0] {
    '#' => :note
    '+' => :continuation
    '_' => :spacer
    '|' => :barrier
    else => :entry
  }

  Tag { kind, depth: word.cut('@').1?.to_int() }
}

pub fn sorted(text: Str) -> Text {
  blocksort.sort_with(text.words().list(), tag_of, (a, b) => a[0] < b[0]).join(" ")
}
