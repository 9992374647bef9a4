// A short way to write a list of items, as words. A word's first character gives its kind: # for a
// note, + for a continuation, _ for a spacer and | for a barrier. Any other word is an entry, and
// is sorted by its first character. A word with @2 has depth 2. After that, =X
// says that it sets the name X, and $X that it uses X.

import blocksort { Kind, Names, Tag }

pub fn tag_of(word: Str) -> Tag {
  kind: Kind = match word[0] {
    '#' => :note
    '+' => :continuation
    '_' => :spacer
    '|' => :barrier
    else => :entry
  }

  Tag { kind, depth: word.cut('=').0.cut('$').0.cut('@').1?.to_int() }
}

pub fn names_of(word: Str) -> Names {
  Names { sets: names_after('=', word), uses: names_after('$', word) }
}

fn names_after(sign: u8, word: Str) -> List<Text> {
  word.split(sign).list()[1..].map(rest => copy rest.cut('=').0.cut('$').0)
}

expect tag_of("a@12=X$Y") == Tag { kind: :entry, depth: 12 }
expect names_of("a@1=X$Y=Z$Q") == Names { sets: ["X", "Z"], uses: ["Y", "Q"] }

pub fn sorted(text: Str) -> Text {
  blocksort.sort_with(text.words().list(), tag_of, (a, b) => a[0] < b[0]).join(" ")
}
