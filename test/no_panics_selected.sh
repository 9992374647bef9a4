#!/bin/sh
# A program that promises never to panic can make calls with a selection, and be released.
set -eu
. test/common/new_app.sh

cat > src/main.stet <<'END'
must not panic

import local/blocksort { Names, Selection, Tag }

fn classify(word: Str) -> Tag { Tag { kind: if word.starts_with("#") { :note } else { :entry } } }

fn names(word: Str) -> Names { Names { sets: [word.cut_last('.').1 else word] } }

fn main() {
  // The selection comes from outside, so the release has to allow for any two numbers.
  [start, end] = Env.args() else return
  selection = Selection { start: start.to_int() else return, end: end.to_int() else return }
  words = "z #c c.x a.x b".words().list()
  sorted = blocksort.sort_linked(words, classify, names, word => word, selection)
  found = blocksort.check_with(words, classify, (a, b) => a < b, selection).size
  Console.print("{sorted.join(" ")} {found}")
}
END

stet release
test "$(out/main 1 99)" = "z b #c c.x a.x 1"
