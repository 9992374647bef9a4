#!/bin/sh
# A program that promises never to panic can make each of the calls with links, and be released.
set -eu
. test/common/new_app.sh

cat > src/main.stet <<'END'
must not panic

import local/blocksort { Names, Tag }

fn classify(word: Str) -> Tag { Tag { kind: if word.starts_with("#") { :note } else { :entry } } }

fn names(word: Str) -> Names { Names { sets: [word.cut_last('.').1 else word] } }

fn main() {
  words = "#c c.x a.x b".words().list()
  sorted = blocksort.sort_linked(words, classify, names, word => word)
  is_same = sorted == blocksort.sort_linked_with(words, classify, names, (a, b) => a < b)
  found = blocksort.check_linked(words, classify, names, word => word).size
  left = blocksort.check_linked_with(sorted, classify, names, (a, b) => a < b).size
  Console.print("{sorted.join(" ")} {is_same} {found} {left}")
}
END

stet release
test "$(out/main)" = "b #c c.x a.x true 1 0"
