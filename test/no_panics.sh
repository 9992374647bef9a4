#!/bin/sh
# A program that promises never to panic can make each of the calls, and be released.
set -eu
. test/common/new_app.sh

cat > src/main.stet <<'END'
must not panic

import local/blocksort { Tag }

fn classify(word: Str) -> Tag { Tag { kind: if word.starts_with("#") { :note } else { :entry } } }

fn main() {
  words = "#c c a b".words().list()
  sorted = blocksort.sort(words, classify, word => word)
  is_same = sorted == blocksort.sort_with(words, classify, (a, b) => a < b)
  found = blocksort.check(words, classify, word => word).size
  left = blocksort.check_with(sorted, classify, (a, b) => a < b).size
  Console.print("{sorted.join(" ")} {is_same} {found} {left}")
}
END

stet release
test "$(out/main)" = "a b #c c true 1 0"
