#!/bin/sh
# A program that adds the package is released without having to prove the package's claims for its
# own closures. These ones keep state and may panic, so most of the claims can't even call them.
set -eu
. test/common/new_app.sh

cat > src/main.stet <<'END'
import local/blocksort { Tag }

fn classify(word: Str) -> Tag { Tag { kind: if word[0] == '#' { :note } else { :entry } } }

fn main() {
  words = "#c xc ya zb".words().list()
  var comparisons = 0
  sorted = blocksort.sort_with(words, classify, (a, b) => {
    comparisons += 1
    a[1] < b[1]
  })

  is_same = sorted == blocksort.sort(words, classify, word => word[1])
  found = blocksort.check(words, classify, word => word[1]).size
  left = blocksort.check_with(sorted, classify, (a, b) => a[1] < b[1]).size
  Console.print("{sorted.join(" ")} {is_same} {found} {left} {comparisons > 0}")
}
END

stet release
test "$(out/main)" = "ya zb #c xc true 1 0 true"

cat > src/main.stet <<'END'
import local/blocksort { Names, Tag }

fn classify(word: Str) -> Tag { Tag { kind: if word[0] == '#' { :note } else { :entry } } }

fn names(word: Str) -> Names { Names { sets: [word[..1]] } }

fn main() {
  words = "#c xc xa zb".words().list()
  var asked = 0, comparisons = 0
  sorted = blocksort.sort_linked_with(words, classify, word => {
    asked += 1
    names(word)
  }, (a, b) => {
    comparisons += 1
    a[1] < b[1]
  })

  is_same = sorted == blocksort.sort_linked(words, classify, names, word => word[1])
  found = blocksort.check_linked(words, classify, names, word => word[1]).size
  left = blocksort.check_linked_with(sorted, classify, names, (a, b) => a[1] < b[1]).size
  Console.print("{sorted.join(" ")} {is_same} {found} {left} {asked} {comparisons > 0}")
}
END

stet release
test "$(out/main)" = "zb #c xc xa true 1 0 3 true"
