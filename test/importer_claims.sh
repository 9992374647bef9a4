#!/bin/sh
# A program can rest a claim of its own on the package's. Those are then proved again for its items
# and keys, where the proofs that the package has saved are no help.
set -eu
. test/common/new_app.sh

cat > src/main.stet <<'END'
import local/blocksort { Names, Tag }

data Line { tag: Tag, names: Names, rank: Int }

fn comes_out_in_order(lines: [Line]) -> Bool {
  claim result

  plain = blocksort.sort(lines, line => line.tag, line => line.rank)
  linked = blocksort.sort_linked(lines, line => line.tag, line => line.names, line => line.rank)
  blocksort.check(plain, line => line.tag, line => line.rank).is_empty()
    and blocksort.check_linked(linked, line => line.tag, line => line.names, line => line.rank) == []
}

fn main() { Console.print("{comes_out_in_order([])}") }
END

stet prove --thorough
