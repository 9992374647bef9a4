// Comparing two entries has to cost no more than reading their keys as far as they differ. A sort
// may compare one entry with every other, so any more than that is quadratic when that entry is
// large, and these run out of time.

import blocksort
import random
import ./lists { as_entry, positions }

const count = 50_000
const large = 1_000_000

type Arrangement = first_belongs_last | middle_belongs_last | halves_swapped | shuffled

data Name { rank: Int, parts: List<Text> }

Name is Ordered

test "the entry that's compared most may be large, whatever the order and the type of key" {
  ranks = ranks_for(each(Arrangement.all))
  busiest = most_compared(ranks)
  names = List.filled_by(count, at => Name {
    rank: ranks[at],
    parts: List.filled(if at == busiest { large } else { 1 }, "part"),
  })

  expected = names.sorted_by(name => name.rank)
  expect_sorted_by(names, expected, name => name.rank.zero_pad(6) + name.parts.join("."))
  expect_sorted_by(names, expected, name => [name.rank.zero_pad(6)] + name.parts)
  expect_sorted_by(names, expected, name => [F64(name.rank)] + name.parts.map(_ => 0.5))
  expect_sorted_by(names, expected, name => (name.rank, name.parts[..]))
  expect_sorted_by(names, expected, name => name)
  expect blocksort.sort_with(names, as_entry, (a, b) => a < b) == expected
}

fn expect_sorted_by<K: Ordered>(names: [Name], expected: [Name], key: fn(Name) -> K) {
  expect blocksort.sort(names, as_entry, key) == expected
  expect blocksort.check(expected, as_entry, key) == []
}

// Returns each entry's position in the output.
fn ranks_for(arrangement: Arrangement) -> List<Int> {
  var ranks = positions(count)
  match arrangement {
    :first_belongs_last => ranks.insert(0, ranks.remove(count - 1))
    :middle_belongs_last => ranks.insert(count / 2, ranks.remove(count - 1))
    :halves_swapped => ranks = ranks[count / 2..] + ranks[..count / 2]
    :shuffled => {
      var rng = random.new(1)
      rng.shuffle(edit ranks)
    }
  }

  ranks
}

fn most_compared(ranks: [Int]) -> Int {
  var comparisons = List.filled(ranks.size, 0)
  _ = blocksort.sort_with(positions(ranks.size), as_entry, (a, b) => {
    comparisons[a] += 1
    comparisons[b] += 1
    ranks[a] < ranks[b]
  })

  comparisons.find_max_by(times => times) else panic("there are entries")
}
