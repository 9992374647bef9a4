// The rules that the package is proved to keep. They speak of `targets`, which gives each input
// item's position in the output. They share no code with what they judge.

import ./blocksort { Tag }

// Each item has a position of its own.
pub spec fn is_placement(targets: [Int]) -> Bool {
  (every to in targets { 0 <= to < targets.size }) and targets.all_distinct(to => to)
}

pub spec fn respects_barriers(tags: [Tag], targets: [Int]) -> Bool {
  tags.size == targets.size and every barrier, tag in tags {
    if tag.kind is :barrier {
      targets[barrier] == barrier and every at, to in targets { (to < barrier) == (at < barrier) }
    }
  }
}

// Whether `output` is `items`, moved in a way that keeps all of the rules here.
pub spec fn is_safely_moved<T: Exact>(items: [T], tags: [Tag], output: [T]) -> Bool {
  any targets: List<Int> { is_placed(items, targets, output) and is_safe(tags, targets) }
}

pub spec fn is_safe(tags: [Tag], targets: [Int]) -> Bool {
  is_placement(targets) and respects_barriers(tags, targets)
}

pub spec fn is_placed<T: Exact>(items: [T], targets: [Int], output: [T]) -> Bool {
  output.size == items.size
    and targets.size == items.size
    and every at, to in targets { 0 <= to < output.size and identical(output[to], items[at]) }
}
