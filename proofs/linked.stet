// Shows that `find_linked_targets` puts each run in the order of its turns, and so keeps every
// link.

part of placement

// Whether each run has an order of its slots.
spec fn fit_runs(runs: [Run], orders: [List<Size>]) -> Bool {
  orders.size == runs.size
    and every index, run in runs { is_ordering(orders[index], run.blocks.size) }
}

// Whether these are orders for the first runs, which keep the links that are listed.
spec fn are_orders(runs: [Run], links: [Links], orders: [List<Size>]) -> Bool {
  orders.size <= runs.size == links.size and every index, order in orders {
    is_ordering(order, runs[index].blocks.size) and follows_links(links[index], order)
  }
}

spec fn places_run(blocks: [Block], order: [Size], targets: [Int]) -> Bool {
  every i, a in blocks {
    every j, b in blocks {
      a.entry < targets.size
        and b.entry < targets.size
        and (targets[a.entry] < targets[b.entry]) == (position_in(order, i) < position_in(order, j))
    }
  }
}

spec fn is_unchanged(order: [Size]) -> Bool {
  every at, slot in order { slot == at }
}

// The runs from `from` on are in their orders, and nothing has moved if those change nothing.
spec fn has_placed(runs: [Run], orders: [List<Size>], from: Int, targets: [Int]) -> Bool {
  orders.size == runs.size
    and (every index, run in runs {
      if from <= index { places_run(run.blocks, orders[index], targets) }
    })
    and if every order in orders { is_unchanged(order) } {
      every at, to in targets { to == at }
    }
}

proof fn ordering_permutes(blocks: [Block], order: [Size], sorted: [Block]) {
  require is_ordering(order, blocks.size), sorted.size == blocks.size
  require every at, slot in order { sorted[at] == blocks[slot] }
  claim is_permutation(sorted, blocks)

  placing_permutes(sorted, order.map(slot => Int(slot)), blocks)
}

proof fn next_run_is_placed(
  runs: [Run],
  orders: [List<Size>],
  index: Int,
  sorted: [Block],
  last: [Int],
  targets: [Int],
) {
  require has_ordered(runs, index, sorted, last, targets), has_placed(runs, orders, index + 1, last)

  (blocks, order) = (runs[index].blocks, orders[index])

  require is_ordering(order, blocks.size), sorted.size == blocks.size
  require every at, slot in order { sorted[at] == blocks[slot] }

  claim has_placed(runs, orders, index, targets)
}

// An order that keeps the links that are listed keeps the others too.
proof fn order_keeps_link(
  names: [Names],
  blocks: [Block],
  links: [List<Size>],
  order: [Size],
  i: Int,
  j: Int,
) {
  require covers_run(names, blocks, links),
    follows_links(links, order),
    are_linked_slots(names, blocks, i, j)
  claim position_in(order, i) < position_in(order, j)
  decreases j

  if links[j].first_where(
    near => near == i or (i < near and are_linked_slots(names, blocks, i, near))
  ) is some(near) and near != i {
    order_keeps_link(names, blocks, links, order, i, near)
  }
}

// Two siblings keep their order unless both are selected.
proof fn unselected_block_is_uncrossed(
  tags: [Tag],
  selection: Selection,
  targets: [Int],
  first: Block,
  second: Block,
) {
  require is_safe(tags, targets), respects_selection(tags, selection, targets)
  require may_trade(tags, first, second), not may_trade_in(tags, selection, first, second)
  claim targets[first.entry] < targets[second.entry]

  // One of the blocks has an item outside the selection, and nothing that moves gets past that.
  prove every at, to in targets { to == at or selection.start <= to < selection.end } by {
    prove to == at or targets[to] != to
  }
}

proof fn runs_keep_links(
  tags: [Tag],
  selection: Selection,
  names: [Names],
  runs: [Run],
  links: [Links],
  orders: [List<Size>],
  targets: [Int],
) {
  require are_named(tags, names), are_selected_runs(tags, selection, runs), is_safe(tags, targets)
  require respects_selection(tags, selection, targets)
  require are_orders(runs, links, orders), has_placed(runs, orders, 0, targets)
  require every index, run in runs { covers_run(names, run.blocks, links[index]) }
  claim keeps_links(names, targets)

  prove every first: Block {
    every second: Block {
      every a in first.start..first.end {
        every b in second.start..second.end {
          if may_trade(tags, first, second) and are_linked(names, a, b) { targets[a] < targets[b] }
        }
      }
    }
  } by {
    if may_trade_in(tags, selection, first, second) {
      (index, i, j) = locate(tags, selection, runs, first, second)
      order_keeps_link(names, runs[index].blocks, links[index], orders[index], i, j)
    } else {
      unselected_block_is_uncrossed(tags, selection, targets, first, second)
    }
  }
}
