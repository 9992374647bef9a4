// Shows that linked siblings take their turns, and that none moves if none could rise.

part of placement

spec fn are_keyed<T>(
  items: [T],
  before: fn(T, T) -> Bool,
  runs: [Run],
  links: [Links],
  orders: [List<Size>],
) -> Bool {
  orders.size <= runs.size == links.size and every index, order in orders {
    blocks = runs[index].blocks
    if is_slot_order(blocks.size, (a, b) => slot_is_before(items, blocks, before, a, b)) {
      follows_keys(links[index], (a, b) => slot_is_before(items, blocks, before, a, b), order)
    }
  }
}

// What `gives_turns` says, for the slots of one run.
spec fn turns_run<T>(
  items: [T],
  tags: [Tag],
  selection: Selection,
  names: [Names],
  before: fn(T, T) -> Bool,
  blocks: [Block],
  order: [Size],
) -> Bool {
  every i in 0..blocks.size {
    every j in 0..blocks.size {
      (if holds_back(items, tags, selection, names, before, blocks[i], blocks[j]) {
        position_in(order, i) < position_in(order, j)
      })
        and if position_in(order, i) < position_in(order, j)
            and slot_is_before(items, blocks, before, j, i) {
              any k in 0..j {
                holds_back(items, tags, selection, names, before, blocks[k], blocks[j])
                  and position_in(order, i) <= position_in(order, k)
              }
            }
    }
  }
}

proof fn order_turns_run<T>(
  items: [T],
  tags: [Tag],
  selection: Selection,
  names: [Names],
  before: fn(T, T) -> Bool,
  blocks: [Block],
  links: [List<Size>],
  order: [Size],
) {
  require items.size == tags.size, is_run(tags, blocks), are_siblings(tags, blocks)
  require every block in blocks { is_selected(selection, block) }
  require covers_run(names, blocks, links), follows_links(links, order)
  require follows_keys(links, (a, b) => slot_is_before(items, blocks, before, a, b), order)
  claim turns_run(items, tags, selection, names, before, blocks, order)

  run_is_of_neighbors(tags, blocks)
  prove every j in 0..blocks.size {
    every i in 0..blocks.size {
      holds_back(items, tags, selection, names, before, blocks[i], blocks[j])
        == (i < j
          and (are_linked_slots(names, blocks, i, j)
            or slots_tie((a, b) => slot_is_before(items, blocks, before, a, b), i, j)))
    }
  }

  prove every j in 0..blocks.size {
    every i in 0..j {
      if are_linked_slots(names, blocks, i, j) { position_in(order, i) < position_in(order, j) }
    }
  } by {
    order_keeps_link(names, blocks, links, order, i, j)
  }

  prove every j in 0..blocks.size {
    every i in 0..j {
      if is_listed(links, i, j) { are_linked_slots(names, blocks, i, j) }
    }
  }
}

// The first block that moved up would have risen above the one whose turn it took.
proof fn run_in_order_is_unchanged<T>(
  items: [T],
  tags: [Tag],
  selection: Selection,
  names: [Names],
  before: fn(T, T) -> Bool,
  runs: [Run],
  index: Int,
  order: [Size],
) {
  require items.size == tags.size, are_selected_runs(tags, selection, runs), 0 <= index < runs.size

  blocks = runs[index].blocks

  require is_ordering(order, blocks.size),
    turns_run(items, tags, selection, names, before, blocks, order)
  require is_in_linked_order(items, tags, selection, names, before)

  claim is_unchanged(order)

  if range_list(0, order.size).find_where(at => order[at] != at) is some(i) {
    j = order[i]
    prove every k in 0..i { order[k] == k and position_in(order, k) == k }
    prove i < j and position_in(order, j) == i
    prove every k in i..j { i < position_in(order, k) }
    prove every k in i..j {
      not holds_back(items, tags, selection, names, before, blocks[k], blocks[j])
    }

    prove not slot_is_before(items, blocks, before, i, j)
    run_is_of_neighbors(tags, blocks)
    run_has_all_siblings(tags, selection, runs, index, blocks[i])
    prove every between: Block {
      if may_trade_in(tags, selection, blocks[i], between) {
        not holds_back(items, tags, selection, names, before, between, blocks[j])
      }
    } by {
      prove blocks.has(between)
    }

    prove not holds_back(items, tags, selection, names, before, blocks[i], blocks[j])
    prove could_rise(items, tags, selection, names, before, blocks[i], blocks[j])
  }
}

proof fn runs_give_turns<T>(
  items: [T],
  tags: [Tag],
  selection: Selection,
  names: [Names],
  before: fn(T, T) -> Bool,
  runs: [Run],
  links: [Links],
  orders: [List<Size>],
  targets: [Int],
) {
  require items.size == tags.size == targets.size, are_selected_runs(tags, selection, runs)
  require are_orders(runs, links, orders),
    are_keyed(items, before, runs, links, orders),
    has_placed(runs, orders, 0, targets)
  require every index, run in runs { covers_run(names, run.blocks, links[index]) }
  claim if is_order(items, tags, before) {
    gives_turns(items, tags, selection, names, before, targets)
  }

  claim if is_order(items, tags, before)
      and is_in_linked_order(items, tags, selection, names, before) {
    every order in orders { is_unchanged(order) }
  }

  if not is_order(items, tags, before) { return }
  prove every index, run in runs {
    turns_run(items, tags, selection, names, before, run.blocks, orders[index])
  } by {
    prove is_slot_order(run.blocks.size, (a, b) => slot_is_before(items, run.blocks, before, a, b))
    order_turns_run(items, tags, selection, names, before, run.blocks, links[index], orders[index])
  }

  prove every first: Block {
    every second: Block {
      if may_trade_in(tags, selection, first, second) {
        (if holds_back(items, tags, selection, names, before, first, second) {
          targets[first.entry] < targets[second.entry]
        })
          and (if targets[first.entry] < targets[second.entry]
              and before(items[second.entry], items[first.entry]) {
                is_waiting(
                  items,
                  tags,
                  selection,
                  names,
                  before,
                  targets,
                  second,
                  targets[first.entry],
                )
              })
          and if targets[second.entry] < targets[first.entry]
              and before(items[first.entry], items[second.entry]) {
                is_waiting(
                  items,
                  tags,
                  selection,
                  names,
                  before,
                  targets,
                  first,
                  targets[second.entry],
                )
              }
      }
    }
  } by {
    (index, i, j) = locate(tags, selection, runs, first, second)
    slots_take_turns(
      items,
      tags,
      selection,
      names,
      before,
      runs[index].blocks,
      orders[index],
      targets,
      i,
      j,
    )
    slots_take_turns(
      items,
      tags,
      selection,
      names,
      before,
      runs[index].blocks,
      orders[index],
      targets,
      j,
      i,
    )
  }

  if is_in_linked_order(items, tags, selection, names, before) {
    prove every index, order in orders { is_unchanged(order) } by {
      run_in_order_is_unchanged(items, tags, selection, names, before, runs, index, order)
    }
  }
}

proof fn slots_take_turns<T>(
  items: [T],
  tags: [Tag],
  selection: Selection,
  names: [Names],
  before: fn(T, T) -> Bool,
  blocks: [Block],
  order: [Size],
  targets: [Int],
  i: Int,
  j: Int,
) {
  require items.size == tags.size == targets.size, 0 <= i < blocks.size, 0 <= j < blocks.size
  require turns_run(items, tags, selection, names, before, blocks, order),
    places_run(blocks, order, targets)

  (a, b) = (blocks[i].entry, blocks[j].entry)

  claim a < targets.size and b < targets.size
  claim if holds_back(items, tags, selection, names, before, blocks[i], blocks[j]) {
    targets[a] < targets[b]
  }

  claim if targets[a] < targets[b] and before(items[b], items[a]) {
    is_waiting(items, tags, selection, names, before, targets, blocks[j], targets[a])
  }
}
