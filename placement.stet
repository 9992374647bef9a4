// Works out where each item goes, and puts it there.
//
// An item moves by the sum of the distances that the blocks around it move. Those are recorded only
// at each block's two ends, in a list of steps, and added up in one pass. So the work doesn't grow
// with the depth.

part proofs/placement
part proofs/layout
part proofs/shuffles
part proofs/ordering
part proofs/gaps
part proofs/linked
part proofs/linked_ordering

import ./blocksort { Block, Names, Selection, Tag }
import ./links { Links, are_linked_slots, covers_run, link_items, link_siblings, runs_are_covered }
import ./proofs/rereading { safe_moves_keep_owners }
import ./reading {
  are_in_siblings, are_linked, are_named, are_neighbors_in, belongs_to, continues, depth_at,
  ends_block, is_block, is_own_note, is_row, is_selected, may_trade, may_trade_in,
}
import ./rules {
  could_rise, does_no_harm, gives_turns, holds_back, is_in_linked_order, is_in_order, is_order,
  is_placed, is_placement, is_safe, is_waiting, keeps_block, keeps_gap, keeps_gaps, keeps_links,
  keeps_meaning, keeps_rows, lands_before, leaves_the_rest, only_siblings_cross, orders_siblings,
  respects_barriers, respects_blocks, respects_selection,
}
import ./runs {
  Run, are_apart, are_selected_runs, are_siblings, end_of, is_in, is_run, leaves_whole, locate,
  neighbors_are_in_a_run, run_has_all_siblings, run_is_of_neighbors, run_is_unparted, slot_of,
  splits, start_of,
}
import ./selecting { find_selected_runs }
import ./turns {
  follows_keys, follows_links, is_listed, is_ordering, is_slot_order, order_linked, position_in,
  slot_is_before, slots_tie,
}

// Returns each item's position in the output.
pub fn find_targets<T>(
  items: [T],
  tags: [Tag],
  selection: Selection,
  before: fn(T, T) -> Bool,
) -> List<Int> {
  require items.size == tags.size
  claim does_no_harm(tags, selection, result)
  claim if is_order(items, tags, before) { orders_siblings(items, tags, selection, before, result) }
  claim if is_order(items, tags, before) and is_in_order(items, tags, selection, before) {
    every at, to in result { to == at }
  }

  runs = find_selected_runs(tags, selection)
  place_runs(items, tags, selection, before, runs, orders: none)
}

// Like `find_targets`, but linked items keep their order. If this were `pub`, each importer would
// have to prove its `proved require` for its own closures.
internal fn find_linked_targets<T>(
  items: [T],
  tags: [Tag],
  selection: Selection,
  names: [Names],
  before: fn(T, T) -> Bool,
) -> List<Int> {
  require items.size == tags.size == names.size
  proved require are_named(tags, names)
  claim does_no_harm(tags, selection, result)
    and keeps_links(names, result)
    and keeps_meaning(names, result)
  claim if is_order(items, tags, before) {
    gives_turns(items, tags, selection, names, before, result)
  }

  claim if is_order(items, tags, before)
      and is_in_linked_order(items, tags, selection, names, before) {
    every at, to in result { to == at }
  }

  runs = find_selected_runs(tags, selection)
  item_links = link_items(names)
  links = link_siblings(runs, item_links)
  proof runs_are_covered(tags, names, runs, item_links, links)
  var orders = List<List<Size>>()
  for index, run in runs {
    invariant orders.size == index and are_orders(runs, links, orders)
    invariant are_keyed(items, before, runs, links, orders)

    orders.push(order_linked(items, run.blocks, links[index], before))
  }

  targets = place_runs(items, tags, selection, before, runs, orders)
  proof runs_keep_links(tags, selection, names, runs, links, orders, targets)
  proof runs_give_turns(items, tags, selection, names, before, runs, links, orders, targets)
  targets
}

// Returns each item's position in the output. Each run's slots go in the order that `orders` gives,
// or with none, its blocks are sorted by `before`. That's done here, a run at a time, since it's
// slower to hold them all sorted at once. Only the claims use `selection`.
fn place_runs<T>(
  items: [T],
  tags: [Tag],
  selection: Selection,
  before: fn(T, T) -> Bool,
  runs: [Run],
  orders: [List<Size>]?,
) -> List<Int> {
  proved require items.size == tags.size and are_selected_runs(tags, selection, runs)
  proved require if orders is some(given) { fit_runs(runs, given) }
  claim does_no_harm(tags, selection, result) by { safe_moves_keep_owners(tags, result) }
  claim if orders is some(given) { has_placed(runs, given, 0, result) }
  claim if orders is none { has_sorted(items, tags, selection, before, runs, 0, result) }

  var steps = List.filled(tags.size + 1, 0)

  // The order doesn't change the sums, but the proof needs a run to come before those inside it.
  for index, run in reverse runs {
    // The rules hold after each run, and not only at the end.
    invariant has_moved(tags, selection, runs, index, steps)

    // A run stays in the order that it was given, while those inside it move.
    invariant if orders is some(given) { has_placed(runs, given, index, targets_of(steps)) }

    // Or it stays sorted. This is kept apart, so that the rest is proved for any comparison.
    invariant if orders is none {
      has_sorted(items, tags, selection, before, runs, index, targets_of(steps))
    }

    sorted = match orders {
      some(given) => blocks_in_order(run.blocks, given[index])
      none => sorted_blocks(items, run.blocks, before)
    }

    spec earlier = steps
    reorder(edit steps, run, sorted)
    spec (last, targets) = (targets_of(earlier), targets_of(steps))
    proof next_run_is_moved(tags, selection, runs, index, sorted, earlier, steps)
    prove if orders is some(given) { has_placed(runs, given, index, targets) } by {
      next_run_is_placed(runs, orders else [], index, sorted, last, targets)
    }

    prove if orders is none {
      has_sorted(items, tags, selection, before, runs, index, targets)
    } by {
      next_run_is_sorted(items, tags, selection, before, runs, index, sorted, last, targets)
    }
  }

  proof runs_keep_gaps(tags, selection, runs, targets_of(steps))
  add_up(steps)
}

fn blocks_in_order(blocks: [Block], order: [Size]) -> List<Block> {
  proved require is_ordering(order, blocks.size)
  claim result.size == order.size and every at, slot in order { result[at] == blocks[slot] }
  claim is_permutation(result, blocks) by { ordering_permutes(blocks, order, result) }

  order.map(slot => blocks[slot])
}

fn sorted_blocks<T>(items: [T], blocks: [Block], before: fn(T, T) -> Bool) -> List<Block> {
  proved require every block in blocks { block.entry < items.size }
  claim is_permutation(result, blocks)
  claim is_sort_of(items, before, blocks, result)

  var sorted = copy blocks
  sorted.sort_with((a, b) => before(items[a.entry], items[b.entry]))
  sorted
}

// Lays a run's blocks out in their sorted order, with its gaps in their old order between them.
fn reorder(edit steps: [Int], run: Run, sorted: [Block]) {
  proved require can_lay(run.blocks, sorted, steps) and stays_within(steps, steps.size)
  claim has_laid(run.blocks, sorted, sorted.size, old steps, steps, end_of(run.blocks))

  var to = run.blocks[0].start
  for slot, block in sorted {
    // The blocks and gaps so far lie one after another, and end at `to`.
    invariant has_laid(run.blocks, sorted, slot, old steps, steps, to)

    proof laying_stays_within(run.blocks, sorted, slot, old steps, steps, to)
    spec (last_steps, last_to) = (steps, to)
    if slot > 0 {
      to = move(edit steps, run.blocks[slot - 1].end, run.blocks[slot].start, to)
    }

    to = move(edit steps, block.start, block.end, to)
    proof next_slot_is_laid(run.blocks, sorted, slot, old steps, last_steps, last_to, steps)
  }
}

// Moves the items in `start..end` so that they start at `to`, and returns where they then end.
fn move(edit steps: [Int], start: Size, end: Size, to: Size) -> Size {
  proved require start <= end < steps.size

  // Nothing overflows, since no item is ever sent further than a few times the list's length.
  proved require to <= 3 * steps.size and stays_within(steps, 8 * steps.size)
  claim result == to + end - start
  claim every at in 0..steps.size {
    target(steps, at) == target(old steps, at) + if start <= at < end { to - start } else { 0 }
  }

  claim every at in 0..steps.size { at == start or at == end or steps[at] == (old steps)[at] }

  proof steps_are_small(steps, 8 * steps.size)
  distance = to - start
  steps[start] += distance
  steps[end] -= distance
  end + distance
}

// Turns the steps into the targets, in the same memory.
fn add_up(take steps: List<Int>) -> List<Int> {
  proved require stays_within(steps, steps.size)
  claim result == targets_of(old steps)

  _ = steps.pop()  // The last step is past the last item.
  var distance = 0
  for at in 0..steps.size {
    invariant distance == (old steps)[..at].sum() and steps[..at] == targets_of(old steps)[..at]
    invariant every later in at..steps.size { steps[later] == (old steps)[later] }

    prove target(old steps, at) == at + distance + steps[at]
    distance += steps[at]
    steps[at] = at + distance
  }

  steps
}

// Returns copies of the items, each at its target.
pub fn rearranged<T: Copy>(items: [T], targets: [Int]) -> List<T> {
  // This isn't a `proved require`, which each importer would have to prove for its own closures.
  require targets.size == items.size, targets.all(to => 0 <= to < items.size)
  claim if is_placement(targets) { is_placed(items, targets, result) }
  claim if is_placement(targets) { is_permutation(result, items) } by {
    placing_permutes(items, targets, result)
  }

  var sources = List.filled(items.size, 0)
  for source, to in targets { sources[to] = source }

  sources.map(source => items[source])
}
