// Shows that someone who reads the output afresh finds the same links, and no block that could
// rise.

part of rereading

// An entry or a continuation is still in each block that it was in.
proof fn named_item_keeps_block(
  tags: [Tag],
  targets: [Int],
  output: [Tag],
  block: Block,
  moved: Block,
  at: Int,
) {
  require is_safe_move(tags, targets, output), is_block(tags, block), is_block(output, moved)
  require moved.entry == targets[block.entry],
    holds(block, at),
    tags[at].kind is :entry | :continuation
  claim holds(moved, targets[at])

  belonging_is_kept(tags, targets, output, at, block.entry)
}

proof fn blocks_stay_linked(
  tags: [Tag],
  names: [Names],
  targets: [Int],
  output: [Tag],
  output_names: [Names],
  first: Block,
  second: Block,
  moved_first: Block,
  moved_second: Block,
) {
  require is_safe_move(tags, targets, output),
    are_named(tags, names),
    is_placed(names, targets, output_names)
  require is_block(tags, first),
    is_block(tags, second),
    is_block(output, moved_first),
    is_block(output, moved_second)
  require moved_first.entry == targets[first.entry], moved_second.entry == targets[second.entry]
  claim if are_linked_blocks(names, first, second) {
    are_linked_blocks(output_names, moved_first, moved_second)
  }

  prove every a in first.start..first.end {
    every b in second.start..second.end {
      if are_linked(names, a, b) { are_linked_blocks(output_names, moved_first, moved_second) }
    }
  } by {
    named_item_keeps_block(tags, targets, output, first, moved_first, a)
    named_item_keeps_block(tags, targets, output, second, moved_second, b)
  }
}

// A block between two siblings, and at their depth, is a sibling of both.
proof fn between_is_a_sibling(tags: [Tag], first: Block, between: Block, second: Block) {
  require may_trade(tags, first, second),
    is_block(tags, between),
    first.entry < between.entry < second.entry
  require depth_at(tags, between.entry) == depth_at(tags, first.entry)
  claim may_trade(tags, first, between) and may_trade(tags, between, second)
}

// What a block was waiting for now lies between the two, or is the first of them.
proof fn awaited_block_is_in_the_way<T>(
  items: [T],
  tags: [Tag],
  selection: Selection,
  names: [Names],
  before: fn(T, T) -> Bool,
  targets: [Int],
  output: [T],
  output_tags: [Tag],
  output_names: [Names],
  awaited: Block,
  waiting: Block,
  first: Block,
  second: Block,
) {
  require is_safe_move(tags, targets, output_tags), is_placed(items, targets, output)
  require are_named(tags, names), is_placed(names, targets, output_names)
  require holds_back(items, tags, selection, names, before, awaited, waiting),
    may_trade_in(output_tags, selection, first, second)
  require first.entry <= targets[awaited.entry] < targets[waiting.entry] == second.entry
  claim not could_rise(output, output_tags, selection, output_names, before, first, second)

  between = if targets[awaited.entry] == first.entry {
    first
  } else {
    block_of(output_tags, targets[awaited.entry])
  }

  blocks_stay_linked(
    tags, names, targets, output_tags, output_names, awaited, waiting, between, second,
  )
  if between.entry != first.entry { between_is_a_sibling(output_tags, first, between, second) }
}

proof fn output_is_in_linked_order<T>(
  items: [T],
  tags: [Tag],
  selection: Selection,
  names: [Names],
  before: fn(T, T) -> Bool,
  targets: [Int],
  output: [T],
  output_tags: [Tag],
  output_names: [Names],
) {
  require is_safe_move(tags, targets, output_tags), is_placed(items, targets, output)
  require are_named(tags, names), is_placed(names, targets, output_names)
  require keeps_outside(selection, targets)
  require gives_turns(items, tags, selection, names, before, targets)
  claim is_in_linked_order(output, output_tags, selection, output_names, before)

  prove every first: Block {
    every second: Block {
      if may_trade_in(output_tags, selection, first, second)
          and before(output[second.entry], output[first.entry]) {
        not could_rise(output, output_tags, selection, output_names, before, first, second)
      }
    }
  } by {
    (a, b) = (source_of(targets, first.entry), source_of(targets, second.entry))
    selected_block_was_selected(tags, selection, targets, output_tags, a, first)
    selected_block_was_selected(tags, selection, targets, output_tags, b, second)
    if a < b {
      uncrossed_siblings_were_siblings(tags, targets, output_tags, a, b, second)
    } else {
      crossed_siblings_were_siblings(tags, targets, output_tags, b, a)
    }

    waiting = block_of(tags, b)
    prove every awaited: Block {
      if holds_back(items, tags, selection, names, before, awaited, waiting)
          and first.entry <= targets[awaited.entry] {
        not could_rise(output, output_tags, selection, output_names, before, first, second)
      }
    } by {
      awaited_block_is_in_the_way(
        items, tags, selection, names, before, targets, output, output_tags, output_names, awaited,
        waiting, first, second,
      )
    }
  }
}

pub proof fn targets_give_linked_sort<T>(
  items: [T],
  classify: fn(T) -> Tag,
  selection: Selection,
  names: fn(T) -> Names,
  named: [Names],
  before: fn(T, T) -> Bool,
  targets: [Int],
  output: [T],
) {
  tags = items.map(classify)

  require named == names_in(items, classify, names)
  require items.size <= Size.max_items(), is_placed(items, targets, output)
  require does_no_harm(tags, selection, targets), keeps_links(named, targets)
  require if is_order(items, tags, before) {
    gives_turns(items, tags, selection, named, before, targets)
  }

  require if is_order(items, tags, before)
      and is_in_linked_order(items, tags, selection, named, before) {
    every at, to in targets { to == at }
  }

  claim is_linked_sort(items, classify, selection, names, before, output)

  if is_order(items, tags, before) {
    (output_tags, output_names) = (output.map(classify), names_in(output, classify, names))
    output_has_an_order(items, tags, before, targets, output, output_tags)
    output_is_in_linked_order(
      items, tags, selection, named, before, targets, output, output_tags, output_names,
    )
  }
}
