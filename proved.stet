// What backs each promise under "What's proved" in README.md. First come the calls, then the laws
// that compare one call with another, and last some facts about the terms that the rules use.

import ./blocksort { Block, Misorder, Names, Selection, Tag, whole_list }
import ./proofs/rereading { block_of }
import ./reading { is_above, is_block, is_row, is_selected }
import ./rules {
  is_in_order, is_lower, is_moved_with_links, is_order, is_report, is_safely_moved, is_same_outside,
}

// The calls without links ignore `names`, and those by comparison ignore `key`.
pub data Item { id: Int, tag: Tag, names: Names, key: Text }

// The pairs of ids whose first item has to come before their second.
pub type Comparison = Set<(Int, Int)>

spec fn orders(comparison: Comparison, items: [Item]) -> Bool {
  is_order(items, items.map(item => item.tag), (a, b) => comparison.has((a.id, b.id)))
}

// The calls.
//
// A function that takes closures is only proved for the calls that the package makes. These stand
// for any tags, names, Text keys, selection and comparison, even one that isn't an order. So they
// prove the claims in blocksort.stet, which are made of these rules from rules.stet:
//
//   The output holds exactly the input items    is_placed, is_placement
//   What isn't selected stays put               is_same_outside, respects_selection
//   Nothing crosses a barrier                   respects_barriers
//   Every block stays in one piece              respects_blocks
//   Only siblings trade places                  only_siblings_cross
//   Each item keeps its parent or its entry     keeps_owners
//   Notes and spacers keep their places         keeps_rows, keeps_gaps, leaves_the_rest
//   Linked items keep their order               keeps_links, keeps_meaning
//   Siblings come out in order                  orders_siblings, or with links gives_turns
//   Checking reports the right pairs            is_report, or with links is_linked_report

// No call panics, and every call ends.

pub fn sort_by_any_keys(items: [Item], selection: Selection) -> List<Item> {
  claim never panics
  claim terminates

  blocksort.sort(items, item => item.tag, item => item.key, selection)
}

pub fn sort_by_any_comparison(
  items: [Item],
  comparison: Comparison,
  selection: Selection,
) -> List<Item> {
  claim never panics
  claim terminates

  blocksort.sort_with(items, item => item.tag, (a, b) => comparison.has((a.id, b.id)), selection)
}

pub fn check_by_any_keys(items: [Item], selection: Selection) -> List<Misorder> {
  claim never panics
  claim terminates

  blocksort.check(items, item => item.tag, item => item.key, selection)
}

pub fn check_by_any_comparison(
  items: [Item],
  comparison: Comparison,
  selection: Selection,
) -> List<Misorder> {
  claim never panics
  claim terminates

  blocksort.check_with(items, item => item.tag, (a, b) => comparison.has((a.id, b.id)), selection)
}

pub fn sort_linked_by_any_keys(items: [Item], selection: Selection) -> List<Item> {
  claim never panics
  claim terminates

  blocksort.sort_linked(items, item => item.tag, item => item.names, item => item.key, selection)
}

pub fn sort_linked_by_any_comparison(
  items: [Item],
  comparison: Comparison,
  selection: Selection,
) -> List<Item> {
  claim never panics
  claim terminates

  blocksort.sort_linked_with(
    items,
    item => item.tag,
    item => item.names,
    (a, b) => comparison.has((a.id, b.id)),
    selection,
  )
}

pub fn check_linked_by_any_keys(items: [Item], selection: Selection) -> List<Misorder> {
  claim never panics
  claim terminates

  blocksort.check_linked(items, item => item.tag, item => item.names, item => item.key, selection)
}

pub fn check_linked_by_any_comparison(
  items: [Item],
  comparison: Comparison,
  selection: Selection,
) -> List<Misorder> {
  claim never panics
  claim terminates

  blocksort.check_linked_with(
    items,
    item => item.tag,
    item => item.names,
    (a, b) => comparison.has((a.id, b.id)),
    selection,
  )
}

// Sorting does no harm even if the comparison changes its mind, as these do by reading out any list
// of answers.

pub fn sort_by_any_answers(
  items: [Item],
  take answers: List<Bool>,
  selection: Selection,
) -> List<Item> {
  claim never panics
  claim terminates
  claim is_permutation(result, items)
  claim is_same_outside(items, selection, result)
  claim is_safely_moved(items, item => item.tag, selection, result)

  blocksort.sort_with(items, item => item.tag, (_, _) => answers.pop() else false, selection)
}

pub fn sort_linked_by_any_answers(
  items: [Item],
  take answers: List<Bool>,
  selection: Selection,
) -> List<Item> {
  claim never panics
  claim terminates
  claim is_permutation(result, items)
  claim is_same_outside(items, selection, result)
  claim is_moved_with_links(items, item => item.tag, selection, item => item.names, result)

  blocksort.sort_linked_with(
    items,
    item => item.tag,
    item => item.names,
    (_, _) => answers.pop() else false,
    selection,
  )
}

// Float keys are sorted and checked rightly too, without links.

pub fn sort_by_floats(items: [(Tag, F64)], selection: Selection) -> List<(Tag, F64)> {
  claim is_permutation(result, items)
  claim is_in_order(result, result.map(item => item.0), selection, (a, b) => is_lower(a.1, b.1))

  blocksort.sort(items, item => item.0, item => item.1, selection)
}

pub fn check_by_floats(items: [(Tag, F64)], selection: Selection) -> List<Misorder> {
  claim is_report(items, items.map(item => item.0), selection, (a, b) => is_lower(a.1, b.1), result)

  blocksort.check(items, item => item.0, item => item.1, selection)
}

// The laws.

// Sorting the same selection again changes nothing.

pub fn sorting_by_keys_again_changes_nothing(items: [Item], selection: Selection) -> Bool {
  claim result

  once = sort_by_any_keys(items, selection)
  sort_by_any_keys(once, selection) == once
}

pub fn sorting_again_changes_nothing(
  items: [Item],
  comparison: Comparison,
  selection: Selection,
) -> Bool {
  claim if orders(comparison, items) { result }

  once = sort_by_any_comparison(items, comparison, selection)
  sort_by_any_comparison(once, comparison, selection) == once
}

pub fn sorting_linked_by_keys_again_changes_nothing(items: [Item], selection: Selection) -> Bool {
  claim result

  once = sort_linked_by_any_keys(items, selection)
  sort_linked_by_any_keys(once, selection) == once
}

pub fn sorting_linked_again_changes_nothing(
  items: [Item],
  comparison: Comparison,
  selection: Selection,
) -> Bool {
  claim if orders(comparison, items) { result }

  once = sort_linked_by_any_comparison(items, comparison, selection)
  sort_linked_by_any_comparison(once, comparison, selection) == once
}

// Checking a selection reports nothing exactly when sorting it would change nothing.

pub fn checking_by_keys_agrees_with_sorting(items: [Item], selection: Selection) -> Bool {
  claim result

  check_by_any_keys(items, selection).is_empty() == (sort_by_any_keys(items, selection) == items)
}

pub fn checking_agrees_with_sorting(
  items: [Item],
  comparison: Comparison,
  selection: Selection,
) -> Bool {
  claim if orders(comparison, items) { result }

  check_by_any_comparison(items, comparison, selection).is_empty()
    == (sort_by_any_comparison(items, comparison, selection) == items)
}

pub fn checking_linked_by_keys_agrees_with_sorting(items: [Item], selection: Selection) -> Bool {
  claim result

  check_linked_by_any_keys(items, selection).is_empty()
    == (sort_linked_by_any_keys(items, selection) == items)
}

pub fn checking_linked_agrees_with_sorting(
  items: [Item],
  comparison: Comparison,
  selection: Selection,
) -> Bool {
  claim if orders(comparison, items) { result }

  check_linked_by_any_comparison(items, comparison, selection).is_empty()
    == (sort_linked_by_any_comparison(items, comparison, selection) == items)
}

// The facts about terms, which show that the rules apply as widely as README.md says.

// Text keys are always an order, so for them the rules have no condition.
pub proof fn keys_are_an_order(items: [Item]) {
  claim is_order(items, items.map(item => item.tag), (a, b) => is_lower(a.key, b.key))
}

// Floats are an order too, once a NaN is put last.
pub proof fn floats_are_an_order(items: [(Tag, F64)]) {
  claim is_order(items, items.map(item => item.0), (a, b) => is_lower(a.1, b.1))
}

// The rules about blocks would say nothing of an entry that had none.
pub proof fn every_entry_has_a_block(tags: [Tag], entry: Size) {
  require tags.size <= Size.largest(), entry < tags.size, tags[entry].kind is :entry
  claim any block: Block { block.entry == entry and is_block(tags, block) }

  prove is_block(tags, block_of(tags, entry))
}

// With this, the rule about rows keeps a note with no depth just above the item that follows it.
pub proof fn a_note_with_no_depth_starts_a_row(tags: [Tag], note: Int, at: Int) {
  require is_above(tags, note, at), at < tags.size, tags[note].depth is none
  claim is_row(tags, note, at)
}

// A selection that covers the list leaves no block out, so the rules then apply to all of them.
pub proof fn the_whole_list_selects_every_block(tags: [Tag], selection: Selection, block: Block) {
  require selection == whole_list or (selection.start <= 0 and tags.size <= selection.end)
  require is_block(tags, block)
  claim is_selected(selection, block)
}
