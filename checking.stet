// Finds the first pair of blocks out of order in each section.

part proofs/checking, proofs/linked_checking

import ./blocksort { Block, Misorder, Names, Selection, Tag }
import ./links {
  are_linked_slots, covers_run, leads_back, link_items, link_siblings, runs_are_covered,
}
import ./reading { are_named, may_trade_in, section_at }
import ./rules {
  could_rise, holds_back, is_in_order, is_linked_report, is_misordered, is_order, is_report,
}
import ./runs {
  Run, are_selected_runs, locate, neighbors_are_in_a_run, run_has_all_siblings, run_is_of_neighbors,
}
import ./selecting { find_selected_runs }
import ./turns { is_slot_order, slot_is_before, slots_tie }

pub fn find_misorders<T>(
  items: [T],
  tags: [Tag],
  selection: Selection,
  before: fn(T, T) -> Bool,
) -> List<Misorder> {
  require items.size == tags.size
  claim is_report(items, tags, selection, before, result)
  claim result.is_empty() == is_in_order(items, tags, selection, before)

  runs = find_selected_runs(tags, selection)
  var found = List<Misorder>()
  for index, run in runs {
    // Nothing false has been reported, and nothing in the runs so far has been missed.
    invariant are_real(items, tags, selection, before, found)
    invariant every done in runs[..index] { is_covered(items, before, found, done) }
    invariant every pair in found {
      every later in runs[index..] { pair.section <= later.section }
    }

    proof run_is_of_neighbors(tags, run.blocks)
    for slot in 1..run.blocks.size {
      (first, second) = (run.blocks[slot - 1], run.blocks[slot])
      if before(items[second.entry], items[first.entry]) {
        keep_earliest(edit found, Misorder { section: run.section, first, second })
        break
      }
    }
  }

  proof every_misorder_is_covered(items, tags, selection, before, runs, found)
  found
}

// Like `find_misorders`, but a block is only out of order with one that it could move above.
internal fn find_linked_misorders<T>(
  items: [T],
  tags: [Tag],
  selection: Selection,
  names: [Names],
  before: fn(T, T) -> Bool,
) -> List<Misorder> {
  require items.size == tags.size == names.size
  proved require are_named(tags, names)
  claim if is_order(items, tags, before) {
    is_linked_report(items, tags, selection, names, before, result)
  }

  runs = find_selected_runs(tags, selection)
  item_links = link_items(names)
  links = link_siblings(runs, item_links)
  proof runs_are_covered(tags, names, runs, item_links, links)
  var found = List<Misorder>()
  for index, run in runs {
    invariant has_checked(items, tags, selection, names, before, runs, index, found)

    spec last = found
    slots = first_linked_pair(items, run.blocks, links[index], before)
    if slots is some((first, second)) {
      keep_earliest(edit found, Misorder {
        section: run.section,
        first: run.blocks[first],
        second: run.blocks[second],
      })
    }

    proof next_run_is_checked(
      items,
      tags,
      selection,
      names,
      before,
      runs,
      index,
      links[index],
      slots,
      last,
      found,
    )
  }

  proof every_linked_pair_is_covered(items, tags, selection, names, before, runs, found)
  found
}

// Returns the slots of a run's first pair out of order. A block only has to be tried with the
// nearest one above it that doesn't sort before it. If it can't pass that one, it can pass no more.
fn first_linked_pair<T>(
  items: [T],
  blocks: [Block],
  links: [List<Size>],
  before: fn(T, T) -> Bool,
) -> (Size, Size)? {
  proved require links.size == blocks.size and every block in blocks { block.entry < items.size }
  claim if result is some((first, second)) { first < second < blocks.size }
  claim if is_slot_order(blocks.size, (a, b) => slot_is_before(items, blocks, before, a, b)) {
    is_first_pair(links, (a, b) => slot_is_before(items, blocks, before, a, b), result)
  }

  var peaks = List<Size>()  // The slots so far whose blocks sort before none that came since.
  for second, block in blocks {
    invariant every peak in peaks { peak < second }
    invariant if is_slot_order(blocks.size, (a, b) => slot_is_before(items, blocks, before, a, b)) {
      are_peaks(peaks, second, (a, b) => slot_is_before(items, blocks, before, a, b))
        and none_can_pass(links, second, (a, b) => slot_is_before(items, blocks, before, a, b))
    }

    spec all = peaks
    while peaks.last() is some(last) and before(items[blocks[last].entry], items[block.entry]) {
      invariant peaks.is_prefix_of(all)
      invariant every gone in all[peaks.size..] {
        slot_is_before(items, blocks, before, gone, second)
      }

      _ = peaks.pop()
    }

    proof last_peak_decides(
      links,
      (a, b) => slot_is_before(items, blocks, before, a, b),
      all,
      peaks,
      second,
    )
    if peaks.last() is some(first)
        and links[second].all(linked => linked < first)
        and before(items[block.entry], items[blocks[first].entry]) {
      return (first, second)
    }

    peaks.push(second)
  }

  none
}

// A run comes after the runs inside it, so a later run may have the earlier pair.
fn keep_earliest(edit found: List<Misorder>, misorder: Misorder) {
  if edit found.last() is some(last) and last.section == misorder.section {
    if misorder.second.start < last.second.start { last = misorder }
  } else {
    found.push(misorder)
  }
}
