// Definitions and lemmas for the proof of `find_linked_misorders`.

part of checking

// Whether slot `second` could move above slot `first`, going by the links that are listed.
spec fn can_pass(
  links: [List<Size>],
  before: fn(Int, Int) -> Bool,
  first: Int,
  second: Int,
) -> Bool {
  0 <= first < second < links.size
    and before(second, first)
    and (every linked in links[second] { linked < first })
    and every between in first + 1..second { not slots_tie(before, between, second) }
}

spec fn none_can_pass(links: [List<Size>], end: Int, before: fn(Int, Int) -> Bool) -> Bool {
  every second in 0..end {
    every first in 0..second { not can_pass(links, before, first, second) }
  }
}

spec fn is_first_pair(
  links: [List<Size>],
  before: fn(Int, Int) -> Bool,
  slots: (Size, Size)?,
) -> Bool {
  (first, second) = slots else return none_can_pass(links, links.size, before)
  can_pass(links, before, first, second)
    and none_can_pass(links, second, before)
    and every nearer in first + 1..second { not before(second, nearer) }
}

// Each slot before `end` is a peak, or sorts before a later one that is.
spec fn are_peaks(peaks: [Size], end: Int, before: fn(Int, Int) -> Bool) -> Bool {
  (every j, peak in peaks {
    peak < end and every i in 0..j { peaks[i] < peak }
  }) and every slot in 0..end { is_under_peak(peaks, slot, before) }
}

spec fn is_under_peak(peaks: [Size], slot: Int, before: fn(Int, Int) -> Bool) -> Bool {
  any i, peak in peaks {
    (i == 0 or peaks[i - 1] < slot) and (slot == peak or (slot < peak and before(slot, peak)))
  }
}

// All the slots after the last peak that's left sort before `second`.
proof fn last_peak_decides(
  links: [List<Size>],
  before: fn(Int, Int) -> Bool,
  all: [Size],
  peaks: [Size],
  second: Size,
) {
  require second < links.size, peaks.is_prefix_of(all)

  applies = is_slot_order(links.size, before)
    and are_peaks(all, second, before)
    and (every gone in all[peaks.size..] { before(gone, second) })
    and (peaks.is_empty() or not before(peaks[peaks.size - 1], second))
  top = if peaks.is_empty() { -1 } else { peaks[peaks.size - 1] }

  claim if applies { are_peaks(peaks + [second], second + 1, before) }
  claim if applies {
    every slot in top + 1..second { before(slot, second) and not before(second, slot) }
  }

  claim if applies {
    every first in 0..second {
      if can_pass(links, before, first, second) { can_pass(links, before, top, second) }
    }
  }
}

// A block is linked to a sibling from `first` on exactly if one of those is listed.
proof fn passing_is_rising<T>(
  items: [T],
  tags: [Tag],
  selection: Selection,
  names: [Names],
  before: fn(T, T) -> Bool,
  runs: [Run],
  index: Int,
  links: [List<Size>],
  i: Int,
  j: Int,
) {
  require items.size == tags.size, are_selected_runs(tags, selection, runs), 0 <= index < runs.size

  blocks = runs[index].blocks

  require covers_run(names, blocks, links), 0 <= i < j < blocks.size

  claim could_rise(items, tags, selection, names, before, blocks[i], blocks[j])
    == can_pass(links, (a, b) => slot_is_before(items, blocks, before, a, b), i, j)

  run_is_of_neighbors(tags, blocks)
  prove every k in 0..j {
    holds_back(items, tags, selection, names, before, blocks[k], blocks[j])
      == (are_linked_slots(names, blocks, k, j)
        or slots_tie((a, b) => slot_is_before(items, blocks, before, a, b), k, j))
  }

  if could_rise(items, tags, selection, names, before, blocks[i], blocks[j]) {
    prove every k in i + 1..j {
      not holds_back(items, tags, selection, names, before, blocks[k], blocks[j])
    }

    prove every linked in links[j] { are_linked_slots(names, blocks, linked, j) }
  } else if can_pass(links, (a, b) => slot_is_before(items, blocks, before, a, b), i, j) {
    prove every k in i..j { not are_linked_slots(names, blocks, k, j) } by {
      prove not leads_back(links[j], k, (a, b) => are_linked_slots(names, blocks, a, b))
    }

    run_has_all_siblings(tags, selection, runs, index, blocks[i])
    prove every between: Block {
      if may_trade_in(tags, selection, blocks[i], between) {
        not holds_back(items, tags, selection, names, before, between, blocks[j])
      }
    } by {
      prove blocks.has(between)
    }
  }
}

spec fn is_nearest_pair<T>(
  items: [T],
  tags: [Tag],
  selection: Selection,
  names: [Names],
  before: fn(T, T) -> Bool,
  pair: Misorder,
) -> Bool {
  could_rise(items, tags, selection, names, before, pair.first, pair.second)
    and pair.section == section_at(tags, pair.first.start)
    and every nearer: Block {
      if could_rise(items, tags, selection, names, before, nearer, pair.second) {
        nearer.start <= pair.first.start
      }
    }
}

spec fn has_reported(found: [Misorder], section: Int, start: Int) -> Bool {
  any pair in found { pair.section == section and pair.second.start <= start }
}

spec fn is_run_checked<T>(
  items: [T],
  tags: [Tag],
  selection: Selection,
  names: [Names],
  before: fn(T, T) -> Bool,
  run: Run,
  found: [Misorder],
) -> Bool {
  every j, second in run.blocks {
    every i in 0..j {
      if could_rise(items, tags, selection, names, before, run.blocks[i], second) {
        has_reported(found, run.section, second.start)
      }
    }
  }
}

// Nothing false has been reported, and nothing in the first `done` runs has been missed.
spec fn has_checked<T>(
  items: [T],
  tags: [Tag],
  selection: Selection,
  names: [Names],
  before: fn(T, T) -> Bool,
  runs: [Run],
  done: Int,
  found: [Misorder],
) -> Bool {
  0 <= done <= runs.size
    and if is_order(items, tags, before) {
      (every pair in found { is_nearest_pair(items, tags, selection, names, before, pair) })
        and (every j in 0..found.size {
          every i in 0..j { found[i].section < found[j].section }
        })
        and (every pair in found {
          every later in runs[done..] { pair.section <= later.section }
        })
        and every run in runs[..done] {
          is_run_checked(items, tags, selection, names, before, run, found)
        }
    }
}

// Whether `found` is what `keep_earliest` makes of `last`.
spec fn has_recorded(last: [Misorder], pair: Misorder, found: [Misorder]) -> Bool {
  if last.is_empty() or last[last.size - 1].section != pair.section {
    return found == last + [pair]
  }

  found
    == if pair.second.start < last[last.size - 1].second.start {
      last.with_item_at(last.size - 1, pair)
    } else {
      last
    }
}

proof fn next_run_is_checked<T>(
  items: [T],
  tags: [Tag],
  selection: Selection,
  names: [Names],
  before: fn(T, T) -> Bool,
  runs: [Run],
  index: Int,
  links: [List<Size>],
  slots: (Size, Size)?,
  last: [Misorder],
  found: [Misorder],
) {
  require items.size == tags.size, are_selected_runs(tags, selection, runs), 0 <= index < runs.size

  run = runs[index]
  blocks = run.blocks

  require covers_run(names, blocks, links),
    has_checked(items, tags, selection, names, before, runs, index, last)
  require if is_slot_order(blocks.size, (a, b) => slot_is_before(items, blocks, before, a, b)) {
    is_first_pair(links, (a, b) => slot_is_before(items, blocks, before, a, b), slots)
  }

  require if slots is some((i, j)) {
    i < j < blocks.size
      and has_recorded(
        last,
        Misorder { section: run.section, first: blocks[i], second: blocks[j] },
        found,
      )
  } else {
    found == last
  }

  claim has_checked(items, tags, selection, names, before, runs, index + 1, found)

  if not is_order(items, tags, before) { return }
  prove is_slot_order(blocks.size, (a, b) => slot_is_before(items, blocks, before, a, b))
  prove every j in 0..blocks.size {
    every i in 0..j {
      could_rise(items, tags, selection, names, before, blocks[i], blocks[j])
        == can_pass(links, (a, b) => slot_is_before(items, blocks, before, a, b), i, j)
    }
  } by {
    passing_is_rising(items, tags, selection, names, before, runs, index, links, i, j)
  }

  if slots is some((first, second)) {
    pair = Misorder { section: run.section, first: blocks[first], second: blocks[second] }
    run_is_of_neighbors(tags, blocks)
    run_has_all_siblings(tags, selection, runs, index, pair.second)
    prove every nearer: Block {
      if could_rise(items, tags, selection, names, before, nearer, pair.second) {
        nearer.start <= pair.first.start
      }
    } by {
      prove blocks.has(nearer)
    }

    prove is_nearest_pair(items, tags, selection, names, before, pair)
    prove has_reported(found, run.section, pair.second.start)
    prove every kept in last { has_reported(found, kept.section, kept.second.start) }
    prove every kept in found { kept == pair or last.has(kept) }
    prove is_run_checked(items, tags, selection, names, before, run, found)
    prove every done in runs[..index] {
      is_run_checked(items, tags, selection, names, before, done, found)
    }
  }
}

proof fn every_linked_pair_is_covered<T>(
  items: [T],
  tags: [Tag],
  selection: Selection,
  names: [Names],
  before: fn(T, T) -> Bool,
  runs: [Run],
  found: [Misorder],
) {
  require are_selected_runs(tags, selection, runs),
    has_checked(items, tags, selection, names, before, runs, runs.size, found)
  claim if is_order(items, tags, before) {
    is_linked_report(items, tags, selection, names, before, found)
  }

  if not is_order(items, tags, before) { return }
  prove every first: Block {
    every second: Block {
      if could_rise(items, tags, selection, names, before, first, second) {
        has_reported(found, section_at(tags, first.start), second.start)
      }
    }
  } by {
    (index, _, _) = locate(tags, selection, runs, first, second)
    run_is_of_neighbors(tags, runs[index].blocks)
  }
}
