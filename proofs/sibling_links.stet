// Shows that the links that are listed between siblings stand for all of them.

part of links

// The part of `are_runs` that can be said without the tags, which `link_siblings` isn't given.
pub spec fn are_within(runs: [Run], size: Int) -> Bool {
  are_nested(runs) and every run in runs {
    run.blocks.size > 1 and are_apart(run.blocks) and end_of(run.blocks) <= size
  }
}

spec fn Seam.is_real(self, runs: [Run]) -> Bool {
  @run < runs.size and 0 < @slot < runs[@run].blocks.size and runs[@run].blocks[@slot].start == @at
}

spec fn has_seam(runs: [Run], index: Int, slot: Int, seams: [Seam?]) -> Bool {
  0 <= index < runs.size
    and 0 <= slot < runs[index].blocks.size
    and runs[index].blocks[slot].start < seams.size
    and seams[runs[index].blocks[slot].start] is some(seam)
    and seam.run == index
}

// Whether the seams are real, and include all those of the first `done` runs.
spec fn has_seams(runs: [Run], done: Int, seams: [Seam?]) -> Bool {
  (every at, found in seams {
    if found is some(seam) { seam.at == at and seam.is_real(runs) }
  })
    and every index, run in runs {
      every slot in 1..run.blocks.size {
        if index < done { has_seam(runs, index, slot, seams) }
      }
    }
}

spec fn has_added_seam(last: [Seam], seam: Seam, outermost: [Seam]) -> Bool {
  kept = outermost.size - 1
  0 <= kept <= last.size
    and outermost == last[..kept] + [seam]
    and (kept == 0 or last[kept - 1].run > seam.run)
    and every gone in last[kept..] { gone.run <= seam.run }
}

// Each seam before `end` is in `outermost`, unless that has a later one whose run is no earlier.
spec fn are_outermost(runs: [Run], end: Int, outermost: [Seam]) -> Bool {
  (every seam in outermost { seam.is_real(runs) and seam.at < end })
    and (every j in 0..outermost.size {
      every i in 0..j {
        outermost[i].at < outermost[j].at and outermost[i].run > outermost[j].run
      }
    })
    and every index, run in runs {
      every slot in 1..run.blocks.size {
        if run.blocks[slot].start < end { outranks(outermost, run.blocks[slot].start, index) }
      }
    }
}

spec fn outranks(outermost: [Seam], at: Int, index: Int) -> Bool {
  any seam in outermost { at <= seam.at and index <= seam.run }
}

// Whether two items are in two blocks of a run, at these slots.
spec fn spans(blocks: [Block], i: Int, j: Int, a: Int, b: Int) -> Bool {
  0 <= i < j < blocks.size and holds(blocks[i], a) and holds(blocks[j], b)
}

// If two items are in different blocks of a run, the first seam after `a` is that of the second.
proof fn search_finds_the_run(runs: [Run], outermost: [Seam], a: Int, b: Int, found: Int) {
  require are_nested(runs), every run in runs { are_apart(run.blocks) }
  require are_outermost(runs, b + 1, outermost), 0 <= found <= outermost.size
  require every index, seam in outermost { (seam.at <= a) == (index < found) }
  claim every index, run in runs {
    every j in 0..run.blocks.size {
      every i in 0..j {
        if spans(run.blocks, i, j, a, b) {
          found < outermost.size and outermost[found].run == index and outermost[found].slot == j
        }
      }
    }
  }
}

// Whether a link between two items is listed for the siblings that hold them, if there are any.
spec fn is_joined(runs: [Run], a: Int, b: Int, links: [Links]) -> Bool {
  every index, run in runs {
    every j in 0..run.blocks.size {
      every i in 0..j {
        if spans(run.blocks, i, j, a, b) { lists(links, index, i, j) }
      }
    }
  }
}

spec fn lists(links: [Links], index: Int, i: Int, j: Int) -> Bool {
  0 <= index < links.size
    and 0 <= j < links[index].size
    and any slot in links[index][j] { slot == i }
}

// Whether an item of block `j` has a link to one in block `i`, or in the gap above that.
spec fn has_source(blocks: [Block], item_links: [List<Size>], i: Int, j: Int) -> Bool {
  0 <= j < blocks.size and any b, earlier in item_links {
    holds(blocks[j], b)
      and any a in earlier { a < blocks[j].start and is_in_or_above(blocks, i, a) }
  }
}

spec fn is_in_or_above(blocks: [Block], slot: Int, at: Int) -> Bool {
  0 <= slot < blocks.size
    and start_of(blocks) <= at < blocks[slot].end
    and (slot == 0 or blocks[slot - 1].end <= at)
}

// What `link_siblings` has done once it has read the links of the first `done` items.
pub spec fn has_joined(runs: [Run], item_links: [List<Size>], done: Int, links: [Links]) -> Bool {
  links.size == runs.size
    and (every index, run in runs { links[index].size == run.blocks.size })
    and (every index, run in runs {
      every j, earlier in links[index] {
        every i in earlier { has_source(run.blocks, item_links, i, j) }
      }
    })
    and every b, earlier in item_links {
      every a in earlier {
        if b < done { is_joined(runs, a, b, links) }
      }
    }
}

// The first item of the later block that's linked to `a` leads back to it from outside that block.
proof fn link_leads_back(
  tags: [Tag],
  names: [Names],
  runs: [Run],
  item_links: [List<Size>],
  links: [Links],
  index: Int,
  i: Int,
  j: Int,
  a: Int,
  b: Int,
) {
  require are_named(tags, names), covers_items(names, item_links), 0 <= index < runs.size
  require has_joined(runs, item_links, item_links.size, links)

  blocks = runs[index].blocks

  require is_run(tags, blocks),
    are_siblings(tags, blocks),
    spans(blocks, i, j, a, b),
    are_linked(names, a, b)

  claim leads_back(links[index][j], i, (x, y) => are_linked_slots(names, blocks, x, y))

  decreases b

  if item_links[b].first_where(near => near == a or (a < near and are_linked(names, a, near)))
      is some(near) {
    k = slot_of(tags, blocks, near)
    if k == j {
      link_leads_back(tags, names, runs, item_links, links, index, i, j, a, near)
    } else {
      prove lists(links, index, k, j)
    }
  }
}

pub proof fn runs_are_covered(
  tags: [Tag],
  names: [Names],
  runs: [Run],
  item_links: [List<Size>],
  links: [Links],
) {
  require are_named(tags, names), covers_items(names, item_links)
  require are_runs(tags, runs)
  require has_joined(runs, item_links, item_links.size, links)
  claim links.size == runs.size
  claim every index, run in runs { covers_run(names, run.blocks, links[index]) } by {
    prove every j in 0..run.blocks.size {
      every i in 0..j {
        every a in run.blocks[i].start..run.blocks[i].end {
          every b in run.blocks[j].start..run.blocks[j].end {
            if are_linked(names, a, b) {
              leads_back(links[index][j], i, (x, y) => are_linked_slots(names, run.blocks, x, y))
            }
          }
        }
      }
    } by {
      link_leads_back(tags, names, runs, item_links, links, index, i, j, a, b)
    }
  }
}
