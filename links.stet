// Finds the links between items, and then between siblings. One name can link every item to every
// other, so only the nearest links are listed, and the rest follow from those.

part proofs/links, proofs/sibling_links

import ./blocksort { Block, Names, Tag }
import ./reading { are_linked, are_linked_blocks, are_named, holds, mentions, sets }
import ./runs {
  Run, are_apart, are_nested, are_runs, are_siblings, end_of, is_run, slot_of, start_of,
}

// For each position, some earlier ones that it's linked to.
pub type Links = List<List<Size>>

// The last item that set a name, and those that have used it since.
type Mentions { setter: Size? = none, users: List<Size> = [] }

// Links each mention of a name to its last setting, and each setting to the uses since the last.
pub fn link_items(names: [Names]) -> Links {
  claim covers_items(names, result)

  var links = Links(), latest = Map<Text, Mentions>()
  for at in 0..names.size {
    invariant links.size == at and is_up_to_date(names, latest, at, at)

    links.push(link_item(names, at, edit latest))
  }

  links
}

fn link_item(names: [Names], at: Size, edit latest: Map<Text, Mentions>) -> List<Size> {
  proved require at < names.size and is_up_to_date(names, latest, at, at)
  claim is_up_to_date(names, latest, at + 1, at + 1)
  claim covers(result, at, (a, b) => are_linked(names, a, b))

  var earlier = List<Size>()
  for done, name in names[at].uses {
    // The uses are read first, so none of them finds this item as its name's setter.
    invariant has_read_uses(names, at, done, latest, earlier)

    spec (last, last_earlier) = (latest, earlier)
    latest.get_or_insert(name, Mentions {}).add_use(at, edit earlier)
    proof next_use_is_read(names, at, done, last, last_earlier, latest, earlier)
  }

  for done, name in names[at].sets {
    invariant has_read_settings(names, at, done, latest, earlier)

    spec (last, last_earlier) = (latest, earlier)
    latest.get_or_insert(name, Mentions {}).add_setting(at, edit earlier)
    proof next_setting_is_read(names, at, done, last, last_earlier, latest, earlier)
  }

  earlier
}

fn Mentions.add_use(edit self, at: Size, edit earlier: List<Size>) {
  claim has_added_use(at, old self, old earlier, self, earlier)

  if @setter is some(setter) { earlier.push(setter) }
  @users.push(at)
}

fn Mentions.add_setting(edit self, at: Size, edit earlier: List<Size>) {
  claim has_added_setting(at, old self, old earlier, self, earlier)

  if @setter is some(setter) and setter != at { earlier.push(setter) }
  for user in @users {
    if user != at { earlier.push(user) }
  }

  @setter = at
  @users.clear()
}

// Where one block of a run gives way to the next, with the start and the slot of the later one.
type Seam { at: Size, run: Size, slot: Size }

// Returns the links between each run's blocks, given those between items.
//
// Two items are in different blocks of at most one run. It's the outermost of the runs that have a
// seam between them, and so the last in `runs`. A binary search finds it, however deep they are.
internal fn link_siblings(runs: [Run], item_links: [List<Size>]) -> List<Links> {
  proved require are_within(runs, item_links.size)
  claim has_joined(runs, item_links, item_links.size, result)

  seams = find_seams(runs, item_links.size)
  var links = runs.map(run => List.filled(run.blocks.size, List<Size>()))

  // The seams so far whose runs are later than those of all seams since.
  var outermost = List<Seam>()
  for at, earlier in item_links {
    invariant has_joined(runs, item_links, at, links) and are_outermost(runs, at, outermost)

    if seams[at] is some(seam) { add_seam(edit outermost, seam) }
    for done, other in earlier {
      invariant has_joined(runs, item_links, at, links)
      invariant every seen in earlier[..done] { is_joined(runs, seen, at, links) }

      proof search_finds_the_run(
        runs,
        outermost,
        other,
        at,
        outermost.partition_point(each => each.at <= other),
      )
      seam = outermost.get(outermost.partition_point(each => each.at <= other)) else continue
      blocks = runs[seam.run].blocks
      if blocks[0].start <= other and at < blocks[seam.slot].end {
        links[seam.run][seam.slot].push(blocks.partition_point(block => block.end <= other))
      }
    }
  }

  links
}

// Returns the seam at each position, if there is one.
fn find_seams(runs: [Run], size: Size) -> List<Seam?> {
  proved require are_within(runs, size)
  claim result.size == size and has_seams(runs, runs.size, result)

  var seams = List<Seam?>.filled(size, none)
  for index, run in runs {
    for slot in 1..run.blocks.size {
      invariant seams.size == size and has_seams(runs, index, seams)
      invariant every done in 1..slot { has_seam(runs, index, done, seams) }

      at = run.blocks[slot].start
      seams[at] = Seam { at, run: index, slot }
    }
  }

  seams
}

fn add_seam(edit outermost: List<Seam>, seam: Seam) {
  claim has_added_seam(old outermost, seam, outermost)

  while outermost.last() is some(last) and last.run <= seam.run { _ = outermost.pop() }
  outermost.push(seam)
}

// The claims are written in terms of these definitions.

// Whether `earlier` has only links of `b`, and enough that keeping them keeps all of its links.
pub spec fn covers(earlier: [Size], b: Int, is_link: fn(Int, Int) -> Bool) -> Bool {
  (every a in earlier { a < b and is_link(a, b) }) and every a in 0..b {
    if is_link(a, b) { leads_back(earlier, a, is_link) }
  }
}

// Whether `earlier` has `a`, or something later that's linked to it.
pub spec fn leads_back(earlier: [Size], a: Int, is_link: fn(Int, Int) -> Bool) -> Bool {
  any near in earlier { near == a or (a < near and is_link(a, near)) }
}

pub spec fn covers_items(names: [Names], links: [List<Size>]) -> Bool {
  links.size == names.size
    and every b, earlier in links { covers(earlier, b, (x, y) => are_linked(names, x, y)) }
}

pub spec fn covers_run(names: [Names], blocks: [Block], links: [List<Size>]) -> Bool {
  links.size == blocks.size and every slot, earlier in links {
    covers(earlier, slot, (i, j) => are_linked_slots(names, blocks, i, j))
  }
}

pub spec fn are_linked_slots(names: [Names], blocks: [Block], i: Int, j: Int) -> Bool {
  0 <= i < j < blocks.size and are_linked_blocks(names, blocks[i], blocks[j])
}
