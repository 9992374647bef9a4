# blocksort
blocksort is a Stet package that sorts the settings or the imports in a file without stranding the comments that explain them. A comment moves with the line below it, and a wrapped value moves with the line above it, while headings and blank lines stay where they were. The package can also check a file, and report what's out of order without moving anything.

It knows no file format. You give it a list of *items*, which are usually lines but may be of any type, and you say what each one is and what to sort by.

## Sorting a file
Add the package to your project with `stet add PATH/TO/blocksort local/blocksort`. Then save this program as src/main.stet, and run `stet run src/main.stet`. Its `classify` says what each line is, and its `key` says what a setting is sorted by.

```stet
import local/blocksort { Tag }

fn classify(line: Str) -> Tag {
  if line.is_blank() { return Tag { kind: :spacer } }
  if line.starts_with("[") { return Tag { kind: :barrier, depth: 0 } }
  if line.starts_with("#") { return Tag { kind: :note } }
  if line[0] is ' ' | '\t' | ']' | '}' { return Tag { kind: :continuation } }
  Tag { kind: :entry }
}

fn key(line: Str) -> Str { line.cut('=').0.trim() }

fn main() {
  lines = "[server]\n# In seconds.\ntimeout = 30\nhosts = alpha,\n  beta".lines()
  for found in blocksort.check(lines, classify, key) {
    Console.print("line {found.second.entry + 1} should come before line {found.first.entry + 1}")
  }

  for line in blocksort.sort(lines, classify, key) { Console.print(line) }
}
```
It reports the settings that are out of order, and then prints the file sorted.
```text
line 4 should come before line 3
[server]
hosts = alpha,
  beta
# In seconds.
timeout = 30
```
This example reads `[headings]`, `#` comments, blank lines and `name = value` settings. A line that begins with a space, a tab, `]` or `}` is a continuation, and stays with the setting above it. Settings are sorted by name, so those of one name keep their order. **It misses any other form,** such as a list whose items aren't indented, or a value that uses another setting (see [Links](#links)).

## The five kinds of item
`classify` returns a `Tag`, whose `kind` is one of these.

| Kind | What it is | Where it goes |
|-|-|-|
| `:entry` | It's something to sort, such as a setting. | It's sorted among the entries around it. |
| `:note` | It explains an entry, as a comment does. | It goes with the entry that follows it, even across spacers. |
| `:continuation` | It's more of an entry, as a wrapped line is. | It goes with the entry above it. |
| `:spacer` | It's spacing, such as a blank line. | It keeps its gap, so one after the second entry is still after the second entry. |
| `:barrier` | It ends a *section*, as a heading does. | It stays at its position, and nothing crosses it, so each section is sorted on its own. |

An entry with its notes and continuations is a *block*. A block moves as one piece, along with any spacer that's inside it.

To keep a file's header at the top, tag it as a barrier, or it will go with the first entry. To sort each paragraph on its own, tag blank lines as barriers.

## Nested entries
A tag may also have a *depth*, as in `Tag { kind: :entry, depth: 2 }`. Depths are only compared, so they may be levels or columns. An entry that's deeper than the one above it is a *child* of that one, and is part of its block. Blocks that have the same parent and the same depth are *siblings*, and a block is only sorted among its siblings. demo/main.stet sorts a file with nested settings.

A block is *open* until an item below it ends it, such as an entry that's no deeper than its own.

| Kind | With a depth | With none |
|-|-|-|
| `:entry` | It's a child of the nearest shallower entry whose block is still open. | It's at depth 0. |
| `:note` | It stays with the block above, if it's deeper than that block's entry. | It's never deeper than an entry. |
| `:continuation` | It ends any deeper blocks first, so a closing bracket can follow its entry's children. | It extends the innermost open block. |
| `:spacer` | The depth is ignored. | It doesn't need one. |
| `:barrier` | It ends the blocks at that depth or deeper. | It ends no block, so children and continuations may follow it. |

A block keeps the notes that follow it for as long as each is deeper than its entry, across spacers but not across a barrier. So a commented-out last child stays under its parent. The next entry's notes begin at the first one that's no deeper than it, and all from there go with it. A deeper note before those, which no block keeps, stays where it is.

A block that has a barrier inside it stays where it is, and its siblings are sorted on each side of it. That's why the first example gives a heading depth 0, which ends every block above it. With no depth, an indented line just below the heading would belong to the last entry of the section before, which then couldn't move. NOTES.md has the other odd cases.

## The calls
| Call | What it does |
|-|-|
| `sort(items, classify, key)` | It returns a new list, with sibling blocks in ascending order of their entries' keys. Ties keep their order, and a key that holds a NaN goes last. |
| `check(items, classify, key)` | It returns a `Misorder` for the first pair of blocks out of order in each section. It's empty if `sort` would move nothing. |
| `sort_with(items, classify, before)` | It does the same as `sort`, where `before(a, b)` says whether entry `a` has to come before entry `b`. |
| `check_with(items, classify, before)` | It does the same as `check`, for that order. |
| `sort_linked(items, classify, names, key)` | It does the same as `sort`, except that linked items keep their order. See [Links](#links). |
| `check_linked(items, classify, names, key)` | It does the same as `check`, for that order. It's empty if `sort_linked` would move nothing. |
| `sort_linked_with(items, classify, names, before)` | It does the same as `sort_linked`, by a comparison. |
| `check_linked_with(items, classify, names, before)` | It does the same as `check_linked`, by a comparison. |

Each call may be given a `Selection` as its last argument. See [Selections](#selections).

A `Misorder` has its `section`, which is the number of barriers above it, and two sibling blocks, `first` and `second`. Without links, they're neighbors. Each `Block` has the position of its `entry`, and covers `start..end` of the input. All of these count from 0.

`classify` is called once for each item, from first to last, so it can keep state such as a count of open brackets. No list is refused, and there's no limit on depth.

Sorting again changes nothing, provided that `classify` gives each item the same tag after it has moved, and that `before` is a consistent order that uses `<` or `>`, and not `<=`.

## Links
If a file is read from top to bottom, sorting it can change what it means. So say which names each line *sets* and *uses*, and the lines that depend on each other keep their order.

```stet
import local/blocksort { Names, Tag }

fn classify(line: Str) -> Tag {
  if line.is_blank() { return Tag { kind: :spacer } }
  Tag { kind: if line.starts_with("#") { :note } else { :entry } }
}

fn key(line: Str) -> Str { line.trim_prefix("export ").cut('=').0 }

const name_characters = ascii_set_where(c => c.is_letter() or c.is_digit() or c == '_')

fn names(line: Str) -> Names {
  after_dollars = line.split('$').list()[1..].map(rest => rest.trim_prefix("\{"))
  Names {
    sets: [key(line)],
    uses: after_dollars.map(rest => copy rest[..rest.skip(0, name_characters)]),
  }
}

fn main() {
  lines = "PORT=5432\nHOST=db\nDB_URL=pg://$HOST:$\{PORT}\nAPP=shop".lines()
  for found in blocksort.check_linked(lines, classify, names, key) {
    Console.print("line {found.second.entry + 1} should come before line {found.first.entry + 1}")
  }

  for line in blocksort.sort_linked(lines, classify, names, key) { Console.print(line) }
}
```
```text
line 2 should come before line 1
APP=shop
HOST=db
PORT=5432
DB_URL=pg://$HOST:${PORT}
```
This example reads `#` comments, blank lines, and one setting to a line. A line that begins `NAME=` or `export NAME=` sets that name and sorts by it, and `$NAME` and `${NAME}` are uses. A name is made of ASCII letters, digits and `_`. **It misses any other form,** such as a command, a `#!` line, an indented setting, a value over several lines or the `N` in `$((N + 1))`, so it may change the meaning of a file that has one.

`names` is called once for each entry and continuation, from first to last, after all the calls of `classify`. Notes, spacers and barriers have no names, so a commented-out setting holds nothing back. Names are compared exactly, and an item may have any number of them.

- Two items are *linked* if one sets a name that the other sets or uses, at whatever depths. They keep their order, so a use above the setting of its name stays above it. Two that only use the same name aren't linked.
- Two siblings are linked if any item in one is linked to any item in the other. A link within a block doesn't hold that block back.
- Siblings are placed one at a time. A block is *ready* once every earlier sibling that it's linked to, or ties with, has been placed, and the next one placed is the ready block that sorts first. So a block waits for what it needs, and doesn't pull that up.
- Two siblings are out of order if the second sorts before the first, isn't linked to it, and is neither linked to nor tied with any sibling between them. If several blocks could be a pair's first, checking reports the nearest.

No list is refused, whatever its links. Sorting again changes nothing, provided that `names` too gives each item the same answer after it has moved.

**To keep siblings in order, give them equal keys.** That's what a command's list of arguments needs, and it works with links or without.

## Selections
To sort or check just part of a list, pass the whole list and a `Selection`. It counts from 0, and includes its `start` but not its `end`.

```stet
import local/blocksort { Selection, Tag }

fn classify(line: Str) -> Tag { Tag { kind: if line.starts_with("#") { :note } else { :entry } } }

fn main() {
  lines = "zone\n# In seconds.\ntimeout\nhost\napp".lines()
  selection = Selection { start: 1, end: 4 }
  for found in blocksort.check(lines, classify, line => line, selection) {
    Console.print("line {found.second.entry + 1} should come before line {found.first.entry + 1}")
  }

  for line in blocksort.sort(lines, classify, line => line, selection) { Console.print(line) }
}
```
```text
line 4 should come before line 3
zone
host
# In seconds.
timeout
app
```
- A block is *selected* if all of it is in the selection. Selected siblings are sorted at every depth and in every section, and nothing outside the selection moves.
- **A block that the selection cuts stays where it is,** and checking doesn't report it. So to move an entry, select its notes, continuations and children too. The selected children of a block that's cut are still sorted.
- Checking reports each section's first pair of selected blocks out of order. Blocks and links are still those of the whole list, and positions and sections count from its top.
- No selection is refused. One that runs past either end of the list stops there, and one whose start isn't below its end selects nothing. The default is `blocksort.whole_list`.

## Speed
The time is O(n log n), and a million lines take about a second. With links, n counts the items and their names, and a million lines with a few names each take a few seconds. Keys are only read as far as they differ, so one may be as long as `lines[at..]`, unless its type holds a float.

With a selection, `classify`, `names` and `key` are still called for the whole list, so the time depends on its size, however little is selected. Only the entries of selected blocks are compared, and the keys outside the selection are never read, so it doesn't matter how long they are if they're cheap to make.

**Long keys that hold floats are slower.** A key with a NaN anywhere in it goes last, so if the type of the keys holds a float, each key in the selection is read once to its end. With keys such as `numbers[at..]` or `(score, lines[at..])` that's quadratic, with links or without, and a million lines take minutes. Use a shorter key, or one of the calls that take a comparison, as in `sort_with(items, classify, (a, b) => numbers[a..] < numbers[b..])`. Those don't look for NaNs, so rule them out or place them yourself.

## What's proved
These rules hold for every list, well formed or not, and with any selection or none. They're proved for Text keys and for comparisons. [Where the proofs stop](#where-the-proofs-stop) has the limits that they share. reading.stet says what a block, a sibling and a link are, rules.stet states the rules, and proved.stet shows what backs each promise below.

Here, *siblings* are blocks that are allowed to trade places: they have the same parent and depth, no barrier is in or between them, and no continuation of their parent is between them. A block is *selected* if all of it is in the selection, so with no selection every block is. An entry whose block is cut may be left out of order, and checking won't report it.

**Sorting, with links or without, and with any comparison,** even one that isn't an order or that changes its mind:
- The output holds exactly the input items.
- Nothing outside the selection moves. Nor does the entry of a block that it cuts, or any item that isn't in or between two selected siblings.
- Every barrier keeps its position, and no item crosses one.
- Every block stays in one piece. Its own notes and continuations, including the deeper notes that it keeps and no child does, stay at the same distance from its entry, and so in their own order.
- Apart from spacers, two items only change their order when siblings that hold them trade places. So no child crosses its parent's `} else {`.
- Reading the output afresh gives each entry the same parent, and each continuation the same entry. It finds each note in the same blocks as before, or in none if it was in none.
- A note with no depth stays just above the item that follows it.
- A spacer between selected siblings has as many of them before it as it had, and a row of spacers stays together. Any other spacer keeps its place in its block, or in the list.
- A note or a continuation that's in no block keeps its position.
- With links, two linked items keep their order, and each use or setting of a name has the same settings of it above it as before.

**Sorting, with a consistent order,** which is one that ranks the entries as `<` ranks numbers, ties allowed (a strict weak order). Text keys are proved to give one, and so are float keys, with a NaN last.
- Without links, selected siblings come out in order, and ties keep their order.
- With links, each selected block is ready when it's placed, so ties keep their order, and no selected sibling that's ready sorts before it.
- Either way, sorting the same selection again changes nothing.
- Either way, checking a selection reports nothing exactly when sorting it would change nothing.

**Checking without links** reports one pair for each section that has selected, neighboring siblings out of order, and none for any other. It's the pair whose second block comes earliest. Its section number and its blocks are right, and each block covers the notes that it keeps. The pairs come in the order of their sections.

**Checking with links,** for a consistent order, reports in the same way the pairs whose second block sorts before the first and could move above it. Of the blocks that could be the pair's first, it's the nearest.

**No call panics, and every call ends,** unless a closure of yours does otherwise or memory runs out. `stet add` still counts the package's run-time guards as unproved, since they stay in the build.

### Where the proofs stop
- The proofs cover the calls in proved.stet, which stand for any tags, names, selection, Text keys and comparison, and the demo's calls. Other types of key, including integers and tuples, run the same code but are only tested.
- For F64 keys without links, the rules about what moves, the order and the report are proved too. That no call panics, that sorting again changes nothing and that checking agrees with sorting are proved only for Text keys and comparisons.
- The proofs assume that `classify`, `names` and `key` always give the same answer for the same item. The rules about order and checking assume that of `before` too.
- The rules go by what your closures say. A use that `names` misses holds nothing back: the example under [Links](#links) finds `$N` and `${N}`, but not `$((N + 1))`.
- The proofs rely on what Stet's standard library claims of its sort, its heap and its maps. Some of that is assumed and not proved, such as that its sort only compares items of the list.

## What's only tested
- `classify`, `names` and `key` are called once each, in order, and only the entries of selected blocks are compared.
- A `classify` may keep state, such as a count of open brackets.
- Selecting the whole list gives the very same answers as giving no selection. What's proved is that both work on the same blocks, and keep the same rules.
- If no items are linked and the order is consistent, the calls with links give the same answers as those without.
- The rules hold for other types of key, such as an integer or a tuple that holds a NaN, and for float keys with links.
- The calls are as fast as [Speed](#speed) says. For long keys whose type holds no float, that relies on how Stet's `min` looks for a NaN.
- A program can add the package and be released, with a comparison that keeps state, with closures that may panic, or under `must not panic`, where its release proves the package's guards.
- The examples on this page run, and print what's shown. The first example and the example of links also keep the meaning of generated files in the forms that they read.

The tests also compare the calls with slow models, on many short lists and on longer random ones. Those would notice if the code and the rules had the same wrong idea.
