# Reviews

## 2027-01-07, at f42e5ae
No bug found.

### What was tried
All of it ran in programs that add the package, as a user's would.
- All eight calls, against a new slow model, on 150,000 random lists of up to 50 items. They had every kind of item, many ties, links, depths up to the ends of Int, and selections that were whole, cut blocks, were empty or ran past the list. Every output and report agreed. Sorting again changed nothing, checking agreed with sorting, and selecting everything was the same as no selection.
- Comparisons that answer at random, always say yes or use `<=`, on 1,500 lists of up to 3,000 items. Nothing was lost, no barrier or unselected item moved, and each use kept its setting.
- Sixteen shapes of up to a million items, whole and with a selection: ties, long keys and names, deep nesting, rows of notes, barriers inside blocks, and one item with half a million names. The slowest call took 1.1 s without links, and 4.2 s with four names on each item.
- Keys with a NaN (bare, or in a record, a slice, a Box or a Frozen), -0.0, infinities, the ends of Int, Decimals, and empty or non-ASCII text. Also 160 KB items, a `key` that itself sorts, and a `classify` that counts brackets, with selections that cut them.
- A caller written before selections, with a `Selection` type of its own, labeled arguments and a stored `blocksort.sort(_, …)`. It needs no edit.
- A release under `must not panic`, with float keys and links, tuple keys, and a comparison that keeps state.
- The demo, and README.md's three examples.

### For the owner to decide
These are in the notation of tests/notation.tests.

1. **A selection that cuts a block leaves selected entries out of order, and the caller isn't told.** This is the open question in NOTES.md. It's easy to meet, since the part that's left out may be beyond a blank line.
   - `#licence _ c b a`, from 2 to 5, selects every entry, but sorts to `#licence _ c a b`, as the header belongs to `c`. Checking that selection of the output reports nothing.
   - `b a _ #old@1`, from 0 to 2, is unchanged, and checking reports nothing. So is `#n b a`, from 1 to 3.
   - `c b a x@1`, from 0 to 3, sorts to `b c a x@1`.

   Nothing is lost or parted. But the ticket says that the entries in the selection are sorted, and no call tells an editor that a block was cut, or how far to widen the selection. Is that what you want?
2. **README.md's example of links reads `$HOST`, but not `${HOST}`.** With `DB_URL=pg://${HOST}:${PORT}` as its third line, it prints `DB_URL` above `HOST` and `PORT`, which is the harm that links are meant to prevent. The package does as it's told, but people will copy that `names` for real files. Should the example read both forms?
