# Reviews

## 2027-01-07, at f42e5ae
No bug found.

### What was tried
All of it ran in programs that add the package, as a user's would.
- All eight calls, against a new slow model, on 150,000 random lists of up to 50 items. They had every kind of item, many ties, links, depths up to the ends of Int, and selections that were whole, cut blocks, were empty or ran past the list. Every output and report agreed. Sorting again changed nothing, checking agreed with sorting, and selecting everything was the same as no selection.
- Comparisons that answer at random, always say yes or use `<=`, on 1,500 lists of up to 3,000 items. Nothing was lost, no barrier or unselected item moved, and each use kept its setting.
- Sixteen shapes of up to a million items, whole and with a selection: ties, long keys and names, deep nesting, rows of notes, barriers inside blocks, and one item with half a million names. The slowest call took 1.1 s without links, and 4.2 s with four names on each item.
- Keys with a NaN (bare, or in a record, a slice, a Box or a Frozen), -0.0, infinities, the ends of Int, Decimals, and empty or non-ASCII text. Also 160 KB items, a `key` that itself sorts, and a `classify` that counts brackets, with selections that cut them.
- A caller written before selections, with a `Selection` type of its own, labeled arguments and a stored `blocksort.sort(_, …)`. It needs no edit.
- A release under `must not panic`, with float keys and links, tuple keys, and a comparison that keeps state.
- The demo, and README.md's three examples.

### For the owner to decide
These are in the notation of tests/notation.tests.

1. **A selection that cuts a block leaves selected entries out of order, and the caller isn't told.** This is the open question in NOTES.md. It's easy to meet, since the part that's left out may be beyond a blank line.
   - `#licence _ c b a`, from 2 to 5, selects every entry, but sorts to `#licence _ c a b`, as the header belongs to `c`. Checking that selection of the output reports nothing.
   - `b a _ #old@1`, from 0 to 2, is unchanged, and checking reports nothing. So is `#n b a`, from 1 to 3.
   - `c b a x@1`, from 0 to 3, sorts to `b c a x@1`.

   Nothing is lost or parted. But the ticket says that the entries in the selection are sorted, and no call tells an editor that a block was cut, or how far to widen the selection. Is that what you want?
2. **README.md's example of links reads `$HOST`, but not `${HOST}`.** With `DB_URL=pg://${HOST}:${PORT}` as its third line, it prints `DB_URL` above `HOST` and `PORT`, which is the harm that links are meant to prevent. The package does as it's told, but people will copy that `names` for real files. Should the example read both forms?

## 2027-01-07, at 3a5f1f1
One bug found, in the time that a call takes. No answer was wrong.

### Bug: with keys that are long slices of a list, the time is quadratic
**The input** is a lock file of a million lines. Every table begins with the same `[[package]]` line, so the caller sorts line numbers, and the key is the lines from there on. Any two keys differ at their second line.

```stet
import local/blocksort { Tag }

fn classify(line: Str) -> Tag {
  if line.is_blank() { return Tag { kind: :spacer } }
  Tag { kind: if line.starts_with("[[") { :entry } else { :continuation } }
}

fn main() {
  var text: Text = ""
  for n in 0..250_000 {
    text += "[[package]]\nname = \"p{(n * 7919 % 250_000).zero_pad(6)}\"\nversion = \"1.0\"\n\n"
  }

  lines = text.lines()
  numbers = List.filled_by(lines.size, at => at)
  sorted = blocksort.sort(numbers, at => classify(lines[at]), at => lines[at..])
  Console.print(lines[sorted[5]])
}
```

**The right answer** is `name = "p000001"`, in about a second. README.md says "The time is O(n log n), and a million lines take about a second". The key isn't costly to make or to compare: `sort_with` and `(a, b) => lines[a..] < lines[b..]` give the same output in 0.4 s, and the standard `sorted_by` sorts the entries by this very key in 0.1 s.

**What the program did,** as a release: it printed the right answer after more than two minutes.

| Lines | 100,000 | 200,000 | 400,000 | 1,000,000 |
|-|-|-|-|-|
| `sort` | 1.3 s | 5.5 s | 20 s | 128 s |

- At 100,000 lines, `check`, `sort_linked` and `check_linked` are as slow as `sort`.
- A selection doesn't help. Checking just the first 12 of the million lines took 129 s, where the ticket allows "a few seconds".
- A short key, such as `lines[at + 1]`, takes 0.3 s, so most callers won't meet this.

### What else was tried
All of it ran in programs that add the package.
- All eight calls in four builds (native, `--dev`, JavaScript and Wasm), on 20,000 random lists. The keys were text with NULs and emoji, integers past 2^53, floats with NaNs, lists, tuples, Bools and `()`, with extreme depths and selections. The builds gave the same answers.
- A million items in four shapes, in each build. The slowest call took 1.4 s native, 1.7 s in Wasm, 2.0 s in JavaScript and 5.2 s with `--dev`.
- Keys that are the rest of a text, as `source[at..]`. In a native build they're fast.
- A sort in a `const`, items that are bytes, durations or `()`, a list replaced by the sort of its own slice, and closures that print.
- README.md's first example on everyday settings, with CRLF line ends, repeated names, tabs and lists over several lines.

### For the owner to decide
The two questions above are still open, and here's one more like the second.

3. **README.md's first example only takes a line for a continuation if it begins with a space.** So it parts these from their entries, where `/` is a line break:
   - `[server] / port = 80 / hosts = alpha, / <tab>beta` sorts to `[server] / <tab>beta / hosts = alpha, / port = 80`.
   - `[server] / port = 80 / hosts = [ / <spaces>1, / ]` sorts with the `]` above `hosts = [`.

   The package does as it's told, but people will copy that `classify` for real files. Should it take tabs and closing brackets too?
