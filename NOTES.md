# Notes

## Open questions
SPEC.md is silent on these. Each has the answer that the package gives today.

- **What if a barrier falls inside a block,** between a parent and its child, or an entry and its continuation? Moving that block would either break it up or take things across the barrier. So it stays where it is, and its siblings are sorted on each side of it. This includes the last entry above a heading that has no depth, if an indented line comes next: in `z`, `a`, `[core]`, `  x`, nothing moves and checking reports nothing. The alternative is that a barrier with no depth ends every block, as one at depth 0 does here.
- **Where is a spacer "left", when blocks differ in size?** It keeps its gap and not its index: one that followed the second sibling still follows the second sibling. One inside a block, as between a note and its entry, travels with the block.
- **Are children of one parent siblings if their depths differ?** No. Putting the shallower one first would make it the other's parent.
- **Whose is an indented note after a parent's last child?** It goes with the next entry, even a shallower one, since a note's depth is ignored. So a commented-out child can leave its parent. The alternative is that a note deeper than the next entry stays in the block above it.
- **Which pair is "first" in a section with nested blocks?** The one whose second block comes earliest, at any depth, which is the first that a reader going down the list could notice.

## Rules that must always hold
1. The output holds exactly the input items. None is lost, repeated or changed.
2. Nothing crosses a barrier, and every barrier stays where it was.
3. Notes and continuations stay with their entry, in their own order.
4. Children stay under their parent.
5. Siblings come out in order, ties keep their order, and the spacing between siblings stays where it was.
6. Sorting again changes nothing.
7. Checking reports the first pair out of order in each section, and reports nothing exactly when sorting would move nothing.

## Other rules
- A note with no entry after it in its section stays where it is.
- A note that comes just before a continuation stays just before it, and doesn't go with the next entry.
- A continuation with no open block to extend stays where it is, and no entry crosses it.
- Children don't cross a continuation of their parent, such as `} else {`. Those on each side are sorted on their own.
- A spacer after a parent's last child is in the gap after the parent, so it doesn't travel with the child.
- An entry with no parent is still only sorted among the neighbors that have its depth.
- Blocks that aren't allowed to trade places are never reported as out of order.
- A key that is or holds a NaN sorts last.
