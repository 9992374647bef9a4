# Notes

## Rules that must always hold
1. The output holds exactly the input items. None is lost, repeated or changed.
2. Nothing crosses a barrier, and every barrier stays where it was.
3. Notes and continuations stay with their entry, in their own order. Someone who reads the output afresh gives every note to the same block as before, or to none if it had none.
4. Children stay under their parent.
5. Selected siblings come out in order, as far as their links allow. Ties keep their order, and the spacing between siblings stays where it was.
6. Sorting again, with the same selection, changes nothing.
7. Checking reports the first selected pair out of order in each section, and reports nothing exactly when sorting that selection would move nothing.
8. Sorting with links never changes the order of two linked items, even if the comparison isn't a consistent order. So each use has the same settings of its name above it as before.
9. Nothing outside the selection moves.
10. Selecting the whole list gives the same answers as giving no selection.
11. A block that the selection cuts stays where it is, and checking doesn't report it. Its selected children are still sorted.
12. Sorting or checking a few lines of a million takes a few seconds at most, however long the keys outside the selection are, if they're cheap to make.
13. An example in README.md that's copied as it stands keeps the meaning of any file in the forms that it says it reads.

## Other rules
- A block keeps the notes that follow its last item, for as long as each is deeper than its entry. Spacers may come before or among them, but a barrier may not. It doesn't matter what comes next.
- A spacer before a kept note is inside the block. One after the last of them is in the gap.
- A note that a parent keeps, and its last child doesn't, stays at the end of the parent while the children are sorted above it.
- An entry's leading notes begin at the first remaining note that has no depth, or is no deeper than the entry. All the notes from there to the entry go with it, however deep.
- A note that no block keeps and no entry takes stays where it is. If that's inside a block, as above a first child or a continuation, it keeps its place in that block.
- A block that checking reports covers the notes that it keeps.
- Notes have no say in who an entry's parent is, in whose a continuation is, or in the order of the entries.
- A file's header goes with the first entry, unless the caller puts a barrier there.
- A barrier with no depth ends no block, since a blank line that's tagged as a barrier mustn't part children from their parent.
- A block that has a barrier inside it stays where it is, and its siblings are sorted on each side of it.
- Children at different depths aren't siblings, since putting the shallower one first would make it the other's parent.
- A spacer keeps its gap, not its index. One inside a block travels with the block.
- The first pair in a section is the one whose second block comes earliest, at any depth.
- A continuation with no open block to extend stays where it is, and no entry crosses it.
- Children don't cross a continuation of their parent, such as `} else {`. Those on each side are sorted on their own.
- A spacer after a parent's last child, with no kept note after it, is in the gap after the parent, so it doesn't travel with the child.
- An entry with no parent is still only sorted among the neighbors that have its depth.
- Blocks that aren't allowed to trade places are never reported as out of order.
- A key that is or holds a NaN sorts last, however long it takes to find the NaN.
- Two items are linked if one sets a name that the other sets or uses, at whatever depths. Only entries and continuations have names, and a repeated name counts once.
- A use above the setting of its name stays above it. A name that's never set links nothing, and two items may use each other's names.
- Two siblings are linked if any item in one is linked to any item in the other. A link within a block doesn't hold that block back.
- With links, the next sibling placed is the one that sorts first among those that are ready. A block is ready once every earlier sibling that it's linked to, or ties with, has been placed.
- With links, two siblings are out of order if the second sorts before the first, isn't linked to it, and is neither linked to nor tied with any sibling between them. Of several blocks that could be a pair's first, the nearest is reported.
- Keys with a NaN tie with each other, and a block that's linked to an earlier one with a NaN waits for it.
- If no items are linked, the calls with links give the same answers as those without, for any consistent order.
- A selection includes its start and not its end. None is refused: whatever lies beyond either end of the list is ignored, and one whose start isn't below its end selects nothing.
- A block is selected if all of it is in the selection, and cut if only part of it is.
- Blocks, links, positions and section numbers are those of the whole list, whatever is selected. So `classify`, `names` and `key` are called for the whole list, but only the entries of selected blocks are compared.
