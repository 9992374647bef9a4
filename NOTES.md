# Notes

## Rules that must always hold
1. The output holds exactly the input items. None is lost, repeated or changed.
2. Nothing crosses a barrier, and every barrier stays where it was.
3. Notes and continuations stay with their entry, in their own order, and children stay under their parent. Someone who reads the output afresh gives every note to the same block as before, or to none if it had none.
4. Selected siblings come out in order, as far as their links allow. Ties keep their order, and the spacing between siblings stays where it was.
5. Sorting again, with the same selection, changes nothing.
6. Checking reports the first selected pair out of order in each section, and reports nothing exactly when sorting that selection would move nothing.
7. Sorting with links never changes the order of two linked items, even if the comparison isn't a consistent order. So each use has the same settings of its name above it as before.
8. Nothing moves outside the selection, which is the whole list if none is given. A block that it cuts stays where it is and isn't reported, though its selected children are still sorted.
9. Sorting or checking a few lines of a million takes a few seconds at most, however long the keys outside the selection are, if they're cheap to make.
10. An example in README.md that's copied as it stands keeps the meaning of any file in the forms that it says it reads.

## Other rules
- A block never ends in a spacer. One before a note that it keeps is inside it. One after its last child or its last kept note is in the gap, and doesn't travel with it.
- A note that's inside a block, but in none of its children, keeps its place there while the children are sorted. It may be above the first child, above a continuation or below the last child.
- Notes have no say in who an entry's parent is, in whose a continuation is, or in the order of the entries.
- No entry crosses a continuation that has no open block to extend.
- An entry with no parent is still only sorted among the neighbors that have its depth.
- Keys with a NaN tie with each other.
- A name that an item repeats counts once, and two items may use each other's names.
