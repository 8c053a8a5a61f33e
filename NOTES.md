# Notes

## Open questions
None.

The owner has settled these:
- Counters are 64 bits, and fail at either end.
- Tables of different sizes aren't added.
- Outgrown rows are kept until `halve` or `shrink_to_fit`, so that increments have no pauses.
- A large batch may be slower beside a count of 2^32 or more.
- The caller's limit is the only limit on loading. README.md warns that a few bytes can stand for more zeros than memory holds.
- A table that's made smaller may keep more than 224 bytes for each group that's left (rule 6).
- Growing takes the new counters' memory at once, and asks for spare room. README.md gives both limits.

## Rules that must always hold
1. Every counter reads exactly what a plain 64-bit counter would.
2. Changing one counter never changes another.
3. A group is spilled only while none of the divisions can hold it. It's back in its word as soon as one can.
4. Adding, halving and totaling tables give what doing so a counter at a time would.
5. A change that's refused leaves every counter as it was.
6. Counters that go up and down, or come and go, never leak memory: the room that a group gives back is used again, and so is a dropped group's. `bytes_used` never passes 224 for each of the most groups that the table has had since it was last halved, shrunk to fit or resized to 0.
7. Loading what was saved gives the same size and counts. Two tables save to the same bytes exactly when their sizes and counts are equal.
8. Only bytes that saving some table would give are read. No others crash loading or adding, or give a table that breaks these rules.
9. Adding saved bytes gives just what adding their table would, or fails and changes no counter.
10. Bytes that one release saves load in every later one. They name divisions by their place in the list, so version 1 of the format fixes that list and its order.
11. Saved bytes take at most 64 more than 102% of the shrunk table's. They also take at most 64, plus 16 for each group with a nonzero counter, plus the spilled groups' rows.
12. Adding saved bytes takes time and extra memory by their length, and not by the table's size. A load that fails takes no memory for the size that the bytes claim.
13. Resizing never changes a counter that stays.
14. Every counter that resizing adds reads 0, even at an index that was dropped before.
15. A long series of small resizes takes time by the counters that are added or dropped, whatever the counts are and however they change in between.
16. Making a table smaller needs no more extra memory than setting one counter can.
17. A table that's resized to 0 gives all of its memory back.
18. Two groups with the same division are added by word arithmetic whenever it holds their sums, from a table or from saved bytes.

## Other rules
- An `Overflow` from `add_table` names the lowest index that would overflow. One from `increment_all` names the first in the batch's order.
- A vacant row is only used again for a group that needs lanes of the same width.
- `bytes_used` counts vacant rows, so it may have grown after an `increment_all` that failed and was undone. A large batch may leave different vacant rows than a loop of `increment` would.
- `increment_all` only sorts a batch that has at least 32,768 hits, and at least one for each group. It takes the hits one at a time while any spilled group has a count of 2^32 or more, so that it can name the first to overflow.
- `halve` and `shrink_to_fit` rebuild the wider storage, and hold both the old and the new while they run. `resize` never does.
- A smaller size takes vacant rows off the end of the wider storage, if they were the last of their width to be left, and at most four for each group that it drops or cuts through. They become spare room, which `bytes_used` leaves out. Other dropped groups' rows stay vacant. `bytes_used` may even grow, if the group that's cut through moves to a narrower row.
- `load` reads all of its bytes before it compares their size with the limit, so damaged bytes are `Unreadable` whatever the limit is. A negative limit accepts no table.
- `Unreadable` doesn't say what was wrong with the bytes.
