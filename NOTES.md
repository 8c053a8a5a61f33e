# Notes

## Open questions
None.

## Rules that must always hold
1. Every counter reads exactly what a plain 64-bit counter would. So changing one never changes another, and adding, halving and totaling tables give what doing so a counter at a time would. Resizing never changes a counter that stays, and each one that it adds reads 0, even at an index that was dropped before.
2. A change that's refused leaves every counter as it was.
3. A group is spilled only while none of the divisions can hold it. It's back in its word as soon as one can.
4. Two groups with the same division are added by word arithmetic whenever it holds their sums, from a table or from saved bytes.
5. Counters that go up and down, or come and go, never leak memory. A row that a group leaves is used again, and so is a dropped group's memory. `bytes_used` never passes 224 for each of the most groups that the table has had since it was last halved, shrunk to fit or resized to 0. A table that's resized to 0 gives all of its memory back.
6. A long series of small resizes takes time by the counters that are added or dropped, whatever the counts are and however they change in between. Making a table smaller needs no more extra memory than setting one counter can.
7. Loading what was saved gives the same size and counts, in every later release too. The bytes name divisions by their place in the list, so version 1 of the format fixes that list and its order.
8. Two tables save to the same bytes exactly when their sizes and counts are equal, and only bytes that saving some table would give are read. No others crash loading or adding, or give a table that breaks these rules. A load that fails takes no memory for the size that the bytes claim.
9. Saved bytes take at most 64 more than 102% of the shrunk table's. They also take at most 64, plus 16 for each group with a nonzero counter, plus the spilled groups' rows.
10. Adding saved bytes gives just what adding their table would. It takes time and extra memory by their length, and not by the table's size.

## Other rules
- `bytes_used` may have grown after an `increment_all` that failed and was undone. A large batch may also leave different vacant rows than a loop of `increment` would.
- `halve` and `shrink_to_fit` rebuild the wider storage, and hold both the old and the new while they run. `resize` never does.
- A smaller size takes vacant rows off the end of the wider storage, if they were the last of their width to be left, and at most four for each group that it drops or cuts through. They become spare capacity. Other dropped groups' rows stay vacant. `bytes_used` may even grow, if the group that's cut through moves to a narrower row.
- A negative limit makes `load` accept no table, even one of size 0.
- `Unreadable` doesn't say what was wrong with the bytes.
