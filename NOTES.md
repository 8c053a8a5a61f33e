# Notes

## Open questions
- **What happens at the top of a "plain wide counter"?** The spec doesn't say how wide one is. Here it's an unsigned 64-bit number. A change that would pass 2^64 - 1, or go below 0, fails, since a count that wrapped or stuck would no longer be exact.
- **Can tables of different sizes be added?** The spec doesn't say. It's refused, since such tables are unlikely to count the same things.
- **Should a table free the rows that its groups have outgrown by itself?** It keeps them for other groups until `halve` or `shrink_to_fit`. So a table whose counters all climb past 2^32 together ends at 16 bytes for each, twice a plain list's, and `shrink_to_fit` brings that to 8.6. Freeing them unasked would make an occasional `increment` take as long as a sweep of the table.
- **Is it worth keeping large batches fast once a count reaches 2^32?** One spilled group with such a count makes every `increment_all` about five times slower, with the same answers. Tracking the counts that are really near 2^64 would avoid that, at some cost to each change of a widest row.

## Rules that must always hold
1. Every counter reads exactly what a plain 64-bit counter would.
2. Changing one counter never changes another.
3. A group is spilled only while none of the divisions can hold it. It's back in its word as soon as one can.
4. Adding, halving and totaling tables give what doing so a counter at a time would.
5. A change that's refused leaves every counter as it was.
6. Counters that go up and down don't leak memory: the room that a group gives back is used again.

## Other rules
- An `Overflow` from `add_table` names the lowest index that would overflow. One from `increment_all` names the first in the batch's order.
- A vacant row is only used again for a group that needs lanes of the same width.
- `bytes_used` counts vacant rows, so it may have grown after an `increment_all` that failed and was undone. A large batch may leave different vacant rows than a loop of `increment` would.
- `increment_all` only sorts a batch that has at least 32,768 hits, and at least one for each group. It takes the hits one at a time while any spilled group has a count of 2^32 or more, so that it can name the first to overflow.
- `halve` and `shrink_to_fit` rebuild the wider storage, and hold both the old and the new while they run.
