# Reviews

## 2027-01-07, of commit 33cb783
One bug, in the time that `resize` takes. No wrong count, lost count or unexpected panic was found.

### What was tried
- 104,000 random steps beside a plain list, in an optimized build on one, three and four cores. They mixed every call that changes a table, on 0 to 459,000 counters, with sizes at the edges of groups, sheets, buckets and chunks. Batches had up to 2.2 million hits, on one counter, in strides or scattered. About 1,600 additions and batches were refused, each at the right index.
- 99,000 saved tables with one byte changed and a right checksum, and one cut short at every length.
- A released program that adds the package. It ran README.md's two examples, visits that write files, fail or start another walk, and eight tasks that count into and resize one shared table.
- Negative and huge sizes in `new` and `resize`, which panic alike, and bad indexes in small and large batches.
- The time and memory of long series of resizes, with rows in and out of order.

### Bug: withdrawing the newest items can take time by the table's size, though no group has changed rows
**Input.** Every group starts spilled at the same width. Each round adds three groups, counts in them and withdraws them. No older counter is touched, and no group moves from one row to another.

```stet
n = 14_000_000
var table = Table.of(List.filled(n, u64(100)))
for _ in 0..5000 {
  table.resize(n + 42)
  for group in [1, 2, 0] {
    for slot in 0..14 { table.set(n + 14 * group + slot, 100) }
  }
  table.resize(n)
}
```

**Right answer.** Milliseconds, as with the order `[0, 1, 2]`, which takes 11 ms in all. The ticket and rule 15 of NOTES.md say that small resizes take time by the counters added or dropped. README.md says that a rebuild "only happens again if groups change rows between resizes". Rule 6 doesn't force it either: each round ends with the groups and rows that it began with, at 24 bytes for each group.

**What it did.** It took 168 s, or 34 ms a round, and 16 s for a tenth of the size. The counts were right. Resizing one counter at a time is as slow. So is adding 100 items to ten million and incrementing them at random, at 21 ms a round. It still happens if one older group is all zeros, but not if three are.

One such round on `Table.new(1400)` ends with `bytes_used` at 832, and at 800 with the order `[0, 1, 2]`. NOTES.md says that a smaller size frees the vacant rows that it finds at the end of the wider storage, and here there are no other rows.

### For the owner to decide
- **The open question in NOTES.md is real.** With 14 million counters of 100, moving one group to another width before each resize of 14 fewer costs 36 ms a step.
- **A smaller size gives no memory back, though `bytes_used` falls.** 100 million counters of 1,000, resized to 0, report 0 bytes while the process still holds 282 MB. `shrink_to_fit` frees it. README.md calls this room for growth, but the ticket's case 3 says that such a table "uses no bytes".
- **Growing takes its memory at once, and `new` doesn't.** Two billion counters with one hit peak at 2 MB from `new`, and at 1.1 GB from `resize`. So a large, sparse table may only fit if it's made by `new`.

The gaps that the owner has settled behave as README.md says. Outgrown rows reach 16 bytes for each counter, a large batch is about four times slower beside a huge count, and loading 28 bytes with no real limit can run out of memory.

### What's called proved
Two rules in README.md said more than their claims. In a scratch copy, `stet prove` still passed with all of these slips, so README.md now says which part is proved:
- `add_table` skips the single addition for every full run of 64 groups, and `add_saved` never uses it.
- `each_nonzero` hands your closure the wrong index and count.

Ignoring a visit's failure was refused, as it should be. The rule on lost room now says that it leaves out spare capacity.

## 2027-01-07, a second review, of commit 7c648a8
No new bug was found. The code hasn't changed since the review above, so its bug is still open.

### What was tried
- **Other builds.** 1,040 random steps beside a plain list, on up to 229,000 counters, saved to the same bytes in plain, `--no-avx512`, `--min` and `--dev` builds. The first 312 did as JavaScript and Wasm too, where long series of small resizes are also quick.
- **A second writer of the format,** in Python, from README.md's words alone. It agreed on the bytes, counts and spills after each of 60,000 steps, with counts at the edges of every division's fields and 4,331 refused additions. Of 225,000 ways to write 3,000 groups, `load` took only the right one for each. Headers with sizes of 2^56, 2^56 + 1, 2^63 and 2^64 - 1 got the right failures.
- **Past 32 bits.** Five billion counters with a batch of 360 million hits, and a table with 4.4 GB of rows and 4.7 GB of saved bytes. Walking, saving and merging both gave the right counts, as did resizing the first and loading the second.
- **Other callers.** Tables inside the caller's own parallel loop, in a constant, a Map and a Frozen, added to themselves, and in a web page. A Python host called a wrapper from six threads with 256 KB stacks, and after a fork.
- **Time and memory.** Five shapes of batch against a loop of `increment`, on 1 to 100 million counters and either side of the size at which a batch is sorted. Sixteen programs at once on four cores, `STET_CORES=64`, and `resize` under a memory limit. The demo and all five benchmarks still build and run.

### For the owner to decide
- **Making a table smaller can run out of memory.** Inside `tasks.isolated` with a limit of 64 MiB, make 28 million counters and set each to 100, from the last to the first. That takes 48 MB. Dropping 14 of them, or half, then stops the work as out of memory. Dropping 14 succeeds if they were set from the first to the last. NOTES.md says that a rebuild holds both the old rows and the new, but README.md only warns of its time, and the ticket allows no failure for a size that memory can hold.
- **Near a memory limit, `resize` refuses a size that `new` accepts.** Under the same limit, `new` makes 110,000,014 counters, but a table of 110,000,000 can't grow to that, since it asks for an eighth more room. At 100 million both succeed.
- **A large batch is only several times faster on a large table.** README.md makes it depend on the batch alone. A million hits on 57,344 counters take about 3 ms either way. Scattered hits are two to three times faster on a million counters, and nine times on 100 million.
