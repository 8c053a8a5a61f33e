# counters
This Stet package keeps millions of exact 64-bit counters, at about 4.6 bits each while most of them are small. It suits coverage and usage statistics, where a few counters grow and the rest stay tiny. Its counts are proved to be what plain counters would read, and "What's proved" and "What's only tested" say where that stops.

To try it, make a program and add the package to it. DIR is this folder.

```sh
stet new tally tool empty
cd tally
stet add DIR local/counters
```

Put this in src/main.stet, and run it with `stet run`.

```stet
import local/counters { Table }

fn main() {
  var hits = Table.new(10_000_000)
  hits.increment(7)
  hits.add(8, 100_000)  // Counter 8 borrows bits from its neighbors.
  Console.print("{hits.get(7)} and {hits.get(8)}")  // 1 and 100000

  var today = Table.new(10_000_000)
  today.increment_all([7, 7, 7, 9_999_999])
  hits.add_table(today)
  hits.halve()
  Console.print("{hits.total()} in {hits.bytes_used()} bytes")  // 50002 in 5714288 bytes
}
```

demo/main.stet is a longer example, which ranks a million pages by their views. `stet run demo/main.stet` runs it from this folder.

## How a table is stored
The rest of this page uses these words.
- A *group* is 14 neighboring counters, which share one 64-bit *word*.
- A *division* is one way to share a word's bits among its group. Each counter starts with four, and one that outgrows them borrows from the others.
- A group that no division can hold is *spilled*. Its counts move to a *row* in the table's *wider storage*, where each has a *lane* of 8, 16, 32 or 64 bits.
- A *vacant row* is one that its group has left, by returning to its word, moving to another width or being dropped. It's kept for the next group that needs a row of that width.
- *Spare capacity* is memory that a table holds for growth, and that's in no word or row.

## Calls
| Call | What it does |
|-|-|
| `Table.new(size)`, `Table.of(counts)` | Makes a table of zeros, or of these counts. |
| `get(index)` | Returns a count, as a u64. |
| `increment(index)`, `add(index, amount)` | Adds to a counter. Fails with `Overflow` past 2^64 - 1. |
| `subtract(index, amount)` | Subtracts from a counter. Fails with `Underflow` below 0. |
| `set(index, count)` | Replaces a count. |
| `increment_all(indexes)` | Increments a counter for each time that its index is listed, or fails with `Overflow`. "When a batch pays" compares it with a loop. |
| `add_table(other)` | Adds another table's counters to these. Fails with `SizeMismatch` or `Overflow`. |
| `halve()` | Halves every counter, rounding down. |
| `total()` | Returns the sum of all the counters, as an i128. |
| `each_nonzero(visit)` | Calls `visit` with the index and count of each counter that isn't 0, in order. |
| `to_list()` | Returns all the counts, in order. |
| `size`, `resize(size)` | Reads or changes the number of counters. A larger size adds zeros at the end, and a smaller one drops the counters from that index on. No other call changes the size. |
| `save()` | Returns the table as bytes. Two tables give the same bytes exactly when their sizes and counts are equal. |
| `Table.load(bytes, limit)` | Returns the table that was saved. Fails with `Unreadable` if no table saves to those bytes, or else with `TooLarge` if it has more than `limit` counters. |
| `add_saved(bytes)` | Adds a saved table without loading it, in a time that goes by the number of bytes. Fails with `Unreadable`, or else as `add_table` would. |
| `is_spilled(index)`, `spilled_groups()`, `bytes_used()` | Say whether a counter's group is spilled, how many groups are, and how many bytes the words and rows take. That includes vacant rows, and leaves out spare capacity. |
| `shrink_to_fit()` | Frees the vacant rows, as `halve` also does, and the spare capacity. |

A call that fails changes no counter. An index that's out of range panics, as a list's does. So does a negative size, or one that memory can't hold.

### Limits
Two limits come with keeping increments fast:
- A table keeps the rows that its groups have outgrown until `halve` or `shrink_to_fit`, so that no increment pauses to free them. If all its counters climb past 2^32 together, it ends at 16 bytes for each, twice a plain list's, and `shrink_to_fit` brings that to 8.6.
- While any spilled group has a count of 2^32 or more, a large `increment_all` is about five times slower. Its answers are the same.

A long series of small resizes takes time by the counters that are added or dropped, whatever the counts are and however they change in between. Making a table smaller needs no more extra memory than setting one counter can. A size of 0 gives all of the table's memory back. At any other, it keeps the dropped groups' memory for its next ones, until `shrink_to_fit`.

Growing has two limits:
- It takes the new counters' memory at once, where a new table may not until they're counted in. Two billion counters with one hit hold 2 MB if they come from `new`, and 1.1 GB if they come from `resize`.
- It also asks for spare capacity, so near a memory limit it can be refused a size that a new table gets. Under 64 MiB, `new` makes 110,000,014 counters, but a table of 110,000,000 can't grow to that.

### When a batch pays
`increment_all` pays on a table that's too large for a core's cache, which takes a few million counters. It pays most when there are several cores and many hits. On a table that fits in the cache, a loop of `increment` is usually as fast or faster, unless there are several cores to share a large batch.

A batch is sorted, and shared among the cores, if it has at least 32,768 hits and at least one for every 14 counters. A smaller one is taken in order, and only gains by asking for memory ahead of time.

This is a batch's speed as a multiple of a loop's, for scattered hits, so a number below 1 is a loss. Each cell has four cores, and then one. bench/batches.stet measures them.

| Counters | 10,000 hits | A million hits | Ten million hits |
|-:|-:|-:|-:|
| 57,344 | 0.8 and 0.7 | 1.1 and 0.7 | 0.9 and 0.7 |
| A million | 0.8 and 0.9 | 1.6 and 0.7 | 2.0 and 1.3 |
| Ten million | 2.1 and 1.5 | 3.6 and 1.0 | 5.0 and 1.5 |
| 100 million | 2.5 and 2.4 | 2.0 and 1.7 | 6.1 and 1.4 |

## Saving and merging runs
`save`, `load` and `add_saved` work on bytes, and leave files to you. This example saves three runs, merges them into one file, and reads that back.

A Stet program may only write the files that its package.stet lists. So the example won't build until you add this line there, under `limits src/main.stet`:

```text
  may edit runs, merged.counts
```

```stet
import io
import local/counters { Table }

const line_count = 10_000_000

fn main() {
  // Each run would usually be a program of its own.
  io.make_folders("runs")
  for run in 0..3 {
    var hits = Table.new(line_count)
    hits.increment(7)
    hits.add(10_000 * run + 100, 2)
    io.save("runs/{run}.counts", hits.save())  // Each file has 52 bytes.
  }

  var merged = Table.new(line_count)
  for name in io.list_names("runs") { merged.add_saved(io.read("runs/{name}")) }
  io.save("merged.counts", merged.save())

  coverage = Table.load(io.read("merged.counts"), limit: line_count)
  coverage.each_nonzero((line, count) => Console.print("{line}: {count}"))
  // 7: 3
  // 100: 2
  // 10100: 2
  // 20100: 2
}
```

Give `load` a limit that you have the memory for, at 8 bytes for each 14 counters. A mere 28 bytes can stand for any number of zeros, and only the limit keeps them from being allocated. `add_saved` needs no limit, since it only takes memory for the groups that it spills.

## How it works
A group of 14 counters shares a 64-bit word. The low 8 bits select one of 248 divisions of the other 56:

| Who borrows | Their bits | The others' bits | Divisions |
|-|-|-|-:|
| Nobody | | 4 | 1 |
| Any one counter | 17, 30, 43 or 56 | 3, 2, 1 or 0 | 56 |
| Any two counters | 10 each | 3 | 91 |
| A run of 3 to 7 neighbors | 5 to 8 each | 3 | 50 |
| A run of 3 to 7 neighbors | 7 to 15 each | 1 | 50 |

When a counter outgrows its field, the word is repacked under the first division that holds the group. If there's none, the group spills into a row of 8, 16, 32 or 64-bit lanes, which takes 16 to 112 more bytes. It returns as soon as a division holds it again. Two groups with the same division are added with one addition, and a word is halved with a shift and a mask.

Work on a whole table takes 64 words at a time with vector instructions, and a large table is shared among the cores in three ways:
- `total`, `halve` and `add_table` give each core a *chunk* of 16,384 groups at a time.
- `each_nonzero` has the cores fill *sheets*, each of which lists the nonzero counters of 256 groups. It always calls your closure in order, on your own thread.
- `increment_all` sorts a large batch into *buckets* of 57,344 counters. Each is tallied in a core's cache, and then added like a table.

The answers are the same on any number of cores.

## The saved format
This is version 1, which later releases will go on reading. All numbers are unsigned and little-endian.

| Bytes | What they hold |
|-:|-|
| 4 | The mark, which is `CNTR` in ASCII |
| 4 | The version, which is 1 |
| 8 | The table's size, which is at most 2^56 |
| Any | The entries |
| 4 | The CRC-32C of all the bytes before it. That's iSCSI's checksum, with the reflected polynomial 0x82F63B78, started from 0xFFFFFFFF and inverted at the end. `123456789` gives 0xE3069283. |

Group g is the counters from 14g to 14g + 13, in its slots 0 to 13. The entries cover exactly the size ÷ 14 groups, rounded up, in order. Any slots of the last group that are past the size are 0. An entry starts with a 64-bit word, whose first byte says what it is:

| First byte | Entry | The word's other 56 bits | What follows the word |
|-|-|-|-|
| 0 to 247 | One packed group, under the division with that number | Its 14 counts, with no space between them and slot 0 in the lowest bits. Each is as wide as the division says. | Nothing |
| 248 | A gap, which is one or more groups of zeros | How many groups | Nothing |
| 252, 253, 254 or 255 | One spilled group | 0 | Its 14 counts, at 1, 2, 4 or 8 bytes each |

A division gives most slots the same narrow width, and deals the rest of the 56 bits to its borrowers, one bit at a time in turn, starting from the lowest slot. So three borrowers beside a narrow width of 3 have 8, 8 and 7 bits. The divisions are numbered like this:

| Numbers | Borrowers | Narrow width | Number |
|-|-|-|-|
| 0 | None | 4 | 0 |
| 1 to 56 | Slot s | w, from 0 to 3 | 1 + 4s + (3 - w) |
| 57 to 147 | Slots a and b, where a < b | 3 | 57 + b(b - 1)/2 + a |
| 148 to 247 | 3, 4, 5, 6 or 7 neighbors, from slot s on | 3 | 148, 172, 194, 214 or 232, plus 2s |
| | The same | 1 | One more than that |

There's only one way to write a table, and a reader has to refuse any other:
- A group of zeros is always in a gap, and a gap never follows another.
- Any other group is packed, under the division with the lowest number that holds its counts.
- If none holds them, it's spilled, with the fewest bytes for each count that hold them all.

So the bytes are at most 20 more than `bytes_used` after `shrink_to_fit`. They're also at most 28, plus 16 for each group with a nonzero counter, plus the spilled groups' rows.

Here's a table of 50 counters, with 1 at index 0, 100,000 at index 2, and 200 at indexes 42, 44 and 49:

```text
43 4e 54 52                CNTR
01 00 00 00                Version 1
32 00 00 00 00 00 00 00    50 counters, in 4 groups
09 01 a8 61 00 00 00 00    Group 0 is under division 9, which gives slot 2 17 bits and the others 3.
                           Its 56 bits are 1 + 100,000 × 2^6, or 0x61a801.
f8 02 00 00 00 00 00 00    A gap of 2 groups
fc 00 00 00 00 00 00 00    Group 3 is spilled, at 1 byte for each count:
c8 00 c8 00 00 00 00 c8    slots 0 to 7,
00 00 00 00 00 00          and slots 8 to 13, which are past the size
f2 ca 93 f3                The checksum
```

## Speed
The times here are medians, from a noisy machine with four cores. `STET_CORES=1` keeps a program to one. To run a benchmark, build it as in `stet build bench/jobs.stet -o tmp/jobs`, and run the file that it writes.

bench/jobs.stet times two jobs of 40 rounds over ten million counters. A round counts five million hits into a fresh table, adds it to a running one, and reads that. Usage has scattered hits and halves the running table, and coverage has runs of neighbors and spills 12% of its groups.

| Milliseconds in all | Usage | Coverage |
|-|-:|-:|
| `increment`, 100 million hits | 610 | 628 |
| `increment_all`, 100 million hits | 207 | 210 |
| `get`, 40 million times | 293 | 246 |
| `each_nonzero` | 146 | 242 |
| `new`, `halve`, `add_table` and `total` | 70 | 88 |
| The whole job | 1,329 | 1,417 |
| The whole job, on one core | 1,797 | 1,793 |

The running tables end at 5.7 and 7.2 MB. While it runs, a large batch borrows about as much memory as the table's words take, or some 2 MB for a small table. It borrows two to four times that if most of the groups are spilled. `each_nonzero` borrows up to 230 KB.

bench/beside_plain_list.stet compares ten million counters with a plain list, whose loops use only one core. These are its nanoseconds for each hit or counter.

| | All small | Zipf's law | All spilled | A plain `List<u64>` |
|-|-:|-:|-:|-:|
| Bits for each counter | 4.6 | 4.6 | 22.9 | 64 |
| `increment`, at random | 5.5 | 6.7 | 18 | 5.5 to 9.5 |
| `increment_all` | 1.3 | 1.6 | 3.8 | 5.6 to 10 |
| `get`, at random | 5.9 | 7.5 | 17 | 5.1 to 8.1 |
| `total` | 0.04 | 0.05 | 0.1 | 0.9 to 1.1 |
| `add_table` | 0.3 | 0.2 | 0.9 | 1.2 to 1.4 |
| `halve` | 0.3 | 0.2 | 2.8 | 0.6 to 0.7 |

If most of your counters get large, a plain list is faster one counter at a time. bench/unusual.stet times tiny tables, sparse ones and huge counts.

bench/saving.stet times the calls on saved bytes, for ten million counters. They use one core. These are its milliseconds, with `add_table` beside them.

| | A run of 1,000 hits | All small | Zipf's law | All spilled |
|-|-:|-:|-:|-:|
| Saved bytes | 16,020 | 5,714,308 | 5,728,856 | 25,714,316 |
| `save` | 0.9 | 3.9 | 6.7 | 24 |
| `load` | 0.4 | 4.9 | 9.2 | 46 |
| `add_saved` | 0.025 | 7.3 | 16 | 47 |
| `add_table` | 0.4 | 0.5 | 2.0 | 11 |

bench/resizing.stet times `resize` on ten million counters.

| | All small | All spilled |
|-|-:|-:|
| To twice or half the size | 1 to 2 ms | 2 to 3 ms |
| One larger, on average | 1 ns | 1 ns |
| One smaller, on average | 50 ns | 40 ns |
| 14 smaller, when another group has changed rows each time | 100 ns | 100 ns |

## What's proved
These hold for tables of any size and any counts, on the code that really runs, with its vector loops and its work on several cores. All but the last rule say what a call does if it doesn't panic. The claims are in counters.stet, the saved format that they refer to is in layout.stet, and their lemmas are in proofs/.
- **Counts are exact.** `get` and `to_list` read what plain 64-bit counters would, after any of the calls above.
- **One counter never alters another.** `set`, `add`, `increment` and `subtract` change only the counter that they're given.
- **`resize` keeps every counter that stays, and every counter that it adds reads 0.** The table then has the size that was asked for, and keeps every rule here. The same size changes nothing, and a larger one leaves the wider storage alone.
- **A group is spilled exactly when no division holds it,** after every call, and its row is the narrowest that holds it. `is_spilled` and `spilled_groups` report this correctly.
- **Calls on a whole table give what a loop over its counters would.** `add_table` adds each counter, `halve` halves each, and `total` is their sum. `increment_all` adds 1 for each index that's listed, and never succeeds if one is out of range.
- **Two groups with the same division are added with one addition,** whenever that division holds their sums. That's proved of the function that adds two words, and neither `add_table` nor `add_saved` ever unpacks such groups to add them another way.
- **A change fails only if it has to, and then changes no counter.** One that would take a counter out of range, or add tables of different sizes, never succeeds. `add_table` names the lowest index that would overflow, and `increment_all` the first in the batch's order.
- **No storage is lost.** Every byte that `bytes_used` counts is in a group's word, a spilled group's row or a vacant row. A row is only added when none of that width is vacant, and `bytes_used` never passes 224 bytes for each of the most groups that the table has had since it was last halved, shrunk to fit or resized to 0. A new or loaded table has no vacant row, and `halve` and `shrink_to_fit` leave none. This leaves out spare capacity: a table that's made smaller, but not empty, can keep all the memory that it had, until `shrink_to_fit`.
- **`each_nonzero` visits each nonzero counter once,** in order and with its count. It stops at the first visit that fails, and then fails too. A visit may start a walk of its own. The last step, handing each index and count to your closure, is only tested.
- **Loading undoes saving, and two tables save to the same bytes exactly when their sizes and counts are equal.** The bytes keep to both of the limits under "The saved format".
- **Only bytes in the format are read, and all of those are.** A table that's loaded saves to the bytes that it came from, and keeps every rule here. A saved table that's cut short, added to or changed in one byte is unreadable. `load` fails as too large just when readable bytes pass the limit. Checking the bytes allocates nothing, and a `load` that fails never starts on the table.
- **`add_saved` adds each saved counter, or changes nothing.** It fails for unreadable bytes, then for another size, then for the lowest index that would overflow, and for nothing else.
- **A call with good arguments ends, and doesn't panic,** unless memory runs out. That's proved for every call but `increment_all` and `each_nonzero`, and for the vector code that lists the counters for `each_nonzero`. Any bytes at all are good arguments for `load` and `add_saved`.

The tables of masks, and the index that's searched for a division, aren't proved to be built right. Each entry is checked against the list of divisions when the package is compiled, and the proofs start from that check. The shuffle table in nonzero.stet is proved from its values.

## What's only tested
- That `increment_all` and `each_nonzero` end, and don't panic. Their indexes, and the arithmetic that isn't proved safe, are checked at run time. That includes the space for sorting a batch, and the 16-bit tallies of its hits.
- That a resize takes time by the counters added or dropped, that a smaller size needs no more memory than setting a counter can, and that a size of 0 gives the memory back. tests/resizing_costs.tests counts the steps and bytes of resizes after random histories. test/resizing.stet gives each of six long series a second to finish, and test/memory.stet watches large tables' memory.
- That the list of divisions is the one under "How it works". The proofs take the list as it is.
- That the format in layout.stet is the one under "The saved format". tests/by_hand.tests writes tables from those words, with its own divisions and checksum, so a change that would strand today's files fails the tests.
- That `each_nonzero` calls your closure once for each visit, with that visit's index and count, and at no other time. A claim can't name a closure's calls, so the proof stops at the small helper that makes them.

Other speeds, and other memory beyond `bytes_used`, are only measured by hand. That includes that `add_saved` goes by its bytes and not by the table's size. Only a benchmark would show that a call had stopped using its vector loops, or adding spilled rows a word at a time.

## Working on the package
`stet prove` proves the claims, which takes a few minutes, and `stet test --scripts` runs all the tests. NOTES.md has the rules that a change has to keep. Start reading at counters.stet, which has the calls and their claims. Each other module begins by saying what it's for.

The tests are in three places:
- **tests/ tests the calls, and sees only what a user does.** It has a file for each topic, and helpers.stet has what they share. model.tests compares a table with a plain list after every step. whole_tables.tests and visiting.tests make calls fail at the edges of sheets, buckets and chunks, and saving.tests damages and crafts saved bytes.
- **A file such as packed.tests tests the insides of the private module beside it.** These try every field of every division at its limit.
- **test/ has scripts, which are whole programs, for what a test can't show.** They measure real time and memory, run five million counters, merge a thousand runs, and call the package from inside a visit.

layout.stet, tests/by_hand.tests and the list of divisions in tests/model.tests repeat what the code knows, on purpose. Keep them and the other spec functions apart from the code that they check, and from each other, so that one slip can't change both.
