# counters
Millions of exact 64-bit counters, at about 4.6 bits each while most of them are small. It suits coverage and usage statistics, where a few counters grow and the rest stay tiny.

Add it to a Stet program with `stet add DIR local/counters`, where DIR is this folder.

```stet
import local/counters { Table }

fn main() {
  var hits = Table.new(10_000_000)
  hits.increment(7)
  hits.add(8, 100_000)  // Counter 8 borrows bits from its neighbors.
  Console.print("{hits.get(7)} and {hits.get(8)}")  // 1 and 100000

  var today = Table.new(10_000_000)
  today.increment_all([7, 7, 7, 9_999_999])
  hits.add_table(today)
  hits.halve()
  Console.print("{hits.total()} in {hits.bytes_used()} bytes")  // 50002 in 5714288 bytes
}
```

demo/main.stet is a longer example, which `stet build demo/main.stet -o tmp/demo` builds.

## Calls
| Call | What it does |
|-|-|
| `Table.new(size)`, `Table.of(counts)` | Makes a table of zeros, or of these counts. Its `size` never changes. |
| `get(index)` | Returns a count, as a u64. |
| `increment(index)`, `add(index, amount)` | Adds to a counter. Fails with `Overflow` past 2^64 - 1. |
| `increment_all(indexes)` | Increments a batch, which is several times faster than a loop if the batch is large. |
| `subtract(index, amount)` | Fails with `Underflow` below 0. |
| `set(index, count)` | Replaces a count. |
| `add_table(other)` | Adds another table's counters to these. Fails with `SizeMismatch` or `Overflow`. |
| `halve()` | Halves every counter, rounding down. |
| `total()` | Returns the sum of all the counters, as an i128. |
| `each_nonzero(visit)`, `to_list()` | Reads the counters in order. |
| `is_spilled(index)`, `spilled_groups()`, `bytes_used()` | Say how the table is stored. |
| `shrink_to_fit()` | Frees the wider storage that groups have left, as `halve` also does. Until then it's kept for the next groups to spill. |

A call that fails changes no counter. An index that's out of range panics, as a list's does.

## How it works
A group of 14 counters shares a 64-bit word. The low 8 bits select one of 248 divisions of the other 56:

| Who borrows | Their bits | The others' bits | Divisions |
|-|-|-|-:|
| Nobody | | 4 | 1 |
| Any one counter | 17, 30, 43 or 56 | 3, 2, 1 or 0 | 56 |
| Any two counters | 10 each | 3 | 91 |
| A run of 3 to 7 neighbors | 5 to 8 each | 3 | 50 |
| A run of 3 to 7 neighbors | 7 to 15 each | 1 | 50 |

When a counter outgrows its field, the word is repacked under the first division that holds the group. If there's none, the group spills into a row of 8, 16, 32 or 64-bit lanes, which takes 16 to 112 more bytes. It returns as soon as a division holds it again. Two groups with the same division are added with one addition, and a word is halved with a shift and a mask.

Work on a whole table takes 64 words at a time with vector instructions, and a large table is shared among the cores. A large batch is first sorted into buckets of 57,344 counters, each of which is tallied in a core's cache and then added like a table. The answers are the same on any number of cores, and `each_nonzero` always calls your closure in order, on your own thread.

## Speed
The times here are medians, from a noisy machine with four cores. `STET_CORES=1` keeps a program to one.

`stet build bench/jobs.stet -o tmp/jobs` builds two jobs of 40 rounds over ten million counters. A round counts five million hits into a fresh table, adds it to a running one, and reads that. Usage has scattered hits and halves the running table, and coverage has runs of neighbors and spills 12% of its groups.

| Milliseconds in all | Usage | Coverage |
|-|-:|-:|
| `increment`, 100 million hits | 610 | 628 |
| `increment_all`, 100 million hits | 207 | 210 |
| `get`, 40 million times | 293 | 246 |
| `each_nonzero` | 146 | 242 |
| `new`, `halve`, `add_table` and `total` | 70 | 88 |
| The whole job | 1,329 | 1,417 |
| The whole job, on one core | 1,797 | 1,793 |

The running tables end at 5.7 and 7.2 MB. While it runs, a large batch borrows about as much memory as the table's words take, or up to some 2 MB for a small table, and `each_nonzero` borrows up to 230 KB.

bench/main.stet compares ten million counters with a plain list, whose loops use only one core. These are its nanoseconds for each hit or counter.

| | All small | Zipf's law | All spilled | A plain `List<u64>` |
|-|-:|-:|-:|-:|
| Bits for each counter | 4.6 | 4.6 | 22.9 | 64 |
| `increment`, at random | 5.5 | 6.7 | 18 | 5.5 to 9.5 |
| `increment_all` | 1.3 | 1.6 | 3.8 | 5.6 to 10 |
| `get`, at random | 5.9 | 7.5 | 17 | 5.1 to 8.1 |
| `total` | 0.04 | 0.05 | 0.1 | 0.9 to 1.1 |
| `add_table` | 0.3 | 0.2 | 0.9 | 1.2 to 1.4 |
| `halve` | 0.3 | 0.2 | 2.8 | 0.6 to 0.7 |

If most of your counters get large, a plain list is faster one counter at a time. bench/unusual.stet times tiny tables, sparse ones and huge counts.

## What's proved
The proofs cover finding a counter, and the arithmetic on a single word or row, whatever it holds:
- An index leads to the right group and slot, so no two counters share one.
- Incrementing a field, or adding an amount that's been shifted into its place, gives the exact sum and changes no other bit. It's refused exactly when the sum doesn't fit.
- When the carry test lets two words be added in one addition, each field gets its own exact sum, with no carry from its neighbor. That it lets them whenever the sums fit is only tested, and so is the vector form, which adds most words.
- The shift and mask that halve a word halve each field, with no bit from its neighbor.
- A row that has just been written reads back the counts that it was given, provided that neither call panics.

## What's only tested
Everything about a whole table is tested: that it reads what plain counters would, that a group is spilled exactly when no division holds it, that a failure changes no counter, and that rows are used again. That includes choosing a division, repacking, shifting a count to and from its field, adding to a row, totaling, sorting a batch, listing the nonzero counters, and the lists of masks that the proved code is given.

tests/model.tests compares a table with a plain list after every step, and has its own list of the divisions. Other tests try every field of every division at its limit, and test/millions.stet runs five million counters. Indexes, and the arithmetic that isn't proved safe, are checked at run time.
