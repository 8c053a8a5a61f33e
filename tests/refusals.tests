// Failures on tables that are large enough to be worked on in sheets, buckets and chunks.

import counters { Overflow, SizeMismatch, Table }
import ./helpers { Counter, table_with, top }

const half: u64 = 1 << 63

// Two whole chunks of 16,384 groups, and part of a third, whose last group isn't full.
const size = 2 * 229_376 + 1000

// The first and last counters, and those on each side of the end of a bucket and of a chunk.
const edges: List<Int> = [0, 57_343, 57_344, 229_375, 229_376, size - 1]

// No counter may be listed twice. The total shows that all the others are 0.
fn expect_only(table: Table, nonzero: [Counter]) {
  for (index, count) in nonzero { expect table.get(index) == count }
  expect table.total() == nonzero.sum(((_, count)) => i128(count))
  expect table.spilled_groups() == table_with(size, nonzero).spilled_groups()
}

test "adding large tables is refused wherever the overflow is, and whichever has the large count" {
  at = each(edges)
  (mine, theirs) = each((top, u64(1)), (u64(1), top), (half, half))
  nonzero: List<Counter> = [(at, mine), (100, 15), (300_000, 1 << 40)]
  var table = table_with(size, nonzero)
  other = table_with(size, [(at, theirs), (100, 1), (101, 200), (300_001, 9)])

  expect table.add_table(other) fails Overflow { index } and index == at
  expect_only(table, nonzero)
}

test "of several overflows in a large table, the lowest is named" {
  first = each(0..edges.size)
  var table = table_with(size, edges[first..].map(index => (index, top)))
  expect table.add_table(table_with(size, edges.map(index => (index, u64(1))))) fails Overflow {
    index,
  } and index == edges[first]
}

test "large tables are added if a sum only just fits" {
  var table = table_with(size, edges.map(index => (index, top - 5)))
  table.add_table(table_with(size, edges.map(index => (index, u64(5)))))
  expect_only(table, edges.map(index => (index, top)))
}

test "large tables of different sizes aren't added" {
  var table = table_with(size, [(7, 7)]), other = Table.new(size + each(-1, 1))
  other.set(7, 1)
  expect table.add_table(other) fails SizeMismatch { .. }
  expect_only(table, [(7, 7)])
}

// Enough hits to be sorted, on counters that aren't edges.
fn many_hits() -> List<Int> { List.filled_by(34_000, i => 1 + i % 1000 * 450) }

test "a large batch that overflows a large table is refused and undone" {
  at = each(edges)
  nonzero: List<Counter> = [(at, top - 1), (451, 15), (452, 15)]
  var table = table_with(size, nonzero)
  expect table.increment_all([at] + many_hits() + [at, 1]) fails Overflow { index } and index == at
  expect_only(table, nonzero)
}

test "a large batch may take a counter of a large table right to the top" {
  var table = table_with(size, [(size - 1, top - 2)])
  table.increment_all([size - 1] + many_hits() + [size - 1])
  expect table.get(size - 1) == top and table.get(451) == 34
  expect table.total() == i128(top) + 34_000
}

data Found { index: Int }

fn expect_visits_to_stop(table: Table, nonzero: [Int], last: Int) {
  var visited = List<Int>()
  expect table.each_nonzero((index, _) => {
    visited.push(index)
    if index == nonzero[last] { fail Found { index } }
  }) fails Found { index } and index == nonzero[last]

  expect visited == nonzero[..=last]
}

// A sheet with a count of 65,535 or more is visited by a loop of its own.
test "each_nonzero stops at a failure in any sheet, whether or not its counts are large" {
  count = each(u64(1), 65_534, 65_535, top)
  table = table_with(size, edges.map(index => (index, count)))
  expect_visits_to_stop(table, edges, each(0..edges.size))
}

test "each_nonzero stops at a failure in a table with no zeros, however large its counts are" {
  table = Table.of(List.filled(4000, each(u64(1), 1000, 65_535, top)))
  expect_visits_to_stop(table, List.filled_by(4000, index => index), each(0, 3583, 3584, 3999))
}
