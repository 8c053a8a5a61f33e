// The calls that work on many counters at once: `halve`, `total`, `add_table` and `increment_all`.

import counters { Overflow, SizeMismatch, Table }
import ./helpers { Counter, edges, large_size, table_with, top }

const half: u64 = 1 << 63

test "halving brings a group back from the widest row, and frees that row" {
  var table = Table.of([top; 14])
  for bits in reverse 0..64 {
    table.halve()
    row_bytes = match bits {
      0..=4 => 0
      5..=8 => 16
      9..=16 => 32
      17..=32 => 56
      else => 112
    }

    expect table.to_list() == [(u64(1) << bits) - 1; 14] and table.bytes_used() == 8 + row_bytes
  }
}

expect Table.new(0).total() == 0
expect Table.of([top; 30]).total() == 30 * i128(top)

test "a table can be added to itself" {
  var table = Table.of([1, 0, 3])
  for _ in 0..62 { table.add_table(table) }
  expect table.to_list() == [1 << 62, 0, 3 << 62]
  expect table.add_table(table) fails Overflow { index: 2 }
}

test "a full run of matching groups is added, from a table and from its saved bytes" {
  var table = Table.of(List.filled(896, u64(1)))
  twos = Table.of(List.filled(896, u64(2)))
  table.add_table(twos)
  table.add_saved(twos.save())
  expect table.to_list() == List.filled(896, u64(5)) and table.bytes_used() == 512
}

test "if one sum would overflow, nothing is added, whichever table has the large count" {
  ones = List.filled(45, u64(1))
  var large = copy ones
  (large[3], large[30], large[44]) = (top - 1, top, top)

  (mine, theirs) = each((ones, large), (large, ones))
  var table = Table.of(mine)
  expect table.add_table(Table.of(theirs)) fails Overflow { index: 30 }
  expect table.to_list() == mine
}

test "tables of different sizes aren't added, even if they have as many words" {
  var table = Table.new(2)
  expect table.add_table(Table.of([1, 1, 1])) fails SizeMismatch { size: 2, other_size: 3 }
  expect table.total() == 0
}

expect "{SizeMismatch { size: 2, other_size: 3 }}" == "can't add a table of size 3 to one of size 2"

// No counter may be listed twice. The total shows that all the others are 0.
fn expect_only(table: Table, nonzero: [Counter]) {
  for (index, count) in nonzero { expect table.get(index) == count }
  expect table.total() == nonzero.sum(((_, count)) => i128(count))
  expect table.spilled_groups() == table_with(large_size, nonzero).spilled_groups()
}

test "adding large tables is refused wherever the overflow is, and whichever has the large count" {
  at = each(edges)
  (mine, theirs) = each((top, u64(1)), (u64(1), top), (half, half))
  nonzero: List<Counter> = [(at, mine), (100, 15), (300_000, 1 << 40)]
  var table = table_with(large_size, nonzero)
  other = table_with(large_size, [(at, theirs), (100, 1), (101, 200), (300_001, 9)])

  expect table.add_table(other) fails Overflow { index } and index == at
  expect_only(table, nonzero)
}

test "of several overflows in a large table, the lowest is named" {
  first = each(0..edges.size)
  var table = table_with(large_size, edges[first..].map(index => (index, top)))
  expect table.add_table(
    table_with(large_size, edges.map(index => (index, u64(1))))
  ) fails Overflow { index } and index == edges[first]
}

test "large tables are added if a sum only just fits" {
  var table = table_with(large_size, edges.map(index => (index, top - 5)))
  table.add_table(table_with(large_size, edges.map(index => (index, u64(5)))))
  expect_only(table, edges.map(index => (index, top)))
}

test "large tables of different sizes aren't added" {
  var table = table_with(large_size, [(7, 7)]), other = Table.new(large_size + each(-1, 1))
  other.set(7, 1)
  expect table.add_table(other) fails SizeMismatch { .. }
  expect_only(table, [(7, 7)])
}

test "a batch counts each index as often as it's listed" {
  indexes = List.filled_by(each(0, 1, 32, 33, 5000), i => i * i % 61)
  var table = Table.new(61)
  table.increment_all(indexes)
  for index in 0..61 {
    expect table.get(index) == indexes.count(listed => listed == index)
  }
}

test "a batch that overflows partway is undone, along with the spills that it caused" {
  var counts = List.filled(20, u64(15))
  counts[19] = top - 1
  var table = Table.of(counts)
  expect table.increment_all([0, 19, 0, 5, 19, 6]) fails Overflow { index: 19 }
  expect table.to_list() == counts and not table.is_spilled(0)
}

test "a batch that's undone can leave a vacant row, which halving frees" {
  counts = List.filled(14, u64(15)) + [top]
  var table = Table.of(counts)
  expect table.bytes_used() == 128
  expect table.increment_all([0, 14]) fails Overflow { index: 14 }
  expect table.to_list() == counts and table.spilled_groups() == 1 and table.bytes_used() == 144

  table.halve()
  expect table.to_list() == List.filled(14, u64(7)) + [(1 << 63) - 1] and table.bytes_used() == 128
}

test "a large batch may have all its hits on one counter, at either end of a bucket" {
  index = each(0, 57_343, 57_344, 65_536, 69_999)
  hits = each(32_768, 65_535, 65_536, 140_001)
  var table = Table.new(70_000)
  table.increment_all(List.filled(hits, index))
  expect table.get(index) == hits and table.total() == hits and table.spilled_groups() == 0
}

test "a large batch names the first counter to overflow in its own order, and is undone" {
  var table = Table.of([0, top, top])
  expect table.increment_all(List.filled(33_000, 0) + [2, 1]) fails Overflow { index: 2 }
  expect table.to_list() == [0, top, top]
}

// Enough hits to be sorted, on counters that aren't edges.
fn many_hits() -> List<Int> { List.filled_by(34_000, i => 1 + i % 1000 * 450) }

test "a large batch that overflows a large table is refused and undone" {
  at = each(edges)
  nonzero: List<Counter> = [(at, top - 1), (451, 15), (452, 15)]
  var table = table_with(large_size, nonzero)
  expect table.increment_all([at] + many_hits() + [at, 1]) fails Overflow { index } and index == at
  expect_only(table, nonzero)
}

test "a large batch may take a counter of a large table right to the top" {
  var table = table_with(large_size, [(large_size - 1, top - 2)])
  table.increment_all([large_size - 1] + many_hits() + [large_size - 1])
  expect table.get(large_size - 1) == top and table.get(451) == 34
  expect table.total() == i128(top) + 34_000
}
