import sim
import tasks
import ./tests/helpers { top }

test "a new table is all zeros, and takes a word for 14 counters" {
  (size, bytes) = each((0, 0), (1, 8), (14, 8), (15, 16), (1400, 800))
  table = Table.new(size)
  expect table.to_list() == List.filled(size, u64(0)) and table.bytes_used() == bytes
}

test "a counter borrows from its neighbors, spills when they need the room, and returns" {
  var table = Table.new(28)
  for _ in 0..2000 { table.increment(5) }
  table.add(0, 2)
  table.add(6, 7)
  expect table.bytes_used() == 16

  table.increment(6)
  expect table.is_spilled(0) and table.is_spilled(13) and not table.is_spilled(14)
  expect table.get(5) == 2000 and table.get(6) == 8

  table.subtract(5, 976)
  expect table.spilled_groups() == 1
  table.subtract(5, 1)
  expect table.spilled_groups() == 0 and table.get(5) == 1023 and table.get(6) == 8
}

test "a counter crosses every power of two without disturbing its neighbors" {
  neighbor = each(u64(0), 1, 3, 7, 15)
  index = each(0, 6, 13, 14)
  var counts = List.filled(16, neighbor), table = Table.of(counts)
  for bits in 0..64 {
    counts[index] = u64(1) << bits
    table.set(index, counts[index] - 1)
    table.increment(index)
    expect table.to_list() == counts
  }
}

test "a count can't leave the range of a u64" {
  var table = Table.of([3, top - 1])
  table.increment(1)
  expect table.increment(1) fails Overflow { index: 1 }
  expect table.add(0, top - 2) fails Overflow { index: 0 }
  expect table.subtract(0, 4) fails Underflow { index: 0 }
  expect table.to_list() == [3, top]
}

expect "{Overflow { index: 7 }}" == "counter 7 would pass 2^64 - 1"
expect "{Underflow { index: 7 }}" == "counter 7 would go below 0"

test "groups that spill in turn use the same room" {
  var table = Table.new(1400)
  for index in 0..1400 {
    table.set(index, top)
    table.set(index, 1)
  }

  expect table.bytes_used() == 800 + 14 * 8
}

test "halving brings a group back from the widest row, and frees its room" {
  var table = Table.of([top; 14])
  for bits in reverse 0..64 {
    table.halve()
    row_bytes = match bits {
      0..=4 => 0
      5..=8 => 16
      9..=16 => 32
      17..=32 => 56
      else => 112
    }

    expect table.to_list() == [(u64(1) << bits) - 1; 14] and table.bytes_used() == 8 + row_bytes
  }
}

expect Table.new(0).total() == 0
expect Table.of([top; 30]).total() == 30 * i128(top)

test "a table can be added to itself" {
  var table = Table.of([1, 0, 3])
  for _ in 0..62 { table.add_table(table) }
  expect table.to_list() == [1 << 62, 0, 3 << 62]
  expect table.add_table(table) fails Overflow { index: 2 }
}

test "if one sum would overflow, nothing is added, whichever table has the large count" {
  ones = List.filled(45, u64(1))
  var large = copy ones
  (large[3], large[30], large[44]) = (top - 1, top, top)

  (mine, theirs) = each((ones, large), (large, ones))
  var table = Table.of(mine)
  expect table.add_table(Table.of(theirs)) fails Overflow { index: 30 }
  expect table.to_list() == mine
}

test "tables of different sizes aren't added, even if they have as many words" {
  var table = Table.new(2)
  expect table.add_table(Table.of([1, 1, 1])) fails SizeMismatch { size: 2, other_size: 3 }
  expect table.total() == 0
}

expect "{SizeMismatch { size: 2, other_size: 3 }}" == "can't add a table of size 3 to one of size 2"

test "a batch counts each index as often as it's listed" {
  indexes = List.filled_by(each(0, 1, 32, 33, 5000), i => i * i % 61)
  var table = Table.new(61)
  table.increment_all(indexes)
  for index in 0..61 {
    expect table.get(index) == indexes.count(listed => listed == index)
  }
}

test "a batch that overflows partway is undone, along with the spills that it caused" {
  var counts = List.filled(20, u64(15))
  counts[19] = top - 1
  var table = Table.of(counts)
  expect table.increment_all([0, 19, 0, 5, 19, 6]) fails Overflow { index: 19 }
  expect table.to_list() == counts and not table.is_spilled(0)
}

test "shrinking frees the rows that groups have outgrown or left" {
  var table = Table.of([16; 28])
  table.set(0, 256)
  for index in 14..28 { table.set(index, 0) }
  counts = table.to_list()
  expect table.bytes_used() == 2 * 8 + 2 * 16 + 32

  table.shrink_to_fit()
  expect table.bytes_used() == 2 * 8 + 32 and table.to_list() == counts
}

test "an index that's out of range panics, even if the last word has a slot for it" {
  index = each(-1, 3, 14, Int.max_value(), Int.min_value())
  call = each(0..8)
  sim.allow_panics(1)
  expect tasks.isolated(() => {
    var table = Table.new(3)
    match call {
      0 => _ = table.get(index)
      1 => _ = table.is_spilled(index)
      2 => table.increment(index)
      3 => table.increment_all(List.filled(40, 0) + [index])
      4 => table.add(index, 0)
      5 => table.subtract(index, 0)
      6 => table.increment_all(List.filled(33_000, 0) + [index])
      else => table.set(index, 0)
    }
  }) fails tasks.StopReport { .. }
}

data Found { index: Int }

test "each_nonzero stops at its closure's first failure" {
  table = Table.of([0, 3, 8, 10])
  expect table.each_nonzero((index, count) => if count > 5 { fail Found { index } }) fails Found {
    index: 2,
  }
}

test "each_nonzero visits the right counters across runs, sheets and empty stretches" {
  size = each(895, 896, 897, 3584, 3585, 57_344, 58_300)
  var counts = List.filled(size, each(u64(0), 1))
  samples: List<u64> = [15, 16, 0, 255, 256, 65_534, 65_535, 65_536, 1 << 32, top]
  for i in 0..40 {
    counts[size - 1 - i * i * i % size] = samples[i % samples.size]
  }

  var visited = List<u64>()
  Table.of(counts).each_nonzero((index, count) => {
    expect index >= visited.size and count > 0
    visited.grow_to(index, 0)
    visited.push(count)
  })

  visited.grow_to(size, 0)
  expect visited == counts
}

test "a large batch may have all its hits on one counter, at either end of a bucket" {
  index = each(0, 57_343, 57_344, 65_536, 69_999)
  hits = each(32_768, 65_535, 65_536, 140_001)
  var table = Table.new(70_000)
  table.increment_all(List.filled(hits, index))
  expect table.get(index) == hits and table.total() == hits and table.spilled_groups() == 0
}

test "a large batch names the first counter to overflow in its own order, and is undone" {
  var table = Table.of([0, top, top])
  expect table.increment_all(List.filled(33_000, 0) + [2, 1]) fails Overflow { index: 2 }
  expect table.to_list() == [0, top, top]
}

test "a full run of matching groups is added, from a table and from its saved bytes" {
  var table = Table.of(List.filled(896, u64(1)))
  twos = Table.of(List.filled(896, u64(2)))
  table.add_table(twos)
  table.add_saved(twos.save())
  expect table.to_list() == List.filled(896, u64(5)) and table.bytes_used() == 512
}

test "a group that spills again takes back the vacant row of its own width" {
  var table = Table.new(28)
  table.set(0, top)
  table.set(0, 0)
  expect table.bytes_used() == 128
  for index in 14..28 { table.set(index, 100) }
  expect table.bytes_used() == 144
  table.set(0, top)
  expect table.bytes_used() == 144 and table.spilled_groups() == 2
}

test "a batch that's undone can leave a vacant row, which halving frees" {
  counts = List.filled(14, u64(15)) + [top]
  var table = Table.of(counts)
  expect table.bytes_used() == 128
  expect table.increment_all([0, 14]) fails Overflow { index: 14 }
  expect table.to_list() == counts and table.spilled_groups() == 1 and table.bytes_used() == 144

  table.halve()
  expect table.to_list() == List.filled(14, u64(7)) + [(1 << 63) - 1] and table.bytes_used() == 128
}
