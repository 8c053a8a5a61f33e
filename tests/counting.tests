// Changing one counter at a time, and how its group is stored.

import counters { Overflow, Table, Underflow }
import sim
import tasks
import ./helpers { top }

test "a new table is all zeros, and takes a word for 14 counters" {
  (size, bytes) = each((0, 0), (1, 8), (14, 8), (15, 16), (1400, 800))
  table = Table.new(size)
  expect table.to_list() == List.filled(size, u64(0)) and table.bytes_used() == bytes
}

test "a counter borrows from its neighbors, spills when they need their bits, and returns" {
  var table = Table.new(28)
  for _ in 0..2000 { table.increment(5) }
  table.add(0, 2)
  table.add(6, 7)
  expect table.bytes_used() == 16

  table.increment(6)
  expect table.is_spilled(0) and table.is_spilled(13) and not table.is_spilled(14)
  expect table.get(5) == 2000 and table.get(6) == 8

  table.subtract(5, 976)
  expect table.spilled_groups() == 1
  table.subtract(5, 1)
  expect table.spilled_groups() == 0 and table.get(5) == 1023 and table.get(6) == 8
}

test "a counter crosses every power of two without disturbing its neighbors" {
  neighbor = each(u64(0), 1, 3, 7, 15)
  index = each(0, 6, 13, 14)
  var counts = List.filled(16, neighbor), table = Table.of(counts)
  for bits in 0..64 {
    counts[index] = u64(1) << bits
    table.set(index, counts[index] - 1)
    table.increment(index)
    expect table.to_list() == counts
  }
}

test "a count can't leave the range of a u64" {
  var table = Table.of([3, top - 1])
  table.increment(1)
  expect table.increment(1) fails Overflow { index: 1 }
  expect table.add(0, top - 2) fails Overflow { index: 0 }
  expect table.subtract(0, 4) fails Underflow { index: 0 }
  expect table.to_list() == [3, top]
}

expect "{Overflow { index: 7 }}" == "counter 7 would pass 2^64 - 1"
expect "{Underflow { index: 7 }}" == "counter 7 would go below 0"

test "groups that spill in turn use the same row" {
  var table = Table.new(1400)
  for index in 0..1400 {
    table.set(index, top)
    table.set(index, 1)
  }

  expect table.bytes_used() == 800 + 14 * 8
}

test "shrinking frees the rows that groups have outgrown or left" {
  var table = Table.of([16; 28])
  table.set(0, 256)
  for index in 14..28 { table.set(index, 0) }
  counts = table.to_list()
  expect table.bytes_used() == 2 * 8 + 2 * 16 + 32

  table.shrink_to_fit()
  expect table.bytes_used() == 2 * 8 + 32 and table.to_list() == counts
}

test "an index that's out of range panics, even if the last word has a slot for it" {
  index = each(-1, 3, 14, Int.max_value(), Int.min_value())
  call = each(0..8)
  sim.allow_panics(1)
  expect tasks.isolated(() => {
    var table = Table.new(3)
    match call {
      0 => _ = table.get(index)
      1 => _ = table.is_spilled(index)
      2 => table.increment(index)
      3 => table.increment_all(List.filled(40, 0) + [index])
      4 => table.add(index, 0)
      5 => table.subtract(index, 0)
      6 => table.increment_all(List.filled(33_000, 0) + [index])
      else => table.set(index, 0)
    }
  }) fails tasks.StopReport { .. }
}

test "a group that spills again takes back the vacant row of its own width" {
  var table = Table.new(28)
  table.set(0, top)
  table.set(0, 0)
  expect table.bytes_used() == 128
  for index in 14..28 { table.set(index, 100) }
  expect table.bytes_used() == 144
  table.set(0, top)
  expect table.bytes_used() == 144 and table.spilled_groups() == 2
}
