// What a resize does to the counts and the storage. resizing_costs.tests has what it costs.

import counters { Overflow, SizeMismatch, Table }
import sim
import tasks
import ./helpers { top }

test "a larger size adds zeros, which can be counted on" {
  var table = Table.of([1, 100_000, 2])
  table.resize(30)
  expect table.to_list()[..3] == [1, 100_000, 2] and table.to_list()[3..] == [0; 27]
  expect table.total() == 100_003 and table.bytes_used() == 24

  table.increment(29)
  expect table.get(29) == 1
}

test "a spilled group keeps its row when the table grows" {
  var table = Table.new(15)
  table.set(14, top)
  table.resize(29)
  expect table.get(14) == top and table.spilled_groups() == 1 and table.bytes_used() == 136
  expect table.increment(14) fails Overflow { index: 14 }
}

test "a smaller size drops counters, whose indexes are then out of range" {
  var table = Table.of([1; 42])
  table.resize(14)
  expect table.total() == 14 and table.bytes_used() == 8
  sim.allow_panics(1)
  expect tasks.isolated(() => table.get(14)) fails tasks.StopReport { .. }

  table.resize(0)
  expect table.total() == 0 and table.bytes_used() == 0
}

test "the same size changes nothing" {
  var table = Table.new(50)
  table.set(49, 7)
  bytes = table.save()
  table.resize(50)
  expect table.save() == bytes
}

test "saved bytes of another size can be added after a resize" {
  var table = Table.new(20), other = Table.new(30)
  table.set(3, 5)
  other.set(3, 1)
  other.set(25, 2)
  expect table.add_saved(other.save()) fails SizeMismatch { size: 20, other_size: 30 }

  table.resize(30)
  table.add_saved(other.save())
  expect table.get(3) == 6 and table.get(25) == 2 and table.total() == 8
}

test "a negative size panics, as it does for a new table" {
  size = each(-1, -14, Int.min_value())
  sim.allow_panics(2)
  expect tasks.isolated(() => Table.new(size).size) fails tasks.StopReport { .. }
  expect tasks.isolated(() => {
    var table = Table.new(3)
    table.resize(size)
  }) fails tasks.StopReport { .. }
}

test "a dropped count doesn't come back, or show in the saved bytes" {
  count = each(u64(1), 16, 100_000, top)
  size = each(0..30)
  var table = Table.of([count; 30])
  table.resize(size)
  expect table.save() == Table.of(List.filled(size, count)).save()

  table.resize(30)
  expect table.to_list() == List.filled(size, count) + List.filled(30 - size, u64(0))
}

test "a group returns to its word once the counters that made it spill are dropped" {
  var table = Table.of([2, 2, 3, 300, 300, 300, top])
  table.resize(6)
  expect table.is_spilled(0)
  table.resize(5)
  expect not table.is_spilled(0) and table.to_list() == [2, 2, 3, 300, 300]
}

test "the rows of dropped groups are used again" {
  var table = Table.new(1400)
  for _ in 0..50 {
    table.resize(1428)
    table.set(1427, top)
    table.set(1400, top)
    expect table.bytes_used() == 102 * 8 + 2 * 112
    table.resize(1400)
  }
}

test "a smaller table keeps no more rows than it had, and only its own once it's shrunk" {
  size = each(0, 1, 14, 15, 700, 1386)
  var table = Table.new(1400)

  // Every group leaves a vacant row of each narrower width, and the last group's rows come first.
  for count in [u64(0xff), 0xffff, 0xffff_ffff, top] {
    for index in reverse 0..1400 { table.set(index, count) }
  }

  expect table.bytes_used() == 22_400
  table.resize(size)
  expect table.bytes_used() <= 22_400 and table.to_list() == List.filled(size, top)

  table.shrink_to_fit()
  expect table.bytes_used() == 120 * size.ceil_div(14) and table.to_list() == List.filled(size, top)
}

test "a dropped group's row becomes spare capacity if it's the last, and otherwise stays vacant" {
  var table = Table.new(56)
  table.set(55, top)
  table.set(0, top)
  table.set(41, top)
  table.resize(28)
  expect table.spilled_groups() == 1 and table.bytes_used() == 2 * 8 + 2 * 112

  table.set(14, top)
  expect table.bytes_used() == 2 * 8 + 2 * 112
}

test "a group that's cut through can move to a narrower row, and leave its own vacant" {
  var table = Table.of(List.filled(13, u64(100)) + [top])
  expect table.bytes_used() == 120
  table.resize(13)
  expect table.total() == 1300 and table.is_spilled(0) and table.bytes_used() == 136
  table.shrink_to_fit()
  expect table.bytes_used() == 24
}

test "dropping one group trims four vacant rows, and shrinking frees the rest" {
  var table = Table.of(List.filled(1400, u64(100)))
  for index in 0..1400 { table.set(index, 0) }
  expect table.bytes_used() == 2400
  table.resize(1386)
  expect table.bytes_used() == 2328
  table.shrink_to_fit()
  expect table.bytes_used() == 792
}

test "a copy is resized and halved by itself, and can then be added to the first table" {
  var table = Table.of([1, 100_000, top]), other = copy table
  other.resize(2)
  other.halve()
  other.resize(3)
  expect other.to_list() == [0, 50_000, 0] and table.to_list() == [1, 100_000, top]

  table.add_saved(other.save())
  expect table.to_list() == [1, 150_000, top]
  expect table.add(2, 0) succeeds
}
