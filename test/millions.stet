// Takes five million counters from tiny to spilled and back, beside a plain list.

import counters { Overflow, Table }
import random

const size = 5_000_001

fn compare(table: Table, plain: [u64]) {
  if table.to_list() != plain { panic("a count differs from the plain list's") }
  if table.total() != plain.sum(count => i128(count)) {
    panic("the total differs from the plain list's")
  }

  var visited = List<u64>()
  table.each_nonzero((index, count) => {
    if index < visited.size or count == 0 { panic("a visit is out of order, or to a zero") }
    visited.grow_to(index, 0)
    visited.push(count)
  })

  visited.grow_to(size, 0)
  if visited != plain { panic("the visits differ from the plain list") }
  if table.spilled_groups() != Table.of(plain).spilled_groups() {
    panic("a group is spilled that a new table would pack")
  }

  bytes = table.save()
  if bytes != Table.of(plain).save() { panic("a table's history shows in its saved bytes") }
  if Table.load(bytes, size).to_list() != plain { panic("a count differs after loading") }
}

// An overflow is refused at full size. `add_table` and `add_saved` are proved not to panic instead,
// but for `increment_all` that's only tested.
fn refuse_overflows(table: Table, plain: [u64], hits: [Int]) {
  last = size - 1
  var full = copy table, counts = copy plain, refusals = 0
  full.set(last, u64.max_value())
  counts[last] = u64.max_value()

  full.add_table(Table.of(List.filled(size, u64(1)))) catch Overflow { index } {
    refusals += Int(index == last)
  }

  full.increment_all(hits + [last]) catch Overflow { index } { refusals += Int(index == last) }
  full.add_saved(Table.of(List.filled(size, u64(1))).save()) catch Overflow { index } {
    refusals += Int(index == last)
  }

  if refusals != 3 { panic("an overflow of the last counter wasn't refused") }
  compare(full, counts)
}

// The smaller size cuts through a group. The dropped counters have to come back as zeros.
fn drop_and_add_back(table: Table, plain: [u64], smaller: Size) {
  var resized = copy table
  resized.resize(smaller)
  if resized.save() != Table.of(plain[..smaller]).save() {
    panic("a smaller table's counts are wrong")
  }

  // The group that's cut through may move to a narrower row, and the largest of those has 56 bytes.
  if resized.bytes_used() > table.bytes_used() + 56 {
    panic("a smaller table took more than a row")
  }

  resized.resize(size)
  compare(resized, List.filled_by(size, index => if index < smaller { plain[index] } else { 0 }))
}

fn main() {
  var table = Table.new(size), plain = List.filled(size, u64(0)), rng = random.new(1)
  empty_bytes = table.bytes_used()

  // Lower indexes are busier, so there's every kind of group between spilled and nearly empty.
  hits = List.filled_by(2 * size, _ => rng.below(size >> rng.below(22)))
  table.increment_all(hits)
  for index in hits { plain[index] += 1 }
  compare(table, plain)

  // Runs of neighbors, as coverage gives, land on groups that are already lent or spilled.
  var lines = List<Int>()
  while lines.size < size {
    block = rng.below((size / 20) >> rng.below(17))
    for line in 0..3 + block % 18 { lines.push(20 * block + line) }
  }

  table.increment_all(lines)
  for index in lines { table.increment(index) }
  for index in lines { plain[index] += 2 }
  compare(table, plain)

  refuse_overflows(table, plain, lines)

  for _ in 0..5 {
    table.add_table(copy table)
    for edit count in plain { count *= 2 }
  }

  table.add_table(Table.of(plain.reversed()))
  for index, count in plain.reversed() { plain[index] += count }
  compare(table, plain)
  if table.spilled_groups() < 100_000 { panic("too few groups spilled to test anything") }

  table.add_saved(Table.of(plain.reversed()).save())
  for index, count in plain.reversed() { plain[index] += count }
  compare(table, plain)

  for smaller in [size / 2, 1000] { drop_and_add_back(table, plain, smaller) }

  while plain.any(count => count > 15) {
    table.halve()
    for edit count in plain { count /= 2 }
    compare(table, plain)
  }

  if table.bytes_used() != empty_bytes { panic("a group that fits is still spilled") }
}
