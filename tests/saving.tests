import codec
import counters { Table }
import ./by_hand

const top = u64.max_value()

fn table_with(size: Size, counts: [(Int, u64)]) -> Table {
  var table = Table.new(size)
  for (index, count) in counts { table.set(index, count) }
  table
}

// Files like this one are out in the world, so these bytes can never change.
test "the README's example, byte by byte" {
  table = table_with(50, [(0, 1), (2, 100_000), (42, 200), (44, 200), (49, 200)])
  hex = "434e5452010000003200000000000000"
    + "0901a86100000000f802000000000000fc00000000000000c800c800000000c8000000000000"
    + "f2ca93f3"
  bytes = codec.from_hex(hex) else panic("that isn't hex")
  expect table.save() == bytes
}

test "each division is saved under the README's number, with its counts in the README's places" {
  for division, widths in by_hand.divisions {
    // Each count needs its field's highest bit, and is otherwise unlike its neighbors.
    counts = List.filled_by(14, slot => {
      brim = (u64(1) << widths[slot]) - 1
      brim - (u64(slot) & (brim / 2))
    })

    expect Table.of(counts).save() == by_hand.file(14, [by_hand.packed(division, counts)])
  }
}

test "a spilled group is saved with the fewest bytes that hold its counts" {
  (largest, first_byte) = each(
    (u64(0xff), 252),
    (0x100, 253),
    (0xffff, 253),
    (0x1_0000, 254),
    (0xffff_ffff, 254),
    (0x1_0000_0000, 255),
    (top, 255),
  )
  counts = List.filled_by(14, slot => largest - u64(slot))
  expect Table.of(counts).save() == by_hand.file(14, [by_hand.spilled(first_byte, counts)])
}

test "a table with a lent group and a spilled one takes little more than it does in memory" {
  bytes = table_with(15, [(0, 1), (2, 100_000), (14, top)]).save()
  expect bytes.size <= 194
}

test "a table's history doesn't show in its bytes, and its size does" {
  var counts = List.filled(28, u64(0)), worn = Table.new(28)
  counts[3] = 5
  worn.set(3, 100_000)
  worn.subtract(3, 99_995)
  for index in 14..28 { worn.set(index, 200) }
  for index in 14..28 { worn.set(index, 0) }

  bytes = worn.save()
  expect Table.of(counts).save() == bytes and Table.of(counts[..27]).save() != bytes
}

test "a group that halving leaves under a later division is saved under the first" {
  var table = table_with(14, [(5, 1 << 20)])
  for _ in 0..21 {
    table.halve()
    expect table.save() == by_hand.save(table.to_list())
  }
}

test "a table of zeros takes a few bytes, whatever its size" {
  size = each(0, 10_000_000)
  bytes = Table.new(size).save()
  expect bytes.size <= 64
}

test "a sparse table takes 16 bytes for each nonzero group" {
  bytes = table_with(10_000_000, List.filled_by(1000, k => (10_000 * k, u64(1)))).save()
  expect bytes.size <= 16_064
}
