// Saving, loading and adding saved bytes, including bytes that are damaged or crafted.

import codec
import counters { Overflow, SizeMismatch, Table, TooLarge, Unreadable }
import ./by_hand
import ./helpers { table_with, top }

fn expect_saved_as(counts: [u64], bytes: [u8]) {
  expect Table.of(counts).save() == bytes and Table.load(bytes, counts.size).to_list() == counts
}

// Files like this one are out in the world, so these bytes can never change.
test "the README's example, byte by byte" {
  table = table_with(50, [(0, 1), (2, 100_000), (42, 200), (44, 200), (49, 200)])
  hex = "434e5452010000003200000000000000"
    + "0901a86100000000f802000000000000fc00000000000000c800c800000000c8000000000000"
    + "f2ca93f3"
  bytes = codec.from_hex(hex) else panic("that isn't hex")
  expect table.save() == bytes and Table.load(bytes, 50).to_list() == table.to_list()
}

test "each division is saved under the README's number, with its counts in the README's places" {
  for division, widths in by_hand.divisions {
    // Each count needs its field's highest bit, and is otherwise unlike its neighbors.
    counts = List.filled_by(14, slot => {
      brim = (u64(1) << widths[slot]) - 1
      brim - (u64(slot) & (brim / 2))
    })

    expect_saved_as(counts, by_hand.file(14, [by_hand.packed(division, counts)]))
  }
}

test "a spilled group is saved with the fewest bytes that hold its counts" {
  (largest, first_byte) = each(
    (u64(0xff), 252),
    (0x100, 253),
    (0xffff, 253),
    (0x1_0000, 254),
    (0xffff_ffff, 254),
    (0x1_0000_0000, 255),
    (top, 255),
  )
  counts = List.filled_by(14, slot => largest - u64(slot))
  expect_saved_as(counts, by_hand.file(14, [by_hand.spilled(first_byte, counts)]))
}

fn lent_and_spilled() -> Table { table_with(15, [(0, 1), (2, 100_000), (14, top)]) }

test "a table with a lent group and a spilled one loads as an ordinary table" {
  bytes = lent_and_spilled().save()
  expect bytes.size <= 194

  var table = Table.load(bytes, 15)
  expect table.to_list() == [1, 0, 100_000, 0, 0, 0, 0, 0, 0, 0, 0, 0, 0, 0, top]
  expect table.total() == 18_446_744_073_709_651_616
  expect table.spilled_groups() == 1 and table.bytes_used() == 128
  table.set(14, 3)
  expect table.spilled_groups() == 0
}

test "the limit is the most counters that are loaded" {
  bytes = lent_and_spilled().save()
  expect Table.load(bytes, 14) fails TooLarge { size: 15, limit: 14 }
  expect Table.load(bytes, -1) fails TooLarge { size: 15, limit: -1 }
  expect Table.load(bytes, Int.max_value()).size == 15
}

test "a load that fails says why" {
  expect Table.load(Table.new(15).save(), 14) fails TooLarge(too_large)
    and "{too_large}" == "the saved table's size is 15, and the limit is 14"
  expect Table.load([], 14) fails Unreadable(unreadable)
    and "{unreadable}" == "the bytes aren't a saved table that this release can read"
}

test "a table of size 0 is saved as a header and a checksum, and is loaded and added like any" {
  bytes = Table.new(0).save()
  expect codec.hex(bytes) == "434e5452" + "01000000" + "0000000000000000" + "8c3866ed"
  expect Table.load(bytes, 0).size == 0
  expect Table.load(bytes, -1) fails TooLarge { size: 0, limit: -1 }

  var empty = Table.new(0), single = Table.new(1)
  expect empty.add_saved(bytes) succeeds
  expect single.add_saved(bytes) fails SizeMismatch { size: 1, other_size: 0 }
}

test "a table's history doesn't show in its bytes, and its size does" {
  var counts = List.filled(28, u64(0)), worn = Table.new(28)
  counts[3] = 5
  worn.set(3, 100_000)
  worn.subtract(3, 99_995)
  for index in 14..28 { worn.set(index, 200) }
  for index in 14..28 { worn.set(index, 0) }

  bytes = worn.save()
  expect Table.of(counts).save() == bytes and Table.of(counts[..27]).save() != bytes
  expect Table.load(bytes, 28).bytes_used() == 16
}

test "a group that halving leaves under a later division is saved under the first" {
  var table = table_with(14, [(5, 1 << 20)])
  for _ in 0..21 {
    table.halve()
    expect table.save() == by_hand.save(table.to_list())
  }
}

test "a table of zeros takes a few bytes, whatever its size" {
  size = each(0, 10_000_000)
  bytes = Table.new(size).save()
  expect bytes.size <= 64 and Table.load(bytes, size).size == size
}

test "a sparse table takes 16 bytes for each nonzero group" {
  bytes = table_with(10_000_000, List.filled_by(1000, k => (10_000 * k, u64(1)))).save()
  expect bytes.size <= 16_064 and Table.load(bytes, 10_000_000).total() == 1000
}

test "bytes for more zeros than memory would hold are too large" {
  claimed = each(1 << 40, 1 << 56)
  bytes = by_hand.file(u64(claimed), [by_hand.gap(u64(claimed.ceil_div(14)))])
  expect Table.load(bytes, 10_000_000) fails TooLarge { size, limit: 10_000_000 }
    and size == claimed
}

fn expect_unreadable(bytes: [u8]) {
  expect Table.load(bytes, 15) fails Unreadable {}
  expect Table.load(bytes, 0) fails Unreadable {}

  var table = Table.of([7; 15])
  expect table.add_saved(bytes) fails Unreadable {}
  expect table.to_list() == [7; 15]
}

test "bytes that are cut short, added to or changed are unreadable" {
  bytes = lent_and_spilled().save()
  expect_unreadable(bytes + [0])
  for at in 0..bytes.size {
    expect_unreadable(bytes[..at])
    for flips in 1..256 {
      var changed = copy bytes
      changed[at] ^= u8(flips)
      expect_unreadable(changed)
    }
  }
}

test "bytes that are cut short or added to are unreadable even with a right checksum" {
  bytes = table_with(50, [(0, 1), (14, top), (28, 1)]).save()
  unsummed = bytes[..bytes.size - 4]
  for end in 0..unsummed.size { expect_unreadable(by_hand.with_checksum(unsummed[..end])) }
  for more in 1..=16 {
    expect_unreadable(by_hand.with_checksum(concat([unsummed, List.filled(more, u8(0))])))
  }
}

test "an unknown mark or version is unreadable, though its checksum is right" {
  var bytes = lent_and_spilled().save()
  bytes[each(0..8)] ^= each(u8(1), 3, 0x80)
  expect_unreadable(by_hand.with_checksum(bytes[..bytes.size - 4]))
}

test "a count that's past the size is unreadable" {
  for size in 15..28 {
    for index in size..28 {
      var counts = List.filled(14, u64(0))
      counts[index - 14] = 1
      expect_unreadable(by_hand.file(u64(size), [by_hand.gap(1), by_hand.packed(0, counts)]))
      counts[0] = top
      expect_unreadable(by_hand.file(u64(size), [by_hand.gap(1), by_hand.spilled(255, counts)]))
    }
  }
}

test "a group that's stored in any way but the first is unreadable" {
  entry = each(
    by_hand.spilled(252, [1; 14]),
    by_hand.spilled(252, []),
    by_hand.spilled(255, [1 << 40]),
    by_hand.spilled(253, [0xff; 14]),
    by_hand.spilled(254, [0xffff; 14]),
    by_hand.spilled(255, [0xffff_ffff; 14]),
    concat([by_hand.word(252, 16), [u8(0xff); 14]]),
    by_hand.packed(0, []),
    by_hand.packed(1, []),
    by_hand.packed(1, [15]),
    by_hand.packed(2, [16]),
    by_hand.word(249, 1),
    by_hand.word(250, 0),
    by_hand.word(251, 1),
  )
  expect_unreadable(by_hand.file(14, [entry]))
}

test "entries that don't cover the groups exactly, or that split a gap, are unreadable" {
  one = by_hand.packed(0, [1])
  expect_unreadable(by_hand.file(15, []))
  expect_unreadable(by_hand.file(15, [one]))
  expect_unreadable(by_hand.file(15, [one, one, one]))
  expect_unreadable(by_hand.file(15, [one, by_hand.gap(2)]))
  expect_unreadable(by_hand.file(15, [one, by_hand.gap(0), one]))
  expect_unreadable(by_hand.file(15, [by_hand.gap(1), by_hand.gap(1)]))
  expect_unreadable(by_hand.file(15, [by_hand.gap((1 << 56) - 1), one]))
  expect_unreadable(by_hand.file(0, [by_hand.gap(0)]))
}

test "a size that no table has is unreadable" {
  expect_unreadable(by_hand.file((1 << 56) + 1, [by_hand.gap(u64(((1 << 56) + 1).ceil_div(14)))]))
  expect_unreadable(by_hand.file(each(u64(1) << 63, top), []))
}

test "bytes that are changed and given a right checksum only load if they're another table's" (
  changes: List<(u8, u8)>,
) {
  var bytes = table_with(75, [(0, 1), (16, 900), (56, 200), (58, 200), (63, 200), (74, 3)]).save()
  bytes.truncate(bytes.size - 4)
  for (at, byte) in changes {
    var changed = copy bytes
    changed[Int(at) % bytes.size] = byte
    crafted = by_hand.with_checksum(changed)
    table = Table.load(crafted, 1000) catch Unreadable {} { continue }
    expect by_hand.save(table.to_list()) == crafted
    bytes = changed
  }
}

test "adding saved bytes can spill a group, which halving brings back" {
  var table = Table.of([15; 14])
  table.add_saved(Table.of([1; 14]).save())
  expect table.to_list() == [16; 14] and table.is_spilled(0)
  table.halve()
  expect table.to_list() == [8; 14] and table.spilled_groups() == 0
}

test "unreadable bytes fail first, then another size, then the lowest overflow" {
  var table = table_with(30, [(20, top), (29, top)])
  before = table.to_list()
  ones = [(0, u64(1)), (20, 1), (29, 1)]
  bytes = table_with(30, ones).save()
  longer = table_with(31, ones).save()
  expect table.add_saved(bytes) fails Overflow { index: 20 }
  expect table.add_saved(bytes[..bytes.size - 1]) fails Unreadable {}
  expect table.add_saved(longer) fails SizeMismatch { size: 30, other_size: 31 }
  expect table.add_saved(longer[..longer.size - 1]) fails Unreadable {}
  expect table.get(0) == 0 and table.to_list() == before
}

test "a sum may be exactly 2^64 - 1, whichever side has the large count" {
  here = each(u64(1), 1 << 55, 1 << 63, top - 1)
  var table = table_with(30, [(29, here)])
  expect table.add_saved(table_with(30, [(0, 1), (29, top - here + 1)]).save()) fails Overflow {
    index: 29,
  }

  table.add_saved(table_with(30, [(0, 1), (29, top - here)]).save())
  expect table.get(0) == 1 and table.get(29) == top
}

test "bytes for more zeros than memory would hold are only a size mismatch" {
  var table = Table.new(15)
  expect table.add_saved(by_hand.file(14 << 40, [by_hand.gap(1 << 40)])) fails SizeMismatch {
    size: 15,
    other_size,
  } and other_size == 14 << 40
}
