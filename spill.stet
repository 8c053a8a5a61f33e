// Wider storage for the groups that no division can hold. Such a group gets a row of equal lanes,
// as narrow as its largest count allows, and its own word says where that row is.

import masks
import ./divisions { Counts, Lanes, Slot, group_size, selector_width }
import ./fields

// A row's lanes have 8, 16, 32 or 64 bits.
type Tier = Int where 0 <= it < 4
const widest_tier = 3

// The last four selectors stand for the tiers.
pub const first_selector = 252

pub type Row { tier: Tier, start: Size }

// Returns the row that a group's word refers to, or none if the group is packed.
pub fn row_of(word: u64) -> Row? {
  if u8.wrap(word) >= first_selector { row_in(word) } else { none }
}

// The same, for a word that's known to be a spilled group's.
pub fn row_in(word: u64) -> Row {
  Row { tier: Int(word % 4), start: Int(word >> selector_width) }
}

pub fn Row.word(self) -> u64 {
  (u64(@start) << selector_width) | u64(first_selector + @tier)
}

pub fn Row.is_widest(self) -> Bool { @tier == widest_tier }

// A row is a whole number of words, so the two narrowest have 16 lanes. Their last two stay 0.
const row_bytes: [u8; 4] = [16, 32, 56, 112]

// For each tier, the largest count, which is also the mask of a word's first lane.
const lane_limits: [u64; 4] = [0xff, 0xffff, 0xffff_ffff, 0xffff_ffff_ffff_ffff]

// For each tier, the highest bit of every lane.
const top_bits: [u64; 4] = [
  0x8080_8080_8080_8080,
  0x8000_8000_8000_8000,
  0x8000_0000_8000_0000,
  0x8000_0000_0000_0000,
]

// Where a lane's lowest byte is in the pool.
fn Row.offset_of(self, slot: Slot) -> Int { @start + (slot << @tier) }

fn narrowest_tier(counts: Counts) -> Tier {
  var all_bits = u64(0)
  for count in counts { all_bits |= count }
  Int(all_bits > 0xff) + Int(all_bits > 0xffff) + Int(all_bits > 0xffff_ffff)
}

const end_of_list = u64.max_value()

pub type Pool {
  // The rows are followed by a spare word, so that any lane can be read as the start of a word.
  bytes: List<u8>,

  // The bytes of all the rows, including the vacant ones.
  pub readonly size: Size,

  // Each tier has a list of vacant rows, in which a row's first word is the start of the next.
  first_vacant: [u64; 4],
  rows_by_tier: [Size; 4],
}

pub fn Pool.new() -> Pool {
  Pool { bytes: [], size: 0, first_vacant: [end_of_list; 4], rows_by_tier: [0; 4] }
}

pub fn Pool.rows_in_use(self) -> Int { @rows_by_tier.sum() }
pub fn Pool.has_widest_row(self) -> Bool { @rows_by_tier[widest_tier] > 0 }

// How many rows have lanes of more than 16 bits.
pub fn Pool.wide_rows(self) -> Int { @rows_by_tier[2] + @rows_by_tier[3] }

pub fn Pool.shrink_to_fit(edit self) { @bytes.shrink_to_fit() }

pub fn Pool.insert(edit self, counts: Counts) -> Row {
  claim @unpack(result) == counts

  row = @allocate(narrowest_tier(counts))
  edit bytes = @bytes[row.start..row.start + row_bytes[row.tier]]
  bytes.store_le64(bytes.size - 8, 0)
  match row.tier {
    0 => for slot, count in counts {
      invariant every k in 0..slot { bytes[k] == counts[k] }

      bytes[slot] = u8(count)
    }
    1 => for slot, count in counts {
      invariant every k in 0..slot { bytes.load_le16(2 * k) == counts[k] }

      bytes.store_le16(2 * slot, u16(count))
    }
    2 => for slot, count in counts {
      invariant every k in 0..slot { bytes.load_le32(4 * k) == counts[k] }

      bytes.store_le32(4 * slot, u32(count))
    }
    3 => for slot, count in counts {
      invariant every k in 0..slot { bytes.load_le64(8 * k) == counts[k] }

      bytes.store_le64(8 * slot, count)
    }
  }

  row
}

fn Pool.allocate(edit self, tier: Tier) -> Row {
  @rows_by_tier[tier] += 1
  if @first_vacant[tier] != end_of_list {
    vacant = Row { tier, start: Int(@first_vacant[tier]) }
    @first_vacant[tier] = @bytes.load_le64(vacant.start)
    return vacant
  }

  row = Row { tier, start: @size }
  @size += row_bytes[tier]
  @bytes.grow_to(@size + 8, 0)
  row
}

// The row mustn't be used after this.
pub fn Pool.release(edit self, row: Row) {
  @bytes.store_le64(row.start, @first_vacant[row.tier])
  @first_vacant[row.tier] = u64(row.start)
  @rows_by_tier[row.tier] -= 1
}

pub fn Pool.get(self, row: Row, slot: Slot) -> u64 {
  @bytes.load_le64(row.offset_of(slot)) & lane_limits[row.tier]
}

pub fn Pool.prefetch(self, row: Row) { @bytes.prefetch(row.start) }

// The bytes of a row. It's given the tier as a literal, so that their number is a constant.
inline fn Pool.bytes_of(self, row: Row, tier: Tier) -> edit [u8] {
  @bytes[row.start..row.start + row_bytes[tier]]
}

pub inline fn Pool.unpack(self, row: Row) -> Counts {
  var counts = [u64(0); group_size]
  match row.tier {
    0 => {
      bytes = @bytes_of(row, 0)
      for slot in 0..group_size { counts[slot] = bytes[slot] }
    }
    1 => {
      bytes = @bytes_of(row, 1)
      for slot in 0..group_size { counts[slot] = bytes.load_le16(2 * slot) }
    }
    2 => {
      bytes = @bytes_of(row, 2)
      for slot in 0..group_size { counts[slot] = bytes.load_le32(4 * slot) }
    }
    3 => {
      bytes = @bytes_of(row, 3)
      for slot in 0..group_size { counts[slot] = bytes.load_le64(8 * slot) }
    }
  }

  counts
}

pub inline fn Pool.total(self, row: Row) -> i128 {
  if row.tier > 1 { return @unpack(row).sum(count => i128(count)) }
  lanes = @lanes(row)
  var sum = u32(0)
  for k in 0..16 { sum += lanes[k] }
  sum
}

pub inline fn Pool.lanes(self, row: Row) -> Lanes {
  var lanes = [u16(0); 16]
  if row.tier == 0 {
    bytes = @bytes_of(row, 0)
    for k in 0..16 { lanes[k] = bytes[k] }
  } else if row.tier == 1 {
    bytes = @bytes_of(row, 1)
    for k in 0..16 { lanes[k] = bytes.load_le16(2 * k) }
  } else {
    lanes = @wide_lanes(row)
  }

  lanes
}

fn Pool.wide_lanes(self, row: Row) -> Lanes {
  var lanes = [u16(0); 16]
  for slot in 0..group_size {
    lanes[slot] = u16(min(@get(row, slot), u64(divisions.full_lane)))
  }

  lanes
}

// Adds to a counter where it is. Returns false, and changes nothing, if its lane is too narrow.
pub fn Pool.add(edit self, row: Row, slot: Slot, amount: u64) -> Bool {
  offset = row.offset_of(slot)
  sum = fields.add(@bytes.load_le64(offset), lane_limits[row.tier], amount) else return false
  @bytes.store_le64(offset, sum)
  true
}

// Increments a lane's lowest byte, so that neighbors needn't wait for each other's writes. Returns
// false, and changes nothing, if that byte is full.
pub fn Pool.increment_low_byte(edit self, row: Row, slot: Slot) -> Bool {
  edit byte = @bytes[row.offset_of(slot)]
  if byte == 0xff { return false }
  byte += 1
  true
}

// Adds to all of a row's counters, where they are. Returns false, and changes nothing, if a lane is
// too narrow for its sum, or is wider than 16 bits.
pub inline fn Pool.add_lanes(edit self, row: Row, amounts: Lanes) -> Bool {
  var lanes = [u16(0); 16]
  if row.tier == 0 {
    edit bytes = @bytes_of(row, 0)
    for k in 0..16 { lanes[k] = amounts[k].saturating_add(bytes[k]) }
    if masks.bitmask_x16(k => lanes[k] > 0xff) != 0 { return false }
    for k in 0..16 { bytes[k] = u8.wrap(lanes[k]) }
    return true
  }

  if row.tier > 1 { return false }
  edit bytes = @bytes_of(row, 1)
  for k in 0..16 { lanes[k] = amounts[k].saturating_add(bytes.load_le16(2 * k)) }
  if masks.bitmask_x16(k => lanes[k] == divisions.full_lane) != 0 { return false }
  for k in 0..16 { bytes.store_le16(2 * k, lanes[k]) }
  true
}

// Adds a row of another pool to one of this pool's, a word at a time. Returns false, and changes
// nothing, if their lanes differ or one is too narrow for its sum.
pub fn Pool.add_matching(edit self, row: Row, other: Pool, other_row: Row) -> Bool {
  if row.tier != other_row.tier { return false }
  edit bytes = @bytes[row.start..row.start + row_bytes[row.tier]]
  addends = other.bytes[other_row.start..other_row.start + bytes.size]
  tops = top_bits[row.tier]
  for at in 0..bytes.size by 8 {
    if fields.add_all(bytes.load_le64(at), addends.load_le64(at), tops) is none { return false }
  }

  for at in 0..bytes.size by 8 {
    bytes.store_le64(at, bytes.load_le64(at) + addends.load_le64(at))
  }

  true
}
