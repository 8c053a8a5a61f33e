// Wider storage for the groups that no division can hold. Such a group gets a row of equal lanes,
// as narrow as its largest count allows, and its own word says where that row is. A row that its
// group has left is vacant, until another group needs one of that width.

import masks
import ./divisions { Counts, Lanes, Slot, group_size, selector_width }
import ./fields

part proofs/spill

// A row's lanes have 8, 16, 32 or 64 bits.
pub type Tier = Int where 0 <= it < 4
pub const widest_tier = 3

// The last four selectors stand for the tiers.
pub const first_selector = 252

pub type Row { pub readonly tier: Tier, start: Size }

// Returns the row that a group's word refers to, or none if the group is packed.
pub fn row_of(word: u64) -> Row? {
  if u8.wrap(word) >= first_selector { row_in(word) } else { none }
}

// The same, for a word that's known to be a spilled group's. `first_selector` is a multiple of 4,
// so the word's lowest two bits are the tier.
pub fn row_in(word: u64) -> Row {
  Row { tier: Int(word % 4), start: Int(word >> selector_width) }
}

pub fn Row.word(self) -> u64 {
  claim row_of(result) == self

  (u64(@start) << selector_width) | u64(first_selector + @tier)
}

pub fn Row.is_widest(self) -> Bool { @tier == widest_tier }

pub fn is_widest_row(word: u64) -> Bool { row_of(word) is some(row) and row.is_widest() }

// A row is a whole number of words, so the two narrowest have 16 lanes. Their last two stay 0.
pub const row_bytes: [u8; 4] = [16, 32, 56, 112]

// For each tier, the largest count, which is also the mask of a word's first lane.
const lane_limits: [u64; 4] = [0xff, 0xffff, 0xffff_ffff, 0xffff_ffff_ffff_ffff]

// For each tier, the highest bit of every lane.
const top_bits: [u64; 4] = [
  0x8080_8080_8080_8080,
  0x8000_8000_8000_8000,
  0x8000_0000_8000_0000,
  0x8000_0000_0000_0000,
]

// Where a lane's lowest byte is in the pool.
fn Row.offset_of(self, slot: Slot) -> Int { @start + (slot << @tier) }

// Whether no narrower lanes would hold these counts.
pub spec fn needs_tier(counts: Counts, tier: Tier) -> Bool {
  tier == 0 or any slot in 0..group_size { counts[slot] > lane_limits[tier - 1] }
}

pub spec fn fit_lanes(counts: Counts, tier: Tier) -> Bool {
  every slot in 0..group_size { counts[slot] <= lane_limits[tier] }
}

pub fn narrowest_tier(counts: Counts) -> Tier {
  claim needs_tier(counts, result) and every count in counts { count <= lane_limits[result] }

  var all_bits = u64(0)
  for done, count in counts {
    invariant every tier in 0..4 {
      (all_bits > lane_limits[tier]) == any slot in 0..done { counts[slot] > lane_limits[tier] }
    }

    all_bits |= count
  }

  Int(all_bits > 0xff) + Int(all_bits > 0xffff) + Int(all_bits > 0xffff_ffff)
}

// A saved table has a spilled group's lanes just as the pool does, so it's written and read by
// these two as well. The format is fixed, so a pool with other lanes would need its own.
internal inline fn write_lanes(edit bytes: [u8], counts: Counts, tier: Tier) {
  proved require bytes.size >= group_size << tier, fit_lanes(counts, tier)
  claim every slot in 0..group_size {
    lane_at(bytes, lane_offset(tier, slot), tier) == counts[slot]
  }

  claim is_same_outside(old bytes, bytes, 0, group_size << tier)

  match tier {
    0 => for slot, count in counts { bytes[slot] = u8(count) }
    1 => for slot, count in counts { bytes.store_le16(2 * slot, u16(count)) }
    2 => for slot, count in counts { bytes.store_le32(4 * slot, u32(count)) }
    3 => for slot, count in counts {
      invariant every k in 0..slot { bytes.load_le64(8 * k) == counts[k] }

      bytes.store_le64(8 * slot, count)
    }
  }
}

// Each case takes a slice of a constant size, so that it has one bounds check for all its lanes.
pub inline fn read_lanes(bytes: [u8], start: Size, tier: Tier) -> Counts {
  claim every slot in 0..group_size {
    result[slot] == lane_at(bytes, start + lane_offset(tier, slot), tier)
  }

  var counts = [u64(0); group_size]
  match tier {
    0 => {
      lanes = bytes[start..start + group_size]
      for slot in 0..group_size { counts[slot] = lanes[slot] }
    }
    1 => {
      lanes = bytes[start..start + 2 * group_size]
      for slot in 0..group_size { counts[slot] = lanes.load_le16(2 * slot) }
    }
    2 => {
      lanes = bytes[start..start + 4 * group_size]
      for slot in 0..group_size { counts[slot] = lanes.load_le32(4 * slot) }
    }
    3 => {
      lanes = bytes[start..start + 8 * group_size]
      for slot in 0..group_size { counts[slot] = lanes.load_le64(8 * slot) }
    }
  }

  counts
}

const end_of_list = u64.max_value()

pub type Pool {
  // The rows are followed by a spare word, so that any lane can be read as the start of a word.
  bytes: List<u8>,

  // The bytes of all the rows, including the vacant ones.
  pub readonly size: Size,

  // Each tier has a list of vacant rows, in which a row's first word is the start of the next.
  first_vacant: [u64; 4],

  // How many of each tier's rows are in use.
  used_by_tier: [Size; 4],
  ledger: ProofOnly<Ledger>,
}
  // No two rows overlap, and each tier's list has just its vacant rows.
  claim is_right_ledger(@ledger, @bytes, @size, @first_vacant)
  // No byte is lost. Each is in a row that's either in use or vacant.
  claim @size == bytes_for(@used_by_tier, @ledger)
  claim @bytes.size == if @size == 0 { 0 } else { @size + 8 }
  // Trimming takes rows away, and claims that for itself. `bytes_of` only lends a row's bytes, but
  // no method that lends a place can have such a claim, so it's its callers that keep to this.
  claim every method except [bytes_of, trim, remove_last] { @only_grows_if_full(old self) }

// Whether this row is in use.
pub spec fn Pool.has(self, row: Row) -> Bool { @ledger.in_use.has(row) }

// What a row's counters read, as `get` claims.
pub spec fn Pool.counts(self, row: Row) -> Counts { counts_at(@bytes, row) }

// How many of a tier's rows are in use, how many are vacant, and how many there are in all.
pub spec fn Pool.used(self, tier: Tier) -> Int { @used_by_tier[tier] }
pub spec fn Pool.vacant(self, tier: Tier) -> Int { @ledger.vacant_in(tier).size }
pub spec fn Pool.rows(self, tier: Tier) -> Int { @used(tier) + @vacant(tier) }

// Whether the pool has only made a row when all of that width were in use. This is the rule for one
// group's change, and `groups.stay_sound` has the limit that it puts on a series of them.
pub spec fn Pool.only_grows_if_full(self, before: Pool) -> Bool {
  every tier in 0..4 { @rows(tier) == max(before.rows(tier), @used(tier)) }
}

pub spec fn Pool.has_no_vacant_row(self) -> Bool {
  every tier in 0..4 { @rows(tier) == @used(tier) }
}

// Whether every row but this one is as it was.
pub spec fn Pool.keeps_others(self, before: Pool, row: Row) -> Bool {
  every other: Row {
    other == row
      or (@has(other) == before.has(other)
        and (not @has(other) or @counts(other) == before.counts(other)))
  }
}

// Whether every row that was in use is as it was.
pub spec fn Pool.keeps_rows(self, before: Pool) -> Bool {
  every row: Row {
    if before.has(row) { @has(row) and @counts(row) == before.counts(row) }
  }
}

// Whether some vacant rows may have gone, and nothing else has changed.
pub spec fn Pool.only_loses_vacant_rows(self, before: Pool) -> Bool {
  @keeps_rows(before) and every tier in 0..4 {
    @used(tier) == before.used(tier) and @rows(tier) <= before.rows(tier)
  }
}

// Whether this row's counts are all that may have changed.
pub spec fn Pool.only_rewrites(self, before: Pool, row: Row) -> Bool {
  @has(row) and @keeps_others(before, row) and every tier in 0..4 {
    @used(tier) == before.used(tier) and @rows(tier) == before.rows(tier)
  }
}

// Whether an amount has been added to one of a row's counters, and nothing else has changed.
pub spec fn Pool.adds_to(self, before: Pool, row: Row, slot: Slot, amount: u64) -> Bool {
  @only_rewrites(before, row) and every k in 0..group_size {
    @counts(row)[k] == before.counts(row)[k] + if k == slot { amount } else { 0 }
  }
}

pub fn Pool.new() -> Pool {
  claim every row: Row { not result.has(row) }
  claim every tier in 0..4 { result.used(tier) == 0 and result.rows(tier) == 0 }

  Pool {
    bytes: [],
    size: 0,
    first_vacant: [end_of_list; 4],
    used_by_tier: [0; 4],
    ledger: proof_only(empty_ledger()),
  }
}

pub fn Pool.rows_in_use(self) -> Int {
  claim result == @used(0) + @used(1) + @used(2) + @used(3)

  @used_by_tier.sum()
}

pub fn Pool.has_widest_row(self) -> Bool { @used_by_tier[widest_tier] > 0 }

// How many of the rows in use have lanes of more than 16 bits.
pub fn Pool.wide_rows_in_use(self) -> Int { @used_by_tier[2] + @used_by_tier[3] }

pub fn Pool.shrink_to_fit(edit self) {
  claim identical(self, old self)

  @bytes.shrink_to_fit()
}

pub fn Pool.insert(edit self, counts: Counts) -> Row {
  claim not (old self).has(result) and @has(result) and @counts(result) == counts
  claim @keeps_others(old self, result) and needs_tier(counts, result.tier)

  claim every tier in 0..4 {
    @used(tier) == (old self).used(tier) + Int(tier == result.tier)
  }

  row = @allocate(narrowest_tier(counts))
  spec before = @bytes
  edit bytes = @bytes[row.start..row.start + row_bytes[row.tier]]
  bytes.store_le64(bytes.size - 8, 0)
  write_lanes(edit bytes, counts, row.tier)

  proof row_is_filled(@ledger, before, @bytes, @size, @first_vacant, row)
  @ledger = proof_only(Ledger { ..@ledger, in_use: @ledger.in_use.with_key(row) })
  row
}

// Returns a row that's neither in use nor vacant.
fn Pool.allocate(edit self, tier: Tier) -> Row {
  claim result.tier == tier
    and @ledger.is_taken(result)
    and not @has(result)
    and not (old self).has(result)
  claim @keeps_others(old self, result)
  claim every k in 0..4 { @used(k) == (old self).used(k) + Int(k == tier) }

  @used_by_tier[tier] += 1
  if @first_vacant[tier] != end_of_list {
    vacant = Row { tier, start: Int(@first_vacant[tier]) }
    @first_vacant[tier] = @bytes.load_le64(vacant.start)
    proof row_is_reused(@ledger, @bytes, @size, old @first_vacant, @first_vacant, vacant)
    @ledger = proof_only(@ledger.reusing(tier))
    return vacant
  }

  row = Row { tier, start: @size }
  @size += row_bytes[tier]
  @bytes.grow_to(@size + 8, 0)
  proof row_is_made(@ledger, old @bytes, @bytes, @first_vacant, row)
  @ledger = proof_only(Ledger { ..@ledger, rows: @ledger.rows.with_key(row) })
  row
}

// The row mustn't be used after this.
internal fn Pool.release(edit self, row: Row) {
  proved require @has(row)
  claim not @has(row) and @keeps_others(old self, row)
  claim every tier in 0..4 {
    @used(tier) == (old self).used(tier) - Int(tier == row.tier)
      and @rows(tier) == (old self).rows(tier)
  }

  @bytes.store_le64(row.start, @first_vacant[row.tier])
  @first_vacant[row.tier] = u64(row.start)
  @used_by_tier[row.tier] -= 1
  proof row_is_released(@ledger, old @bytes, @bytes, @size, old @first_vacant, @first_vacant, row)
  @ledger = proof_only(@ledger.releasing(row))
}

// Removes rows from the end of the pool, for as long as the last one heads a list of vacant rows.
// They become spare capacity. It stops at four, which is one group's row of each width, so that its
// time has a limit.
pub fn Pool.trim(edit self) {
  claim @only_loses_vacant_rows(old self)

  for _ in 0..4 { @remove_last(@first_vacant_at_end() else return) }
}

fn Pool.first_vacant_at_end(self) -> Row? {
  claim if result is some(row) { @first_vacant[row.tier] == row.start and row.end() == @size }

  for tier, start in @first_vacant {
    if start != end_of_list and Int(start) + row_bytes[tier] == @size {
      return Row { tier, start: Int(start) }
    }
  }

  none
}

fn Pool.remove_last(edit self, row: Row) {
  proved require @first_vacant[row.tier] == row.start, row.end() == @size
  claim @only_loses_vacant_rows(old self) and @size == row.start

  @first_vacant[row.tier] = @bytes.load_le64(row.start)
  @size = row.start
  @bytes.truncate(if @size == 0 { 0 } else { @size + 8 })
  proof row_is_removed(@ledger, old @bytes, @bytes, old @first_vacant, @first_vacant, row)
  @ledger = proof_only(@ledger.removing(row))
}

pub fn Pool.get(self, row: Row, slot: Slot) -> u64 {
  claim if @has(row) { result == @counts(row)[slot] }

  @bytes.load_le64(row.offset_of(slot)) & lane_limits[row.tier]
}

pub fn Pool.prefetch(self, row: Row) { @bytes.prefetch(row.start) }

// The bytes of a row. It's given the tier as a literal, so that their number is a constant.
inline fn Pool.bytes_of(self, row: Row, tier: Tier) -> edit [u8] {
  @bytes[row.start..row.start + row_bytes[tier]]
}

pub inline fn Pool.unpack(self, row: Row) -> Counts {
  claim result == @counts(row)

  read_lanes(@bytes, row.start, row.tier)
}

pub inline fn Pool.total(self, row: Row) -> i128 {
  claim if @has(row) { result == @counts(row).sum() }
  claim 0 <= result <= group_size * u64.max_value()

  proof if @has(row) { row_is_in_bytes(@ledger, @bytes, @size, @first_vacant, row) }
  if row.tier > 1 { return @unpack(row).sum(count => i128(count)) }
  lanes = @lanes(row)
  var sum = u32(0)
  for k in 0..16 { sum += lanes[k] }
  sum
}

// The same counts as a vector. For speed, it reads a narrow row's 16 lanes at once, and doesn't
// widen them to 64 bits as `unpack` does.
pub inline fn Pool.lanes(self, row: Row) -> Lanes {
  claim if @has(row) { divisions.are_lanes_of(result, @counts(row)) }

  proof if @has(row) { row_is_in_bytes(@ledger, @bytes, @size, @first_vacant, row) }
  var lanes = [u16(0); 16]
  if row.tier == 0 {
    bytes = @bytes_of(row, 0)
    for k in 0..16 { lanes[k] = bytes[k] }
  } else if row.tier == 1 {
    bytes = @bytes_of(row, 1)
    for k in 0..16 { lanes[k] = bytes.load_le16(2 * k) }
  } else {
    lanes = @wide_lanes(row)
  }

  lanes
}

fn Pool.wide_lanes(self, row: Row) -> Lanes {
  var lanes = [u16(0); 16]
  for slot in 0..group_size {
    lanes[slot] = u16(min(@get(row, slot), u64(divisions.full_lane)))
  }

  lanes
}

// Adds to a counter where it is. Returns false, and changes nothing, if its lane is too narrow.
internal fn Pool.add(edit self, row: Row, slot: Slot, amount: u64) -> Bool {
  proved require @has(row)
  claim if result { @adds_to(old self, row, slot, amount) } else { identical(self, old self) }
  claim result == ((old self).counts(row)[slot] + amount <= lane_limits[row.tier])

  offset = row.offset_of(slot)
  proof lane_starts_word(@bytes, offset, row.tier)
  prove fields.is_field(lane_limits[row.tier]) and fields.start_of(lane_limits[row.tier]) == 0
  sum = fields.add(@bytes.load_le64(offset), lane_limits[row.tier], amount) else return false
  @bytes.store_le64(offset, sum)
  proof word_adds_to_lane(old @bytes, @bytes, offset, row.tier, amount)
  proof lane_is_rewritten(@ledger, old @bytes, @bytes, @size, @first_vacant, row, slot)
  true
}

// Increments a lane's lowest byte, so that neighbors needn't wait for each other's writes. Returns
// false, and changes nothing, if that byte is full.
internal fn Pool.increment_low_byte(edit self, row: Row, slot: Slot) -> Bool {
  proved require @has(row)
  claim if result { @adds_to(old self, row, slot, 1) } else { identical(self, old self) }
  claim result == ((old self).counts(row)[slot] % 256 != 255)

  edit byte = @bytes[row.offset_of(slot)]
  if byte == 0xff { return false }
  byte += 1
  proof lane_is_rewritten(@ledger, old @bytes, @bytes, @size, @first_vacant, row, slot)
  true
}

// Adds to all of a row's counters, where they are. Returns false, and changes nothing, if a lane is
// too narrow for its sum, would reach `full_lane`, or is wider than 16 bits.
internal inline fn Pool.add_lanes(edit self, row: Row, amounts: Lanes) -> Bool {
  proved require @has(row), amounts[14] == 0, amounts[15] == 0
  claim if result {
    @only_rewrites(old self, row) and every slot in 0..group_size {
      @counts(row)[slot] == (old self).counts(row)[slot] + amounts[slot]
    }
  } else {
    identical(self, old self)
  }

  claim result or row.tier > 1 or any slot in 0..group_size {
    (old self).counts(row)[slot] + amounts[slot] > if row.tier == 0 { 0xff } else { 0xfffe }
  }

  var lanes = [u16(0); 16]
  if row.tier == 0 {
    edit bytes = @bytes_of(row, 0)
    for k in 0..16 { lanes[k] = amounts[k].saturating_add(bytes[k]) }
    if masks.bitmask_x16(k => lanes[k] > 0xff) != 0 { return false }
    for k in 0..16 { bytes[k] = u8.wrap(lanes[k]) }

    proof row_is_rewritten(@ledger, old @bytes, @bytes, @size, @first_vacant, row)
    return true
  }

  if row.tier > 1 { return false }
  edit bytes = @bytes_of(row, 1)
  for k in 0..16 { lanes[k] = amounts[k].saturating_add(bytes.load_le16(2 * k)) }
  if masks.bitmask_x16(k => lanes[k] == divisions.full_lane) != 0 { return false }
  for k in 0..16 { bytes.store_le16(2 * k, lanes[k]) }

  prove every k in 0..16 {
    lane(@bytes, row, k) == lane(old @bytes, row, k) + amounts[k]
  }

  proof row_is_rewritten(@ledger, old @bytes, @bytes, @size, @first_vacant, row)
  true
}

// Adds a row of another pool to one of this pool's, a word at a time. Returns false, and changes
// nothing, if their lanes differ or one is too narrow for its sum.
internal fn Pool.add_matching(edit self, row: Row, other: Pool, other_row: Row) -> Bool {
  proved require @has(row), other.has(other_row)
  claim if result {
    @only_rewrites(old self, row) and every slot in 0..group_size {
      @counts(row)[slot] == (old self).counts(row)[slot] + other.counts(other_row)[slot]
    }
  } else {
    identical(self, old self)
  }

  claim result or row.tier != other_row.tier or any slot in 0..group_size {
    (old self).counts(row)[slot] + other.counts(other_row)[slot] > lane_limits[row.tier]
  }

  if row.tier != other_row.tier { return false }
  proof row_is_in_bytes(@ledger, @bytes, @size, @first_vacant, row)
  proof row_is_in_bytes(other.ledger, other.bytes, other.size, other.first_vacant, other_row)
  edit bytes = @bytes[row.start..row.start + row_bytes[row.tier]]
  addends = other.bytes[other_row.start..other_row.start + bytes.size]
  tops = top_bits[row.tier]
  spec before = bytes
  for at in 0..bytes.size by 8 {
    invariant every k in 0..at / 8 { never_carries(before, addends, k, tops) }

    if fields.add_all(bytes.load_le64(at), addends.load_le64(at), tops) is none {
      spec full = lane_that_carries(before, addends, at, row.tier)
      prove lane(old @bytes, row, full) + lane(other.bytes, other_row, full) > lane_limits[row.tier]
      return false
    }
  }

  for at in 0..bytes.size by 8 {
    // The later words are as they were, so the first loop's finding still holds for them.
    invariant is_added_up_to(before, addends, bytes, at)

    spec so_far = bytes
    proof next_word_fits(before, addends, bytes, at, row.tier)
    bytes.store_le64(at, bytes.load_le64(at) + addends.load_le64(at))
    proof next_word_is_added(before, addends, so_far, bytes, at)
  }

  proof words_add_lanes(before, addends, bytes, row.tier)
  prove every k in 0..lane_count(row.tier) {
    lane(@bytes, row, k) == lane(old @bytes, row, k) + lane(other.bytes, other_row, k)
  }

  proof row_is_rewritten(@ledger, old @bytes, @bytes, @size, @first_vacant, row)

  true
}
