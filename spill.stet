// Wider storage for the groups that no division can hold. Such a group gets a row of equal lanes,
// as narrow as its largest count allows, and its own word says where that row is.

import ./divisions { Counts, Slot, group_size, selector_width }
import ./fields

// A row's lanes have 8, 16, 32 or 64 bits.
type Tier = Int where 0 <= it < 4
const widest_tier = 3

// The last four selectors stand for the tiers.
const first_selector = 252

pub type Row { tier: Tier, start: Size }

// Returns the row that a group's word refers to, or none if the group is packed.
pub fn row_of(word: u64) -> Row? {
  selector = Int(u8.wrap(word))
  if selector < first_selector { return none }
  Row { tier: selector - first_selector, start: Int(word >> selector_width) }
}

pub fn Row.word(self) -> u64 {
  (u64(@start) << selector_width) | u64(first_selector + @tier)
}

pub fn Row.is_widest(self) -> Bool { @tier == widest_tier }

fn lane_width(tier: Tier) -> Int { 8 << tier }
fn Row.word_count(self) -> Int { (group_size * lane_width(@tier)).ceil_div(64) }

// The index in the pool of the word that a lane is in, and its mask there.
fn Row.index_of(self, slot: Slot) -> Int { @start + (slot << @tier) / 8 }
fn Row.lane(self, slot: Slot) -> u64 { lane_masks[@tier][slot] }

const lane_masks: [[u64; group_size]; 4] = list_lane_masks()

fn list_lane_masks() -> [[u64; group_size]; 4] {
  var masks = [[u64(0); group_size]; 4]
  for tier in 0..4 {
    width = lane_width(tier)
    for slot in 0..group_size { masks[tier][slot] = fields.mask(slot * width % 64, width) }
  }

  masks
}

// For each tier, the highest bit of every lane.
const top_bits: [u64; 4] = [
  0x8080_8080_8080_8080,
  0x8000_8000_8000_8000,
  0x8000_0000_8000_0000,
  0x8000_0000_0000_0000,
]

fn narrowest_tier(counts: Counts) -> Tier {
  var all_bits = u64(0)
  for count in counts { all_bits |= count }
  Int(all_bits > 0xff) + Int(all_bits > 0xffff) + Int(all_bits > 0xffff_ffff)
}

const end_of_list = u64.max_value()

pub type Pool {
  words: List<u64>,

  // Each tier has a list of vacant rows, in which a row's first word is the start of the next.
  first_vacant: [u64; 4],
  rows_by_tier: [Size; 4],
}

pub fn Pool.new() -> Pool {
  Pool { words: [], first_vacant: [end_of_list; 4], rows_by_tier: [0; 4] }
}

pub fn Pool.rows_in_use(self) -> Int { @rows_by_tier.sum() }
pub fn Pool.has_widest_row(self) -> Bool { @rows_by_tier[widest_tier] > 0 }

// Includes the vacant rows.
pub fn Pool.word_count(self) -> Int { @words.size }

pub fn Pool.shrink_to_fit(edit self) { @words.shrink_to_fit() }

pub fn Pool.insert(edit self, counts: Counts) -> Row {
  claim @unpack(result) == counts

  row = @allocate(narrowest_tier(counts))
  edit words = @words[row.start..]
  match row.tier {
    0 => write_lanes(edit words, 8, counts)
    1 => write_lanes(edit words, 16, counts)
    2 => write_lanes(edit words, 32, counts)
    3 => write_lanes(edit words, 64, counts)
  }

  row
}

fn Pool.allocate(edit self, tier: Tier) -> Row {
  @rows_by_tier[tier] += 1
  if @first_vacant[tier] != end_of_list {
    vacant = Row { tier, start: Int(@first_vacant[tier]) }
    @first_vacant[tier] = @words[vacant.start]
    return vacant
  }

  row = Row { tier, start: @words.size }
  @words.grow_by(row.word_count(), 0)
  row
}

// The row mustn't be used after this.
pub fn Pool.release(edit self, row: Row) {
  @words[row.start] = @first_vacant[row.tier]
  @first_vacant[row.tier] = u64(row.start)
  @rows_by_tier[row.tier] -= 1
}

pub fn Pool.get(self, row: Row, slot: Slot) -> u64 {
  fields.get(@words[row.index_of(slot)], row.lane(slot))
}

pub fn Pool.prefetch(self, row: Row) {
  @words.prefetch(row.start)
  @words.prefetch(row.index_of(group_size - 1))
}

pub fn Pool.unpack(self, row: Row) -> Counts {
  words = @words[row.start..]
  match row.tier {
    0 => read_lanes(words, 8)
    1 => read_lanes(words, 16)
    2 => read_lanes(words, 32)
    3 => read_lanes(words, 64)
  }
}

// Adds to a counter where it is. Returns false, and changes nothing, if its lane is too narrow.
pub fn Pool.add(edit self, row: Row, slot: Slot, amount: u64) -> Bool {
  edit word = @words[row.index_of(slot)]
  word = fields.add(word, row.lane(slot), amount) else return false
  true
}

pub fn Pool.increment(edit self, row: Row, slot: Slot) -> Bool {
  edit word = @words[row.index_of(slot)]
  word = fields.increment(word, row.lane(slot), fields.lowest_bit(row.lane(slot))) else return false
  true
}

// Adds a row of another pool to one of this pool's, a word at a time. Returns false, and changes
// nothing, if their lanes differ or one is too narrow for its sum.
pub fn Pool.add_matching(edit self, row: Row, other: Pool, other_row: Row) -> Bool {
  if row.tier != other_row.tier { return false }
  edit words = @words[row.start..row.start + row.word_count()]
  addends = other.words[other_row.start..other_row.start + words.size]
  for i, addend in addends {
    if fields.add_all(words[i], addend, top_bits[row.tier]) is none { return false }
  }

  for i, addend in addends { words[i] += addend }
  true
}

// These two are given literal widths, so that each tier gets a copy with constant shifts.
inline fn read_lanes(words: [u64], width: Int) -> Counts {
  var counts = [u64(0); group_size]
  for slot in 0..group_size {
    counts[slot] = (words[slot * width / 64] >> (slot * width % 64)) & fields.mask(0, width)
  }

  counts
}

inline fn write_lanes(edit words: [u64], width: Int, counts: Counts) {
  var word = u64(0)
  for slot in 0..group_size {
    shift = slot * width % 64
    word = if shift == 0 { counts[slot] } else { word | (counts[slot] << shift) }
    words[slot * width / 64] = word
  }
}
