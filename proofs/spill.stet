// The pool's rows keep apart, so a write to one leaves the others alone.

part of spill

// Every row that has been made, those that are in use, and each tier's vacant ones. A list's last
// row is the next to be used.
spec data Ledger { rows: SpecSet<Row>, in_use: SpecSet<Row>, vacant: List<List<Row>> }

spec fn empty_ledger() -> Ledger {
  Ledger { rows: SpecSet<Row>(), in_use: SpecSet<Row>(), vacant: [[], [], [], []] }
}

spec fn Ledger.vacant_in(self, tier: Tier) -> [Row] {
  if @vacant.size == 4 { @vacant[tier] } else { [] }
}

// Whether this row has been made, and isn't vacant.
spec fn Ledger.is_taken(self, row: Row) -> Bool {
  @rows.has(row) and not @vacant_in(row.tier).has(row)
}

spec fn Ledger.with_vacant(self, tier: Tier, list: [Row]) -> Ledger {
  if @vacant.size == 4 { Ledger { ..self, vacant: @vacant.with_item_at(tier, list) } } else { self }
}

spec fn Ledger.reusing(self, tier: Tier) -> Ledger {
  list = @vacant_in(tier)
  @with_vacant(tier, list[..max(list.size - 1, 0)])
}

spec fn Ledger.releasing(self, row: Row) -> Ledger {
  Ledger { ..@with_vacant(row.tier, @vacant_in(row.tier) + [row]), in_use: @in_use.without(row) }
}

spec fn Ledger.removing(self, row: Row) -> Ledger {
  Ledger { ..@reusing(row.tier), rows: @rows.without(row) }
}

spec fn bytes_for(used: [Size; 4], ledger: Ledger) -> Int {
  16 * (used[0] + ledger.vacant_in(0).size)
    + 32 * (used[1] + ledger.vacant_in(1).size)
    + 56 * (used[2] + ledger.vacant_in(2).size)
    + 112 * (used[3] + ledger.vacant_in(3).size)
}

spec fn Row.end(self) -> Int { @start + row_bytes[@tier] }

spec fn lane_count(tier: Tier) -> Int {
  if tier < 2 { 16 } else { group_size }
}

spec fn lane_bytes(tier: Tier) -> Int {
  match tier {
    0 => 1
    1 => 2
    2 => 4
    else => 8
  }
}

spec fn lane_offset(tier: Tier, k: Int) -> Int {
  match tier {
    0 => k
    1 => 2 * k
    2 => 4 * k
    else => 8 * k
  }
}

spec fn lane_at(bytes: [u8], at: Int, tier: Tier) -> u64 {
  if at < 0 or at + lane_bytes(tier) > bytes.size { return 0 }
  match tier {
    0 => bytes[at]
    1 => bytes.load_le16(at)
    2 => bytes.load_le32(at)
    else => bytes.load_le64(at)
  }
}

spec fn lane(bytes: [u8], row: Row, k: Int) -> u64 {
  lane_at(bytes, row.start + lane_offset(row.tier, k), row.tier)
}

spec fn counts_at(bytes: [u8], row: Row) -> Counts {
  opaque

  claim every slot in 0..group_size { result[slot] == lane(bytes, row, slot) }

  var counts = [u64(0); group_size]
  for slot in 0..group_size { counts[slot] = lane(bytes, row, slot) }
  counts
}

spec fn has_spare_zeros(bytes: [u8], row: Row) -> Bool {
  row.tier > 1 or (lane(bytes, row, 14) == 0 and lane(bytes, row, 15) == 0)
}

spec fn are_apart(a: Row, b: Row) -> Bool { a.end() <= b.start or b.end() <= a.start }

spec fn are_laid_out(rows: SpecSet<Row>, size: Int) -> Bool {
  (every row: Row {
    if rows.has(row) { row.end() <= size }
  })
    and every a: Row {
      every b: Row {
        if rows.has(a) and rows.has(b) and a != b { are_apart(a, b) }
      }
    }
}

// What the row at `i` in a list of vacant ones links to.
spec fn link_at(list: [Row], i: Int) -> u64 {
  if 0 < i <= list.size { u64(list[i - 1].start) } else { end_of_list }
}

spec fn is_vacant_list(ledger: Ledger, bytes: [u8], tier: Tier, first: u64) -> Bool {
  list = ledger.vacant_in(tier)
  first == link_at(list, list.size)
    and (every i, row in list {
      row.tier == tier
        and ledger.rows.has(row)
        and not ledger.in_use.has(row)
        and lane_at(bytes, row.start, widest_tier) == link_at(list, i)
    })
    and every j in 0..list.size {
      every i in 0..j { list[i] != list[j] }
    }
}

spec fn is_right_ledger(ledger: Ledger, bytes: [u8], size: Int, first_vacant: [u64; 4]) -> Bool {
  opaque
  ledger.vacant.size == 4
    and (size == 0 or size + 8 <= bytes.size)
    and are_laid_out(ledger.rows, size)
    and (every row: Row {
      if ledger.in_use.has(row) { ledger.rows.has(row) and has_spare_zeros(bytes, row) }
    })
    and every tier in 0..4 { is_vacant_list(ledger, bytes, tier, first_vacant[tier]) }
}

spec fn is_same_outside(before: [u8], after: [u8], start: Int, end: Int) -> Bool {
  after.size >= before.size
    and every at in 0..before.size { start <= at < end or after[at] == before[at] }
}

spec fn keeps_counts(ledger: Ledger, before: [u8], after: [u8], row: Row) -> Bool {
  every other: Row {
    if other != row and ledger.in_use.has(other) {
      counts_at(after, other) == counts_at(before, other)
    }
  }
}

proof fn other_rows_are_kept(rows: SpecSet<Row>, before: [u8], after: [u8], size: Int, row: Row) {
  require size == 0 or size <= before.size
  require every other: Row {
    if rows.has(other) and other != row { are_apart(row, other) and other.end() <= size }
  }

  require is_same_outside(before, after, row.start, row.end())
  claim every other: Row {
    if rows.has(other) and other != row {
      counts_at(after, other) == counts_at(before, other)
        and has_spare_zeros(after, other) == has_spare_zeros(before, other)
        and lane_at(after, other.start, widest_tier) == lane_at(before, other.start, widest_tier)
    }
  }
}

proof fn row_is_in_bytes(ledger: Ledger, bytes: [u8], size: Int, first_vacant: [u64; 4], row: Row) {
  require is_right_ledger(ledger, bytes, size, first_vacant), ledger.in_use.has(row)
  claim row.end() + 8 <= bytes.size and has_spare_zeros(bytes, row) and ledger.is_taken(row)
}

proof fn row_is_filled(
  ledger: Ledger,
  before: [u8],
  after: [u8],
  size: Int,
  first_vacant: [u64; 4],
  row: Row,
) {
  require is_right_ledger(ledger, before, size, first_vacant), ledger.is_taken(row)
  require is_same_outside(before, after, row.start, row.end()), has_spare_zeros(after, row)

  spec next = Ledger { ..ledger, in_use: ledger.in_use.with_key(row) }
  claim is_right_ledger(next, after, size, first_vacant)
    and keeps_counts(ledger, before, after, row)

  other_rows_are_kept(ledger.rows, before, after, size, row)
}

proof fn row_is_rewritten(
  ledger: Ledger,
  before: [u8],
  after: [u8],
  size: Int,
  first_vacant: [u64; 4],
  row: Row,
) {
  require is_right_ledger(ledger, before, size, first_vacant), ledger.in_use.has(row)
  require is_same_outside(before, after, row.start, row.end()), has_spare_zeros(after, row)
  claim is_right_ledger(ledger, after, size, first_vacant)
    and keeps_counts(ledger, before, after, row)

  other_rows_are_kept(ledger.rows, before, after, size, row)
}

proof fn row_is_made(ledger: Ledger, before: [u8], after: [u8], first_vacant: [u64; 4], row: Row) {
  require is_right_ledger(ledger, before, row.start, first_vacant)
  require is_same_outside(before, after, row.start, row.end()), row.end() + 8 <= after.size

  spec next = Ledger { ..ledger, rows: ledger.rows.with_key(row) }
  claim is_right_ledger(next, after, row.end(), first_vacant)
    and keeps_counts(ledger, before, after, row)
  claim next.is_taken(row) and not ledger.in_use.has(row)

  other_rows_are_kept(ledger.rows, before, after, row.start, row)
}

proof fn row_is_reused(
  ledger: Ledger,
  bytes: [u8],
  size: Int,
  old_firsts: [u64; 4],
  firsts: [u64; 4],
  row: Row,
) {
  require is_right_ledger(ledger, bytes, size, old_firsts), old_firsts[row.tier] == row.start
  require every tier in 0..4 {
    firsts[tier]
      == if tier == row.tier { lane_at(bytes, row.start, widest_tier) } else { old_firsts[tier] }
  }

  spec next = ledger.reusing(row.tier)
  claim is_right_ledger(next, bytes, size, firsts)
    and next.is_taken(row)
    and not ledger.in_use.has(row)
}

proof fn row_is_released(
  ledger: Ledger,
  before: [u8],
  after: [u8],
  size: Int,
  old_firsts: [u64; 4],
  firsts: [u64; 4],
  row: Row,
) {
  require is_right_ledger(ledger, before, size, old_firsts), ledger.in_use.has(row)
  require is_same_outside(before, after, row.start, row.end())
  require lane_at(after, row.start, widest_tier) == old_firsts[row.tier]
  require every tier in 0..4 {
    firsts[tier] == if tier == row.tier { u64(row.start) } else { old_firsts[tier] }
  }

  spec next = ledger.releasing(row)
  claim is_right_ledger(next, after, size, firsts) and keeps_counts(ledger, before, after, row)
  claim ledger.vacant.size == 4

  other_rows_are_kept(ledger.rows, before, after, size, row)
}

proof fn row_is_removed(
  ledger: Ledger,
  before: [u8],
  after: [u8],
  old_firsts: [u64; 4],
  firsts: [u64; 4],
  row: Row,
) {
  require is_right_ledger(ledger, before, row.end(), old_firsts), old_firsts[row.tier] == row.start
  require row.start == 0 or row.start + 8 <= after.size
  require after.size <= before.size, after == before[..after.size]
  require every tier in 0..4 {
    firsts[tier]
      == if tier == row.tier { lane_at(before, row.start, widest_tier) } else { old_firsts[tier] }
  }

  claim is_right_ledger(ledger.removing(row), after, row.start, firsts)
  claim keeps_counts(ledger, before, after, row) and not ledger.in_use.has(row)
  claim ledger.vacant.size == 4 and ledger.vacant_in(row.tier).size > 0

  row_is_reused(ledger, before, row.end(), old_firsts, firsts, row)
  prove every other: Row {
    if ledger.rows.has(other) and other != row { other.end() <= row.start }
  }

  other_rows_are_kept(ledger.rows.without(row), after, before, row.start, row)
}

proof fn lane_starts_word(bytes: [u8], at: Int, tier: Tier) {
  claim if 0 <= at and at + 8 <= bytes.size {
    (bytes.load_le64(at) & lane_limits[tier]) == lane_at(bytes, at, tier)
  }
}

proof fn word_adds_to_lane(before: [u8], after: [u8], at: Int, tier: Tier, amount: u64) {
  require 0 <= at, at + 8 <= before.size, is_same_outside(before, after, at, at + 8)
  require fields.add(before.load_le64(at), lane_limits[tier], amount) == after.load_le64(at)
  claim lane_at(after, at, tier) == lane_at(before, at, tier) + amount
  claim is_same_outside(before, after, at, at + lane_bytes(tier))

  lane_starts_word(before, at, tier)
  loaded_word_has_bytes(before, at)
  loaded_word_has_bytes(after, at)
  prove fields.is_field(lane_limits[tier]) and fields.start_of(lane_limits[tier]) == 0

  high_bytes_are_kept(before.load_le64(at), after.load_le64(at), tier)
}

proof fn high_bytes_are_kept(before: u64, after: u64, tier: Tier) {
  require (after & ~lane_limits[tier]) == (before & ~lane_limits[tier])
  claim every k in 0..8 {
    k < lane_bytes(tier) or byte_of(after, k) == byte_of(before, k)
  }
}

proof fn lane_is_rewritten(
  ledger: Ledger,
  before: [u8],
  after: [u8],
  size: Int,
  first_vacant: [u64; 4],
  row: Row,
  slot: Slot,
) {
  spec at = row.start + lane_offset(row.tier, slot)

  require is_right_ledger(ledger, before, size, first_vacant), ledger.in_use.has(row)
  require is_same_outside(before, after, at, at + lane_bytes(row.tier))

  claim is_right_ledger(ledger, after, size, first_vacant)
    and keeps_counts(ledger, before, after, row)
  claim every k in 0..group_size { k == slot or lane(after, row, k) == lane(before, row, k) }

  row_is_rewritten(ledger, before, after, size, first_vacant, row)
}

spec fn never_carries(a: [u8], b: [u8], k: Int, tops: u64) -> Bool {
  (fields.carries(lane_at(a, 8 * k, widest_tier), lane_at(b, 8 * k, widest_tier)) & tops) == 0
}

// The lane that starts at one of a word's bytes.
spec fn lane_in(word: u64, byte: Int, tier: Tier) -> u64 {
  require 0 <= byte < 8

  (word >> (8 * byte)) & lane_limits[tier]
}

spec fn starts_lane(byte: Int, tier: Tier) -> Bool {
  0 <= byte < 8 and match tier {
    0 => true
    1 => byte % 2 == 0
    2 => byte % 4 == 0
    else => byte == 0
  }
}

proof fn lane_is_in_word(bytes: [u8], at: Int, byte: Int, tier: Tier) {
  require 0 <= at, at + 8 <= bytes.size, starts_lane(byte, tier)
  claim lane_at(bytes, at + byte, tier) == lane_in(bytes.load_le64(at), byte, tier) by {
    cases tier, byte
  }
}

proof fn word_adds_lanes(a: u64, b: u64, byte: Int, tier: Tier) {
  require (fields.carries(a, b) & top_bits[tier]) == 0, starts_lane(byte, tier)
  claim lane_in(a +% b, byte, tier) == lane_in(a, byte, tier) + lane_in(b, byte, tier)
}

// The last byte of a word's lowest lane to carry.
spec fn first_carry(a: u64, b: u64, tier: Tier) -> Int {
  (fields.carries(a, b) & top_bits[tier]).trailing_zeros() / 8
}

proof fn first_carry_is_overflow(a: u64, b: u64, byte: Int, tier: Tier) {
  require (fields.carries(a, b) & top_bits[tier]) != 0
  require byte == first_carry(a, b, tier) + 1 - lane_bytes(tier)
  claim starts_lane(byte, tier)
  claim lane_in(a, byte, tier) + lane_in(b, byte, tier) > lane_limits[tier]
}

// A lane that's too narrow for its sum, given a word that carries.
spec fn lane_that_carries(a: [u8], b: [u8], at: Int, tier: Tier) -> Int {
  opaque

  require a.size == row_bytes[tier], b.size == a.size, 0 <= at < a.size, at % 8 == 0
  require not never_carries(a, b, at / 8, top_bits[tier])
  claim 0 <= result < lane_count(tier)
  claim lane_at(a, lane_offset(tier, result), tier) + lane_at(b, lane_offset(tier, result), tier)
    > lane_limits[tier]

  byte = first_carry(a.load_le64(at), b.load_le64(at), tier) + 1 - lane_bytes(tier)
  proof first_carry_is_overflow(a.load_le64(at), b.load_le64(at), byte, tier)
  proof lane_is_in_word(a, at, byte, tier)
  proof lane_is_in_word(b, at, byte, tier)
  (at + byte) >> tier
}

proof fn words_add_lanes(a: [u8], b: [u8], sums: [u8], tier: Tier) {
  require a.size == row_bytes[tier], b.size == a.size, sums.size == a.size
  require is_added_up_to(a, b, sums, a.size)
  require every k in 0..a.size / 8 { never_carries(a, b, k, top_bits[tier]) }

  claim every k in 0..lane_count(tier) {
    lane_at(sums, lane_offset(tier, k), tier)
      == lane_at(a, lane_offset(tier, k), tier) + lane_at(b, lane_offset(tier, k), tier)
  } by {
    word = lane_offset(tier, k) / 8
    byte = lane_offset(tier, k) % 8
    lane_is_in_word(a, 8 * word, byte, tier)
    lane_is_in_word(b, 8 * word, byte, tier)
    lane_is_in_word(sums, 8 * word, byte, tier)
    word_adds_lanes(a.load_le64(8 * word), b.load_le64(8 * word), byte, tier)
  }
}

// The words before `at` have their sums, and the rest are as they were.
spec fn is_added_up_to(a: [u8], b: [u8], sums: [u8], at: Int) -> Bool {
  opaque
  b.size == a.size
    and is_same_outside(a, sums, 0, at)
    and sums.size == a.size
    and every k in 0..min(at, a.size) / 8 {
      sums.load_le64(8 * k) == a.load_le64(8 * k) + b.load_le64(8 * k)
    }
}

proof fn next_word_is_added(a: [u8], b: [u8], before: [u8], after: [u8], at: Int) {
  require is_added_up_to(a, b, before, at),
    0 <= at,
    at % 8 == 0,
    at + 8 <= before.size,
    b.size == before.size
  require after.size == before.size, is_same_outside(before, after, at, at + 8)
  require after.load_le64(at) == before.load_le64(at) + b.load_le64(at)
  claim is_added_up_to(a, b, after, at + 8)
}

proof fn next_word_fits(a: [u8], b: [u8], sums: [u8], at: Int, tier: Tier) {
  require is_added_up_to(a, b, sums, at),
    0 <= at,
    at % 8 == 0,
    at + 8 <= sums.size,
    b.size == sums.size
  require never_carries(a, b, at / 8, top_bits[tier])
  claim sums.load_le64(at) + b.load_le64(at) <= u64.max_value()

  sum_without_carry_fits(a.load_le64(at), b.load_le64(at), tier)
}

proof fn sum_without_carry_fits(a: u64, b: u64, tier: Tier) {
  require (fields.carries(a, b) & top_bits[tier]) == 0
  claim a + b <= u64.max_value()
}
