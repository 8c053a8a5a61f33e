// A list is right if each entry is a nonzero lane with as many others before it as its position,
// and there's an entry for each. Lists of neighboring stretches can then be joined.

part of nonzero

spec fn lane_at(words: [u64], pool: spill.Pool, at: Int) -> u16 {
  u16(min(groups.count_at(words, pool, at), u64(full_lane)))
}

// A sheet's worth of lanes, which are 0 past the end of the words.
spec fn lanes_of(words: [u64], pool: spill.Pool) -> [u16] {
  opaque

  claim result.size == capacity
    and every at in 0..capacity { result[at] == lane_at(words, pool, at) }

  range_list(0, capacity).map(at => lane_at(words, pool, at))
}

spec fn nonzero_in(lanes: [u16], end: Int) -> Int {
  opaque
  if 0 <= end <= lanes.size { lanes[..end].count(lane => lane != 0) } else { 0 }
}

spec fn is_entry(lanes: [u16], end: Int, at: Int, count: u16, position: Int) -> Bool {
  0 <= at < min(end, lanes.size)
    and count == lanes[at]
    and count != 0
    and nonzero_in(lanes, at) == position
}

// Whether the first `found` entries list the lanes before `end`. `start` is the first lane's
// offset.
spec fn is_listing(
  lanes: [u16],
  end: Int,
  start: Int,
  offsets: [u16],
  counts: [u16],
  found: Int,
) -> Bool {
  opaque
  0 <= found <= min(offsets.size, counts.size)
    and found == nonzero_in(lanes, end)
    and every i in 0..found { is_entry(lanes, end, offsets[i] - start, counts[i], i) }
}

proof fn lane_is_counted(lanes: [u16], at: Int) {
  require 0 <= at < lanes.size
  claim nonzero_in(lanes, at + 1) == nonzero_in(lanes, at) + Int(lanes[at] != 0)
}

proof fn listing_starts(lanes: [u16], start: Int, offsets: [u16], counts: [u16]) {
  claim is_listing(lanes, 0, start, offsets, counts, 0)
}

proof fn zeros_are_skipped(
  lanes: [u16],
  from: Int,
  to: Int,
  start: Int,
  offsets: [u16],
  counts: [u16],
  found: Int,
) {
  require 0 <= from <= to <= lanes.size, every at in from..to { lanes[at] == 0 }
  claim is_listing(lanes, from, start, offsets, counts, found)
    == is_listing(lanes, to, start, offsets, counts, found)
}

spec fn start_alike(a: [u16], b: [u16], size: Int) -> Bool {
  a.size == b.size and every i in 0..min(size, a.size) { a[i] == b[i] }
}

proof fn lane_is_listed(
  lanes: [u16],
  at: Int,
  start: Int,
  old_offsets: [u16],
  old_counts: [u16],
  found: Int,
  offsets: [u16],
  counts: [u16],
) {
  require is_listing(lanes, at, start, old_offsets, old_counts, found),
    0 <= at < lanes.size,
    lanes[at] != 0
  require start_alike(old_offsets, offsets, found), start_alike(old_counts, counts, found)
  require 0 <= found < min(offsets.size, counts.size),
    offsets[found] == start + at,
    counts[found] == lanes[at]
  claim is_listing(lanes, at + 1, start, offsets, counts, found + 1)
}

proof fn stretch_is_counted(lanes: [u16], end: Int, stretch: [u16], length: Int) {
  require 0 <= end, 0 <= length <= stretch.size, end + length <= lanes.size
  require every at in 0..length { stretch[at] == lanes[end + at] }
  claim nonzero_in(lanes, end + length) == nonzero_in(lanes, end) + nonzero_in(stretch, length)
}

// A list of the lanes before `end` is followed by a list of the next stretch.
proof fn listing_grows(
  lanes: [u16],
  end: Int,
  start: Int,
  old_offsets: [u16],
  old_counts: [u16],
  size: Int,
  stretch: [u16],
  length: Int,
  more_offsets: [u16],
  more_counts: [u16],
  found: Int,
  offsets: [u16],
  counts: [u16],
) {
  require is_listing(lanes, end, start, old_offsets, old_counts, size)
  require is_listing(stretch, length, start + end, more_offsets, more_counts, found)
  require 0 <= end, 0 <= length <= stretch.size, end + length <= lanes.size
  require every at in 0..length { stretch[at] == lanes[end + at] }
  require start_alike(old_offsets, offsets, size), start_alike(old_counts, counts, size)
  require 0 <= size,
    size + more_offsets.size <= offsets.size,
    size + more_counts.size <= counts.size
  require every i, offset in more_offsets { offsets[size + i] == offset }
  require every i, count in more_counts { counts[size + i] == count }
  claim is_listing(lanes, end + length, start, offsets, counts, size + found)

  stretch_is_counted(lanes, end, stretch, length)
}

proof fn run_has_its_lanes(words: [u64], pool: spill.Pool, first: Int, run: [u64]) {
  require 0 <= first <= words.size <= sheet_groups, first + runs.length <= sheet_groups
  require run == words[first..min(first + runs.length, words.size)]
  claim every at in 0..runs.length * group_size {
    lanes_of(run, pool)[at] == lanes_of(words, pool)[first * group_size + at]
  }
}

proof fn group_has_its_lanes(run: [u64], pool: spill.Pool, group: Int) {
  require 0 <= group < run.size <= runs.length
  claim every slot in 0..group_size {
    lanes_of(run, pool)[group * group_size + slot]
      == min(groups.counts_of(run[group], pool)[slot], u64(full_lane))
  }
}

// Whether the counts are right, but for the lent and spilled groups from these on.
spec fn is_unpacked_except(
  run: [u64],
  pool: spill.Pool,
  counts: RunCounts,
  kinds: runs.Kinds,
  lent: Int,
  spilled: Int,
) -> Bool {
  every at in 0..min(run.size, runs.length) * group_size {
    group = at / group_size
    (group >= lent and has_bit(kinds.lent, group))
      or (group >= spilled and has_bit(kinds.spilled, group))
      or counts[at] == lane_at(run, pool, at)
  }
}

proof fn or_adds_offsets(start: u16, eight: Int, position: Position) {
  require start % 64 == 0, 0 <= eight < 8
  claim (start | u16(8 * eight) | position) == start + 8 * eight + position by bits
}

spec fn bits_below(bits: u8, end: Int) -> Int {
  require 0 <= end <= 8

  (u64(bits) & ((u64(1) <<% end) -% 1)).count_ones()
}

proof fn bits_count_lanes(source: [u16], bits: u8, end: Int) {
  require source.size == 8, 0 <= end <= 8, every k in 0..8 { has_bit(bits, k) == (source[k] != 0) }
  decreases end
  claim nonzero_in(source, end) == bits_below(bits, end)

  if end > 0 {
    bits_count_lanes(source, bits, end - 1)
    prove bits_below(bits, end) == bits_below(bits, end - 1) + Int(has_bit(bits, end - 1)) by bits
  }
}

proof fn set_bits_are_in_order(bits: u8, k: Int) {
  require 0 <= k < 8, k < bits.count_ones()
  claim has_bit(bits, set_bits[bits][k]) and bits_below(bits, set_bits[bits][k]) == k
}

proof fn shuffle_lists_eight(
  source: [u16; 8],
  bits: u8,
  start: Int,
  offsets: [u16; 8],
  kept: [u16; 8],
) {
  require every k in 0..8 { has_bit(bits, k) == (source[k] != 0) }
  require every k in 0..8 {
    offsets[k] == start + set_bits[bits][k] and kept[k] == source[set_bits[bits][k]]
  }

  claim is_listing(source, 8, start, offsets, kept, bits.count_ones())

  bits_count_lanes(source, bits, 8)
  prove every k in 0..bits.count_ones() { is_entry(source, 8, offsets[k] - start, kept[k], k) } by {
    set_bits_are_in_order(bits, k)
    bits_count_lanes(source, bits, set_bits[bits][k])
  }
}

// From a sheet to its table. `own` is the sheet's words, which start at the group `first`.

proof fn sheet_counts_like_table(words: [u64], pool: spill.Pool, first: Int, own: [u64], end: Int) {
  require 0 <= first <= words.size,
    own == words[first..min(first + sheet_groups, words.size)],
    0 <= end <= capacity
  decreases end
  claim groups.nonzero_before(words, pool, first * group_size + end)
    == groups.nonzero_before(words, pool, first * group_size) + nonzero_in(lanes_of(own, pool), end)

  if end > 0 {
    sheet_counts_like_table(words, pool, first, own, end - 1)
    lane_is_counted(lanes_of(own, pool), end - 1)
  }
}

pub spec fn Sheet.has_counter(self, i: Int, words: [u64], pool: spill.Pool, start: Int) -> Bool {
  require 0 <= i < @size

  index = start + @offsets[i]
  count = groups.count_at(words, pool, index)
  count != 0
    and (@counts[i] == count or (@counts[i] == full_lane and @has_full_lane))
    and groups.nonzero_before(words, pool, index) == groups.nonzero_before(words, pool, start) + i
}

pub proof fn sheet_has_next_counters(
  words: [u64],
  pool: spill.Pool,
  first: Int,
  own: [u64],
  sheet: Sheet,
) {
  require 0 <= first <= words.size,
    own == words[first..min(first + sheet_groups, words.size)],
    sheet.lists(own, pool)
  claim every i in 0..sheet.size { sheet.has_counter(i, words, pool, first * group_size) }
  claim groups.nonzero_before(words, pool, (first + own.size) * group_size)
    == groups.nonzero_before(words, pool, first * group_size) + sheet.size

  lanes = lanes_of(own, pool)
  unfold sheet.lists(own, pool)
  zeros_are_skipped(
    lanes,
    own.size * group_size,
    capacity,
    0,
    sheet.offsets,
    sheet.counts,
    sheet.size,
  )
  sheet_counts_like_table(words, pool, first, own, own.size * group_size)
  prove every i in 0..sheet.size { sheet.has_counter(i, words, pool, first * group_size) } by {
    at = Int(sheet.offsets[i])
    sheet_counts_like_table(words, pool, first, own, at)
  }
}
