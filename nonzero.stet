// Lists a stretch of a table's nonzero counters, without a branch for each counter.

import masks
import ./divisions { Lanes, full_lane, group_size }
import ./packed
import ./runs
import ./spill

pub const sheet_groups = 4 * runs.length
const capacity = sheet_groups * group_size

// The nonzero counters of up to `sheet_groups` groups, in order.
pub type Sheet {
  pub readonly size: Int where 0 <= it <= capacity,
  pub readonly offsets: [u16; capacity],
  pub readonly counts: [u16; capacity],

  // If so, some count was too large for the sheet, and has to be read from the table.
  pub readonly has_full_lane: Bool,
}

pub fn Sheet.new() -> Sheet {
  Sheet { size: 0, offsets: [0; capacity], counts: [0; capacity], has_full_lane: false }
}

// A run's counts, with no gaps between its groups, and then the last group's two spare lanes.
type RunCounts = [u16; runs.length * group_size + 2]

// Replaces what's listed with the counters of these words.
pub simd fn Sheet.fill(edit self, words: [u64], pool: spill.Pool) {
  require words.size <= sheet_groups

  var counts: RunCounts = [0; runs.length * group_size + 2], size: Size = 0
  for first in 0..words.size by runs.length {
    run = words[first..].first_items(runs.length)
    if run.count(word => word != 0) <= most_words_of_sparse_run {
      size += list_sparse(
        run,
        pool,
        first * group_size,
        edit @offsets[size..],
        edit @counts[size..],
      )
      continue
    }

    if run.size < runs.length { counts.fill(0) }
    unpack_run(run, pool, edit counts)
    for at in 0..run.size * group_size by 64 {
      size += list_nonzero(
        counts[at..at + 64],
        u16(first * group_size + at),
        edit @offsets[size..size + 64],
        edit @counts[size..size + 64],
      )
    }
  }

  (@size, @has_full_lane) = (size, @counts[..size].has(full_lane))
}

// With this few nonzero words, it's faster to take their counters one at a time.
const most_words_of_sparse_run = 12

// Lists a run's nonzero counters, and returns how many there are. `start` is the first one's
// offset.
inline fn list_sparse(
  run: [u64],
  pool: spill.Pool,
  start: Int,
  edit offsets_out: [u16],
  edit counts_out: [u16],
) -> Size {
  var found = 0
  for group, word in run {
    if word == 0 { continue }
    lanes = if spill.row_of(word) is some(row) { pool.lanes(row) } else { packed.lanes(word) }
    runs.each_bit(masks.bitmask_x16(k => lanes[k] != 0), slot => {
      (offsets_out[found], counts_out[found]) =
        (u16(start + group * group_size + slot), lanes[slot])
      found += 1
    })
  }

  found
}

inline fn unpack_run(run: [u64], pool: spill.Pool, edit counts: RunCounts) {
  kinds = runs.kinds_of(run)
  runs.each_bit(kinds.spilled, group => pool.prefetch(spill.row_in(run[group])))

  // Every word is read as if it were even, and then those that aren't are read again.
  for group, word in run {
    lanes = packed.even_lanes(word)
    for k in 0..16 { counts[group * group_size + k] = lanes[k] }
  }

  runs.each_bit(kinds.lent, group => put(packed.lanes(run[group]), group, edit counts))
  runs.each_bit(kinds.spilled, group => {
    put(pool.lanes(spill.row_in(run[group])), group, edit counts)
  })
}

inline fn put(lanes: Lanes, group: masks.Lane64, edit counts: RunCounts) {
  for slot in 0..group_size { counts[group * group_size + slot] = lanes[slot] }
}

// Lists those of 64 counts that aren't 0, and returns how many there are. It shuffles eight at a
// time, and writes over what it has left beyond the nonzero ones. `start` is the first count's
// offset, and a multiple of 64.
inline fn list_nonzero(
  counts: [u16],
  start: u16,
  edit offsets_out: [u16],
  edit counts_out: [u16],
) -> Size {
  require counts.size == 64, offsets_out.size == 64, counts_out.size == 64

  nonzero = masks.bitmask_x64(k => counts[k] != 0)
  starts = [start; 8]
  var found: Size = 0
  for eight in 0..8 {
    // This is why there's always room to write eight more.
    invariant found <= 8 * eight

    bits = u8.wrap(nonzero >> (8 * eight))
    positions = set_bits[bits]
    var source = [u16(0); 8], kept = [u16(0); 8], offsets = [u16(0); 8]
    for k in 0..8 { source[k] = counts[8 * eight + k] }
    for k in 0..8 { kept[k] = source[positions[k]] }
    for k in 0..8 { offsets[k] = starts[k] | u16(8 * eight) | positions[k] }
    for k in 0..8 { counts_out[found + k] = kept[k] }
    for k in 0..8 { offsets_out[found + k] = offsets[k] }
    found += bits.count_ones()
  }

  found
}

type Position = u16 where it < 8

// For each byte, the positions of the bits that are set in it, and then zeros.
const set_bits: [[Position; 8]; 256] = list_set_bits()

fn list_set_bits() -> [[Position; 8]; 256] {
  var lists: [[Position; 8]; 256] = [[0; 8]; 256]
  for byte in 0..256 {
    var found = 0
    runs.each_bit(u64(byte), bit => {
      lists[byte][found] = u16(bit)
      found += 1
    })
  }

  lists
}
