// Lists a stretch of a table's nonzero counters, without a branch for each counter.

import masks
import ./divisions { Lanes, full_lane, group_size }
import ./groups
import ./packed
import ./runs
import ./spill

part proofs/nonzero

pub const sheet_groups = 4 * runs.length
const capacity = sheet_groups * group_size

// The nonzero counters of up to `sheet_groups` groups, in order.
pub type Sheet {
  pub readonly size: Int where 0 <= it <= capacity,
  pub readonly offsets: [u16; capacity],
  pub readonly counts: [u16; capacity],

  // If so, some count was too large for the sheet, and has to be read from the table.
  pub readonly has_full_lane: Bool,
}

// A sheet's 14 KB pass through the stack. `simd` keeps this from being inlined, which would leave
// them in the caller's frame during its visits, and those may recurse.
pub simd fn empty_sheets(count: Size) -> List<Sheet> {
  claim result.size == count

  List.filled(count, Sheet {
    size: 0,
    offsets: [0; capacity],
    counts: [0; capacity],
    has_full_lane: false,
  })
}

// Whether this has each of these words' nonzero counters once and in order, and nothing else.
pub spec fn Sheet.lists(self, words: [u64], pool: spill.Pool) -> Bool {
  opaque
  is_listing(lanes_of(words, pool), capacity, 0, @offsets, @counts, @size)
    and @has_full_lane == @counts[..@size].has(full_lane)
}

// A run's counts, with no gaps between its groups, and then the last group's two spare lanes.
type RunCounts = [u16; runs.length * group_size + 2]

// Replaces what's listed with the counters of these words.
internal simd fn Sheet.fill(edit self, words: [u64], pool: spill.Pool) {
  require words.size <= sheet_groups
  proved require groups.have_rows(words, pool)
  claim never panics
  claim terminates
  claim @lists(words, pool)

  spec lanes = lanes_of(words, pool)
  var counts: RunCounts = [0; runs.length * group_size + 2], size: Size = 0
  proof listing_starts(lanes, 0, @offsets, @counts)
  for first in 0..words.size by runs.length {
    // The runs before this one have been listed.
    invariant is_listing(lanes, min(first, words.size) * group_size, 0, @offsets, @counts, size)
    invariant size <= first * group_size

    run = words[first..].first_items(runs.length)
    start = first * group_size
    proof run_has_its_lanes(words, pool, first, run)
    if run.count(word => word != 0) <= most_words_of_sparse_run {
      spec (old_offsets, old_counts) = (@offsets, @counts)
      found = list_sparse(run, pool, start, edit @offsets[size..], edit @counts[size..])
      proof listing_grows(
        lanes,
        start,
        0,
        old_offsets,
        old_counts,
        size,
        lanes_of(run, pool),
        run.size * group_size,
        @offsets[size..],
        @counts[size..],
        found,
        @offsets,
        @counts,
      )
      size += found
      continue
    }

    if run.size < runs.length { counts.fill(0) }
    unpack_run(run, pool, edit counts)
    spec var end = start
    for at in 0..run.size * group_size by 64 {
      invariant end == start + at and is_listing(lanes, end, 0, @offsets, @counts, size)
      invariant size <= end

      spec (old_offsets, old_counts) = (@offsets, @counts)
      found = list_nonzero(
        counts[at..at + 64],
        u16(start + at),
        edit @offsets[size..size + 64],
        edit @counts[size..size + 64],
      )
      proof listing_grows(
        lanes,
        end,
        0,
        old_offsets,
        old_counts,
        size,
        counts[at..at + 64],
        64,
        @offsets[size..size + 64],
        @counts[size..size + 64],
        found,
        @offsets,
        @counts,
      )
      size += found
      spec end += 64
    }

    proof zeros_are_skipped(lanes, start + run.size * group_size, end, 0, @offsets, @counts, size)
  }

  proof zeros_are_skipped(lanes, words.size * group_size, capacity, 0, @offsets, @counts, size)
  (@size, @has_full_lane) = (size, @counts[..size].has(full_lane))
}

// With this few nonzero words, it's faster to take their counters one at a time.
const most_words_of_sparse_run = 12

// Lists a run's nonzero counters, and returns how many there are. `start` is the first one's
// offset.
inline fn list_sparse(
  run: [u64],
  pool: spill.Pool,
  start: Int,
  edit offsets_out: [u16],
  edit counts_out: [u16],
) -> Size {
  require run.size <= runs.length
  proved require groups.have_rows(run, pool), 0 <= start <= capacity
  proved require run.size * group_size <= min(offsets_out.size, counts_out.size)
  claim result <= run.size * group_size
  claim is_listing(
    lanes_of(run, pool),
    run.size * group_size,
    start,
    offsets_out,
    counts_out,
    result,
  )

  spec all = lanes_of(run, pool)
  var found = 0
  for group, word in run {
    invariant is_listing(all, group * group_size, start, offsets_out, counts_out, found)
    invariant 0 <= found <= group * group_size

    spec first = group * group_size
    proof group_has_its_lanes(run, pool, group)
    if word == 0 {
      proof packed.zero_word_is_zeros()
      proof zeros_are_skipped(all, first, first + group_size, start, offsets_out, counts_out, found)
      continue
    }

    lanes = if spill.row_of(word) is some(row) { pool.lanes(row) } else { packed.lanes(word) }
    nonzero = masks.bitmask_x16(k => lanes[k] != 0)
    prove every k in 0..64 {
      has_bit(nonzero, k) == (k < group_size and all[first + k] != 0)
    }

    spec var done = 0
    runs.each_bit(nonzero, slot => {
      invariant 0 <= done <= min(slot, group_size)
        and every k in done..slot { not has_bit(nonzero, k) }
      invariant is_listing(all, first + done, start, offsets_out, counts_out, found)
      invariant 0 <= found <= first + done

      proof zeros_are_skipped(
        all,
        first + done,
        first + slot,
        start,
        offsets_out,
        counts_out,
        found,
      )
      spec (old_offsets, old_counts) = (offsets_out, counts_out)
      (offsets_out[found], counts_out[found]) =
        (u16(start + group * group_size + slot), lanes[slot])
      proof lane_is_listed(
        all,
        first + slot,
        start,
        old_offsets,
        old_counts,
        found,
        offsets_out,
        counts_out,
      )
      found += 1
      spec done = slot + 1
    })

    proof zeros_are_skipped(
      all,
      first + done,
      first + group_size,
      start,
      offsets_out,
      counts_out,
      found,
    )
  }

  found
}

inline fn unpack_run(run: [u64], pool: spill.Pool, edit counts: RunCounts) {
  require run.size <= runs.length
  proved require groups.have_rows(run, pool)
  proved require run.size == runs.length or every count in counts { count == 0 }
  claim every at in 0..runs.length * group_size { counts[at] == lanes_of(run, pool)[at] }

  kinds = runs.kinds_of(run)
  runs.each_bit(kinds.spilled, group => pool.prefetch(spill.row_in(run[group])))

  // Every word is read as if it were even, and then those that aren't are read again.
  for group, word in run {
    invariant is_unpacked_except(run[..group], pool, counts, kinds, 0, 0)
    invariant run.size == runs.length
      or every at in group * group_size..counts.size { counts[at] == 0 }

    lanes = packed.even_lanes(word)
    for k in 0..16 { counts[group * group_size + k] = lanes[k] }
  }

  runs.each_bit(kinds.lent, group => {
    invariant is_unpacked_except(run, pool, counts, kinds, group, 0)

    put(packed.lanes(run[group]), group, edit counts)
  })

  runs.each_bit(kinds.spilled, group => {
    invariant is_unpacked_except(run, pool, counts, kinds, runs.length, group)
    invariant every at in run.size * group_size..runs.length * group_size { counts[at] == 0 }

    put(pool.lanes(spill.row_in(run[group])), group, edit counts)
  })
}

inline fn put(lanes: Lanes, group: masks.Lane64, edit counts: RunCounts) {
  claim every at in 0..counts.size {
    counts[at] == if at / group_size == group { lanes[at % group_size] } else { (old counts)[at] }
  }

  for slot in 0..group_size { counts[group * group_size + slot] = lanes[slot] }
}

// Lists those of 64 counts that aren't 0, and returns how many there are. It shuffles eight at a
// time, and writes over what it has left beyond the nonzero ones. `start` is the first count's
// offset, and a multiple of 64.
inline fn list_nonzero(
  counts: [u16],
  start: u16,
  edit offsets_out: [u16],
  edit counts_out: [u16],
) -> Size {
  require counts.size == 64, offsets_out.size == 64, counts_out.size == 64
  proved require start % 64 == 0
  claim is_listing(counts, 64, start, offsets_out, counts_out, result)

  nonzero = masks.bitmask_x64(k => counts[k] != 0)
  starts = [start; 8]
  var found: Size = 0
  for eight in 0..8 {
    // This is why writing eight more never passes the end.
    invariant found <= 8 * eight

    // What's written past the entries that are kept does no harm.
    invariant is_listing(counts, 8 * eight, start, offsets_out, counts_out, found)

    bits = u8.wrap(nonzero >> (8 * eight))
    positions = set_bits[bits]
    var source = [u16(0); 8], kept = [u16(0); 8], offsets = [u16(0); 8]
    for k in 0..8 { source[k] = counts[8 * eight + k] }
    for k in 0..8 { kept[k] = source[positions[k]] }
    for k in 0..8 { offsets[k] = starts[k] | u16(8 * eight) | positions[k] }

    prove every k in 0..8 { offsets[k] == start + 8 * eight + positions[k] } by {
      or_adds_offsets(start, eight, positions[k])
    }

    proof shuffle_lists_eight(source, bits, start + 8 * eight, offsets, kept)
    spec (old_offsets, old_counts) = (offsets_out, counts_out)
    for k in 0..8 { counts_out[found + k] = kept[k] }
    for k in 0..8 { offsets_out[found + k] = offsets[k] }
    proof listing_grows(
      counts,
      8 * eight,
      start,
      old_offsets,
      old_counts,
      found,
      source,
      8,
      offsets,
      kept,
      bits.count_ones(),
      offsets_out,
      counts_out,
    )
    found += bits.count_ones()
  }

  found
}

type Position = u16 where it < 8

// For each byte, the positions of the bits that are set in it, and then zeros.
const set_bits: [[Position; 8]; 256] = list_set_bits()

fn list_set_bits() -> [[Position; 8]; 256] {
  var lists: [[Position; 8]; 256] = [[0; 8]; 256]
  for byte in 0..256 {
    var found = 0
    runs.each_bit(u64(byte), bit => {
      lists[byte][found] = u16(bit)
      found += 1
    })
  }

  lists
}
