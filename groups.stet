// A group as a whole, whether it's packed in its word or spilled into the pool.
//
// A spilled group can be added to where it is. No division held it before it grew, so none does
// after.

import ./divisions { Counts, Slot, group_size }
import ./packed
import ./spill

pub inline fn load(word: u64, pool: spill.Pool) -> Counts {
  if spill.row_of(word) is some(row) { pool.unpack(row) } else { packed.unpack(word) }
}

pub inline fn store(edit word: u64, edit pool: spill.Pool, counts: Counts) {
  if spill.row_of(word) is some(row) { pool.release(row) }
  word = place(counts, edit pool)
}

// Returns a word for these counts. Nothing else spills a group, or brings one back.
pub simd fn place(counts: Counts, edit pool: spill.Pool) -> u64 {
  packed.pack(counts) else pool.insert(counts).word()
}

// Adds to one counter. Returns false, and changes nothing, if it would pass 2^64 - 1.
//
// `simd` also keeps this from being inlined, which would crowd a caller's loop of increments.
pub simd fn add_to_slot(edit word: u64, edit pool: spill.Pool, slot: Slot, amount: u64) -> Bool {
  if spill.row_of(word) is some(row) {
    if pool.add(row, slot, amount) { return true }
  } else if packed.add(word, slot, amount) is some(sum) {
    word = sum
    return true
  }

  var counts = load(word, pool)
  counts[slot] = counts[slot].checked_add(amount) else return false
  store(edit word, edit pool, counts)
  true
}

// Adds a group of another table to this one. The caller has to know that no counter will overflow.
pub inline fn add(edit word: u64, edit pool: spill.Pool, addend: u64, addend_pool: spill.Pool) {
  if spill.row_of(word) is some(row) {
    if packed.selector_of(addend) == divisions.even {
      if pool.add_lanes(row, packed.even_lanes(addend)) { return }
    } else if spill.row_of(addend) is some(addend_row) {
      if pool.add_matching(row, addend_pool, addend_row) { return }
    }
  }

  add_by_repacking(edit word, edit pool, addend, addend_pool)
}

simd fn add_by_repacking(
  edit word: u64,
  edit pool: spill.Pool,
  addend: u64,
  addend_pool: spill.Pool,
) {
  var sums = load(word, pool)
  amounts = load(addend, addend_pool)
  for slot in 0..group_size { sums[slot] += amounts[slot] }
  store(edit word, edit pool, sums)
}
