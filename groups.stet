// A group as a whole, whether it's packed in its word or spilled into the pool.
//
// A spilled group can be added to where it is. No division held it before it grew, so none does
// after.
//
// Here and in the other modules, a function with a `proved require` is `internal`. If it were
// `pub`, each program that imports the package would have to run most of these proofs again.

import ./divisions { Counts, Slot, group_size }
import ./packed
import ./spill

part proofs/groups

// How many groups a table of this size has.
pub spec fn needed_for(size: Int) -> Int { (size + group_size - 1) / group_size }

// What a group's counters read.
pub spec fn counts_of(word: u64, pool: spill.Pool) -> Counts {
  if spill.row_of(word) is some(row) { pool.counts(row) } else { packed.counts_in(word) }
}

pub spec fn all_counts(words: [u64], pool: spill.Pool) -> [Counts] {
  opaque

  claim result.size == words.size
  claim every group in 0..words.size { result[group] == counts_of(words[group], pool) }

  words.map(word => counts_of(word, pool))
}

// The bytes of the spilled groups' own rows, which are all that a shrunk pool has.
pub spec fn bytes_of_rows(words: [u64]) -> Int {
  range_list(0, 4).sum(tier => spill.row_bytes[tier] * words.count(word => has_tier(word, tier)))
}

// Whether neither a division nor a narrower row would hold these counts.
pub spec fn needs_row(counts: Counts, row: spill.Row) -> Bool {
  opaque
  not divisions.fits(counts) and spill.needs_tier(counts, row.tier)
}

// Whether a group is either packed, or has a row that it needs.
pub spec fn is_sound(word: u64, pool: spill.Pool) -> Bool {
  if spill.row_of(word) is some(row) {
    pool.has(row) and needs_row(pool.counts(row), row)
  } else {
    packed.is_packed(word)
  }
}

pub spec fn has_tier(word: u64, tier: spill.Tier) -> Bool {
  spill.row_of(word) is some(row) and row.tier == tier
}

// Whether each group is sound, and the rows that are in use are just theirs, with none shared.
pub spec fn are_sound(words: [u64], pool: spill.Pool) -> Bool {
  opaque
  (every group in 0..words.size { is_sound(words[group], pool) })
    and have_own_rows(words)
    and every tier in 0..4 { pool.used(tier) == words.count(word => has_tier(word, tier)) }
}

// What a change to any number of groups keeps to. They're still sound, and no tier has grown to
// more rows than there are groups, counting the vacant ones.
//
// That limit follows from `Pool.only_grows_if_full`, since no more rows are ever in use than there
// are groups. But that rule only holds a group at a time: one group may make a row, and the next
// leave one vacant. This one holds for a whole series.
pub spec fn stay_sound(old_pool: spill.Pool, words: [u64], pool: spill.Pool) -> Bool {
  are_sound(words, pool)
    and every tier in 0..4 { pool.rows(tier) <= max(old_pool.rows(tier), words.size) }
}

pub spec fn have_own_rows(words: [u64]) -> Bool {
  every a in 0..words.size {
    every b in 0..words.size {
      a == b or spill.row_of(words[a]) is none or spill.row_of(words[a]) != spill.row_of(words[b])
    }
  }
}

// Whether each spilled group's row is in use. Unlike `are_sound`, this holds for part of a table.
pub spec fn have_rows(words: [u64], pool: spill.Pool) -> Bool {
  every group in 0..words.size {
    if spill.row_of(words[group]) is some(row) { pool.has(row) }
  }
}

// What the counter at this index reads. It's 0 if there's no such counter.
pub spec fn count_at(words: [u64], pool: spill.Pool, index: Int) -> u64 {
  if 0 <= index < group_size * words.size {
    counts_of(words[index / group_size], pool)[index % group_size]
  } else {
    0
  }
}

// How many of the counters before this index aren't 0.
pub spec fn nonzero_before(words: [u64], pool: spill.Pool, index: Int) -> Int {
  opaque
  range_list(0, index).count(lower => count_at(words, pool, lower) != 0)
}

// The sum of what a group's counters read.
pub spec fn total_of(word: u64, pool: spill.Pool) -> Int {
  opaque
  counts_of(word, pool).sum()
}

// Whether every count has been divided, which 1 leaves as it was, and no row is vacant.
pub spec fn are_divided(
  old_words: [u64],
  old_pool: spill.Pool,
  words: [u64],
  pool: spill.Pool,
  divisor: Divisor,
) -> Bool {
  are_sound(words, pool)
    and words.size == old_words.size
    and pool.has_no_vacant_row()
    and every group in 0..words.size {
      is_quotient(counts_of(old_words[group], old_pool), divisor, counts_of(words[group], pool))
    }
}

pub type Divisor = u64 where 1 <= it <= 2

pub spec fn is_quotient(counts: Counts, divisor: Divisor, quotients: Counts) -> Bool {
  every slot in 0..group_size {
    quotients[slot] == if divisor == 1 { counts[slot] } else { counts[slot] / 2 }
  }
}

// What a change to one group may do to the pool. It leaves the other groups' rows alone, gives back
// a row that it has left, and only makes a new row if none of that width is vacant.
pub spec fn is_local_change(
  old_word: u64,
  old_pool: spill.Pool,
  word: u64,
  pool: spill.Pool,
) -> Bool {
  is_sound(word, pool)
    and (every row: spill.Row {
      if old_pool.has(row) and spill.row_of(old_word) != row {
        pool.has(row) and pool.counts(row) == old_pool.counts(row) and spill.row_of(word) != row
      }
    })
    and (every tier in 0..4 {
      pool.used(tier) - Int(has_tier(word, tier))
        == old_pool.used(tier) - Int(has_tier(old_word, tier))
    })
    and pool.only_grows_if_full(old_pool)
}

pub inline fn load(word: u64, pool: spill.Pool) -> Counts {
  claim result == counts_of(word, pool)

  if spill.row_of(word) is some(row) { pool.unpack(row) } else { packed.unpack(word) }
}

internal inline fn store(edit word: u64, edit pool: spill.Pool, counts: Counts) {
  proved require is_sound(word, pool)
  claim counts_of(word, pool) == counts and is_local_change(old word, old pool, word, pool)

  if spill.row_of(word) is some(row) { pool.release(row) }
  word = place(counts, edit pool)
}

// Returns a word for these counts, which refers to a new row if no division holds them. Loading and
// shrinking skip this search, and insert a row themselves, for a group that they know is spilled.
pub simd fn place(counts: Counts, edit pool: spill.Pool) -> u64 {
  claim counts_of(result, pool) == counts and is_local_change(0, old pool, result, pool)

  packed.pack(counts) else pool.insert(counts).word()
}

// Adds to one counter. Returns false, and changes nothing, if it would pass 2^64 - 1.
//
// `simd` also keeps this from being inlined, which would crowd a caller's loop of increments.
internal simd fn add_to_slot(
  edit word: u64,
  edit pool: spill.Pool,
  slot: Slot,
  amount: u64,
) -> Bool {
  spec before = counts_of(old word, old pool)
  proved require is_sound(word, pool)
  claim result == (before[slot] + amount <= u64.max_value())
  claim if result {
    is_local_change(old word, old pool, word, pool) and every k in 0..group_size {
      counts_of(word, pool)[k] == before[k] + if k == slot { amount } else { 0 }
    }
  } else {
    word == old word and identical(pool, old pool)
  }

  if spill.row_of(word) is some(row) {
    if pool.add(row, slot, amount) {
      proof larger_counts_need_row(before, pool.counts(row), row)
      return true
    }
  } else if packed.add(word, slot, amount) is some(sum) {
    word = sum
    return true
  }

  var counts = load(word, pool)
  counts[slot] = counts[slot].checked_add(amount) else return false
  store(edit word, edit pool, counts)
  true
}

pub spec fn is_sum(a: Counts, b: Counts, sums: Counts) -> Bool {
  every slot in 0..group_size { sums[slot] == a[slot] + b[slot] }
}

pub spec fn can_add(a: Counts, b: Counts) -> Bool {
  every slot in 0..group_size { a[slot] + b[slot] <= u64.max_value() }
}

// Returns the lowest slot whose sum would pass 2^64 - 1.
pub inline fn first_overflow(counts: Counts, amounts: Counts) -> Slot? {
  claim if result is some(slot) { counts[slot] + amounts[slot] > u64.max_value() }
  claim every slot in 0..(result else group_size) {
    counts[slot] + amounts[slot] <= u64.max_value()
  }

  for slot, amount in amounts {
    if counts[slot].checked_add(amount) is none { return slot }
  }

  none
}

// Adds a group of another table to one of these.
internal inline fn add_at(
  edit words: [u64],
  edit pool: spill.Pool,
  group: Size,
  addend: u64,
  addend_pool: spill.Pool,
) {
  require group < words.size
  proved require are_sound(words, pool), is_sound(addend, addend_pool)
  proved require can_add(counts_of(words[group], pool), counts_of(addend, addend_pool))
  claim stay_sound(old pool, words, pool)
  claim is_sum(
    counts_of((old words)[group], old pool),
    counts_of(addend, addend_pool),
    counts_of(words[group], pool),
  )
  claim every other in 0..words.size {
    other == group or counts_of(words[other], pool) == counts_of((old words)[other], old pool)
  }

  claim every other in 0..words.size { other == group or words[other] == (old words)[other] }

  add(edit words[group], edit pool, addend, addend_pool)
  proof one_group_changes(old words, old pool, words, pool, group)
}

inline fn add(edit word: u64, edit pool: spill.Pool, addend: u64, addend_pool: spill.Pool) {
  spec before = counts_of(old word, old pool)
  proved require is_sound(word, pool), is_sound(addend, addend_pool)
  proved require can_add(counts_of(word, pool), counts_of(addend, addend_pool))
  claim is_local_change(old word, old pool, word, pool)
  claim is_sum(before, counts_of(addend, addend_pool), counts_of(word, pool))

  if spill.row_of(word) is some(row) {
    if packed.selector_of(addend) == divisions.even {
      if pool.add_lanes(row, packed.even_lanes(addend)) {
        proof larger_counts_need_row(before, pool.counts(row), row)
        return
      }
    } else if spill.row_of(addend) is some(addend_row) {
      if pool.add_matching(row, addend_pool, addend_row) {
        proof larger_counts_need_row(before, pool.counts(row), row)
        return
      }
    }
  }

  add_by_repacking(edit word, edit pool, addend, addend_pool)
}

simd fn add_by_repacking(
  edit word: u64,
  edit pool: spill.Pool,
  addend: u64,
  addend_pool: spill.Pool,
) {
  proved require is_sound(word, pool), is_sound(addend, addend_pool)
  proved require can_add(counts_of(word, pool), counts_of(addend, addend_pool))
  claim is_local_change(old word, old pool, word, pool)
  claim is_sum(counts_of(old word, old pool), counts_of(addend, addend_pool), counts_of(word, pool))

  add_counts(edit word, edit pool, load(addend, addend_pool))
}

internal inline fn add_counts(edit word: u64, edit pool: spill.Pool, amounts: Counts) {
  proved require is_sound(word, pool), can_add(counts_of(word, pool), amounts)
  claim is_local_change(old word, old pool, word, pool)
  claim is_sum(counts_of(old word, old pool), amounts, counts_of(word, pool))

  var sums = load(word, pool)
  for slot in 0..group_size {
    invariant every k in 0..group_size {
      sums[k] == counts_of(word, pool)[k] + if k < slot { amounts[k] } else { 0 }
    }

    sums[slot] += amounts[slot]
  }

  store(edit word, edit pool, sums)
}
