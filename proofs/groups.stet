// From one group to all of a table's groups.

part of groups

pub proof fn group_is_sound(words: [u64], pool: spill.Pool, group: Int) {
  require are_sound(words, pool), 0 <= group < words.size
  claim is_sound(words[group], pool)
}

pub proof fn larger_counts_need_row(smaller: Counts, larger: Counts, row: spill.Row) {
  require every slot in 0..group_size { smaller[slot] <= larger[slot] }
  claim if needs_row(smaller, row) { needs_row(larger, row) }

  // A division that held the larger counts would have held the smaller ones.
  divisions.smaller_counts_fit(smaller, larger)
}

pub proof fn one_group_changes(
  old_words: [u64],
  old_pool: spill.Pool,
  words: [u64],
  pool: spill.Pool,
  group: Int,
) {
  require are_sound(old_words, old_pool), 0 <= group < words.size, words.size == old_words.size
  require every other in 0..words.size { other == group or words[other] == old_words[other] }
  require is_local_change(old_words[group], old_pool, words[group], pool)
  claim stay_sound(old_pool, words, pool)
  claim every other in 0..words.size {
    other == group or counts_of(words[other], pool) == counts_of(old_words[other], old_pool)
  }

  prove words == old_words.with_item_at(group, words[group])
  prove every other in 0..words.size {
    if other != group and spill.row_of(words[other]) is some(row) {
      pool.has(row)
        and pool.counts(row) == old_pool.counts(row)
        and spill.row_of(words[group]) != row
    }
  }
}

pub proof fn spills_unless_it_fits(words: [u64], pool: spill.Pool, group: Int) {
  require are_sound(words, pool), 0 <= group < words.size
  claim (spill.row_of(words[group]) is none) == divisions.fits(counts_of(words[group], pool))

  if spill.row_of(words[group]) is none {
    packed.packed_counts_fit(words[group], counts_of(words[group], pool))
  }
}

proof fn tiers_add_up(words: [u64]) {
  claim words.count(word => spill.row_of(word) is not none)
    == words.count(word => has_tier(word, 0))
      + words.count(word => has_tier(word, 1))
      + words.count(word => has_tier(word, 2))
      + words.count(word => has_tier(word, 3))
}

pub proof fn rows_are_counted(words: [u64], pool: spill.Pool) {
  require are_sound(words, pool)
  claim pool.used(0) + pool.used(1) + pool.used(2) + pool.used(3)
    == words.count(word => spill.row_of(word) is not none)
  claim every tier in 0..4 { pool.used(tier) == words.count(word => has_tier(word, tier)) }
  claim every tier in 0..4 { pool.used(tier) <= words.size }

  tiers_add_up(words)
}

pub proof fn all_groups_are_sound(words: [u64], pool: spill.Pool) {
  require are_sound(words, pool)
  claim every group in 0..words.size { is_sound(words[group], pool) }
  claim have_own_rows(words)
}

pub proof fn group_totals_add_up(words: [u64], pool: spill.Pool, done: Int) {
  require 0 <= done <= words.size
  decreases done
  claim words[..done].sum(word => total_of(word, pool))
    == range_list(0, group_size * done).sum(index => count_at(words, pool, index))

  if done > 0 {
    group_totals_add_up(words, pool, done - 1)
    start = group_size * (done - 1)
    counts = counts_of(words[done - 1], pool)
    prove every slot in 0..group_size { count_at(words, pool, start + slot) == counts[slot] }
    prove range_list(start, start + group_size).sum(index => count_at(words, pool, index))
      == counts.sum()
  }
}

// Work that doesn't touch the pool may only change a word that's packed both before and after.
pub proof fn packed_words_change(old_words: [u64], words: [u64], pool: spill.Pool) {
  require are_sound(old_words, pool), words.size == old_words.size
  require every group in 0..words.size {
    words[group] == old_words[group]
      or (packed.is_packed(words[group]) and packed.is_packed(old_words[group]))
  }

  claim are_sound(words, pool)

  prove every group in 0..words.size {
    spill.row_of(words[group]) == spill.row_of(old_words[group])
  }
}

// While spilled groups are moved to a new pool, those that are still to move count as zeros.
spec fn as_moved(words: [u64], done: Int) -> [u64] {
  opaque

  claim result.size == words.size
  claim every group in 0..words.size {
    result[group]
      == if group >= done and spill.row_of(words[group]) is not none { 0 } else { words[group] }
  }

  range_list(0, words.size)
    .map(group => if group >= done and spill.row_of(words[group]) is not none {
      u64(0)
    } else {
      words[group]
    })
}

// Whether the spilled groups before `done` have been divided and moved to the new pool.
pub spec fn are_moved(
  old_words: [u64],
  old_pool: spill.Pool,
  words: [u64],
  pool: spill.Pool,
  divisor: Divisor,
  done: Int,
) -> Bool {
  opaque
  words.size == old_words.size
    and are_sound(as_moved(words, done), pool)
    and pool.has_no_vacant_row()
    and every group in 0..words.size {
      if group < done and spill.row_of(old_words[group]) is some(row) {
        is_quotient(old_pool.counts(row), divisor, counts_of(words[group], pool))
      } else {
        words[group] == old_words[group]
      }
    }
}

pub proof fn moving_starts(words: [u64], old_pool: spill.Pool, pool: spill.Pool, divisor: Divisor) {
  require are_sound(words, old_pool),
    every tier in 0..4 { pool.used(tier) == 0 and pool.rows(tier) == 0 }
  claim are_moved(words, old_pool, words, pool, divisor, 0)
}

pub proof fn rest_is_unmoved(
  old_words: [u64],
  old_pool: spill.Pool,
  words: [u64],
  pool: spill.Pool,
  divisor: Divisor,
  done: Int,
) {
  require are_moved(old_words, old_pool, words, pool, divisor, done), done >= 0
  claim words.size == old_words.size
    and every group in done..words.size { words[group] == old_words[group] }
}

pub proof fn moving_skips(
  old_words: [u64],
  old_pool: spill.Pool,
  words: [u64],
  pool: spill.Pool,
  divisor: Divisor,
  done: Int,
  next: Int,
) {
  require are_moved(old_words, old_pool, words, pool, divisor, done),
    0 <= done <= next <= old_words.size
  require every group in done..next { spill.row_of(old_words[group]) is none }
  claim are_moved(old_words, old_pool, words, pool, divisor, next)

  prove as_moved(words, next) == as_moved(words, done)
}

pub proof fn group_moves(
  old_words: [u64],
  old_pool: spill.Pool,
  words_before: [u64],
  pool_before: spill.Pool,
  words: [u64],
  pool: spill.Pool,
  divisor: Divisor,
  group: Int,
) {
  require are_moved(old_words, old_pool, words_before, pool_before, divisor, group)
  require 0 <= group < words.size, words.size == words_before.size, words.size == old_words.size
  require every other in 0..words.size { other == group or words[other] == words_before[other] }
  require is_local_change(0, pool_before, words[group], pool)
  require spill.row_of(old_words[group]) is some(row)
    and is_quotient(old_pool.counts(row), divisor, counts_of(words[group], pool))
  claim are_moved(old_words, old_pool, words, pool, divisor, group + 1)

  one_group_changes(
    as_moved(words_before, group),
    pool_before,
    as_moved(words, group + 1),
    pool,
    group,
  )
  prove every other in 0..group {
    counts_of(words[other], pool) == counts_of(words_before[other], pool_before)
  }
}

pub proof fn moving_ends(
  old_words: [u64],
  old_pool: spill.Pool,
  words: [u64],
  pool: spill.Pool,
  divisor: Divisor,
) {
  require are_moved(old_words, old_pool, words, pool, divisor, words.size)
  claim words.size == old_words.size and are_sound(words, pool) and pool.has_no_vacant_row()
  claim every group in 0..words.size {
    if spill.row_of(old_words[group]) is some(row) {
      is_quotient(old_pool.counts(row), divisor, counts_of(words[group], pool))
    } else {
      words[group] == old_words[group]
    }
  }
}

pub proof fn slots_are_indexes(words: [u64], pool: spill.Pool, group: Int) {
  require 0 <= group < words.size
  claim every slot in 0..group_size {
    counts_of(words[group], pool)[slot] == count_at(words, pool, group_size * group + slot)
  }
}

pub proof fn only_widest_rows_have_large_counts(words: [u64], pool: spill.Pool) {
  require are_sound(words, pool)
  claim every index in 0..group_size * words.size {
    count_at(words, pool, index) < 1 << 56 or has_tier(words[index / group_size], spill.widest_tier)
  } by {
    word = words[index / group_size]
    packed.counts_are_small(word, index % group_size)
  }

  claim pool.has_widest_row() or every word in words { not has_tier(word, spill.widest_tier) }
}

pub proof fn nonzero_is_counted(words: [u64], pool: spill.Pool, index: Int) {
  require index >= 0
  claim nonzero_before(words, pool, index + 1)
    == nonzero_before(words, pool, index) + Int(count_at(words, pool, index) != 0)
}

pub proof fn zeros_add_no_nonzero(words: [u64], pool: spill.Pool, start: Int, end: Int) {
  require 0 <= start <= end, every index in start..end { count_at(words, pool, index) == 0 }
  decreases end - start
  claim nonzero_before(words, pool, end) == nonzero_before(words, pool, start)

  if start < end { zeros_add_no_nonzero(words, pool, start, end - 1) }
}

pub spec fn bytes_of_row(word: u64) -> Int {
  if spill.row_of(word) is some(row) { spill.row_bytes[row.tier] } else { 0 }
}

pub proof fn next_row_adds_bytes(words: [u64], group: Int) {
  require 0 <= group < words.size
  claim bytes_of_rows(words[..group + 1])
    == bytes_of_rows(words[..group]) + bytes_of_row(words[group])
}

pub proof fn trimming_keeps_groups(words: [u64], old_pool: spill.Pool, pool: spill.Pool) {
  require are_sound(words, old_pool), pool.only_loses_vacant_rows(old_pool)
  claim are_sound(words, pool)
  claim every group in 0..words.size {
    counts_of(words[group], pool) == counts_of(words[group], old_pool)
  }
}

pub proof fn zero_groups_are_added(old_words: [u64], words: [u64], pool: spill.Pool) {
  require are_sound(old_words, pool), old_words.size <= words.size
  require words[..old_words.size] == old_words,
    every group in old_words.size..words.size { words[group] == 0 }
  claim are_sound(words, pool)
  claim every index in 0..group_size * words.size {
    count_at(words, pool, index) == count_at(old_words, pool, index)
  }

  packed.zero_word_is_zeros()
  prove every tier in 0..4 {
    words[old_words.size..].count(word => has_tier(word, tier)) == 0
  }
}

pub proof fn last_group_is_dropped(words: [u64], old_pool: spill.Pool, pool: spill.Pool) {
  spec last = words.size - 1

  require are_sound(words, old_pool), last >= 0, is_local_change(words[last], old_pool, 0, pool)

  claim stay_sound(old_pool, words[..last], pool)
  claim every group in 0..last {
    counts_of(words[group], pool) == counts_of(words[group], old_pool)
  }
}
