// From one group to all of a table's groups.

part of groups

pub proof fn group_is_sound(words: [u64], pool: spill.Pool, group: Int) {
  require are_sound(words, pool), 0 <= group < words.size
  claim is_sound(words[group], pool)

  unfold are_sound(words, pool)
}

pub proof fn zeros_are_sound(words: [u64], pool: spill.Pool) {
  require every word in words { word == 0 }
  require every tier in 0..4 { pool.used(tier) == 0 }
  claim are_sound(words, pool)
  claim every index in 0..group_size * words.size { count_at(words, pool, index) == 0 }

  packed.zero_word_is_zeros()
  unfold are_sound(words, pool)
}

pub proof fn one_group_changes(
  old_words: [u64],
  old_pool: spill.Pool,
  words: [u64],
  pool: spill.Pool,
  group: Int,
) {
  require are_sound(old_words, old_pool), 0 <= group < words.size, words.size == old_words.size
  require every other in 0..words.size { other == group or words[other] == old_words[other] }
  require is_local_change(old_words[group], old_pool, words[group], pool)
  claim are_sound(words, pool)
  claim every other in 0..words.size {
    other == group or counts_of(words[other], pool) == counts_of(old_words[other], old_pool)
  }

  unfold are_sound(old_words, old_pool)
  prove words == old_words.with_item_at(group, words[group])
  prove every other in 0..words.size {
    if other != group and spill.row_of(words[other]) is some(row) {
      pool.has(row)
        and pool.counts(row) == old_pool.counts(row)
        and spill.row_of(words[group]) != row
    }
  }

  prove have_own_rows(words)
  prove every tier in 0..4 { pool.used(tier) == words.count(word => has_tier(word, tier)) }
  unfold are_sound(words, pool)
}

pub proof fn spills_unless_it_fits(words: [u64], pool: spill.Pool, group: Int) {
  require are_sound(words, pool), 0 <= group < words.size
  claim (spill.row_of(words[group]) is none) == divisions.fits(counts_of(words[group], pool))

  group_is_sound(words, pool, group)
  if spill.row_of(words[group]) is none {
    packed.packed_counts_fit(words[group], counts_of(words[group], pool))
  }
}

proof fn tiers_add_up(words: [u64]) {
  claim words.count(word => spill.row_of(word) is not none)
    == words.count(word => has_tier(word, 0))
      + words.count(word => has_tier(word, 1))
      + words.count(word => has_tier(word, 2))
      + words.count(word => has_tier(word, 3))
}

pub proof fn rows_are_counted(words: [u64], pool: spill.Pool) {
  require are_sound(words, pool)
  claim pool.used(0) + pool.used(1) + pool.used(2) + pool.used(3)
    == words.count(word => spill.row_of(word) is not none)
  claim every tier in 0..4 { pool.used(tier) == words.count(word => has_tier(word, tier)) }

  unfold are_sound(words, pool)
  tiers_add_up(words)
}

pub proof fn all_groups_are_sound(words: [u64], pool: spill.Pool) {
  require are_sound(words, pool)
  claim every group in 0..words.size { is_sound(words[group], pool) }
  claim have_own_rows(words)

  unfold are_sound(words, pool)
}

pub proof fn group_totals_add_up(words: [u64], pool: spill.Pool, done: Int) {
  require 0 <= done <= words.size
  decreases done
  claim words[..done].sum(word => total_of(word, pool))
    == range_list(0, group_size * done).sum(index => count_at(words, pool, index))

  if done > 0 {
    group_totals_add_up(words, pool, done - 1)
    start = group_size * (done - 1)
    counts = counts_of(words[done - 1], pool)
    prove every slot in 0..group_size { count_at(words, pool, start + slot) == counts[slot] }
    prove range_list(start, start + group_size).sum(index => count_at(words, pool, index))
      == counts.sum()
    unfold total_of(words[done - 1], pool)
  }
}
