part of sweeps

spec fn have_rows(words: [u64], pool: spill.Pool) -> Bool {
  every group in 0..words.size {
    if spill.row_of(words[group]) is some(row) { pool.has(row) }
  }
}

spec fn sum_if_lent(word: u64) -> Int {
  if runs.is_lent(word) { packed.sum_of(word) } else { 0 }
}

spec fn sum_if_spilled(word: u64, pool: spill.Pool) -> Int {
  if spill.row_of(word) is some(row) { pool.counts(row).sum() } else { 0 }
}

proof fn word_has_one_kind(word: u64, pool: spill.Pool) {
  claim groups.total_of(word, pool)
    == packed.sum_if_even(word) + sum_if_lent(word) + sum_if_spilled(word, pool)

  packed.sum_of_counts(word, packed.counts_in(word))
  unfold groups.total_of(word, pool)
}

proof fn kinds_add_up(run: [u64], pool: spill.Pool) {
  claim run.sum(word => groups.total_of(word, pool))
    == run.sum(word => packed.sum_if_even(word))
      + run.sum(word => sum_if_lent(word))
      + run.sum(word => sum_if_spilled(word, pool))
  decreases run.size

  if run.size > 0 {
    kinds_add_up(run[..run.size - 1], pool)
    word_has_one_kind(run[run.size - 1], pool)
  }
}

spec fn is_halved_unless_spilled(word: u64, half: u64) -> Bool {
  if runs.is_spilled(word) { half == word } else { packed.is_half(word, half) }
}

proof fn packed_groups_are_halved(old_words: [u64], words: [u64], pool: spill.Pool) {
  require groups.are_sound(old_words, pool), words.size == old_words.size
  require every group in 0..words.size { is_halved_unless_spilled(old_words[group], words[group]) }
  claim groups.are_sound(words, pool)

  groups.all_groups_are_sound(old_words, pool)
  groups.packed_words_change(old_words, words, pool)
}

proof fn all_groups_are_halved(
  old_words: [u64],
  halfway: [u64],
  old_pool: spill.Pool,
  words: [u64],
  pool: spill.Pool,
) {
  require groups.are_sound(old_words, old_pool), halfway.size == old_words.size
  require every group in 0..halfway.size {
    is_halved_unless_spilled(old_words[group], halfway[group])
  }

  require groups.are_moved(halfway, old_pool, words, pool, 2, words.size)
  claim groups.are_divided(old_words, old_pool, words, pool, 2)

  groups.all_groups_are_sound(old_words, old_pool)
  groups.moving_ends(halfway, old_pool, words, pool, 2)
}
