// What totaling, halving and adding do to each kind of word.

part of sweeps

spec fn sum_if_lent(word: u64) -> Int {
  if runs.is_lent(word) { packed.sum_of(word) } else { 0 }
}

spec fn sum_if_spilled(word: u64, pool: spill.Pool) -> Int {
  if spill.row_of(word) is some(row) { pool.counts(row).sum() } else { 0 }
}

proof fn word_has_one_kind(word: u64, pool: spill.Pool) {
  claim groups.total_of(word, pool)
    == packed.sum_if_even(word) + sum_if_lent(word) + sum_if_spilled(word, pool)
}

proof fn kinds_add_up(run: [u64], pool: spill.Pool) {
  claim run.sum(word => groups.total_of(word, pool))
    == run.sum(word => packed.sum_if_even(word))
      + run.sum(word => sum_if_lent(word))
      + run.sum(word => sum_if_spilled(word, pool))
  decreases run.size

  if run.size > 0 {
    kinds_add_up(run[..run.size - 1], pool)
    word_has_one_kind(run[run.size - 1], pool)
  }
}

spec fn is_halved_unless_spilled(word: u64, half: u64) -> Bool {
  if runs.is_spilled(word) { half == word } else { packed.is_half(word, half) }
}

proof fn packed_groups_are_halved(old_words: [u64], words: [u64], pool: spill.Pool) {
  require groups.are_sound(old_words, pool), words.size == old_words.size
  require every group in 0..words.size { is_halved_unless_spilled(old_words[group], words[group]) }
  claim groups.are_sound(words, pool)

  groups.packed_words_change(old_words, words, pool)
}

pub spec fn times_listed(leftovers: [u16], group: Int) -> Int {
  leftovers.count(leftover => leftover == group)
}

// The same, in the lists of all a table's chunks.
spec fn times_left(leftovers: [List<u16>], group: Int) -> Int {
  if 0 <= group < chunk_groups * leftovers.size {
    times_listed(leftovers[group / chunk_groups], group % chunk_groups)
  } else {
    0
  }
}

pub spec fn are_below(leftovers: [u16], end: Int) -> Bool {
  every leftover in leftovers { leftover < end }
}

// It says nothing of a word that's neither packed nor spilled, which no table has.
spec fn is_added(word: u64, addend: u64, sum: u64) -> Bool {
  (addend == 0 and sum == word)
    or packed.is_sum(word, addend, sum)
    or not (runs.is_spilled(word) or packed.is_packed(word))
}

pub spec fn is_added_or_left(word: u64, addend: u64, sum: u64, times: Int) -> Bool {
  if times == 0 { is_added(word, addend, sum) } else { times == 1 and sum == word }
}

spec fn is_added_except(before: [u64], addends: [u64], run: [u64], rest: u64) -> Bool {
  before.size == run.size
    and addends.size == run.size
    and (every k in run.size..runs.length { not has_bit(rest, k) })
    and every k in 0..run.size {
      if has_bit(rest, k) { run[k] == before[k] } else { is_added(before[k], addends[k], run[k]) }
    }
}

// Whether the amounts have been added, if `times` isn't 0, and otherwise nothing has.
spec fn gains(
  before: divisions.Counts,
  amounts: divisions.Counts,
  times: Int,
  after: divisions.Counts,
) -> Bool {
  if times == 0 { after == before } else { groups.is_sum(before, amounts, after) }
}

pub proof fn added_word_has_sums(
  word: u64,
  addend: u64,
  addend_pool: spill.Pool,
  sum: u64,
  pool: spill.Pool,
) {
  require groups.is_sound(word, pool), is_added_or_left(word, addend, sum, 0)
  claim sum == word or (packed.is_packed(word) and packed.is_packed(sum))
  claim groups.is_sum(
    groups.counts_of(word, pool),
    groups.counts_of(addend, addend_pool),
    groups.counts_of(sum, pool),
  )
}

proof fn packed_sums_are_sound(
  old_words: [u64],
  addends: [u64],
  addend_pool: spill.Pool,
  words: [u64],
  pool: spill.Pool,
  leftovers: [List<u16>],
) {
  require groups.are_sound(old_words, pool),
    words.size == old_words.size,
    addends.size == words.size
  require every group in 0..words.size {
    is_added_or_left(old_words[group], addends[group], words[group], times_left(leftovers, group))
  }

  claim groups.are_sound(words, pool)
  claim every group in 0..words.size {
    if times_left(leftovers, group) == 0 {
      groups.is_sum(
        groups.counts_of(old_words[group], pool),
        groups.counts_of(addends[group], addend_pool),
        groups.counts_of(words[group], pool),
      )
    }
  }

  prove every group in 0..words.size {
    if times_left(leftovers, group) == 0 {
      (words[group] == old_words[group]
          or (packed.is_packed(old_words[group]) and packed.is_packed(words[group])))
        and groups.is_sum(
          groups.counts_of(old_words[group], pool),
          groups.counts_of(addends[group], addend_pool),
          groups.counts_of(words[group], pool),
        )
    }
  } by {
    added_word_has_sums(old_words[group], addends[group], addend_pool, words[group], pool)
  }

  groups.packed_words_change(old_words, words, pool)
}
