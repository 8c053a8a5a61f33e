// Passes over one chunk of a table's words. None of them changes the pool, so several cores can
// each take a chunk.

import ./packed
import ./runs
import ./spill

// A chunk takes some tens of microseconds, which is long enough to be worth handing to a core.
pub const chunk_groups = 256 * runs.length

pub simd fn total(words: [u64], pool: spill.Pool) -> i128 {
  var sum = i128(0)
  for first in 0..words.size by runs.length {
    run = words[first..].first_items(runs.length)
    kinds = runs.kinds_of(run)
    runs.each_bit(kinds.spilled, group => pool.prefetch(spill.row_in(run[group])))

    sum += packed.even_total(run)
    runs.each_bit(kinds.lent, group => { sum += packed.total(run[group]) })
    runs.each_bit(kinds.spilled, group => { sum += pool.total(spill.row_in(run[group])) })
  }

  sum
}

// Halves the groups that aren't spilled.
pub simd fn halve_packed(edit words: [u64]) {
  for first in 0..words.size by runs.length {
    edit run = words[first..min(first + runs.length, words.size)]
    lent = runs.kinds_of(run).lent
    for edit word in run { word = packed.halve_if_even(word) }
    runs.each_bit(lent, group => { run[group] = packed.halve(run[group]) })
  }
}
