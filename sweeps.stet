// Passes over a table's words. Those that don't change the pool take one chunk of the words, so
// that several cores can share the work.

import masks
import ./divisions { group_size }
import ./groups
import ./packed
import ./runs
import ./spill

// A chunk takes some tens of microseconds, which is long enough to be worth handing to a core.
pub const chunk_groups = 256 * runs.length

pub simd fn total(words: [u64], pool: spill.Pool) -> i128 {
  var sum = i128(0)
  for first in 0..words.size by runs.length {
    run = words[first..].first_items(runs.length)
    kinds = runs.kinds_of(run)
    runs.each_bit(kinds.spilled, group => pool.prefetch(spill.row_in(run[group])))

    sum += packed.even_total(run)
    runs.each_bit(kinds.lent, group => { sum += packed.total(run[group]) })
    runs.each_bit(kinds.spilled, group => { sum += pool.total(spill.row_in(run[group])) })
  }

  sum
}

// Halves the groups that aren't spilled.
pub simd fn halve_packed(edit words: [u64]) {
  for first in 0..words.size by runs.length {
    edit run = words[first..min(first + runs.length, words.size)]
    lent = runs.kinds_of(run).lent
    for edit word in run { word = packed.halve_if_even(word) }
    runs.each_bit(lent, group => { run[group] = packed.halve(run[group]) })
  }
}

// Halves the spilled groups, and gives those that stay spilled a row in a new pool.
pub simd fn halve_spilled(edit words: [u64], old_pool: spill.Pool, edit pool: spill.Pool) {
  for first in 0..words.size by runs.length {
    edit run = words[first..min(first + runs.length, words.size)]
    runs.each_bit(runs.kinds_of(run).spilled, group => {
      var counts = old_pool.unpack(spill.row_in(run[group]))
      for slot in 0..group_size { counts[slot] /= 2 }
      run[group] = groups.place(counts, edit pool)
    })
  }
}

// A word that has yet to be added to a group, since that takes a pool.
pub data Leftover { group: Int, addend: u64 }

// Adds to each group that's packed both before and after, if its addend is packed too.
pub simd fn add_packed(edit words: [u64], addends: [u64]) -> List<Leftover> {
  require words.size == addends.size

  var leftovers = List<Leftover>(), unmatched = [u64(0); runs.length]
  for first in 0..words.size by runs.length {
    edit run = words[first..min(first + runs.length, words.size)]
    if run.size < runs.length { unmatched.fill(0) }
    for k, addend in addends[first..first + run.size] {
      (run[k], unmatched[k]) = packed.add_if_even(run[k], addend)
    }

    rest = masks.bitmask_x64(k => unmatched[k] != 0)
    if rest == 0 { continue }
    var left = rest & runs.kinds_of(run).spilled
    runs.each_bit(rest & ~left, k => {
      if packed.add_words(run[k], unmatched[k]) is some(sum) {
        run[k] = sum
      } else {
        left |= u64(1) << k
      }
    })

    runs.each_bit(left, k => leftovers.push(Leftover { group: first + k, addend: unmatched[k] }))
  }

  leftovers
}

// How many leftovers ahead to ask for a row. Its group's word is asked for twice as far ahead.
const prefetch_distance = 12

// Finishes what `add_packed` began. The caller has to know that no counter will overflow.
pub simd fn add_leftovers(
  edit words: [u64],
  edit pool: spill.Pool,
  leftovers: [Leftover],
  addend_pool: spill.Pool,
) {
  for i, leftover in leftovers {
    if i + 2 * prefetch_distance < leftovers.size {
      words.prefetch(leftovers[i + 2 * prefetch_distance].group)
      if spill.row_of(words[leftovers[i + prefetch_distance].group]) is some(row) {
        pool.prefetch(row)
      }
    }

    groups.add(edit words[leftover.group], edit pool, leftover.addend, addend_pool)
  }
}
