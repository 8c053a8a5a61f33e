// Totals, halves, shrinks and adds whole tables. The cores each take a chunk of the words at a
// time. Changes to the pool are left to one core, since any group may have a row anywhere in it.

import masks
import parallel
import ./divisions { group_size }
import ./groups
import ./packed
import ./runs
import ./spill

part proofs/sweeps

// A chunk takes some tens of microseconds, which is long enough to be worth handing to a core.
const chunk_groups = 256 * runs.length

// These bounds only serve to prove that a total fits in an i128, so they're loose. A packed word's
// total is a u64, and so is that of a run's even words. A row's is the sum of 14 u64s. The
// proof charges each word for all three kinds, and 2^64 + 2^64 + 2^68 is less than 2^70.
const packed_bound: i128 = 1 << 64
const row_bound: i128 = 1 << 68
const word_bound: i128 = 1 << 70

internal fn total(words: [u64], pool: spill.Pool) -> i128 {
  proved require groups.have_rows(words, pool)
  claim result == words.sum(word => groups.total_of(word, pool))

  if words.size <= chunk_groups { return total_chunk(words, pool) }
  totals = parallel.filled_by(
    words.size.ceil_div(chunk_groups),
    k => total_chunk(words.chunk_up_to(k, chunk_groups), pool),
  )
  prove every k in 0..totals.size {
    totals[k] == words.chunk_up_to(k, chunk_groups).sum(word => groups.total_of(word, pool))
  }

  prove every k in 0..totals.size { 0 <= totals[k] <= chunk_groups * word_bound }
  prove every k in 0..totals.size + 1 { 0 <= totals[..k].sum() <= k * chunk_groups * word_bound }
  prove every k in 0..totals.size + 1 {
    totals[..k].sum()
      == words[..min(k * chunk_groups, words.size)].sum(word => groups.total_of(word, pool))
  }

  totals.sum()
}

simd fn total_chunk(words: [u64], pool: spill.Pool) -> i128 {
  proved require groups.have_rows(words, pool), words.size <= chunk_groups
  claim never panics
  claim terminates
  claim 0 <= result <= chunk_groups * word_bound
  claim result == words.sum(word => groups.total_of(word, pool))

  var sum = i128(0)
  for first in 0..words.size by runs.length {
    invariant sum == words[..min(first, words.size)].sum(word => groups.total_of(word, pool))
    invariant 0 <= sum <= first * word_bound

    run = words[first..].first_items(runs.length)
    kinds = runs.kinds_of(run)
    runs.each_bit(kinds.spilled, group => pool.prefetch(spill.row_in(run[group])))

    sum += packed.even_total(run)
    spec evens = sum
    spec var from = 0
    runs.each_bit(kinds.lent, group => {
      invariant 0 <= from <= group and every k in from..group { not has_bit(kinds.lent, k) }
      invariant from <= run.size and sum == evens + run[..from].sum(word => sum_if_lent(word))
      invariant evens <= sum <= evens + from * packed_bound

      prove run[from..group].sum(word => sum_if_lent(word)) == 0
      sum += packed.total(run[group])
      spec from = group + 1
    })

    prove run[from..].sum(word => sum_if_lent(word)) == 0
    prove sum == evens + run.sum(word => sum_if_lent(word))

    spec packs = sum
    spec from = 0
    runs.each_bit(kinds.spilled, group => {
      invariant 0 <= from <= group and every k in from..group { not has_bit(kinds.spilled, k) }
      invariant from <= run.size
        and sum == packs + run[..from].sum(word => sum_if_spilled(word, pool))
      invariant packs <= sum <= packs + from * row_bound

      prove run[from..group].sum(word => sum_if_spilled(word, pool)) == 0
      prove pool.has(spill.row_in(run[group]))
      sum += pool.total(spill.row_in(run[group]))
      spec from = group + 1
    })

    prove run[from..].sum(word => sum_if_spilled(word, pool)) == 0
    prove sum == packs + run.sum(word => sum_if_spilled(word, pool))
    proof kinds_add_up(run, pool)
  }

  sum
}

internal fn halve(edit words: [u64], edit pool: spill.Pool) {
  proved require groups.are_sound(words, pool)
  claim groups.are_divided(old words, old pool, words, pool, 2)

  words.parallel_chunks(chunk_groups, (_first, edit chunk) => {
    invariant every group in 0..words.size {
      if group < _first {
        is_halved_unless_spilled((old words)[group], words[group])
      } else {
        words[group] == (old words)[group]
      }
    }

    halve_packed(edit chunk)
  })

  spec halfway = words
  proof packed_groups_are_halved(old words, words, pool)
  old_pool = replace(edit pool, spill.Pool.new())
  proof groups.moving_starts(words, old_pool, pool, 2)
  if old_pool.rows_in_use() > 0 { halve_spilled(edit words, old_pool, edit pool) }
  proof groups.rows_are_counted(halfway, old_pool)
}

// Halves the groups that aren't spilled.
simd fn halve_packed(edit words: [u64]) {
  claim every group in 0..words.size { is_halved_unless_spilled((old words)[group], words[group]) }

  for first in 0..words.size by runs.length {
    invariant every group in 0..words.size {
      if group < first {
        is_halved_unless_spilled((old words)[group], words[group])
      } else {
        words[group] == (old words)[group]
      }
    }

    halve_run(edit words[first..min(first + runs.length, words.size)])
  }
}

inline fn halve_run(edit run: [u64]) {
  require run.size <= runs.length
  claim every group in 0..run.size { is_halved_unless_spilled((old run)[group], run[group]) }

  lent = runs.kinds_of(run).lent
  for edit word in run { word = packed.halve_if_even(word) }
  runs.each_bit(lent, group => {
    invariant every k in 0..run.size {
      if k >= group and has_bit(lent, k) {
        run[k] == (old run)[k]
      } else {
        is_halved_unless_spilled((old run)[k], run[k])
      }
    }

    run[group] = packed.halve(run[group])
  })
}

// Halves the spilled groups, and gives those that stay spilled a row in a new pool.
simd fn halve_spilled(edit words: [u64], old_pool: spill.Pool, edit pool: spill.Pool) {
  proved require groups.are_moved(words, old_pool, words, pool, 2, 0),
    groups.have_rows(words, old_pool)
  claim groups.are_moved(old words, old_pool, words, pool, 2, words.size)

  for first in 0..words.size by runs.length {
    // The spilled groups before this run are in the new pool, and the others still in the old.
    invariant groups.are_moved(old words, old_pool, words, pool, 2, min(first, words.size))

    spilled = runs.kinds_of(words[first..].first_items(runs.length)).spilled
    spec var done = first
    runs.each_bit(spilled, k => {
      invariant first <= done <= min(first + k, words.size)
        and every j in done - first..k { not has_bit(spilled, j) }

      group = first + k
      proof groups.moving_skips(old words, old_pool, words, pool, 2, done, group)
      proof groups.rest_is_unmoved(old words, old_pool, words, pool, 2, group)
      prove old_pool.has(spill.row_in(words[group]))
      spec (words_before, pool_before) = (words, pool)
      var counts = old_pool.unpack(spill.row_in(words[group]))
      for slot in 0..group_size { counts[slot] /= 2 }
      words[group] = groups.place(counts, edit pool)
      proof groups.group_moves(
        old words,
        old_pool,
        words_before,
        pool_before,
        words,
        pool,
        2,
        group,
      )
      spec done = group + 1
    })

    proof groups.moving_skips(
      old words,
      old_pool,
      words,
      pool,
      2,
      done,
      min(first + runs.length, words.size),
    )
  }
}

// Moves the spilled groups to a new pool. Unlike `halve_spilled`, it needn't search for a division,
// since none holds a spilled group's counts.
internal fn move_spilled(edit words: [u64], old_pool: spill.Pool, edit pool: spill.Pool) {
  proved require groups.are_sound(words, old_pool), every tier in 0..4 { pool.rows(tier) == 0 }
  claim groups.are_divided(old words, old_pool, words, pool, 1)

  proof groups.all_groups_are_sound(words, old_pool)
  proof groups.moving_starts(words, old_pool, pool, 1)
  for group in 0..words.size {
    invariant groups.are_moved(old words, old_pool, words, pool, 1, group)

    proof groups.rest_is_unmoved(old words, old_pool, words, pool, 1, group)
    spec (words_before, pool_before) = (words, pool)
    if spill.row_of(words[group]) is some(row) {
      words[group] = pool.insert(old_pool.unpack(row)).word()
      proof groups.group_moves(
        old words,
        old_pool,
        words_before,
        pool_before,
        words,
        pool,
        1,
        group,
      )
    }
  }

  proof groups.moving_ends(old words, old_pool, words, pool, 1)
}

pub spec fn overflows_at(
  words: [u64],
  pool: spill.Pool,
  addends: [u64],
  addend_pool: spill.Pool,
  index: Int,
) -> Bool {
  groups.count_at(words, pool, index) + groups.count_at(addends, addend_pool, index)
    > u64.max_value()
}

// Returns the lowest index at which two tables' counts would add up to more than 2^64 - 1. One of
// the two would have to be at least 2^63, and so be in the widest kind of row.
internal fn first_overflow(
  words: [u64],
  pool: spill.Pool,
  addends: [u64],
  addend_pool: spill.Pool,
) -> Int? {
  proved require groups.are_sound(words, pool),
    groups.are_sound(addends, addend_pool),
    words.size == addends.size
  claim if result is some(index) { overflows_at(words, pool, addends, addend_pool, index) }
  claim every index in 0..(result else group_size * words.size) {
    not overflows_at(words, pool, addends, addend_pool, index)
  }

  proof groups.only_widest_rows_have_large_counts(words, pool)
  proof groups.only_widest_rows_have_large_counts(addends, addend_pool)
  if not pool.has_widest_row() and not addend_pool.has_widest_row() { return none }

  for group, addend in addends {
    // This is why the first overflow that's found is the lowest.
    invariant every index in 0..group_size * group {
      not overflows_at(words, pool, addends, addend_pool, index)
    }

    if not spill.is_widest_row(words[group]) and not spill.is_widest_row(addend) { continue }
    counts = groups.load(words[group], pool)
    slot = groups.first_overflow(counts, groups.load(addend, addend_pool)) else continue
    return group * group_size + slot
  }

  none
}

// Adds each group of another table to the one in the same place here.
internal fn add(edit words: [u64], edit pool: spill.Pool, addends: [u64], addend_pool: spill.Pool) {
  proved require groups.are_sound(words, pool),
    groups.are_sound(addends, addend_pool),
    words.size == addends.size
  proved require every group in 0..words.size {
    groups.can_add(
      groups.counts_of(words[group], pool),
      groups.counts_of(addends[group], addend_pool),
    )
  }

  claim groups.stay_sound(old pool, words, pool)
  claim every group in 0..words.size {
    groups.is_sum(
      groups.counts_of((old words)[group], old pool),
      groups.counts_of(addends[group], addend_pool),
      groups.counts_of(words[group], pool),
    )
  }

  // Groups that one addition can add are never unpacked. `add_words` claims that for itself.
  claim never uses packed.unpack except [packed.add_words, groups.add_at]
  claim before groups.add_at(current, _, group, addend, _) {
    not packed.can_add_at_once(current[group], addend)
  }

  if words.size <= chunk_groups {
    listed = add_packed(edit words, addends)
    proof packed_sums_are_sound(old words, addends, addend_pool, words, pool, [listed])
    finish_chunk(edit words, edit pool, 0, listed, addends, addend_pool)
    return
  }

  var leftovers = List.filled(words.size.ceil_div(chunk_groups), List<u16>())
  parallel.each_index(leftovers.size, k => {
    invariant every earlier in 0..k {
      are_below(leftovers[earlier], min(chunk_groups, words.size - earlier * chunk_groups))
    }

    edit chunk = words.chunk_up_to(k, chunk_groups)
    leftovers[k] = add_packed(edit chunk, addends.chunk_up_to(k, chunk_groups))
  })

  proof packed_sums_are_sound(old words, addends, addend_pool, words, pool, leftovers)
  spec halfway = words
  for k, listed in leftovers {
    invariant every group in k * chunk_groups..words.size { words[group] == halfway[group] }
    invariant groups.stay_sound(old pool, words, pool)
    invariant every group in 0..words.size {
      gains(
        groups.counts_of(halfway[group], old pool),
        groups.counts_of(addends[group], addend_pool),
        if group < k * chunk_groups { times_left(leftovers, group) } else { 0 },
        groups.counts_of(words[group], pool),
      )
    }

    finish_chunk(edit words, edit pool, k * chunk_groups, listed, addends, addend_pool)
  }
}

// Adds the groups that `add_packed` left over in the chunk that starts at `first`.
simd fn finish_chunk(
  edit words: [u64],
  edit pool: spill.Pool,
  first: Size,
  leftovers: [u16],
  addends: [u64],
  addend_pool: spill.Pool,
) {
  proved require groups.are_sound(words, pool),
    groups.are_sound(addends, addend_pool),
    words.size == addends.size
  proved require every group in 0..words.size { times_listed(leftovers, group - first) <= 1 }
  proved require first <= words.size, are_below(leftovers, min(chunk_groups, words.size - first))
  proved require every group in 0..words.size {
    times_listed(leftovers, group - first) == 0
      or groups.can_add(
        groups.counts_of(words[group], pool),
        groups.counts_of(addends[group], addend_pool),
      )
  }

  proved require every group in 0..words.size {
    times_listed(leftovers, group - first) == 0
      or not packed.can_add_at_once(words[group], addends[group])
  }

  claim groups.stay_sound(old pool, words, pool)
  claim before groups.add_at(current, _, group, addend, _) {
    not packed.can_add_at_once(current[group], addend)
  }

  claim every group in 0..words.size {
    times_listed(leftovers, group - first) > 0 or words[group] == (old words)[group]
  }

  claim every group in 0..words.size {
    gains(
      groups.counts_of((old words)[group], old pool),
      groups.counts_of(addends[group], addend_pool),
      times_listed(leftovers, group - first),
      groups.counts_of(words[group], pool),
    )
  }

  for i, leftover in leftovers {
    invariant every group in 0..words.size {
      times_listed(leftovers[..i], group - first) > 0 or words[group] == (old words)[group]
    }

    invariant groups.stay_sound(old pool, words, pool)
    invariant every group in 0..words.size {
      gains(
        groups.counts_of((old words)[group], old pool),
        groups.counts_of(addends[group], addend_pool),
        times_listed(leftovers[..i], group - first),
        groups.counts_of(words[group], pool),
      )
    }

    prefetch_leftovers(words[first..], pool, leftovers, i)
    if leftovers.get(i + 2 * prefetch_distance) is some(later) { addends.prefetch(first + later) }
    prove times_listed(leftovers[..i], leftover) < times_listed(leftovers, leftover)
    addend = addends[first + leftover]
    groups.add_at(edit words, edit pool, first + leftover, addend, addend_pool)
  }
}

// Adds to each group that's packed both before and after, if its addend is packed too. Returns the
// groups that are left over, which need a pool.
pub simd fn add_packed(edit words: [u64], addends: [u64]) -> List<u16> {
  require words.size == addends.size, words.size <= chunk_groups
  claim are_below(result, words.size)
  claim every group in 0..words.size {
    is_added_or_left((old words)[group], addends[group], words[group], times_listed(result, group))
  }

  claim every group in 0..words.size {
    times_listed(result, group) == 0 or not packed.can_add_at_once(words[group], addends[group])
  }

  var unmatched = [u64(0); runs.length], leftovers = List<u16>()
  for first in 0..words.size by runs.length {
    invariant are_below(leftovers, min(first, words.size))
    invariant every group in 0..words.size {
      if group < first {
        is_added_or_left(
          (old words)[group],
          addends[group],
          words[group],
          times_listed(leftovers, group),
        )
      } else {
        words[group] == (old words)[group]
      }
    }

    end = min(first + runs.length, words.size)
    rest = add_run(edit words[first..end], addends[first..end], edit unmatched)
    list_bits(rest, first, edit leftovers)
  }

  leftovers
}

// Returns a bit for each group that's left over. `unmatched` is only scratch space.
inline fn add_run(edit run: [u64], addends: [u64], edit unmatched: [u64; runs.length]) -> u64 {
  require run.size == addends.size, run.size <= runs.length
  claim is_added_except(old run, addends, run, result)
  claim every k in 0..run.size {
    not (has_bit(result, k) and packed.can_add_at_once((old run)[k], addends[k]))
  }

  if run.size < runs.length { unmatched.fill(0) }
  for k, addend in addends {
    invariant every j in 0..k {
      if unmatched[j] == 0 {
        is_added((old run)[j], addends[j], run[j])
      } else {
        run[j] == (old run)[j] and unmatched[j] == addends[j]
      }
    }

    (run[k], unmatched[k]) = packed.add_if_even(run[k], addend)
  }

  var rest = masks.bitmask_x64(k => unmatched[k] != 0)
  if rest == 0 { return 0 }
  spec all = rest
  runs.each_bit(rest & ~runs.kinds_of(run).spilled, k => {
    invariant is_added_except(old run, addends, run, rest)
    invariant every j in k..runs.length { has_bit(rest, j) == has_bit(all, j) }
    invariant every j in 0..min(k, run.size) {
      not (has_bit(rest, j) and packed.can_add_at_once((old run)[j], addends[j]))
    }

    run[k] = packed.add_words(run[k], unmatched[k]) else return
    rest ^= u64(1) << k
  })

  rest
}

// Lists the groups that have a bit set, in a run that starts at `first`.
inline fn list_bits(mask: u64, first: Size, edit leftovers: List<u16>) {
  claim every group in 0..chunk_groups {
    times_listed(leftovers, group)
      == times_listed(old leftovers, group) + Int(has_bit(mask, group - first))
  }

  claim every leftover in leftovers {
    (old leftovers).has(leftover) or has_bit(mask, leftover - first)
  }

  runs.each_bit(mask, k => {
    invariant every group in 0..chunk_groups {
      times_listed(leftovers, group)
        == times_listed(old leftovers, group)
          + Int(group - first < k and has_bit(mask, group - first))
    }

    leftovers.push(u16(first + k))
  })
}

// How many leftovers ahead to ask for a row. Its group's word is asked for twice as far ahead.
const prefetch_distance = 12

// Asks for the memory that the leftovers after the one at `i` will need.
internal inline fn prefetch_leftovers(words: [u64], pool: spill.Pool, leftovers: [u16], i: Size) {
  proved require are_below(leftovers, words.size)

  if i + 2 * prefetch_distance < leftovers.size {
    words.prefetch(leftovers[i + 2 * prefetch_distance])
    if spill.row_of(words[leftovers[i + prefetch_distance]]) is some(row) { pool.prefetch(row) }
  }
}
