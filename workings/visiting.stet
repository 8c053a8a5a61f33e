// The walk behind `each_nonzero`. It takes the table either a word at a time, or by sheets, which
// are lists of the nonzero counters that nonzero.stet makes ahead of the visits.

part of counters

// What one walk has done so far. The claims about this need no exception for a visit that starts
// another walk, as one that counts the calls of `visit_counter` does.
spec data Visits { count: Int, has_failed: Bool }

// Whether there have been as many visits as there are nonzero counters before `end`, and none
// failed.
spec fn Table.has_visited(self, visits: Visits, end: Int) -> Bool {
  visits.count == groups.nonzero_before(@words, @pool, end) and not visits.has_failed
}

inline fn Table.visit_nonzero<E>(self, visit: fn(Int, u64) fails E, edit visits: ProofOnly<Visits>)
    fails E {
  proved require visits.count == 0 and not visits.has_failed
  claim if succeeds { @has_visited(visits, @size) } else { visits.has_failed }

  proof groups.zeros_add_no_nonzero(@words, @pool, @size, group_size * @words.size)

  // Sheets don't pay for a small table, or for one with many counts that are too large for them.
  if @words.size >= sheet_groups and @pool.wide_rows_in_use() < @words.size / 4 {
    @visit_by_sheets(visit, edit visits)
    return
  }

  for group, word in @words {
    invariant @has_visited(visits, group * group_size)
    invariant visits.count == Table.visit_counter.calls.size

    if word == 0 {
      proof packed.zero_word_is_zeros()
      proof groups.zeros_add_no_nonzero(@words, @pool, group * group_size, (group + 1) * group_size)
      continue
    }

    for slot, count in groups.load(word, @pool) {
      invariant @has_visited(visits, group * group_size + slot)
      invariant visits.count == Table.visit_counter.calls.size

      proof groups.nonzero_is_counted(@words, @pool, group * group_size + slot)
      if count != 0 {
        @visit_counter(group * group_size + slot, count, visit, edit visits)
      }
    }
  }
}

// How many sheets are filled at once, on several cores. With many more, the other cores would fall
// asleep while the sheets are visited, and waking them takes longer than filling a few.
const sheets_at_once = 16

inline fn Table.visit_by_sheets<E>(
  self,
  visit: fn(Int, u64) fails E,
  edit visits: ProofOnly<Visits>,
) fails E {
  proved require @has_visited(visits, 0)
  claim if succeeds { @has_visited(visits, group_size * @group_count()) } else { visits.has_failed }

  var sheets = nonzero.empty_sheets(min(@words.size.ceil_div(sheet_groups), sheets_at_once))
  for first in 0..@words.size by sheets_at_once * sheet_groups {
    // The sheets are filled ahead, but the visits still come in the table's order.
    invariant @has_visited(visits, min(first, @words.size) * group_size)
    invariant visits.count == Table.visit_counter.calls.size

    words = @words[first..].first_items(sheets_at_once * sheet_groups)
    needed = words.size.ceil_div(sheet_groups)
    sheets[..needed].parallel_each((k, edit sheet) => {
      invariant every earlier in 0..k {
        sheets[earlier].lists(words.chunk_up_to(earlier, sheet_groups), @pool)
      }

      sheet.fill(words.chunk_up_to(k, sheet_groups), @pool)
    })

    for k, sheet in sheets[..needed] {
      invariant @has_visited(visits, min(first + k * sheet_groups, @words.size) * group_size)

      start: Size = (first + k * sheet_groups) * group_size
      spec before = groups.nonzero_before(@words, @pool, start)
      proof nonzero.sheet_has_next_counters(
        @words,
        @pool,
        first + k * sheet_groups,
        words.chunk_up_to(k, sheet_groups),
        sheet,
      )
      if sheet.has_full_lane {
        for i in 0..sheet.size {
          invariant visits.count == before + i and not visits.has_failed
          invariant visits.count == Table.visit_counter.calls.size

          index = start + sheet.offsets[i]
          count = if sheet.counts[i] == full_lane { @get(index) } else { sheet.counts[i] }
          @visit_counter(index, count, visit, edit visits)
        }
      } else {
        for i in 0..sheet.size {
          invariant visits.count == before + i and not visits.has_failed
          invariant visits.count == Table.visit_counter.calls.size

          @visit_counter(start + sheet.offsets[i], sheet.counts[i], visit, edit visits)
        }
      }
    }
  }
}

// A claim can't name a closure's calls, so they all go through this.
inline fn Table.visit_counter<E>(
  self,
  index: Int,
  count: u64,
  visit: fn(Int, u64) fails E,
  edit visits: ProofOnly<Visits>,
) fails E {
  proved require 0 <= index < @size, count == @count(index), count != 0, @has_visited(visits, index)
  claim visits.count == (old visits).count + 1 and visits.has_failed == fails

  visits = proof_only(Visits { count: visits.count + 1, has_failed: true })
  visit(index, count)
  visits = proof_only(Visits { ..visits, has_failed: false })
}
