// Where the code is in a saved table's entries, as it writes or reads them.

part of saved

// Whether the bytes are the header, and then the entries for the groups before `done`.
spec fn is_written(header: [u8], all: [Counts], done: Int, bytes: [u8]) -> Bool {
  bytes.size >= 16
    and bytes[..16] == header
    and 0 <= done <= all.size
    and layout.are_entries(bytes[16..])
    and layout.groups_in(bytes[16..]) == all[..done]
}

// Whether the bytes have gained one entry, which is for `span` groups with these counts.
spec fn adds_entry(before: [u8], after: [u8], counts: Counts, span: Int) -> Bool {
  before.size <= after.size
    and after[..before.size] == before
    and layout.is_entry(after[before.size..])
    and layout.counts_of(after[before.size..]) == counts
    and layout.span_of(after[before.size..]) == span
}

spec fn is_head_for(word: u64, head: u64) -> Bool {
  if spill.row_of(word) is some(row) {
    head == 252 + row.tier
  } else {
    packed.is_first(head) and packed.counts_in(head) == packed.counts_in(word)
  }
}

proof fn only_zeros_have_no_head(word: u64, pool: spill.Pool, head: u64) {
  require groups.is_sound(word, pool), is_head_for(word, head)
  claim (head == 0) == (groups.counts_of(word, pool) == [0; group_size])

  packed.packed_counts_fit(0, [0; group_size])
  if spill.row_of(word) is none { packed.only_zero_word_is_zeros(head) }
}

proof fn gap_is_written(
  header: [u8],
  all: [Counts],
  done: Int,
  gap: Int,
  before: [u8],
  after: [u8],
) {
  require is_written(header, all, done, before), 0 <= gap <= all.size - done
  require every zero in done..done + gap { all[zero] == [0; group_size] }
  require done == 0 or all[done - 1] != [0; group_size]
  require if gap == 0 { after == before } else { adds_entry(before, after, [0; group_size], gap) }
  claim is_written(header, all, done + gap, after)

  if gap > 0 {
    entry = after[before.size..]
    layout.entry_is_appended(before[16..], entry)
  }
}

proof fn entry_is_written(header: [u8], all: [Counts], done: Int, before: [u8], after: [u8]) {
  require is_written(header, all, done, before), done < all.size
  require all[done] != [0; group_size], adds_entry(before, after, all[done], 1)
  claim is_written(header, all, done + 1, after)

  entry = after[before.size..]
  layout.entry_is_appended(before[16..], entry)
}

// Whether these entries are a right end for a table that has `left` groups to come.
spec fn can_finish(rest: [u8], left: Int, follows_gap: Bool, size: Int) -> Bool {
  all = layout.groups_in(rest)
  layout.are_entries(rest)
    and not (follows_gap and layout.starts_with_gap(rest))
    and all.size == left
    and (left == 0 or layout.is_zero_past(all[left - 1], size))
}

proof fn finishing_takes_entry(rest: [u8], left: Int, follows_gap: Bool, size: Int) {
  spec entry = layout.front(rest)
  spec is_gap = layout.starts_with_gap(rest)
  spec later = left - layout.span_of(entry)

  require rest.size > 0

  claim can_finish(rest, left, follows_gap, size)
    == (layout.is_entry(entry)
      and not (follows_gap and is_gap)
      and later >= 0
      and (later > 0 or is_gap or layout.is_zero_past(layout.counts_of(entry), size))
      and can_finish(layout.back(rest), later, is_gap, size))
}

// Whether these are the entries for the groups from this one on.
spec fn is_at(all: [Counts], rest: [u8], group: Int) -> Bool {
  0 <= group <= all.size and layout.are_entries(rest) and layout.groups_in(rest) == all[group..]
}

spec fn is_group_entry(entry: [u8], counts: Counts) -> Bool {
  layout.is_entry(entry)
    and entry.size == layout.length_of(entry)
    and not layout.starts_with_gap(entry)
    and layout.counts_of(entry) == counts
}

proof fn entry_is_next(all: [Counts], rest: [u8], group: Int) {
  spec entry = layout.front(rest)
  spec next = group + layout.span_of(entry)

  require is_at(all, rest, group), rest.size > 0

  claim layout.is_entry(entry) and group < next and is_at(all, layout.back(rest), next)
  claim every k in group..next { all[k] == layout.counts_of(entry) }
  claim if layout.starts_with_gap(entry) { layout.counts_of(entry) == [0; group_size] }
}

// Whether the groups before `done` have their counts, and the others are still 0.
spec fn is_loaded(all: [Counts], done: Int, words: [u64], pool: spill.Pool) -> Bool {
  words.size == all.size
    and groups.are_sound(words, pool)
    and pool.has_no_vacant_row()
    and every group in 0..words.size {
      if group < done {
        groups.counts_of(words[group], pool) == all[group]
      } else {
        words[group] == 0
      }
    }
}

proof fn gap_is_loaded(all: [Counts], start: Int, end: Int, words: [u64], pool: spill.Pool) {
  require is_loaded(all, start, words, pool), 0 <= start <= end <= all.size
  require every group in start..end { all[group] == [0; group_size] }
  claim is_loaded(all, end, words, pool)
}

proof fn group_is_loaded(
  all: [Counts],
  group: Int,
  old_words: [u64],
  old_pool: spill.Pool,
  words: [u64],
  pool: spill.Pool,
) {
  require is_loaded(all, group, old_words, old_pool), 0 <= group < all.size, words.size == all.size
  require every other in 0..words.size { other == group or words[other] == old_words[other] }
  require groups.is_local_change(0, old_pool, words[group], pool)
  require groups.counts_of(words[group], pool) == all[group]
  claim is_loaded(all, group + 1, words, pool)

  groups.one_group_changes(old_words, old_pool, words, pool, group)
}

proof fn only_widest_rows_overflow(entry: [u8], words: [u64], pool: spill.Pool, group: Int) {
  require layout.is_entry(entry), groups.are_sound(words, pool), 0 <= group < words.size
  claim spill.is_widest_row(layout.head_of(entry))
    or spill.is_widest_row(words[group])
    or groups.can_add(groups.counts_of(words[group], pool), layout.counts_of(entry))

  groups.only_widest_rows_have_large_counts(words, pool)
  groups.slots_are_indexes(words, pool, group)
  prove every slot in 0..group_size { packed.count(layout.head_of(entry), slot) < 1 << 56 } by {
    packed.counts_are_small(layout.head_of(entry), slot)
  }
}

// Whether the groups before `done` have gained the saved counts, and the others are as they were.
spec fn is_added(
  before: [Counts],
  all: [Counts],
  done: Int,
  words: [u64],
  pool: spill.Pool,
) -> Bool {
  words.size == all.size
    and before.size == all.size
    and groups.are_sound(words, pool)
    and every group in 0..words.size {
      if group < done {
        groups.is_sum(before[group], all[group], groups.counts_of(words[group], pool))
      } else {
        groups.counts_of(words[group], pool) == before[group]
      }
    }
}
