// Where the code is in a saved table's entries, as it writes or reads them.

part of saved

// Whether the bytes are the header, and then the entries for the groups before `done`.
spec fn is_written(header: [u8], all: [Counts], done: Int, bytes: [u8]) -> Bool {
  bytes.size >= 16
    and bytes[..16] == header
    and 0 <= done <= all.size
    and layout.are_entries(bytes[16..])
    and layout.groups_in(bytes[16..]) == all[..done]
}

// Whether the bytes have gained one entry, which is for `span` groups with these counts.
spec fn adds_entry(before: [u8], after: [u8], counts: Counts, span: Int) -> Bool {
  before.size <= after.size
    and after[..before.size] == before
    and layout.is_entry(after[before.size..])
    and layout.counts_of(after[before.size..]) == counts
    and layout.span_of(after[before.size..]) == span
}

spec fn is_head_for(word: u64, head: u64) -> Bool {
  if spill.row_of(word) is some(row) {
    head == 252 + row.tier
  } else {
    packed.is_first(head) and packed.counts_in(head) == packed.counts_in(word)
  }
}

spec fn lane_of(row: [u8], slot: Slot, tier: Tier) -> u64 {
  if row.size != group_size << tier { return 0 }
  match tier {
    0 => row[slot]
    1 => row.load_le16(2 * slot)
    2 => row.load_le32(4 * slot)
    else => row.load_le64(8 * slot)
  }
}

proof fn only_zeros_have_no_head(word: u64, pool: spill.Pool, head: u64) {
  require groups.is_sound(word, pool), is_head_for(word, head)
  claim (head == 0) == (groups.counts_of(word, pool) == [0; group_size])

  packed.zero_word_is_zeros()
  packed.packed_counts_fit(0, [0; group_size])
  if spill.row_of(word) is some(row) {
    unfold groups.needs_row(pool.counts(row), row)
  } else {
    packed.only_zero_word_is_zeros(head)
  }
}

proof fn gap_is_written(
  header: [u8],
  all: [Counts],
  done: Int,
  gap: Int,
  before: [u8],
  after: [u8],
) {
  require is_written(header, all, done, before), 0 <= gap <= all.size - done
  require every zero in done..done + gap { all[zero] == [0; group_size] }
  require done == 0 or all[done - 1] != [0; group_size]
  require if gap == 0 { after == before } else { adds_entry(before, after, [0; group_size], gap) }
  claim is_written(header, all, done + gap, after)

  if gap > 0 {
    entry = after[before.size..]
    layout.entry_is_appended(before[16..], entry)
    prove after[16..] == before[16..] + entry
    prove all[..done + gap] == all[..done] + layout.groups_for(entry)
  }
}

proof fn entry_is_written(header: [u8], all: [Counts], done: Int, before: [u8], after: [u8]) {
  require is_written(header, all, done, before), done < all.size
  require all[done] != [0; group_size], adds_entry(before, after, all[done], 1)
  claim is_written(header, all, done + 1, after)

  entry = after[before.size..]
  layout.only_gaps_are_zeros(entry)
  layout.entry_is_appended(before[16..], entry)
  prove after[16..] == before[16..] + entry
  prove all[..done + 1] == all[..done] + layout.groups_for(entry)
}
