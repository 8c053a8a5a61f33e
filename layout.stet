// README.md's saved format, as the terms that the claims use. None of this runs. It repeats the
// numbers in saved.stet, and doesn't call its helpers, so that one slip can't change both.

import crc
import ./divisions { Counts, Slot, group_size }
import ./groups
import ./packed
import ./spill

part proofs/layout

// Whether these bytes are a saved table.
pub spec fn is_readable(bytes: [u8]) -> Bool {
  bytes.size >= 20
    and bytes[..8] == ['C', 'N', 'T', 'R', 1, 0, 0, 0]
    and bytes.load_le32(bytes.size - 4) == crc.crc32c_of(0, bytes[..bytes.size - 4])
    and size_of(bytes) <= 1 << 56
    and are_entries(entries_of(bytes))
    and have_size(groups_of(bytes), size_of(bytes))
}

pub spec fn size_of(bytes: [u8]) -> Int {
  if bytes.size >= 20 { bytes.load_le64(8) } else { 0 }
}

pub spec fn entries_of(bytes: [u8]) -> [u8] {
  if bytes.size >= 20 { bytes[16..bytes.size - 4] } else { [] }
}

pub spec fn groups_of(bytes: [u8]) -> [Counts] { groups_in(entries_of(bytes)) }

// What a saved counter reads. It's 0 if there's no such counter.
pub spec fn count_of(bytes: [u8], index: Int) -> u64 { count_at(groups_of(bytes), index) }

pub spec fn count_at(all: [Counts], index: Int) -> u64 {
  if 0 <= index < group_size * all.size { all[index / group_size][index % group_size] } else { 0 }
}

// Whether these are just the groups for that many counters, with zeros in any slots past the end.
pub spec fn have_size(all: [Counts], size: Int) -> Bool {
  all.size == (size + group_size - 1) / group_size
    and (all.size == 0 or is_zero_past(all[all.size - 1], size))
}

pub spec fn is_zero_past(last: Counts, size: Int) -> Bool {
  every slot in 0..group_size {
    size % group_size == 0 or slot < size % group_size or last[slot] == 0
  }
}

// Whether these bytes are whole entries, and no gap follows another.
pub spec fn are_entries(entries: [u8]) -> Bool {
  opaque

  decreases entries.size

  entries.size == 0
    or (is_entry(front(entries))
      and not (starts_with_gap(entries) and starts_with_gap(back(entries)))
      and are_entries(back(entries)))
}

// The counts of each group that some entries stand for.
pub spec fn groups_in(entries: [u8]) -> [Counts] {
  opaque

  decreases entries.size

  if entries.size == 0 { [] } else { groups_for(front(entries)) + groups_in(back(entries)) }
}

// The first entry, and the others.
pub spec fn front(entries: [u8]) -> [u8] { entries[..min(length_of(entries), entries.size)] }
pub spec fn back(entries: [u8]) -> [u8] { entries[min(length_of(entries), entries.size)..] }

pub spec fn head_of(entry: [u8]) -> u64 {
  if entry.size >= 8 { entry.load_le64(0) } else { 0 }
}

pub spec fn length_of(entry: [u8]) -> Int {
  match u8.wrap(head_of(entry)) {
    252 => 8 + 14
    253 => 8 + 28
    254 => 8 + 56
    255 => 8 + 112
    else => 8
  }
}

pub spec fn starts_with_gap(entries: [u8]) -> Bool { u8.wrap(head_of(entries)) == 248 }

// How many groups an entry stands for.
pub spec fn span_of(entry: [u8]) -> Int {
  if starts_with_gap(entry) { head_of(entry) / 256 } else { 1 }
}

// Whether this is the one way to write its groups.
pub spec fn is_entry(entry: [u8]) -> Bool {
  opaque
  head = head_of(entry)
  entry.size == length_of(entry)
    and if starts_with_gap(entry) {
      span_of(entry) > 0
    } else if spill.row_of(head) is some(row) {
      head < 256 and groups.needs_row(counts_of(entry), row)
    } else {
      packed.is_first(head) and counts_of(entry) != [0; group_size]
    }
}

pub spec fn count_in(entry: [u8], slot: Slot) -> u64 {
  if entry.size != length_of(entry) { return 0 }
  match u8.wrap(head_of(entry)) {
    248 => 0
    252 => entry[8 + slot]
    253 => entry.load_le16(8 + 2 * slot)
    254 => entry.load_le32(8 + 4 * slot)
    255 => entry.load_le64(8 + 8 * slot)
    else => packed.count(head_of(entry), slot)
  }
}

pub spec fn counts_of(entry: [u8]) -> Counts {
  opaque

  claim every slot in 0..group_size { result[slot] == count_in(entry, slot) }

  var counts = [u64(0); group_size]
  for slot in 0..group_size { counts[slot] = count_in(entry, slot) }
  counts
}

pub spec fn groups_for(entry: [u8]) -> [Counts] {
  opaque

  claim result.size == span_of(entry)
  claim every group in 0..result.size { result[group] == counts_of(entry) }

  range_list(0, span_of(entry)).map(_ => counts_of(entry))
}

// Damage never turns one saved table into another, which a checksum alone couldn't promise of bytes
// that are cut short or added to.
pub proof fn no_saved_table_starts_another(short: [u8], long: [u8]) {
  require short.size < long.size, short == long[..short.size]
  claim not (is_readable(short) and is_readable(long))

  if is_readable(short) and is_readable(long) {
    more_entries_have_more_groups(entries_of(short), entries_of(long))
  }
}

pub proof fn changed_byte_is_unreadable(bytes: [u8], at: Int, byte: u8) {
  require is_readable(bytes), 0 <= at < bytes.size, byte != bytes[at]
  claim not is_readable(bytes.with_item_at(at, byte))

  end = bytes.size - 4
  if at < end { crc.crc32c_shows_change(0, bytes[..end], at, byte) }
}
