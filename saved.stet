// A table as bytes. README.md gives the format, which later releases have to go on reading.
//
// Between a header and a checksum is an entry for each group that has a nonzero counter, and one
// for each gap of groups that have none. An entry starts with a word, its head. A gap's head takes
// the place of at least one group's word, so the entries are never longer than the shrunk table.

import crc
import ./divisions { Counts, group_size, selector_width }
import ./groups
import ./layout
import ./packed
import ./spill

part proofs/saved

const mark: u32 = 0x5254_4e43  // These bytes spell "CNTR".
const version: u32 = 1

const header_size = 16
const head_size = 8
const checksum_size = 4

// No division has this selector, and no tier. The rest of a gap's head is its number of groups.
const gap_selector = 248

// Returns the only bytes that stand for this size and these counts.
internal simd fn write(size: Size, words: [u64], pool: spill.Pool) -> List<u8> {
  spec all = groups.all_counts(words, pool)
  proved require groups.are_sound(words, pool), layout.have_size(all, size)
  claim never panics
  claim terminates
  claim layout.is_readable(result) and layout.size_of(result) == size
  claim layout.groups_of(result) == all
  claim result.size <= 20 + 8 * words.size + groups.bytes_of_rows(words)
  claim result.size <= 28 + 16 * nonzero_groups(all) + groups.bytes_of_rows(words)

  var bytes = List<u8>(), gap: Size = 0
  bytes.put_le32(mark)
  bytes.put_le32(version)
  bytes.put_le64(u64(size))

  spec header = bytes
  for group, word in words {
    // The zeros since the last entry are held back, until it's known how many there are.
    invariant gap <= group and is_written(header, all, group - gap, bytes)
    invariant every zero in group - gap..group { all[zero] == [0; group_size] }
    invariant gap == group or all[group - gap - 1] != [0; group_size]
    invariant bytes.size <= 16 + 8 * (group - gap) + groups.bytes_of_rows(words[..group])
    invariant bytes.size
      <= 16 + 16 * nonzero_groups(all[..group]) + groups.bytes_of_rows(words[..group])

    proof groups.group_is_sound(words, pool, group)
    proof groups.next_row_adds_bytes(words, group)
    head = head_for(word)
    proof only_zeros_have_no_head(word, pool, head)
    if head == 0 {
      gap += 1
      continue
    }

    spec before = bytes
    put_gap(edit bytes, gap)
    proof gap_is_written(header, all, group - gap, gap, before, bytes)
    gap = 0
    spec before_group = bytes
    put_group(edit bytes, head, word, pool)
    proof entry_is_written(header, all, group, before_group, bytes)
  }

  spec before = bytes
  put_gap(edit bytes, gap)
  proof gap_is_written(header, all, words.size - gap, gap, before, bytes)
  spec unsummed = bytes
  bytes.put_le32(crc.crc32c(0, bytes))
  prove bytes[..bytes.size - 4] == unsummed and layout.entries_of(bytes) == unsummed[16..]
  prove bytes[..16] == header
  bytes
}

pub spec fn nonzero_groups(all: [Counts]) -> Int { all.count(counts => counts != [0; group_size]) }

// A group's word without its history, which shows in its division and in where its row is. A group
// of zeros gives 0.
inline fn head_for(word: u64) -> u64 {
  proved require spill.row_of(word) is not none or packed.is_packed(word)
  claim is_head_for(word, result)

  if spill.row_of(word) is none { packed.repack(word) } else { packed.selector_of(word) }
}

inline fn put_gap(edit bytes: List<u8>, gap: Size) {
  proved require gap < 1 << 56
  claim if gap == 0 {
    bytes == old bytes
  } else {
    adds_entry(old bytes, bytes, [0; group_size], gap)
  }

  claim bytes.size == old bytes.size + if gap == 0 { 0 } else { 8 }

  if gap > 0 { bytes.put_le64((u64(gap) << selector_width) | gap_selector) }
}

inline fn put_group(edit bytes: List<u8>, head: u64, word: u64, pool: spill.Pool) {
  proved require groups.is_sound(word, pool), is_head_for(word, head), head != 0
  claim adds_entry(old bytes, bytes, groups.counts_of(word, pool), 1)
  claim bytes.size <= old bytes.size + 8 + groups.bytes_of_row(word)

  bytes.put_le64(head)
  if spill.row_of(word) is some(row) {
    start = bytes.size
    bytes.grow_by(group_size << row.tier, 0)
    spill.write_lanes(edit bytes[start..], pool.unpack(row), row.tier)
  }

  spec entry = bytes[old bytes.size..]
  prove layout.head_of(entry) == head and entry.size == layout.length_of(entry)
  prove layout.counts_of(entry) == groups.counts_of(word, pool)
  proof if spill.row_of(word) is none { packed.only_zero_word_is_zeros(head) }
  prove layout.is_entry(entry)
}

// Bytes that `write` could have given. They're checked to their end before anything is made from
// them, or added to.
pub type Checked { pub readonly size: Size, entries: [u8] }
  claim layout.are_entries(@entries) and layout.have_size(layout.groups_in(@entries), @size)

pub spec fn Checked.all_counts(self) -> [Counts] { layout.groups_in(@entries) }

// Returns none for any other bytes.
pub fn check(bytes: [u8]) -> Checked? {
  claim never panics
  claim terminates
  claim never allocates
  claim (result is not none) == layout.is_readable(bytes)
  claim if result is some(checked) {
    checked.size == layout.size_of(bytes) and checked.all_counts() == layout.groups_of(bytes)
  }

  end = bytes.size - checksum_size
  if end < header_size or bytes.load_le32(0) != mark or bytes.load_le32(4) != version {
    return none
  }

  if bytes.load_le32(end) != crc.crc32c(0, bytes[..end]) { return none }
  size = try Size.of(bytes.load_le64(8))
  entries = bytes[header_size..end]
  if check_entries(entries, size) { Checked { size, entries } } else { none }
}

// This steps through the entries by itself. A Cursor relies on their having been checked, and would
// pass over the gaps.
simd fn check_entries(entries: [u8], size: Size) -> Bool {
  spec are_right = layout.are_entries(entries) and layout.have_size(layout.groups_in(entries), size)
  claim never panics
  claim terminates
  claim result == are_right

  var rest = entries, groups_left = size.ceil_div(group_size), follows_gap = false
  while first_entry(rest) is some(entry) {
    invariant groups_left >= 0 and are_right == can_finish(rest, groups_left, follows_gap, size)
    decreases rest.size

    proof finishing_takes_entry(rest, groups_left, follows_gap, size)
    head = entry.load_le64(0)
    if not check_entry(entry) or (follows_gap and is_gap(head)) { return false }
    if groups_left < span_of(head) { return false }

    groups_left -= span_of(head)
    if groups_left == 0 and not is_gap(head) and has_count_past(counts_in(entry), size) {
      return false
    }

    (rest, follows_gap) = (rest[entry.size..], is_gap(head))
  }

  rest.is_empty() and groups_left == 0
}

// Whether this is the entry that `write` gives for its groups.
inline fn check_entry(entry: [u8]) -> Bool {
  proved require entry.size == layout.length_of(entry)
  claim result == layout.is_entry(entry)

  head = entry.load_le64(0)
  proof layout.entry_has_rules(entry)
  if is_gap(head) { return span_of(head) > 0 }
  if spill.row_of(head) is none {
    return packed.selector_of(head) < divisions.all.size
      and head != 0
      and packed.repack(head) == head
  }

  counts = counts_in(entry)
  head == spill.first_selector + spill.narrowest_tier(counts)
    and divisions.first_holding(counts) is none
}

// Whether a table's last group has a count in a slot that's past the table's end.
fn has_count_past(counts: Counts, size: Size) -> Bool {
  claim result == not layout.is_zero_past(counts, size)

  size % group_size != 0 and counts[size % group_size..].any(count => count != 0)
}

fn is_gap(head: u64) -> Bool { packed.selector_of(head) == gap_selector }

// How many groups an entry stands for.
fn span_of(head: u64) -> Size {
  if is_gap(head) { Int(head >> selector_width) } else { 1 }
}

// Returns none if there's no entry, or it's cut short. The early return lets the processor guess
// where the next entry starts, and not wait for this one's head.
inline fn first_entry(entries: [u8]) -> [u8]? {
  claim (result is none) == (entries.size < layout.length_of(entries))
  claim if result is some(entry) {
    entry == layout.front(entries)
      and entry.size == layout.length_of(entry)
      and entry.size == layout.length_of(entries)
      and layout.head_of(entry) == layout.head_of(entries)
  }

  row = spill.row_of(try entries.le64(0)) else return entries[..head_size]
  entries.slice(0, head_size + (group_size << row.tier))
}

// The counts of an entry that isn't a gap.
inline fn counts_in(entry: [u8]) -> Counts {
  proved require entry.size == layout.length_of(entry), not layout.starts_with_gap(entry)
  claim result == layout.counts_of(entry)

  head = entry.load_le64(0)
  row = spill.row_of(head) else return packed.unpack(head)
  spill.read_lanes(entry, head_size, row.tier)
}

// A place in a saved table. `rest` is its entries for the groups from `group` on.
type Cursor { table: Checked, rest: [u8], group: Size }
  claim is_at(@table.all_counts(), @rest, @group)

fn Checked.cursor(self) -> Cursor { Cursor { table: self, rest: @entries, group: 0 } }

// Returns the next group that has a nonzero counter, and its entry. Gaps are passed over.
inline fn Cursor.next(edit self) -> (Size, [u8])? {
  spec all = (old @table).all_counts()
  claim never panics
  claim every zero in old @group..(if result is some((group, _)) { group } else { all.size }) {
    all[zero] == [0; group_size]
  }

  claim if result is some((group, entry)) {
    old @group <= group < all.size and @group == group + 1 and is_group_entry(entry, all[group])
  }

  // No gap follows another, so this needs no loop, which would be slower.
  proof if @rest.size > 0 { entry_is_next(all, @rest, @group) }
  var entry = try first_entry(@rest)
  head = entry.load_le64(0)
  if is_gap(head) {
    (@rest, @group) = (@rest[entry.size..], @group + span_of(head))
    proof if @rest.size > 0 { entry_is_next(all, @rest, @group) }
    entry = try first_entry(@rest)
  }

  (@rest, @group) = (@rest[entry.size..], @group + 1)
  (@group - 1, entry)
}

// Returns the saved table's words and its pool.
pub simd fn Checked.load(self) -> (List<u64>, spill.Pool) {
  spec all = @all_counts()
  claim never panics
  claim terminates
  claim groups.are_sound(result.0, result.1) and result.1.has_no_vacant_row()
  claim groups.all_counts(result.0, result.1) == all

  var words = List.filled(@size.ceil_div(group_size), u64(0)), pool = spill.Pool.new()
  var cursor = @cursor()
  spec var done = 0
  while cursor.next() is some((group, entry)) {
    invariant done == cursor.group and is_loaded(all, done, words, pool)
    decreases all.size - cursor.group

    proof gap_is_loaded(all, done, group, words, pool)
    proof layout.entry_is_one_of_three(entry)
    spec (old_words, old_pool) = (words, pool)
    head = entry.load_le64(0)
    words[group] = if spill.row_of(head) is none {
      head
    } else {
      pool.insert(counts_in(entry)).word()
    }

    proof group_is_loaded(all, group, old_words, old_pool, words, pool)
    spec done = group + 1
  }

  proof gap_is_loaded(all, done, all.size, words, pool)
  (words, pool)
}

pub spec fn Checked.overflows_at(self, words: [u64], pool: spill.Pool, index: Int) -> Bool {
  groups.count_at(words, pool, index) + layout.count_at(@all_counts(), index) > u64.max_value()
}

// Returns the lowest index at which a saved count and a table's would add up to more than 2^64 - 1.
// One of the two would have to be in the widest kind of row.
internal simd fn Checked.first_overflow(self, words: [u64], pool: spill.Pool) -> Int? {
  spec all = @all_counts()
  proved require groups.are_sound(words, pool), words.size == all.size
  claim never panics
  claim terminates
  claim never allocates
  claim if result is some(index) { @overflows_at(words, pool, index) }
  claim every index in 0..(result else group_size * words.size) {
    not @overflows_at(words, pool, index)
  }

  var cursor = @cursor()
  while cursor.next() is some((group, entry)) {
    invariant every index in 0..group_size * cursor.group { not @overflows_at(words, pool, index) }
    decreases all.size - cursor.group

    proof only_widest_rows_overflow(entry, words, pool, group)
    if spill.is_widest_row(entry.load_le64(0)) or spill.is_widest_row(words[group]) {
      counts = groups.load(words[group], pool)
      slot = groups.first_overflow(counts, counts_in(entry)) else continue
      return group * group_size + slot
    }
  }

  none
}

// Adds the saved counts to a table of the same size. It never looks at the groups in a gap.
internal simd fn Checked.add_to(self, edit words: [u64], edit pool: spill.Pool) {
  spec all = @all_counts()
  spec before = groups.all_counts(old words, old pool)
  proved require groups.are_sound(words, pool), words.size == all.size
  proved require every group in 0..words.size {
    groups.can_add(groups.counts_of(words[group], pool), all[group])
  }

  claim never panics
  claim terminates
  claim groups.stay_sound(old pool, words, pool)
  claim every group in 0..words.size {
    groups.is_sum(before[group], all[group], groups.counts_of(words[group], pool))
  }

  var cursor = @cursor()
  while cursor.next() is some((group, entry)) {
    invariant is_added(before, all, cursor.group, words, pool)
    invariant groups.stay_sound(old pool, words, pool)
    decreases all.size - cursor.group

    spec (old_words, old_pool) = (words, pool)
    proof groups.group_is_sound(words, pool, group)
    prove groups.counts_of(words[group], pool) == groups.counts_of((old words)[group], old pool)
    prove groups.can_add(groups.counts_of(words[group], pool), layout.counts_of(entry))
    add_entry(entry, edit words[group], edit pool)
    proof groups.one_group_changes(old_words, old_pool, words, pool, group)
  }
}

inline fn add_entry(entry: [u8], edit word: u64, edit pool: spill.Pool) {
  proved require layout.is_entry(entry), not layout.starts_with_gap(entry)
  proved require groups.is_sound(word, pool),
    groups.can_add(groups.counts_of(word, pool), layout.counts_of(entry))
  claim groups.is_local_change(old word, old pool, word, pool)
  claim groups.is_sum(
    groups.counts_of(old word, old pool),
    layout.counts_of(entry),
    groups.counts_of(word, pool),
  )

  claim if packed.can_add_at_once(old word, layout.head_of(entry)) { packed.unpack never called }

  proof layout.entry_is_one_of_three(entry)
  if spill.row_of(word) is none and packed.add_words(word, entry.load_le64(0)) is some(sum) {
    word = sum
  } else {
    groups.add_counts(edit word, edit pool, counts_in(entry))
  }
}
