// Exact 64-bit counters that take about four and a half bits each while they're small.
//
// A group of 14 counters shares a word, and each starts with four bits. A counter that outgrows its
// field borrows bits from the others. If no division of the word can hold the group, it spills into
// wider storage, and returns as soon as it fits again.
//
// This file has the calls and their claims. Their longer workings are in workings/ and in the
// modules that it imports.

pub module

import ./batch
import ./divisions { full_lane, group_size }
import ./groups
import ./indexes { locate }
import ./layout
import ./nonzero { sheet_groups }
import ./packed
import ./saved
import ./spill
import ./sweeps

part workings/dropping, workings/in_order, workings/visiting

pub type Table {
  pub readonly size: Size,

  // Each group's word is either packed or refers to a row in the pool. Any slots of the last group
  // that are past the end stay 0.
  words: List<u64>,
  pool: spill.Pool,

  // Whether a resize may have left `words` with spare capacity. Freeing that copies them all, even
  // if there's none.
  has_spare_words: Bool = false,

  // The most groups that the table has had since it was last halved, shrunk to fit or resized to 0.
  pub readonly most_groups: ProofOnly<Size>,
} where size <= group_size * words.size
  // Every group is packed, unless no division holds it, and then it has a row of its own.
  claim groups.are_sound(@words, @pool)
  claim @words.size == @group_count()
  claim every index in @size..group_size * @group_count() {
    groups.count_at(@words, @pool, index) == 0
  }
  // Even with the vacant ones, there are no more rows of a width than there have been groups.
  claim @group_count() <= @most_groups and every tier in 0..4 { @pool.rows(tier) <= @most_groups }
  claim if @size == 0 { @most_groups == 0 }
  claim every method except [resize, drop_from, halve, shrink_to_fit] {
    @most_groups == old @most_groups
  }

// What a counter reads, as `get` claims. The other claims are stated with this.
pub spec fn Table.count(self, index: Int) -> u64 { groups.count_at(@words, @pool, index) }

// A vacant row is one that a group has left, and that no other has taken yet. This says nothing of
// spare capacity, which is memory that's allocated ahead for growth.
pub spec fn Table.has_no_vacant_row(self) -> Bool { @pool.has_no_vacant_row() }

pub spec fn Table.group_count(self) -> Int { groups.needed_for(@size) }

// Making a table

// Returns a table of `size` counters, which are all 0.
pub fn Table.new(size: Size) -> Table {
  claim never panics
  claim terminates
  claim result.size == size and every index in 0..size { result.count(index) == 0 }
  claim result.has_no_vacant_row() and result.most_groups == result.group_count()

  words = List.filled(size.ceil_div(group_size), u64(0))
  Table { size, most_groups: proof_only(words.size), words, pool: spill.Pool.new() }
}

// Returns a table that starts with these counts.
pub fn Table.of(counts: [u64]) -> Table {
  claim never panics
  claim terminates
  claim result.size == counts.size and every index, count in counts { result.count(index) == count }
  claim result.has_no_vacant_row() and result.most_groups == result.group_count()

  var words = List.filled(counts.size.ceil_div(group_size), u64(0)), pool = spill.Pool.new()
  for group in 0..words.size {
    invariant groups.are_sound(words, pool)

    given = counts[group * group_size..].first_items(group_size)
    var padded = [u64(0); group_size]
    padded[..given.size].copy_from(given)
    words[group] = groups.place(padded, edit pool)
  }

  Table { size: counts.size, most_groups: proof_only(words.size), words, pool }
}

// One counter at a time

pub inline fn Table.get(self, index: Int) -> u64 {
  require 0 <= index < @size
  claim never panics
  claim terminates
  claim result == @count(index)

  (group, slot) = locate(index)
  word = @words[group]
  if spill.row_of(word) is some(row) { @pool.get(row, slot) } else { packed.get(word, slot) }
}

// Whether one counter has this count, and every other is as it was.
pub spec fn Table.only_sets(self, before: Table, index: Int, count: Int) -> Bool {
  @size == before.size
    and @count(index) == count
    and every other in 0..@size { other == index or @count(other) == before.count(other) }
}

// Whether the wider storage has only grown where it had no vacant row of the width that was needed.
pub spec fn Table.reuses_vacant_rows(self, before: Table) -> Bool {
  @pool.only_grows_if_full(before.pool)
}

// Adds 1 to a counter.
pub inline fn Table.increment(edit self, index: Int) fails Overflow {
  require 0 <= index < @size
  claim never panics
  claim terminates
  claim fails == ((old self).count(index) == u64.max_value())
  claim if fails overflow { overflow.index == index and identical(self, old self) }
  claim if succeeds {
    @only_sets(old self, index, (old self).count(index) + 1) and @reuses_vacant_rows(old self)
  }

  (group, slot) = locate(index)
  proof groups.group_is_sound(@words, @pool, group)
  if spill.row_of(@words[group]) is some(row) {
    if @pool.increment_low_byte(row, slot) {
      proof groups.larger_counts_need_row((old @pool).counts(row), @pool.counts(row), row)
      proof groups.one_group_changes(old @words, old @pool, @words, @pool, group)
      return
    }
  } else if packed.increment(@words[group], slot) is some(word) {
    @words[group] = word
    proof groups.one_group_changes(old @words, old @pool, @words, @pool, group)
    return
  }

  @add(index, 1)
}

pub fn Table.add(edit self, index: Int, amount: u64) fails Overflow {
  require 0 <= index < @size
  claim never panics
  claim terminates
  spec sum = (old self).count(index) + amount
  claim fails == (sum > u64.max_value())
  claim if fails overflow { overflow.index == index and identical(self, old self) }
  claim if succeeds {
    @only_sets(old self, index, sum) and @reuses_vacant_rows(old self)
  }

  (group, slot) = locate(index)
  if not groups.add_to_slot(edit @words[group], edit @pool, slot, amount) {
    prove @words == old @words
    fail Overflow { index }
  }

  proof groups.one_group_changes(old @words, old @pool, @words, @pool, group)
}

pub fn Table.subtract(edit self, index: Int, amount: u64) fails Underflow {
  require 0 <= index < @size
  claim never panics
  claim terminates
  spec rest = (old self).count(index) - amount
  claim fails == (rest < 0)
  claim if fails underflow { underflow.index == index and identical(self, old self) }
  claim if succeeds {
    @only_sets(old self, index, rest) and @reuses_vacant_rows(old self)
  }

  @set(index, @get(index).checked_sub(amount) else fail Underflow { index })
}

pub fn Table.set(edit self, index: Int, count: u64) {
  require 0 <= index < @size
  claim never panics
  claim terminates
  claim @only_sets(old self, index, count) and @reuses_vacant_rows(old self)

  (group, slot) = locate(index)
  var counts = groups.load(@words[group], @pool)
  counts[slot] = count
  groups.store(edit @words[group], edit @pool, counts)
  proof groups.one_group_changes(old @words, old @pool, @words, @pool, group)
}

// A batch of increments

// Whether each counter has gained 1 for each time that it's listed.
pub spec fn Table.gains_hits(self, before: Table, indexes: [Int]) -> Bool {
  @size == before.size and every index in 0..@size {
    @count(index) == before.count(index) + batch.hits_on(indexes, index)
  }
}

// Whether this is the counter at which a loop of increments would stop.
pub spec fn Table.is_first_to_overflow(self, indexes: [Int], index: Int) -> Bool {
  any done in 0..indexes.size {
    indexes[done] == index and @stops_after(indexes[..done], index)
  }
}

spec fn Table.stops_after(self, earlier: [Int], index: Int) -> Bool {
  0 <= index < @size
    and @count(index) + batch.hits_on(earlier, index) == u64.max_value()
    and every other in 0..@size {
      @count(other) + batch.hits_on(earlier, other) <= u64.max_value()
    }
}

// Increments a counter for each time that its index is listed. If any would overflow, none is
// incremented. It beats a loop on a table of several million counters, most of all with many hits
// and several cores. On a table that fits in a core's cache, it can be slower.
pub fn Table.increment_all(edit self, indexes: [Int]) fails Overflow {
  claim if succeeds { @gains_hits(old self, indexes) }
  claim if succeeds {
    every index in indexes { 0 <= index < @size }
  }

  claim if fails overflow {
    @gains_hits(old self, []) and (old self).is_first_to_overflow(indexes, overflow.index)
  }

  // Sorting loses the hits' order, which matters if one overflows, and that takes a count that's in
  // the widest kind of row.
  if not batch.is_worth_sorting(indexes, @words) or @pool.has_widest_row() {
    @increment_in_order(indexes)
  } else {
    proof groups.only_widest_rows_have_large_counts(@words, @pool)
    batch.count(indexes, @size, edit @words, edit @pool)
  }
}

// The whole table

pub spec fn Table.overflows_at(self, other: Table, index: Int) -> Bool {
  @count(index) + other.count(index) > u64.max_value()
}

pub spec fn Table.first_overflows_at(self, other: Table, index: Int) -> Bool {
  0 <= index < @size
    and @overflows_at(other, index)
    and every lower in 0..index { not @overflows_at(other, lower) }
}

// Adds each of the other table's counters to the one at the same index here. If any would overflow,
// it fails with the first of them, and adds nothing.
pub fn Table.add_table(edit self, other: Table) fails SizeMismatch | Overflow {
  claim never panics
  claim terminates
  spec before = old self
  claim (fails SizeMismatch) == (other.size != before.size)
  claim if fails SizeMismatch { size, other_size } {
    size == before.size and other_size == other.size
  }

  claim if other.size == before.size {
    fails == any index in 0..before.size { before.overflows_at(other, index) }
  }

  claim if fails Overflow { index } { before.first_overflows_at(other, index) }
  claim if fails { identical(self, before) }
  claim if succeeds {
    @size == before.size
      and every index in 0..@size { @count(index) == before.count(index) + other.count(index) }
  }

  // Groups with matching divisions are added by word arithmetic. `sweeps.add` claims not to unpack
  // those, and nothing else that adds can unpack a group.
  claim never uses packed.unpack except [sweeps.first_overflow, sweeps.add]

  if other.size != @size { fail SizeMismatch { size: @size, other_size: other.size } }
  if sweeps.first_overflow(@words, @pool, other.words, other.pool) is some(index) {
    fail Overflow { index }
  }

  // What holds for each index holds for each slot of each group.
  prove every group in 0..@words.size {
    groups.can_add(
      groups.counts_of(@words[group], @pool),
      groups.counts_of(other.words[group], other.pool),
    )
  } by {
    groups.slots_are_indexes(@words, @pool, group)
  }

  sweeps.add(edit @words, edit @pool, other.words, other.pool)
}

// Halves every counter, rounding down. This also frees the wider storage that's no longer needed.
pub fn Table.halve(edit self) {
  claim never panics
  claim terminates
  claim @size == old @size
    and every index in 0..@size { @count(index) == (old self).count(index) / 2 }
  claim @has_no_vacant_row() and @most_groups == @group_count()

  sweeps.halve(edit @words, edit @pool)
  @most_groups = proof_only(@words.size)
}

// Returns the sum of all the counters, which may need more than 64 bits.
pub fn Table.total(self) -> i128 {
  claim never panics
  claim terminates
  claim result == range_list(0, @size).sum(index => @count(index))

  proof groups.group_totals_add_up(@words, @pool, @words.size)
  prove range_list(@size, group_size * @words.size).sum(index => @count(index)) == 0
  sweeps.total(@words, @pool)
}

// Calls visit with the index and count of each counter that isn't 0, in order. It stops at the
// first call that fails.
pub fn Table.each_nonzero<E>(self, visit: fn(Int, u64) fails E) fails E {
  claim if succeeds {
    any Table.visit_nonzero(table) returned _ { identical(table, self) }
  } else {
    Table.visit_nonzero failed
  }

  // It never walks twice, even with a second record. The walks that a visit starts aren't counted.
  claim before Table.visit_counter(_, index) {
    Table.visit_counter.calls.size == groups.nonzero_before(@words, @pool, index)
  } except [visit]

  var visits: ProofOnly<Visits> = proof_only(Visits { count: 0, has_failed: false })
  @visit_nonzero(visit, edit visits)
}

// Returns every count, at eight bytes each.
pub fn Table.to_list(self) -> List<u64> {
  claim never panics
  claim terminates
  claim result.size == @size and every index in 0..@size { result[index] == @count(index) }

  var counts = List<u64>()
  counts.reserve(@words.size * group_size)
  for group in 0..@words.size { counts.extend(groups.load(@words[group], @pool)) }
  counts.truncate(@size)
  counts
}

// Adds counters at the end, which are 0, or drops those from `size` on. A size of 0 frees the
// table's memory. Any other keeps it as spare capacity, until `shrink_to_fit`.
pub fn Table.resize(edit self, size: Size) {
  claim never panics
  claim terminates
  spec before = old self
  claim @size == size
  claim every index in 0..min(size, before.size) { @count(index) == before.count(index) }
  claim every index in before.size..size { @count(index) == 0 }
  claim if size == before.size { identical(self, before) }

  // Growing leaves the wider storage alone.
  claim if size >= before.size { identical(@pool, before.pool) }
  claim @most_groups == if size == 0 { 0 } else { max(before.most_groups, @group_count()) }

  if size == @size { return }
  if size < @size {
    @drop_from(size)
    return
  }

  @words.grow_to(size.ceil_div(group_size), 0)
  proof groups.zero_groups_are_added(old @words, @words, @pool)
  @most_groups = proof_only(max(@most_groups, @words.size))
  @size = size
  @has_spare_words = true
}

// Saving and loading

// Whether these bytes are in README.md's format, and have this table's size and counts.
pub spec fn Table.is_saved_as(self, bytes: [u8]) -> Bool {
  layout.is_readable(bytes)
    and layout.size_of(bytes) == @size
    and every index in 0..@size { layout.count_of(bytes, index) == @count(index) }
}

pub spec fn Table.has_same_counts(self, other: Table) -> Bool {
  @size == other.size and every index in 0..@size { @count(index) == other.count(index) }
}

// Returns the table as bytes, which depend only on its size and counts. README.md has the format.
pub fn Table.save(self) -> List<u8> {
  claim never panics
  claim terminates
  claim @is_saved_as(result)

  // That's 20 more than `bytes_used` claims for a table with no vacant row.
  spec rows = groups.bytes_of_rows(@words)
  claim result.size <= 20 + 8 * @group_count() + rows
  claim result.size <= 28 + 16 * saved.nonzero_groups(groups.all_counts(@words, @pool)) + rows

  proof layout.sizes_agree(groups.all_counts(@words, @pool), @size)
  saved.write(@size, @words, @pool)
}

// People compare runs by their bytes.
pub proof fn only_equal_tables_save_alike(a: Table, b: Table) {
  claim (a.save() == b.save()) == a.has_same_counts(b)

  if a.has_same_counts(b) { layout.counts_decide_bytes(a.save(), b.save()) }
}

// Returns the table that was saved as these bytes, if it has at most `limit` counters. A few bytes
// can stand for any number of zeros, so choose a limit that there's memory for.
pub fn Table.load(bytes: [u8], limit: Int) -> Table fails Unreadable | TooLarge {
  claim never panics
  claim terminates
  claim (fails Unreadable) == not layout.is_readable(bytes)
  claim if layout.is_readable(bytes) { (fails TooLarge) == (layout.size_of(bytes) > limit) }
  claim if fails TooLarge { size, limit: most } { size == layout.size_of(bytes) and most == limit }
  claim if succeeds { result.is_saved_as(bytes) and result.has_no_vacant_row() }
  claim if succeeds { result.most_groups == result.group_count() }

  // Nothing is allocated for a size until the bytes and the limit have both allowed it.
  claim if fails { saved.Checked.load never called }

  checked = saved.check(bytes) else fail Unreadable {}
  if checked.size > limit { fail TooLarge { size: checked.size, limit } }
  (words, pool) = checked.load()
  Table { size: checked.size, most_groups: proof_only(words.size), words, pool }
}

pub proof fn loading_undoes_saving(table: Table, limit: Int) {
  require table.size <= limit
  claim Table.load(table.save(), limit).has_same_counts(table)
}

// Bytes that no table saves to are never loaded.
pub proof fn saving_undoes_loading(bytes: [u8], limit: Int) {
  claim if Table.load(bytes, limit) returns table { table.save() == bytes }

  if Table.load(bytes, limit) returns table { layout.counts_decide_bytes(table.save(), bytes) }
}

pub spec fn Table.overflows_with(self, bytes: [u8], index: Int) -> Bool {
  @count(index) + layout.count_of(bytes, index) > u64.max_value()
}

// Adds the table that was saved as these bytes, as `add_table` would, but without loading it. Its
// time goes by the number of bytes, and not by the table's size.
pub fn Table.add_saved(edit self, bytes: [u8]) fails Unreadable | SizeMismatch | Overflow {
  claim never panics
  claim terminates
  spec before = old self
  spec saved_size = layout.size_of(bytes)
  claim (fails Unreadable) == not layout.is_readable(bytes)
  claim if layout.is_readable(bytes) { (fails SizeMismatch) == (saved_size != before.size) }
  claim if fails SizeMismatch { size, other_size } {
    size == before.size and other_size == saved_size
  }

  claim if layout.is_readable(bytes) and saved_size == before.size {
    fails == any index in 0..before.size { before.overflows_with(bytes, index) }
  }

  claim if fails Overflow { index } {
    0 <= index < before.size
      and before.overflows_with(bytes, index)
      and every lower in 0..index { not before.overflows_with(bytes, lower) }
  }

  claim if fails { identical(self, before) }
  claim if succeeds {
    @size == before.size and every index in 0..@size {
      @count(index) == before.count(index) + layout.count_of(bytes, index)
    }
  }

  // Groups with matching divisions are added by word arithmetic. `add_entry` claims not to unpack
  // those, and nothing else that adds can unpack a group.
  claim never uses packed.unpack except [saved.check, saved.Checked.first_overflow, saved.add_entry]

  checked = saved.check(bytes) else fail Unreadable {}
  if checked.size != @size { fail SizeMismatch { size: @size, other_size: checked.size } }
  spec all = checked.all_counts()
  if checked.first_overflow(@words, @pool) is some(index) { fail Overflow { index } }

  // What holds for each index holds for each slot of each group.
  prove every group in 0..@words.size {
    groups.can_add(groups.counts_of(@words[group], @pool), all[group])
  } by {
    groups.slots_are_indexes(@words, @pool, group)
  }

  checked.add_to(edit @words, edit @pool)
}

// How the table is stored

// The counts of a counter's group. Any that are past the end of the table are 0.
pub spec fn Table.group_of(self, index: Int) -> divisions.Counts {
  require 0 <= index < @size
  claim every slot in 0..group_size { result[slot] == @count(index - index % group_size + slot) }

  groups.counts_of(@words[index / group_size], @pool)
}

// Whether this counter's group is in wider storage.
pub fn Table.is_spilled(self, index: Int) -> Bool {
  require 0 <= index < @size
  claim never panics
  claim terminates
  claim result == not divisions.fits(@group_of(index))

  proof groups.spills_unless_it_fits(@words, @pool, index / group_size)
  spill.row_of(@words[index / group_size]) is not none
}

// Returns how many groups of 14 counters are in wider storage.
pub fn Table.spilled_groups(self) -> Int {
  claim never panics
  claim terminates
  claim result == @words.count(word => spill.row_of(word) is not none)

  proof groups.rows_are_counted(@words, @pool)
  @pool.rows_in_use()
}

// Returns the bytes of the groups' words and the wider storage. It counts vacant rows, and leaves
// out spare capacity.
pub fn Table.bytes_used(self) -> Int {
  claim never panics
  claim terminates

  // Every byte is in a word, in a spilled group's row, or in a vacant row that will be used again.
  claim result
    == 8 * @group_count() + range_list(0, 4).sum(tier => {
      spill.row_bytes[tier]
        * (@words.count(word => groups.has_tier(word, tier)) + @pool.vacant(tier))
    })

  // However long it's used, a table has at most a word and a row of each width for each group that
  // it has had.
  claim result <= (8 + 16 + 32 + 56 + 112) * @most_groups

  proof groups.rows_are_counted(@words, @pool)
  8 * @words.size + @pool.size
}

// Frees the vacant rows, which are otherwise kept for the next groups to spill, and the spare
// capacity.
pub fn Table.shrink_to_fit(edit self) {
  claim never panics
  claim terminates
  claim @size == old @size and every index in 0..@size { @count(index) == (old self).count(index) }
  claim @has_no_vacant_row() and @most_groups == @group_count()

  old_pool = replace(edit @pool, spill.Pool.new())
  sweeps.move_spilled(edit @words, old_pool, edit @pool)
  @pool.shrink_to_fit()
  if @has_spare_words { @words.shrink_to_fit() }
  @has_spare_words = false
  @most_groups = proof_only(@words.size)
}

// Failures

// The counter at this index would have passed 2^64 - 1. No counter has changed.
pub data Overflow { index: Int }

// The counter at this index would have gone below 0. No counter has changed.
pub data Underflow { index: Int }

// The two tables that were to be added have different sizes.
pub data SizeMismatch { size: Int, other_size: Int }

// No table saves to these bytes. They're damaged, from a later release, or something else entirely.
pub data Unreadable {}

// The bytes are a table of more counters than the caller would accept.
pub data TooLarge { size: Int, limit: Int }

Overflow is Shown {
  fn text(self) -> Text { "counter {@index} would pass 2^64 - 1" }
}

Underflow is Shown {
  fn text(self) -> Text { "counter {@index} would go below 0" }
}

SizeMismatch is Shown {
  fn text(self) -> Text {
    "can't add a table of size {@other_size} to one of size {@size}"
  }
}

Unreadable is Shown {
  fn text(self) -> Text { "the bytes aren't a saved table that this release can read" }
}

TooLarge is Shown {
  fn text(self) -> Text {
    "the saved table's size is {@size}, and the limit is {@limit}"
  }
}
