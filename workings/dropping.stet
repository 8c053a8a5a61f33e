// How `resize` makes a table smaller. It drops a group at a time and never rebuilds the pool, so
// its time goes by the counters that are dropped.

part of counters

// Written inside `resize`, this would slow a series of larger sizes.
fn Table.drop_from(edit self, size: Size) {
  proved require size < @size
  claim @size == size and every index in 0..size { @count(index) == (old self).count(index) }
  claim @most_groups == if size == 0 { 0 } else { old @most_groups }

  if size == 0 {
    self = Table.new(0)
    return
  }

  while @words.size > size.ceil_div(group_size) {
    decreases @words.size

    @drop_last_group()
  }

  if size < @size { @cut_last_group(size) }
  @has_spare_words = true
}

// This never writes to the group's word, since a new table's pages may take no memory until then.
fn Table.drop_last_group(edit self) {
  proved require @group_count() > 1
  claim never allocates
  claim @size == group_size * ((old self).group_count() - 1)
  claim every index in 0..@size { @count(index) == (old self).count(index) }

  last = @words.size - 1
  proof groups.group_is_sound(@words, @pool, last)
  if spill.row_of(@words[last]) is some(row) { @pool.release(row) }
  proof groups.last_group_is_dropped(@words, old @pool, @pool)
  @words.truncate(last)
  @size = group_size * last
  @trim_pool()
}

// Drops some of the last group's counters, but not all of them.
fn Table.cut_last_group(edit self, size: Size) {
  proved require group_size * (@group_count() - 1) < size < @size
  claim @size == size and every index in 0..size { @count(index) == (old self).count(index) }

  last = @words.size - 1
  @size = size
  proof groups.group_is_sound(@words, @pool, last)
  proof packed.zero_word_is_zeros()
  if @words[last] == 0 { return }

  var counts = groups.load(@words[last], @pool)
  for slot in size - group_size * last..group_size { counts[slot] = 0 }
  groups.store(edit @words[last], edit @pool, counts)
  proof groups.one_group_changes(old @words, old @pool, @words, @pool, last)
  @trim_pool()
}

// A group that's dropped or cut through may have left its row at the end of the pool.
inline fn Table.trim_pool(edit self) {
  claim @size == old @size and every index in 0..@size { @count(index) == (old self).count(index) }

  @pool.trim()
  proof groups.trimming_keeps_groups(@words, old @pool, @pool)
}
