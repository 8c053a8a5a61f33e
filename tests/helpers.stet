// What several of the tests and scripts use. It isn't a .tests file, since a script couldn't import
// one.

import counters { Table }

pub const top = u64.max_value()

// Two whole chunks of 16,384 groups, and part of a third, whose last group isn't full.
pub const large_size = 2 * 229_376 + 1000

// A large table's first and last counters, and those on each side of the end of a bucket and of a
// chunk.
pub const edges: List<Int> = [0, 57_343, 57_344, 229_375, 229_376, large_size - 1]

// An index and its count.
pub type Counter = (Int, u64)

// Returns a table in which all but these counters are 0.
pub fn table_with(size: Size, counters: [Counter]) -> Table {
  var table = Table.new(size)
  for (index, count) in counters { table.set(index, count) }
  table
}

// Sets every counter, from the last to the first. The rows of any groups that spill are then in the
// opposite order to the groups, so a smaller size can't trim them.
pub fn table_set_backward(size: Size, count_at: fn(Int) -> u64) -> Table {
  var table = Table.new(size)
  for index in reverse 0..size { table.set(index, count_at(index)) }
  table
}

// Makes every call but `each_nonzero`, whose visits this is for. Add each new call here. It's
// inline so that whatever the calls keep on the stack is in the caller's own frame.
pub inline fn make_every_call(edit scratch: Table, count: u64) {
  scratch = Table.new(2)
  scratch.set(0, count)
  scratch.add(1, 5)
  scratch.increment(1)
  scratch.increment_all([1])
  scratch.add_table(Table.of([0, 1]))
  scratch.subtract(0, count)
  scratch.shrink_to_fit()
  scratch.halve()
  scratch.resize(20)
  scratch.resize(2)
  scratch = Table.load(scratch.save(), 2)
  scratch.add_saved(Table.new(2).save())
  if scratch.to_list() != [0, 4] or scratch.get(1) != 4 or scratch.total() != 4 {
    panic("a count is wrong after every call")
  }

  if scratch.is_spilled(0) or scratch.spilled_groups() != 0 or scratch.bytes_used() != 8 {
    panic("a table's storage is wrong after every call")
  }
}
