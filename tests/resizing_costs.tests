// What a resize costs, on tables with random histories. The costs are counted and not timed, so a
// few hundred groups are enough to show one that goes by the table's size.

import counters { Table }
import random
import runtime
import sim

// For each width of row, a count that needs it.
const spilling_counts: List<u64> = [100, 1000, 1 << 20, 1 << 40]

// A table, and the source of its history. Most of its groups spill at the width of `usual`.
type History { table: Table, usual: u64, rng: random.Rng }

fn History.new(seed: u32, usual: u64) -> History {
  var history = History { table: Table.new(14 * 300), usual, rng: random.new(seed) }
  history.set_groups_from(0, usual)
  history
}

// Three counters that aren't neighbors are enough to spill a group.
fn History.set_group(edit self, group: Int, count: u64) {
  for index in 14 * group..min(14 * group + 14, @table.size) by 6 { @table.set(index, count) }
}

// Their rows end up in the groups' order, in the opposite one or in none.
fn History.set_groups_from(edit self, first: Int, count: u64) {
  var groups = List<Int>()
  for group in first..@table.size.ceil_div(14) { groups.push(group) }
  match @rng.below(3) {
    0 => groups.reverse()
    1 => @rng.shuffle(edit groups)
    else => {}
  }

  for group in groups { @set_group(group, count) }
}

fn History.change_counts(edit self) {
  group_count = @table.size.ceil_div(14)
  count = spilling_counts[@rng.below(4)]
  count_or_zero = if @rng.chance(0.5) { count } else { 0 }
  match @rng.below(8) {
    0 => @table.set(@rng.below(@table.size), count)
    1 => @set_group(@rng.below(group_count), count_or_zero)
    2 => @set_groups_from(@rng.below(group_count), count_or_zero)
    3 => @set_groups_from(0, if @rng.chance(0.5) { @usual } else { 0 })
    else => @set_groups_from(group_count - 4, @usual)
  }
}

// Returns a size that's a few groups larger or smaller. Half of them cut through a group.
fn History.next_size(edit self) -> Size {
  whole = 14 * (@table.size / 14 - 3 + @rng.below(7))
  if @rng.chance(0.5) { whole } else { whole + @rng.below(14) }
}

// Changes the counts and the size by turns. It's up to `resize` to give the table each new size.
fn History.run<E>(edit self, resize: fn(edit Table, Size) fails E) fails E {
  for _ in 0..40 {
    @change_counts()
    size = @next_size()
    resize(edit @table, size)
  }
}

test "a smaller size needs no more memory than setting a counter can" (seed: u32) {
  var history = History.new(seed, each(spilling_counts))
  history.run((edit table, size) => {
    is_smaller = size < table.size
    bytes = sim.bytes_allocated(() => table.resize(size))

    // Setting a counter can take one new row, and a full list doubles its capacity to add one. Only
    // a group that's cut through and stays spilled has any use for a row.
    can_take_row = size % 14 != 0 and table.is_spilled(size - 1)
    if is_smaller {
      expect bytes <= if can_take_row { 2 * table.bytes_used() } else { 0 }
    }
  })
}

// A table that has kept any spare capacity asks for less than a new one does, as it's filled.
fn bytes_to_fill(edit table: Table) -> Int {
  sim.bytes_allocated(() => {
    table.resize(1)
    table.set(0, u64.max_value())
  })
}

test "a table that's resized to 0 keeps no more memory than a new one" (seed: u32) {
  var history = History.new(seed, spilling_counts[Int(seed) % 4]), fresh = Table.new(0)
  history.run((edit table, size) => table.resize(size))
  if each(false, true) { history.table.halve() }

  step = each(5, 1000, history.table.size)
  while history.table.size > 0 { history.table.resize(max(history.table.size - step, 0)) }
  expect bytes_to_fill(edit history.table) == bytes_to_fill(edit fresh)
}

fn steps_of(work: fn()) -> Int {
  start = runtime.read(:test_steps) else panic("a test counts its steps")
  work()
  (runtime.read(:test_steps) else panic("a test counts its steps")) - start
}

// The yardstick is setting one counter in a table that has only one group.
fn steps_of_one_set() -> Int {
  var tiny = Table.of([1 << 40; 14])
  steps_of(() => tiny.set(0, 100))
}

test "dropping a counter is quick after every group has returned to its word" {
  var table = Table.of(List.filled(14_000, u64(100)))
  for index in 0..14_000 { table.set(index, 0) }
  expect steps_of(() => table.resize(13_999)) <= 3 * steps_of_one_set()
}

test "a resize takes time by the counters added or dropped, whatever came before" (seed: u32) {
  one_set = steps_of_one_set()
  var history = History.new(seed, each(spilling_counts))
  history.run((edit table, size) => {
    groups = (size - table.size).abs().ceil_div(14)
    expect steps_of(() => table.resize(size)) <= (2 + groups) * one_set
  })
}
