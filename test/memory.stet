// Makes large tables smaller when memory is short.

import counters { Table }
import tasks

// Under the limit there's room for one such table, which takes 48 MB, and not for two.
const size = 28_000_000

fn within_limit(work: concurrent fn()) {
  tasks.isolated(limits: tasks.Limits { memory: 64 << 20 }, work)
}

// Every group is spilled, and their rows are in the opposite order.
fn spilled_table() -> Table {
  var table = Table.new(size)
  for index in reverse 0..size { table.set(index, 100) }
  table
}

fn drop_counters() {
  var table = spilled_table()
  table.resize(27_999_986)
  if table.total() != 2_799_998_600 { panic("the total is wrong without 14 counters") }
  table.resize(14_000_000)
  if table.total() != 1_400_000_000 { panic("the total is wrong without half of them") }
}

fn main() { within_limit(() => drop_counters()) }
