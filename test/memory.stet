// Makes large tables smaller when memory is short.

import counters { Table }
import random
import runtime
import tasks
import ../tests/helpers { table_set_backward }

// With a count of 100 everywhere, every group is spilled and a table takes 48 MB. The limit allows
// one such table, and not two.
const size = 28_000_000

fn within_limit(work: concurrent fn()) {
  tasks.isolated(limits: tasks.Limits { memory: 64 << 20 }, work)
}

fn drop_counters() {
  var table = table_set_backward(size, _ => 100)
  table.resize(27_999_986)
  if table.total() != 2_799_998_600 { panic("the total is wrong without 14 counters") }
  table.resize(14_000_000)
  if table.total() != 1_400_000_000 { panic("the total is wrong without half of them") }
}

fn replace_emptied_table() {
  var first = table_set_backward(size, _ => 100)
  first.resize(0)
  second = table_set_backward(size, _ => 100)

  // The first table is read last, so that it's still kept while the second is made.
  if second.bytes_used() != 48_000_000 { panic("the second table's bytes are wrong") }
  if first.bytes_used() != 0 or first.save() != Table.new(0).save() {
    panic("the emptied table isn't empty")
  }
}

// The memory that the process really holds, which leaves out pages that it has never written to.
fn resident() -> Int {
  _ = tasks.sleep(30ms)  // The runtime's sample may be 10 ms old.
  runtime.read(:resident) else panic("the runtime knows its resident memory")
}

// A new table's words may take no memory until they're counted in. This one's would take 160 MB.
fn drop_untouched_counters() {
  var table = Table.new(280_000_000)
  table.increment(5)
  before = resident()
  table.resize(1000)
  if resident() > before + (16 << 20) { panic("dropping zeros took memory") }
  if table.total() != 1 { panic("the total is wrong without the zeros") }
}

// The same holds wherever the hits are, whether or not they spill, and in steps of any size.
fn drop_sparse_counters(seed: Int) {
  var rng = random.new(seed), table = Table.new(140_000_000 + rng.below(140_000_000))
  for _ in 0..rng.below(20) {
    table.set(rng.below(table.size), rng.next() >> rng.below(64))
  }

  table.set(0, 7)
  step = table.size >> (1 + rng.below(12))
  before = resident()
  while table.size > step { table.resize(table.size - 1 - rng.below(step)) }
  if resident() > before + (16 << 20) { panic("a sparse table took memory to get smaller") }

  // Reading the table also keeps it from being freed before it's measured.
  if table.get(0) != 7 { panic("a sparse table lost a count") }
}

fn main() {
  drop_untouched_counters()
  for seed in 0..8 { drop_sparse_counters(seed) }
  within_limit(() => drop_counters())
  within_limit(() => replace_emptied_table())
}
