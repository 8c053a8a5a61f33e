// Makes long series of small resizes. Each takes milliseconds, and would take from many seconds to
// hours if a step went by the table's size.

import counters { Table }

const size = 1_000_000

fn expect_quick<E>(series: Str, work: fn() fails E) fails E {
  start = Clock.monotonic()
  work()
  if Clock.monotonic() - start > 1s { panic("{series} took over a second") }
}

// Every group is spilled at the same width, and their rows are in the opposite order. A group that
// loses its last counters passes through the narrower widths.
fn spilled_table() -> Table {
  var table = Table.new(size)
  for index in reverse 0..size { table.set(index, u64(1) << (3 * (index % 14))) }
  table
}

fn grow_from_nothing() {
  var table = Table.new(0)
  expect_quick("growing", () => {
    for index in 0..size {
      table.resize(index + 1)
      table.increment(index)
    }
  })

  if table.size != size or table.total() != size or table.bytes_used() != 571_432 {
    panic("the grown table is wrong")
  }
}

fn shrink_to_nothing(step: Size) {
  var table = spilled_table()
  expect_quick("shrinking by {step}", () => {
    while table.size > 0 { table.resize(max(table.size - step, 0)) }
  })

  if table.bytes_used() != 0 { panic("an empty table uses bytes") }
}

fn add_and_withdraw() {
  var table = spilled_table()
  bytes = table.save()
  expect_quick("adding and withdrawing", () => {
    for _ in 0..50_000 {
      table.resize(size + 20)
      table.set(size + 19, u64.max_value())
      table.resize(size)
    }
  })

  if table.save() != bytes { panic("a withdrawn counter left a trace") }
}

fn main() {
  grow_from_nothing()
  for step in [1, 20] { shrink_to_nothing(step) }
  add_and_withdraw()
}
