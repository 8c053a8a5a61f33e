// Makes long series of small resizes. Each takes milliseconds, and would take from many seconds to
// hours if a step went by the table's size.

import counters { Table }
import ../tests/helpers { table_set_backward }

const size = 1_000_000

fn expect_quick<E>(series: Str, work: fn() fails E) fails E {
  start = Clock.monotonic()
  work()
  if Clock.monotonic() - start > 1s { panic("{series} took over a second") }
}

// Every group is spilled at the same width. One that loses its last counters passes through the
// narrower widths.
fn rising_count(index: Int) -> u64 { u64(1) << (3 * (index % 14)) }

fn grow_from_nothing() {
  var table = Table.new(0)
  expect_quick("growing", () => {
    for index in 0..size {
      table.resize(index + 1)
      table.increment(index)
    }
  })

  if table.size != size or table.total() != size or table.bytes_used() != 571_432 {
    panic("the grown table is wrong")
  }
}

fn shrink_to_nothing(step: Size) {
  var table = table_set_backward(size, rising_count)
  expect_quick("shrinking by {step}", () => {
    while table.size > 0 { table.resize(max(table.size - step, 0)) }
  })

  if table.bytes_used() != 0 { panic("an empty table uses bytes") }
}

fn add_and_withdraw() {
  var table = table_set_backward(size, rising_count)
  bytes = table.save()
  expect_quick("adding and withdrawing", () => {
    for _ in 0..50_000 {
      table.resize(size + 20)
      table.set(size + 19, u64.max_value())
      table.resize(size)
    }
  })

  if table.save() != bytes { panic("a withdrawn counter left a trace") }
}

fn withdraw_out_of_order() {
  kept = 1_400_000
  var table = Table.of(List.filled(kept, u64(100)))
  expect_quick("withdrawing groups that were counted out of order", () => {
    for _ in 0..5000 {
      table.resize(kept + 42)
      for group in [1, 2, 0] {
        for slot in 0..14 { table.set(kept + 14 * group + slot, 100) }
      }

      table.resize(kept)
    }
  })

  if table.total() != 140_000_000 { panic("a withdrawn group changed the total") }
  if table.bytes_used() > 2_400_048 { panic("withdrawn groups' rows weren't used again") }
}

fn withdraw_as_a_count_changes() {
  var table = Table.of(List.filled(1_400_000, u64(100)))
  expect_quick("withdrawing while an old count changes", () => {
    for step in 0..5000 {
      table.set(0, if step % 2 == 0 { 1_048_576 } else { 100 })
      table.resize(table.size - 14)
    }
  })

  table.shrink_to_fit()
  if table.size != 1_330_000 or table.total() != 133_000_000 or table.bytes_used() != 2_280_000 {
    panic("the table that's left is wrong")
  }
}

fn main() {
  grow_from_nothing()
  for step in [1, 20] { shrink_to_nothing(step) }
  add_and_withdraw()
  withdraw_out_of_order()
  withdraw_as_a_count_changes()
}
