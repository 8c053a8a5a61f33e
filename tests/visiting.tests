// Reading the nonzero counters with `each_nonzero`.

import counters { Table }
import ./helpers { edges, large_size, make_every_call, table_with, top }

data Found { index: Int }

test "each_nonzero stops at its closure's first failure" {
  table = Table.of([0, 3, 8, 10])
  expect table.each_nonzero((index, count) => if count > 5 { fail Found { index } }) fails Found {
    index: 2,
  }
}

test "each_nonzero visits the right counters across runs, sheets and empty stretches" {
  size = each(895, 896, 897, 3584, 3585, 57_344, 58_300)
  var counts = List.filled(size, each(u64(0), 1))
  samples: List<u64> = [15, 16, 0, 255, 256, 65_534, 65_535, 65_536, 1 << 32, top]
  for i in 0..40 {
    counts[size - 1 - i * i * i % size] = samples[i % samples.size]
  }

  var visited = List<u64>()
  Table.of(counts).each_nonzero((index, count) => {
    expect index >= visited.size and count > 0
    visited.grow_to(index, 0)
    visited.push(count)
  })

  visited.grow_to(size, 0)
  expect visited == counts
}

fn expect_visits_to_stop(table: Table, nonzero: [Int], last: Int) {
  var visited = List<Int>()
  expect table.each_nonzero((index, _) => {
    visited.push(index)
    if index == nonzero[last] { fail Found { index } }
  }) fails Found { index } and index == nonzero[last]

  expect visited == nonzero[..=last]
}

// A sheet with a count of 65,535 or more is visited by a loop of its own.
test "each_nonzero stops at a failure in any sheet, whether or not its counts are large" {
  count = each(u64(1), 65_534, 65_535, top)
  table = table_with(large_size, edges.map(index => (index, count)))
  expect_visits_to_stop(table, edges, each(0..edges.size))
}

test "each_nonzero stops at a failure in a table with no zeros, however large its counts are" {
  table = Table.of(List.filled(4000, each(u64(1), 1000, 65_535, top)))
  expect_visits_to_stop(table, List.filled_by(4000, index => index), each(0, 3583, 3584, 3999))
}

// A caller may recurse through the package, so no call can leave a large buffer in a frame that
// stays on the stack. The tests below would run out of stack if one did.

// Returns how many calls the longest chain from this function has. `calls` has a table for each
// function, which counts its calls of each other one.
fn longest_chain(calls: [Table], caller: Int) -> Int {
  var longest = 0
  calls[caller].each_nonzero((callee, _) => {
    longest = max(longest, 1 + longest_chain(calls, callee))
  })

  longest
}

test "a graph of tables can be walked depth first with each_nonzero" {
  var calls = List.filled(6000, Table.new(6000))
  for caller in 0..5999 { calls[caller].increment(caller + 1) }
  expect longest_chain(calls, 0) == 5999
}

// Makes every call at every level, since any of them may be inlined into this frame.
fn descend(table: Table, edit scratch: Table, levels: Int) -> Int {
  if levels == 0 { return 0 }

  make_every_call(edit scratch, 1 << 60)
  var visits = 0
  table.each_nonzero((_, _) => { visits += 1 + descend(table, edit scratch, levels - 1) })
  visits
}

// A table is visited a word at a time or by sheets, and a large count has a loop of its own.
test "every call can be made ten thousand visits deep, however the table is visited" {
  var table = Table.new(each(1, 3584)), scratch = Table.new(0)
  table.set(0, each(u64(1), u64.max_value()))
  expect descend(table, edit scratch, 10_000) == 10_000
}
