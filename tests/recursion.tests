// A caller may recurse through the package, so no call can leave a large buffer in a frame that
// stays on the stack.

import counters { Table }
import ./helpers { make_every_call }

// Returns how many calls the longest chain from this function has. `calls` has a table for each
// function, which counts its calls of each other one.
fn longest_chain(calls: [Table], caller: Int) -> Int {
  var longest = 0
  calls[caller].each_nonzero((callee, _) => {
    longest = max(longest, 1 + longest_chain(calls, callee))
  })

  longest
}

test "a graph of tables can be walked depth first with each_nonzero" {
  var calls = List.filled(6000, Table.new(6000))
  for caller in 0..5999 { calls[caller].increment(caller + 1) }
  expect longest_chain(calls, 0) == 5999
}

// Makes every call at every level, since any of them may be inlined into this frame.
fn descend(table: Table, edit scratch: Table, levels: Int) -> Int {
  if levels == 0 { return 0 }

  make_every_call(edit scratch, 1 << 60)
  var visits = 0
  table.each_nonzero((_, _) => { visits += 1 + descend(table, edit scratch, levels - 1) })
  visits
}

// A table is visited a word at a time or by sheets, and a large count has a loop of its own.
test "every call can be made ten thousand visits deep, however the table is visited" {
  var table = Table.new(each(1, 3584)), scratch = Table.new(0)
  table.set(0, each(u64(1), u64.max_value()))
  expect descend(table, edit scratch, 10_000) == 10_000
}
