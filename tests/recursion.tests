// A caller may recurse through the package, so no call can leave a large buffer in a frame that
// stays on the stack.

import counters { Table }

// Returns how many calls the longest chain from this function has. `calls` has a table for each
// function, which counts its calls of each other one.
fn longest_chain(calls: [Table], caller: Int) -> Int {
  var longest = 0
  calls[caller].each_nonzero((callee, _) => {
    longest = max(longest, 1 + longest_chain(calls, callee))
  })

  longest
}

test "a graph of tables can be walked depth first with each_nonzero" {
  var calls = List.filled(6000, Table.new(6000))
  for caller in 0..5999 { calls[caller].increment(caller + 1) }
  expect longest_chain(calls, 0) == 5999
}
