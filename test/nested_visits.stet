// A visit may call the package again. This is a script because the compiler doesn't hold a test's
// closures to a function's claims, as it does a program's.

import counters { Table }
import ../tests/helpers { make_every_call }

fn multiply_all_pairs() {
  rows = Table.of([1, 0, 2])
  columns = Table.of([0, 3])
  var products = List<(Int, Int, u64)>()
  rows.each_nonzero((row, a) => {
    columns.each_nonzero((column, b) => products.push((row, column, a * b)))
  })

  if products != [(0, 1, 3), (2, 1, 6)] { panic("a walk inside a visit went wrong") }
}

// A small table is visited a word at a time, and a large one by sheets.
fn main() {
  for size in [2, 60_000] {
    var table = Table.new(size), visited = List<Int>()
    table.increment_all([0, size - 1])
    table.each_nonzero((index, _) => {
      // A claim on `each_nonzero` that forbade a visit any call would stop this from compiling.
      var scratch = Table.new(0)
      make_every_call(edit scratch, 9)
      multiply_all_pairs()
      visited.push(index)
    })

    if visited != [0, size - 1] { panic("a visit's calls disturbed the walk that it was in") }
  }
}
