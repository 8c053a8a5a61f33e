// A visit may call the package again. This is a script because the compiler doesn't hold a test's
// closures to a function's claims, as it does a program's.

import counters { Table }

fn multiply_all_pairs() {
  rows = Table.of([1, 0, 2])
  columns = Table.of([0, 3])
  var products = List<(Int, Int, u64)>()
  rows.each_nonzero((row, a) => {
    columns.each_nonzero((column, b) => products.push((row, column, a * b)))
  })

  if products != [(0, 1, 3), (2, 1, 6)] { panic("a walk inside a visit went wrong") }
}

fn main() { multiply_all_pairs() }
