// A visit may call the package again. This is a script because the compiler doesn't hold a test's
// closures to a function's claims, as it does a program's.

import counters { Table }

fn multiply_all_pairs() {
  rows = Table.of([1, 0, 2])
  columns = Table.of([0, 3])
  var products = List<(Int, Int, u64)>()
  rows.each_nonzero((row, a) => {
    columns.each_nonzero((column, b) => products.push((row, column, a * b)))
  })

  if products != [(0, 1, 3), (2, 1, 6)] { panic("a walk inside a visit went wrong") }
}

// A claim on `each_nonzero` that forbade a visit any of these calls would stop this from compiling.
fn make_every_call() {
  var table = Table.new(2)
  table.set(0, 9)
  table.add(1, 5)
  table.increment(1)
  table.increment_all([1])
  table.add_table(Table.of([0, 1]))
  table.subtract(0, 9)
  table.shrink_to_fit()
  table.halve()
  table.resize(20)
  table.resize(2)
  table = Table.load(table.save(), 2)
  table.add_saved(Table.new(2).save())
  if table.to_list() != [0, 4] or table.get(1) != 4 or table.total() != 4 {
    panic("a count is wrong inside a visit")
  }

  if table.is_spilled(0) or table.spilled_groups() != 0 or table.bytes_used() != 8 {
    panic("a table's storage is wrong inside a visit")
  }

  multiply_all_pairs()
}

// A small table is visited a word at a time, and a large one by sheets.
fn main() {
  for size in [2, 60_000] {
    var table = Table.new(size), visited = List<Int>()
    table.increment_all([0, size - 1])
    table.each_nonzero((index, _) => {
      make_every_call()
      visited.push(index)
    })

    if visited != [0, size - 1] { panic("a visit's calls disturbed the walk that it was in") }
  }
}
