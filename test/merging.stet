// Saves a thousand small runs of ten million counters, and merges them in both orders.

import counters { Table }

const size = 10_000_000

fn merge(runs: [List<u8>]) -> Table {
  var merged = Table.new(size)
  for run in runs { merged.add_saved(run) }
  merged
}

fn main() {
  var runs = List<List<u8>>()
  for k in 0..1000 {
    var run = Table.new(size)
    run.set(7, 1)
    run.set(10_000 * k + 100, 2)
    runs.push(run.save())
  }

  merged = merge(runs)
  if merged.get(7) != 1000 or merged.total() != 3000 { panic("the merged counts are wrong") }
  if merge(runs.reversed()).save() != merged.save() { panic("the runs' order shows in the bytes") }
}
