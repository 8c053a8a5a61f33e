// Times tables and batches that are unlike those of the two jobs, so that tuning for the jobs
// doesn't slow them down unnoticed.

import counters { Table }
import random
import ./helpers { time }

// Every `stride`th counter starts at `start`, and a batch has `hits` hits on those counters.
table Shape   | size: Int  | stride: Int | start: u64 | hits: Int | repeats: Int {
  tiny        | 20         | 3           | 1          | 5         | 200_000
  small       | 1000       | 3           | 1          | 300       | 10_000
  busy        | 1000       | 1           | 1          | 40_000    | 200
  medium      | 300_000    | 3           | 1          | 40_000    | 200
  sparse      | 10_000_000 | 5000        | 1          | 10_000    | 20
  thin        | 10_000_000 | 500         | 1          | 10_000    | 20
  huge_counts | 1_000_000  | 1           | 1 << 40    | 100_000   | 10
}

const calls: List<Text> = ["batch", "add_table", "halve", "total", "nonzero", "set"]

fn run(shape: Shape) {
  var rng = random.new(1), spent = List.filled(calls.size, 0s), digest = i128(0)
  hits = List.filled_by(shape.hits, _ => rng.below(shape.size / shape.stride) * shape.stride)
  other =
    Table.of(List.filled_by(shape.size, i => if i % shape.stride == 0 { shape.start } else { 0 }))

  // Each call is timed on many tables at once, since one may take less than the clock's tick.
  var tables = List.filled(shape.repeats, other)
  spent[0] = time(() => {
    for edit table in tables { table.increment_all(hits) }
  })

  spent[1] = time(() => {
    for edit table in tables { table.add_table(other) }
  })

  spent[2] = time(() => {
    for edit table in tables { table.halve() }
  })

  spent[3] = time(() => {
    for table in tables { digest += table.total() }
  })

  spent[4] = time(() => {
    for table in tables {
      table.each_nonzero((_, count) => { digest += count })
    }
  })

  spent[5] = time(() => {
    for edit table in tables {
      for index in hits { table.set(index, 9) }
    }
  })

  cells = spent.map(all => "{all.micros() * 1000 / shape.repeats}".pad_start(11))
  Console.print("{shape.name.pad_end(12)}{cells.join("")}  {digest}")
}

fn main() {
  Console.print(
    "{"ns a table".pad_end(12)}{calls.map(call => call.pad_start(11)).join("")}  digest"
  )
  for shape in Shape.all { run(shape) }
}
