// Times saving ten million counters, loading them, and adding their bytes to a table like them.

import counters { Table }
import random

const size = 10_000_000

// Each counter starts at `start`, and then the table takes some hits.
table Shape | start: u64 | hits: Int  | is_skewed: Bool {
  small_run | 0          | 1000       | false
  all_small | 0          | 20_000_000 | false
  zipf      | 0          | 20_000_000 | true
  spilled   | 1000       | 20_000_000 | false
}

fn make(shape: Shape, seed: Int) -> Table {
  var rng = random.new(seed), table = Table.of(List.filled(size, shape.start))
  table.increment_all(List.filled_by(shape.hits, _ => {
    if not shape.is_skewed { return rng.below(size) }
    rank = F64(size).pow(rng.float()).to_int() else panic("a rank is at most the size")
    rank * 6_180_339 % size  // This scatters the busy counters over the table.
  }))

  table
}

// Returns the median time of some work on a fresh copy of a table.
fn time<E>(table: Table, work: fn(edit Table) fails E) -> Text fails E {
  var times = List<Duration>()
  for _ in 0..21 {
    var scratch = copy table
    start = Clock.monotonic()
    work(edit scratch)
    times.push(Clock.monotonic() - start)
  }

  (times.sorted()[10].float_seconds() * 1000.0).to_fixed(3).pad_start(12)
}

fn main() {
  columns = ["bytes", "save", "load", "add_saved", "add_table"].map(name => name.pad_start(12))
  Console.print("{"ms".pad_end(12)}{columns.join("")}")
  for shape in Shape.all {
    (run, running) = (make(shape, 1), make(shape, 2))
    var bytes = run.save()
    cells = [
      bytes.size.with_commas().pad_start(12),
      time(run, (edit table) => { bytes = table.save() }),
      time(Table.new(0), (edit table) => { table = Table.load(bytes, size) }),
      time(running, (edit table) => table.add_saved(bytes)),
      time(running, (edit table) => table.add_table(run)),
    ]

    Console.print("{shape.name.pad_end(12)}{cells.join("")}")
  }
}
