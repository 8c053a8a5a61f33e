// Times saving ten million counters, loading them, and adding their bytes to a table like them.

import counters { Table }
import ./helpers { draw_hits, time }

const size = 10_000_000

// Each counter starts at `start`, and then the table takes some hits.
table Shape | start: u64 | hits: Int  | is_skewed: Bool {
  small_run | 0          | 1000       | false
  all_small | 0          | 20_000_000 | false
  zipf      | 0          | 20_000_000 | true
  spilled   | 1000       | 20_000_000 | false
}

fn make(shape: Shape, seed: Int) -> Table {
  var table = Table.of(List.filled(size, shape.start))
  table.increment_all(draw_hits(shape.hits, size, shape.is_skewed, seed))
  table
}

// Returns the median milliseconds of some work on a fresh copy of a table, padded for its column.
fn median_cell<E>(table: Table, work: fn(edit Table) fails E) -> Text fails E {
  var times = List<Duration>()
  for _ in 0..21 {
    var scratch = copy table
    times.push(time(() => work(edit scratch)))
  }

  (times.sorted()[10].float_seconds() * 1000.0).to_fixed(3).pad_start(12)
}

fn main() {
  columns = ["bytes", "save", "load", "add_saved", "add_table"].map(name => name.pad_start(12))
  Console.print("{"ms".pad_end(12)}{columns.join("")}")
  for shape in Shape.all {
    (run, running) = (make(shape, 1), make(shape, 2))
    var bytes = run.save()
    cells = [
      bytes.size.with_commas().pad_start(12),
      median_cell(run, (edit table) => { bytes = table.save() }),
      median_cell(Table.new(0), (edit table) => { table = Table.load(bytes, size) }),
      median_cell(running, (edit table) => table.add_saved(bytes)),
      median_cell(running, (edit table) => table.add_table(run)),
    ]

    Console.print("{shape.name.pad_end(12)}{cells.join("")}")
  }
}
