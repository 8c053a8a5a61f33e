// Times resizing ten million counters, at once and in small steps.

import counters { Table }
import ./helpers { time }

const size = 10_000_000

// Prints how long each of some steps takes, on a fresh copy of a table.
fn report(name: Str, table: Table, steps: Int, step: fn(edit Table)) {
  var scratch = copy table
  spent = time(() => {
    for _ in 0..steps { step(edit scratch) }
  })

  micros = spent.float_seconds() * 1e6 / F64(steps)
  Console.print("  {name.pad_end(28)}{micros.to_fixed(3).pad_start(12)}")
}

fn main() {
  for count in [u64(1), 1000] {
    table = Table.of(List.filled(size, count))
    Console.print("microseconds, when every count is {count}")
    report("doubled", table, 1, (edit it) => it.resize(2 * size))
    report("halved", table, 1, (edit it) => it.resize(size / 2))
    report("one larger", table, size, (edit it) => it.resize(it.size + 1))
    report("one smaller", table, size, (edit it) => it.resize(it.size - 1))

    // If all the groups are spilled, counter 0 takes a new row at the end of the pool, where it
    // keeps the dropped groups' rows from being trimmed.
    report("14 smaller, as a row moves", table, 500_000, (edit it) => {
      it.set(0, if it.get(0) == count { 1 << 20 } else { count })
      it.resize(it.size - 14)
    })
  }
}
