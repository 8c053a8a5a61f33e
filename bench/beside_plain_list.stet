// Times a table of ten million counters beside a plain list of u64, and checks that they agree.

import counters { Table }
import ./helpers { draw_hits, time }

const size = 10_000_000
const hit_count = 20_000_000

// In `tiny`, no counter gets far. `skewed` follows Zipf's law, so a few counters get most of the
// hits. `crowded` is the bad case, in which every group has spilled.
table Load | start: u64 | is_skewed: Bool {
  tiny     | 0          | false
  skewed   | 0          | true
  crowded  | 1000       | false
}

fn report(job: Str, items: Int, table_time: Duration, plain_time: Duration) {
  Console.print("  {job.pad_end(14)}{per_item(table_time, items)}{per_item(plain_time, items)}")
}

fn per_item(elapsed: Duration, items: Int) -> Text {
  "{(elapsed.float_seconds() * 1e9 / F64(items)).to_fixed(2)} ns".pad_start(10)
}

fn run(load: Load) {
  hits = draw_hits(hit_count, size, load.is_skewed, 1)
  var plain = List.filled(size, load.start), table = Table.of(plain)
  var other_plain = List.filled(size, load.start)
  for index in draw_hits(hit_count, size, load.is_skewed, 2) { other_plain[index] += 1 }
  other = Table.of(other_plain)

  // Fresh memory is slow the first time that it's written, so that's done before the timing.
  for index in 0..size by 500 {
    table.increment(index)
    plain[index] += 1
  }

  Console.print("{load.name.pad_end(16)}     table     plain")
  report(
    "increment",
    hit_count,
    time(() => {
      for index in hits { table.increment(index) }
    }),
    time(() => {
      for index in hits { plain[index] += 1 }
    }),
  )

  report(
    "increment_all",
    hit_count,
    time(() => table.increment_all(hits)),
    time(() => {
      for index in hits { plain[index] += 1 }
    }),
  )

  bits = F64(8 * table.bytes_used()) / F64(size)
  spilled = table.spilled_groups()

  var seen = i128(0), plain_seen = i128(0)
  report(
    "get",
    hit_count,
    time(() => { seen += hits.sum(index => table.get(index)) }),
    time(() => { plain_seen += hits.sum(index => plain[index]) }),
  )

  report(
    "total",
    size,
    time(() => { seen += table.total() }),
    time(() => { plain_seen += plain.sum() }),
  )

  report(
    "add_table",
    size,
    time(() => table.add_table(other)),
    time(() => {
      for index, count in other_plain { plain[index] += count }
    }),
  )

  report(
    "halve",
    size,
    time(() => table.halve()),
    time(() => {
      for edit count in plain { count /= 2 }
    }),
  )

  if seen != plain_seen or table.to_list() != plain { panic("the table and the list disagree") }
  Console.print("  {bits.to_fixed(2)} bits a counter, with {spilled.with_commas()} groups spilled")
}

fn main() {
  for load in Load.all { run(load) }
}
