// Shows when `increment_all` pays, by timing it beside a loop of `increment` on scattered hits.

import counters { Overflow, Table }
import ./helpers { draw_hits, time }

const sizes: List<Size> = [57_344, 1_000_000, 10_000_000, 100_000_000]
const hit_counts: List<Size> = [10_000, 1_000_000, 10_000_000]

// Returns the median seconds that it takes to count into a fresh table.
fn median_seconds(size: Size, count: fn(edit Table) fails Overflow) -> F64 {
  var times = List<Duration>()
  for _ in 0..11 {
    // Fresh memory is slow the first time that it's written, so that's done before the timing.
    var table = Table.new(size)
    for index in 0..size by 500 { table.increment(index) }
    times.push(time(() => count(edit table)))
    if table.get(0) == 0 { panic("a count was lost") }
  }

  times.sorted()[5].float_seconds()
}

fn main() {
  Console.print("a batch's speed as a multiple of a loop's, by counters and hits")
  Console.print("{"".pad_end(12)}{hit_counts.map(n => n.with_commas().pad_start(12)).join("")}")
  for size in sizes {
    var line = size.with_commas().pad_start(12)
    for hit_count in hit_counts {
      hits = draw_hits(hit_count, size, is_skewed: false, seed: 1)
      looped = median_seconds(size, (edit table) => {
        for index in hits { table.increment(index) }
      })

      batched = median_seconds(size, (edit table) => table.increment_all(hits))
      line.add((looped / batched).to_fixed(1).pad_start(12))
    }

    Console.print(line)
  }
}
