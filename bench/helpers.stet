// How the benchmarks time their work, and draw their hits.

import random

pub fn time<E>(work: fn() fails E) -> Duration fails E {
  start = Clock.monotonic()
  work()
  Clock.monotonic() - start
}

// Draws one of `count` items by Zipf's law, under which a few items get most of the draws. Items of
// neighboring ranks are `stride` apart, which scatters the busy ones.
pub fn draw_by_zipf(edit rng: random.Rng, count: Int, stride: Int) -> Int {
  rank = (F64(count).ln() * rng.float()).exp().to_int() else panic("a rank is at most the count")
  rank * stride % count
}

// Draws hits on a table of this size, either evenly or by Zipf's law.
pub fn draw_hits(hit_count: Size, size: Size, is_skewed: Bool, seed: Int) -> List<Int> {
  var rng = random.new(seed)
  List.filled_by(hit_count, _ => {
    if is_skewed { draw_by_zipf(edit rng, size, 6_180_339) } else { rng.below(size) }
  })
}
