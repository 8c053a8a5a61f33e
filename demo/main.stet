// A program that uses the package. It ranks a million pages by their recent views: each day's views
// are added to a running score, which is halved every night so that old views fade.

import counters { Table }
import random

const page_count = 1_000_000
const views_per_day = 50_000

// Makes up a day's traffic, in which a few pages get most of the views.
fn count_views(edit rng: random.Rng) -> Table {
  var views = Table.new(page_count)
  for _ in 0..views_per_day {
    rank = 1 + rng.below(1 << rng.below(21))
    views.increment(rank * 618_033 % page_count)
  }

  views
}

fn main() {
  var scores = Table.new(page_count), rng = random.new(1)
  for day in 1..=3 {
    scores.halve()
    scores.add_table(count_views(edit rng))
    Console.print("day {day}: the scores total {scores.total()}")
  }

  scores.each_nonzero((page, score) => {
    if score >= 2000 { Console.print("page {page} scores {score}") }
  })

  Console.print("{scores.bytes_used()} bytes, where plain counters would take {8 * page_count}")
}
