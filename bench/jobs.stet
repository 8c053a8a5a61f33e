// Times two jobs of 40 rounds over ten million counters. A round counts five million hits into a
// fresh table, adds that to a running one, and then totals, reads and visits the running table.
//
// The answers go to standard output and the times to standard error, so that two builds can be
// compared. Drawing the hits isn't timed.

import counters { Table }
import io
import random
import ./helpers { draw_by_zipf, time }

const size = 10_000_000
const rounds = 40
const hits_per_round = 5_000_000
const reads_per_round = 1_000_000

const block_count = 500_000
const longest_block = size / block_count

type Job = usage | coverage
type Part = new | increment | increment_all | halve | add_table | total | get | each_nonzero

// How far apart the busiest counters or blocks are.
const stride = 2_654_435_761

fn draw_round(job: Job, block_lengths: [u8], edit rng: random.Rng, edit hits: List<Int>) {
  hits.clear()
  while hits.size < hits_per_round {
    match job {
      :usage => hits.push(draw_by_zipf(edit rng, size, stride))
      :coverage => {
        block = draw_by_zipf(edit rng, block_count, stride)
        for line in 0..Int(block_lengths[block]) { hits.push(block * longest_block + line) }
      }
    }
  }

  hits.truncate(hits_per_round)
}

fn log_time(name: Str, spent: Duration) {
  io.print_error("  {name.pad_end(14)}{"{spent.ms()}".pad_start(6)} ms")
}

fn run(job: Job) {
  var rng = random.new(1), hits = List<Int>()
  hits.reserve(hits_per_round + longest_block)
  block_lengths = List.filled_by(block_count, _ => u8(3 + rng.below(longest_block - 2)))

  var spent = List.filled(Part.all.size, 0s)
  var running = Table.new(size), totals = i128(0), reads = u64(0), visits = 0, digest = u64(0)
  for round in 0..rounds {
    draw_round(job, block_lengths, edit rng, edit hits)

    var fresh = Table.new(0)
    spent[Int(Part.new)] += time(() => { fresh = Table.new(size) })
    if round % 2 == 0 {
      spent[Int(Part.increment)] += time(() => {
        for index in hits { fresh.increment(index) }
      })
    } else {
      spent[Int(Part.increment_all)] += time(() => fresh.increment_all(hits))
    }

    if job is :usage { spent[Int(Part.halve)] += time(() => running.halve()) }
    spent[Int(Part.add_table)] += time(() => running.add_table(fresh))
    spent[Int(Part.total)] += time(() => { totals += running.total() })
    spent[Int(Part.get)] += time(() => {
      for index in hits[..reads_per_round] { reads += running.get(index) }
    })

    spent[Int(Part.each_nonzero)] += time(() => running.each_nonzero((index, count) => {
      visits += 1
      digest = digest +% (u64(index) *% count)
    }))
  }

  Console.print("{job.name}: totals {totals}, reads {reads}, visits {visits}, digest {digest}")
  Console.print("  {running.spilled_groups()} groups spilled")
  for part in Part.all { log_time(part.name, spent[Int(part)]) }
  log_time("all", spent.sum())
  io.print_error("  the running table uses {running.bytes_used().with_commas()} bytes")
}

// Runs the jobs that are named, or else both.
fn main() {
  names = Env.args()
  for job in Job.all {
    if names.is_empty() or names.any(name => name == job.name) { run(job) }
  }
}
