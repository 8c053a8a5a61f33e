// Runs a table beside a plain list of 64-bit counters, and compares them after every step.

import counters { Overflow, Table, Underflow }
import random
import ./by_hand

// A step's u16 picks a counter, or a new size.
type Step =
  | increment(u16)
  | add(u16, u64)
  | subtract(u16, u64)
  | set(u16, u64)
  | halve
  | shrink
  | reload
  | resize(u16)

// `largest` is the largest size since the table was last halved, shrunk to fit or resized to 0.
type Pair { table: Table, plain: List<u64>, largest: Size }

fn Pair.of(counts: [u64]) -> Pair {
  Pair { table: Table.of(counts), plain: counts, largest: counts.size }
}

fn Pair.apply(edit self, step: Step) {
  // An empty table has no counter to pick.
  if @plain.is_empty() and step is :increment(_) | :add(_, _) | :subtract(_, _) | :set(_, _) {
    return
  }

  match step {
    :increment(pick) => {
      index = Int(pick) % @plain.size
      if @plain[index] == u64.max_value() {
        expect @table.increment(index) fails Overflow { .. }
      } else {
        @table.increment(index)
        @plain[index] += 1
      }
    }
    :add(pick, amount) => {
      index = Int(pick) % @plain.size
      if amount > u64.max_value() - @plain[index] {
        expect @table.add(index, amount) fails Overflow { .. }
      } else {
        @table.add(index, amount)
        @plain[index] += amount
      }
    }
    :subtract(pick, amount) => {
      index = Int(pick) % @plain.size
      if amount > @plain[index] {
        expect @table.subtract(index, amount) fails Underflow { .. }
      } else {
        @table.subtract(index, amount)
        @plain[index] -= amount
      }
    }
    :set(pick, count) => {
      index = Int(pick) % @plain.size
      @table.set(index, count)
      @plain[index] = count
    }
    :shrink => @table.shrink_to_fit()
    :reload => @table = Table.load(@table.save(), @plain.size)
    :resize(pick) => {
      size = Int(pick) % 100
      @table.resize(size)
      @plain = List.filled_by(size, index => @plain.get(index) else 0)
    }
    :halve => {
      @table.halve()
      for edit count in @plain { count /= 2 }
    }
  }

  @largest = if step is :halve | :shrink | :reload or @plain.is_empty() {
    @plain.size
  } else {
    max(@largest, @plain.size)
  }

  @compare()
}

// Adds a table, and adds its saved bytes to a copy.
fn Pair.add_table(edit self, other: Pair) {
  var merged = copy @table
  sums = List.filled_by(@plain.size, index => i128(@plain[index]) + other.plain[index])
  if sums.find_where(sum => sum > u64.max_value()) is some(first) {
    expect @table.add_table(other.table) fails Overflow { index } and index == first
    expect merged.add_saved(other.table.save()) fails Overflow { index: lowest } and lowest == first
  } else {
    @table.add_table(other.table)
    merged.add_saved(other.table.save())
    @plain = sums.map(sum => u64(sum))
  }

  @compare()
  Pair { table: merged, plain: @plain, largest: @largest }.compare()
}

fn Pair.increment_all(edit self, indexes: [Int]) {
  @table.increment_all(indexes)
  for index in indexes { @plain[index] += 1 }
  @compare()
}

fn Pair.compare(self) {
  expect @table.to_list() == @plain
  expect List.filled_by(@table.size, index => @table.get(index)) == @plain
  expect @table.total() == @plain.sum(count => i128(count))

  var visited = List<(Int, u64)>(), nonzero = List<(Int, u64)>()
  @table.each_nonzero((index, count) => visited.push((index, count)))
  for index, count in @plain {
    if count > 0 { nonzero.push((index, count)) }
  }

  expect visited == nonzero

  var spilled = 0
  for start in 0..@plain.size by 14 {
    must_spill = not fits_a_division(@plain[start..].first_items(14))
    expect @table.is_spilled(start) == must_spill
    spilled += Int(must_spill)
  }

  expect @table.spilled_groups() == spilled
  expect @table.bytes_used() <= 224 * @largest.ceil_div(14)
  @compare_saved()
}

fn Pair.compare_saved(self) {
  bytes = @table.save()
  expect bytes == by_hand.save(@plain)

  shrunk = Table.of(@plain).bytes_used()
  rows = shrunk - 8 * @plain.size.ceil_div(14)
  nonzero_groups = @plain.chunks(14).filter(group => group.any(count => count > 0)).size
  expect bytes.size <= 64 + shrunk * 102 / 100 and bytes.size <= 64 + 16 * nonzero_groups + rows

  loaded = Table.load(bytes, @plain.size)
  expect loaded.to_list() == @plain and loaded.bytes_used() == shrunk
}

// The divisions are written out here, so that the model shares nothing with the package. Each entry
// is the widths of a run of counters, which can start anywhere, and the width of all the others.
const runs: List<(List<Int>, Int)> = [
  ([4], 4),
  ([17], 3),
  ([30], 2),
  ([43], 1),
  ([56], 0),
  ([8, 8, 7], 3),
  ([7, 7, 6, 6], 3),
  ([6, 6, 6, 6, 5], 3),
  ([6, 6, 5, 5, 5, 5], 3),
  ([5, 5, 5, 5, 5, 5, 5], 3),
  ([15, 15, 15], 1),
  ([12, 12, 11, 11], 1),
  ([10, 10, 9, 9, 9], 1),
  ([8, 8, 8, 8, 8, 8], 1),
  ([7, 7, 7, 7, 7, 7, 7], 1),
]

fn fits_a_division(group: [u64]) -> Bool {
  // Any two counters can have 10 bits, if the others make do with 3.
  if group.count(count => count > 7) <= 2 and group.all(count => count < 1024) { return true }

  for (widths, others) in runs {
    for start in 0..=14 - widths.size {
      if every slot, count in group { count < u64(1) << (widths.get(slot - start) else others) } {
        return true
      }
    }
  }

  false
}

// Each division uses all 56 bits, so no other holds the counts that fill it.
fn expect_division(width_of: fn(Int) -> Int) {
  brim = List.filled_by(14, slot => (u64(1) << width_of(slot)) - 1)
  var table = Table.of(brim)
  for slot in 0..14 {
    table.increment(slot)
    expect table.is_spilled(0)
    table.subtract(slot, 1)
    expect not table.is_spilled(0) and table.to_list() == brim
  }
}

test "each of the model's divisions fills to the brim, spills at one more, and returns" {
  for second in 0..14 {
    for first in 0..second {
      expect_division(slot => if slot == first or slot == second { 10 } else { 3 })
    }
  }

  for (widths, others) in runs {
    for start in 0..=14 - widths.size {
      expect_division(slot => widths.get(slot - start) else others)
    }
  }
}

test "a table agrees with plain counters" (extra: u8, steps: List<Step>) {
  var pair = Pair.of(List.filled(1 + Int(extra) % 45, u64(0)))
  for step in steps { pair.apply(step) }
}

// What a random count looks like. One in `rarity` has up to `large_bits` bits.
data Mix { small_bits: Int, large_bits: Int, rarity: Int }

fn Mix.draw(self, edit rng: random.Rng) -> u64 {
  bits = if rng.below(@rarity) == 0 { 1 + rng.below(@large_bits) } else { @small_bits }
  if bits == 0 { 0 } else { rng.next() >> (64 - bits) }
}

fn Mix.step(self, edit rng: random.Rng) -> Step {
  pick = u16.wrap(rng.next())
  match rng.below(8) {
    0 => :increment(pick)
    1 => :add(pick, @draw(edit rng))
    2 => :subtract(pick, @draw(edit rng))
    3 => if rng.chance(0.5) { :halve } else { :shrink }
    else => :set(pick, @draw(edit rng))
  }
}

test "it agrees through long runs in which groups keep spilling and returning" {
  mix = Mix { small_bits: each(0..4), large_bits: each(6, 18, 64), rarity: 6 }
  var rng = random.new(mix.small_bits * 100 + mix.large_bits)
  var pair = Pair.of(List.filled_by(31, _ => mix.draw(edit rng)))
  for _ in 0..1500 { pair.apply(mix.step(edit rng)) }
}

test "it agrees when a table is resized between changes" {
  mix = Mix { small_bits: each(0, 3, 8), large_bits: each(6, 18, 64), rarity: each(2, 6) }
  var rng = random.new(mix.small_bits * 100 + mix.large_bits + mix.rarity)
  var pair = Pair.of([])
  for _ in 0..150 {
    size = if rng.chance(0.3) { rng.below(100) } else { max(pair.plain.size - rng.below(9), 0) }
    pair.apply(:resize(u16(size)))
    if rng.chance(0.3) {
      pair.add_table(Pair.of(List.filled_by(size, _ => mix.draw(edit rng))))
    }

    for _ in 0..rng.below(4) { pair.apply(mix.step(edit rng)) }
  }
}

test "it agrees when tables are added, whether their groups are even, lent or spilled" {
  mix = Mix { small_bits: each(0..5), large_bits: each(6, 9, 18, 34, 64), rarity: each(2, 12, 200) }
  var rng = random.new(mix.small_bits * 100 + mix.large_bits + mix.rarity)
  var pair = Pair.of(List.filled(1000, u64(0)))
  for round in 0..6 {
    pair.add_table(Pair.of(List.filled_by(1000, _ => mix.draw(edit rng))))
    pair.apply(if round % 2 == 1 { :halve } else { mix.step(edit rng) })
  }
}

test "it agrees after a batch that's large enough to be sorted" {
  mix = Mix { small_bits: each(0, 3), large_bits: each(9, 31), rarity: each(3, 50) }
  var rng = random.new(mix.small_bits * 100 + mix.large_bits + mix.rarity)
  var pair = Pair.of(List.filled_by(9001, _ => mix.draw(edit rng)))
  pair.increment_all(List.filled_by(33_000, _ => rng.below(9001 >> rng.below(13)) * 1237 % 9001))
}
