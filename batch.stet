// Counts a large batch of hits without jumping about the table. The hits are first sorted into
// buckets, each for a stretch of the table that fits in a core's cache. Each bucket is then tallied
// into a small table of its own, which is added to its stretch.

import masks
import parallel
import ./divisions { group_size }
import ./groups
import ./runs
import ./spill
import ./sweeps

part proofs/batch

const bucket_groups = 4096
const bucket_size = bucket_groups * group_size

// How many pieces the hits are cut into, for the cores to sort.
const piece_count = 16

// A bucket's sorted hits are kept in blocks of this many.
const block_size = 128

// Sorting takes two bytes for each hit, and adding the tallies takes a sweep of the table. So a
// batch is counted in passes of this many hits for each group, which takes about as much memory as
// the table's words do.
const hits_per_group = 4
const smallest_pass_limit = 1 << 20

// Increments a counter for each hit. The caller has to know that none will overflow.
pub fn count(hits: [Int], size: Size, edit words: [u64], edit pool: spill.Pool) {
  require hits.size > 0

  passes = hits.size.ceil_div(max(hits_per_group * words.size, smallest_pass_limit))
  piece_size = hits.size.ceil_div(passes * piece_count)
  bucket_count = words.size.ceil_div(bucket_groups)
  room = piece_size + bucket_count * block_size
  var blocks = List.filled_by(piece_count, _ => List.filled(room, u16(0)))

  for pass in hits.chunks(piece_count * piece_size) {
    var chains = List.filled(pass.size.ceil_div(piece_size), Chains {})
    parallel.each_index(chains.size, k => {
      chains[k] = sort(pass.chunk_up_to(k, piece_size), size, edit blocks[k])
    })

    var rests = List.filled(bucket_count, Rest {})
    parallel.each_index(bucket_count, bucket => {
      rests[bucket] =
        add_bucket(chains, blocks, bucket, edit words.chunk_up_to(bucket, bucket_groups))
    })

    for bucket, rest in rests { rest.add_to(edit words, edit pool, bucket * bucket_groups) }
  }
}

// Where a piece's sorted hits are in its blocks. Each bucket has a chain of blocks,
// which starts at the block with its own number, and ends with one that isn't full.
type Chains {
  // For each full block, where the next one of its chain starts.
  links: List<Size> = [],

  // For each bucket, where its hits end.
  ends: List<Size> = [],

  // The hits that were sorted, and which of them each block has.
  hits: ProofOnly<List<Int>> = proof_only([]),
  places: ProofOnly<List<Place>> = proof_only([]),
}

// Only the low 16 bits of a hit are kept, since they tell a bucket's counters apart.
simd fn sort(hits: [Int], size: Size, edit blocks: [u16]) -> Chains {
  claim result.hits == hits and result.ends.size == (size + bucket_size - 1) / bucket_size
  claim result.are_in(blocks)
  claim every index in hits { 0 <= index < size }

  var links = List<Size>.filled(blocks.size / block_size, 0)
  var ends = List<Size>.filled_by(size.ceil_div(bucket_size), bucket => bucket * block_size)
  var unused: Size = ends.size * block_size
  spec var places = first_places(ends.size)
  proof sorting_starts(blocks, links, ends, hits[..0])

  for i, index in hits {
    invariant unused == places.size * block_size
      and are_chained(hits[..i], blocks, links, ends, places)
    invariant every earlier in hits[..i] { 0 <= earlier < size }

    hits.prefetch(i + 256)
    if not (0 <= index < size) { panic("a counter's index is out of range") }
    spec (old_blocks, old_links, old_ends) = (blocks, links, ends)
    edit end = ends[index / bucket_size]
    blocks[end] = u16.wrap(index)
    end += 1
    if end % block_size == 0 {
      links[end / block_size - 1] = unused
      end = unused
      unused += block_size
    }

    proof hit_is_sorted(
      hits[..i],
      index,
      old_blocks,
      old_links,
      old_ends,
      places,
      blocks,
      links,
      ends,
    )
    spec places = places_after(hits[..i], index, old_ends, places)
    prove hits[..i] + [index] == hits[..i + 1]
  }

  Chains { links, ends, hits: proof_only(hits), places: proof_only(places) }
}

inline fn Chains.each_block(self, blocks: [u16], bucket: Int, visit: fn([u16])) {
  var start = bucket * block_size
  while start + block_size <= @ends[bucket] {
    next = @links[start / block_size]
    for line in 0..block_size by 32 { blocks.prefetch(next + line) }
    visit(blocks[start..start + block_size])
    start = next
  }

  visit(blocks[start..@ends[bucket]])
}

// The part of a bucket's tallies that can't be added without the table's pool: the groups, a word
// to add to each, and the rows that those words refer to.
type Rest {
  leftovers: List<u16> = [],
  addends: List<u64> = [],
  pool: spill.Pool = spill.Pool.new(),
}

// `first` is the bucket's first group.
simd fn Rest.add_to(self, edit words: [u64], edit table_pool: spill.Pool, first: Size) {
  for i, leftover in @leftovers {
    sweeps.prefetch_leftovers(words[first..], table_pool, @leftovers, i)
    groups.add_at(edit words, edit table_pool, first + leftover, @addends[i], @pool)
  }
}

type Tallies = [u16; bucket_size]

simd fn add_bucket(chains: [Chains], blocks: [List<u16>], bucket: Size, edit words: [u64]) -> Rest {
  var tallies: Tallies = [0; bucket_size], tallied = 0, rest = Rest {}
  first = u16.wrap(bucket * bucket_size)
  for k, piece in chains {
    piece.each_block(blocks[k], bucket, hits => {
      // No tally can overflow, even if all the hits are on one counter.
      if tallied + hits.size > u16.max_value() {
        add_tallies(tallies, edit words, edit rest)
        tallies.fill(0)
        tallied = 0
      }

      for hit in hits { tallies[hit -% first] += 1 }
      tallied += hits.size
    })
  }

  if tallied > 0 { add_tallies(tallies, edit words, edit rest) }
  rest
}

simd fn add_tallies(tallies: Tallies, edit words: [u64], edit rest: Rest) {
  require words.size <= bucket_groups

  // Two tallies make a byte of a word under the even division, if both are small enough.
  var pairs = [u8(0); bucket_size / 2 + 1], addends = [u64(0); bucket_groups]
  for at in 0..bucket_size / 2 by 16 {
    var lanes = [u16(0); 32], twos = [u32(0); 16]
    for k in 0..32 { lanes[k] = tallies[2 * at + k] }
    for k in 0..16 { twos[k] = u32(lanes[2 * k]) | (u32(lanes[2 * k + 1]) << 16) }
    for k in 0..16 { pairs[at + k] = u8.wrap(twos[k] | (twos[k] >> 12)) }
  }

  for group in 0..bucket_groups { addends[group] = pairs.load_le64(7 * group) <<% 8 }

  // The groups that have a larger one are packed again.
  var done = -1
  for at in 0..bucket_size by 64 {
    runs.each_bit(masks.bitmask_x64(k => tallies[at + k] > 15), k => {
      group = (at + k) / group_size
      if group == done { return }
      var counts = [u64(0); group_size]
      for slot in 0..group_size { counts[slot] = tallies[group * group_size + slot] }
      addends[group] = groups.place(counts, edit rest.pool)
      done = group
    })
  }

  for group in sweeps.add_packed(edit words, addends[..words.size]) {
    rest.leftovers.push(group)
    rest.addends.push(addends[group])
  }
}
