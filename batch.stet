// Counts a large batch of hits without jumping about the table. The hits are first sorted into
// buckets, each for a stretch of the table that fits in a core's cache. Each bucket is then tallied
// into a small table of its own, which is added to its stretch.

import masks
import parallel
import ./divisions { group_size }
import ./groups
import ./packed
import ./runs
import ./spill
import ./sweeps

part proofs/batch

const bucket_groups = 4096
const bucket_size = bucket_groups * group_size

// How many pieces the hits are cut into, for the cores to sort.
const piece_count = 16

// A bucket's sorted hits are kept in blocks of this many.
const block_size = 128

// Sorting takes two bytes for each hit, and adding the tallies takes a sweep of the table. So a
// batch is counted in passes of this many hits for each group, which takes about as much memory as
// the table's words do.
const hits_per_group = 4
const smallest_pass_limit = 1 << 20

// Sorting has a cost that doesn't go by the hits, since even the smallest table's bucket has all of
// its tallies cleared and packed. A batch needs about this many hits to make up for that.
const fewest_hits = 32_768

// Sorting only pays if a batch also has many hits for the table's size.
pub fn is_worth_sorting(hits: [Int], words: [u64]) -> Bool {
  hits.size >= max(words.size, fewest_hits)
}

// How many of these hits are on one counter.
pub spec fn hits_on(hits: [Int], index: Int) -> Int { hits.count(hit => hit == index) }

// Whether each counter has gained its hits, which were all in range.
spec fn are_counted(
  hits: [Int],
  size: Int,
  old_words: [u64],
  old_pool: spill.Pool,
  words: [u64],
  pool: spill.Pool,
) -> Bool {
  groups.stay_sound(old_pool, words, pool)
    and (every index in hits { 0 <= index < size })
    and every index in 0..group_size * words.size {
      groups.count_at(words, pool, index)
        == groups.count_at(old_words, old_pool, index) + hits_on(hits, index)
    }
}

// Increments a counter for each hit.
internal fn count(hits: [Int], size: Size, edit words: [u64], edit pool: spill.Pool) {
  require hits.size > 0
  proved require groups.are_sound(words, pool), words.size == groups.needed_for(size)
  proved require every index in 0..size {
    groups.count_at(words, pool, index) + hits.size <= u64.max_value()
  }

  claim are_counted(hits, size, old words, old pool, words, pool)

  passes = hits.size.ceil_div(max(hits_per_group * words.size, smallest_pass_limit))
  piece_size = hits.size.ceil_div(passes * piece_count)

  // A piece's blocks hold its hits, and each bucket's last block may be left empty.
  sorting_space = piece_size + words.size.ceil_div(bucket_groups) * block_size
  var blocks = List.filled_by(piece_count, _ => List.filled(sorting_space, u16(0)))

  var done: Size = 0
  while done < hits.size {
    invariant done <= hits.size
      and are_counted(hits[..done], size, old words, old pool, words, pool)

    pass = hits[done..].first_items(piece_count * piece_size)
    chains = sort_pieces(pass, piece_size, size, edit blocks)
    add_sorted(chains, blocks, edit words, edit pool)
    done += pass.size
  }
}

// Cuts the hits into pieces, and sorts each into its own blocks, on several cores.
inline fn sort_pieces(
  hits: [Int],
  piece_size: Size,
  size: Size,
  edit blocks: [List<u16>],
) -> List<Chains> {
  require piece_size > 0
  claim are_sorted(result, blocks, (size + bucket_size - 1) / bucket_size)
  claim every index in hits { 0 <= index < size }
  claim every index: Int { hits_on_all(result, index) == hits_on(hits, index) }

  var chains = List.filled(hits.size.ceil_div(piece_size), Chains {})
  parallel.each_index(chains.size, k => {
    invariant every index in hits[..min(k * piece_size, hits.size)] { 0 <= index < size }

    chains[k] = sort(hits.chunk_up_to(k, piece_size), size, edit blocks[k])
  })

  prove every index: Int { hits_on_all(chains, index) == hits_on(hits, index) } by {
    pieces_have_all_hits(chains, hits, piece_size, index)
  }

  chains
}

// Tallies and adds the buckets on several cores, and then adds what needs the pool on one.
inline fn add_sorted(
  chains: [Chains],
  blocks: [List<u16>],
  edit words: [u64],
  edit pool: spill.Pool,
) {
  proved require groups.are_sound(words, pool),
    are_sorted(chains, blocks, (words.size + bucket_groups - 1) / bucket_groups)
  proved require every index in 0..group_size * words.size {
    groups.count_at(words, pool, index) + hits_on_all(chains, index) <= u64.max_value()
  }

  claim groups.stay_sound(old pool, words, pool)
  claim every index in 0..group_size * words.size {
    groups.count_at(words, pool, index)
      == groups.count_at(old words, old pool, index) + hits_on_all(chains, index)
  }

  var rests = List.filled(words.size.ceil_div(bucket_groups), Rest {})
  parallel.each_index(rests.size, bucket => {
    invariant every group in 0..words.size {
      if group < bucket * bucket_groups {
        stays_packed((old words)[group], words[group])
      } else {
        words[group] == (old words)[group]
      }
    }

    invariant every index in 0..min(bucket * bucket_size, group_size * words.size) {
      packed_count(words, index) + amount_in(rests, index)
        == packed_count(old words, index) + hits_on_all(chains, index)
    }

    invariant every earlier in 0..bucket {
      rests[earlier].is_within(min(bucket_groups, words.size - earlier * bucket_groups))
    }

    rests[bucket] =
      add_bucket(chains, blocks, bucket, edit words.chunk_up_to(bucket, bucket_groups))
  })

  proof groups.packed_words_change(old words, words, pool)
  spec halfway = words
  for bucket, rest in rests {
    invariant every index in 0..group_size * words.size {
      groups.count_at(words, pool, index)
        == groups.count_at(halfway, old pool, index)
          + if index < bucket * bucket_size { amount_in(rests, index) } else { 0 }
    }

    proof rest_stays_in_bucket(rest)
    rest.add_to(edit words, edit pool, bucket * bucket_groups)
  }
}

// Where a piece's sorted hits are in its blocks. Each bucket has a chain of blocks,
// which starts at the block with its own number, and ends with one that isn't full.
type Chains {
  // For each full block, where the next one of its chain starts.
  links: List<Size> = [],

  // For each bucket, where its hits end.
  ends: List<Size> = [],

  // The hits that were sorted, and which of them each block has.
  hits: ProofOnly<List<Int>> = proof_only([]),
  places: ProofOnly<List<Place>> = proof_only([]),
}

// Only the low 16 bits of a hit are kept, since they tell a bucket's counters apart.
simd fn sort(hits: [Int], size: Size, edit blocks: [u16]) -> Chains {
  claim result.hits == hits and result.ends.size == (size + bucket_size - 1) / bucket_size
  claim result.are_in(blocks)
  claim every index in hits { 0 <= index < size }

  var links = List<Size>.filled(blocks.size / block_size, 0)
  var ends = List<Size>.filled_by(size.ceil_div(bucket_size), bucket => bucket * block_size)
  var unused: Size = ends.size * block_size
  spec var places = first_places(ends.size)

  for i, index in hits {
    invariant unused == places.size * block_size
      and are_chained(hits[..i], blocks, links, ends, places)

    hits.prefetch(i + 256)
    if not (0 <= index < size) { panic("a counter's index is out of range") }
    spec (old_blocks, old_links, old_ends) = (blocks, links, ends)
    edit end = ends[index / bucket_size]
    blocks[end] = u16.wrap(index)
    end += 1
    if end % block_size == 0 {
      links[end / block_size - 1] = unused
      end = unused
      unused += block_size
    }

    proof hit_is_sorted(
      hits[..i],
      index,
      old_blocks,
      old_links,
      old_ends,
      places,
      blocks,
      links,
      ends,
    )
    spec places = places_after(hits[..i], index, old_ends, places)
  }

  Chains { links, ends, hits: proof_only(hits), places: proof_only(places) }
}

// The part of a bucket's tallies that can't be added without the table's pool: the groups, a word
// to add to each, and the rows that those words refer to.
type Rest {
  leftovers: List<u16> = [],
  addends: List<u64> = [],
  pool: spill.Pool = spill.Pool.new(),
  entries: ProofOnly<List<Entry>> = proof_only([]),
}
  claim are_entries_of(@entries, @leftovers, @addends, @pool)

// `first` is the bucket's first group.
simd fn Rest.add_to(self, edit words: [u64], edit table_pool: spill.Pool, first: Size) {
  proved require groups.are_sound(words, table_pool),
    first <= words.size,
    @is_within(words.size - first)
  proved require every index in 0..group_size * words.size {
    groups.count_at(words, table_pool, index) + amount(@entries, index - group_size * first)
      <= u64.max_value()
  }

  claim groups.stay_sound(old table_pool, words, table_pool)
  claim every index in 0..group_size * words.size {
    groups.count_at(words, table_pool, index)
      == groups.count_at(old words, old table_pool, index)
        + amount(@entries, index - group_size * first)
  }

  for i, leftover in @leftovers {
    invariant every index in 0..group_size * words.size {
      groups.count_at(words, table_pool, index)
        == groups.count_at(old words, old table_pool, index)
          + amount(@entries[..i], index - group_size * first)
    }

    sweeps.prefetch_leftovers(words[first..], table_pool, @leftovers, i)
    prove every slot in 0..group_size {
      groups.counts_of(words[first + leftover], table_pool)[slot] + @entries[i].counts[slot]
        <= u64.max_value()
    } by {
      groups.slots_are_indexes(words, table_pool, first + leftover)
      entry_is_part_of_amount(@entries, i, slot)
    }

    groups.add_at(edit words, edit table_pool, first + leftover, @addends[i], @pool)
  }
}

type Tallies = [u16; bucket_size]

// Follows the bucket's chain in each piece, and adds its hits to the bucket's words.
simd fn add_bucket(chains: [Chains], blocks: [List<u16>], bucket: Size, edit words: [u64]) -> Rest {
  require words.size <= bucket_groups
  proved require are_valid(words),
    every k, piece in chains {
      k < blocks.size and piece.are_in(blocks[k]) and bucket < piece.ends.size
    }

  claim all_stay_packed(old words, words) and result.is_within(words.size)
  claim every at in 0..group_size * words.size {
    packed_count(words, at) + amount(result.entries, at)
      == packed_count(old words, at) + hits_on_all(chains, bucket * bucket_size + at)
  }

  var tallies: Tallies = [0; bucket_size], tallied = 0, rest = Rest {}
  for k, piece in chains {
    invariant every at in 0..group_size * words.size {
      held(words, rest, tallies, at)
        == packed_count(old words, at) + hits_on_all(chains[..k], bucket * bucket_size + at)
    }

    spec own = hits_in(piece.hits, bucket)
    spec var position = 0
    proof chain_starts(piece, blocks[k], bucket)
    var start = bucket * block_size
    loop {
      // The block at `start` has the bucket's next hits.
      invariant piece.is_at(bucket, start, position) and 0 <= position <= own.size
      invariant is_tallying(old words, words, rest, tallies, tallied)
      invariant every at in 0..group_size * words.size {
        held(words, rest, tallies, at)
          == packed_count(old words, at)
            + hits_on_all(chains[..k], bucket * bucket_size + at)
            + hits_on(own[..position], bucket * bucket_size + at)
      }

      proof block_has_next_hits(piece, blocks[k], bucket, start, position)
      is_full = start + block_size <= piece.ends[bucket]
      next = if is_full { piece.links[start / block_size] } else { start }
      for line in 0..block_size by 32 { blocks[k].prefetch(next + line) }
      hits = blocks[k][start..min(start + block_size, piece.ends[bucket])]

      // No tally can overflow, even if all the hits are on one counter.
      if tallied + hits.size > u16.max_value() {
        add_tallies(tallies, edit words, edit rest)
        tallies.fill(0)
        tallied = 0
      }

      tally(hits, bucket, edit tallies, proof_only(own[position..position + hits.size]))
      tallied += hits.size
      prove own[..position + hits.size] == own[..position] + own[position..position + hits.size]
      spec position += hits.size
      if not is_full { break }
      start = next
    }

    proof bucket_has_its_hits(piece.hits, bucket)
  }

  if tallied > 0 { add_tallies(tallies, edit words, edit rest) }
  rest
}

// `hits` has the low bits of these indexes.
inline fn tally(hits: [u16], bucket: Size, edit tallies: Tallies, indexes: ProofOnly<List<Int>>) {
  proved require are_low_bits(hits, indexes, bucket)
  claim every at in 0..bucket_size {
    tallies[at] == (old tallies)[at] + hits_on(indexes, bucket * bucket_size + at)
  }

  first = u16.wrap(bucket * bucket_size)
  for hit in hits { tallies[hit -% first] += 1 }
}

simd fn add_tallies(tallies: Tallies, edit words: [u64], edit rest: Rest) {
  require words.size <= bucket_groups
  proved require are_valid(words), rest.is_within(words.size)
  claim all_stay_packed(old words, words) and rest.is_within(words.size)
  claim every at in 0..group_size * words.size {
    packed_count(words, at) + amount(rest.entries, at) == held(old words, old rest, tallies, at)
  }

  var addends = [u64(0); bucket_groups]
  pack_small_tallies(tallies, edit addends)
  pack_large_tallies(tallies, edit addends, edit rest.pool)

  listed = sweeps.add_packed(edit words, addends[..words.size])
  proof tallies_are_added_or_left(tallies, addends, rest.pool, old words, words, listed)
  for i, group in listed {
    invariant every at in 0..group_size * words.size {
      amount(rest.entries, at)
        == amount((old rest).entries, at)
          + if sweeps.times_listed(listed[..i], at / group_size) == 0 { 0 } else { tallies[at] }
    }

    prove sweeps.times_listed(listed[..i], group) < sweeps.times_listed(listed, group)
    spec entry = Entry { group, counts: groups.counts_of(addends[group], rest.pool) }
    rest.leftovers.push(group)
    rest.addends.push(addends[group])
    rest.entries = proof_only(rest.entries + [entry])
  }
}

// Two tallies make a byte of a word under the even division, if both are small enough.
inline fn pack_small_tallies(tallies: Tallies, edit addends: [u64; bucket_groups]) {
  claim every group in 0..bucket_groups {
    if is_small(tallies, group) { is_even_word_of(tallies, group, addends[group]) }
  }

  var pairs = [u8(0); bucket_size / 2 + 1]
  for at in 0..bucket_size / 2 by 16 {
    invariant every k in 0..at { pairs[k] == pair_at(tallies, k) }

    var lanes = [u16(0); 32], twos = [u32(0); 16]
    for k in 0..32 { lanes[k] = tallies[2 * at + k] }
    for k in 0..16 { twos[k] = u32(lanes[2 * k]) | (u32(lanes[2 * k + 1]) << 16) }

    // The second tally is at bit 16, so a shift by 12 takes it to bit 4, just above the first.
    for k in 0..16 { pairs[at + k] = u8.wrap(twos[k] | (twos[k] >> 12)) }
  }

  for group in 0..bucket_groups {
    addends[group] = pairs.load_le64(7 * group) <<% 8
    proof if is_small(tallies, group) { pairs_make_even_word(tallies, pairs, group) }
  }
}

// The groups that have a larger tally are packed again, or given a row.
inline fn pack_large_tallies(
  tallies: Tallies,
  edit addends: [u64; bucket_groups],
  edit pool: spill.Pool,
) {
  proved require every group in 0..bucket_groups {
    if is_small(tallies, group) { is_even_word_of(tallies, group, addends[group]) }
  }

  claim pool.keeps_rows(old pool)
  claim every group in 0..bucket_groups { is_word_of(tallies, group, addends[group], pool) }

  var done = -1
  for at in 0..bucket_size by 64 {
    invariant pool.keeps_rows(old pool) and are_packed_up_to(tallies, addends, pool, done, at)

    large = masks.bitmask_x64(k => tallies[at + k] > 15)
    runs.each_bit(large, k => {
      invariant pool.keeps_rows(old pool) and are_packed_up_to(tallies, addends, pool, done, at + k)

      group = (at + k) / group_size
      if group == done { return }
      var counts = [u64(0); group_size]
      for slot in 0..group_size { counts[slot] = tallies[group * group_size + slot] }
      spec (addends_before, pool_before) = (addends, pool)
      addends[group] = groups.place(counts, edit pool)
      proof word_is_placed(tallies, addends_before, pool_before, addends, pool, group)
      done = group
    })
  }
}
