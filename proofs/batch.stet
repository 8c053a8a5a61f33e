// No hit is lost or counted twice on its way through a chain, a tally and a Rest to its counter.

part of batch

// A block has its bucket's hits from this position on.
spec data Place { bucket: Int, position: Int }

spec fn hits_in(hits: [Int], bucket: Int) -> [Int] {
  opaque
  hits.filter(index => bucket * bucket_size <= index < (bucket + 1) * bucket_size)
}

spec fn first_places(bucket_count: Size) -> [Place] {
  opaque

  claim result.size == bucket_count
  claim every bucket, place in result { place.bucket == bucket and place.position == 0 }

  range_list(0, bucket_count).map(bucket => Place { bucket, position: 0 })
}

// A block is either its chain's last, which isn't full, or links to the one with the next hits.
spec fn is_linked(hits: [Int], links: [Size], ends: [Size], places: [Place], block: Int) -> Bool {
  require 0 <= block < places.size

  place = places[block]
  if not (0 <= place.bucket < ends.size and place.position >= 0) { return false }
  end = ends[place.bucket]
  left = hits_in(hits, place.bucket).size - place.position
  if block == end / block_size { return left == end % block_size }
  block < end / block_size
    and left >= block_size
    and block < links.size
    and links[block] % block_size == 0
    and links[block] / block_size < places.size
    and places[links[block] / block_size].bucket == place.bucket
    and places[links[block] / block_size].position == place.position + block_size
}

spec fn has_its_hit(hits: [Int], blocks: [u16], places: [Place], at: Int) -> Bool {
  require 0 <= at < places.size * block_size

  place = places[at / block_size]
  own = hits_in(hits, place.bucket)
  position = place.position + at % block_size
  not (0 <= position < own.size) or (at < blocks.size and blocks[at] == own[position] % 65_536)
}

spec fn has_both_ends(ends: [Size], places: [Place], bucket: Int) -> Bool {
  require 0 <= bucket < ends.size

  bucket < places.size
    and places[bucket].bucket == bucket
    and places[bucket].position == 0
    and ends[bucket] / block_size < places.size
    and places[ends[bucket] / block_size].bucket == bucket
}

// Whether following each bucket's chain gives just its hits, in their order.
spec fn are_chained(
  hits: [Int],
  blocks: [u16],
  links: [Size],
  ends: [Size],
  places: [Place],
) -> Bool {
  opaque
  (every bucket in 0..ends.size { has_both_ends(ends, places, bucket) })
    and (every block in 0..places.size { is_linked(hits, links, ends, places, block) })
    and every at in 0..places.size * block_size { has_its_hit(hits, blocks, places, at) }
}

spec fn Chains.are_in(self, blocks: [u16]) -> Bool {
  are_chained(@hits, blocks, @links, @ends, @places)
}

spec fn places_after(hits: [Int], index: Int, ends: [Size], places: [Place]) -> [Place] {
  require 0 <= index < ends.size * bucket_size

  bucket = index / bucket_size
  if (ends[bucket] + 1) % block_size != 0 { return places }
  places + [Place { bucket, position: hits_in(hits, bucket).size + 1 }]
}

proof fn hit_is_sorted(
  hits: [Int],
  index: Int,
  old_blocks: [u16],
  old_links: [Size],
  old_ends: [Size],
  old_places: [Place],
  blocks: [u16],
  links: [Size],
  ends: [Size],
) {
  require are_chained(hits, old_blocks, old_links, old_ends, old_places),
    0 <= index < old_ends.size * bucket_size

  spec own = index / bucket_size
  spec end = old_ends[own]
  spec unused = old_places.size * block_size
  spec is_full = (end + 1) % block_size == 0

  require end < old_blocks.size,
    blocks.size == old_blocks.size,
    ends.size == old_ends.size,
    links.size == old_links.size
  require every at in 0..blocks.size {
    blocks[at] == if at == end { index % 65_536 } else { Int(old_blocks[at]) }
  }

  require every bucket in 0..ends.size {
    ends[bucket]
      == if bucket != own { old_ends[bucket] } else if is_full { unused } else { end + 1 }
  }

  require not is_full or end / block_size < links.size
  require every block in 0..links.size {
    links[block] == if is_full and block == end / block_size { unused } else { old_links[block] }
  }

  spec places = places_after(hits, index, old_ends, old_places)
  claim are_chained(hits + [index], blocks, links, ends, places)
}

spec fn are_sorted(chains: [Chains], blocks: [List<u16>], bucket_count: Int) -> Bool {
  every k, piece in chains {
    k < blocks.size and piece.are_in(blocks[k]) and piece.ends.size == bucket_count
  }
}

spec fn hits_on_all(chains: [Chains], index: Int) -> Int {
  chains.sum(piece => hits_on(piece.hits, index))
}

spec fn piece_of(hits: [Int], piece_size: Size, k: Int) -> [Int] {
  require k >= 0

  hits[min(k * piece_size, hits.size)..min(k * piece_size + piece_size, hits.size)]
}

proof fn pieces_have_all_hits(chains: [Chains], hits: [Int], piece_size: Size, index: Int) {
  require every k, piece in chains { piece.hits == piece_of(hits, piece_size, k) }
  decreases chains.size
  claim hits_on_all(chains, index)
    == hits_on(hits[..min(chains.size * piece_size, hits.size)], index)

  if chains.size > 0 {
    last = chains.size - 1
    pieces_have_all_hits(chains[..last], hits, piece_size, index)
  }
}

// Following a chain.

// Whether the block at `start` has the bucket's hits from this position on.
spec fn Chains.is_at(self, bucket: Int, start: Int, position: Int) -> Bool {
  0 <= start < @places.size * block_size
    and start % block_size == 0
    and @places[start / block_size].bucket == bucket
    and @places[start / block_size].position == position
}

spec fn are_low_bits(hits: [u16], indexes: [Int], bucket: Int) -> Bool {
  hits.size == indexes.size and every i, index in indexes {
    bucket * bucket_size <= index < (bucket + 1) * bucket_size and hits[i] == index % 65_536
  }
}

proof fn chain_starts(chains: Chains, blocks: [u16], bucket: Int) {
  require chains.are_in(blocks), 0 <= bucket < chains.ends.size
  claim chains.is_at(bucket, bucket * block_size, 0)
}

proof fn block_has_next_hits(
  chains: Chains,
  blocks: [u16],
  bucket: Int,
  start: Int,
  position: Int,
) {
  require chains.are_in(blocks),
    chains.is_at(bucket, start, position),
    0 <= bucket < chains.ends.size

  spec own = hits_in(chains.hits, bucket)
  spec size = min(block_size, chains.ends[bucket] - start)
  claim 0 <= size and 0 <= position and position + size <= own.size
  claim if size == block_size {
    start / block_size < chains.links.size
      and chains.is_at(bucket, chains.links[start / block_size], position + size)
  } else {
    position + size == own.size
  }

  claim if start + size <= blocks.size {
    are_low_bits(blocks[start..start + size], own[position..position + size], bucket)
  }
}

proof fn bucket_has_its_hits(hits: [Int], bucket: Int) {
  claim every index in hits_in(hits, bucket) {
    bucket * bucket_size <= index < (bucket + 1) * bucket_size
  }

  claim every at in 0..bucket_size {
    hits_on(hits_in(hits, bucket), bucket * bucket_size + at)
      == hits_on(hits, bucket * bucket_size + at)
  }
}

// What a bucket's hits have come to so far. Each is in a word, a Rest or a tally.

// What a Rest has to add to one of its bucket's groups.
spec data Entry { group: Int, counts: divisions.Counts }

spec fn are_entries_of(
  entries: [Entry],
  leftovers: [u16],
  addends: [u64],
  pool: spill.Pool,
) -> Bool {
  leftovers.size == entries.size and addends.size == entries.size and every i, entry in entries {
    entry.group == leftovers[i]
      and groups.is_sound(addends[i], pool)
      and entry.counts == groups.counts_of(addends[i], pool)
  }
}

spec fn Rest.is_within(self, end: Int) -> Bool {
  every entry in @entries { 0 <= entry.group < end }
}

spec fn Entry.amount(self, at: Int) -> Int {
  if at >= 0 and at / group_size == @group { @counts[at % group_size] } else { 0 }
}

// What's still to be added to a bucket's counter.
spec fn amount(entries: [Entry], at: Int) -> Int { entries.sum(entry => entry.amount(at)) }

// The same, for any of the table's counters.
spec fn amount_in(rests: [Rest], index: Int) -> Int {
  if 0 <= index < rests.size * bucket_size {
    amount(rests[index / bucket_size].entries, index % bucket_size)
  } else {
    0
  }
}

// This means nothing for a spilled group, but no bucket changes such a group's word.
spec fn packed_count(words: [u64], at: Int) -> Int {
  if 0 <= at < group_size * words.size {
    packed.count(words[at / group_size], at % group_size)
  } else {
    0
  }
}

spec fn held(words: [u64], rest: Rest, tallies: Tallies, at: Int) -> Int {
  packed_count(words, at) + amount(rest.entries, at) + (tallies.get(at) else 0)
}

spec fn are_valid(words: [u64]) -> Bool {
  every word in words { packed.is_packed(word) or runs.is_spilled(word) }
}

spec fn stays_packed(before: u64, after: u64) -> Bool {
  after == before or (packed.is_packed(before) and packed.is_packed(after))
}

spec fn all_stay_packed(before: [u64], after: [u64]) -> Bool {
  after.size == before.size
    and every group in 0..after.size { stays_packed(before[group], after[group]) }
}

spec fn is_tallying(
  old_words: [u64],
  words: [u64],
  rest: Rest,
  tallies: Tallies,
  tallied: Int,
) -> Bool {
  all_stay_packed(old_words, words)
    and rest.is_within(words.size)
    and (tallied > 0 or (tallied == 0 and every at in 0..bucket_size { tallies[at] == 0 }))
}

proof fn entry_is_part_of_amount(entries: [Entry], i: Int, slot: divisions.Slot) {
  require 0 <= i < entries.size, entries[i].group >= 0

  spec at = group_size * entries[i].group + slot
  claim amount(entries[..i], at) + entries[i].counts[slot] <= amount(entries, at)
}

proof fn rest_stays_in_bucket(rest: Rest) {
  require rest.is_within(bucket_groups)
  claim every at: Int {
    if at < 0 or at >= bucket_size { amount(rest.entries, at) == 0 }
  }
}

// From tallies to words.

spec fn tally_at(tallies: Tallies, group: Int, slot: Int) -> u16 {
  tallies.get(group * group_size + slot) else 0
}

spec fn is_small(tallies: Tallies, group: Int) -> Bool {
  opaque
  every slot in 0..group_size { tally_at(tallies, group, slot) <= 15 }
}

spec fn is_even_word_of(tallies: Tallies, group: Int, word: u64) -> Bool {
  opaque
  packed.selector_of(word) == divisions.even
    and every slot in 0..group_size { packed.count(word, slot) == tally_at(tallies, group, slot) }
}

spec fn is_word_of(tallies: Tallies, group: Int, word: u64, pool: spill.Pool) -> Bool {
  opaque
  groups.is_sound(word, pool) and every slot in 0..group_size {
    groups.counts_of(word, pool)[slot] == tally_at(tallies, group, slot)
  }
}

spec fn pair_of(low: u16, high: u16) -> u8 {
  two = u32(low) | (u32(high) << 16)
  u8.wrap(two | (two >> 12))
}

spec fn pair_at(tallies: Tallies, k: Int) -> u8 {
  pair_of(tallies.get(2 * k) else 0, tallies.get(2 * k + 1) else 0)
}

proof fn pairs_make_even_word(tallies: Tallies, pairs: [u8], group: Int) {
  require 0 <= group < bucket_groups, pairs.size == bucket_size / 2 + 1, is_small(tallies, group)
  require every k in 0..bucket_size / 2 { pairs[k] == pair_at(tallies, k) }
  claim is_even_word_of(tallies, group, pairs.load_le64(7 * group) <<% 8)

  bytes = pairs.load_le64(7 * group)
  unfold is_small(tallies, group)
  prove every slot in 0..group_size {
    packed.count(bytes <<% 8, slot) == tally_at(tallies, group, slot)
  } by {
    packed.bytes_are_pairs(bytes, slot)
  }
}

// Whether each group has its word, unless its large tallies are all from `end` on.
spec fn are_packed_up_to(
  tallies: Tallies,
  addends: [u64; bucket_groups],
  pool: spill.Pool,
  done: Int,
  end: Int,
) -> Bool {
  (every group in 0..bucket_groups {
    if group == done or is_small(tallies, group) {
      is_word_of(tallies, group, addends[group], pool)
    }
  })
    and every at in 0..min(end, bucket_size) {
      if tallies[at] > 15 {
        is_word_of(tallies, at / group_size, addends[at / group_size], pool)
      }
    }
}

proof fn word_is_placed(
  tallies: Tallies,
  old_addends: [u64; bucket_groups],
  old_pool: spill.Pool,
  addends: [u64; bucket_groups],
  pool: spill.Pool,
  group: Int,
) {
  require 0 <= group < bucket_groups, groups.is_local_change(0, old_pool, addends[group], pool)
  require every slot in 0..group_size {
    groups.counts_of(addends[group], pool)[slot] == tally_at(tallies, group, slot)
  }

  require every other in 0..bucket_groups { other == group or addends[other] == old_addends[other] }
  claim pool.keeps_rows(old_pool) and is_word_of(tallies, group, addends[group], pool)
  claim every other in 0..bucket_groups {
    if is_word_of(tallies, other, old_addends[other], old_pool) {
      is_word_of(tallies, other, addends[other], pool)
    }
  }
}

proof fn tallies_are_added_or_left(
  tallies: Tallies,
  addends: [u64; bucket_groups],
  pool: spill.Pool,
  old_words: [u64],
  words: [u64],
  listed: [u16],
) {
  require words.size == old_words.size, words.size <= bucket_groups, are_valid(old_words)
  require every group in 0..bucket_groups { is_word_of(tallies, group, addends[group], pool) }
  require every group in 0..words.size {
    sweeps.is_added_or_left(
      old_words[group],
      addends[group],
      words[group],
      sweeps.times_listed(listed, group),
    )
  }

  claim all_stay_packed(old_words, words)
  claim every group in 0..words.size { groups.is_sound(addends[group], pool) }

  claim every at in 0..group_size * words.size {
    groups.counts_of(addends[at / group_size], pool)[at % group_size] == tallies[at]
      and packed_count(words, at)
        == packed_count(old_words, at)
          + if sweeps.times_listed(listed, at / group_size) == 0 { tallies[at] } else { 0 }
  } by {
    packed.zero_word_is_zeros()
  }
}
