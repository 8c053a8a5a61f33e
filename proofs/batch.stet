part of batch

// A block has its bucket's hits from this position on.
spec data Place { bucket: Int, position: Int }

spec fn hits_in(hits: [Int], bucket: Int) -> [Int] {
  opaque
  hits.filter(index => bucket * bucket_size <= index < (bucket + 1) * bucket_size)
}

spec fn first_places(bucket_count: Size) -> [Place] {
  opaque

  claim result.size == bucket_count
  claim every bucket, place in result { place.bucket == bucket and place.position == 0 }

  range_list(0, bucket_count).map(bucket => Place { bucket, position: 0 })
}

// A block is either its chain's last, which isn't full, or links to the one with the next hits.
spec fn is_linked(hits: [Int], links: [Size], ends: [Size], places: [Place], block: Int) -> Bool {
  require 0 <= block < places.size

  place = places[block]
  if not (0 <= place.bucket < ends.size and place.position >= 0) { return false }
  end = ends[place.bucket]
  left = hits_in(hits, place.bucket).size - place.position
  if block == end / block_size { return left == end % block_size }
  block < end / block_size
    and left >= block_size
    and block < links.size
    and links[block] % block_size == 0
    and links[block] / block_size < places.size
    and places[links[block] / block_size].bucket == place.bucket
    and places[links[block] / block_size].position == place.position + block_size
}

spec fn has_its_hit(hits: [Int], blocks: [u16], places: [Place], at: Int) -> Bool {
  require 0 <= at < places.size * block_size

  place = places[at / block_size]
  own = hits_in(hits, place.bucket)
  position = place.position + at % block_size
  not (0 <= position < own.size) or (at < blocks.size and blocks[at] == own[position] % 65_536)
}

spec fn has_both_ends(ends: [Size], places: [Place], bucket: Int) -> Bool {
  require 0 <= bucket < ends.size

  bucket < places.size
    and places[bucket].bucket == bucket
    and places[bucket].position == 0
    and ends[bucket] / block_size < places.size
    and places[ends[bucket] / block_size].bucket == bucket
}

// Whether following each bucket's chain gives just its hits, in their order.
spec fn are_chained(
  hits: [Int],
  blocks: [u16],
  links: [Size],
  ends: [Size],
  places: [Place],
) -> Bool {
  opaque
  (every bucket in 0..ends.size { has_both_ends(ends, places, bucket) })
    and (every block in 0..places.size { is_linked(hits, links, ends, places, block) })
    and every at in 0..places.size * block_size { has_its_hit(hits, blocks, places, at) }
}

spec fn Chains.are_in(self, blocks: [u16]) -> Bool {
  are_chained(@hits, blocks, @links, @ends, @places)
}

proof fn sorting_starts(blocks: [u16], links: [Size], ends: [Size], hits: [Int]) {
  require hits.is_empty(),
    ends.size <= 1 << 48,
    every bucket, end in ends { end == bucket * block_size }
  claim are_chained(hits, blocks, links, ends, first_places(ends.size))

  places = first_places(ends.size)
  prove every bucket in 0..ends.size { hits_in(hits, bucket).size == 0 } by {
    unfold hits_in(hits, bucket)
  }

  prove every block in 0..places.size { is_linked(hits, links, ends, places, block) }
  unfold are_chained(hits, blocks, links, ends, places)
}

spec fn places_after(hits: [Int], index: Int, ends: [Size], places: [Place]) -> [Place] {
  require 0 <= index < ends.size * bucket_size

  bucket = index / bucket_size
  if (ends[bucket] + 1) % block_size != 0 { return places }
  places + [Place { bucket, position: hits_in(hits, bucket).size + 1 }]
}

proof fn hit_joins_its_bucket(hits: [Int], index: Int, bucket: Int) {
  require index >= 0
  claim hits_in(hits + [index], bucket)
    == if bucket == index / bucket_size {
      hits_in(hits, bucket) + [index]
    } else {
      hits_in(hits, bucket)
    }

  unfold hits_in(hits, bucket)
  unfold hits_in(hits + [index], bucket)
}

proof fn hit_is_sorted(
  hits: [Int],
  index: Int,
  old_blocks: [u16],
  old_links: [Size],
  old_ends: [Size],
  old_places: [Place],
  blocks: [u16],
  links: [Size],
  ends: [Size],
) {
  require are_chained(hits, old_blocks, old_links, old_ends, old_places),
    0 <= index < old_ends.size * bucket_size

  spec own = index / bucket_size
  spec end = old_ends[own]
  spec unused = old_places.size * block_size
  spec is_full = (end + 1) % block_size == 0

  require end < old_blocks.size,
    blocks.size == old_blocks.size,
    ends.size == old_ends.size,
    links.size == old_links.size
  require every at in 0..blocks.size {
    blocks[at] == if at == end { index % 65_536 } else { Int(old_blocks[at]) }
  }

  require every bucket in 0..ends.size {
    ends[bucket]
      == if bucket != own { old_ends[bucket] } else if is_full { unused } else { end + 1 }
  }

  require not is_full or end / block_size < links.size
  require every block in 0..links.size {
    links[block] == if is_full and block == end / block_size { unused } else { old_links[block] }
  }

  spec places = places_after(hits, index, old_ends, old_places)
  claim are_chained(hits + [index], blocks, links, ends, places)

  more = hits + [index]
  unfold are_chained(hits, old_blocks, old_links, old_ends, old_places)
  hit_joins_its_bucket(hits, index, own)
  prove has_both_ends(old_ends, old_places, own)
  prove is_linked(hits, old_links, old_ends, old_places, end / block_size)
  prove every bucket in 0..ends.size { has_both_ends(ends, places, bucket) } by {
    prove has_both_ends(old_ends, old_places, bucket)
  }

  prove every block in 0..places.size { is_linked(more, links, ends, places, block) } by {
    hit_joins_its_bucket(hits, index, places[block].bucket)
    if block < old_places.size {
      prove is_linked(hits, old_links, old_ends, old_places, block)
    }
  }

  prove every at in 0..places.size * block_size { has_its_hit(more, blocks, places, at) } by {
    hit_joins_its_bucket(hits, index, places[at / block_size].bucket)
    if at < unused {
      prove is_linked(hits, old_links, old_ends, old_places, at / block_size)
      prove has_its_hit(hits, old_blocks, old_places, at)
    }
  }

  unfold are_chained(more, blocks, links, ends, places)
}
