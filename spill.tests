test "no division's word is mistaken for a row" {
  for selector in 0..divisions.all.size { expect row_of(u64(selector)) is none }
}

test "a row is as narrow as its largest count allows, and a lane never carries into the next" {
  (largest, words) = each((u64(0xff), 2), (0xffff, 4), (0xffff_ffff, 7), (u64.max_value(), 14))
  slot = each(0..14)
  var pool = Pool.new(), counts = [u64(200); 14]
  counts[slot] = largest - 1
  row = pool.insert(counts)
  expect pool.size == 8 * words and row_of(row.word()) == row

  expect not pool.add(row, slot, 2)
  expect pool.add(row, slot, 1)
  counts[slot] = largest
  expect pool.unpack(row) == counts
}

test "released rows are used again, and the others keep their counts" (groups: List<Counts>) {
  var pool = Pool.new(), rows = List<Row>()
  for counts in groups { rows.push(pool.insert(counts)) }
  size = pool.size

  for i in 0..rows.size by 2 { pool.release(rows[i]) }
  expect pool.rows_in_use() == rows.size / 2
  for i in 0..rows.size by 2 { rows[i] = pool.insert(groups[i]) }

  expect pool.size == size
  expect rows.map(row => pool.unpack(row)) == groups
}

test "matching rows are added unless a lane would carry, and then nothing changes" {
  largest = each(u64(0xff), 0xffff, 0xffff_ffff, u64.max_value())
  var counts = [u64(3); 14], pool = Pool.new(), other = Pool.new()
  counts[each(0..14)] = largest / 2
  _ = other.insert([9; 14])  // This makes the two rows start at different places.
  row = pool.insert(counts)
  addend = other.insert(counts)

  expect pool.add_matching(row, other, addend)
  expect not pool.add_matching(row, other, addend)
  expect pool.unpack(row) == counts.map(count => 2 * count)
}

test "every tier's masks are what the proofs about fields assume" {
  tier = each(0..4)
  shift = each(0..8 >> tier) * (8 << tier)
  claim fields.is_marked(lane_limits[tier] << shift, top_bits[tier])
}

test "lanes are added to a narrow row unless one would carry, and then nothing changes" {
  largest = each(u64(0xff), 0xffff)
  var counts = [u64(3); 14], pool = Pool.new()
  counts[each(0..14)] = largest - 3
  row = pool.insert(counts)
  twos: Lanes = [2, 2, 2, 2, 2, 2, 2, 2, 2, 2, 2, 2, 2, 2, 0, 0]

  expect pool.add_lanes(row, twos)
  expect not pool.add_lanes(row, twos)
  expect pool.unpack(row) == counts.map(count => count + 2)
}

test "trimming removes the vacant rows at the end, and the others are still used again" {
  groups: List<Counts> = [[200; 14], [1 << 40; 14], [201; 14], [300; 14], [202; 14]]
  var pool = Pool.new(), rows = List<Row>()
  for counts in groups { rows.push(pool.insert(counts)) }
  for i in [0, 2, 3, 4] { pool.release(rows[i]) }

  pool.trim()
  expect pool.size == 16 + 112 and pool.unpack(rows[1]) == groups[1]
  expect pool.insert(groups[4]) == rows[0] and pool.insert(groups[2]) == rows[2]
  expect pool.unpack(rows[0]) == groups[4] and pool.unpack(rows[2]) == groups[2]
}
