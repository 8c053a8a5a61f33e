// A table as bytes. README.md gives the format, which later releases have to go on reading.
//
// Between a header and a checksum is an entry for each group that has a nonzero counter, and one
// for each gap of groups that have none. An entry starts with a word, its head. A gap's head takes
// the place of at least one group's word, so the entries are never longer than the shrunk table.

import crc
import ./divisions { Counts, group_size, selector_width }
import ./packed
import ./spill { Tier }

const mark: u32 = 0x5254_4e43  // These bytes spell "CNTR".
const version: u32 = 1

// No division has this selector, and no tier. The rest of a gap's head is its number of groups.
const gap_selector = 248

// Returns the only bytes that stand for this size and these counts.
pub simd fn write(size: Size, words: [u64], pool: spill.Pool) -> List<u8> {
  var bytes = List<u8>(), gap: Size = 0
  bytes.put_le32(mark)
  bytes.put_le32(version)
  bytes.put_le64(u64(size))

  for word in words {
    head = head_for(word)
    if head == 0 {
      gap += 1
      continue
    }

    put_gap(edit bytes, gap)
    gap = 0
    bytes.put_le64(head)
    if spill.row_of(word) is some(row) { put_row(edit bytes, pool.unpack(row), row.tier) }
  }

  put_gap(edit bytes, gap)
  bytes.put_le32(crc.crc32c(0, bytes))
  bytes
}

// A group's word without its history, which shows in its division and in where its row is. A group
// of zeros gives 0.
inline fn head_for(word: u64) -> u64 {
  if spill.row_of(word) is none { packed.repack(word) } else { packed.selector_of(word) }
}

inline fn put_gap(edit bytes: List<u8>, gap: Size) {
  if gap > 0 { bytes.put_le64((u64(gap) << selector_width) | gap_selector) }
}

inline fn put_row(edit bytes: List<u8>, counts: Counts, tier: Tier) {
  start = bytes.size
  bytes.grow_by(group_size << tier, 0)
  edit row = bytes[start..]
  match tier {
    0 => for slot, count in counts { row[slot] = u8(count) }
    1 => for slot, count in counts { row.store_le16(2 * slot, u16(count)) }
    2 => for slot, count in counts { row.store_le32(4 * slot, u32(count)) }
    3 => for slot, count in counts { row.store_le64(8 * slot, count) }
  }
}
