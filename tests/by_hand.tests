// Writes saved tables from README.md's words. It shares nothing with the package, so a change to
// the format or to the list of divisions fails the tests that use it.

pub fn checksum(bytes: [u8]) -> u32 {
  var register = u32.max_value()
  for byte in bytes {
    register ^= byte
    for _ in 0..8 { register = (register >> 1) ^ (register % 2 * 0x82f6_3b78) }
  }

  ~register
}

pub fn with_checksum(bytes: [u8]) -> List<u8> { concat([bytes, checksum(bytes).le_bytes()]) }

pub fn file(size: u64, entries: [List<u8>]) -> List<u8> {
  with_checksum(concat(["CNTR", [1, 0, 0, 0], size.le_bytes(), entries.join([])]))
}

pub fn word(first_byte: Int, rest: u64) -> List<u8> {
  concat([(u64(first_byte) + 256 * rest).le_bytes()])
}

pub fn gap(groups: u64) -> List<u8> { word(248, groups) }

// Any counts that are left out are 0, here and in `spilled`.
pub fn packed(division: Int, counts: [u64]) -> List<u8> {
  var bits = u64(0)
  for slot, count in reverse counts { bits = (bits << divisions[division][slot]) + count }
  word(division, bits)
}

pub fn spilled(first_byte: Int, counts: [u64]) -> List<u8> {
  var entry = word(first_byte, 0)
  for slot in 0..14 {
    entry.extend((counts.get(slot) else 0).le_bytes()[..1 << (first_byte - 252)])
  }

  entry
}

// Each division's widths, by its number.
pub const divisions: List<List<Int>> = list_divisions()

fn list_divisions() -> List<List<Int>> {
  var list = List.filled(248, List.filled(14, 4))
  for s in 0..14 {
    for w in 0..4 { list[1 + 4 * s + (3 - w)] = deal([s], w) }
    for a in 0..s { list[57 + s * (s - 1) / 2 + a] = deal([a, s], 3) }
    for (length, first) in [(3, 148), (4, 172), (5, 194), (6, 214), (7, 232)] {
      if s + length > 14 { continue }
      neighbors = List.filled_by(length, k => s + k)
      list[first + 2 * s] = deal(neighbors, 3)
      list[first + 2 * s + 1] = deal(neighbors, 1)
    }
  }

  list
}

fn deal(borrowers: [Int], narrow: Int) -> List<Int> {
  var widths = List.filled(14, narrow)
  while widths.sum() < 56 {
    for slot in borrowers { widths[slot] += Int(widths.sum() < 56) }
  }

  widths
}

fn entry_for(group: [u64]) -> List<u8> {
  for division, widths in divisions {
    if every slot, count in group { count >> widths[slot] == 0 } { return packed(division, group) }
  }

  for (first_byte, bits) in [(252, 8), (253, 16), (254, 32)] {
    if group.all(count => count >> bits == 0) { return spilled(first_byte, group) }
  }

  spilled(255, group)
}

pub fn save(counts: [u64]) -> List<u8> {
  var entries = List<List<u8>>(), zeros = u64(0)
  for group in counts.chunks(14) {
    if group.any(count => count > 0) {
      entries.push(entry_for(group))
      zeros = 0
    } else {
      if zeros > 0 { _ = entries.pop() }
      zeros += 1
      entries.push(gap(zeros))
    }
  }

  file(u64(counts.size), entries)
}

expect checksum("123456789") == 0xe306_9283
