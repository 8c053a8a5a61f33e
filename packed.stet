// A group that's packed into one word. The top byte is the selector of a division, and the 56 bits
// below it are that division's fields, with slot 0 lowest.

import ./divisions { Counts, Slot, even_width, group_size, room }
import ./fields

// Where a division's fields are. A row has 16 masks so that finding one takes only a shift. A
// selector that isn't a division's has empty fields.
const field_masks: [[u64; 16]; 256] = list_field_masks()

fn list_field_masks() -> [[u64; 16]; 256] {
  var masks = [[u64(0); 16]; 256]
  for selector, widths in divisions.all {
    var start = 0
    for slot, width in widths {
      masks[selector][slot] = fields.mask(start, width)
      start += width
    }
  }

  masks
}

// For each division, the highest bit of every field.
const top_bits: [u64; 256] = mask_of_each_field(fields.highest_bit)

// For each division, the bits that its fields have beyond their first four.
const borrowed_bits: [u64; 256] = mask_of_each_field(field => field & (field << even_width))

fn mask_of_each_field(part: fn(u64) -> u64) -> [u64; 256] {
  var masks = [u64(0); 256]
  for selector, division in field_masks {
    for field in division { masks[selector] |= part(field) }
  }

  masks
}

const room_mask: u64 = (1 << room) - 1

pub fn selector_of(word: u64) -> u8 { u8(word >> room) }

// Returns none if no division holds these counts.
pub fn pack(counts: Counts) -> u64? {
  tested claim if result is some(word) { unpack(word) == counts }

  pack_under(try divisions.first_holding(counts), counts)
}

fn pack_under(selector: u8, counts: Counts) -> u64 {
  var word = u64(selector) << room
  for slot in 0..group_size {
    word |= counts[slot] * fields.lowest_bit(field_masks[selector][slot])
  }

  word
}

pub fn unpack(word: u64) -> Counts {
  var counts = [u64(0); group_size]
  for slot in 0..group_size { counts[slot] = get(word, slot) }
  counts
}

pub fn get(word: u64, slot: Slot) -> u64 { fields.get(word, field_of(word, slot)) }

// Adds to a counter where it is. Returns none if its field is too narrow for the sum.
pub fn add(word: u64, slot: Slot, amount: u64) -> u64? {
  fields.add(word, field_of(word, slot), amount)
}

pub fn increment(word: u64, slot: Slot) -> u64? { fields.increment(word, field_of(word, slot)) }

fn field_of(word: u64, slot: Slot) -> u64 { field_masks[selector_of(word)][slot] }

// Adds two groups with one addition. Returns none if their divisions differ, if a field would carry
// into the next, or if the words aren't packed.
pub fn add_matching(a: u64, b: u64) -> u64? {
  tested claim if result is some(word) {
    every slot in 0..group_size { get(word, slot) == get(a, slot) + get(b, slot) }
  }

  tops = top_bits[selector_of(a)]
  if selector_of(a) != selector_of(b) or tops == 0 { return none }
  fields.add_all(a, b & room_mask, tops)
}

// Halves every count, rounding down. The group goes back to the even division if it can, since
// that's the likeliest to match another table's.
pub fn halve(word: u64) -> u64 {
  tested claim every slot in 0..group_size { get(result, slot) == get(word, slot) / 2 }

  selector = selector_of(word)
  halved = (word & ~room_mask) | fields.halve_all(word & room_mask, top_bits[selector])
  if selector == divisions.even or (halved & borrowed_bits[selector]) != 0 { return halved }
  pack_under(divisions.even, unpack(halved))
}

pub fn total(word: u64) -> u64 {
  claim result == unpack(word).sum()

  if selector_of(word) != divisions.even { return unpack(word).sum() }

  // The multiplication adds up all the bytes in the top one. Their sum is at most 14 * 15.
  pairs = (word & 0x0f0f_0f0f_0f0f_0f0f) + ((word >> 4) & 0x0f0f_0f0f_0f0f_0f0f)
  (pairs *% 0x0101_0101_0101_0101) >> 56
}
