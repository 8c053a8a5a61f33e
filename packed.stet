// A group that's packed into one word. The top byte is the selector of a division, and the 56 bits
// below it are that division's fields, with slot 0 lowest.

import ./divisions { Counts, Slot, group_size, room }

// Where a division's fields are. A row has 16 masks so that finding one takes only a shift. A
// selector that isn't a division's has empty fields.
const field_masks: [[u64; 16]; 256] = list_field_masks()

fn list_field_masks() -> [[u64; 16]; 256] {
  var masks = [[u64(0); 16]; 256]
  for selector, widths in divisions.all {
    var start = 0
    for slot, width in widths {
      masks[selector][slot] = ((u64(1) << width) - 1) << start
      start += width
    }
  }

  masks
}

pub fn selector_of(word: u64) -> u8 { u8(word >> room) }

// Returns none if no division holds these counts.
pub fn pack(counts: Counts) -> u64? {
  tested claim if result is some(word) { unpack(word) == counts }

  selector = try divisions.first_holding(counts)
  var word = u64(selector) << room
  for slot in 0..group_size {
    word |= counts[slot] * lowest_bit(field_masks[selector][slot])
  }

  word
}

pub fn unpack(word: u64) -> Counts {
  var counts = [u64(0); group_size]
  for slot in 0..group_size { counts[slot] = get(word, slot) }
  counts
}

pub fn get(word: u64, slot: Slot) -> u64 {
  field = field_masks[selector_of(word)][slot]
  (word & field) >> start_of(field)
}

// Adds to a counter where it is. Returns none if its field is too narrow for the sum.
pub fn add(word: u64, slot: Slot, amount: u64) -> u64? {
  field = field_masks[selector_of(word)][slot]
  start = start_of(field)
  headroom = (~word & field) >> start
  if amount <= headroom { word + (amount << start) } else { none }
}

// The same as adding 1, without the shifts.
pub fn increment(word: u64, slot: Slot) -> u64? {
  tested claim result == add(word, slot, 1)

  field = field_masks[selector_of(word)][slot]
  if (word & field) != field { word + lowest_bit(field) } else { none }
}

// An empty field is taken to start where the room ends.
fn start_of(field: u64) -> Int { (field | (1 << room)).trailing_zeros() }

fn lowest_bit(field: u64) -> u64 { field & (0 -% field) }
