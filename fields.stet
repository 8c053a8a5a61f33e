// Arithmetic on the bit fields of a word. A field is given by its mask, which may be empty.

pub fn mask(start: Int, width: Int) -> u64 {
  if width == 0 { 0 } else { (u64.max_value() >> (64 - width)) << start }
}

pub fn get(word: u64, field: u64) -> u64 { (word & field) >> start_of(field) }

// Returns none if the field is too narrow for the sum.
pub fn add(word: u64, field: u64, amount: u64) -> u64? {
  headroom = get(~word, field)
  if amount <= headroom { word + (amount << start_of(field)) } else { none }
}

// The same as adding 1, without the shifts.
pub fn increment(word: u64, field: u64) -> u64? {
  tested claim result == add(word, field, 1)

  if (word & field) != field { word + lowest_bit(field) } else { none }
}

// Adds every field of two words with one addition. `tops` has the highest bit of each field.
// Returns none if any field would carry into the next.
pub fn add_all(a: u64, b: u64, tops: u64) -> u64? {
  sum = a +% b
  carries = (a & b) | ((a | b) & ~sum)
  if (carries & tops) == 0 { sum } else { none }
}

// An empty field has 64 trailing zeros, and is taken to start at 0.
fn start_of(field: u64) -> Int { field.trailing_zeros() % 64 }

pub fn lowest_bit(field: u64) -> u64 { field & (0 -% field) }
pub fn highest_bit(field: u64) -> u64 { field & ~(field >> 1) }
