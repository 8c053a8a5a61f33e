// Arithmetic on the bit fields of a word. A field is given by its mask, which may be empty.
//
// The claims compare fields where they are in the word, as `word & field`, which is a field's count
// times its lowest bit.

part proofs/fields

pub type Shift = u8 where it < 64

pub fn mask(start: Int, width: Int) -> u64 {
  if width == 0 { 0 } else { (u64.max_value() >> (64 - width)) << start }
}

pub fn get(word: u64, field: u64) -> u64 { (word & field) >> start_of(field) }

// Returns none if the field is too narrow for the sum.
pub fn add(word: u64, field: u64, amount: u64) -> u64? {
  claim if is_field(field) and result is some(sum) {
    get(sum, field) == get(word, field) + amount and (sum & ~field) == (word & ~field)
  }

  claim if is_field(field) {
    (result is none) == (get(word, field) + amount > get(field, field))
  }

  if amount > get(field, field) { return none }
  proof if is_field(field) { add_adds_to_count(word, field, amount) }
  add_shifted(word, field, amount << start_of(field))
}

fn add_shifted(word: u64, field: u64, amount: u64) -> u64? {
  claim (result is none) == ((word & field) + amount > field)
  claim if is_field(field) and (amount & ~field) == 0 and result is some(sum) {
    (sum & field) == (word & field) + amount and (sum & ~field) == (word & ~field)
  } by bits

  if amount <= (~word & field) { word + amount } else { none }
}

// The same as adding 1, without the shifts. `one` is the field's lowest bit. A field that was full
// wraps to 0, and that sum is thrown away.
pub fn increment(word: u64, field: u64, one: u64) -> u64? {
  claim if is_field(field) and one == lowest_bit(field) {
    if result is some(sum) {
      (sum & field) == (word & field) + one and (sum & ~field) == (word & ~field) and one != 0
    } else {
      (word & field) == field
    }
  }

  next = word +% one
  if (next & field) != 0 { next } else { none }
}

// Adds every field of two words with one addition. `tops` has the highest bit of each field.
// Returns none if any field would carry into the next.
pub fn add_all(a: u64, b: u64, tops: u64) -> u64? {
  if (carries(a, b) & tops) == 0 { a +% b } else { none }
}

// The bits that carry out when two words are added.
pub fn carries(a: u64, b: u64) -> u64 { (a & b) | ((a | b) & ~(a +% b)) }

pub proof fn add_all_adds_each_field(a: u64, b: u64, tops: u64, field: u64) {
  claim if is_marked(field, tops) and add_all(a, b, tops) is some(sum) {
    (sum & field) == (a & field) + (b & field)
  } by bits
}

// Halves every field. The shift drops each one's lowest bit into the top of the field below, where
// it's masked off.
pub fn halve_all(word: u64, tops: u64) -> u64 { (word >> 1) & ~tops }

// An empty field has 64 trailing zeros, and is taken to start at 0.
pub fn start_of(field: u64) -> Int { field.trailing_zeros() % 64 }

pub fn lowest_bit(field: u64) -> u64 {
  claim if field == 0 { result == 0 } else { result == u64(1) << field.trailing_zeros() }

  field & (0 -% field)
}

pub fn highest_bit(field: u64) -> u64 { field & ~(field >> 1) }

// A field's bits are all next to each other, so adding the lowest carries through them all.
pub fn is_field(field: u64) -> Bool { ((field +% lowest_bit(field)) & field) == 0 }

// Whether this is one of the fields that `tops` divides a word into.
pub fn is_marked(field: u64, tops: u64) -> Bool {
  is_field(field)
    and (field & tops) == highest_bit(field)
    and ((lowest_bit(field) >> 1) & ~tops) == 0
}
