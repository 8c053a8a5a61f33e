// A group that's packed into one word. The low byte is the selector of a division, and the 56 bits
// above it are that division's fields, with slot 0 lowest.

import ./divisions { Counts, Lanes, Slot, even_width, group_size, selector_width }
import ./fields { Shift }

part proofs/packed

const selector_mask: u64 = (1 << selector_width) - 1

// Where one slot's field is, for each selector. A selector that isn't a division's has an empty
// field.
//
// The tables are arranged by slot, since a counter's slot is known long before its word arrives
// from memory. The less work that waits for a word, the more words the processor fetches at once.
data Column { masks: [u64; 256], ones: [u64; 256], starts: [Shift; 256] }

type Columns = [Column; group_size]

fn list_columns() -> Columns {
  var list = [Column { masks: [0; 256], ones: [0; 256], starts: [0; 256] }; group_size]
  for selector, widths in divisions.all {
    var start = selector_width
    for slot, width in widths {
      if width == 0 { continue }
      list[slot].masks[selector] = fields.mask(start, width)
      list[slot].ones[selector] = u64(1) << start
      list[slot].starts[selector] = u8(start)
      start += width
    }
  }

  list
}

// The same fields arranged by division, for vector code that reads a whole word.
data Layout { masks: [u64; 16], starts: [Shift; 16] }

fn list_layouts(columns: Columns) -> [Layout; 256] {
  var list = [Layout { masks: [0; 16], starts: [0; 16] }; 256]
  for selector in 0..256 {
    for slot, column in columns {
      list[selector].masks[slot] = column.masks[selector]
      list[selector].starts[slot] = column.starts[selector]
    }
  }

  list
}

fn mask_of_each_field(columns: Columns, initial: u64, part: fn(u64) -> u64) -> [u64; 256] {
  var masks = [initial; 256]
  for column in columns {
    for selector, field in column.masks { masks[selector] |= part(field) }
  }

  masks
}

type Tables {
  columns: Columns,
  layouts: [Layout; 256],

  // For each division, the highest bit of every field, and of the selector.
  top_bits: [u64; 256],

  // For each division, the bits that its fields have beyond their first four.
  borrowed_bits: [u64; 256],
}
  claim are_right_tables(@columns, @layouts, @top_bits, @borrowed_bits)

const tables: Tables = make_tables()
const even_tops: u64 = tables.top_bits[divisions.even]

fn make_tables() -> Tables {
  columns = list_columns()
  layouts = list_layouts(columns)
  top_bits = mask_of_each_field(columns, 0x80, fields.highest_bit)
  borrowed_bits = mask_of_each_field(columns, 0, field => field & (field <<% even_width))
  if not check_tables(columns, layouts, top_bits, borrowed_bits) {
    panic("the tables don't match the divisions")
  }

  Tables { columns, layouts, top_bits, borrowed_bits }
}

pub fn selector_of(word: u64) -> u8 { u8.wrap(word) }

// Whether the word's selector is a division's.
pub spec fn is_packed(word: u64) -> Bool { selector_of(word) < divisions.all.size }

// What a counter reads, as `get` claims.
pub spec fn count(word: u64, slot: Slot) -> u64 {
  opaque
  (word & mask_at(selector_of(word), slot)) >> start_at(selector_of(word), slot)
}

pub spec fn counts_in(word: u64) -> Counts {
  opaque

  claim every slot in 0..group_size { result[slot] == count(word, slot) }

  var counts = [u64(0); group_size]
  for slot in 0..group_size { counts[slot] = count(word, slot) }
  counts
}

// Whether this is a packed word with just these counts.
pub spec fn holds(word: u64, counts: Counts) -> Bool {
  is_packed(word) and every slot in 0..group_size { count(word, slot) == counts[slot] }
}

// Whether this word is under the first division that holds its counts.
pub spec fn is_first(word: u64) -> Bool {
  opaque
  is_packed(word) and every earlier in 0..Int(selector_of(word)) {
    not divisions.holds(divisions.all[earlier], counts_in(word))
  }
}

// Returns none if no division holds these counts.
pub simd fn pack(counts: Counts) -> u64? {
  claim (result is not none) == divisions.fits(counts)
  claim if result is some(word) { holds(word, counts) and is_first(word) }

  selector = try divisions.first_holding(counts)
  proof widths_are_limits(selector, counts)
  pack_under(selector, counts)
}

inline fn pack_under(selector: u8, counts: Counts) -> u64 {
  proved require is_within_limits(selector, counts)
  claim selector_of(result) == selector
  claim every slot in 0..group_size { count(result, slot) == counts[slot] }

  var payload = u64(0)
  for slot in 0..group_size {
    // No count reaches past its own field, so the later fields are still 0.
    invariant is_packed_up_to(selector, counts, slot, payload)

    proof packs_next_slot(selector, counts, slot, payload)
    payload |= counts[slot] << tables.layouts[selector].starts[slot]
  }

  proof packing_ends(selector, counts, payload)

  payload | selector
}

pub inline fn unpack(word: u64) -> Counts {
  claim every slot in 0..group_size { result[slot] == count(word, slot) }

  proof layout_gives_counts(word)
  layout = tables.layouts[selector_of(word)]
  var counts = [u64(0); group_size]
  for slot in 0..group_size {
    counts[slot] = (word & layout.masks[slot]) >> layout.starts[slot]
  }

  counts
}

// Returns the word that `pack` gives for a packed word's counts. Adding and halving keep a division
// that still holds them, which needn't be the first.
internal inline fn repack(word: u64) -> u64 {
  proved require is_packed(word)
  claim never panics
  claim is_first(result) and counts_in(result) == counts_in(word)
  claim if is_first(word) { result == word } by { first_word_is_unique(word, result) }

  if selector_of(word) == divisions.even { return word }
  proof packed_counts_fit(word, counts_in(word))
  pack(unpack(word)) else panic("a word's own division holds its counts")
}

pub inline fn lanes(word: u64) -> Lanes {
  claim divisions.are_lanes_of(result, counts_in(word))

  proof layout_gives_counts(word)
  layout = tables.layouts[selector_of(word)]
  var counts = [u16(0); 16]
  for k in 0..16 {
    counts[k] = u16(min((word & layout.masks[k]) >> layout.starts[k], u64(divisions.full_lane)))
  }

  counts
}

// The same, for a word under the even division. Each of its bytes holds a pair of counts.
pub inline fn even_lanes(word: u64) -> Lanes {
  claim if selector_of(word) == divisions.even {
    every slot in 0..group_size { result[slot] == count(word, slot) }
  }

  claim result[14] == 0 and result[15] == 0

  var pairs = [u32(0); 8], counts = [u16(0); 16]
  bytes = (word >> selector_width).le_bytes()

  // A byte's second count is at bit 4, so a shift by 12 takes it to bit 16, where the next lane
  // starts. The mask keeps one count in each of the two lanes.
  for k in 0..8 {
    pairs[k] = (u32(bytes[k]) | (u32(bytes[k]) << 12)) & 0x000f_000f
  }

  for k in 0..16 { counts[k] = u16.wrap(pairs[k / 2] >> (16 * (k % 2))) }
  prove every slot in 0..group_size { counts[slot] == nibble(word, slot + 2) }
  proof if selector_of(word) == divisions.even { even_counts_are_nibbles(word) }
  counts
}

pub fn get(word: u64, slot: Slot) -> u64 {
  claim result == count(word, slot)

  proof field_is_right(selector_of(word), slot)
  (word & field_of(word, slot)) >> tables.columns[slot].starts[selector_of(word)]
}

// Whether `sum` is the word with an amount added to one counter, and to no other.
pub spec fn is_added_to(word: u64, slot: Slot, amount: u64, sum: u64) -> Bool {
  selector_of(sum) == selector_of(word) and every k in 0..group_size {
    count(sum, k) == count(word, k) + if k == slot { amount } else { 0 }
  }
}

// Whether a counter's field is wide enough for this much more.
pub spec fn field_can_take(word: u64, slot: Slot, amount: u64) -> Bool {
  opaque
  count(word, slot) + amount <= limit_at(selector_of(word), slot)
}

// Adds to a counter where it is. Returns none if its field is too narrow for the sum.
pub fn add(word: u64, slot: Slot, amount: u64) -> u64? {
  claim if result is some(sum) { is_added_to(word, slot, amount, sum) }
  claim (result is not none) == field_can_take(word, slot, amount)

  prove every sum: u64 {
    if fields.add(word, field_of(word, slot), amount) returns some(added) and added == sum {
      is_added_to(word, slot, amount, sum)
    }
  } by {
    field_is_right(selector_of(word), slot)
    one_field_changes(word, slot, sum)
  }

  proof field_is_right(selector_of(word), slot)
  prove fields.get(word, field_of(word, slot)) == count(word, slot)
  prove fields.get(field_of(word, slot), field_of(word, slot)) == limit_at(selector_of(word), slot)
  fields.add(word, field_of(word, slot), amount)
}

pub fn increment(word: u64, slot: Slot) -> u64? {
  claim if result is some(sum) { is_added_to(word, slot, 1, sum) }
  claim (result is not none) == field_can_take(word, slot, 1)

  proof field_is_right(selector_of(word), slot)
  proof increment_adds_one(word, slot)
  fields.increment(word, field_of(word, slot), tables.columns[slot].ones[selector_of(word)])
}

fn field_of(word: u64, slot: Slot) -> u64 { tables.columns[slot].masks[selector_of(word)] }

// Whether all three words are packed, and each count of `sum` is the other two's added up.
pub spec fn is_sum(a: u64, b: u64, sum: u64) -> Bool {
  is_packed(a)
    and is_packed(b)
    and is_packed(sum)
    and every slot in 0..group_size { count(sum, slot) == count(a, slot) + count(b, slot) }
}

// Whether two groups have the same division, and it holds their sums.
pub spec fn can_add_at_once(a: u64, b: u64) -> Bool {
  opaque
  is_packed(a)
    and selector_of(a) == selector_of(b)
    and every slot in 0..group_size { field_can_take(a, slot, count(b, slot)) }
}

// Adds two groups with one addition. Returns none if their divisions differ, if a field would carry
// into the next, or if the words aren't packed.
pub fn add_matching(a: u64, b: u64) -> u64? {
  claim if result is some(sum) { is_sum(a, b, sum) }
  claim if can_add_at_once(a, b) { result is not none }

  if selector_of(a) != selector_of(b) or selector_of(a) >= divisions.all.size { return none }
  proof matching_words_add_up(a, b)
  proof if can_add_at_once(a, b) { fitting_words_do_not_carry(a, b) }
  fields.add_all(a, b & ~selector_mask, tables.top_bits[selector_of(a)])
}

// `add_matching` for the even division, in a form that a loop can be vectorized with. Returns the
// word and what's still to be added to it, which is either the sum and 0, or `a` and `b`.
pub fn add_if_even(a: u64, b: u64) -> (u64, u64) {
  claim result == (a, b) or (result.1 == 0 and is_sum(a, b, result.0))
  claim result
    == if selector_of(a) == divisions.even and add_matching(a, b) is some(sum) {
      (sum, 0)
    } else {
      (a, b)
    }

  proof matching_words_add_up(a, b)
  proof even_test_is_carry_test(a, b)
  fits = (((a | b) & selector_mask) | (fields.carries(a, b) & even_tops)) == 0
  (if fits { a +% b } else { a }, if fits { 0 } else { b })
}

// Adds a group to a packed one, whatever their divisions are. Returns none if the addend isn't
// packed, or if no division holds the sums.
pub inline fn add_words(word: u64, addend: u64) -> u64? {
  claim if is_packed(word) and result is some(sum) { is_sum(word, addend, sum) }
  claim if can_add_at_once(word, addend) { result is not none and unpack never called }

  if add_matching(word, addend) is some(sum) { return sum }
  if selector_of(addend) >= divisions.all.size { return none }
  var sums = unpack(word)
  amounts = unpack(addend)
  proof all_counts_are_small(word)
  for slot in 0..group_size { sums[slot] += amounts[slot] }

  // The word's own division usually still holds them, which saves a search.
  limits = unpack(word | ~selector_mask)
  var excess = u64(0)
  for slot in 0..group_size {
    invariant if excess == 0 {
      every k in 0..slot { sums[k] <= limits[k] }
    }

    excess |= sums[slot] & ~limits[slot]
  }

  proof full_word_gives_limits(word)
  if excess == 0 { pack_under(selector_of(word), sums) } else { pack(sums) }
}

pub spec fn is_half(word: u64, half: u64) -> Bool {
  (not is_packed(word) or is_packed(half))
    and every slot in 0..group_size { count(half, slot) == count(word, slot) / 2 }
}

// Halves every count, rounding down. The group goes back to the even division if it can, since
// that's the likeliest to match another table's.
pub inline fn halve(word: u64) -> u64 {
  claim is_half(word, result)

  selector = selector_of(word)
  halved = u64(selector) | fields.halve_all(word & ~selector_mask, tables.top_bits[selector])
  proof shift_halves_counts(word, halved)
  if selector == divisions.even or (halved & tables.borrowed_bits[selector]) != 0 { return halved }
  proof unborrowed_counts_are_even(halved)
  pack_under(divisions.even, unpack(halved))
}

// Halves a word under the even division, and returns any other as it is.
pub fn halve_if_even(word: u64) -> u64 {
  claim result == if selector_of(word) == divisions.even { halve(word) } else { word }
  claim if selector_of(word) == divisions.even { is_half(word, result) } else { result == word }

  if (word & selector_mask) == divisions.even { fields.halve_all(word, even_tops) } else { word }
}

// The sum of what a word's counters read.
pub spec fn sum_of(word: u64) -> Int {
  opaque
  range_list(0, group_size).sum(slot => count(word, slot))
}

pub inline fn total(word: u64) -> u64 {
  claim never panics
  claim result == sum_of(word)

  proof all_counts_are_small(word)
  unpack(word).sum()
}

pub spec fn sum_if_even(word: u64) -> Int {
  if selector_of(word) == divisions.even { sum_of(word) } else { 0 }
}

// Returns the total of those words that are under the even division.
pub inline fn even_total(words: [u64]) -> u64 {
  require words.size <= 64
  claim result == words.sum(word => sum_if_even(word))

  // Each quarter of `sums` gains at most 60 from a word, so none carries into the next. The
  // multiplication adds them up in the top one.
  var sums = u64(0)
  for done, word in words {
    invariant sum_of_quarters(sums) == words[..done].sum(earlier => sum_if_even(earlier))

    proof quarters_gain_word(sums, done, word)
    sums += quarter_sums(if (word & selector_mask) == divisions.even { word } else { 0 })
  }

  proof product_adds_quarters(sums)
  (sums *% 0x0001_0001_0001_0001) >> 48
}

// Adds up the four nibbles in each quarter of a word.
fn quarter_sums(word: u64) -> u64 {
  pairs = (word & 0x0f0f_0f0f_0f0f_0f0f) + ((word >> 4) & 0x0f0f_0f0f_0f0f_0f0f)
  (pairs + (pairs >> 8)) & 0x00ff_00ff_00ff_00ff
}
