// The build checks every entry of the tables, so no proof has to follow how they were made.

part of packed

// All that the tables say about one slot of one division.
data Entry { mask: u64, one: u64, start: Shift, tops: u64, borrowed: u64 }

fn is_right_entry(entry: Entry, selector: u8, slot: Slot) -> Bool {
  width = if selector < divisions.all.size { divisions.all[selector][slot] } else { 0 }
  width <= 56
    and fields.starts_at(entry.mask, entry.start)
    and entry.mask >> entry.start == (u64(1) << width) - 1
    and entry.start == fields.start_of(entry.mask)
    and entry.one == fields.lowest_bit(entry.mask)
    and (entry.mask & selector_mask) == 0
    and fields.is_marked(entry.mask, entry.tops)
    and fields.is_marked(selector_mask, entry.tops)
    and (entry.mask & ~entry.borrowed) >> entry.start <= 15
}

fn entry_in(
  column: Column,
  top_bits: [u64; 256],
  borrowed_bits: [u64; 256],
  selector: u8,
) -> Entry {
  Entry {
    mask: column.masks[selector],
    one: column.ones[selector],
    start: column.starts[selector],
    tops: top_bits[selector],
    borrowed: borrowed_bits[selector],
  }
}

spec fn is_right_slot(
  columns: Columns,
  layouts: [Layout; 256],
  top_bits: [u64; 256],
  borrowed_bits: [u64; 256],
  selector: u8,
  slot: Slot,
) -> Bool {
  opaque
  entry = entry_in(columns[slot], top_bits, borrowed_bits, selector)
  layout = layouts[selector]
  is_right_entry(entry, selector, slot)
    and layout.masks[slot] == entry.mask
    and layout.starts[slot] == entry.start
    and layout.masks[14] == 0
    and layout.masks[15] == 0
    and every other in 0..group_size {
      other == slot or (columns[other].masks[selector] & entry.mask) == 0
    }
}

fn check_slot(
  columns: Columns,
  layouts: [Layout; 256],
  top_bits: [u64; 256],
  borrowed_bits: [u64; 256],
  selector: u8,
  slot: Slot,
) -> Bool {
  claim if result {
    is_right_slot(columns, layouts, top_bits, borrowed_bits, selector, slot)
  }

  entry = entry_in(columns[slot], top_bits, borrowed_bits, selector)
  layout = layouts[selector]
  is_right_entry(entry, selector, slot)
    and layout.masks[slot] == entry.mask
    and layout.starts[slot] == entry.start
    and layout.masks[14] == 0
    and layout.masks[15] == 0
    and every other in 0..group_size {
      other == slot or (columns[other].masks[selector] & entry.mask) == 0
    }
}

// Whether each bit above a division's selector is in one of its fields.
fn is_filled(columns: Columns, selector: u8) -> Bool {
  selector >= divisions.all.size or every bit in selector_width..64 {
    any slot in 0..group_size { (columns[slot].masks[selector] >> bit) & 1 == 1 }
  }
}

spec fn are_right_tables(
  columns: Columns,
  layouts: [Layout; 256],
  top_bits: [u64; 256],
  borrowed_bits: [u64; 256],
) -> Bool {
  opaque
  every selector in 0..256 {
    is_filled(columns, u8(selector)) and every slot in 0..group_size {
      is_right_slot(columns, layouts, top_bits, borrowed_bits, u8(selector), slot)
    }
  }
}

fn check_tables(
  columns: Columns,
  layouts: [Layout; 256],
  top_bits: [u64; 256],
  borrowed_bits: [u64; 256],
) -> Bool {
  claim if result { are_right_tables(columns, layouts, top_bits, borrowed_bits) }

  for selector in 0..256 {
    if not is_filled(columns, u8(selector)) { return false }
    for slot in 0..group_size {
      if not check_slot(columns, layouts, top_bits, borrowed_bits, u8(selector), slot) {
        return false
      }
    }
  }

  true
}

spec fn mask_at(selector: u8, slot: Slot) -> u64 {
  opaque
  tables.columns[slot].masks[selector]
}

spec fn start_at(selector: u8, slot: Slot) -> Shift {
  opaque
  tables.columns[slot].starts[selector]
}

proof fn slot_is_right(selector: u8, slot: Slot) {
  claim is_right_slot(
    tables.columns, tables.layouts, tables.top_bits, tables.borrowed_bits, selector, slot,
  )
}

proof fn field_is_right(selector: u8, slot: Slot) {
  spec entry = entry_in(tables.columns[slot], tables.top_bits, tables.borrowed_bits, selector)
  claim is_right_entry(entry, selector, slot)
  claim mask_at(selector, slot) == entry.mask and start_at(selector, slot) == entry.start
}

proof fn fields_are_apart(selector: u8, slot: Slot, other: Slot) {
  require slot != other
  claim (mask_at(selector, other) & mask_at(selector, slot)) == 0

  slot_is_right(selector, slot)
  unfold is_right_slot(
    tables.columns, tables.layouts, tables.top_bits, tables.borrowed_bits, selector, slot,
  )
}

proof fn layout_is_right(selector: u8, slot: Slot) {
  spec layout = tables.layouts[selector]
  claim layout.masks[slot] == mask_at(selector, slot)
    and layout.starts[slot] == start_at(selector, slot)
  claim layout.masks[14] == 0 and layout.masks[15] == 0
}

proof fn layout_gives_counts(word: u64) {
  spec layout = tables.layouts[selector_of(word)]
  claim every slot in 0..group_size {
    (word & layout.masks[slot]) >> layout.starts[slot] == count(word, slot)
  } by {
    layout_is_right(selector_of(word), slot)
  }

  claim layout.masks[14] == 0 and layout.masks[15] == 0
}

proof fn one_field_changes(word: u64, slot: Slot, changed: u64) {
  spec field = mask_at(selector_of(word), slot)

  require (changed & ~field) == (word & ~field)

  claim selector_of(changed) == selector_of(word)
  claim every k in 0..group_size { k == slot or count(changed, k) == count(word, k) }

  fields.other_field_is_kept(word, changed, field, selector_mask)
  prove every k in 0..group_size {
    if k != slot { count(changed, k) == count(word, k) }
  } by {
    fields_are_apart(selector_of(word), k, slot)
    fields.other_field_is_kept(word, changed, field, mask_at(selector_of(word), k))
  }
}

proof fn increment_adds_one(word: u64, slot: Slot) {
  spec field = mask_at(selector_of(word), slot)
  claim if fields.increment(word, field, fields.lowest_bit(field)) is some(sum) {
    is_added_to(word, slot, 1, sum)
  }

  field_is_right(selector_of(word), slot)
  one = fields.lowest_bit(field)
  start = start_at(selector_of(word), slot)
  if fields.increment(word, field, one) is some(sum) {
    one_field_changes(word, slot, sum)
    fields.lowest_bit_counts_one(field, start)
    fields.sum_of_fields_is_sum_of_counts(word, one, sum, field, start)
  }
}

// The largest count that a field holds.
spec fn limit_at(selector: u8, slot: Slot) -> u64 {
  mask_at(selector, slot) >> start_at(selector, slot)
}

spec fn is_within_limits(selector: u8, counts: Counts) -> Bool {
  every slot in 0..group_size { counts[slot] <= limit_at(selector, slot) }
}

proof fn widths_are_limits(selector: u8, counts: Counts) {
  require selector < divisions.all.size
  claim divisions.holds(divisions.all[selector], counts) == is_within_limits(selector, counts)

  widths = divisions.all[selector]
  prove every slot in 0..group_size {
    (counts[slot].bit_width() <= widths[slot]) == (counts[slot] <= limit_at(selector, slot))
  } by {
    field_is_right(selector, slot)
  }
}

// A group is only packed while a division holds it.
pub proof fn packed_counts_fit(word: u64, counts: Counts) {
  require holds(word, counts)
  claim divisions.fits(counts)

  selector = selector_of(word)

  widths_are_limits(selector, counts)
}

// The fields before `done` have their counts, and the rest of the word is still 0.
spec fn is_packed_up_to(selector: u8, counts: Counts, done: Int, payload: u64) -> Bool {
  (payload & selector_mask) == 0 and every slot in 0..group_size {
    (payload & mask_at(selector, slot))
      == if slot < done { counts[slot] <<% start_at(selector, slot) } else { 0 }
  }
}

proof fn or_sets_one_field(payload: u64, shifted: u64, field: u64, other: u64) {
  require (shifted & ~field) == 0, (payload & field) == 0
  claim ((payload | shifted) & field) == shifted by bits
  claim if (field & other) == 0 { ((payload | shifted) & other) == (payload & other) } by bits
}

proof fn packs_next_slot(selector: u8, counts: Counts, slot: Slot, payload: u64) {
  require is_within_limits(selector, counts), is_packed_up_to(selector, counts, slot, payload)

  spec start = tables.layouts[selector].starts[slot]
  claim counts[slot] << start == counts[slot] <<% start
  claim is_packed_up_to(selector, counts, slot + 1, payload | (counts[slot] <<% start))

  field = mask_at(selector, slot)
  shifted = counts[slot] <<% start
  field_is_right(selector, slot)
  layout_is_right(selector, slot)
  fields.count_fits_in_place(counts[slot], field, start)
  or_sets_one_field(payload, shifted, field, selector_mask)
  prove every k in 0..group_size {
    if k != slot {
      ((payload | shifted) & mask_at(selector, k)) == (payload & mask_at(selector, k))
    }
  } by {
    fields_are_apart(selector, k, slot)
    or_sets_one_field(payload, shifted, field, mask_at(selector, k))
  }
}

proof fn packing_ends(selector: u8, counts: Counts, payload: u64) {
  require is_within_limits(selector, counts), is_packed_up_to(selector, counts, group_size, payload)
  claim selector_of(payload | selector) == selector
  claim every slot in 0..group_size { count(payload | selector, slot) == counts[slot] }

  prove every slot in 0..group_size { count(payload | selector, slot) == counts[slot] } by {
    field_is_right(selector, slot)
    or_sets_one_field(payload, selector, selector_mask, mask_at(selector, slot))
    fields.count_fits_in_place(counts[slot], mask_at(selector, slot), start_at(selector, slot))
  }
}

proof fn field_is_above_selector(word: u64, field: u64) {
  require (field & selector_mask) == 0
  claim ((word & ~selector_mask) & field) == (word & field) by bits
  claim ((word | ~selector_mask) & field) == field by bits
}

proof fn matching_words_add_up(a: u64, b: u64) {
  spec selector = selector_of(a)
  claim if is_packed(a)
      and selector_of(b) == selector
      and fields.add_all(a, b & ~selector_mask, tables.top_bits[selector]) is some(sum) {
    is_sum(a, b, sum)
  }

  tops = tables.top_bits[selector]
  payload = b & ~selector_mask
  if selector_of(b) == selector and fields.add_all(a, payload, tops) is some(sum) {
    prove selector_of(sum) == selector
    prove every slot in 0..group_size { count(sum, slot) == count(a, slot) + count(b, slot) } by {
      field = mask_at(selector, slot)
      field_is_right(selector, slot)
      field_is_above_selector(b, field)
      fields.add_all_adds_each_field(a, payload, tops, field)
      fields.sum_of_fields_is_sum_of_counts(a, b, sum, field, start_at(selector, slot))
    }
  }
}

proof fn fitting_words_do_not_carry(a: u64, b: u64) {
  require can_add_at_once(a, b)

  spec selector = selector_of(a)
  spec payload = b & ~selector_mask
  spec tops = tables.top_bits[selector]
  claim (fields.carries(a, payload) & tops) == 0

  // The lowest top bit to carry would have to be the selector's or a field's.
  first = fields.lowest_bit(fields.carries(a, payload) & tops)
  field_is_right(selector, 0)
  fields.fitting_sum_is_not_first_to_carry(a, payload, tops, selector_mask)
  prove every slot in 0..group_size { (first & mask_at(selector, slot)) == 0 } by {
    field = mask_at(selector, slot)
    field_is_right(selector, slot)
    field_is_above_selector(b, field)
    prove field_can_take(a, slot, count(b, slot))
    fields.fitting_counts_fit_in_place(a, payload, field, start_at(selector, slot))
    fields.fitting_sum_is_not_first_to_carry(a, payload, tops, field)
  }

  fields_fill_word(selector, first)
}

proof fn fields_fill_word(selector: u8, bits: u64) {
  require (bits & selector_mask) == 0
  require every slot in 0..group_size { (bits & mask_at(selector, slot)) == 0 }
  require selector < divisions.all.size
  claim bits == 0

  if bits != 0 {
    bit = bits.trailing_zeros()
    prove every slot in 0..group_size {
      not has_bit(tables.columns[slot].masks[selector], bit)
    } by {
      field_is_right(selector, slot)
    }
  }
}

proof fn full_word_gives_limits(word: u64) {
  claim every slot in 0..group_size {
    count(word | ~selector_mask, slot) == limit_at(selector_of(word), slot)
  }
}

proof fn shift_halves_counts(word: u64, halved: u64) {
  spec selector = selector_of(word)
  spec payload = fields.halve_all(word & ~selector_mask, tables.top_bits[selector])

  require halved == u64(selector) | payload

  claim selector_of(halved) == selector
  claim every slot in 0..group_size { count(halved, slot) == count(word, slot) / 2 }

  tops = tables.top_bits[selector]
  prove selector_of(halved) == selector
  prove every slot in 0..group_size { count(halved, slot) == count(word, slot) / 2 } by {
    field = mask_at(selector, slot)
    field_is_right(selector, slot)
    field_is_above_selector(word, field)
    or_sets_one_field(payload, selector, selector_mask, field)
    fields.halve_all_halves_each_count(word & ~selector_mask, tops, field, start_at(selector, slot))
  }
}

proof fn even_fields_are_nibbles(slot: Slot) {
  claim mask_at(divisions.even, slot) == u64(15) << (selector_width + even_width * slot)

  claim start_at(divisions.even, slot) == selector_width + even_width * slot
  claim limit_at(divisions.even, slot) == 15
}

proof fn unborrowed_count_is_small(word: u64, field: u64, start: Shift, borrowed: u64) {
  require (word & borrowed) == 0
  claim (word & field) >> start <= (field & ~borrowed) >> start by bits
}

proof fn unborrowed_counts_are_even(word: u64) {
  spec selector = selector_of(word)

  require (word & tables.borrowed_bits[selector]) == 0

  claim every slot in 0..group_size { count(word, slot) <= limit_at(divisions.even, slot) } by {
    field_is_right(selector, slot)
    even_fields_are_nibbles(slot)
    unborrowed_count_is_small(
      word,
      mask_at(selector, slot),
      start_at(selector, slot),
      tables.borrowed_bits[selector],
    )
  }
}

proof fn even_test_is_carry_test(a: u64, b: u64) {
  spec both_are_even = selector_of(a) == divisions.even and selector_of(b) == divisions.even
  claim (((a | b) & selector_mask) == 0) == both_are_even by bits
  claim if both_are_even { (b & ~selector_mask) == b } by bits
  claim tables.top_bits[divisions.even] == even_tops
}

spec fn nibble(word: u64, k: Int) -> u64 {
  require 0 <= k < 16

  (word >> (4 * k)) & 15
}

proof fn even_counts_are_nibbles(word: u64) {
  require selector_of(word) == divisions.even
  claim every slot in 0..group_size { count(word, slot) == nibble(word, slot + 2) } by {
    even_fields_are_nibbles(slot)
  }
}

spec fn quarter(word: u64, k: Int) -> u64 {
  require 0 <= k < 4

  (word >> (16 * k)) & 0xffff
}

spec fn sum_of_quarters(word: u64) -> Int {
  quarter(word, 0) + quarter(word, 1) + quarter(word, 2) + quarter(word, 3)
}

spec fn has_small_quarters(sums: u64, words: Int) -> Bool {
  every k in 0..4 { quarter(sums, k) <= 60 * words }
}

proof fn quarter_sums_add_nibbles(word: u64) {
  claim every k in 0..4 {
    quarter(quarter_sums(word), k)
      == nibble(word, 4 * k)
        + nibble(word, 4 * k + 1)
        + nibble(word, 4 * k + 2)
        + nibble(word, 4 * k + 3)
  } by bits
}

proof fn quarter_sums_add_counts(word: u64) {
  require selector_of(word) == divisions.even
  claim sum_of_quarters(quarter_sums(word)) == sum_of(word)

  quarter_sums_add_nibbles(word)
  even_counts_are_nibbles(word)
  prove nibble(word, 0) == 0 and nibble(word, 1) == 0
}

proof fn small_quarters_do_not_carry(a: u64, b: u64) {
  require every k in 0..4 { quarter(a, k) < 0x8000 and quarter(b, k) < 0x8000 }
  claim a + b == a +% b
  claim every k in 0..4 { quarter(a +% b, k) == quarter(a, k) + quarter(b, k) }
}

proof fn quarters_gain_word(sums: u64, done: Int, word: u64) {
  spec gain = quarter_sums(if (word & selector_mask) == divisions.even { word } else { 0 })

  require done < 64, has_small_quarters(sums, done)

  claim sums + gain == sums +% gain and has_small_quarters(sums +% gain, done + 1)
  claim sum_of_quarters(sums +% gain) == sum_of_quarters(sums) + sum_if_even(word)

  quarter_sums_add_nibbles(word)
  small_quarters_do_not_carry(sums, gain)
  if selector_of(word) == divisions.even { quarter_sums_add_counts(word) }
}

proof fn product_adds_quarters(sums: u64) {
  require has_small_quarters(sums, 64)
  claim (sums *% 0x0001_0001_0001_0001) >> 48 == sum_of_quarters(sums)
}

pub proof fn zero_word_is_zeros() {
  claim is_packed(0) and every slot in 0..group_size { count(0, slot) == 0 }
}

pub proof fn counts_are_small(word: u64, slot: Slot) {
  claim count(word, slot) < 1 << 56

  field_is_right(selector_of(word), slot)
  fields.shift_loses_nothing(
    word,
    mask_at(selector_of(word), slot),
    start_at(selector_of(word), slot),
  )
}

proof fn all_counts_are_small(word: u64) {
  claim every slot in 0..group_size { count(word, slot) < 1 << 56 } by {
    counts_are_small(word, slot)
  }
}

// A word that's seven bytes moved up past the even selector has a pair of counts in each.
pub proof fn bytes_are_pairs(bytes: u64, slot: Slot) {
  claim selector_of(bytes <<% 8) == divisions.even
  claim count(bytes <<% 8, slot)
    == if slot % 2 == 0 { byte_of(bytes, slot / 2) % 16 } else { byte_of(bytes, slot / 2) / 16 }

  even_counts_are_nibbles(bytes <<% 8)
  prove nibble(bytes <<% 8, slot + 2)
    == if slot % 2 == 0 { byte_of(bytes, slot / 2) % 16 } else { byte_of(bytes, slot / 2) / 16 }
}

proof fn same_counts_have_same_bits(a: u64, b: u64, field: u64, start: Shift) {
  require fields.starts_at(field, start), (a & field) >> start == (b & field) >> start
  claim ((a ^ b) & field) == 0 by bits
}

proof fn own_division_holds(word: u64) {
  require is_packed(word)
  claim divisions.holds(divisions.all[selector_of(word)], counts_in(word))

  prove every slot in 0..group_size { count(word, slot) <= limit_at(selector_of(word), slot) }

  widths_are_limits(selector_of(word), counts_in(word))
}

// This is why equal tables save to the same bytes.
pub proof fn first_word_is_unique(a: u64, b: u64) {
  require is_first(a), is_first(b), counts_in(a) == counts_in(b)
  claim a == b

  selector = selector_of(a)
  own_division_holds(a)
  own_division_holds(b)
  prove selector_of(b) == selector
  prove every slot in 0..group_size { ((a ^ b) & mask_at(selector, slot)) == 0 } by {
    field_is_right(selector, slot)
    prove count(a, slot) == count(b, slot)
    same_counts_have_same_bits(a, b, mask_at(selector, slot), start_at(selector, slot))
  }

  fields_fill_word(selector, a ^ b)
}

pub proof fn only_zero_word_is_zeros(word: u64) {
  require is_first(word)
  claim (word == 0) == (counts_in(word) == [0; group_size])

  if counts_in(word) == [0; group_size] { first_word_is_unique(word, 0) }
}
