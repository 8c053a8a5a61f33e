// The build checks every entry of the tables, so no proof has to follow how they were made.

part of packed

// All that the tables say about one slot of one division.
data Entry { mask: u64, one: u64, start: Shift, tops: u64, borrowed: u64 }

fn is_right_entry(entry: Entry, selector: u8, slot: Slot) -> Bool {
  width = if selector < divisions.all.size { divisions.all[selector][slot] } else { 0 }
  width <= 56
    and fields.starts_at(entry.mask, entry.start)
    and entry.mask >> entry.start == (u64(1) << width) - 1
    and entry.start == fields.start_of(entry.mask)
    and entry.one == fields.lowest_bit(entry.mask)
    and (entry.mask & selector_mask) == 0
    and fields.is_marked(entry.mask, entry.tops)
    and fields.is_marked(selector_mask, entry.tops)
    and (entry.mask & ~entry.borrowed) >> entry.start <= 15
}

fn entry_in(
  column: Column,
  top_bits: [u64; 256],
  borrowed_bits: [u64; 256],
  selector: u8,
) -> Entry {
  Entry {
    mask: column.masks[selector],
    one: column.ones[selector],
    start: column.starts[selector],
    tops: top_bits[selector],
    borrowed: borrowed_bits[selector],
  }
}

spec fn is_right_slot(
  columns: Columns,
  layouts: [Layout; 256],
  top_bits: [u64; 256],
  borrowed_bits: [u64; 256],
  selector: u8,
  slot: Slot,
) -> Bool {
  opaque
  entry = entry_in(columns[slot], top_bits, borrowed_bits, selector)
  layout = layouts[selector]
  is_right_entry(entry, selector, slot)
    and layout.masks[slot] == entry.mask
    and layout.starts[slot] == entry.start
    and layout.masks[14] == 0
    and layout.masks[15] == 0
    and every other in 0..group_size {
      other == slot or (columns[other].masks[selector] & entry.mask) == 0
    }
}

fn check_slot(
  columns: Columns,
  layouts: [Layout; 256],
  top_bits: [u64; 256],
  borrowed_bits: [u64; 256],
  selector: u8,
  slot: Slot,
) -> Bool {
  claim if result {
    is_right_slot(columns, layouts, top_bits, borrowed_bits, selector, slot)
  }

  entry = entry_in(columns[slot], top_bits, borrowed_bits, selector)
  layout = layouts[selector]
  is_right_entry(entry, selector, slot)
    and layout.masks[slot] == entry.mask
    and layout.starts[slot] == entry.start
    and layout.masks[14] == 0
    and layout.masks[15] == 0
    and every other in 0..group_size {
      other == slot or (columns[other].masks[selector] & entry.mask) == 0
    }
}

spec fn are_right_tables(
  columns: Columns,
  layouts: [Layout; 256],
  top_bits: [u64; 256],
  borrowed_bits: [u64; 256],
) -> Bool {
  opaque
  every selector in 0..256 {
    every slot in 0..group_size {
      is_right_slot(columns, layouts, top_bits, borrowed_bits, u8(selector), slot)
    }
  }
}

fn check_tables(
  columns: Columns,
  layouts: [Layout; 256],
  top_bits: [u64; 256],
  borrowed_bits: [u64; 256],
) -> Bool {
  claim if result { are_right_tables(columns, layouts, top_bits, borrowed_bits) }

  for selector in 0..256 {
    for slot in 0..group_size {
      if not check_slot(columns, layouts, top_bits, borrowed_bits, u8(selector), slot) {
        return false
      }
    }
  }

  true
}

spec fn mask_at(selector: u8, slot: Slot) -> u64 {
  opaque
  tables.columns[slot].masks[selector]
}

spec fn start_at(selector: u8, slot: Slot) -> Shift {
  opaque
  tables.columns[slot].starts[selector]
}

proof fn slot_is_right(selector: u8, slot: Slot) {
  claim is_right_slot(
    tables.columns, tables.layouts, tables.top_bits, tables.borrowed_bits, selector, slot,
  )

  unfold are_right_tables(tables.columns, tables.layouts, tables.top_bits, tables.borrowed_bits)
}

proof fn field_is_right(selector: u8, slot: Slot) {
  spec entry = entry_in(tables.columns[slot], tables.top_bits, tables.borrowed_bits, selector)
  claim is_right_entry(entry, selector, slot)
  claim mask_at(selector, slot) == entry.mask and start_at(selector, slot) == entry.start

  slot_is_right(selector, slot)
  unfold is_right_slot(
    tables.columns, tables.layouts, tables.top_bits, tables.borrowed_bits, selector, slot,
  )
}

proof fn fields_are_apart(selector: u8, slot: Slot, other: Slot) {
  require slot != other
  claim (mask_at(selector, other) & mask_at(selector, slot)) == 0

  slot_is_right(selector, slot)
  unfold is_right_slot(
    tables.columns, tables.layouts, tables.top_bits, tables.borrowed_bits, selector, slot,
  )
}

proof fn layout_is_right(selector: u8, slot: Slot) {
  spec layout = tables.layouts[selector]
  claim layout.masks[slot] == mask_at(selector, slot)
    and layout.starts[slot] == start_at(selector, slot)
  claim layout.masks[14] == 0 and layout.masks[15] == 0

  slot_is_right(selector, slot)
  unfold is_right_slot(
    tables.columns, tables.layouts, tables.top_bits, tables.borrowed_bits, selector, slot,
  )
}

proof fn layout_gives_counts(word: u64) {
  spec layout = tables.layouts[selector_of(word)]
  claim every slot in 0..group_size {
    (word & layout.masks[slot]) >> layout.starts[slot] == count(word, slot)
  } by {
    layout_is_right(selector_of(word), slot)
  }

  claim layout.masks[14] == 0 and layout.masks[15] == 0 by { layout_is_right(selector_of(word), 0) }
}

proof fn one_field_changes(word: u64, slot: Slot, changed: u64) {
  spec field = mask_at(selector_of(word), slot)

  require (changed & ~field) == (word & ~field)

  claim selector_of(changed) == selector_of(word)
  claim every k in 0..group_size { k == slot or count(changed, k) == count(word, k) }

  field_is_right(selector_of(word), slot)
  fields.other_field_is_kept(word, changed, field, selector_mask)
  prove selector_of(changed) == selector_of(word)
  prove every k in 0..group_size {
    if k != slot { count(changed, k) == count(word, k) }
  } by {
    fields_are_apart(selector_of(word), k, slot)
    fields.other_field_is_kept(word, changed, field, mask_at(selector_of(word), k))
  }
}

proof fn increment_adds_one(word: u64, slot: Slot) {
  spec field = mask_at(selector_of(word), slot)
  claim if fields.increment(word, field, fields.lowest_bit(field)) is some(sum) {
    is_added_to(word, slot, 1, sum)
  }

  field_is_right(selector_of(word), slot)
  one = fields.lowest_bit(field)
  start = start_at(selector_of(word), slot)
  if fields.increment(word, field, one) is some(sum) {
    one_field_changes(word, slot, sum)
    fields.lowest_bit_counts_one(field, start)
    fields.sum_of_fields_is_sum_of_counts(word, one, sum, field, start)
  }
}
