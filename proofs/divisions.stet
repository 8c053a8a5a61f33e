// The build compares every bit of `wide_enough` with the list of divisions, so no proof has to
// follow how either was made.

part of divisions

fn has_selector(set: SelectorSet, selector: u8) -> Bool {
  (set[selector / 64] >> (selector % 64)) & 1 == 1
}

// Whether this is a division that gives the slot at least that many bits.
fn gives(selector: u8, slot: Slot, bits: Int) -> Bool {
  selector < all.size and bits <= all[selector][slot]
}

spec fn is_right_set(set: SelectorSet, slot: Slot, bits: Int) -> Bool {
  opaque
  every selector: u8 { has_selector(set, selector) == gives(selector, slot, bits) }
}

fn check_set(set: SelectorSet, slot: Slot, bits: Int) -> Bool {
  claim if result { is_right_set(set, slot, bits) }

  for selector in 0..256 {
    if has_selector(set, u8(selector)) != gives(u8(selector), slot, bits) { return false }
  }

  true
}

spec fn is_right_index(sets: [[SelectorSet; group_size]; 65]) -> Bool {
  every bits in 0..65 {
    every slot in 0..group_size { is_right_set(sets[bits][slot], slot, bits) }
  }
}

fn check_index(sets: [[SelectorSet; group_size]; 65]) -> Bool {
  claim if result { is_right_index(sets) }

  for bits in 0..65 {
    for slot in 0..group_size {
      if not check_set(sets[bits][slot], slot, bits) { return false }
    }
  }

  true
}

proof fn index_is_right(bits: Int, slot: Slot) {
  require 0 <= bits <= 64
  claim every selector: u8 {
    has_selector(wide_enough.sets[bits][slot], selector) == gives(selector, slot, bits)
  }
}
