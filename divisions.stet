// The ways that a word's payload, which is the 56 bits above its selector, can be divided among its
// 14 counters, and the search for one that holds a group's counts.

part proofs/divisions

pub const group_size = 14
pub const even_width = 4
const payload_width = group_size * even_width
pub const selector_width = 64 - payload_width

// A counter's position in its group.
pub type Slot = Int where 0 <= it < group_size

// A group's counts, outside any word.
pub type Counts = [u64; group_size]

// A group's counts as a vector, whose last two lanes are 0. A lane that's `full_lane` stands for
// that count or any larger one.
pub type Lanes = [u16; 16]
pub const full_lane: u16 = 0xffff

pub spec fn are_lanes_of(lanes: Lanes, counts: Counts) -> Bool {
  lanes[14] == 0
    and lanes[15] == 0
    and every slot in 0..group_size { lanes[slot] == min(counts[slot], u64(full_lane)) }
}

// How many bits each counter gets.
pub type Widths = [u8; group_size]

// A division's selector is its position here. The even one is first, so a word of 0 is all zeros.
// Saved tables have these selectors too, so a change to the list needs a new version of the format.
pub const all: List<Widths> = list_divisions()
pub const even: u8 = 0

fn list_divisions() -> List<Widths> {
  var list: List<Widths> = [[u8(even_width); group_size]]

  // One busy counter, which can take the whole word.
  for slot in 0..group_size {
    for narrow in reverse 0..even_width { list.push(lend_to([slot], narrow)) }
  }

  // Any two busy counters.
  for second in 0..group_size {
    for first in 0..second { list.push(lend_to([first, second], 3)) }
  }

  // A run of busy neighbors, such as the lines of a loop.
  for length in 3..=7 {
    for start in 0..=group_size - length {
      run = List.filled_by(length, i => start + i)
      for narrow in [3, 1] { list.push(lend_to(run, narrow)) }
    }
  }

  list
}

// Leaves the other counters `narrow` bits each, and deals the rest out to the borrowers in turn.
fn lend_to(borrowers: [Int], narrow: Int) -> Widths {
  var widths = [u8(narrow); group_size]
  for bit in 0..payload_width - narrow * group_size { widths[borrowers[bit % borrowers.size]] += 1 }

  widths
}

// A bit for each selector.
type SelectorSet = [u64; 4]

// sets[bits][slot] is the divisions that give that slot at least that many bits.
type WidthIndex { sets: [[SelectorSet; group_size]; 65] }
  claim is_right_index(@sets)

const wide_enough: WidthIndex = index_by_width()

fn index_by_width() -> WidthIndex {
  var sets = [[[u64(0); 4]; group_size]; 65]
  for selector, widths in all {
    for slot, width in widths {
      for bits in 0..=Int(width) { sets[bits][slot][selector / 64] |= u64(1) << (selector % 64) }
    }
  }

  if not check_index(sets) { panic("the index doesn't match the divisions") }
  WidthIndex { sets }
}

// Returns the selector of the first division that holds these counts. It tries them all at once, by
// intersecting the sets that suit each counter.
pub fn first_holding(counts: Counts) -> u8? {
  claim (result is not none) == fits(counts)
  claim if result is some(selector) { selector < all.size and holds(all[selector], counts) }
  claim if result is some(selector) {
    every earlier in 0..Int(selector) { not holds(all[earlier], counts) }
  }

  var suitable = [u64.max_value(); 4]
  for slot in 0..group_size {
    invariant every selector: u8 {
      has_selector(suitable, selector)
        == (every k in 0..slot { gives(selector, k, counts[k].bit_width()) })
    }

    proof index_is_right(counts[slot].bit_width(), slot)
    set = wide_enough.sets[counts[slot].bit_width()][slot]
    for k in 0..4 { suitable[k] &= set[k] }
  }

  for k in 0..4 {
    if suitable[k] != 0 { return u8(64 * k + suitable[k].trailing_zeros()) }
  }

  none
}

pub spec fn holds(widths: Widths, counts: Counts) -> Bool {
  every slot in 0..group_size { counts[slot].bit_width() <= widths[slot] }
}

// Whether any division holds these counts.
pub spec fn fits(counts: Counts) -> Bool {
  opaque
  any selector in 0..all.size { holds(all[selector], counts) }
}

// This is why a spilled group can be added to without a search.
pub proof fn smaller_counts_fit(smaller: Counts, larger: Counts) {
  require every slot in 0..group_size { smaller[slot] <= larger[slot] }
  claim if fits(larger) { fits(smaller) }
}
