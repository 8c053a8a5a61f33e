// Work on a whole table takes its words in runs of 64. It sorts a run's words into kinds, with a
// bit mask for each, and then handles one kind at a time. A branch on each word's kind would often
// be mispredicted.

import masks
import ./divisions
import ./packed
import ./spill

pub const length = 64

// A bit for each word of a run. A word that's in neither mask is under the even division.
pub data Kinds { lent: u64, spilled: u64 }

pub spec fn is_spilled(word: u64) -> Bool { spill.row_of(word) is not none }

pub spec fn is_lent(word: u64) -> Bool {
  packed.selector_of(word) != divisions.even and not is_spilled(word)
}

pub inline fn kinds_of(run: [u64]) -> Kinds {
  require run.size <= length
  claim every k in 0..length {
    has_bit(result.spilled, k) == (k < run.size and is_spilled(run[k]))
  }

  claim every k in 0..length {
    has_bit(result.lent, k) == (k < run.size and is_lent(run[k]))
  }

  var selectors = [divisions.even; length]
  if run.size == length {
    for k in 0..length { selectors[k] = packed.selector_of(run[k]) }
  } else {
    selectors = padded_selectors(run)
  }

  spilled = masks.bitmask_x64(k => selectors[k] >= spill.first_selector)
  Kinds { lent: masks.bitmask_x64(k => selectors[k] != divisions.even) & ~spilled, spilled }
}

fn padded_selectors(run: [u64]) -> [u8; length] {
  var selectors = [divisions.even; length]
  for k, word in run { selectors[k] = packed.selector_of(word) }
  selectors
}

// Calls visit with the position of each bit that's set, from the lowest.
pub inline fn each_bit(mask: u64, visit: fn(Int)) {
  var rest = mask
  while rest != 0 {
    invariant every k in 0..64 {
      has_bit(rest, k) == (has_bit(mask, k) and k >= rest.trailing_zeros())
    }

    visit(rest.trailing_zeros())
    rest = masks.clear_first_set_bit(rest)
  }
}
