expect pack([0; 14]) == 0
expect pack([1, 2, 3, 4, 5, 6, 7, 8, 9, 10, 11, 12, 13, 15]) == 0xfdcb_a987_6543_2100
expect pack([0x1_ffff, 0, 0, 0, 0, 0, 0, 0, 0, 0, 0, 0, 0, 7]) == 0xe000_0000_01ff_ff01
expect pack([16; 14]) is none

const payload_mask: u64 = 0xffff_ffff_ffff_ff00

// Generated numbers tend to be small, so the multiplication spreads their bits over the word.
fn word_of(selector: Int, seed: u64) -> u64 {
  u64(selector) | ((seed *% 0x9e37_79b9_7f4a_7c15) & payload_mask)
}

// Reads a word as a number in mixed radix, without any masks.
fn digits(word: u64) -> Counts {
  var counts = [u64(0); 14], rest = word / 256
  for slot, width in divisions.all[Int(word % 256)] {
    counts[slot] = rest % u64(2).pow(width)
    rest /= u64(2).pow(width)
  }

  counts
}

type Selector = Int where 0 <= it < 248

test "a word's counts survive being packed again" (selector: Selector, seed: u64) {
  word = word_of(selector, seed)
  expect unpack(word) == digits(word)
  expect pack(digits(word)) is some(again) and digits(again) == digits(word)
}

test "every field fills to its brim and no further, without touching the others" {
  for selector, widths in divisions.all {
    for slot, width in widths {
      word = word_of(selector, u64(selector * 14 + slot))
      var counts = digits(word)
      headroom = u64(2).pow(width) - 1 - counts[slot]
      expect increment(word, slot) == add(word, slot, 1)
      expect add(word, slot, headroom + 1) is none

      full = add(word, slot, headroom) else panic("it should fit")
      counts[slot] += headroom
      expect digits(full) == counts and increment(full, slot) is none
    }
  }
}

test "every division is halved and totaled without one field reaching another" {
  for selector in 0..248 {
    for word in [word_of(selector, u64(selector + 1)), u64(selector) | payload_mask] {
      expect digits(halve(word)) == digits(word).map(count => count / 2)
      expect total(word) == digits(word).sum()
      expect even_total([word; 64]) == if selector == 0 { 64 * total(word) } else { 0 }
      expect halve_if_even(word) == if selector == 0 { halve(word) } else { word }
    }
  }
}

test "a group that's halved goes back to the even division once it fits" {
  word = pack([0, 63, 7, 0, 0, 0, 0, 0, 0, 0, 0, 0, 0, 4]) else panic("it should fit")
  expect selector_of(halve(word)) != divisions.even
  expect halve(halve(word)) == 0x1000_0000_0001_f000
}

test "matching words are added exactly when no field carries" {
  for selector, widths in divisions.all {
    word = word_of(selector, u64(selector + 1))
    full = word | payload_mask
    expect add_matching(word, word ^ payload_mask) == full

    for slot, width in widths {
      if width == 0 { continue }
      one = increment(word_of(selector, 0), slot) else panic("it should fit")
      expect add_matching(full, one) is none and add_matching(one, full) is none
    }
  }
}

expect add_matching(word_of(1, 0), word_of(2, 0)) is none
expect add_matching(word_of(255, 0), word_of(255, 0)) is none

test "every division's masks are what the proofs about fields assume" {
  selector = each(0..256)
  claim every slot in 0..14 {
    fields.is_marked(tables.columns[slot].masks[selector], tables.top_bits[selector])
      and tables.columns[slot].ones[selector]
        == fields.lowest_bit(tables.columns[slot].masks[selector])
  }
}

test "words of any two divisions are added exactly when a division holds the sums" (
  a: Selector,
  b: Selector,
  seed: u64,
) {
  // Halving clears each field's top bit, so that some sums fit.
  for word in [word_of(a, seed), halve(word_of(a, seed))] {
    for addend in [word_of(b, ~seed), word_of(0, seed) & 0x1111_1111_1111_1100, word_of(b, 0)] {
      var sums = digits(word)
      for slot, count in digits(addend) { sums[slot] += count }
      expect add_words(word, addend).map(digits) == pack(sums).map(digits)
    }
  }
}

expect add_words(0, word_of(255, 1)) is none
