test "there are 248 different divisions, and each uses the whole payload" {
  expect all.size == 248 and Set.of(all).size == 248
  expect all.all(widths => widths.sum(width => Int(width)) == 56)
  expect all[even] == [4; 14]
}

fn chosen(counts: Counts) -> Widths? { first_holding(counts).map(selector => all[selector]) }

expect chosen([15; 14]) == [4; 14]

expect chosen([7, 16, 0, 0, 0, 0, 0, 0, 0, 0, 0, 0, 0, 7])
  == [3, 17, 3, 3, 3, 3, 3, 3, 3, 3, 3, 3, 3, 3]

expect chosen([7, 16, 0, 0, 0, 0, 0, 0, 0, 0, 0, 0, 0, 8])
  == [3, 10, 3, 3, 3, 3, 3, 3, 3, 3, 3, 3, 3, 10]

expect chosen([1, 999, 999, 999, 0, 0, 0, 0, 0, 0, 0, 0, 0, 1])
  == [1, 15, 15, 15, 1, 1, 1, 1, 1, 1, 1, 1, 1, 1]

expect chosen([8, 16, 0, 0, 0, 0, 0, 0, 0, 0, 0, 0, 0, 8]) is none

test "a counter that's alone can take all 56 bits" {
  var counts = [u64(0); 14]
  slot = each(0..14)
  counts[slot] = (1 << 56) - 1
  expect chosen(counts) is some(widths) and widths[slot] == 56
  counts[slot] += 1
  expect chosen(counts) is none
}

test "each division is found when it's full to the brim, and none holds one more" {
  for selector, widths in all {
    var counts = [u64(0); 14]
    for slot, width in widths { counts[slot] = (u64(1) << width) - 1 }
    expect first_holding(counts) == u8(selector)
    counts[selector % 14] += 1
    expect first_holding(counts) is none
  }
}
