expect mask(4, 8) == 0xff0 and mask(0, 64) == u64.max_value() and mask(56, 0) == 0
expect get(0xabcd, 0x0ff0) == 0xbc
expect add(0xabcd, 0x0ff0, 0x43) == 0xaffd and add(0xabcd, 0x0ff0, 0x44) is none
expect increment(0xabfd, 0x0ff0, 0x10) == 0xac0d and increment(0xaffd, 0x0ff0, 0x10) is none

test "an empty field reads 0, and can't grow" (word: u64) {
  expect get(word, 0) == 0 and add(word, 0, 0) == word and increment(word, 0, 0) is none
}
