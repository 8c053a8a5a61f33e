// From one entry to all of a saved table's.

part of layout

pub proof fn only_gaps_are_zeros(entry: [u8]) {
  require is_entry(entry)
  claim entry.size == length_of(entry) and span_of(entry) > 0
  claim starts_with_gap(entry) == (counts_of(entry) == [0; group_size])
}

// What the first of some entries says about their groups.
pub proof fn front_comes_first(entries: [u8]) {
  require are_entries(entries), entries.size > 0

  spec entry = front(entries)
  spec all = groups_in(entries)
  claim is_entry(entry) and head_of(entry) == head_of(entries) and entry.size == length_of(entries)
  claim are_entries(back(entries))
    and not (starts_with_gap(entries) and starts_with_gap(back(entries)))
  claim 0 < span_of(entry) <= all.size and groups_in(back(entries)) == all[span_of(entry)..]
  claim every group in 0..span_of(entry) { all[group] == counts_of(entry) }
  claim starts_with_gap(entries) == (all[0] == [0; group_size])

  only_gaps_are_zeros(entry)
}

pub proof fn entry_is_appended(entries: [u8], entry: [u8]) {
  spec all = groups_in(entries)

  require are_entries(entries), is_entry(entry)
  require not starts_with_gap(entry) or all.size == 0 or all[all.size - 1] != [0; group_size]
  decreases entries.size

  claim are_entries(entries + entry) and groups_in(entries + entry) == all + groups_for(entry)

  if entries.size > 0 {
    rest = back(entries)
    front_comes_first(entries)
    prove head_of(entries + entry) == head_of(entries)
    prove front(entries + entry) == front(entries) and back(entries + entry) == rest + entry
    entry_is_appended(rest, entry)
    if rest.size > 0 {
      front_comes_first(rest)
      prove head_of(rest + entry) == head_of(rest)
    }
  }
}

proof fn row_is_unique(a: [u8], b: [u8]) {
  require head_of(a) == head_of(b), 252 <= head_of(a) <= 255, counts_of(a) == counts_of(b)
  require a.size == length_of(a), b.size == a.size
  claim a == b

  prove every at in 8..a.size { a[at] == b[at] } by {
    if head_of(a) == 252 {
      // Each byte is a whole count here. In the wider rows, it's a part of one.
      prove counts_of(a)[at - 8] == counts_of(b)[at - 8]
    } else if head_of(a) == 253 {
      slot = (at - 8) / 2
      prove a.load_le16(8 + 2 * slot) == b.load_le16(8 + 2 * slot)
    } else if head_of(a) == 254 {
      slot = (at - 8) / 4
      prove a.load_le32(8 + 4 * slot) == b.load_le32(8 + 4 * slot)
    } else {
      slot = (at - 8) / 8
      loads_same(a, 8 + 8 * slot, b, 8 + 8 * slot)
    }
  }
}

pub proof fn entry_is_one_of_three(entry: [u8]) {
  spec head = head_of(entry)

  require is_entry(entry)

  claim entry.size == length_of(entry)
  claim if spill.row_of(head) is some(row) {
    head < 256
      and not divisions.fits(counts_of(entry))
      and spill.needs_tier(counts_of(entry), row.tier)
  }

  claim if spill.row_of(head) is none and not starts_with_gap(entry) {
    packed.is_first(head)
      and packed.is_packed(head)
      and counts_of(entry) == packed.counts_in(head)
      and divisions.fits(counts_of(entry))
  }

  if spill.row_of(head) is none and not starts_with_gap(entry) {
    packed.packed_counts_fit(head, counts_of(entry))
  }
}

proof fn entry_is_unique(a: [u8], b: [u8]) {
  require is_entry(a), is_entry(b), counts_of(a) == counts_of(b), span_of(a) == span_of(b)
  claim a == b

  only_gaps_are_zeros(a)
  only_gaps_are_zeros(b)
  entry_is_one_of_three(a)
  entry_is_one_of_three(b)
  if spill.row_of(head_of(a)) is not none and spill.row_of(head_of(b)) is not none {
    row_is_unique(a, b)
  } else {
    if not starts_with_gap(a) { packed.first_word_is_unique(head_of(a), head_of(b)) }
    prove head_of(a) == head_of(b)
  }
}

// A gap runs up to the next group that isn't all zeros.
proof fn gap_is_longest(entries: [u8]) {
  require are_entries(entries), starts_with_gap(entries)

  spec all = groups_in(entries)
  spec span = span_of(front(entries))
  claim span == all.size or (0 <= span < all.size and all[span] != [0; group_size])

  if back(entries).size > 0 { front_comes_first(back(entries)) }
}

proof fn entries_are_unique(a: [u8], b: [u8]) {
  require are_entries(a), are_entries(b), groups_in(a) == groups_in(b)
  decreases a.size
  claim a == b

  if a.size > 0 { front_comes_first(a) } else { unfold groups_in(a) }
  if b.size > 0 { front_comes_first(b) } else { unfold groups_in(b) }
  if a.size > 0 {
    if starts_with_gap(a) { gap_is_longest(a) }

    entry_is_unique(front(a), front(b))
    entries_are_unique(back(a), back(b))
  }
}

proof fn saved_form_is_unique(a: [u8], b: [u8]) {
  require is_readable(a), is_readable(b), size_of(a) == size_of(b), groups_of(a) == groups_of(b)
  claim a == b

  entries_are_unique(entries_of(a), entries_of(b))
  loads_same(a, 8, b, 8)
}

// The same for a table's counters as for its groups.
pub proof fn sizes_agree(all: [Counts], size: Int) {
  require size >= 0, all.size == (size + group_size - 1) / group_size
  claim have_size(all, size)
    == every index in size..group_size * all.size { count_at(all, index) == 0 }

  if all.size > 0 {
    prove every slot in 0..group_size {
      all[all.size - 1][slot] == count_at(all, group_size * (all.size - 1) + slot)
    }
  }
}

pub proof fn counts_decide_bytes(a: [u8], b: [u8]) {
  require is_readable(a), is_readable(b), size_of(a) == size_of(b)
  require every index in 0..size_of(a) { count_of(a, index) == count_of(b, index) }
  claim a == b

  prove every group in 0..groups_of(a).size { groups_of(a)[group] == groups_of(b)[group] } by {
    prove every slot in 0..group_size {
      groups_of(a)[group][slot] == groups_of(b)[group][slot]
    } by {
      prove count_of(a, group_size * group + slot) == count_of(b, group_size * group + slot)
    }
  }

  saved_form_is_unique(a, b)
}

// `is_entry`, in the terms that the code tests.
pub proof fn entry_has_rules(entry: [u8]) {
  spec head = head_of(entry)
  spec counts = counts_of(entry)

  require entry.size == length_of(entry)

  claim if spill.row_of(head) is some(row) {
    spill.fit_lanes(counts, row.tier)
      and is_entry(entry)
        == (head < 256 and spill.needs_tier(counts, row.tier) and not divisions.fits(counts))
  } else if starts_with_gap(entry) {
    is_entry(entry) == (head >= 256)
  } else {
    is_entry(entry) == (packed.is_first(head) and head != 0)
  }

  if spill.row_of(head) is none and packed.is_first(head) and not starts_with_gap(entry) {
    packed.only_zero_word_is_zeros(head)
    prove counts == packed.counts_in(head)
  }
}

proof fn more_entries_have_more_groups(short: [u8], long: [u8]) {
  require are_entries(short), are_entries(long), short.size < long.size, short == long[..short.size]
  decreases short.size
  claim groups_in(short).size < groups_in(long).size

  if short.size > 0 { more_entries_have_more_groups(back(short), back(long)) }
}
