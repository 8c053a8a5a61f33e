// From fields where they are in a word, to the counts that they hold.

part of fields

// Whether this is a field whose lowest bit is at `start`, or an empty one.
pub fn starts_at(field: u64, start: Shift) -> Bool {
  largest = field >> start
  (largest <<% start) == field and (largest & (largest +% 1)) == 0
}

pub proof fn shift_loses_nothing(word: u64, field: u64, start: Shift) {
  require starts_at(field, start)
  claim (word & field) == ((word & field) >> start) << start by bits
  claim ((word & field) >> start) <= field >> start by bits
}

pub proof fn count_fits_in_place(count: u64, field: u64, start: Shift) {
  require starts_at(field, start), count <= field >> start
  claim ((count <<% start) & ~field) == 0 and ((count <<% start) >> start) == count by bits
  claim count <<% start == count << start
}

pub proof fn sum_of_fields_is_sum_of_counts(a: u64, b: u64, sum: u64, field: u64, start: Shift) {
  require starts_at(field, start), (sum & field) == (a & field) + (b & field)
  claim ((sum & field) >> start) == ((a & field) >> start) + ((b & field) >> start)

  shift_loses_nothing(a, field, start)
  shift_loses_nothing(b, field, start)
}

pub proof fn halve_all_halves_each_count(word: u64, tops: u64, field: u64, start: Shift) {
  require starts_at(field, start), is_marked(field, tops)
  claim ((halve_all(word, tops) & field) >> start) == ((word & field) >> start) / 2 by bits
}

pub proof fn other_field_is_kept(before: u64, after: u64, field: u64, other: u64) {
  require (after & ~field) == (before & ~field), (field & other) == 0
  claim (after & other) == (before & other) by bits
}

proof fn add_adds_to_count(word: u64, field: u64, amount: u64) {
  require is_field(field), amount <= get(field, field)
  claim amount << start_of(field) <= field and ((amount <<% start_of(field)) & ~field) == 0
  claim amount << start_of(field) == amount <<% start_of(field)
  claim every sum: u64 {
    if (sum & field) == (word & field) + (amount << start_of(field)) {
      get(sum, field) == get(word, field) + amount
    }
  }

  claim ((word & field) + (amount <<% start_of(field)) <= field)
    == (get(word, field) + amount <= get(field, field))

  start = u8(start_of(field))
  count_fits_in_place(amount, field, start)
  shifted = amount <<% start
  prove (shifted & field) == shifted
  prove get(word, field) == (word & field) >> start and get(field, field) == field >> start
  fitting_counts_fit_in_place(word, shifted, field, start)
}

pub proof fn lowest_bit_counts_one(field: u64, start: Shift) {
  require starts_at(field, start), field != 0
  claim (lowest_bit(field) & field) == lowest_bit(field) and lowest_bit(field) >> start == 1 by bits
}

pub proof fn fitting_counts_fit_in_place(a: u64, b: u64, field: u64, start: Shift) {
  require starts_at(field, start)
  claim (((a & field) >> start) + ((b & field) >> start) <= field >> start)
    == ((a & field) + (b & field) <= field)

  shift_loses_nothing(a, field, start)
}

// A field whose sum fits only carries out if the one below carries into it.
pub proof fn fitting_sum_is_not_first_to_carry(a: u64, b: u64, tops: u64, field: u64) {
  require is_marked(field, tops), (a & field) + (b & field) <= field
  claim (lowest_bit(carries(a, b) & tops) & field) == 0 by bits
}
