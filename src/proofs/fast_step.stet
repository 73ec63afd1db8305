// A lemma for the loops that count running units by a mask.
part of fast_step

// A mask's ones carry on a count of the lanes before `first`.
pub proof fn ones_are_counted(mask: u16, first: Int, is_set: fn(Int) -> Bool) {
  require first >= 0, every k in 0..width { has_bit(mask, k) == is_set(first + k) }
  claim range_list(0, first + width).count(is_set)
    == range_list(0, first).count(is_set) + mask.count_ones()

  prove mask.count_ones() == range_list(0, width).count(k => has_bit(mask, k))
  prove every n in 0..=width {
    range_list(0, first + n).count(is_set)
      == range_list(0, first).count(is_set) + range_list(0, n).count(k => has_bit(mask, k))
  }
}
