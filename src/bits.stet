// Lemmas for the loops that visit each bit of a mask, lowest first.

pub spec fn is_set(mask: u32, lane: Int) -> Bool { 0 <= lane < 32 and (mask >> lane) & 1 == 1 }

// A bitmap has a bit for each number.
pub spec fn has_number(words: [u32], number: u32) -> Bool {
  number / 32 < words.size and is_set(words[number / 32], number % 32)
}

pub proof fn lowest_bit(mask: u32) {
  claim 0 <= mask.trailing_zeros() <= 32 and (mask == 0) == (mask.trailing_zeros() == 32)
  claim if mask != 0 { is_set(mask, mask.trailing_zeros()) }
  claim every k in 0..32 {
    if k < mask.trailing_zeros() { not is_set(mask, k) }
  }

  claim if mask != 0 {
    every k in 0..32 {
      is_set(mask & (mask - 1), k) == (is_set(mask, k) and k != mask.trailing_zeros())
    }
  }
}

// If a mask has a bit for each item that passes a test, counting its bits counts those.
pub proof fn ones_count_items(mask: u32, items: [u32], f: fn(u32) -> Bool) {
  require items.size <= 16, every k, item in items { is_set(mask, k) == f(item) }
  claim ones_below(mask, items.size) == items.count(f)

  if items.size > 0 {
    ones_count_items(mask, items[..items.size - 1], f)
    one_more_bit(mask, items.size - 1)
  }
}

pub spec fn ones_below(mask: u32, end: Int) -> Int {
  require 0 <= end <= 16

  (mask & ((u32(1) << end) - 1)).count_ones()
}

proof fn one_more_bit(mask: u32, lane: Int) {
  require 0 <= lane < 16
  claim ones_below(mask, lane + 1) == ones_below(mask, lane) + Int(is_set(mask, lane)) by bits
}
