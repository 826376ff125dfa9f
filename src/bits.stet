// Lemmas for the loops that visit each bit of a mask, lowest first.

pub spec fn is_set(mask: u32, lane: Int) -> Bool { 0 <= lane < 32 and (mask >> lane) & 1 == 1 }

pub proof fn lowest_bit(mask: u32) {
  claim 0 <= mask.trailing_zeros() <= 32 and (mask == 0) == (mask.trailing_zeros() == 32)
  claim if mask != 0 { is_set(mask, mask.trailing_zeros()) }
  claim every k in 0..32 {
    if k < mask.trailing_zeros() { not is_set(mask, k) }
  }

  claim if mask != 0 {
    every k in 0..32 {
      is_set(mask & (mask - 1), k) == (is_set(mask, k) and k != mask.trailing_zeros())
    }
  }
}
