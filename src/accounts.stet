// The ids that the rest of the program works with.

pub type Account = Int where 0 <= it

// Two different accounts, in no order: the ends of a link, or the subjects of a count.
pub data Pair { low: Account, high: Account } where low < high

// Returns none if the two are the same account.
pub fn Pair.of(a: Account, b: Account) -> Pair? {
  if a == b { return none }
  Pair { low: min(a, b), high: max(a, b) }
}

expect Pair.of(7, 2) == Pair { low: 2, high: 7 }
expect Pair.of(2, 7) == Pair { low: 2, high: 7 }
expect Pair.of(7, 7) is none
