// When an account is heavy, and when it's light.

// From 4 up, the two lines in `is_popular` are at least two links apart.
pub type Threshold = Int where 4 <= it

pub table Class | is_moving: Bool {
  light         | false  // None of its contacts is stored.
  promoting     | true
  heavy         | false  // All of its contacts are stored.
  demoting      | true
}

// A popular account is heavy, or on its way there. It becomes popular at the threshold, and stays
// so until it's down to half of that. Between those two lines it stays what it was.
pub fn is_popular(was_popular: Bool, links: Int, threshold: Threshold) -> Bool {
  if was_popular { links > threshold / 2 } else { links >= threshold }
}

expect not is_popular(false, 9, 10) and is_popular(false, 10, 10)
expect is_popular(true, 6, 10) and not is_popular(true, 5, 10)
expect is_popular(true, 3, 5) and not is_popular(true, 2, 5)
