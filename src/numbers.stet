// The small numbers by which the fast engine knows accounts, and lemmas for counting them.

pub type Number = u32

// Stands for every account that has no number. It never has a link.
pub const nobody: Number = 0

// Every number there could be, once each.
pub spec fn all_numbers() -> List<Number> {
  opaque

  claim result.size == 1 << 32
  claim every i in 0..result.size { result[i] == i }

  numbers_below(1 << 32)
}

spec fn numbers_below(end: Int) -> List<Number> {
  decreases end
  claim if 0 <= end <= 1 << 32 { result.size == end }
  claim every i in 0..result.size { result[i] == i }

  if 0 < end <= 1 << 32 { numbers_below(end - 1) + [Number(end - 1)] } else { [] }
}

// If two tests differ on one number at most, their counts differ by just that number.
pub proof fn count_differs_on(one: Number, f: fn(Number) -> Bool, g: fn(Number) -> Bool) {
  require every other: Number { other == one or f(other) == g(other) }
  claim all_numbers().count(f) - Int(f(one)) == all_numbers().count(g) - Int(g(one))

  count_differs_at(all_numbers(), one, f, g)
}

pub proof fn sum_differs_on(one: Number, f: fn(Number) -> Int, g: fn(Number) -> Int) {
  require every other: Number { other == one or f(other) == g(other) }
  claim all_numbers().sum(f) - f(one) == all_numbers().sum(g) - g(one)

  sum_differs_at(all_numbers(), one, f, g)
}

// Walking a list with no repeats counts the same as trying every number.
pub proof fn count_by_walking(walked: [Number], f: fn(Number) -> Bool) {
  require walked.all_distinct(each => each)
  claim walked.count(f) == all_numbers().count(each => walked.has(each) and f(each))

  if walked.last() is some(last) {
    rest = walked[..walked.size - 1]
    count_by_walking(rest, f)
    count_differs_on(last, each => walked.has(each) and f(each), each => rest.has(each) and f(each))
  }
}
