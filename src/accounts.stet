// The ids that the rest of the program works with.

pub type Account = Int where 0 <= it

// Two different accounts, in no order: the ends of a link, or the subjects of a count.
pub data Pair { low: Account, high: Account } where low < high

// Returns none if the two are the same account.
pub fn Pair.of(a: Account, b: Account) -> Pair? {
  claim (result is none) == (a == b)
  claim if result is some(pair) { joins(pair, a, b) }

  if a == b { return none }
  Pair { low: min(a, b), high: max(a, b) }
}

pub spec fn joins(pair: Pair, a: Account, b: Account) -> Bool {
  (pair.low == a and pair.high == b) or (pair.low == b and pair.high == a)
}

// Every id there could be, once each. Claims count over this, so that what a count means doesn't
// depend on how anything is kept.
pub spec fn all_accounts() -> List<Account> {
  opaque

  claim result.size == 1 << 63
  claim every i in 0..result.size { result[i] == i }

  accounts_below(1 << 63)
}

spec fn accounts_below(end: Int) -> List<Account> {
  decreases end
  claim if 0 <= end <= 1 << 63 { result.size == end }
  claim every i in 0..result.size { result[i] == i }

  if 0 < end <= 1 << 63 { accounts_below(end - 1) + [Account(end - 1)] } else { [] }
}

// If two tests differ on one account at most, their counts differ by just that account.
pub proof fn count_differs_on(one: Account, f: fn(Account) -> Bool, g: fn(Account) -> Bool) {
  require every other: Account { other == one or f(other) == g(other) }
  claim all_accounts().count(f) - Int(f(one)) == all_accounts().count(g) - Int(g(one))

  count_differs_at(all_accounts(), one, f, g)
}

// Walking a list with no repeats counts the same as trying every account.
pub proof fn count_by_walking(walked: [Account], f: fn(Account) -> Bool) {
  require walked.all_distinct(each => each)
  claim walked.count(f) == all_accounts().count(each => walked.has(each) and f(each))

  if walked.last() is some(last) {
    rest = walked[..walked.size - 1]
    count_by_walking(rest, f)
    count_differs_on(last, each => walked.has(each) and f(each), each => rest.has(each) and f(each))
  }
}

expect Pair.of(7, 2) == Pair { low: 2, high: 7 }
expect Pair.of(2, 7) == Pair { low: 2, high: 7 }
expect Pair.of(7, 7) is none
