// A set of accounts for each account, which is called its row.
import bytes { Bytes }
import ./accounts { Account, all_accounts, count_by_walking }

// An empty row is removed, so an account that has left takes no room.
pub type Relation { pub readonly rows: Map<Account, Set<Account>> = Map() }
pub Relation is Bytes

// How many accounts two rows share, and how many lookups it took to find them.
pub data Overlap { count: Int = 0, probes: Int = 0 }

pub fn Relation.new() -> Relation {
  claim every owner: Account { result.row_size(owner) == 0 }
  claim every a: Account {
    every b: Account { not result.has(a, b) }
  }

  Relation {}
}

pub fn Relation.has(self, owner: Account, member: Account) -> Bool {
  @rows.get(owner) is some(row) and row.has(member)
}

pub fn Relation.row_size(self, owner: Account) -> Int {
  if @rows.get(owner) is some(row) { row.size } else { 0 }
}

// Returns one member of the row, or none if it's empty. The last is the cheapest to remove.
pub fn Relation.last_member(self, owner: Account) -> Account? {
  claim (result is none) == (@row_size(owner) == 0)
  claim if result is some(member) { @has(owner, member) }

  row = try @rows.get(owner)
  if row.is_empty() { none } else { row.key_at(row.size - 1) }
}

pub fn Relation.add(edit self, owner: Account, member: Account) {
  claim every a: Account {
    every b: Account {
      @has(a, b) == ((old self).has(a, b) or (a == owner and b == member))
    }
  }

  claim every a: Account {
    @row_size(a) == (old self).row_size(a) + Int(a == owner and not (old self).has(owner, member))
  }

  @rows.get_or_insert(owner, Set()).add(member)
}

pub fn Relation.remove(edit self, owner: Account, member: Account) {
  claim every a: Account {
    every b: Account {
      @has(a, b) == ((old self).has(a, b) and not (a == owner and b == member))
    }
  }

  claim every a: Account {
    @row_size(a) == (old self).row_size(a) - Int(a == owner and (old self).has(owner, member))
  }

  edit row = @rows.get(owner) else return
  row.swap_remove(member)
  if row.is_empty() { @rows.swap_remove(owner) }
}

// How many accounts are in both a's row in `left` and b's row in `right`.
pub spec fn in_both(left: Relation, a: Account, right: Relation, b: Account) -> Int {
  all_accounts().count(each => left.has(a, each) and right.has(b, each))
}

// Compares a's row in `left` with b's row in `right`, by walking the shorter of the two.
pub fn overlap(left: Relation, a: Account, right: Relation, b: Account) -> Overlap {
  claim result.count == in_both(left, a, right, b)
  claim result.probes == min(left.row_size(a), right.row_size(b))

  first = left.rows.get(a) else return Overlap {}
  second = right.rows.get(b) else return Overlap {}
  if first.size <= second.size { probe(first, second) } else { probe(second, first) }
}

fn probe(walked: Set<Account>, probed: Set<Account>) -> Overlap {
  claim result.count == all_accounts().count(each => walked.has(each) and probed.has(each))
  claim result.probes == walked.size

  proof count_by_walking(walked.keys(), member => probed.has(member))
  Overlap { count: walked.count(member => probed.has(member)), probes: walked.size }
}

test "an overlap walks the shorter row" {
  var relation = Relation()
  for member in [10, 11, 12, 13] { relation.add(1, member) }
  for member in [13, 14] { relation.add(2, member) }
  expect overlap(relation, 1, relation, 2) == Overlap { count: 1, probes: 2 }
  expect overlap(relation, 2, relation, 1) == Overlap { count: 1, probes: 2 }
  expect overlap(relation, 1, relation, 3) == Overlap {}
}

test "a row that empties takes no room" {
  var relation = Relation()
  relation.add(1, 2)
  expect relation.last_member(1) == 2
  relation.remove(1, 2)
  expect relation.rows.is_empty() and relation.last_member(1) is none
}
