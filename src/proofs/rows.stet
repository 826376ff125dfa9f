// What makes the rows sound, and why an edit to one account's leaves the others alone.
part of rows

spec fn Rows.head(self, account: Number) -> Head {
  @heads.get(account) else Head { words: [0; 16] }
}

spec fn row_in(head: Head, words: [Number]) -> [Number] {
  opaque

  if not head.is_spilled() { return head.short_row() }
  end = head.start() + head.words[loose_word]
  if end <= words.size { words[head.start()..end] } else { [] }
}

spec fn Rows.row(self, account: Number) -> [Number] { row_in(@head(account), @pool.words) }

pub spec fn Rows.in_crowd(self, account: Number, holder: Number) -> Bool {
  @more_holders.get(account) is some(crowd) and crowd.has(holder)
}

spec fn Rows.holds(self, account: Number, holder: Number) -> Bool {
  @head(account).holds(holder) or @in_crowd(account, holder)
}

// The account's head is sound, and its block is big enough.
spec fn Rows.has_place(self, account: Number) -> Bool {
  head = @head(account)
  account < @heads.size
    and @pool.is_sound()
    and head.is_sound()
    and (not head.is_spilled()
      or (@pool.is_taken(head.block()) and head.standing().loose <= room(head.block().class)))
}

// A row has no contact twice. If it's indexed, each has its position, and otherwise none has.
spec fn is_index_of(
  positions: Map<(Number, Number), u32>,
  account: Number,
  row: [Number],
  is_indexed: Bool,
) -> Bool {
  opaque

  row.all_distinct(contact => contact)
    and not row.has(nobody)
    and (not is_indexed or every at, contact in row {
      positions.get((account, contact)) is some(found) and found == at
    })
    and every contact: Number {
      if positions.has((account, contact)) { is_indexed and row.has(contact) }
    }
}

// What's left of a row when its last contact has filled a gap.
proof fn index_after_gap(
  before: Map<(Number, Number), u32>,
  after: Map<(Number, Number), u32>,
  account: Number,
  was: [Number],
  row: [Number],
  at: Int,
  is_indexed: Bool,
) {
  require is_index_of(before, account, was, is_indexed),
    0 <= at < was.size,
    row.size == was.size - 1
  require every i in 0..row.size {
    row[i] == was[if i == at { row.size } else { i }]
  }

  require every c: Number {
    if is_indexed and c == was[at] {
      not after.has((account, c))
    } else if is_indexed and c == was[row.size] {
      after.get((account, c)) is some(found) and found == at
    } else {
      after.get((account, c)) == before.get((account, c))
    }
  }

  claim is_index_of(after, account, row, is_indexed)
  claim every c: Number { row.has(c) == (was.has(c) and c != was[at]) }

  prove every c: Number { row.has(c) == (was.has(c) and c != was[at]) }
}

spec fn Head.has_index(self) -> Bool { @is_spilled() and @is_indexed() }

spec fn Rows.has_index(self, account: Number) -> Bool {
  is_index_of(@positions, account, @row(account), @head(account).has_index())
}

// No holder is in both the head and the crowd.
spec fn Rows.has_crowd(self, account: Number) -> Bool {
  every holder: Number {
    if @in_crowd(account, holder) {
      @head(account).is_crowded() and not @head(account).holds(holder)
    }
  }
}

spec fn Rows.is_intact(self, account: Number) -> Bool {
  @has_place(account) and @has_index(account) and @has_crowd(account)
}

// The block is over a quarter full, unless it's one of the smallest.
spec fn Head.is_snug(self) -> Bool {
  @place() is none or @block().class < 2 or 4 * @standing().loose > room(@block().class)
}

// What holds between calls from outside. An account with no hub has only loose contacts.
spec fn Rows.is_in_order(self, account: Number) -> Bool {
  opaque

  standing = @head(account).standing()
  @is_intact(account)
    and @head(account).is_snug()
    and (standing.hub is not none
      or (standing.degree == standing.loose and not standing.is_popular and every holder: Number {
        if @holds(account, holder) { @row(account).has(holder) }
      }))
}

spec fn Head.is_apart(self, block: Block) -> Bool { not @is_spilled() or @block().is_apart(block) }

spec fn Rows.are_sound(self) -> Bool {
  @pool.is_sound()
    and (every word in @scratch { word == 0 })
    and (every a: Number {
      if a < @heads.size { @is_in_order(a) }
    })
    and (every a: Number {
      every c: Number {
        a < @heads.size or not (@in_crowd(a, c) or @positions.has((a, c)))
      }
    })
    and every a: Number {
      every b: Number {
        a == b or not @head(b).is_spilled() or @head(a).is_apart(@head(b).block())
      }
    }
}

// Nothing has changed that could be another account's.
spec fn Rows.is_edit_of(self, before: Rows, account: Number) -> Bool {
  @heads.size == before.heads.size
    and identical(@scratch, before.scratch)
    and (every other: Number {
      other == account or identical(@head(other), before.head(other))
    })
    and (every other: Number {
      every c: Number {
        other == account
          or (@in_crowd(other, c) == before.in_crowd(other, c)
            and @positions.get((other, c)) == before.positions.get((other, c)))
      }
    })
    and every block: Block {
      if before.pool.is_taken(block) and before.head(account).is_apart(block) {
        @pool.is_taken(block)
          and @head(account).is_apart(block)
          and agree_on(@pool.words, before.pool.words, block)
      }
    }
}

spec fn agree_on(words: [Number], others: [Number], block: Block) -> Bool {
  block.end() <= words.size
    and block.end() <= others.size
    and every i in block.start()..block.end() { words[i] == others[i] }
}

// An edit that left the account's own row and holders intact too.
spec fn Rows.is_good_edit(self, before: Rows, account: Number) -> Bool {
  opaque

  claim if result { @is_intact(account) }

  @is_edit_of(before, account) and @is_intact(account)
}

proof fn edits_add_up(first: Rows, second: Rows, third: Rows, account: Number) {
  about second.is_good_edit(first, account), third.is_good_edit(second, account)

  require second.is_good_edit(first, account), third.is_good_edit(second, account)

  claim third.is_good_edit(first, account)
}

spec fn Rows.holds_as(self, before: Rows, account: Number) -> Bool {
  every holder: Number { @holds(account, holder) == before.holds(account, holder) }
}

// The account's loose contacts and their place are as they were.
spec fn Rows.has_row_of(self, before: Rows, account: Number) -> Bool {
  @row(account) == before.row(account) and @head(account).place() == before.head(account).place()
}

proof fn Rows.what_is_intact(self, account: Number) {
  require @is_intact(account)
  claim @row(account).size == @head(account).standing().loose
  claim @row(account).all_distinct(contact => contact) and not @row(account).has(nobody)
}

proof fn Rows.what_is_sound(self, account: Number) {
  require @is_sound()
  claim if account < @heads.size { @is_in_order(account) and @is_intact(account) }
  claim @standing(account) == @head(account).standing()
  claim every c: Number {
    @is_loose(account, c) == @row(account).has(c) and @is_holder(account, c) == @holds(account, c)
  }
}

proof fn keeps_another(before: Rows, after: Rows, account: Number, other: Number) {
  require before.is_sound(), after.is_good_edit(before, account), other != account
  claim after.row(other) == before.row(other) and after.holds_as(before, other)
  claim if other < after.heads.size { after.is_in_order(other) }

  prove after.is_edit_of(before, account)

  if other < after.heads.size {
    prove before.is_in_order(other)
    prove before.is_intact(other)
    if before.head(other).is_spilled() {
      prove before.head(account).is_apart(before.head(other).block())
    }

    prove after.row(other) == before.row(other)
    prove after.has_index(other)
    prove after.is_intact(other)
  }
}

// Each method that's called from outside ends with this.
proof fn stays_sound(before: Rows, after: Rows, account: Number) {
  require before.is_sound(), after.is_good_edit(before, account), after.is_in_order(account)
  claim after.is_sound_edit(before, account)
  claim after.standing(account) == after.head(account).standing()
  claim every c: Number {
    after.is_loose(account, c) == after.row(account).has(c)
      and after.is_holder(account, c) == after.holds(account, c)
  }

  prove after.is_edit_of(before, account)
  prove every other: Number {
    other == account
      or (after.row(other) == before.row(other)
        and after.holds_as(before, other)
        and (other >= after.heads.size or after.is_in_order(other)))
  } by {
    if other != account { keeps_another(before, after, account, other) }
  }

  prove every other: Number {
    if other != account and before.head(other).is_spilled() {
      after.head(account).is_apart(before.head(other).block())
    }
  }

  prove after.are_sound()
}

proof fn shared_by_walking(table: Rows, walked: Number, other: Number) {
  require table.is_sound(), walked < table.heads.size
  claim table.row(walked).count(each => table.row(other).has(each)) == table.shared(walked, other)
  claim table.shared(walked, other) == table.shared(other, walked)

  count_by_walking(table.row(walked), each => table.row(other).has(each))
}
