// Why a search of the hash table finds every id that's there.
part of directory

// A power of two.
spec fn is_table_size(size: Int) -> Bool {
  opaque

  claim if result { bucket_size <= size <= 1 << 32 and size % bucket_size == 0 }

  bucket_size <= size <= 1 << 32 and u64(size) & u64(size - 1) == 0
}

spec fn number_in(slot: u32, size: Int) -> Number {
  opaque

  slot & low_bits(size)
}

spec fn low_bits(size: Int) -> u32 {
  if 1 <= size <= 1 << 32 { u32(size - 1) } else { 0 }
}

spec fn hash_for(seed: u64, id: Int) -> u64 {
  if Int.min_value() <= id <= Int.max_value() { hash_of(seed, id) } else { 0 }
}

spec fn home_of(seed: u64, size: Int, id: Int) -> Int {
  opaque

  claim if is_table_size(size) { 0 <= result < size and result % bucket_size == 0 }

  Int(u32(hash_for(seed, id) >> 32) & low_bits(size)) & ~(bucket_size - 1)
}

spec fn has_tag(slot: u32, seed: u64, size: Int, id: Int) -> Bool {
  opaque

  slot & ~low_bits(size) == u32.wrap(hash_for(seed, id)) & ~low_bits(size)
}

// Going round the table from `from`, a search comes to `at` before it comes to `to`.
spec fn is_between(from: Int, at: Int, to: Int) -> Bool {
  if from <= to { from <= at < to } else { from <= at or at < to }
}

spec fn id_at(ids: [Int], number: Number) -> Int { ids.get(number) else unused }

spec fn id_in(slots: [u32], ids: [Int], at: Int) -> Int {
  id_at(ids, number_in(slots.get(at) else 0, slots.size))
}

// Leaving out the slot at `gap`, there's one for each number below `end` that's in use, and no
// empty one lies between that and where a search for it starts.
spec fn is_table(slots: [u32], ids: [Int], seed: u64, end: Int, gap: Int) -> Bool {
  size = slots.size
  is_table_size(size)
    and (every i in 0..size {
      if i != gap and slots[i] != 0 {
        id = id_in(slots, ids, i)
        id >= 0
          and number_in(slots[i], size) < end
          and has_tag(slots[i], seed, size, id)
          and (every j in 0..size {
            if is_between(home_of(seed, size, id), j, i) { slots[j] != 0 }
          })
          and every j in 0..size {
            j == i
              or j == gap
              or slots[j] == 0
              or number_in(slots[j], size) != number_in(slots[i], size)
          }
      }
    })
    and every n: Number {
      if n < end and id_at(ids, n) >= 0 {
        any i in 0..size {
          i != gap and slots[i] != 0 and number_in(slots[i], size) == n
        }
      }
    }
}

spec fn are_ids_distinct(ids: [Int]) -> Bool {
  1 <= ids.size <= 1 << 32 and ids[0] == unused and every a: Number {
    every b: Number {
      a == b or id_at(ids, a) < 0 or id_at(ids, a) != id_at(ids, b)
    }
  }
}

spec fn are_free(free: [Number], ids: [Int], end: Int) -> Bool {
  free.all_distinct(n => n) and every n in free { 0 < n < end and id_at(ids, n) < 0 }
}

spec fn Directory.has_tags(self) -> Bool {
  is_table_size(@slots.size) and every i in 0..@slots.size {
    @slots[i] == 0 or has_tag(@slots[i], @seed, @slots.size, id_in(@slots, @ids, i))
  }
}

spec fn Directory.has_table(self, end: Int) -> Bool {
  opaque

  claim if result { @has_tags() }

  is_table(@slots, @ids, @seed, end, -1)
}

// What `search` says of the slot where it stopped.
spec fn Directory.is_place_of(self, id: Int, at: Int) -> Bool {
  0 <= at < @slots.size
    and (@slots[at] == 0 or id_in(@slots, @ids, at) == id)
    and @has_passed(id, at)
}

spec fn Directory.has_passed(self, id: Int, at: Int) -> Bool {
  every j in 0..@slots.size {
    if is_between(home_of(@seed, @slots.size, id), j, at) {
      @slots[j] != 0 and id_in(@slots, @ids, j) != id
    }
  }
}

proof fn Directory.is_missing(self, id: Account, at: Int, end: Int) {
  require @has_table(end), @is_place_of(id, at), @slots[at] == 0
  claim every n: Number { n >= end or id_at(@ids, n) != id }
}

// The number has been given the id, and the empty slot where a search for that stopped.
proof fn stays_a_table(
  before: Directory,
  after: Directory,
  number: Number,
  at: Int,
  end: Int,
  new_end: Int,
) {
  spec (size, id) = (before.slots.size, id_at(after.ids, number))

  require before.has_table(end), id >= 0, before.is_place_of(id, at), before.slots[at] == 0
  require after.seed == before.seed, after.slots.size == size
  require after.slots[at] != 0,
    number_in(after.slots[at], size) == number,
    has_tag(after.slots[at], after.seed, size, id)
  require every i in 0..size { i == at or after.slots[i] == before.slots[i] }
  require every n: Number { n == number or id_at(after.ids, n) == id_at(before.ids, n) }
  require number == end or (number < end and id_at(before.ids, number) < 0),
    new_end == max(end, number + 1)

  claim after.has_table(new_end)

  prove every i in 0..size {
    if i != at and before.slots[i] != 0 {
      number_in(before.slots[i], size) != number
        and id_in(after.slots, after.ids, i) == id_in(before.slots, before.ids, i)
    }
  }
}

// While a gap is being closed, no entry between it and `at` needs it.
spec fn is_closing(slots: [u32], ids: [Int], seed: u64, gap: Int, at: Int) -> Bool {
  opaque

  claim if result {
    is_table_size(slots.size) and 0 <= gap < slots.size and 0 <= at < slots.size and slots[gap] != 0
  }

  0 <= gap < slots.size
    and 0 <= at < slots.size
    and gap != at
    and is_table(slots, ids, seed, ids.size, gap)
    and every i in 0..slots.size {
      if is_between(gap, i, at) {
        slots[i] != 0
          and (i == gap or not is_between(home_of(seed, slots.size, id_in(slots, ids, i)), gap, i))
      }
    }
}

spec fn next_slot(at: Int, size: Int) -> Int {
  if at + 1 == size { 0 } else { at + 1 }
}

proof fn entry_moves(slots: [u32], moved: [u32], ids: [Int], seed: u64, gap: Int, at: Int) {
  require is_closing(slots, ids, seed, gap, at),
    slots[at] != 0,
    moved == slots.with_item_at(gap, slots[at])
  require is_between(home_of(seed, slots.size, id_in(slots, ids, at)), gap, at)
  claim is_closing(moved, ids, seed, at, next_slot(at, slots.size))
}

proof fn gap_closes(slots: [u32], closed: [u32], ids: [Int], seed: u64, gap: Int, at: Int) {
  require is_closing(slots, ids, seed, gap, at),
    slots[at] == 0,
    closed == slots.with_item_at(gap, 0)
  claim is_table(closed, ids, seed, ids.size, -1)
}

proof fn count_below(
  directory: Directory,
  f: fn(Number) -> Bool,
  g: fn(Account) -> Bool,
  end: Int,
) {
  require directory.is_sound(), 0 <= end <= 1 << 32
  require every n: Number {
    f(n) == (Account.of(directory.id_of(n)) is some(id) and g(id))
  }

  require every id: Account {
    if g(id) { directory.number_of(id) != nobody }
  }

  decreases end
  claim all_numbers().count(n => n < end and f(n))
    == all_accounts().count(id => directory.number_of(id) < end and g(id))

  if end > 0 {
    last = Number(end - 1)
    count_below(directory, f, g, end - 1)
    numbers.count_differs_on(last, n => n < end and f(n), n => n < end - 1 and f(n))
    accounts.count_differs_on(
      Account.of(directory.id_of(last)) else 0,
      id => directory.number_of(id) < end and g(id),
      id => directory.number_of(id) < end - 1 and g(id),
    )
  }
}
