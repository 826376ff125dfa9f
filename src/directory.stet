// Gives each account that has a link or a watch a small number, so that the graph can be kept in
// plain lists.
part proofs/directory

import masks
import ./accounts { Account, all_accounts }
import ./bits { is_set, lowest_bit }
import ./numbers { Number, all_numbers, nobody }

// The id of a number that isn't in use.
pub const unused = -1

// A search starts at a multiple of this, and so nearly always ends in its first cache line.
const bucket_size = 16

pub type Directory {
  pub readonly ids: List<Int>,  // By number.
  free: List<Number> = [],
  pub readonly given: Int = 0,  // How many times a number has been given out.

  // A hash table with linear probing, whose size is a power of two. A slot is 0, or has a number in
  // the bits of `slots.size - 1`, and more of its id's hash in the bits above those.
  slots: List<u32> = [],

  // Callers choose the ids, so they mustn't know which ones collide.
  seed: u64,
}

// The id that has this number, or `unused`.
pub spec fn Directory.id_of(self, number: Number) -> Int { id_at(@ids, number) }

// No id has two numbers, and the table has each that has one.
pub spec fn Directory.is_sound(self) -> Bool {
  opaque

  claim if result { are_ids_distinct(@ids) }

  are_ids_distinct(@ids)
    and are_free(@free, @ids, @ids.size)
    and @has_table(@ids.size)
    and @slots.size >= slots_for(@ids.size)
}

// It's the id's number, or else `nobody` and the id has none.
pub spec fn Directory.is_number_of(self, id: Account, number: Number) -> Bool {
  if number == nobody {
    every n: Number { @id_of(n) != id }
  } else {
    @id_of(number) == id
  }
}

pub spec fn Directory.number_of(self, id: Account) -> Number {
  opaque

  claim if @is_sound() { @is_number_of(id, result) }

  if @ids.find(id) is some(at) and Number.of(at) is some(number) { number } else { nobody }
}

// Counting numbers is the same as counting their ids.
pub proof fn Directory.count_by_number(self, f: fn(Number) -> Bool, g: fn(Account) -> Bool) {
  require @is_sound()
  require every n: Number { f(n) == (Account.of(@id_of(n)) is some(id) and g(id)) }
  require every id: Account {
    if g(id) { @number_of(id) != nobody }
  }

  claim all_numbers().count(f) == all_accounts().count(g)

  count_below(self, f, g, 1 << 32)
}

pub fn Directory.new(seed: u64, take ids: List<Int> = [unused]) -> Directory {
  claim result.ids == old ids
  claim if are_ids_distinct(old ids) { result.is_sound() }

  var directory = Directory { ids, seed }
  directory.rebuild()
  directory
}

inline fn hash_of(seed: u64, id: Int) -> u64 {
  mixed = (u64.wrap(id) ^ seed) *% 0x9e37_79b9_7f4a_7c15
  (mixed ^ (mixed >> 32)) *% 0xd6e8_feb8_6659_fd93
}

inline fn Directory.number_bits(self) -> u32 { u32.wrap(@slots.size - 1) }

inline fn Directory.home(self, hash: u64) -> Size {
  Int(u32(hash >> 32) & @number_bits()) & ~(bucket_size - 1)
}

inline fn Directory.tag(self, hash: u64) -> u32 { u32.wrap(hash) & ~@number_bits() }

fn Directory.after(self, at: Size) -> Size {
  claim if is_table_size(@slots.size) and at < @slots.size { result == next_slot(at, @slots.size) }

  (at + 1) & (@slots.size - 1)
}

// A lookup misses the cache twice, so a caller with many ids calls `prefetch` on each, then `guess`
// on each, and then `find` or `find_or_add`. A guess that's wrong or stale only costs time.
pub inline fn Directory.prefetch(self, id: Account) { @slots.prefetch(@home_for(id)) }

pub inline fn Directory.guess(self, id: Account) -> Number {
  hash = hash_of(@seed, id)
  (home, tag, number_bits) = (@home(hash), @tag(hash), @number_bits())
  bucket = @slots[home..home + bucket_size]
  matches = masks.bitmask_x16(k => bucket[k] & ~number_bits == tag)
  number = bucket[(matches | 0x8000).trailing_zeros()] & number_bits
  @ids.prefetch(number)
  number
}

pub inline fn Directory.find(self, id: Account, guess: Number = nobody) -> Number {
  claim if @is_sound() { @is_number_of(id, result) }

  if @ids[guess] == id { return guess }
  at = @search(id)
  proof if @is_sound() and @slots[at] == 0 { @is_missing(id, at, @ids.size) }
  @number_at(at)
}

inline fn Directory.number_at(self, at: Size) -> Number {
  claim if is_table_size(@slots.size) { result == number_in(@slots[at], @slots.size) }
  claim if @slots[at] == 0 { result == nobody }

  @slots[at] & @number_bits()
}

inline fn Directory.slot_for(self, id: Int, number: Number) -> u32 {
  claim if is_table_size(@slots.size) and 0 < number < @slots.size {
    result != 0
      and number_in(result, @slots.size) == number
      and has_tag(result, @seed, @slots.size, id)
  }

  @tag(hash_of(@seed, id)) | number
}

inline fn Directory.home_for(self, id: Int) -> Size {
  claim if is_table_size(@slots.size) { result == home_of(@seed, @slots.size, id) }

  @home(hash_of(@seed, id))
}

pub inline fn Directory.find_or_add(edit self, id: Account, guess: Number = nobody) -> Number {
  spec is_fit = (old self).is_sound()
  claim if is_fit { @is_sound() and result != nobody and @id_of(result) == id }

  // It takes no other account's number.
  claim if is_fit {
    (old self).id_of(result) == id or (old self).id_of(result) < 0
  }

  claim if is_fit {
    every n: Number { n == result or @id_of(n) == (old self).id_of(n) }
  }

  if @ids[guess] == id { return guess }
  at = @search(id)
  if @slots[at] != 0 { return @number_at(at) }

  proof if is_fit { @is_missing(id, at, @ids.size) }
  number = @free.pop() else u32.of(@ids.size) else panic("there are over 4 billion accounts")
  @given += 1
  if number == @ids.size { @ids.push(id) } else { @ids[number] = id }
  @slots[at] = @slot_for(id, number)
  proof if is_fit {
    prove every n: Number {
      @id_of(n) == if n == number { id } else { (old self).id_of(n) }
    }

    prove are_ids_distinct(@ids)
    prove are_free(@free, @ids, @ids.size)
    stays_a_table(old self, self, number, at, old @ids.size, @ids.size)
  }

  if @slots.size < slots_for(@ids.size) { @rebuild() }
  number
}

// Returns the id's slot, or else the empty one where it belongs.
inline fn Directory.search(self, id: Account) -> Size {
  claim if @has_tags() { @is_place_of(id, result) }

  (tag, number_bits) = (@tag(hash_of(@seed, id)), @number_bits())
  var start = @home_for(id)
  loop {
    invariant if @has_tags() {
      start % bucket_size == 0 and start < @slots.size and @has_passed(id, start)
    }

    bucket = @slots[start..start + bucket_size]
    var stops = u32(masks.bitmask_x16(k => (bucket[k] & ~number_bits == tag) | (bucket[k] == 0)))
    prove if @has_tags() {
      every k in 0..bucket_size {
        is_set(stops, k)
          == (@slots[start + k] == 0 or has_tag(@slots[start + k], @seed, @slots.size, id))
      }
    }

    while stops != 0 {
      invariant if @has_tags() {
        every j in start..start + bucket_size {
          is_set(stops, j - start) or (@slots[j] != 0 and id_in(@slots, @ids, j) != id)
        }
      }

      proof lowest_bit(stops)
      lane = stops.trailing_zeros()
      if bucket[lane] == 0 or @ids[@number_at(start + lane)] == id { return start + lane }
      stops &= stops - 1
    }

    start = @after(start + bucket_size - 1)
  }
}

pub fn Directory.is_in_use(self, number: Number) -> Bool {
  Account.of(@ids[number]) is some(id) and @find(id) == number
}

// Frees a number for another account, unless it's free already.
pub fn Directory.forget(edit self, number: Number) {
  spec is_fit = (old self).is_sound()
  claim if is_fit { @is_sound() and @id_of(number) < 0 }
  claim every n: Number { n == number or @id_of(n) == (old self).id_of(n) }

  id = Account.of(@ids[number]) else return
  gap = @search(id)
  proof if is_fit and @slots[gap] == 0 { @is_missing(id, gap, @ids.size) }
  @ids[number] = unused
  @free.push(number)
  @close_gap(gap)
}

// A search stops at an empty slot, so this moves back each later entry that has to pass this one.
fn Directory.close_gap(edit self, first_gap: Size) {
  spec is_fit =
    is_closing(old @slots, old @ids, old @seed, first_gap, next_slot(first_gap, old @slots.size))
  claim @slots.size == old @slots.size
  claim if is_fit { @has_table(@ids.size) }

  var gap = first_gap, at = @after(gap)
  while @slots[at] != 0 {
    invariant if is_fit and @slots.has(0) { is_closing(@slots, @ids, @seed, gap, at) }

    spec (slots, was_gap) = (@slots, gap)
    home = @home_for(@ids[@number_at(at)])
    if @distance(home, at) >= @distance(gap, at) {
      @slots[gap] = @slots[at]
      gap = at
      proof if is_fit and @slots.has(0) { entry_moves(slots, @slots, @ids, @seed, was_gap, at) }
    } else {}

    at = @after(at)
  }

  spec slots = @slots
  @slots[gap] = 0
  proof if is_fit { gap_closes(slots, @slots, @ids, @seed, gap, at) }
}

inline fn Directory.distance(self, from: Size, to: Size) -> Int {
  claim if is_table_size(@slots.size) and from < @slots.size and to < @slots.size {
    result == to - from + if from <= to { 0 } else { @slots.size }
  }

  (to - from) & (@slots.size - 1)
}

// The table is at most three quarters full, until it has a slot for every number.
inline fn slots_for(numbers: Size) -> Size { min(numbers + numbers / 3 + 1, 1 << 32) }

fn table_size(numbers: Size) -> Size {
  claim is_table_size(result) and result >= slots_for(numbers)

  max(bucket_size, 1 << (slots_for(numbers) - 1).bit_width())
}

simd fn Directory.rebuild(edit self) {
  spec is_fit = are_ids_distinct(old @ids)
  claim if is_fit { @is_sound() }

  @slots = []

  // This writes the zeros. A page that's first read and then written would be mapped twice.
  @slots.grow_by(table_size(@ids.size), 0)
  @free.clear()
  for number in 1..@ids.size {
    invariant if is_fit { @has_table(number) and are_free(@free, @ids, number) }

    if @ids.get(number + 32) is some(later) { @slots.prefetch(@home_for(later)) }
    spec before = self
    if Account.of(@ids[number]) is some(id) {
      at = @search(id)
      prove if is_fit { @slots[at] == 0 }
      @slots[at] = @slot_for(id, u32(number))
      proof if is_fit {
        stays_a_table(before, self, u32(number), at, number, number + 1)
      }
    } else {
      @free.push(u32(number))
    }
  }
}
