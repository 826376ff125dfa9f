// Gives each account that has a link a small number, so that the graph can be kept in plain lists.
import masks
import ./accounts { Account }
import ./numbers { Number, nobody }

// The id of a number that isn't in use.
pub const unused = -1

// A search starts at a multiple of this, and so nearly always ends in its first cache line.
const bucket_size = 16

pub type Directory {
  pub readonly ids: List<Int>,  // By number.
  free: List<Number> = [],
  pub readonly given: Int = 0,  // How many times a number has been given out.

  // A hash table with linear probing, whose size is a power of two. A slot is 0, or has a number in
  // the bits of `slots.size - 1`, and more of its id's hash in the bits above those.
  slots: List<u32> = [],

  // Callers choose the ids, so they mustn't know which ones collide.
  seed: u64,
}

pub fn Directory.new(seed: u64, take ids: List<Int> = [unused]) -> Directory {
  var directory = Directory { ids, seed }
  directory.rebuild()
  directory
}

inline fn Directory.hash(self, id: Int) -> u64 {
  mixed = (u64.wrap(id) ^ @seed) *% 0x9e37_79b9_7f4a_7c15
  (mixed ^ (mixed >> 32)) *% 0xd6e8_feb8_6659_fd93
}

inline fn Directory.number_bits(self) -> u32 { u32.wrap(@slots.size - 1) }

inline fn Directory.home(self, hash: u64) -> Size {
  Int(u32(hash >> 32) & @number_bits()) & ~(bucket_size - 1)
}

inline fn Directory.tag(self, hash: u64) -> u32 { u32.wrap(hash) & ~@number_bits() }

fn Directory.after(self, at: Size) -> Size { (at + 1) & (@slots.size - 1) }

// A lookup misses the cache twice, so a caller with many ids calls `prefetch` on each, then `guess`
// on each, and then `find` or `find_or_add`. A guess that's wrong or stale only costs time.
pub inline fn Directory.prefetch(self, id: Account) { @slots.prefetch(@home(@hash(id))) }

pub inline fn Directory.guess(self, id: Account) -> Number {
  hash = @hash(id)
  (home, tag, number_bits) = (@home(hash), @tag(hash), @number_bits())
  bucket = @slots[home..home + bucket_size]
  matches = masks.bitmask_x16(k => bucket[k] & ~number_bits == tag)
  number = bucket[(matches | 0x8000).trailing_zeros()] & number_bits
  @ids.prefetch(number)
  number
}

pub inline fn Directory.find(self, id: Account, guess: Number = nobody) -> Number {
  if @ids[guess] == id { guess } else { @slots[@search(id)] & @number_bits() }
}

pub inline fn Directory.find_or_add(edit self, id: Account, guess: Number = nobody) -> Number {
  if @ids[guess] == id { return guess }
  at = @search(id)
  if @slots[at] != 0 { return @slots[at] & @number_bits() }

  number = @free.pop() else u32.of(@ids.size) else panic("there are over 4 billion accounts")
  @given += 1
  if number == @ids.size { @ids.push(id) } else { @ids[number] = id }
  @slots[at] = @tag(@hash(id)) | number
  if @slots.size < slots_for(@ids.size) { @rebuild() }
  number
}

// Returns the id's slot, or else the empty one where it belongs.
inline fn Directory.search(self, id: Account) -> Size {
  hash = @hash(id)
  (tag, number_bits) = (@tag(hash), @number_bits())
  var start = @home(hash)
  loop {
    bucket = @slots[start..start + bucket_size]
    var stops = masks.bitmask_x16(k => (bucket[k] & ~number_bits == tag) | (bucket[k] == 0))
    while stops != 0 {
      lane = stops.trailing_zeros()
      if bucket[lane] == 0 or @ids[bucket[lane] & number_bits] == id { return start + lane }
      stops &= stops - 1
    }

    start = @after(start + bucket_size - 1)
  }
}

pub fn Directory.is_in_use(self, number: Number) -> Bool {
  Account.of(@ids[number]) is some(id) and @find(id) == number
}

// Frees a number for another account, unless it's free already.
pub fn Directory.forget(edit self, number: Number) {
  id = Account.of(@ids[number]) else return
  var gap = @search(id), at = @after(gap)
  @ids[number] = unused
  @free.push(number)

  // A search stops at an empty slot, so move back each later entry that has to pass this one.
  while @slots[at] != 0 {
    home = @home(@hash(@ids[@slots[at] & @number_bits()]))
    if (at - home) & (@slots.size - 1) >= (at - gap) & (@slots.size - 1) {
      @slots[gap] = @slots[at]
      gap = at
    }

    at = @after(at)
  }

  @slots[gap] = 0
}

// The table is at most three quarters full, until it has a slot for every number.
inline fn slots_for(numbers: Size) -> Size { min(numbers + numbers / 3 + 1, 1 << 32) }

simd fn Directory.rebuild(edit self) {
  @slots = []

  // This writes the zeros. A page that's first read and then written would be mapped twice.
  @slots.grow_by(max(bucket_size, 1 << (slots_for(@ids.size) - 1).bit_width()), 0)
  @free.clear()
  for number in 1..@ids.size {
    if @ids.get(number + 32) is some(later) { @slots.prefetch(@home(@hash(later))) }
    if Account.of(@ids[number]) is some(id) {
      @slots[@search(id)] = @tag(@hash(id)) | u32(number)
    } else {
      @free.push(u32(number))
    }
  }
}
