// The stored contacts of an account that isn't light.
import masks
import ./accounts { Account }
import ./numbers { Number }

pub type Hub {
  pub readonly account: Number,
  pub readonly id: Account,
  pub readonly size: Size,
  pub readonly demotion_size: Int,  // It has at most this many contacts while it's demoting.
  filter: Filter,
  order: Order,
}

// A demotion gives contacts back in the order that a Set would have them in. Keeping that order
// takes a search for each change, so changes wait in a queue for as long as they can. There, each
// mention of a contact adds it if it's absent, and removes it if it's there.
type Order {
  newer: List<Number>,
  older: List<Number> = [],
  next: Size = 0,  // The queue is `older` from here on, and then `newer`.
  settled: Set<Number> = Set(),
}

inline fn Order.waiting(self) -> Int { @older.size - @next + @newer.size }

fn Order.mentions(self) -> List<Number> {
  var mentions = @settled.keys()
  mentions.extend(@older[@next..])
  mentions.extend(@newer)
  mentions
}

// Makes the oldest changes, until no more than `limit` are waiting.
fn Order.catch_up(edit self, limit: Size) {
  while @waiting() > limit {
    if @next == @older.size { (@older, @next) = (@newer.take(), 0) }
    contact = @older[@next]
    @next += 1
    if not @settled.add(contact) { @settled.swap_remove(contact) }
  }
}

// The queue has to be nearly empty by the time a demotion can start. So it may be longer by a few
// for each remove that has to come first, and each of those makes a few of its changes.
const waiting_per_contact = 4
const min_waiting = 16

inline fn Hub.max_waiting(self) -> Size {
  min_waiting + waiting_per_contact * max(0, @size - @demotion_size)
}

// Marks the contacts in a power of two of words. If it's exact, a contact's bit is its number, and
// the last word stays 0 to answer for any larger one. That would be mostly empty for a small hub in
// a large graph, so there it's a Bloom filter: numbers wrap around, each sets two bits of its word,
// and finding both only means "perhaps".
type Filter {
  words: List<u32>,
  is_exact: Bool,
  marked: Size,  // A Bloom filter can't forget, so this counts the contacts that have left too.
} where words.size > 0

// A Bloom filter has at least this many bits for each contact that it marked. More would spare
// some false alarms, but filters would fall out of the cache.
const bits_per_contact = 12

inline fn bloom_size(marked: Size) -> Size { 1 + marked * bits_per_contact / 32 }

inline fn exact_size(largest: Number) -> Size { Int(largest / 32) + 2 }

fn power_of_two(at_least: Size) -> Size { 1 << (at_least - 1).bit_width() }

// A Bloom filter has room for `spare` more contacts.
fn Filter.of(history: [Number], spare: Size = 0) -> Filter {
  needed = exact_size(history.max() else 0)
  var words = List.filled(power_of_two(min(needed, bloom_size(history.size + spare))), u32(0))
  if words.size >= needed {
    for contact in history { words[contact / 32] ^= exact_bit(contact) }
  } else {
    for contact in history {
      words[Int(contact / 32) & (words.size - 1)] |= bloom_bits(contact)
    }
  }

  Filter { is_exact: words.size >= needed, words, marked: history.size }
}

inline fn exact_bit(contact: Number) -> u32 { u32(1) << Int(contact % 32) }

inline fn bloom_bits(contact: Number) -> u32 {
  exact_bit(contact) | (u32(1) << Int((contact *% 0x9e37_79b1) >> 27))
}

// Returns false if there's no room for it.
inline fn Filter.add(edit self, contact: Number) -> Bool {
  (at, size) = (Int(contact / 32), @words.size)
  @marked += 1
  needed = if @is_exact { exact_size(contact) } else { bloom_size(@marked) }
  if needed > size { return false }
  @words[at & (size - 1)] |= if @is_exact { exact_bit(contact) } else { bloom_bits(contact) }
  true
}

pub fn Hub.new(
  account: Number,
  id: Account,
  demotion_size: Int,
  size: Size = 0,
  take history: List<Number> = [],
) -> Hub {
  filter = Filter.of(history)
  var hub = Hub { account, id, size, demotion_size, filter, order: Order { newer: history } }
  hub.order.catch_up(hub.max_waiting())
  hub
}

// With this and its size, `Hub.new` makes the same hub again.
pub fn Hub.history(self) -> List<Number> {
  is_short = @order.settled.size + @order.waiting() <= 3 * @size + min_waiting
  if is_short { @order.mentions() } else { @contacts() }
}

pub fn Hub.contacts(self) -> List<Number> {
  var order = copy @order
  order.catch_up(0)
  order.settled.keys()
}

// Tests that the filter marks every contact, and nothing else if it's exact.
pub fn Hub.is_filter_right(self) -> Bool {
  (contacts, words) = (@contacts(), @filter.words[..])
  if not @filter.is_exact {
    return contacts.all(
      contact => ~words[Int(contact / 32) % words.size] & bloom_bits(contact) == 0
    )
  }

  var expected = List.filled(words.size, u32(0))
  for contact in contacts {
    if exact_size(contact) > words.size { return false }
    expected[contact / 32] |= exact_bit(contact)
  }

  expected == words
}

// The contact isn't there.
pub inline fn Hub.add(edit self, contact: Number) {
  @size += 1
  @note_change(contact)
  if not @filter.add(contact) { @regrow_filter(contact) }
}

// The spare room spreads this cost over many adds, as when a table is rehashed.
fn Hub.regrow_filter(edit self, contact: Number) {
  if @filter.is_exact and exact_size(contact) <= bloom_size(@size) {
    @filter.words.grow_to(power_of_two(exact_size(contact)), 0)
    @filter.words[contact / 32] |= exact_bit(contact)
    return
  }

  mentions = @order.mentions()
  @filter = Filter.of(mentions, mentions.size / 4)
}

// The contact is there.
pub inline fn Hub.remove(edit self, contact: Number) {
  @size -= 1
  @note_change(contact)
  if @filter.is_exact { @filter.words[contact / 32] &= ~exact_bit(contact) }
}

inline fn Hub.note_change(edit self, contact: Number) {
  @order.newer.push(contact)
  if @order.waiting() > @max_waiting() { @order.catch_up(@max_waiting()) }
}

// The account is demoting, so few changes are waiting.
pub fn Hub.remove_last(edit self) -> Number {
  @order.catch_up(0)
  last = @order.settled.key_at(@order.settled.size - 1)
  @remove(last)
  last
}

pub inline fn Hub.prefetch(self, contact: Number) {
  @filter.words.prefetch(Int(contact / 32) & (@filter.words.size - 1))
}

pub inline fn Hub.prefetch_end(self) { @order.newer.prefetch(@order.newer.size) }

// Counts those of `contacts` that are stored here. `is_stored` knows, but is slow to ask, so it's
// only asked about the filter's suspects. `scratch` is only a buffer.
pub inline fn Hub.count_among(
  self,
  contacts: [Number],
  edit scratch: List<u32>,
  is_stored: fn(Number) -> Bool,
) -> Int {
  if @filter.is_exact { return @filter.count_exactly(contacts) }
  scratch.grow_to(contacts.size + lanes, 0)
  suspects = @filter.find_suspects(contacts, edit scratch)
  scratch[..suspects].count(is_stored)
}

const lanes = 16

inline fn Filter.count_exactly(self, contacts: [Number]) -> Int {
  words = @words[..]
  var count = 0
  for contact in contacts {
    count += Int((words[min(Int(contact / 32), words.size - 1)] >> Int(contact % 32)) & 1)
  }

  count
}

// Puts the contacts that may be there at the start of `out`, and returns how many those are.
inline fn Filter.find_suspects(self, contacts: [Number], edit out: [u32]) -> Size {
  require out.size >= contacts.size + lanes

  words = @words[..]

  // Nothing here waits for a word to arrive, so many are on their way at once.
  for at, contact in contacts { out[at] = words[Int(contact / 32) & (words.size - 1)] }
  for at, contact in contacts { out[at] = ~out[at] & bloom_bits(contact) }
  for k in 0..lanes { out[contacts.size + k] = 1 }
  var suspects = 0
  for at in 0..contacts.size by lanes {
    var found = masks.bitmask_x16(k => out[at + k] == 0)
    while found != 0 {
      out[suspects] = contacts[at + found.trailing_zeros()]
      suspects += 1
      found &= found - 1
    }
  }

  suspects
}
