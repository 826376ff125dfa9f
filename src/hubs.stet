// The stored contacts of an account that isn't light.
import masks
import ./accounts { Account }
import ./directory { Number }

// A demotion gives contacts back in the order that a Set would have them in. Keeping that order
// takes a search for each removal, so until it's needed a hub just lists its changes. In that
// history, each mention of a contact adds it if it's absent, and removes it if it's there.
type Order = history(List<Number>) | demoting(Set<Number>)

pub type Hub {
  pub readonly account: Number,
  pub readonly id: Account,
  order: Order,
  size: Size,
  filter: Filter,
}

// Marks the contacts in a power of two of words. If it's exact, a contact's bit is its number, and
// the last word stays 0 to answer for any larger one. That would be mostly empty for a small hub in
// a large graph, so there it's a Bloom filter: numbers wrap around, each sets two bits of its word,
// and finding both only means "perhaps".
type Filter { words: List<u32>, is_exact: Bool } where words.size > 0

// A Bloom filter has at least this many bits for each mention in the history. More would spare
// some false alarms, but filters would fall out of the cache.
const bits_per_contact = 12

inline fn bloom_size(history: Size) -> Size { 1 + history * bits_per_contact / 32 }

fn Filter.of(history: [Number]) -> Filter {
  exact_size = Int(history.max() else 0) / 32 + 2
  wanted = min(exact_size, bloom_size(history.size))
  var words = List.filled(1 << (wanted - 1).bit_width(), u32(0))
  if words.size >= exact_size {
    for contact in history { words[contact / 32] ^= exact_bit(contact) }
  } else {
    for contact in history {
      words[Int(contact / 32) & (words.size - 1)] |= bloom_bits(contact)
    }
  }

  Filter { is_exact: words.size >= exact_size, words }
}

inline fn exact_bit(contact: Number) -> u32 { u32(1) << Int(contact % 32) }

inline fn bloom_bits(contact: Number) -> u32 {
  exact_bit(contact) | (u32(1) << Int((contact *% 0x9e37_79b1) >> 27))
}

pub fn Hub.new(
  account: Number,
  id: Account,
  size: Size = 0,
  take history: List<Number> = [],
) -> Hub {
  Hub { account, id, filter: Filter.of(history), size, order: :history(history) }
}

fn replay(history: [Number]) -> Set<Number> {
  var contacts = Set<Number>()
  for contact in history {
    if not contacts.add(contact) { contacts.swap_remove(contact) }
  }

  contacts
}

// With this and its size, `Hub.new` makes the same hub again.
pub fn Hub.history(self) -> List<Number> {
  match @order {
    :history(history) => history
    :demoting(contacts) => contacts.keys()
  }
}

pub fn Hub.contacts(self) -> List<Number> { replay(@history()).keys() }

pub fn Hub.set_demoting(edit self, is_demoting: Bool) {
  history = @history()
  @order = if is_demoting { :demoting(replay(history)) } else { :history(history) }
}

pub inline fn Hub.add(edit self, contact: Number) {
  :history(history) = edit @order else panic("a demoting account was given a contact to store")
  history.push(contact)
  @size += 1

  (at, words, is_exact) = (Int(contact / 32), @filter.words.size, @filter.is_exact)
  needed = if is_exact { at + 2 } else { bloom_size(history.size) }
  if needed <= words {
    @filter.words[at & (words - 1)] |= if is_exact {
      exact_bit(contact)
    } else {
      bloom_bits(contact)
    }
  } else {
    @filter = Filter.of(history)
  }
}

// The contact is there.
pub inline fn Hub.remove(edit self, contact: Number) {
  @size -= 1
  if @filter.is_exact { @filter.words[contact / 32] &= ~exact_bit(contact) }
  match edit @order {
    :history(history) => {
      history.push(contact)
      if history.size > 3 * @size + 16 { @tidy() }
    }
    :demoting(contacts) => contacts.swap_remove(contact)
  }
}

// As when a table is rehashed, the cost is spread over the many changes that led here.
fn Hub.tidy(edit self) { self = Hub(@account, @id, @size, @contacts()) }

pub fn Hub.remove_last(edit self) -> Number {
  :demoting(contacts) = @order else panic("only a demoting account gives contacts back")
  last = contacts.key_at(contacts.size - 1)
  @remove(last)
  last
}

pub inline fn Hub.prefetch(self, contact: Number) {
  @filter.words.prefetch(Int(contact / 32) & (@filter.words.size - 1))
}

pub inline fn Hub.prefetch_end(self) {
  if @order is :history(history) { history.prefetch(history.size) }
}

// Counts those of `contacts` that are stored here. `is_stored` knows, but is slow to ask, so it's
// only asked about the filter's suspects. `scratch` is only a buffer.
pub inline fn Hub.count_among(
  self,
  contacts: [Number],
  edit scratch: List<u32>,
  is_stored: fn(Number) -> Bool,
) -> Int {
  if @filter.is_exact { return @filter.count_exactly(contacts) }
  scratch.grow_to(contacts.size + lanes, 0)
  suspects = @filter.find_suspects(contacts, edit scratch)
  scratch[..suspects].count(is_stored)
}

const lanes = 16

inline fn Filter.count_exactly(self, contacts: [Number]) -> Int {
  words = @words[..]
  var count = 0
  for contact in contacts {
    count += Int((words[min(Int(contact / 32), words.size - 1)] >> Int(contact % 32)) & 1)
  }

  count
}

// Puts the contacts that may be there at the start of `out`, and returns how many those are.
inline fn Filter.find_suspects(self, contacts: [Number], edit out: [u32]) -> Size {
  require out.size >= contacts.size + lanes

  words = @words[..]

  // Nothing here waits for a word to arrive, so many are on their way at once.
  for at, contact in contacts { out[at] = words[Int(contact / 32) & (words.size - 1)] }
  for at, contact in contacts { out[at] = ~out[at] & bloom_bits(contact) }
  for k in 0..lanes { out[contacts.size + k] = 1 }
  var suspects = 0
  for at in 0..contacts.size by lanes {
    var found = masks.bitmask_x16(k => out[at + k] == 0)
    while found != 0 {
      out[suspects] = contacts[at + found.trailing_zeros()]
      suspects += 1
      found &= found - 1
    }
  }

  suspects
}
