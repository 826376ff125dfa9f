// The stored contacts of an account that isn't light.
import ./accounts { Account }
import ./directory { Number }

// A demotion gives contacts back in the order that a Set would have them in. Keeping that order
// takes a search for each removal, so until it's needed a hub just lists its changes. In that
// history, each mention of a contact adds it if it's absent, and removes it if it's there.
type Order = history(List<Number>) | demoting(Set<Number>)

pub type Hub {
  pub readonly account: Number,
  pub readonly id: Account,
  order: Order,
  size: Size,
  filter: Filter,
}

// A bit for each contact, in a power of two of words. If it's exact, a contact's bit is its number,
// and the last word stays 0 to answer for any larger one. That would be mostly empty for a small
// hub in a large graph, so there numbers wrap around, and a bit that's set only means "perhaps".
type Filter { words: List<u32>, is_exact: Bool }

// How sparse a filter is kept, for each mention in the history.
const bits_per_contact = 32

fn Filter.of(history: [Number]) -> Filter {
  exact_size = Int(history.max() else 0) / 32 + 2
  wanted = min(exact_size, 1 + history.size * bits_per_contact / 32)
  var words = List.filled(1 << (wanted - 1).bit_width(), u32(0))
  is_exact = words.size >= exact_size
  for contact in history {
    edit word = words[Int(contact / 32) & (words.size - 1)]
    word = if is_exact { word ^ bit_of(contact) } else { word | bit_of(contact) }
  }

  Filter { words, is_exact }
}

inline fn bit_of(contact: Number) -> u32 { u32(1) << Int(contact % 32) }

pub fn Hub.new(
  account: Number,
  id: Account,
  size: Size = 0,
  take history: List<Number> = [],
) -> Hub {
  Hub { account, id, filter: Filter.of(history), size, order: :history(history) }
}

fn replay(history: [Number]) -> Set<Number> {
  var contacts = Set<Number>()
  for contact in history {
    if not contacts.add(contact) { contacts.swap_remove(contact) }
  }

  contacts
}

// With this and its size, `Hub.new` makes the same hub again.
pub fn Hub.history(self) -> List<Number> {
  match @order {
    :history(history) => history
    :demoting(contacts) => contacts.keys()
  }
}

pub fn Hub.contacts(self) -> List<Number> { replay(@history()).keys() }

pub fn Hub.set_demoting(edit self, is_demoting: Bool) {
  history = @history()
  @order = if is_demoting { :demoting(replay(history)) } else { :history(history) }
}

pub inline fn Hub.add(edit self, contact: Number) {
  :history(history) = edit @order else panic("a demoting account was given a contact to store")
  history.push(contact)
  @size += 1

  (at, words) = (Int(contact / 32), @filter.words.size)
  is_sparse = history.size * bits_per_contact < words * 32
  has_room = if @filter.is_exact { at < words - 1 } else { is_sparse }
  if has_room {
    @filter.words[at & (words - 1)] |= bit_of(contact)
  } else {
    @filter = Filter.of(history)
  }
}

// The contact is there.
pub inline fn Hub.remove(edit self, contact: Number) {
  @size -= 1
  if @filter.is_exact { @filter.words[contact / 32] &= ~bit_of(contact) }
  match edit @order {
    :history(history) => {
      history.push(contact)
      if history.size > 3 * @size + 16 { @tidy() }
    }
    :demoting(contacts) => contacts.swap_remove(contact)
  }
}

// As when a table is rehashed, the cost is spread over the many changes that led here.
fn Hub.tidy(edit self) { self = Hub(@account, @id, @size, @contacts()) }

pub fn Hub.remove_last(edit self) -> Number {
  :demoting(contacts) = @order else panic("only a demoting account gives contacts back")
  last = contacts.key_at(contacts.size - 1)
  @remove(last)
  last
}

// Counts those of `contacts` that are stored here. `is_stored` knows, but is slow to ask.
pub inline fn Hub.count_among(self, contacts: [Number], is_stored: fn(Number) -> Bool) -> Int {
  words = @filter.words[..]
  last = words.size - 1
  var count = 0
  if @filter.is_exact {
    for contact in contacts {
      count += Int(words[min(Int(contact / 32), last)] & bit_of(contact) != 0)
    }
  } else {
    for contact in contacts {
      if words[Int(contact / 32) & last] & bit_of(contact) != 0 { count += Int(is_stored(contact)) }
    }
  }

  count
}
