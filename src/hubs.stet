// The stored contacts of an account that isn't light.
import masks
import ./accounts { Account }
import ./bits { has_number, is_set, lowest_bit }
import ./numbers { Number, all_numbers, count_differs_on }

pub type Hub {
  pub readonly account: Number,
  pub readonly id: Account,
  pub readonly size: Size,
  pub readonly demotion_size: Int,  // It has at most this many contacts while it's demoting.
  filter: Filter,
  order: Order,
}

// A demotion gives contacts back in the order that a Set would have them in. Keeping that order
// takes a search for each change, so changes wait in a queue for as long as they can. There, each
// mention of a contact adds it if it's absent, and removes it if it's there.
type Order {
  newer: List<Number>,
  older: List<Number> = [],
  next: Size = 0,  // The queue is `older` from here on, and then `newer`.
  settled: Set<Number> = Set(),
}
  claim @next <= @older.size

spec fn is_in(history: [Number], contact: Number) -> Bool { history.count_of(contact) % 2 == 1 }

spec fn Order.has(self, contact: Number) -> Bool {
  @settled.has(contact) != (is_in(@older[@next..], contact) != is_in(@newer, contact))
}

pub spec fn Hub.has(self, contact: Number) -> Bool {
  opaque

  @order.has(contact)
}

// The size and the filter agree with the contacts, and the queue isn't too long.
pub spec fn Hub.is_sound(self) -> Bool {
  opaque

  @size == all_numbers().count(contact => @has(contact))
    and @filter.is_sound()
    and (every contact: Number { @filter.agrees(contact, @has(contact)) })
    and @order.waiting() <= @queue_limit()
}

pub proof fn Hub.size_counts(self) {
  require @is_sound()
  claim @size == all_numbers().count(each => @has(each))
  claim every contact: Number {
    if @has(contact) { @size > 0 }
  }
}

inline fn Order.waiting(self) -> Int { @older.size - @next + @newer.size }

fn Order.mentions(self) -> List<Number> {
  claim every contact: Number { is_in(result, contact) == @has(contact) }

  var mentions = @settled.keys()
  mentions.extend(@older[@next..])
  mentions.extend(@newer)
  mentions
}

// Makes the oldest changes, until no more than `limit` are waiting.
fn Order.catch_up(edit self, limit: Size) {
  claim every contact: Number { @has(contact) == (old self).has(contact) }
  claim @waiting() == min(limit, (old self).waiting())

  while @waiting() > limit {
    invariant every each: Number { @has(each) == (old self).has(each) }
    invariant min(limit, (old self).waiting()) <= @waiting() <= (old self).waiting()

    if @next == @older.size { (@older, @next) = (@newer.take(), 0) }
    contact = @older[@next]
    @next += 1
    if not @settled.add(contact) { @settled.swap_remove(contact) }
  }
}

// The queue has to be nearly empty by the time a demotion can start. So it may be longer by a few
// for each remove that has to come first, and each of those makes a few of its changes.
const waiting_per_contact = 4
const min_waiting = 16

spec fn Hub.queue_limit(self) -> Int {
  min_waiting + waiting_per_contact * max(0, @size - @demotion_size)
}

inline fn Hub.max_waiting(self) -> Size {
  claim result == @queue_limit()

  min_waiting + waiting_per_contact * max(0, @size - @demotion_size)
}

// Marks the contacts in a power of two of words. If it's exact, a contact's bit is its number, and
// the last word stays 0 to answer for any larger one. That would be mostly empty for a small hub in
// a large graph, so there it's a Bloom filter: numbers wrap around, each sets two bits of its word,
// and finding both only means "perhaps".
type Filter {
  words: List<u32>,
  is_exact: Bool,
  marked: Size,  // A Bloom filter can't forget, so this counts the contacts that have left too.
} where words.size > 0

spec fn Filter.marks(self, contact: Number) -> Bool {
  if @is_exact { has_number(@words, contact) } else { perhaps_has(@words, contact) }
}

spec fn perhaps_has(words: [u32], contact: Number) -> Bool {
  words.get(Int(contact / 32) & (words.size - 1)) is some(word) and ~word & bloom_bits(contact) == 0
}

spec fn Filter.agrees(self, contact: Number, is_there: Bool) -> Bool {
  @marks(contact) == is_there or (@marks(contact) and not @is_exact)
}

spec fn Filter.is_sound(self) -> Bool { not @is_exact or @words[@words.size - 1] == 0 }

// A Bloom filter has at least this many bits for each contact that it marked. More would spare
// some false alarms, but filters would fall out of the cache.
const bits_per_contact = 12

inline fn bloom_size(marked: Size) -> Size { 1 + marked * bits_per_contact / 32 }

inline fn exact_size(largest: Number) -> Size { Int(largest / 32) + 2 }

fn power_of_two(at_least: Size) -> Size {
  claim result >= at_least

  1 << (at_least - 1).bit_width()
}

// A Bloom filter has room for `spare` more contacts.
fn Filter.of(history: [Number], spare: Size = 0) -> Filter {
  claim result.is_sound()
  claim every contact: Number { result.agrees(contact, is_in(history, contact)) }

  needed = exact_size(history.max() else 0)
  var words = List.filled(power_of_two(min(needed, bloom_size(history.size + spare))), u32(0))
  if words.size >= needed {
    for at, contact in history {
      invariant every each: Number { has_number(words, each) == is_in(history[..at], each) }

      flip_bit(edit words, contact)
    }
  } else {
    for contact in history { set_bloom_bits(edit words, contact) }
  }

  Filter { is_exact: words.size >= needed, words, marked: history.size }
}

inline fn exact_bit(contact: Number) -> u32 { u32(1) << Int(contact % 32) }

inline fn bloom_bits(contact: Number) -> u32 {
  exact_bit(contact) | (u32(1) << Int((contact *% 0x9e37_79b1) >> 27))
}

inline fn flip_bit(edit words: [u32], contact: Number) {
  claim every each: Number {
    has_number(words, each) == (has_number(old words, each) != (each == contact))
  }

  words[contact / 32] ^= exact_bit(contact)
}

inline fn set_bloom_bits(edit words: [u32], contact: Number) {
  claim every each: Number {
    if each == contact or perhaps_has(old words, each) { perhaps_has(words, each) }
  }

  words[Int(contact / 32) & (words.size - 1)] |= bloom_bits(contact)
}

// The contact isn't there. Returns false if there's no room for it.
inline fn Filter.add(edit self, contact: Number) -> Bool {
  @marked += 1
  needed = if @is_exact { exact_size(contact) } else { bloom_size(@marked) }
  if needed > @words.size { return false }
  if @is_exact { flip_bit(edit @words, contact) } else { set_bloom_bits(edit @words, contact) }
  true
}

pub fn Hub.new(
  account: Number,
  id: Account,
  demotion_size: Int,
  size: Size = 0,
  take history: List<Number> = [],
) -> Hub {
  claim result.account == account
    and result.id == id
    and result.demotion_size == demotion_size
    and result.size == size
  claim every contact: Number { result.has(contact) == is_in(old history, contact) }
  claim if size == all_numbers().count(contact => is_in(old history, contact)) { result.is_sound() }
  claim if size == 0 and (old history).is_empty() {
    result.is_sound() and every contact: Number { not result.has(contact) }
  }

  filter = Filter.of(history)
  var hub = Hub { account, id, size, demotion_size, filter, order: Order { newer: history } }
  hub.order.catch_up(hub.max_waiting())
  hub
}

// With this and its size, `Hub.new` makes the same hub again.
pub fn Hub.history(self) -> List<Number> {
  claim every contact: Number { is_in(result, contact) == @has(contact) }

  is_short = @order.settled.size + @order.waiting() <= 3 * @size + min_waiting
  if is_short { @order.mentions() } else { @contacts() }
}

pub fn Hub.contacts(self) -> List<Number> {
  claim every contact: Number { is_in(result, contact) == @has(contact) }

  var order = copy @order
  order.catch_up(0)
  order.mentions()
}

// This goes through the queue as well, which is at most a few times as long as the hub's size. It
// doesn't copy `settled`, whose table may be left from a time when the hub was far larger.
pub fn Hub.contacts_among(self, wanted: Set<Number>) -> List<Number> {
  claim result.all_distinct(each => each)
  claim every contact: Number {
    result.has(contact) == (@has(contact) and wanted.has(contact))
  }

  var order = Order { newer: @order.mentions().filter(contact => wanted.has(contact)) }
  order.catch_up(0)
  order.settled.keys()
}

// Tests that the filter marks every contact, and nothing else if it's exact.
pub fn Hub.is_filter_right(self) -> Bool {
  (contacts, words) = (@contacts(), @filter.words[..])
  if not @filter.is_exact {
    return contacts.all(
      contact => ~words[Int(contact / 32) % words.size] & bloom_bits(contact) == 0
    )
  }

  var expected = List.filled(words.size, u32(0))
  for contact in contacts {
    if exact_size(contact) > words.size { return false }
    expected[contact / 32] |= exact_bit(contact)
  }

  expected == words
}

// This is `before` with one contact added or removed.
pub spec fn Hub.is_changed(self, before: Hub, contact: Number, change: Int) -> Bool {
  @is_sound()
    and @account == before.account
    and @id == before.id
    and @demotion_size == before.demotion_size
    and @size == before.size + change
    and every each: Number {
      @has(each) == if each == contact { change > 0 } else { before.has(each) }
    }
}

pub inline fn Hub.add(edit self, contact: Number) {
  claim if (old self).is_sound() and not (old self).has(contact) {
    @is_changed(old self, contact, 1)
  }

  claim if (old self).is_sound() { changes_made(old self, self) <= 1 }

  @size += 1
  @note_change(contact)
  if not @filter.add(contact) { @regrow_filter(contact) }
  proof count_differs_on(contact, each => @has(each), each => (old self).has(each))
}

// The spare room spreads this cost over many adds, as when a table is rehashed.
fn Hub.regrow_filter(edit self, contact: Number) {
  claim identical(self, Hub { ..old self, filter: @filter })
  claim if (old @filter).is_sound()
      and @order.has(contact)
      and (every each: Number {
        (old @filter).agrees(each, each != contact and @order.has(each))
      }) {
    @filter.is_sound() and every each: Number { @filter.agrees(each, @order.has(each)) }
  }

  if @filter.is_exact and exact_size(contact) <= bloom_size(@size) {
    @filter.words.grow_to(power_of_two(exact_size(contact)), 0)
    flip_bit(edit @filter.words, contact)
    return
  }

  mentions = @order.mentions()
  @filter = Filter.of(mentions, mentions.size / 4)
}

pub inline fn Hub.remove(edit self, contact: Number) {
  claim if (old self).is_sound() and (old self).has(contact) { @is_changed(old self, contact, -1) }
  claim if (old self).is_sound() { changes_made(old self, self) <= 5 }

  @size -= 1
  @note_change(contact)
  if @filter.is_exact { flip_bit(edit @filter.words, contact) }
  proof count_differs_on(contact, each => @has(each), each => (old self).has(each))
}

// How many changes left the queue in a call that added one to it.
spec fn changes_made(before: Hub, after: Hub) -> Int {
  before.order.waiting() + 1 - after.order.waiting()
}

inline fn Hub.note_change(edit self, contact: Number) {
  claim identical(self, Hub { ..old self, order: @order })
  claim every each: Number {
    @order.has(each) == ((old @order).has(each) != (each == contact))
  }

  claim @order.waiting() == min((old @order).waiting() + 1, @queue_limit())

  @order.newer.push(contact)
  if @order.waiting() > @max_waiting() { @order.catch_up(@max_waiting()) }
}

// The account is demoting, so few changes are waiting.
pub fn Hub.remove_last(edit self) -> Number {
  claim if (old self).is_sound() { (old self).has(result) and @is_changed(old self, result, -1) }
  claim if (old self).is_sound() and old @size <= @demotion_size {
    changes_made(old self, self) <= 17
  }

  @order.catch_up(0)
  last = @order.settled.key_at(@order.settled.size - 1)
  @remove(last)
  last
}

pub inline fn Hub.prefetch(self, contact: Number) {
  @filter.words.prefetch(Int(contact / 32) & (@filter.words.size - 1))
}

pub inline fn Hub.prefetch_end(self) { @order.newer.prefetch(@order.newer.size) }

pub inline fn Hub.is_sure(self) -> Bool { @filter.is_exact }

// For a hub that's sure. Counts those of `contacts` that are stored here.
pub inline fn Hub.count_among(self, contacts: [Number]) -> Int {
  claim if @is_sound() and @is_sure() { result == contacts.count(each => @has(each)) }

  @filter.count_exactly(contacts)
}

// For a hub that isn't. Puts those of `contacts` that may be stored here at the start of
// `out`, and returns how many those are.
pub inline fn Hub.find_suspects(self, contacts: [Number], edit out: List<u32>) -> Size {
  claim result <= out.size
  claim if @is_sound() and not @is_sure() {
    out[..result].count(each => @has(each)) == contacts.count(each => @has(each))
  }

  out.grow_to(contacts.size + lanes, 0)
  @filter.find_suspects(contacts, edit out)
}

const lanes = 16

inline fn Filter.count_exactly(self, contacts: [Number]) -> Int {
  claim if @is_exact and @is_sound() { result == contacts.count(each => has_number(@words, each)) }

  words = @words[..]
  var count = 0
  for contact in contacts {
    count += Int((words[min(Int(contact / 32), words.size - 1)] >> Int(contact % 32)) & 1)
  }

  count
}

// Puts the contacts that may be there at the start of `out`, and returns how many those are.
inline fn Filter.find_suspects(self, contacts: [Number], edit out: [u32]) -> Size {
  require out.size >= contacts.size + lanes
  claim result <= out.size and out[..result] == contacts.filter(each => perhaps_has(@words, each))

  words = @words[..]

  // Nothing here waits for a word to arrive, so many are on their way at once.
  for at, contact in contacts { out[at] = words[Int(contact / 32) & (words.size - 1)] }
  for at, contact in contacts { out[at] = ~out[at] & bloom_bits(contact) }
  for k in 0..lanes { out[contacts.size + k] = 1 }
  var suspects = 0
  spec var done = 0
  for at in 0..contacts.size by lanes {
    invariant done == min(at, contacts.size) and 0 <= suspects <= done
    invariant out[..suspects] == contacts[..done].filter(each => perhaps_has(@words, each))
    invariant every i in at..contacts.size + lanes {
      (out[i] == 0) == is_suspect(@words, contacts, i)
    }

    var found = u32(masks.bitmask_x16(k => out[at + k] == 0))
    while found != 0 {
      invariant at <= done <= min(at + lanes, contacts.size) and 0 <= suspects <= done
      invariant out[..suspects] == contacts[..done].filter(each => perhaps_has(@words, each))

      invariant every k in 0..32 {
        is_set(found, k) == (k < lanes and at + k >= done and is_suspect(@words, contacts, at + k))
      }

      proof lowest_bit(found)

      proof skip_others(@words, contacts, done, at + found.trailing_zeros())
      spec done = at + found.trailing_zeros() + 1
      out[suspects] = contacts[at + found.trailing_zeros()]
      suspects += 1
      found &= found - 1
    }

    prove every i in done..min(at + lanes, contacts.size) { not is_suspect(@words, contacts, i) }

    spec done = min(at + lanes, contacts.size)
  }

  suspects
}

spec fn is_suspect(words: [u32], contacts: [Number], at: Int) -> Bool {
  0 <= at < contacts.size and perhaps_has(words, contacts[at])
}

proof fn skip_others(words: [u32], contacts: [Number], from: Int, to: Int) {
  require 0 <= from <= to <= contacts.size,
    every i in from..to { not is_suspect(words, contacts, i) }
  claim contacts[..to].filter(each => perhaps_has(words, each))
    == contacts[..from].filter(each => perhaps_has(words, each))

  if from < to { skip_others(words, contacts, from, to - 1) }
}
