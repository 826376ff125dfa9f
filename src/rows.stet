// Each account's loose contacts, in the order of a Set, and its holders: the contacts that store
// it.
//
// An account's *head* is one cache line, and for most accounts that's everything. One with more
// contacts than fit there, or with a hub (src/hubs.stet), has *spilled* its row into a pool.
part head

import masks
import parallel
import ./bits { is_set, lowest_bit, ones_count_items }
import ./numbers { Number, nobody }
import ./pool { Block, Pool, capacity, line_size }

pub type Rows {
  pub readonly heads: List<Head>,  // By number.
  pool: Pool = Pool(),
  positions: Map<(Number, Number), u32> = Map(),  // By account and contact.
  more_holders: Map<Number, Set<Number>> = Map(),
  scratch: List<u32>,  // A bit for each number, all 0 between calls.
}

pub fn Rows.new(numbers: Size = 1, pool_size: Size = 0) -> Rows {
  var table = Rows {
    heads: List.filled(numbers, Head.empty()),
    scratch: List.filled(numbers.ceil_div(32), 0),
  }

  // A list that's large from the start gets huge pages.
  table.pool.words.reserve(pool_size)
  table
}

pub fn Rows.pool_size(self) -> Size { @pool.words.size }

pub fn Rows.grow_to(edit self, numbers: Size) {
  @heads.grow_to(numbers, Head.empty())
  @scratch.grow_to(numbers.ceil_div(32), 0)
}

pub inline fn Rows.loose(self, account: Number) -> [Number] {
  head = @heads[account]
  if head.is_spilled() {
    @pool.words[head.start()..head.start() + head.loose_size()]
  } else {
    head.words[..head.degree()]
  }
}

pub inline fn Rows.prefetch_head(self, account: Number) { @heads[account].words.prefetch(0) }

// The account has spilled.
pub inline fn Rows.prefetch_row(self, account: Number) {
  head = @heads[account]
  if head.is_indexed() { return }
  for at in 0..head.loose_size() by line_size { @pool.words.prefetch(head.start() + at) }
}

pub inline fn Rows.prefetch_end(self, account: Number) {
  head = @heads[account]
  @pool.words.prefetch((head.start() + head.words[loose_word]) * Int(head.is_spilled()))
}

// Neither account may be `nobody`.
pub inline fn Rows.has_loose(self, account: Number, contact: Number) -> Bool {
  head = @heads[account]
  if not head.is_spilled() { return head.has_contact(contact) }
  @position(account, contact) is not none
}

// The account has spilled.
inline fn Rows.position(self, account: Number, contact: Number) -> Size? {
  head = @heads[account]
  if head.is_indexed() { return Size(try @positions.get((account, contact))) }
  for at in 0..head.loose_size() by line_size {
    block = @pool.words[head.start() + at..head.start() + at + line_size]
    matches = masks.bitmask_x16(k => block[k] == contact)
    if matches != 0 {
      found = at + matches.trailing_zeros()
      return if found < head.loose_size() { found } else { none }
    }
  }

  none
}

// Tests what a search of a row relies on: that each contact of a long row has its position, that
// there are no others, and that a short head has nothing in its spare lanes.
pub fn Rows.is_index_right(self) -> Bool {
  var indexed = 0
  for number, head in @heads {
    account = u32(number)
    if not head.is_spilled() {
      if head.lanes()[head.degree()..].any(lane => lane != nobody) { return false }
    } else if head.is_indexed() {
      indexed += head.loose_size()
      for at, contact in @loose(account) {
        if @positions.get((account, contact)) != u32(at) { return false }
      }
    }
  }

  @positions.size == indexed
}

// Counts the loose contacts that two accounts share. It's quickest if `few` has fewer.
pub inline fn Rows.overlap(edit self, few: Number, many: Number) -> Int {
  (small, large) = (@heads[few], @heads[many])
  if not small.is_spilled() and not large.is_spilled() {
    return small.count_among(large.words, large.degree())
  }

  if large.is_spilled() and large.is_indexed() {
    return @loose(few).count(contact => @positions.has((many, contact)))
  }

  if small.is_spilled() { return @overlap_by_marking(few, many) }
  size = large.loose_size()
  small.count_in_row(@pool.words[large.start()..large.start() + size.round_up(line_size)], size)
}

fn Rows.overlap_by_marking(edit self, few: Number, many: Number) -> Int {
  var marks = @scratch.take(), count = 0
  for contact in @loose(few) { marks[contact / 32] |= u32(1) << Int(contact % 32) }
  for contact in @loose(many) { count += Int((marks[contact / 32] >> Int(contact % 32)) & 1) }
  for contact in @loose(few) { marks[contact / 32] = 0 }
  @scratch = marks
  count
}

pub inline fn Rows.add_loose(edit self, account: Number, contact: Number, is_holder: Bool) {
  edit head = @heads[account]
  if not head.is_spilled() and head.degree() < short_lanes {
    return head.push_lane(contact, is_holder)
  }

  if not head.is_spilled() { @spill(account) }
  @push(account, contact)
  @heads[account].add_to_degree(1)
  if is_holder { @add_holder(account, contact) }
}

// The account has spilled.
inline fn Rows.push(edit self, account: Number, contact: Number) {
  class = @heads[account].words[class_word]
  size = @heads[account].words[loose_word]
  if size == capacity(class) { @resize(account, class + 1) }

  edit head = @heads[account]
  @pool.words[head.start() + size] = contact
  head.set_loose_size(Int(size) + 1)
  if head.is_indexed() { @positions[(account, contact)] = size }
}

// Moves the last contact into the gap, and drops this one as a holder too. Returns false, and
// changes nothing, if it isn't a loose contact.
pub inline fn Rows.remove_loose(edit self, account: Number, contact: Number) -> Bool {
  edit head = @heads[account]
  if not head.is_spilled() { return head.remove_lane(contact) }
  at = @position(account, contact) else return false
  @remove_holder(account, contact)
  @swap_remove(account, at)
  @heads[account].add_to_degree(-1)
  @shorten_if_small(account)
  true
}

// The account has spilled.
inline fn Rows.swap_remove(edit self, account: Number, at: Size) {
  edit head = @heads[account]
  (start, last, class) = (head.start(), head.loose_size() - 1, head.words[class_word])
  if head.is_indexed() {
    @positions[(account, @pool.words[start + last])] = u32(at)
    @positions.swap_remove((account, @pool.words[start + at]))
  }

  @pool.words[start + at] = @pool.words[start + last]
  head.set_loose_size(last)
  if class >= 2 and last <= capacity(class) / 4 { @resize(account, class - 2) }
}

// A stored contact is kept by the account's hub, and only counted here.
pub inline fn Rows.add_stored(edit self, account: Number, contact: Number, is_holder: Bool) {
  @heads[account].add_to_degree(1)
  if is_holder { @add_holder(account, contact) }
}

pub inline fn Rows.remove_stored(edit self, account: Number, contact: Number, is_holder: Bool) {
  if is_holder { @remove_holder(account, contact) }
  @heads[account].add_to_degree(-1)
}

// Returns the last loose contact of an account that has a hub, which is about to store it.
pub fn Rows.give_to_hub(edit self, account: Number) -> Number {
  contact = @loose(account).last() else panic("a promoting account has nothing left to move")
  @swap_remove(account, @heads[account].loose_size() - 1)
  contact
}

pub fn Rows.take_from_hub(edit self, account: Number, contact: Number) { @push(account, contact) }

pub fn Rows.set_hub(edit self, account: Number, hub: u32, is_popular: Bool) {
  if not @heads[account].is_spilled() { @spill(account) }
  @heads[account].set_hub(hub, is_popular)
}

pub fn Rows.clear_hub(edit self, account: Number) {
  @heads[account].set_hub(none, false)
  @shorten_if_small(account)
}

pub inline fn Rows.has_holder(self, account: Number, holder: Number) -> Bool {
  head = @heads[account]
  head.has_holder(holder) or (head.is_crowded() and @is_in_crowd(account, holder))
}

fn Rows.is_in_crowd(self, account: Number, holder: Number) -> Bool {
  @more_holders[account].has(holder)
}

// The holders of a crowded account that have no lane in its head.
pub inline fn Rows.crowd(self, account: Number) -> read Set<Number> { @more_holders[account] }

pub fn Rows.holders(self, account: Number) -> List<Number> {
  head = @heads[account]
  var holders = List<Number>(), lanes = head.held_lanes()
  while head.next_holder(edit lanes) is some(holder) { holders.push(holder) }
  if head.is_crowded() { holders.extend(@crowd(account).keys()) }
  holders
}

// The holder is one of the account's contacts.
pub inline fn Rows.add_holder(edit self, account: Number, holder: Number) {
  if not @heads[account].hold(holder) { @more_holders.get_or_insert(account, Set()).add(holder) }
}

// Does nothing if it isn't a holder.
pub inline fn Rows.remove_holder(edit self, account: Number, holder: Number) {
  edit head = @heads[account]
  head.release(holder)
  if head.is_crowded() { @remove_from_crowd(account, holder) }
}

fn Rows.remove_from_crowd(edit self, account: Number, holder: Number) {
  edit crowd = @more_holders[account]
  crowd.swap_remove(holder)
  if crowd.is_empty() {
    @more_holders.swap_remove(account)
    @heads[account].clear_crowd()
  }
}

fn Rows.spill(edit self, account: Number) {
  short = copy @heads[account]
  (block, size) = (@pool.allocate(0), u32(short.degree()))
  @heads[account] = Head.spilled(block, size, size)
  @pool.words[block.start()..block.start() + short_lanes].copy_from(short.lanes())

  var lanes = short.held_lanes()
  while short.next_holder(edit lanes) is some(holder) { @add_holder(account, holder) }
}

fn Rows.resize(edit self, account: Number, class: u32) {
  was = @heads[account]
  block = @pool.allocate(class)
  @pool.free(was.block())
  edit head = @heads[account]
  head.set_block(block)
  @pool.words.copy_items(was.start(), head.start(), head.loose_size())
  if head.is_indexed() == was.is_indexed() { return }

  for at, contact in @pool.words[head.start()..head.start() + head.loose_size()] {
    if head.is_indexed() {
      @positions[(account, contact)] = u32(at)
    } else {
      @positions.swap_remove((account, contact))
    }
  }
}

// This waits until the row is well short, so that one at the edge doesn't move with each link.
inline fn Rows.shorten_if_small(edit self, account: Number) {
  head = @heads[account]
  if head.degree() <= short_lanes / 2 and not head.has_hub() { @shorten(account) }
}

fn Rows.shorten(edit self, account: Number) {
  var short = Head.empty()
  for contact in @loose(account) { short.push_lane(contact, @has_holder(account, contact)) }
  @pool.free(replace(edit @heads[account], short).block())
  @more_holders.swap_remove(account)
}

// The rows of some accounts whose numbers are consecutive, as a snapshot keeps them.
pub data PackedRows {
  // One for each account: how many lanes it uses, or else `spilled_shape`.
  shapes: List<u8> = [],

  // For each short head that isn't empty: which lanes are holders, and what they hold.
  held: List<u16> = [],
  contacts: List<Number> = [],

  // For each spilled one: its place among these accounts, its degree, and then its loose contacts
  // and its holders, each after their count.
  spilled: List<u32> = [],
}

const spilled_shape: u8 = 15

pub simd fn Rows.pack(self, first: Size, end: Size) -> PackedRows {
  var packed = PackedRows {}
  for account in first..end {
    head = @heads[account]
    if head.is_spilled() {
      packed.shapes.push(spilled_shape)
      packed.spilled.extend([u32(account - first), u32(head.degree()), u32(head.loose_size())])
      packed.spilled.extend(@loose(u32(account)))
      holders = @holders(u32(account))
      packed.spilled.push(u32(holders.size))
      packed.spilled.extend(holders)
      continue
    }

    packed.shapes.push(u8(head.degree()))
    if head.degree() == 0 { continue }
    packed.held.push(u16(head.held_lanes()))

    // Copying a whole head and cutting it back needs no branch on its size.
    size = packed.contacts.size + head.degree()
    packed.contacts.extend(head.words)
    packed.contacts.truncate(size)
  }

  packed
}

// Fills empty rows from `first` on, with `size` accounts in each piece but the last. Their hubs are
// left for `set_hub`.
pub fn Rows.unpack(edit self, first: Size, size: Size, pieces: [PackedRows]) {
  edit heads = @heads[first..]
  parallel.each_index(pieces.size, k => unpack_short(pieces[k], edit heads.chunk_up_to(k, size)))
  for k, packed in pieces {
    var at = 0
    while at < packed.spilled.size {
      at += 1
        + @unpack_spilled(u32(first + k * size + packed.spilled[at]), packed.spilled[at + 1..])
    }
  }
}

simd fn unpack_short(packed: PackedRows, edit heads: [Head]) {
  var shorts = 0, at = 0
  for i, shape in packed.shapes {
    if shape == 0 or shape == spilled_shape { continue }
    edit words = heads[i].words
    if at + line_size <= packed.contacts.size {
      lanes = packed.contacts[at..at + line_size]
      for k in 0..line_size { words[k] = lanes[k] & lane_masks[Int(shape)][k] }
    } else {
      words[..shape].copy_from(packed.contacts[at..at + shape])
    }

    words[marks_word] = packed.held[shorts]
    words[degree_word] = shape
    shorts += 1
    at += shape
  }
}

// For each size, all ones in that many lanes.
const lane_masks = List.filled_by(short_lanes + 1, size => {
  var mask = [u32(0); line_size]
  mask[..size].fill(u32.max_value())
  mask
})

// Returns how many of the words were this account's.
fn Rows.unpack_spilled(edit self, account: Number, packed: [u32]) -> Size {
  (degree, loose) = (packed[0], packed[2..2 + Int(packed[1])])
  holders = packed[3 + loose.size..3 + loose.size + Int(packed[2 + loose.size])]
  var class: u32 = 0
  while capacity(class) < loose.size { class += 1 }

  @heads[account] = Head.spilled(@pool.allocate(class), u32(loose.size), degree)
  head = @heads[account]
  @pool.words[head.start()..head.start() + loose.size].copy_from(loose)
  if head.is_indexed() {
    for at, contact in loose { @positions[(account, contact)] = u32(at) }
  }

  for holder in holders { @add_holder(account, holder) }
  3 + loose.size + holders.size
}
