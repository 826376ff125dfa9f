// Each account's loose contacts, in the order of a Set, and its holders: the contacts that store
// it.
//
// An account's *head* is one cache line, and for most accounts that's everything. One with more
// contacts than fit there, or with a hub (src/hubs.stet), has *spilled* its row into a pool.
part head, proofs/rows

import masks
import parallel
import ./bits { has_number, is_set, lowest_bit, ones_count_items }
import ./numbers { Number, all_numbers, count_by_walking, nobody }
import ./pool { Block, Pool, capacity, is_class, line_size, room, room_grows }

pub type Rows {
  pub readonly heads: List<Head>,  // By number.
  pool: Pool = Pool(),
  positions: Map<(Number, Number), u32> = Map(),  // By account and contact.
  more_holders: Map<Number, Set<Number>> = Map(),
  scratch: List<u32>,  // A bit for each number, all 0 between calls.
}

// What the rows mean. An account that has no head yet has no contacts.
pub spec fn Rows.is_loose(self, account: Number, contact: Number) -> Bool {
  opaque

  @row(account).has(contact)
}

pub spec fn Rows.is_holder(self, account: Number, holder: Number) -> Bool {
  opaque

  @holds(account, holder)
}

pub spec fn Rows.standing(self, account: Number) -> Standing {
  opaque

  @head(account).standing()
}

// The heads, the pool, the positions and the crowds agree. New rows are sound, and each change
// keeps them so.
pub spec fn Rows.is_sound(self) -> Bool {
  opaque

  @are_sound()
}

// They're sound, and only this account has changed.
pub spec fn Rows.is_sound_edit(self, before: Rows, account: Number) -> Bool {
  @is_sound()
    and @heads.size == before.heads.size
    and (every other: Number {
      other == account or @standing(other) == before.standing(other)
    })
    and every other: Number {
      every c: Number {
        other == account
          or (@is_loose(other, c) == before.is_loose(other, c)
            and @is_holder(other, c) == before.is_holder(other, c))
      }
    }
}

// Of the account's contacts only this one has changed, and it's now as the last two say.
pub spec fn Rows.has_changed(
  self,
  before: Rows,
  account: Number,
  contact: Number,
  is_loose: Bool,
  is_holder: Bool,
) -> Bool {
  @is_sound_edit(before, account) and every c: Number {
    @is_loose(account, c) == (if c == contact { is_loose } else { before.is_loose(account, c) })
      and @is_holder(account, c)
        == (if c == contact { is_holder } else { before.is_holder(account, c) })
  }
}

// Only this account's standing has changed.
pub spec fn Rows.has_contacts_of(self, before: Rows, account: Number) -> Bool {
  @is_sound_edit(before, account) and every c: Number {
    @is_loose(account, c) == before.is_loose(account, c)
      and @is_holder(account, c) == before.is_holder(account, c)
  }
}

pub spec fn Standing.plus(self, loose: Int, stored: Int) -> Standing {
  Standing { ..self, degree: @degree + loose + stored, loose: @loose + loose }
}

pub proof fn Rows.sizes_agree(self, account: Number) {
  require @is_sound()

  spec standing = @standing(account)
  claim every c: Number {
    if @is_loose(account, c) { standing.loose > 0 and c != nobody }
  }

  claim standing.hub is not none or (standing.degree == standing.loose and not standing.is_popular)
  claim standing.loose >= 0 and standing.degree >= 0
  claim if account < @heads.size {
    standing == @heads[account].standing()
  } else {
    standing == no_standing()
  }
}

pub proof fn Rows.loose_size_counts(self, account: Number) {
  require @is_sound()
  claim @standing(account).loose == all_numbers().count(each => @is_loose(account, each))

  @what_is_sound(account)
  if account < @heads.size { @what_is_intact(account) }
  count_by_walking(@row(account), _ => true)
}

pub spec fn no_standing() -> Standing {
  Standing { degree: 0, loose: 0, hub: none, is_popular: false }
}

// Counts the loose contacts that two accounts share.
pub spec fn Rows.shared(self, a: Number, b: Number) -> Int {
  all_numbers().count(each => @is_loose(a, each) and @is_loose(b, each))
}

pub fn Rows.new(numbers: Size = 1, pool_size: Size = 0) -> Rows {
  claim result.is_sound() and result.heads.size == numbers
  claim every a: Number {
    result.standing(a) == no_standing()
      and every c: Number { not result.is_loose(a, c) and not result.is_holder(a, c) }
  }

  var table = Rows {
    heads: List.filled(numbers, Head.empty()),
    scratch: List.filled(numbers.ceil_div(32), 0),
  }

  // A list that's large from the start gets huge pages.
  table.pool.words.reserve(pool_size)
  table
}

pub fn Rows.pool_size(self) -> Size { @pool.words.size }

pub fn Rows.grow_to(edit self, numbers: Size) {
  claim @heads.size == max(numbers, old @heads.size)
  claim if (old self).is_sound() {
    @is_sound() and every a: Number {
      @standing(a) == (old self).standing(a) and every c: Number {
        @is_loose(a, c) == (old self).is_loose(a, c)
          and @is_holder(a, c) == (old self).is_holder(a, c)
      }
    }
  }

  @heads.grow_to(numbers, Head.empty())
  @scratch.grow_to(numbers.ceil_div(32), 0)
  prove every a: Number {
    if (old self).is_sound() and a < @heads.size { @is_in_order(a) }
  }
}

pub inline fn Rows.loose(self, account: Number) -> [Number] {
  claim if @has_place(account) { result == @row(account) }
  claim if @is_sound() {
    result.all_distinct(each => each)
      and result.size == @standing(account).loose
      and every c: Number { result.has(c) == @is_loose(account, c) }
  }

  proof if @is_sound() and account < @heads.size { @what_is_sound(account) }

  head = @heads[account]
  if head.is_spilled() {
    @pool.words[head.start()..head.start() + head.loose_size()]
  } else {
    head.words[..head.degree()]
  }
}

pub inline fn Rows.prefetch_head(self, account: Number) { @heads[account].words.prefetch(0) }

// The account has spilled.
pub inline fn Rows.prefetch_row(self, account: Number) {
  head = @heads[account]
  if head.is_indexed() { return }
  for at in 0..head.loose_size() by line_size { @pool.words.prefetch(head.start() + at) }
}

pub inline fn Rows.prefetch_end(self, account: Number) {
  head = @heads[account]
  @pool.words.prefetch((head.start() + head.words[loose_word]) * Int(head.is_spilled()))
}

// Neither account may be `nobody`.
pub inline fn Rows.has_loose(self, account: Number, contact: Number) -> Bool {
  claim if @is_sound() and contact != nobody { result == @is_loose(account, contact) }

  proof if @is_sound() { @what_is_sound(account) }
  head = @heads[account]
  if not head.is_spilled() { return head.has_contact(contact) }
  @position(account, contact) is not none
}

// The account has spilled.
inline fn Rows.position(self, account: Number, contact: Number) -> Size? {
  claim if @is_intact(account) and @head(account).is_spilled() {
    if result is some(at) {
      @row(account).get(at) == contact
    } else {
      not @row(account).has(contact)
    }
  }

  head = @heads[account]
  if head.is_indexed() { return Size(try @positions.get((account, contact))) }
  for at in 0..head.loose_size() by line_size {
    invariant if @has_place(account) and head.is_spilled() {
      every i in 0..min(at, head.loose_size()) { @row(account)[i] != contact }
    }

    block = @pool.words[head.start() + at..head.start() + at + line_size]
    matches = u32(masks.bitmask_x16(k => block[k] == contact))
    proof lowest_bit(matches)
    prove every i in at..at + line_size {
      is_set(matches, i - at) == (@pool.words[head.start() + i] == contact)
    }

    if matches != 0 {
      found = at + matches.trailing_zeros()
      return if found < head.loose_size() { found } else { none }
    }
  }

  none
}

// Tests what a search of a row relies on: that each contact of a long row has its position, that
// there are no others, and that a short head has nothing in its spare lanes.
pub fn Rows.is_index_right(self) -> Bool {
  var indexed = 0
  for number, head in @heads {
    account = u32(number)
    if not head.is_spilled() {
      if head.lanes()[head.degree()..].any(lane => lane != nobody) { return false }
    } else if head.is_indexed() {
      indexed += head.loose_size()
      for at, contact in @loose(account) {
        if @positions.get((account, contact)) != u32(at) { return false }
      }
    }
  }

  @positions.size == indexed
}

// Counts the loose contacts that two accounts share. It's quickest if `few` has fewer.
pub inline fn Rows.overlap(edit self, few: Number, many: Number) -> Int {
  claim if (old self).is_sound() { identical(self, old self) and result == @shared(few, many) }

  proof if @is_sound() and few < @heads.size and many < @heads.size {
    @what_is_sound(few)
    @what_is_sound(many)
    @what_is_intact(many)
    shared_by_walking(self, few, many)
    shared_by_walking(self, many, few)
  }

  (small, large) = (@heads[few], @heads[many])
  if not small.is_spilled() and not large.is_spilled() {
    return small.count_among(large.words, large.degree())
  }

  if large.is_spilled() and large.is_indexed() {
    return @loose(few).count(contact => @positions.has((many, contact)))
  }

  if small.is_spilled() { return @overlap_by_marking(few, many) }
  size = large.loose_size()
  small.count_in_row(@pool.words[large.start()..large.start() + size.round_up(line_size)], size)
}

fn Rows.overlap_by_marking(edit self, few: Number, many: Number) -> Int {
  claim if (old self).is_sound() {
    identical(self, old self) and result == @row(many).count(each => @row(few).has(each))
  }

  proof if @is_sound() {
    @what_is_sound(few)
    @what_is_sound(many)
  }

  var marks = @scratch.take()
  count = count_by_marking(@loose(few), @loose(many), edit marks)
  @scratch = marks
  count
}

inline fn count_by_marking(few: [Number], many: [Number], edit marks: [u32]) -> Int {
  spec is_clear = every word in old marks { word == 0 }
  claim if is_clear {
    marks == old marks and result == many.count(each => few.has(each))
  }

  for at, contact in few {
    invariant if is_clear {
      every each: Number { has_number(marks, each) == few[..at].has(each) }
    }

    invariant if is_clear {
      every i, word in marks {
        word == 0 or any each in few[..at] { each / 32 == i }
      }
    }

    marks[contact / 32] |= u32(1) << Int(contact % 32)
  }

  var count = 0
  for at, contact in many {
    invariant if is_clear { count == many[..at].count(each => few.has(each)) }

    count += Int((marks[contact / 32] >> Int(contact % 32)) & 1)
  }

  for contact in few { marks[contact / 32] = 0 }

  count
}

pub inline fn Rows.add_loose(edit self, account: Number, contact: Number, is_holder: Bool) {
  spec was = (old self).standing(account)
  spec is_fit = (old self).is_sound()
    and contact != nobody
    and not (old self).is_loose(account, contact)
    and not (old self).is_holder(account, contact)
  claim if is_fit {
    @has_changed(old self, account, contact, true, is_holder)
      and @standing(account) == was.plus(1, 0)
  }

  proof if is_fit { @what_is_sound(account) }
  if not @heads[account].is_spilled() and @heads[account].degree() < short_lanes {
    @heads[account].push_lane(contact, is_holder)
    proof if is_fit { @head(account).what_is_sound() }
  } else {
    if not @heads[account].is_spilled() { @spill(account) }
    @push(account, contact)
    @add_to_degree(account, 1)
    if is_holder { @hold(account, contact) }
  }

  proof if is_fit { stays_sound(old self, self, account) }
}

// The account has spilled.
inline fn Rows.add_to_degree(edit self, account: Number, change: Int) {
  claim if (old self).is_intact(account) and (old self).head(account).is_spilled() {
    @is_good_edit(old self, account)
      and @has_row_of(old self, account)
      and @holds_as(old self, account)
      and @head(account).standing() == (old self).head(account).standing().plus(0, change)
  }

  @heads[account].add_to_degree(change)
}

// The account has spilled.
inline fn Rows.push(edit self, account: Number, contact: Number) {
  spec was = (old self).head(account)
  claim if (old self).is_intact(account)
      and was.is_spilled()
      and was.is_snug()
      and contact != nobody
      and not (old self).row(account).has(contact) {
    @is_good_edit(old self, account)
      and @holds_as(old self, account)
      and @row(account) == (old self).row(account) + [contact]
      and @head(account).is_spilled()
      and @head(account).is_snug()
      and @head(account).standing() == was.standing().plus(1, -1)
  }

  (class, size) = (@heads[account].words[class_word], @heads[account].words[loose_word])
  proof room_grows(class)
  if size == capacity(class) { @resize(account, class + 1) }
  @append(account, contact)
}

// There's room for it.
inline fn Rows.append(edit self, account: Number, contact: Number) {
  spec was = (old self).head(account)
  claim if (old self).is_intact(account)
      and was.is_spilled()
      and was.standing().loose < room(was.block().class)
      and contact != nobody
      and not (old self).row(account).has(contact) {
    @is_good_edit(old self, account)
      and @holds_as(old self, account)
      and @row(account) == (old self).row(account) + [contact]
      and @head(account).place() == was.place()
      and @head(account).standing() == was.standing().plus(1, -1)
  }

  edit head = @heads[account]
  size = head.words[loose_word]
  @pool.words[head.start() + size] = contact
  head.set_loose_size(Int(size) + 1)
  if head.is_indexed() { @positions[(account, contact)] = size }
}

// Moves the last contact into the gap, and drops this one as a holder too. Returns false, and
// changes nothing, if it isn't a loose contact.
pub inline fn Rows.remove_loose(edit self, account: Number, contact: Number) -> Bool {
  spec was = (old self).standing(account)
  spec is_fit = (old self).is_sound() and contact != nobody
  claim result or identical(self, old self)
  claim if is_fit { result == (old self).is_loose(account, contact) }
  claim if is_fit and result {
    @has_changed(old self, account, contact, false, false) and @standing(account) == was.plus(-1, 0)
  }

  proof if is_fit { @what_is_sound(account) }
  if not @heads[account].is_spilled() {
    if not @heads[account].remove_lane(contact) { return false }
    proof if is_fit { @head(account).what_is_sound() }
    prove if is_fit { @is_intact(account) }
    prove if is_fit { @is_in_order(account) }
  } else {
    at = @position(account, contact) else return false
    @release(account, contact)
    @swap_remove(account, at)
    @add_to_degree(account, -1)
    prove if is_fit {
      every each: Number {
        @holds(account, each) == ((old self).holds(account, each) and each != contact)
          and @row(account).has(each) == ((old self).row(account).has(each) and each != contact)
      }
    }

    prove if is_fit { @is_in_order(account) }
    @shorten_if_small(account)
  }

  prove if is_fit {
    every each: Number {
      @holds(account, each) == ((old self).holds(account, each) and each != contact)
    }
  }

  prove if is_fit {
    every each: Number {
      @row(account).has(each) == ((old self).row(account).has(each) and each != contact)
    }
  }

  proof if is_fit { stays_sound(old self, self, account) }
  true
}

// The account has spilled.
inline fn Rows.swap_remove(edit self, account: Number, at: Size) {
  spec was = (old self).head(account)
  claim if (old self).is_intact(account)
      and was.is_spilled()
      and was.is_snug()
      and at < (old self).row(account).size {
    @is_good_edit(old self, account)
      and @holds_as(old self, account)
      and @head(account).is_spilled()
      and @head(account).is_snug()
      and @head(account).standing() == was.standing().plus(-1, 1)
      and every c: Number {
        @row(account).has(c)
          == ((old self).row(account).has(c) and c != (old self).row(account)[at])
      }
  }

  @fill_gap(account, at)
  (class, size) = (@heads[account].words[class_word], @heads[account].words[loose_word])
  proof room_grows(class)
  if class >= 2 and size <= capacity(class) / 4 { @resize(account, class - 2) }
}

inline fn Rows.fill_gap(edit self, account: Number, at: Size) {
  spec was = (old self).head(account)
  claim if (old self).is_intact(account)
      and was.is_spilled()
      and at < (old self).row(account).size {
    @is_good_edit(old self, account)
      and @holds_as(old self, account)
      and @head(account).place() == was.place()
      and @head(account).standing() == was.standing().plus(-1, 1)
      and every c: Number {
        @row(account).has(c)
          == ((old self).row(account).has(c) and c != (old self).row(account)[at])
      }
  }

  edit head = @heads[account]
  (start, last) = (head.start(), head.loose_size() - 1)
  if head.is_indexed() {
    @positions[(account, @pool.words[start + last])] = u32(at)
    @positions.swap_remove((account, @pool.words[start + at]))
  }

  @pool.words[start + at] = @pool.words[start + last]
  head.set_loose_size(last)
  proof if (old self).is_intact(account)
      and was.is_spilled()
      and at < (old self).row(account).size {
    index_after_gap(
      old @positions,
      @positions,
      account,
      (old self).row(account),
      @row(account),
      at,
      was.is_indexed(),
    )
  }
}

// A stored contact is kept by the account's hub, and only counted here.
pub inline fn Rows.add_stored(edit self, account: Number, contact: Number, is_holder: Bool) {
  spec was = (old self).standing(account)
  spec is_fit =
    (old self).is_sound() and was.hub is not none and not (old self).is_holder(account, contact)
  claim if is_fit {
    @has_changed(old self, account, contact, (old self).is_loose(account, contact), is_holder)
      and @standing(account) == was.plus(0, 1)
  }

  proof if is_fit { @what_is_sound(account) }
  @add_to_degree(account, 1)
  if is_holder { @hold(account, contact) }
  proof if is_fit { stays_sound(old self, self, account) }
}

pub inline fn Rows.remove_stored(edit self, account: Number, contact: Number, is_holder: Bool) {
  spec was = (old self).standing(account)
  spec is_fit = (old self).is_sound()
    and was.hub is not none
    and is_holder == (old self).is_holder(account, contact)
  claim if is_fit {
    @has_changed(old self, account, contact, (old self).is_loose(account, contact), false)
      and @standing(account) == was.plus(0, -1)
  }

  proof if is_fit { @what_is_sound(account) }
  if is_holder { @release(account, contact) }
  @add_to_degree(account, -1)
  proof if is_fit { stays_sound(old self, self, account) }
}

// Returns the last loose contact of an account that has a hub, which is about to store it.
pub fn Rows.give_to_hub(edit self, account: Number) -> Number {
  spec was = (old self).standing(account)
  spec is_fit = (old self).is_sound() and was.hub is not none
  claim if is_fit {
    (old self).is_loose(account, result)
      and @has_changed(old self, account, result, false, (old self).is_holder(account, result))
      and @standing(account) == was.plus(-1, 1)
  }

  proof if is_fit { @what_is_sound(account) }
  contact = @loose(account).last() else panic("a promoting account has nothing left to move")
  @swap_remove(account, @heads[account].loose_size() - 1)
  proof if is_fit { stays_sound(old self, self, account) }
  contact
}

pub fn Rows.take_from_hub(edit self, account: Number, contact: Number) {
  spec was = (old self).standing(account)
  spec is_fit = (old self).is_sound()
    and was.hub is not none
    and contact != nobody
    and not (old self).is_loose(account, contact)
  claim if is_fit {
    @has_changed(old self, account, contact, true, (old self).is_holder(account, contact))
      and @standing(account) == was.plus(1, -1)
  }

  proof if is_fit { @what_is_sound(account) }
  @push(account, contact)
  proof if is_fit { stays_sound(old self, self, account) }
}

pub fn Rows.set_hub(edit self, account: Number, hub: u32, is_popular: Bool) {
  spec is_fit = (old self).is_sound()
  claim if is_fit {
    @has_contacts_of(old self, account)
      and @standing(account) == Standing { ..(old self).standing(account), hub, is_popular }
  }

  proof if is_fit { @what_is_sound(account) }
  if not @heads[account].is_spilled() { @spill(account) }
  @mark_hub(account, hub, is_popular)
  proof if is_fit { stays_sound(old self, self, account) }
}

// The account has spilled.
fn Rows.mark_hub(edit self, account: Number, hub: u32?, is_popular: Bool) {
  claim if (old self).is_intact(account) and (old self).head(account).is_spilled() {
    @is_good_edit(old self, account)
      and @has_row_of(old self, account)
      and @holds_as(old self, account)
      and @head(account).standing()
        == Standing { ..(old self).head(account).standing(), hub, is_popular }
  }

  @heads[account].set_hub(hub, is_popular)
}

pub fn Rows.clear_hub(edit self, account: Number) {
  spec was = (old self).standing(account)
  spec is_fit = (old self).is_sound()
    and was.hub is not none
    and was.degree == was.loose
    and every c: Number {
      if (old self).is_holder(account, c) { (old self).is_loose(account, c) }
    }

  claim if is_fit {
    @has_contacts_of(old self, account)
      and @standing(account) == Standing { ..was, hub: none, is_popular: false }
  }

  proof if is_fit { @what_is_sound(account) }
  @mark_hub(account, none, false)
  @shorten_if_small(account)
  proof if is_fit { stays_sound(old self, self, account) }
}

pub inline fn Rows.has_holder(self, account: Number, holder: Number) -> Bool {
  claim if @has_crowd(account) { result == @holds(account, holder) }
  claim if @is_sound() { result == @is_holder(account, holder) }

  head = @heads[account]
  head.has_holder(holder) or (head.is_crowded() and @is_in_crowd(account, holder))
}

fn Rows.is_in_crowd(self, account: Number, holder: Number) -> Bool {
  @more_holders[account].has(holder)
}

// Each holder is either in the head or in the crowd.
pub proof fn Rows.holders_split(self, account: Number) {
  require @is_sound(), account < @heads.size

  spec head = @heads[account]
  claim head.are_distinct(head.held_lanes())
  claim every holder: Number {
    @is_holder(account, holder) == (head.holds(holder) or @in_crowd(account, holder))
      and (not @in_crowd(account, holder) or (head.is_crowded() and not head.holds(holder)))
  }

  head.what_is_sound()
}

// The holders of a crowded account that have no lane in its head.
pub inline fn Rows.crowd(self, account: Number) -> read Set<Number> {
  claim every holder: Number { result.has(holder) == @in_crowd(account, holder) }

  @more_holders[account]
}

pub fn Rows.holders(self, account: Number) -> List<Number> {
  head = @heads[account]
  var holders = List<Number>(), lanes = head.held_lanes()
  while head.next_holder(edit lanes) is some(holder) { holders.push(holder) }
  if head.is_crowded() { holders.extend(@crowd(account).keys()) }
  holders
}

// The holder is one of the account's contacts.
pub inline fn Rows.add_holder(edit self, account: Number, holder: Number) {
  spec was = (old self).standing(account)
  spec is_fit = (old self).is_sound()
    and not (old self).is_holder(account, holder)
    and (was.hub is not none or (old self).is_loose(account, holder))
  claim if is_fit {
    @has_changed(old self, account, holder, (old self).is_loose(account, holder), true)
      and @standing(account) == was
  }

  proof if is_fit { @what_is_sound(account) }
  @hold(account, holder)
  proof if is_fit { stays_sound(old self, self, account) }
}

inline fn Rows.hold(edit self, account: Number, holder: Number) {
  claim if (old self).is_intact(account)
      and not (old self).holds(account, holder)
      and ((old self).head(account).is_spilled() or (old self).row(account).has(holder)) {
    @is_good_edit(old self, account)
      and @has_row_of(old self, account)
      and @head(account).standing() == (old self).head(account).standing()
      and every each: Number {
        @holds(account, each) == ((old self).holds(account, each) or each == holder)
      }
  }

  if not @heads[account].hold(holder) { @more_holders.get_or_insert(account, Set()).add(holder) }
}

// Does nothing if it isn't a holder.
pub inline fn Rows.remove_holder(edit self, account: Number, holder: Number) {
  spec is_fit = (old self).is_sound()
  claim if is_fit {
    @has_changed(old self, account, holder, (old self).is_loose(account, holder), false)
      and @standing(account) == (old self).standing(account)
  }

  proof if is_fit { @what_is_sound(account) }
  @release(account, holder)
  proof if is_fit { stays_sound(old self, self, account) }
}

inline fn Rows.release(edit self, account: Number, holder: Number) {
  claim if (old self).is_intact(account) {
    @is_good_edit(old self, account)
      and @has_row_of(old self, account)
      and @head(account).standing() == (old self).head(account).standing()
      and every each: Number {
        @holds(account, each) == ((old self).holds(account, each) and each != holder)
      }
  }

  edit head = @heads[account]
  head.release(holder)
  if head.is_crowded() { @remove_from_crowd(account, holder) }
}

fn Rows.remove_from_crowd(edit self, account: Number, holder: Number) {
  edit crowd = @more_holders[account]
  crowd.swap_remove(holder)
  if crowd.is_empty() {
    @more_holders.swap_remove(account)
    @heads[account].clear_crowd()
  }
}

fn Rows.spill(edit self, account: Number) {
  claim if (old self).is_intact(account) and not (old self).head(account).is_spilled() {
    @is_good_edit(old self, account)
      and @holds_as(old self, account)
      and @row(account) == (old self).row(account)
      and @head(account).is_spilled()
      and @head(account).is_snug()
      and @head(account).standing() == (old self).head(account).standing()
  }

  short = copy @heads[account]
  (block, size) = (@pool.allocate(0), u32(short.degree()))
  @heads[account] = Head.spilled(block, size, size)
  @pool.words[block.start()..block.start() + short_lanes].copy_from(short.lanes())

  var lanes = short.held_lanes()
  while short.next_holder(edit lanes) is some(holder) {
    invariant if (old self).is_intact(account) and not short.is_spilled() {
      @is_good_edit(old self, account)
        and @row(account) == (old self).row(account)
        and @head(account).place() == block
        and @head(account).standing() == short.standing()
        and short.are_distinct(lanes)
        and every each: Number {
          short.holds(each) == (@holds(account, each) or short.has_in(lanes, each))
            and not (@holds(account, each) and short.has_in(lanes, each))
        }
    }

    @hold(account, holder)
  }
}

fn Rows.resize(edit self, account: Number, class: u32) {
  spec before = (old self).head(account)
  claim if (old self).is_intact(account)
      and before.is_spilled()
      and before.standing().loose <= room(class) {
    @is_good_edit(old self, account)
      and @holds_as(old self, account)
      and @row(account) == (old self).row(account)
      and @head(account).is_spilled()
      and @head(account).block().class == class
      and @head(account).standing() == before.standing()
  }

  claim is_class(class)

  was = @heads[account]
  block = @pool.allocate(class)
  @pool.free(was.block())
  edit head = @heads[account]
  head.set_block(block)
  @pool.words.copy_items(was.start(), head.start(), head.loose_size())
  if head.is_indexed() != was.is_indexed() {
    row = @pool.words[head.start()..head.start() + head.loose_size()]
    set_index(edit @positions, account, row, head.is_indexed())
  }
}

fn set_index(
  edit positions: Map<(Number, Number), u32>,
  account: Number,
  row: [Number],
  is_indexed: Bool,
) {
  claim if is_index_of(old positions, account, row, not is_indexed) {
    is_index_of(positions, account, row, is_indexed)
  }

  claim every other: Number {
    every c: Number {
      other == account or positions.get((other, c)) == (old positions).get((other, c))
    }
  }

  for at, contact in row {
    invariant every other: Number {
      every c: Number {
        (other == account and row[..at].has(c))
          or positions.get((other, c)) == (old positions).get((other, c))
      }
    }

    invariant if row.all_distinct(each => each) {
      every i in 0..at {
        if positions.get((account, row[i])) is some(found) {
          is_indexed and found == i
        } else {
          not is_indexed
        }
      }
    }

    if is_indexed {
      positions[(account, contact)] = u32(at)
    } else {
      positions.swap_remove((account, contact))
    }
  }
}

// This waits until the row is well short, so that one at the edge doesn't move with each link.
inline fn Rows.shorten_if_small(edit self, account: Number) {
  spec was = (old self).head(account)
  spec is_fit = (old self).is_in_order(account) and was.is_spilled()
  claim if is_fit {
    @is_good_edit(old self, account)
      and @is_in_order(account)
      and @holds_as(old self, account)
      and @row(account) == (old self).row(account)
      and @head(account).standing() == was.standing()
  }

  head = @heads[account]
  if head.degree() <= short_lanes / 2 and not head.has_hub() { @shorten(account) }
}

fn Rows.shorten(edit self, account: Number) {
  spec was = (old self).head(account)
  claim if (old self).is_intact(account)
      and was.is_spilled()
      and not was.is_indexed()
      and was.standing().loose <= short_lanes
      and (every each: Number {
        if (old self).holds(account, each) { (old self).row(account).has(each) }
      }) {
    @is_good_edit(old self, account)
      and @holds_as(old self, account)
      and @row(account) == (old self).row(account)
      and not @head(account).is_spilled()
  }

  var short = Head.empty()
  proof if @is_intact(account) { @what_is_intact(account) }
  for at, contact in @loose(account) {
    invariant if @is_intact(account) and @row(account).size <= short_lanes {
      short.is_sound()
        and not short.is_spilled()
        and short.short_row() == @row(account)[..at]
        and every each: Number {
          short.holds(each) == (@holds(account, each) and @row(account)[..at].has(each))
        }
    }

    short.push_lane(contact, @has_holder(account, contact))
  }

  @pool.free(replace(edit @heads[account], short).block())
  @more_holders.swap_remove(account)
}

// The rows of some accounts whose numbers are consecutive, as a snapshot keeps them.
pub data PackedRows {
  // One for each account: how many lanes it uses, or else `spilled_shape`.
  shapes: List<u8> = [],

  // For each short head that isn't empty: which lanes are holders, and what they hold.
  held: List<u16> = [],
  contacts: List<Number> = [],

  // For each spilled one: its place among these accounts, its degree, and then its loose contacts
  // and its holders, each after their count.
  spilled: List<u32> = [],
}

const spilled_shape: u8 = 15

pub simd fn Rows.pack(self, first: Size, end: Size) -> PackedRows {
  var packed = PackedRows {}
  for account in first..end {
    head = @heads[account]
    if head.is_spilled() {
      packed.shapes.push(spilled_shape)
      packed.spilled.extend([u32(account - first), u32(head.degree()), u32(head.loose_size())])
      packed.spilled.extend(@loose(u32(account)))
      holders = @holders(u32(account))
      packed.spilled.push(u32(holders.size))
      packed.spilled.extend(holders)
      continue
    }

    packed.shapes.push(u8(head.degree()))
    if head.degree() == 0 { continue }
    packed.held.push(u16(head.held_lanes()))

    // Copying a whole head and cutting it back needs no branch on its size.
    size = packed.contacts.size + head.degree()
    packed.contacts.extend(head.words)
    packed.contacts.truncate(size)
  }

  packed
}

// Fills empty rows from `first` on, with `size` accounts in each piece but the last. Their hubs are
// left for `set_hub`.
pub fn Rows.unpack(edit self, first: Size, size: Size, pieces: [PackedRows]) {
  edit heads = @heads[first..]
  parallel.each_index(pieces.size, k => unpack_short(pieces[k], edit heads.chunk_up_to(k, size)))
  for k, packed in pieces {
    var at = 0
    while at < packed.spilled.size {
      at += 1
        + @unpack_spilled(u32(first + k * size + packed.spilled[at]), packed.spilled[at + 1..])
    }
  }
}

simd fn unpack_short(packed: PackedRows, edit heads: [Head]) {
  var shorts = 0, at = 0
  for i, shape in packed.shapes {
    if shape == 0 or shape == spilled_shape { continue }
    edit words = heads[i].words
    if at + line_size <= packed.contacts.size {
      lanes = packed.contacts[at..at + line_size]
      for k in 0..line_size { words[k] = lanes[k] & lane_masks[Int(shape)][k] }
    } else {
      words[..shape].copy_from(packed.contacts[at..at + shape])
    }

    words[marks_word] = packed.held[shorts]
    words[degree_word] = shape
    shorts += 1
    at += shape
  }
}

// For each size, all ones in that many lanes.
const lane_masks = List.filled_by(short_lanes + 1, size => {
  var mask = [u32(0); line_size]
  mask[..size].fill(u32.max_value())
  mask
})

// Returns how many of the words were this account's.
fn Rows.unpack_spilled(edit self, account: Number, packed: [u32]) -> Size {
  (degree, loose) = (packed[0], packed[2..2 + Int(packed[1])])
  holders = packed[3 + loose.size..3 + loose.size + Int(packed[2 + loose.size])]
  var class: u32 = 0
  while capacity(class) < loose.size { class += 1 }

  @heads[account] = Head.spilled(@pool.allocate(class), u32(loose.size), degree)
  head = @heads[account]
  @pool.words[head.start()..head.start() + loose.size].copy_from(loose)
  if head.is_indexed() {
    for at, contact in loose { @positions[(account, contact)] = u32(at) }
  }

  for holder in holders { @add_holder(account, holder) }
  3 + loose.size + holders.size
}
