// The one cache line that each account has.
part of rows

// Both kinds of head have `degree` and `marks`. The low bits of `marks` say which lanes are
// holders.
//
//     short:    14 lanes of contacts                                        | marks | degree
//     spilled:  10 lanes of holders  | hub | size class | line | loose size | marks | degree
//
// A short head's spare lanes are 0.
pub type Head { words: [u32; 16] }

pub const short_lanes = 14
const holder_lanes = 10
const hub_word = 10
const class_word = 11
const line_word = 12
const loose_word = 13
const marks_word = 14
const degree_word = 15

const lane_marks: u32 = (1 << short_lanes) - 1
const spilled_mark: u32 = 1 << 16
const crowded_mark: u32 = 1 << 17  // It has more holders than lanes.
const hub_mark: u32 = 1 << 18
const popular_mark: u32 = 1 << 19

pub inline fn Head.degree(self) -> Size { @words[degree_word] }
pub inline fn Head.is_spilled(self) -> Bool { @words[marks_word] & spilled_mark != 0 }
pub inline fn Head.is_popular(self) -> Bool { @words[marks_word] & popular_mark != 0 }
pub inline fn Head.has_hub(self) -> Bool { @words[marks_word] & hub_mark != 0 }
pub inline fn Head.hub(self) -> u32 { @words[hub_word] }
pub inline fn Head.is_crowded(self) -> Bool { @words[marks_word] & crowded_mark != 0 }
pub inline fn Head.held_lanes(self) -> u32 { @words[marks_word] & lane_marks }

inline fn Head.block(self) -> Block { Block { class: @words[class_word], line: @words[line_word] } }

inline fn Head.start(self) -> Size { @block().start() }

pub inline fn Head.loose_size(self) -> Size {
  claim result == if @is_spilled() { @words[loose_word] } else { @degree() }

  @words[loose_word + 2 * Int(not @is_spilled())]
}

// A short head's contacts, and then `nobody` in each spare lane.
pub inline fn Head.lanes(self) -> [Number] { @words[..short_lanes] }

pub inline fn Head.stored_size(self) -> Int { @degree() - @loose_size() }

// A row is scanned up to this class, which holds 1,024 contacts. Above it, each has a position.
const last_scanned_class = 10

inline fn Head.is_indexed(self) -> Bool { @words[class_word] > last_scanned_class }

// A search of the row takes about as long as scanning this many contacts, at worst.
pub inline fn Head.search_size(self) -> Size { min(@loose_size(), capacity(last_scanned_class)) }

// What a head says about its account's class.
pub spec data Standing { degree: Int, loose: Int, hub: u32?, is_popular: Bool }

pub spec fn Standing.stored(self) -> Int { @degree - @loose }

pub spec fn Head.standing(self) -> Standing {
  Standing {
    degree: @degree(),
    loose: if @is_spilled() { @words[loose_word] } else { @degree() },
    hub: if @has_hub() { some(@hub()) } else { none },
    is_popular: @is_popular(),
  }
}

// Where its row is, unless that's in the head.
spec fn Head.place(self) -> Block? {
  if @is_spilled() { some(@block()) } else { none }
}

spec fn Head.short_row(self) -> [Number] { @words[..min(@degree(), short_lanes)] }

// One of the lanes that the mask names has this holder.
pub spec fn Head.has_in(self, lanes: u32, holder: Number) -> Bool {
  opaque

  any k in 0..short_lanes { is_set(lanes, k) and @words[k] == holder }
}

pub spec fn Head.holds(self, holder: Number) -> Bool { @has_in(@held_lanes(), holder) }

// The mask names only lanes, and no two that have the same number.
pub spec fn Head.are_distinct(self, lanes: u32) -> Bool {
  opaque

  lanes <= lane_marks and every j in 0..short_lanes {
    every i in 0..j {
      if is_set(lanes, i) and is_set(lanes, j) { @words[i] != @words[j] }
    }
  }
}

spec fn Head.is_sound(self) -> Bool {
  opaque

  claim if result and not @is_spilled() {
    @degree() <= short_lanes and not @is_crowded() and not @has_hub() and not @is_popular()
  }

  if @is_spilled() {
    @held_lanes() < 1 << holder_lanes and @are_distinct(@held_lanes())
  } else {
    @degree() <= short_lanes
      and @words[marks_word] <= lane_marks
      and @short_row().all_distinct(contact => contact)
      and every k in 0..short_lanes {
        (@words[k] == nobody) == (k >= @degree())
          and (k < @degree() or not is_set(@held_lanes(), k))
      }
  }
}

proof fn Head.what_is_sound(self) {
  require @is_sound()
  claim @are_distinct(@held_lanes())
  claim if not @is_spilled() {
    @short_row().all_distinct(contact => contact)
      and not @short_row().has(nobody)
      and every holder: Number {
        if @holds(holder) { @short_row().has(holder) }
      }
  }
}

fn Head.empty() -> Head {
  claim result.is_sound() and not result.is_spilled() and result.degree() == 0
  claim every holder: Number { not result.holds(holder) }

  Head { words: [0; 16] }
}

fn Head.spilled(block: Block, loose: u32, degree: u32) -> Head {
  claim result.is_sound() and result.place() == block and not result.is_crowded()
  claim result.standing() == Standing { degree, loose, hub: none, is_popular: false }
  claim every holder: Number { not result.holds(holder) }

  var words = [u32(0); 16]
  (words[class_word], words[line_word]) = (block.class, block.line)
  (words[loose_word], words[marks_word], words[degree_word]) = (loose, spilled_mark, degree)
  Head { words }
}

inline fn Head.lanes_with(self, contact: Number) -> u32 {
  claim result <= lane_marks
  claim every k in 0..32 {
    is_set(result, k) == (k < short_lanes and @words[k] == contact)
  }

  u32(masks.bitmask_x16(k => @words[k] == contact)) & lane_marks
}

// The head is short.
inline fn Head.has_contact(self, contact: Number) -> Bool {
  claim if @is_sound() and not @is_spilled() and contact != nobody {
    result == @short_row().has(contact)
  }

  lanes = @lanes_with(contact)
  lanes != 0
}

inline fn Head.has_holder(self, holder: Number) -> Bool {
  claim result == @holds(holder)

  lanes = @lanes_with(holder) & @held_lanes()

  lanes != 0
}

// Takes one holder out of `lanes`, which starts as `held_lanes()`.
pub inline fn Head.next_holder(self, edit lanes: u32) -> Number? {
  claim if @are_distinct(old lanes) {
    @are_distinct(lanes) and every each: Number {
      @has_in(old lanes, each) == (result == each or @has_in(lanes, each))
        and not (@has_in(lanes, each) and (result is none or result == each))
    }
  }

  if lanes == 0 { return none }
  holder = @words[lanes.trailing_zeros()]
  lanes &= lanes - 1
  holder
}

// An edit that leaves the holders alone.
spec fn Head.holds_as(self, before: Head) -> Bool {
  @is_sound()
    and @is_crowded() == before.is_crowded()
    and every holder: Number { @holds(holder) == before.holds(holder) }
}

// The head is short, and has a spare lane.
inline fn Head.push_lane(edit self, contact: Number, is_holder: Bool) {
  claim if (old self).is_sound()
      and not (old self).is_spilled()
      and (old self).degree() < short_lanes
      and contact != nobody
      and not (old self).short_row().has(contact) {
    @is_sound()
      and not @is_spilled()
      and @short_row() == (old self).short_row() + [contact]
      and every each: Number {
        @holds(each) == ((old self).holds(each) or (is_holder and each == contact))
      }
  }

  size = @degree()
  @words[size] = contact
  @words[marks_word] |= u32(is_holder) << size
  @words[degree_word] += 1
  prove if size < short_lanes {
    every k in 0..short_lanes {
      is_set(@held_lanes(), k) == (is_set((old self).held_lanes(), k) or (is_holder and k == size))
    }
  }
}

// The head is short. Moves its last contact into the gap, or returns false if there's none to make.
inline fn Head.remove_lane(edit self, contact: Number) -> Bool {
  claim result or identical(self, old self)
  claim if (old self).is_sound() and not (old self).is_spilled() and contact != nobody {
    result == (old self).short_row().has(contact)
      and @is_sound()
      and not @is_spilled()
      and @degree() == (old self).degree() - Int(result)
      and every each: Number {
        @holds(each) == ((old self).holds(each) and each != contact)
          and @short_row().has(each) == ((old self).short_row().has(each) and each != contact)
      }
  }

  lanes = @lanes_with(contact)
  proof lowest_bit(lanes)
  if lanes == 0 { return false }
  (lane, last) = (lanes.trailing_zeros(), @degree() - 1)
  @words[marks_word] = move_bit(@held_lanes(), last, lane)
  @words[lane] = @words[last]
  @words[last] = nobody
  @words[degree_word] -= 1
  proof if (old self).is_sound() and not (old self).is_spilled() and contact != nobody {
    prove every k in 0..short_lanes {
      is_set(@held_lanes(), k)
        == (k != last and is_set((old self).held_lanes(), if k == lane { last } else { k }))
    }

    holders_after_move(old self, self, lane, last)
  }

  true
}

proof fn holders_after_move(before: Head, after: Head, lane: Int, last: Int) {
  require 0 <= lane <= last < short_lanes
  require every k in 0..short_lanes {
    is_set(after.held_lanes(), k)
        == (k != last and is_set(before.held_lanes(), if k == lane { last } else { k }))
      and (k <= last or not is_set(before.held_lanes(), k))
      and (k >= last or after.words[k] == before.words[if k == lane { last } else { k }])
      and (k > last or k == lane or before.words[k] != before.words[lane])
  }

  claim every each: Number {
    after.holds(each) == (before.holds(each) and each != before.words[lane])
  }
}

inline fn move_bit(held: u32, from: Int, to: Int) -> u32 {
  claim if held <= lane_marks and 0 <= to <= from < short_lanes and held >> from <= 1 {
    result <= lane_marks and every k in 0..short_lanes {
      is_set(result, k) == (k != from and is_set(held, if k == to { from } else { k }))
    }
  }

  ((held & ~(u32(1) << to)) | ((held >> from) << to)) & ~(u32(1) << from)
}

// Returns false if there's no lane for it. A short head has it among its contacts.
inline fn Head.hold(edit self, holder: Number) -> Bool {
  claim if (old self).is_sound()
      and not (old self).holds(holder)
      and ((old self).is_spilled() or (old self).short_row().has(holder)) {
    @is_sound()
      and @has_row_of(old self)
      and @is_crowded() == ((old self).is_crowded() or not result)
      and every each: Number {
        @holds(each) == ((old self).holds(each) or (result and each == holder))
      }
  }

  if not @is_spilled() {
    lanes = @lanes_with(holder)
    @words[marks_word] |= lanes
    prove every k in 0..short_lanes {
      is_set(@held_lanes(), k) == (is_set((old self).held_lanes(), k) or is_set(lanes, k))
    }

    return true
  }

  lane = (~@held_lanes()).trailing_zeros()
  if lane >= holder_lanes {
    @words[marks_word] |= crowded_mark
    return false
  }

  prove not is_set(@held_lanes(), lane)
  @words[lane] = holder
  @words[marks_word] |= u32(1) << lane
  prove every k in 0..short_lanes {
    is_set(@held_lanes(), k) == (is_set((old self).held_lanes(), k) or k == lane)
  }

  true
}

// An edit that only changes the holders.
spec fn Head.has_row_of(self, before: Head) -> Bool {
  @standing() == before.standing()
    and @place() == before.place()
    and (@is_spilled() or @short_row() == before.short_row())
}

inline fn Head.release(edit self, holder: Number) {
  claim if (old self).is_sound() {
    @is_sound()
      and @has_row_of(old self)
      and @is_crowded() == (old self).is_crowded()
      and every each: Number { @holds(each) == ((old self).holds(each) and each != holder) }
  }

  lanes = @lanes_with(holder)
  @words[marks_word] &= ~lanes
  prove every k in 0..short_lanes {
    is_set(@held_lanes(), k) == (is_set((old self).held_lanes(), k) and not is_set(lanes, k))
  }
}

// The rest are for a head that has spilled.
fn Head.clear_crowd(edit self) {
  claim if (old self).is_sound() and (old self).is_spilled() {
    @is_sound()
      and @has_row_of(old self)
      and not @is_crowded()
      and every each: Number { @holds(each) == (old self).holds(each) }
  }

  @words[marks_word] &= ~crowded_mark
}

inline fn Head.add_to_degree(edit self, change: Int) {
  claim if (old self).is_sound() and (old self).is_spilled() {
    @holds_as(old self)
      and @place() == (old self).place()
      and @standing() == Standing { ..(old self).standing(), degree: (old self).degree() + change }
  }

  @words[degree_word] = u32(@degree() + change)
}

inline fn Head.set_loose_size(edit self, size: Size) {
  claim if (old self).is_sound() and (old self).is_spilled() {
    @holds_as(old self)
      and @place() == (old self).place()
      and @standing() == Standing { ..(old self).standing(), loose: size }
  }

  @words[loose_word] = u32(size)
}

inline fn Head.set_block(edit self, block: Block) {
  claim if (old self).is_sound() and (old self).is_spilled() {
    @holds_as(old self) and @place() == block and @standing() == (old self).standing()
  }

  (@words[class_word], @words[line_word]) = (block.class, block.line)
}

fn Head.set_hub(edit self, hub: u32?, is_popular: Bool) {
  claim if (old self).is_sound() and (old self).is_spilled() {
    @holds_as(old self)
      and @place() == (old self).place()
      and @standing() == Standing { ..(old self).standing(), hub, is_popular }
  }

  @words[marks_word] &= ~(hub_mark | popular_mark)
  if is_popular { @words[marks_word] |= popular_mark }
  if hub is some(number) {
    @words[hub_word] = number
    @words[marks_word] |= hub_mark
  }

  prove @held_lanes() == (old self).held_lanes()
}

// `lines` has a row of `size` contacts, and whatever follows it in its last line.
simd fn Head.count_in_row(self, lines: [Number], size: Size) -> Int {
  claim if @is_sound()
      and not @is_spilled()
      and size <= lines.size
      and not lines[..size].has(nobody) {
    result == lines[..size].count(each => @short_row().has(each))
  }

  var count = 0
  for at in 0..size by line_size {
    count += @count_among(lines[at..at + line_size], min(line_size, size - at))
  }

  count
}

// Counts the first `size` of a line's numbers that are this short head's contacts.
inline fn Head.count_among(self, line: [Number], size: Int) -> Int {
  require line.size == line_size, 0 <= size <= line_size
  claim if @is_sound() and not @is_spilled() and not line[..size].has(nobody) {
    result == line[..size].count(each => @short_row().has(each))
  }

  var nearest = [u32.max_value(); line_size]
  for lane in 0..short_lanes {
    invariant every k in 0..line_size { (nearest[k] == 0) == @words[..lane].has(line[k]) }

    for k in 0..line_size { nearest[k] = min(nearest[k], line[k] ^ @words[lane]) }
  }

  found = u32(masks.bitmask_x16(k => nearest[k] == 0))
  proof if @is_sound() and not @is_spilled() and not line[..size].has(nobody) {
    ones_count_items(found, line[..size], each => @short_row().has(each))
  }

  (found & ((u32(1) << size) - 1)).count_ones()
}
