// The notices that are waiting to be acked.
import ./accounts { Pair }

// `count` is what the pair shared when the notice was made.
pub data Notice { pair: Pair, count: u32 }

pub type NoticeNumber = Int where 0 <= it

// Notices are made and dropped in the order of their numbers, so those needn't be kept.
pub type Notices {
  pub readonly acked: NoticeNumber = 0,  // Every number up to this has been used and dropped.
  pub readonly waiting: Deque<Notice> = Deque(),
}

pub fn Notices.new(acked: NoticeNumber = 0) -> Notices { Notices { acked } }

// The number of the latest notice, whether or not it's still waiting.
pub fn Notices.last_number(self) -> Int { @acked + @waiting.size }

// The notice that's waiting under this number.
pub spec fn Notices.numbered(self, number: Int) -> Notice? {
  @waiting.items().get(number - @acked - 1)
}

// Each notice of `before` still waits as it was, and any others have numbers that were never used.
pub spec fn Notices.extends(self, before: Notices) -> Bool {
  @acked == before.acked and @waiting.items() == before.waiting.items() + @since(before)
}

pub spec fn Notices.since(self, before: Notices) -> [Notice] {
  @waiting.items()[min(before.waiting.items().size, @waiting.items().size)..]
}

// Just the notices of `before` up to this number are gone.
pub spec fn Notices.has_acked(self, before: Notices, highest: Int) -> Bool {
  @acked + @waiting.size == before.acked + before.waiting.size and every number: Int {
    @numbered(number) == if number <= highest { none } else { before.numbered(number) }
  }
}

// Under each number that `before` had used is the same notice, or else one that was acked is gone.
pub spec fn Notices.has_kept(self, before: Notices, highest_acked: Int) -> Bool {
  last_number = before.acked + before.waiting.size
  @acked + @waiting.size >= last_number and every number: Int {
    number > last_number
      or @numbered(number) == before.numbered(number)
      or (number <= highest_acked and @numbered(number) is none)
  }
}

pub fn Notices.add(edit self, notice: Notice) {
  claim @acked == old @acked and @waiting.items() == (old @waiting).items() + [notice]

  @waiting.push_back(notice)
}

// Returns the first waiting notice that has this number or a higher one, after its own number.
pub fn Notices.first_from(self, lowest: NoticeNumber) -> (Int, Notice)? {
  claim if result is some((found, notice)) { found >= lowest and @numbered(found) == notice }
  claim every other: Int {
    if other >= lowest and @numbered(other) is not none {
      result is some((found, _)) and found <= other
    }
  }

  number = max(lowest, @acked + 1)
  (number, try @waiting.get(number - @acked - 1))
}

// Drops the waiting notices that have this number or a lower one. Returns false if there are none.
pub fn Notices.ack(edit self, highest: NoticeNumber) -> Bool {
  claim @has_acked(old self, highest)
  claim result == (@waiting.size < old @waiting.size)

  before = @acked
  while @acked < highest and not @waiting.is_empty() {
    @waiting.pop_front()
    @acked += 1
  }

  @acked > before
}

test "an ack drops only what's waiting, and no number is used again" {
  notice = Notice { pair: Pair { low: 1, high: 2 }, count: 3 }
  var notices = Notices()
  expect notices.first_from(0) is none and not notices.ack(5)
  for count in 1..=3 { notices.add(Notice { ..notice, count: u32(count) }) }
  expect notices.first_from(0)?.0 == 1 and notices.first_from(3) == (3, notice)
  expect notices.first_from(4) is none and notices.first_from(Int.max_value()) is none

  expect not notices.ack(0) and notices.ack(2) and not notices.ack(2)
  expect notices.first_from(1) == (3, notice)
  expect notices.ack(Int.max_value()) and notices.first_from(0) is none

  notices.add(notice)
  expect notices.first_from(0) == (4, notice) and notices.last_number() == 4
}
