// A journal's record, which lists the changes of one transaction.
//
// It's a zero byte and then two ids for each change, of 8 bytes each, least significant first. They
// rise for an add, fall for a remove, and are equal for a step.
//
// A change to the watches has two more numbers before those: its tag, which is too large to be an
// id, and its goal or else 0. An ack has its notice's number in place of both ids.
import bytes { Bytes }
import ./accounts { Account }
import ./batch { Batch }
import ./engine { Change }
import ./requests { Request, Verb }
import ./watches { Goal }

const change_size = 16

const watch_tag: u64 = 1 << 63
const unwatch_tag = watch_tag + 1
const ack_tag = watch_tag + 2

// The record is sized first, from the tallies, which is quicker than letting it grow. A tally is
// proved to count the replies that `each_change` goes by.
pub fn encode(batches: [Batch], edit record: List<u8>) {
  size = 1 + change_size * batches.sum(batch => batch.tally.changes + batch.tally.watch_changes)
  record.grow_to(size, 0)
  record.truncate(size)
  edit out = record[..]
  out[0] = 0
  var at = 1
  for batch in batches {
    batch.each_change(request => {
      if prefix_of(request.verb) is some((tag, goal)) {
        out.store_le64(at, tag)
        out.store_le64(at + 8, goal)
        at += change_size
      }

      (first, second) = ids_of(request)
      out.store_le64(at, first)
      out.store_le64(at + 8, second)
      at += change_size
    })
  }

  if at != size { panic("a batch has miscounted its changes to the watches") }
}

inline fn ids_of(change: Request) -> (u64, u64) {
  flip = (change.low ^ change.high) * Int(change.verb is :remove)
  (u64(change.low ^ flip), u64(change.high ^ flip))
}

inline fn change_from(first: u64, second: u64) -> Request? {
  (a, b) = (try Account.of(first), try Account.of(second))
  verb = [:add, :step, Verb.remove][Int(a >= b) + Int(a > b)]
  Request { verb, low: min(a, b), high: max(a, b) }
}

pub proof fn changes_read_back(change: Request) {
  require (change.verb is :add | :remove) or change == Request { verb: :step }
  claim change_from(ids_of(change).0, ids_of(change).1) == change
}

inline fn prefix_of(verb: Verb) -> (u64, u64)? {
  match verb {
    :watch(goal) => (watch_tag, u64(goal))
    :unwatch => (unwatch_tag, 0)
    :ack => (ack_tag, 0)
    else => none
  }
}

fn watch_change_from(tag: u64, goal: u64, first: u64, second: u64) -> Request? {
  (low, high) = (try Account.of(first), try Account.of(second))
  if tag == ack_tag { return Request { verb: :ack, low, high } }
  if low >= high { return none }
  if tag == unwatch_tag { return Request { verb: :unwatch, low, high } }
  if tag != watch_tag { return none }
  Request { verb: :watch(try Goal.of(goal)), low, high }
}

pub proof fn watch_changes_read_back(change: Request) {
  require change.verb is :watch(_) | :unwatch | :ack
  claim prefix_of(change.verb) is some((tag, goal))
    and tag >= watch_tag
    and watch_change_from(tag, goal, ids_of(change).0, ids_of(change).1) == change
}

// Adds the record's changes to `changes`. Returns false if it isn't a record.
pub fn decode(record: [u8], edit changes: List<Request>) -> Bool {
  ids = record.strip_prefix([0]) else return decode_first_version(record, edit changes)
  if ids.size % change_size != 0 { return false }
  var at = 0
  while at < ids.size {
    (first, second) = (ids.load_le64(at), ids.load_le64(at + 8))
    at += change_size
    if first < watch_tag {
      changes.push(change_from(first, second) else return false)
    } else {
      if at == ids.size { return false }
      change = watch_change_from(first, second, ids.load_le64(at), ids.load_le64(at + 8))
      changes.push(change else return false)
      at += change_size
    }
  }

  true
}

// What the first version wrote, which never begins with a zero.
data Record { changes: List<Change> }
Record is Bytes { is_saved = true }

fn decode_first_version(encoded: [u8], edit changes: List<Request>) -> Bool {
  record = bytes.try_decode<Record>(encoded) else return false
  for change in record.changes {
    changes.push(match change {
      :add(pair) => Request { verb: :add, low: pair.low, high: pair.high }
      :remove(pair) => Request { verb: :remove, low: pair.low, high: pair.high }
      :step => Request { verb: :step }
    })
  }

  true
}
