// A journal's record, which lists the changes of one transaction.
//
// It's a zero byte and then two ids for each change, of 8 bytes each, least significant first. They
// rise for an add, fall for a remove, and are equal for a step.
import bytes { Bytes }
import ./accounts { Account }
import ./batch { Batch }
import ./engine { Change }
import ./requests { Request }

const change_size = 16

pub fn encode(batches: [Batch], edit record: List<u8>) {
  size = 1 + change_size * batches.sum(batch => batch.changes)
  record.grow_to(size, 0)
  record.truncate(size)
  edit out = record[..]
  out[0] = 0
  var at = 1
  for batch in batches {
    batch.each_change(request => {
      flip = (request.low ^ request.high) * Int(request.verb is :remove)
      out.store_le64(at, u64(request.low ^ flip))
      out.store_le64(at + 8, u64(request.high ^ flip))
      at += change_size
    })
  }
}

// Adds the record's changes to `changes`. Returns false if it isn't a record.
pub fn decode(record: [u8], edit changes: List<Request>) -> Bool {
  ids = record.strip_prefix([0]) else return decode_first_version(record, edit changes)
  if ids.size % change_size != 0 { return false }
  for at in 0..ids.size by change_size {
    a = Account.of(ids.load_le64(at)) else return false
    b = Account.of(ids.load_le64(at + 8)) else return false
    verb = [:add, :step, requests.Verb.remove][Int(a >= b) + Int(a > b)]
    changes.push(Request { verb, low: min(a, b), high: max(a, b) })
  }

  true
}

// What the first version wrote, which never begins with a zero.
data Record { changes: List<Change> }
Record is Bytes { is_saved = true }

fn decode_first_version(encoded: [u8], edit changes: List<Request>) -> Bool {
  record = bytes.try_decode<Record>(encoded) else return false
  for change in record.changes {
    changes.push(match change {
      :add(pair) => Request { verb: :add, low: pair.low, high: pair.high }
      :remove(pair) => Request { verb: :remove, low: pair.low, high: pair.high }
      :step => Request { verb: :step }
    })
  }

  true
}
