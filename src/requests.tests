import random

fn expect_plain_requests(text: [u8]) -> ignorable List<Request> {
  var fast = List<Request>(), plain = List<Request>()
  expect parse_lines(text, edit fast) == plain_parse_lines(text, edit plain)
  expect fast == plain
  fast
}

// Puts the line far enough from both ends for the fast path.
fn padded(line: [u8]) -> List<u8> { concat(["step\n".repeat(5), line, "step\n".repeat(13)]) }

test "numbers of every size are read" {
  digits = "98765432109876543210"
  for a in 0..=digits.size {
    for b in 0..=digits.size {
      expect_plain_requests(padded("remove {digits.last_bytes(a)} {digits.first_bytes(b)}\n"))
    }
  }
}

test "the largest account is read, and the next is refused" {
  expect expect_plain_requests(padded("count 9223372036854775807 0\r\n"))[5]
    == Request { verb: :count, low: 0, high: Int.max_value() }
  expect expect_plain_requests(padded("add 1 9223372036854775808\n"))[5].verb
    == :refuse(:bad_account)
  expect expect_plain_requests(padded("add 7 007\n"))[5].verb == :refuse(:same_account)
}

test "a usual line with a byte changed, added or dropped is read plainly" (seed: u16) {
  var rng = random.new(seed)
  strays = [u8(0), '\t', '\n', '\r', ' ', '+', '-', '/', '0', '9', ':', 'a', 'd', 0xb0, 0xff]
  for _ in 0..50 {
    verb = ["add", "remove", "count", "show"][rng.below(4)]
    (a, b) = (rng.below(10.pow(rng.below(19))), rng.below(10.pow(rng.below(19))))
    var line = concat(["{verb} {a} {b}\n"])
    (at, stray) = (rng.below(line.size), strays[rng.below(strays.size)])
    match rng.below(4) {
      0 => line[at] = stray
      1 => line.insert(at, stray)
      2 => line.remove(at)
      else => {}
    }

    expect_plain_requests(padded(line))
  }
}
