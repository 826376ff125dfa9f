// What a caller can ask of an open database.
part proofs/requests

import masks
import ./accounts { Account, Pair }
import ./names { NameLimit }
import ./notices { NoticeNumber }
import ./watches { Goal }

pub type Verb =
  | add
  | remove
  | count
  | count_and_name(NameLimit)
  | step
  | show
  | stats
  | watch(Goal)
  | unwatch
  | notice
  | ack
  | refuse(BadRequest)

// `show` names its account twice, as `notice` and `ack` do their number, and a verb that names none
// has zeros. Every request has the same fields, so that reading one needs no branch on its verb.
pub data Request { verb: Verb, low: Account = 0, high: Account = 0 }
  where low < high
    or not (verb is :add | :remove | :count | :count_and_name(_) | :watch(_) | :unwatch)

pub table BadRequest | message: Literal {
  same_account       | "the two accounts have to be different"
  bad_account        | "an account is a number from 0 to 9223372036854775807"
  bad_name_limit     | "a count names from 1 to 10 contacts"
  bad_goal           | "a goal is a number from 1 to 1000000000"
  bad_notice         | "a notice is a number from 0 to 9223372036854775807"
  unknown            | "expected add A B, remove A B, count A B, show A, step or stats"
  bad_watch_request  | "expected watch A B N, unwatch A B, notice K or ack K"
  cut_short          | "the last line has no newline, so it may have been cut short"
}

pub fn about_pair(verb: Verb, a: Account, b: Account) -> Request {
  pair = Pair.of(a, b) else fail BadRequest.same_account
  Request { verb, low: pair.low, high: pair.high }
}

pub fn show(account: Account) -> Request { Request { verb: :show, low: account, high: account } }

pub fn about_notice(verb: Verb, number: NoticeNumber) -> Request {
  Request { verb, low: number, high: number }
}

fn parse(line: [u8]) -> Request {
  text = line.utf8() else fail BadRequest.unknown
  match text.words().list() {
    ["add", a, b] => about_pair(:add, parse_account(a), parse_account(b))
    ["remove", a, b] => about_pair(:remove, parse_account(a), parse_account(b))
    ["count", a, b] => about_pair(:count, parse_account(a), parse_account(b))
    ["count", a, b, limit] =>
      about_pair(:count_and_name(parse_name_limit(limit)), parse_account(a), parse_account(b))
    ["show", account] => show(parse_account(account))
    ["step"] => Request { verb: :step }
    ["stats"] => Request { verb: :stats }
    ["watch", a, b, goal] =>
      about_pair(:watch(parse_goal(goal)), parse_account(a), parse_account(b))
    ["unwatch", a, b] => about_pair(:unwatch, parse_account(a), parse_account(b))
    ["notice", number] => about_notice(:notice, parse_notice(number))
    ["ack", number] => about_notice(:ack, parse_notice(number))
    ["watch" | "unwatch" | "notice" | "ack", ..] => fail BadRequest.bad_watch_request
    else => fail BadRequest.unknown
  }
}

fn parse_account(word: Str) -> Account {
  number = word.to_int() else fail BadRequest.bad_account
  Account.of(number) else fail BadRequest.bad_account
}

fn parse_name_limit(word: Str) -> NameLimit {
  number = word.to_int() else fail BadRequest.bad_name_limit
  NameLimit.of(number) else fail BadRequest.bad_name_limit
}

fn parse_goal(word: Str) -> Goal {
  number = word.to_int() else fail BadRequest.bad_goal
  Goal.of(number) else fail BadRequest.bad_goal
}

fn parse_notice(word: Str) -> NoticeNumber {
  number = word.to_int() else fail BadRequest.bad_notice
  NoticeNumber.of(number) else fail BadRequest.bad_notice
}

expect parse(" add  2\t1\r") == Request { verb: :add, low: 1, high: 2 }
expect parse("show 9223372036854775807") == show(Int.max_value())
expect parse("show 9223372036854775808") fails BadRequest.bad_account
expect parse("count -1 2") fails BadRequest.bad_account
expect parse("remove 7 007") fails BadRequest.same_account
expect parse("add 1 2 3") fails BadRequest.unknown
expect parse([0xff]) fails BadRequest.unknown
expect parse("count 2 1 10") == Request { verb: :count_and_name(10), low: 1, high: 2 }
expect parse("count 2 1 {each("-1", "0", "11", "257", "x")}") fails BadRequest.bad_name_limit
expect parse("count 7 7 1") fails BadRequest.same_account
expect parse("count 1 2 3 4") fails BadRequest.unknown
expect parse("watch 2 1 1000000000") == Request { verb: :watch(1_000_000_000), low: 1, high: 2 }
expect parse("watch 2 1 {each(-1, 0, 1_000_000_001, (1 << 32) + 1)}") fails BadRequest.bad_goal
expect parse(each("watch 7 7 1", "unwatch 7 7")) fails BadRequest.same_account
expect parse("ack 9223372036854775807") == about_notice(:ack, Int.max_value())
expect parse(each("ack 9223372036854775808", "notice -1")) fails BadRequest.bad_notice
expect parse(each("watch 1 2", "unwatch 1 2 3", "ack")) fails BadRequest.bad_watch_request

fn parse_or_refuse(line: [u8]) -> Request {
  parse(line) catch reason { Request { verb: :refuse(reason) } }
}

// Adds a request for each line that ends in a newline, and returns how many bytes those lines have.
fn plain_parse_lines(text: [u8], edit requests: List<Request>) -> Size {
  newline = text.find_last('\n') else return 0
  for line in text[..newline].split('\n') { requests.push(parse_or_refuse(line)) }
  newline + 1
}

// A step between the two, for the proof.
fn parse_line_by_line(text: [u8], edit requests: List<Request>) -> Size {
  claim same as plain_parse_lines

  var at: Size = 0
  spec var done = 0
  loop {
    invariant at <= text.size and done >= 0 and (at == 0 or text[at - 1] == '\n')
    invariant if text[at..].has('\n') {
      plain_parse_lines.reaches(done)
        and requests == plain_parse_lines.after(done).requests
        and text.find_last('\n') is some(last)
        and at <= last
        and plain_parse_lines.after(done)._rest.remaining() == text[at..last].parts('\n')
    } else if at == 0 {
      requests == old requests
    } else {
      plain_parse_lines.passes() == done and requests == plain_parse_lines.after(done).requests
    }

    size = text[at..].find('\n') else return at
    proof if text.find_last('\n') is some(last) {
      parts_one(text[at..at + size], '\n')
      if at + size < last {
        prove text[at..last] == text[at..at + size] + ['\n'] + text[at + size + 1..last]
      }
    }

    requests.push(parse_or_refuse(text[at..at + size]))
    at += size + 1
    spec done += 1
  }
}

// A number is read backward from its end, 8 digits at a time, so it needs some text before it.
const look_behind = 24
const look_ahead = 64

pub simd fn parse_lines(text: [u8], edit requests: List<Request>) -> Size {
  claim same as parse_line_by_line

  var at: Size = 0
  loop {
    if look_behind <= at <= text.size - look_ahead
        and parse_usual(text[at - look_behind..at + look_ahead]) is some((request, size)) {
      requests.push(request)
      at += size
    } else {
      size = text[at..].find('\n') else return at
      requests.push(parse_or_refuse(text[at..at + size]))
      at += size + 1
    }
  }
}

// How a line starts, up to and including its first space.
data Opening { bytes: u64, mask: u64, size: Int where 4 <= it <= 7, verb: Verb }

fn opening(text: Str, verb: Verb) -> Opening {
  mask = (u64(1) << (8 * text.size)) - 1
  Opening { bytes: text.bytes.load_le64_padded(), mask, size: text.size, verb }
}

// By the low two bits of the first letter.
const openings = [
  opening("add ", :add),
  opening("add ", :add),
  opening("remove ", :remove),
  opening("count ", :count),
]

// Reads a line such as "add 1 2", which starts `look_behind` bytes into the window, and returns its
// size too. Returns none for any other kind of line, even a valid one.
inline fn parse_usual(window: [u8]) -> (Request, Size)? {
  require window.size == look_behind + look_ahead
  claim never panics
  claim if result is some((request, size)) {
    1 <= size <= look_ahead
      and window[look_behind + size - 1] == '\n'
      and not window[look_behind..look_behind + size - 1].has('\n')
      and parse_or_refuse(window[look_behind..look_behind + size - 1]) == request
  }

  first = window.load_le64(look_behind)
  start = openings[Int(first & 3)]
  others = masks.bitmask_x64(k => window[look_behind + k] -% '0' > 9)

  // The next line can't start until this is known, so it depends on nothing else.
  newlines = masks.bitmask_x64(k => window[look_behind + k] == '\n')
  newline = newlines.trailing_zeros()

  after_verb = others & (others +% 1)
  space = after_verb.trailing_zeros()
  end = (after_verb & (after_verb -% 1)).trailing_zeros()
  (a_size, b_size) = (space - start.size, end - space - 1)
  if first & start.mask != start.bytes or (~others).trailing_zeros() != start.size { return none }
  if not (1 <= a_size <= 19 and 1 <= b_size <= 19) { return none }
  if window[look_behind + space] != ' ' { return none }

  if newline != end + Int(window[look_behind + end] == '\r') { return none }

  proof {
    two_runs_of_digits(others)
    first_bit(newlines)
    prove every i in look_behind..look_behind + end {
      has_bit(others, i - look_behind) == not ('0' <= window[i] <= '9')
    }

    prove are_digits(window, look_behind + start.size, look_behind + space)
    prove are_digits(window, look_behind + space + 1, look_behind + end)
    prove window[look_behind + newline] == '\n'
  }

  a = number_before(window, look_behind + space, a_size)
  b = number_before(window, look_behind + end, b_size)
  if a == b or max(a, b) >= 1 << 63 { return none }
  request = Request { verb: start.verb, low: Int(min(a, b)), high: Int(max(a, b)) }
  proof {
    line = window[look_behind..look_behind + newline]
    opening_is_spelled(window, start)
    prove line[start.size..space] == window[look_behind + start.size..look_behind + space]
    prove line[space + 1..end] == window[look_behind + space + 1..look_behind + end]
    prove is_usual(line, start.verb, space, end)
    usual_line_parses(request, line, space, end)
  }

  (request, newline + 1)
}

// Read at offset n, 24 of these keep the values of a number's last n digits.
const digit_masks = List.filled_by(48, i => if i < 24 { u8(0) } else { 0x0f })

inline fn number_before(text: [u8], end: Int, digits: Int) -> u64 {
  require 24 <= end <= text.size, 1 <= digits <= 19
  proved require are_digits(text, end - digits, end)
  claim result == value_between(text, end - digits, end)
  claim never panics

  (high, middle, low) = (
    eight_digits(text, end, digits, 0),
    eight_digits(text, end, digits, 1),
    eight_digits(text, end, digits, 2),
  )
  (high * 100_000_000 + middle) * 100_000_000 + low
}

inline fn eight_digits(text: [u8], end: Int, digits: Int, part: Int) -> u64 {
  require 24 <= end <= text.size, 1 <= digits <= 19, 0 <= part < 3
  proved require are_digits(text, end - digits, end)
  spec from = end - digits
  spec first = end - 24 + 8 * part
  claim value_between(text, from, first + 8)
    == 100_000_000 * value_between(text, from, first) + result
  claim result < if part == 0 { 1000 } else { 100_000_000 }
  claim never panics

  (word, mask) = (text.load_le64(end - 24 + 8 * part), digit_masks.load_le64(digits + 8 * part))
  proof {
    loaded_word_has_bytes(text, first)
    loaded_word_has_bytes(digit_masks, digits + 8 * part)

    prove every k in 0..8 { byte_of(word & mask, k) == digit_at(text, from, first + k) }
    eight_more_digits(text, from, end, first, word & mask)
  }

  value_of_eight(word & mask)
}

// Each multiplication joins neighbors: digits into pairs, then into fours, then into all eight.
// What it pushes off the top isn't wanted.
inline fn value_of_eight(eight: u64) -> u64 {
  claim if (every k in 0..8 { byte_of(eight, k) <= 9 }) { result == value_of_bytes(eight) }

  pairs = ((eight *% (1 + (10 << 8))) >> 8) & 0x00ff_00ff_00ff_00ff
  fours = ((pairs *% (1 + (100 << 16))) >> 16) & 0x0000_ffff_0000_ffff
  (fours *% (1 + (10_000 << 32))) >> 32
}
