// Why the fast reading of a usual line gives what `parse` does.
part of requests

spec fn are_digits(text: [u8], from: Int, to: Int) -> Bool {
  0 <= from < to <= text.size and every i in from..to { '0' <= text[i] <= '9' }
}

// The value of the digits from `from` up to `to`, if there are any.
spec fn value_between(text: [u8], from: Int, to: Int) -> Int {
  opaque

  if 0 <= from < to <= text.size { value_of_digits(text[from..to], 10) } else { 0 }
}

// The value of the digit at `at`, or 0 if that's before the number starts.
spec fn digit_at(text: [u8], from: Int, at: Int) -> Int {
  if from <= at and 0 <= at < text.size { text[at] - '0' } else { 0 }
}

proof fn one_more_digit(text: [u8], from: Int, end: Int, at: Int) {
  require are_digits(text, from, end), at < end
  claim value_between(text, from, at + 1)
    == 10 * value_between(text, from, at) + digit_at(text, from, at)
}

spec fn value_of_bytes(eight: u64) -> Int {
  10_000_000 * byte_of(eight, 0)
    + 1_000_000 * byte_of(eight, 1)
    + 100_000 * byte_of(eight, 2)
    + 10_000 * byte_of(eight, 3)
    + 1000 * byte_of(eight, 4)
    + 100 * byte_of(eight, 5)
    + 10 * byte_of(eight, 6)
    + byte_of(eight, 7)
}

proof fn eight_more_digits(text: [u8], from: Int, end: Int, at: Int, eight: u64) {
  require are_digits(text, from, end), at + 8 <= end
  require every k in 0..8 { byte_of(eight, k) == digit_at(text, from, at + k) }
  claim value_between(text, from, at + 8)
    == 100_000_000 * value_between(text, from, at) + value_of_bytes(eight)

  one_more_digit(text, from, end, at)
}

// The bits up to `end` are a run of ones, a run of zeros, a one and more zeros.
proof fn two_runs_of_digits(others: u64) {
  spec after_verb = others & (others +% 1)
  spec (verb_size, space) = ((~others).trailing_zeros(), after_verb.trailing_zeros())
  spec end = (after_verb & (after_verb -% 1)).trailing_zeros()
  claim every k in 0..64 {
    if k < end { has_bit(others, k) == (k < verb_size or k == space) }
  } by bits
}

proof fn first_bit(mask: u64) {
  claim every k in 0..64 {
    if k <= mask.trailing_zeros() { has_bit(mask, k) == (k == mask.trailing_zeros()) }
  } by bits
}

spec fn word_for(verb: Verb) -> [u8] {
  match verb {
    :add => "add".bytes
    :remove => "remove".bytes
    else => "count".bytes
  }
}

// A verb, a space, a number, a space, a number, and perhaps a carriage return.
spec fn is_usual(line: [u8], verb: Verb, space: Int, end: Int) -> Bool {
  first = word_for(verb).size + 1
  (verb is :add | :remove | :count)
    and are_digits(line, first, space)
    and are_digits(line, space + 1, end)
    and line[..first - 1] == word_for(verb)
    and line[first - 1] == ' '
    and line[space] == ' '
    and (line.size == end or (line.size == end + 1 and line[end] == '\r'))
}

proof fn next_word(line: [u8], from: Int, to: Int) {
  require 0 <= from < to <= line.size, every i in from..to { line[i] > ' ' }
  require to == line.size or line[to] is ' ' | '\r'
  claim line[from..].word_list() == [line[from..to]] + line[min(to + 1, line.size)..].word_list()
}

proof fn usual_words(line: [u8], verb: Verb, space: Int, end: Int) {
  require is_usual(line, verb, space, end)

  spec first = word_for(verb).size + 1
  claim line.word_list() == [word_for(verb), line[first..space], line[space + 1..end]]
  claim is_utf8(line) and not line.has('\n')
  claim parsed_int(line[first..space]) == value_between(line, first, space)
  claim parsed_int(line[space + 1..end]) == value_between(line, space + 1, end)

  next_word(line, 0, first - 1)
}

// The request is what a usual line says.
spec fn is_reading_of(request: Request, line: [u8], space: Int, end: Int) -> Bool {
  (a, b) = (
    value_between(line, word_for(request.verb).size + 1, space),
    value_between(line, space + 1, end),
  )
  is_usual(line, request.verb, space, end)
    and a != b
    and request.low == min(a, b)
    and request.high == max(a, b)
}

proof fn usual_line_parses(request: Request, line: [u8], space: Int, end: Int) {
  require is_reading_of(request, line, space, end), line.size <= look_ahead
  claim parse_or_refuse(line) == request and not line.has('\n')

  usual_words(line, request.verb, space, end)
}

proof fn opening_is_spelled(window: [u8], start: Opening) {
  require window.size == look_behind + look_ahead, openings.has(start)
  require window.load_le64(look_behind) & start.mask == start.bytes
  claim (start.verb is :add | :remove | :count) and start.size == word_for(start.verb).size + 1
  claim window[look_behind..look_behind + start.size - 1] == word_for(start.verb)
    and window[look_behind + start.size - 1] == ' '
}
