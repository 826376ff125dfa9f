// The requests on standard input.
import io
import ./requests { Request }

pub type Input {
  reader: io.Reader,      // In a file, it stops at the size that the file had at first.
  unread: List<u8> = [],  // The start of a line.
  pub readonly has_ended: Bool = false,
  expected_lines: Size = 0,
  pub readonly last_read_size: Size = 0,
  pub readonly refused: Int = 0,
}

pub fn Input.new() -> Input { Input { reader: io.stdin() } }

// Waits for a read that ends a line, and returns the lines that it ends. Returns none at the end.
pub fn Input.read(edit self) -> List<Request>? {
  while not @has_ended and @reader.next() is some(chunk) {
    @last_read_size = chunk.size
    first_end = min(chunk.find_or_end('\n') + 1, chunk.size)
    @unread.extend(chunk[..first_end])
    if not @unread.ends_with("\n") { continue }

    var lines = List<Request>()
    lines.reserve(@expected_lines)
    _ = requests.parse_lines(@unread, edit lines)
    rest = chunk[first_end..]
    @unread = copy rest[requests.parse_lines(rest, edit lines)..]
    @expected_lines = lines.size + lines.size / 16
    @refused += lines.count(line => line.verb is :refuse(_))
    return lines
  }

  // A writer that died in the middle of "add 1 234" mustn't link 1 to 23.
  @has_ended = true
  if @unread.take().is_empty() { return none }
  @refused += 1
  [Request { verb: :refuse(:cut_short) }]
}
