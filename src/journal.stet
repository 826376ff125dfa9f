// Keeps records in a folder's one file: a snapshot, and then a record for each batch of changes.
//
// Programs take turns at it, under a lock on the folder. A record is written, then synced, and only
// then does the header's mark move past it. So a bad frame before the mark is damage, and whatever
// is after the mark was left by a turn that didn't finish.
import io
import ./layout { Header, Position, header_size, wrapping_size }

pub table Problem | message: LogLine {
  missing         | "there's no database here, so make one with init"
  exists          | "there's a database here already"
  unknown_format  | "its file is damaged, or isn't one that this version can read"
  damaged         | "its file is damaged"
}

// The records that a reader hasn't seen. With a snapshot, it has to start again from that.
pub data News { snapshot: List<u8>?, records: List<List<u8>> }

// Other programs wait until this is dropped.
pub type Turn {
  folder: Path,
  lock: io.Lock,
  file: io.File,
  header: Header,
  pub readonly position: Position,
}

fn file_in(folder: Path) -> Path { "{folder}/journal" }

fn open_file(folder: Path) -> io.File {
  io.open_to_write(file_in(folder), create: false, durable: false)
}

pub fn create(folder: Path, snapshot: [u8]) {
  io.make_folders(folder)
  _lock = io.lock("{folder}/")
  if io.exists(file_in(folder)) { fail Problem.exists }
  _ = write_new_file(folder, snapshot)
}

// The mark starts at 0, since a kill could come before the file's name is durable. The next turn
// makes sure of that.
fn write_new_file(folder: Path, snapshot: [u8]) -> Position {
  salt = Random.bytes(8).le64(0) else panic("asked for 8 random bytes")
  wrapping = layout.wrap(snapshot, salt)
  io.save_with(file_in(folder), add => {
    add(Header { salt, synced_size: 0 }.encode())
    add(wrapping.prefix)
    add(snapshot)
    add(wrapping.checksum.le_bytes())
  })

  Position { end: header_size + wrapping_size + snapshot.size, checksum: wrapping.checksum }
}

// Waits for a turn, and returns what has been saved since `known`. All of that is durable.
pub fn take_turn(folder: Path, known: Position?) -> (Turn, News) {
  if not io.exists(file_in(folder)) { fail Problem.missing }
  lock = io.lock("{folder}/")
  file = open_file(folder)
  header_bytes = file.read_exact(0, header_size) else fail Problem.unknown_format
  header = Header.decode(header_bytes) else fail Problem.unknown_format

  var turn = Turn { folder, lock, file, header, position: header.start() }
  if known is some(position) and turn.has(position) { turn.position = position }
  news = turn.read_on()
  (turn, news)
}

// Returns false if the file has been replaced since it had this position.
fn Turn.has(self, position: Position) -> Bool {
  @file.read_exact(position.end - 8, 8) is some(last) and last.le64(0) == position.checksum
}

fn Turn.read_on(edit self) -> News {
  size = @file.size()
  unread = @file.read_exact(@position.end, size - @position.end) else fail @file.error(:changed)
  var rest = unread[..], news = News { snapshot: none, records: [] }
  var durable_size = max(@header.synced_size, @position.end)
  while layout.first_frame(rest, @position.checksum) is some(frame) {
    is_snapshot = @position.end == header_size
    frame_size = wrapping_size + frame.record.size
    rest = rest[frame_size..]
    @position = Position { end: @position.end + frame_size, checksum: frame.checksum }
    if is_snapshot {
      news.snapshot = copy frame.record
      durable_size = max(durable_size, @position.end)  // It was synced before it got its name.
    } else {
      news.records.push(copy frame.record)
    }
  }

  if @position.end == header_size or @position.end < durable_size { fail Problem.damaged }
  if not rest.is_empty() { @file.resize(@position.end) }
  if @position.end > durable_size { @save_again() }
  if @position.end > @header.synced_size {
    io.sync(@folder)
    @mark_synced()
  }

  news
}

// Whole frames past the mark may have been reported, so they're kept. But their sync may also have
// failed, and then they read back although only a new file can save them.
fn Turn.save_again(edit self) {
  io.save(file_in(@folder), @file.read_all())
  @file = open_file(@folder)
}

// The record is durable when this returns. If it fails, the next turn finds all of it or none.
pub fn Turn.append(edit self, record: [u8]) {
  wrapping = layout.wrap(record, @position.checksum)
  frame = concat([wrapping.prefix, record, wrapping.checksum.le_bytes()])
  @file.write_at(@position.end, frame)
  @file.sync() catch failure {
    // This spares the next turn a copy, for which there may be no room. A handle whose sync has
    // failed can't do it. If this fails too, the first failure is the one to report.
    open_file(@folder).resize(@position.end) catch _ {}
    fail failure
  }

  @position = Position { end: @position.end + frame.size, checksum: wrapping.checksum }
  @mark_synced()
}

// The mark needs no sync of its own: if it's lost, the next turn just saves the file again.
fn Turn.mark_synced(edit self) {
  @header.synced_size = @position.end
  @file.write_at(layout.mark_offset, @header.mark())
}

// Replaces the whole file with one snapshot, or else leaves it as it was. This ends the turn.
pub fn Turn.replace_with(take self, snapshot: [u8]) -> Position {
  write_new_file(@folder, snapshot)
}
