// Keeps records in a folder's one file: a snapshot, and then a record for each batch of changes.
//
// Programs take turns at it, under a lock on the folder. A record is written, then synced, and only
// then does the header's mark move past it. So a bad frame before the mark is damage, and whatever
// is after the mark was left by a turn that didn't finish. If the mark can't be read, a bad frame
// is still damage unless it could be the last, since each was synced before the next was written.
import io
import ./layout { Header, Position, header_size, wrapping_size }
import ./place { Place }

pub table Problem | message: LogLine {
  missing         | "there's no database here, so make one with init"
  exists          | "there's a database here already"
  unknown_format  | "its file is damaged, or isn't one that this version can read"
  damaged         | "its file is damaged"
}

// A snapshot comes in pieces, so that it's never all in memory. A reader that's given one has to
// start again from that.
pub type Entry = piece([u8]) | last_piece([u8]) | record([u8])

// Other programs wait until this is dropped.
pub type Turn { place: Place, file: io.File, header: Header, pub readonly position: Position }

fn after(position: Position, record: [u8], checksum: u64) -> Position {
  Position { end: position.end + wrapping_size + record.size, checksum }
}

// `snapshot` passes each of its pieces but the last to its argument, and returns the last.
pub fn create(folder: Path, snapshot: fn(fn([u8]) fails io.Error) -> List<u8> fails io.Error) {
  io.make_folders(folder)
  place = Place(folder)
  if place.has_file() { fail Problem.exists }
  header = new_header()
  file = place.create_file(add => { _ = write_snapshot(header, snapshot, add) })
  write_mark(file, Header { ..header, synced_size: file.size() })
}

// The mark starts at 0, and is only set once the file's name is durable. After a kill in between,
// the next turn sees to both.
fn new_header() -> Header {
  Header { salt: Random.bytes(8).le64(0) else panic("asked for 8 random bytes"), synced_size: 0 }
}

// The mark needs no sync of its own: if it's lost, the next turn just recovers.
fn write_mark(file: io.File, header: Header) { file.write_at(layout.mark_offset, header.mark()) }

fn write_snapshot(
  header: Header,
  snapshot: fn(fn([u8]) fails io.Error) -> List<u8> fails io.Error,
  add: fn([u8]) fails io.Error,
) -> Position {
  var position = header.start()
  add(header.encode())
  last = snapshot(piece => write_frame(edit position, piece, true, add))
  write_frame(edit position, last, false, add)
  position
}

fn write_frame(
  edit position: Position,
  record: [u8],
  continues: Bool,
  add: fn([u8]) fails io.Error,
) {
  wrapping = layout.wrap(record, position.checksum, continues)
  add(wrapping.prefix)
  add(record)
  add(wrapping.checksum.le_bytes())
  position = after(position, record, wrapping.checksum)
}

// Waits for a turn, and passes on what has been saved since `known`. All of that is durable if this
// returns, and none of it can be trusted if it fails.
pub fn take_turn<E>(folder: Path, known: Position?, receive: fn(Entry) fails E) -> Turn {
  (place, file) = {
    found = Place(folder)
    opened = found.open_file()
    (found, opened)
  } catch io.Error { reason: :missing | :not_folder, .. } {
    fail Problem.missing
  }

  header_bytes = file.read_exact(0, header_size) else fail Problem.unknown_format
  header = Header.decode(header_bytes) else fail Problem.unknown_format

  var turn = Turn { place, file, header, position: header.start() }
  if known is some(position) and turn.has(position) { turn.position = position }
  turn.read_on(header_bytes.ends_with(header.mark()), receive)
  turn
}

// Returns false if the file has been replaced since it had this position.
fn Turn.has(self, position: Position) -> Bool {
  @file.read_exact(position.end - 8, 8) is some(last) and last.le64(0) == position.checksum
}

// Fails if someone who ignores the lock has replaced the file during this turn, or copied over it.
fn Turn.check_unchanged(self) {
  if @file.size() != @position.end or not @has(@position) { fail @file.error(:changed) }
  @place.check_holds(@file)
}

fn Turn.read_on<E>(edit self, has_mark: Bool, receive: fn(Entry) fails E) {
  size = @file.size()
  var window = Window { start: @position.end }, is_in_snapshot = @position.end == header_size
  var durable_size = max(@header.synced_size, @position.end)
  loop {
    window.reach_frame(@file, size, @position.end)
    frame = layout.first_frame(window.from(@position.end), @position.checksum) else break
    @position = after(@position, frame.record, frame.checksum)
    if not is_in_snapshot {
      receive(:record(frame.record))
    } else if frame.continues {
      receive(:piece(frame.record))
    } else {
      receive(:last_piece(frame.record))
      is_in_snapshot = false
      durable_size = max(durable_size, @position.end)  // It was synced before it got its name.
    }
  }

  if is_in_snapshot or @position.end < durable_size { fail Problem.damaged }
  if size > @position.end {
    if not has_mark and @has_later_frame(size) { fail Problem.damaged }
    @file.resize(@position.end)
  }

  if @position.end > durable_size { @save_again() }
  if @position.end > @header.synced_size {
    @place.sync_name()
    @mark_synced()
  }
}

fn Turn.has_later_frame(self, size: Size) -> Bool {
  rest = @file.read_exact(@position.end, size - @position.end) else fail @file.error(:changed)
  layout.ends_with_later_frame(rest, @position.checksum)
}

// The part of a file that was read last.
type Window { start: Size, size: Size = 0, buffer: List<u8> = [] }

const min_read = 64 * 1024

fn Window.from(self, at: Size) -> [u8] { @buffer[at - @start..@size] }

// Takes in the whole frame that starts at `at`, unless the file ends first.
fn Window.reach_frame(edit self, file: io.File, file_size: Size, at: Size) {
  loop {
    needed = wrapping_size + (layout.record_size(@from(at)) else 0)
    if needed <= @from(at).size or needed > file_size - at { return }

    // Read a little past it, to learn the next one's size.
    (@start, @size) = (at, min(max(needed + wrapping_size, min_read), file_size - at))
    @buffer.grow_to(@size, 0)
    if file.read_at(at, edit @buffer[..@size]) < @size { fail file.error(:changed) }
  }
}

// Whole frames past the mark may have been reported, so they're kept. But their sync may also have
// failed, and then they read back although only a new file can save them.
fn Turn.save_again(edit self) {
  @file = @place.replace_file(() => @check_unchanged(), add => add(@file.read_all()))
}

// The record is durable when this returns. If it fails, the next turn finds all of it or none.
pub fn Turn.append(edit self, record: [u8]) {
  claim if succeeds { io.File.sync returned _ }
  claim before io.File.sync(_) { io.File.write_at returned _ }
  claim before Turn.mark_synced(_) { io.File.sync returned _ }

  wrapping = layout.wrap(record, @position.checksum)
  frame = concat([wrapping.prefix, record, wrapping.checksum.le_bytes()])
  @check_unchanged()
  @file.write_at(@position.end, frame)
  @file.sync() catch failure {
    // This spares the next turn a copy, for which there may be no room. A handle whose sync has
    // failed can't do it. If this fails too, the first failure is the one to report.
    @place.reopen(@file).resize(@position.end) catch _ {}
    fail failure
  }

  @position = after(@position, record, wrapping.checksum)
  @mark_synced()
}

fn Turn.mark_synced(edit self) {
  @header.synced_size = @position.end
  write_mark(@file, @header)
}

// Replaces the whole file with one snapshot, or else leaves it as it was. This ends the turn.
pub fn Turn.replace_with(
  take self,
  snapshot: fn(fn([u8]) fails io.Error) -> List<u8> fails io.Error,
) -> Position {
  header = new_header()
  var position = header.start()
  file = @place.replace_file(
    () => @check_unchanged(),
    add => { position = write_snapshot(header, snapshot, add) },
  )

  write_mark(file, Header { ..header, synced_size: position.end })
  position
}
