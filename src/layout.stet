// The bytes of the database's file. Every number is 64 bits, least significant byte first.
//
//     header:  "mutuals2" | salt | synced size | checksum of the salt and the synced size
//     frames:  size of the record | record | checksum
//
// A frame's checksum continues from the one before it, and the first from the random salt. So a
// frame is only valid in its own place in its own file, and old bytes that a power cut uncovers
// can't pass for one.
//
// The size's top bit is set in each piece of the snapshot but the last. A file that begins with
// "mutuals1" is read in the same way, and its snapshot is in one piece.
must not panic

import crc

const magic = "mutuals2"
const first_magic = "mutuals1"
pub const header_size = 32

// Where the header's last two numbers are. They're the only bytes that ever change in place.
pub const mark_offset = 16

// The end of a frame, or of the header. The checksum stands for everything before it.
pub data Position { end: Size, checksum: u64 }

// The file's first `synced_size` bytes are known to be on the disk.
pub data Header { salt: u64, synced_size: Size }

pub fn Header.start(self) -> Position { Position { end: header_size, checksum: @salt } }

pub fn Header.mark(self) -> List<u8> {
  size = u64(@synced_size).le_bytes()
  concat([size, crc.crc64(@salt, size).le_bytes()])
}

pub fn Header.encode(self) -> List<u8> { concat([magic, @salt.le_bytes(), @mark()]) }

// Returns none if this isn't a database's header. A mark that's torn just says nothing.
pub fn Header.decode(file: [u8]) -> Header? {
  if file.size < header_size { return none }
  if not file.starts_with(magic) and not file.starts_with(first_magic) { return none }
  salt = file.load_le64(magic.size)
  size = file[mark_offset..mark_offset + 8]
  if crc.crc64(salt, size) != file.load_le64(mark_offset + 8) {
    return Header { salt, synced_size: 0 }
  }

  Header { salt, synced_size: try Size.of(size.load_le64(0)) }
}

// What goes before and after a record, to make it a frame.
pub data Wrapping { prefix: [u8; 8], checksum: u64 }

pub const wrapping_size = 16

const continues_bit: u64 = 1 << 63

pub fn wrap(record: [u8], previous_checksum: u64, continues: Bool = false) -> Wrapping {
  prefix = (u64(record.size) | if continues { continues_bit } else { 0 }).le_bytes()
  Wrapping { prefix, checksum: crc.crc64(crc.crc64(previous_checksum, prefix), record) }
}

pub data Frame { record: [u8], checksum: u64, continues: Bool }

// The size of the record that `rest` seems to begin with.
pub fn record_size(rest: [u8]) -> Size? { Size.of((try rest.le64(0)) & ~continues_bit) }

// Returns the frame that `rest` begins with, or none if it's cut short or isn't intact.
pub fn first_frame(rest: [u8], previous_checksum: u64) -> Frame? {
  // A frame is only accepted with the checksum of its own bytes, continued from the one before.
  claim if result is some(frame) {
    end = 8 + frame.record.size
    frame.record == rest[8..end]
      and frame.checksum == rest.load_le64(end)
      and frame.checksum == wrap(frame.record, previous_checksum, frame.continues).checksum
  }

  size = try record_size(rest)
  if size > rest.size - wrapping_size { return none }
  record = rest[8..8 + size]
  continues = rest.load_le64(0) & continues_bit != 0
  checksum = wrap(record, previous_checksum, continues).checksum
  if rest.load_le64(8 + size) != checksum { return none }
  Frame { record, checksum, continues }
}

// `rest` begins with a frame that isn't intact. Returns true if it ends with a later one that is.
pub fn ends_with_later_frame(rest: [u8], previous_checksum: u64) -> Bool {
  for at in wrapping_size..=rest.size - wrapping_size {
    last = rest[at..]
    if record_size(last) != last.size - wrapping_size { continue }

    // It continues from the 8 bytes before it, unless those are what's wrong with the first frame.
    checksums = [rest.load_le64(at - 8), wrap(rest[8..at - 8], previous_checksum).checksum]
    if checksums.any(checksum => first_frame(last, checksum) is not none) { return true }
  }

  false
}

test "a header reads back" (header: Header) { expect Header.decode(header.encode()) == header }

test "a frame reads back only if it's whole and in its place" (
  record: List<u8>,
  previous: u64,
  continues: Bool,
) {
  wrapping = wrap(record, previous, continues)
  frame = concat([wrapping.prefix, record, wrapping.checksum.le_bytes()])
  expect first_frame(frame, previous) == Frame { record, checksum: wrapping.checksum, continues }
  expect first_frame(frame, previous +% 1) is none
  for size in 0..frame.size { expect first_frame(frame[..size], previous) is none }
}
