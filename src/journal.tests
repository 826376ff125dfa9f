import file_details
import system { FakeDisk }

with Fs, Disk, FileInfo, FileControl = FakeDisk.new()

fn create_with(snapshot: Str) { create("db", _ => concat([snapshot])) }

fn append(record: Str) -> ignorable Position {
  var turn = take_turn("db", none, _ => {})
  turn.append(record)
  turn.position
}

// Shows a snapshot in brackets.
fn news_since(known: Position?) -> Text {
  var parts = List<Text>()
  _ = take_turn("db", known, entry => parts.push(match entry {
    :piece(piece) => "[{piece.utf8_lossy()}"
    :last_piece(piece) => "[{piece.utf8_lossy()}]"
    :record(record) => record.utf8_lossy()
  }))

  parts.join(" ")
}

test "a reader gets just what it hasn't seen" {
  expect news_since(none) fails Problem.missing
  create_with("start")
  expect create_with("again") fails Problem.exists

  first = append("one")
  second = append("two")
  expect news_since(none) == "[start] one two"
  expect news_since(first) == "two" and news_since(second) == ""
}

test "a reader starts again after the file is replaced, even by one of the same size" {
  create_with("start")
  turn = take_turn("db", none, _ => {})
  before = turn.position
  after = turn.replace_with(_ => concat(["fresh"]))
  append("one")
  expect news_since(before) == "[fresh] one" and news_since(after) == "one"
}

test "part of a frame is dropped, and the journal goes on" {
  create_with("start")
  append("one")
  saved = copy Fs.files["db/journal"]
  append("two")
  frame = copy Fs.files["db/journal"][saved.size..]

  Fs.files["db/journal"] = saved + frame[..each(0..19)]
  append("3")
  expect news_since(none) == "[start] one 3"
  expect Fs.files["db/journal"].size == saved.size + 17
}

test "a changed byte is refused, unless it's in the mark" {
  create_with("start")
  append("one")
  end = append("two").end
  expect end == 91

  at = each(0..91)
  Fs.files["db/journal"][at] ^= 1
  damaged = copy Fs.files["db/journal"]
  match at {
    0..=7 => expect news_since(none) fails Problem.unknown_format
    16..=31 => expect news_since(none) == "[start] one two"
    else => {
      expect news_since(none) fails Problem.damaged
      expect Fs.files["db/journal"] == damaged
    }
  }
}

test "whichever two bytes after the salt change, at most the last record is dropped" {
  create_with("start")
  append("one")
  last_start = append("two").end
  end = append("three").end
  file = copy Fs.files["db/journal"]
  for second in layout.mark_offset..end {
    for first in layout.mark_offset..second {
      var damaged = copy file
      for at in [first, second] { damaged[at] ^= 1 }
      Fs.files["db/journal"] = damaged
      if first is 16..=31 and second is 16..=31 {
        expect news_since(none) == "[start] one two three"
      } else if first is 16..=31 and second >= last_start {
        // A power cut that tore both the mark and a write would leave just this.
        expect news_since(none) == "[start] one two"
      } else {
        expect news_since(none) fails Problem.damaged
        expect Fs.files["db/journal"] == damaged
      }
    }
  }
}

test "a file that has lost its end is refused" {
  create_with("start")
  append("one")
  size = each(32..72)
  Fs.files["db/journal"].truncate(size)
  expect news_since(none) fails Problem.damaged
}

test "a power cut at any moment keeps each record that was confirmed" {
  create_with("start")
  Fs.garbles_torn_writes = each(false, true)
  Disk.power_loss_after = each(0..12)
  var confirmed = 0
  {
    for record in ["one", "two"] {
      append(record)
      confirmed += 1
    }
  } catch _ {}

  Disk.restart(each(0..10))
  expect ["[start]", "[start] one", "[start] one two"][confirmed..].has(news_since(none))
}

test "a record that's seen after a failed write or sync survives a power cut" {
  create_with("start")
  append("one")

  // The write, the sync or the mark fails, or else both the sync and the cut that follows it.
  faults: List<List<Int>> = [[0], [1], [2], [1, 0]]
  Fs.failing_changes = copy faults[each(0..4)]
  expect append("two".repeat(5000)) fails io.Error { .. }

  seen = news_since(none)
  append("three")
  Disk.restart(each(0..10))
  expect news_since(none) == "{seen} three"
}

fn create_in_pieces(pieces: [Text]) {
  create("db", add => {
    for piece in pieces { add(piece) }
    concat(["end"])
  })
}

test "pieces and records are read whole, wherever the reads end" {
  long = "x".repeat(min_read - 80 + each(0..90))
  create_in_pieces(["a", long, "", long])
  append(long)
  append("one")
  expect news_since(none) == "[a [{long} [ [{long} [end] {long} one"
}

test "a snapshot that lacks a piece is refused, though no mark covers it yet" {
  create_in_pieces(["a", "b"])
  expect Fs.files["db/journal"].size == 85
  header = try Header.decode(Fs.files["db/journal"])
  io.open_to_write("db/journal").write_at(0, Header { ..header, synced_size: 0 }.encode())
  at = each(32..85)
  if each(false, true) {
    Fs.files["db/journal"].truncate(at)
  } else {
    Fs.files["db/journal"][at] ^= 0x80
  }

  expect news_since(none) fails Problem.damaged
}

test "a turn writes nothing to a file that was copied over its own, or moved away" {
  create("new", _ => concat([each("other", "longer")]))
  create_with("start")
  var turn = take_turn("db", none, _ => {})
  if each(false, true) {
    io.open_to_write("db/journal").write_at(0, io.read("new/journal"))
  } else {
    io.rename("db/journal", "new/journal")
  }

  before = copy Fs.files
  expect turn.append("one") fails io.Error { reason: :changed, .. }
  expect turn.replace_with(_ => concat(["fresh"])) fails io.Error { reason: :changed, .. }
  expect Fs.files == before
}

test "the file may be a link to elsewhere in its folder, and stays one" {
  target = each("kept", "a/b/kept")
  create_with("start")
  folder = io.Folder.open_to_edit("db")
  folder.make_folders("a/b")
  folder.rename("journal", target)
  file_details.make_symlink_below(folder, "journal", target)
  _ = take_turn("db", none, _ => {}).replace_with(_ => concat(["fresh"]))
  append("one")
  expect news_since(none) == "[fresh] one"
  expect file_details.link_target("db/journal") == target.bytes
}

test "a snapshot keeps the file's permissions, and clears away an unfinished one" {
  create_with("start")
  file_details.chmod("db/journal", 0o640)
  Fs.files["db/.journal.unfinished~"] = []
  _ = take_turn("db", none, _ => {}).replace_with(_ => concat(["fresh"]))
  expect (try file_details.metadata("db/journal", true)).mode & 0o777 == 0o640
  expect io.list_names("db") == ["journal"]
}
