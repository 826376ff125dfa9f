import system { FakeDisk }

with Fs, Disk, FileInfo, FileControl = FakeDisk.new()

fn append(record: Str) -> ignorable Position {
  var (turn, _) = take_turn("db", none)
  turn.append(record)
  turn.position
}

// Shows a snapshot in brackets.
fn news_since(known: Position?) -> Text {
  (_, news) = take_turn("db", known)
  var parts = news.records.map(record => record.utf8_lossy())
  if news.snapshot is some(snapshot) { parts.insert(0, "[{snapshot.utf8_lossy()}]") }
  parts.join(" ")
}

test "a reader gets just what it hasn't seen" {
  expect news_since(none) fails Problem.missing
  create("db", "start")
  expect create("db", "again") fails Problem.exists

  first = append("one")
  second = append("two")
  expect news_since(none) == "[start] one two"
  expect news_since(first) == "two" and news_since(second) == ""
}

test "a reader starts again after the file is replaced, even by one of the same size" {
  create("db", "start")
  (turn, _) = take_turn("db", none)
  before = turn.position
  after = turn.replace_with("fresh")
  append("one")
  expect news_since(before) == "[fresh] one" and news_since(after) == "one"
}

test "part of a frame is dropped, and the journal goes on" {
  create("db", "start")
  append("one")
  saved = copy Fs.files["db/journal"]
  append("two")
  frame = copy Fs.files["db/journal"][saved.size..]

  Fs.files["db/journal"] = saved + frame[..each(0..19)]
  append("3")
  expect news_since(none) == "[start] one 3"
  expect Fs.files["db/journal"].size == saved.size + 17
}

test "a changed byte is refused, unless it's in the mark" {
  create("db", "start")
  append("one")
  end = append("two").end
  expect end == 91

  at = each(0..91)
  Fs.files["db/journal"][at] ^= 1
  damaged = copy Fs.files["db/journal"]
  match at {
    0..=7 => expect news_since(none) fails Problem.unknown_format
    16..=31 => expect news_since(none) == "[start] one two"
    else => {
      expect news_since(none) fails Problem.damaged
      expect Fs.files["db/journal"] == damaged
    }
  }
}

test "a file that has lost its end is refused" {
  create("db", "start")
  append("one")
  size = each(32..72)
  Fs.files["db/journal"].truncate(size)
  expect news_since(none) fails Problem.damaged
}

test "a power cut at any moment keeps each record that was confirmed" {
  create("db", "start")
  Fs.garbles_torn_writes = each(false, true)
  Disk.power_loss_after = each(0..12)
  var confirmed = 0
  {
    for record in ["one", "two"] {
      append(record)
      confirmed += 1
    }
  } catch _ {}

  Disk.restart(each(0..10))
  expect ["[start]", "[start] one", "[start] one two"][confirmed..].has(news_since(none))
}

test "a record that's seen after a failed write or sync survives a power cut" {
  create("db", "start")
  append("one")

  // The write, the sync or the mark fails, or else both the sync and the cut that follows it.
  faults: List<List<Int>> = [[0], [1], [2], [1, 0]]
  Fs.failing_changes = copy faults[each(0..4)]
  expect append("two".repeat(5000)) fails io.Error { .. }

  seen = news_since(none)
  append("three")
  Disk.restart(each(0..10))
  expect news_since(none) == "{seen} three"
}
