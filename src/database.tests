import io
import random
import system { FakeDisk }
import ./accounts { Pair }

with Fs, Disk, FileInfo, FileControl = FakeDisk.new()

const settings = Settings { threshold: 4, step_size: 1 }

fn Database.apply(edit self, change: Change) -> ignorable Report? {
  @transact((edit transaction) => transaction.apply(change))
}

fn Database.latest(edit self) -> Engine { @transact((edit transaction) => copy transaction.engine) }

fn reopened() -> Engine { open("db").state.engine }

fn add(low: Int, high: Int) -> Change { :add(Pair { low, high }) }

fn random_change(edit rng: random.Rng) -> Change {
  low = rng.below(7)
  pair = Pair { low, high: low + 1 + rng.below(7 - low) }
  match rng.below(10) {
    0 => :step
    1..=5 => :add(pair)
    else => :remove(pair)
  }
}

test "two programs that take turns act as one engine, which reopens as it was" (seed: u16) {
  create("db", settings)
  var programs = [open("db"), open("db")], expected = Engine(settings), rng = random.new(seed)
  for _ in 0..40 {
    change = random_change(edit rng)
    which = rng.below(2)
    if rng.below(8) == 0 { programs[rng.below(2)].compact() }
    expect programs[which].apply(change) == expected.apply(change)
  }

  // Bytes also show the order of the sets, which decides what a step moves next.
  expect bytes.encode(reopened()) == bytes.encode(expected)
}

test "a change that does nothing writes nothing" {
  create("db", settings)
  var database = open("db")
  database.apply(add(1, 2))
  writes = Fs.changes_tried
  expect database.apply(add(1, 2)) is none and database.apply(:step) is none
  expect Fs.changes_tried == writes
}

test "a change that couldn't be saved is forgotten" {
  create("db", settings)
  var database = open("db")
  database.apply(add(1, 2))
  saved = database.latest()

  Fs.free_bytes = each(0, 5)
  expect database.apply(add(1, 3)) fails io.Error { reason: :full, .. }
  expect database.latest() == saved and reopened() == saved

  Fs.free_bytes = 1000
  expect database.apply(add(1, 3)) is not none
  expect database.latest() == reopened()
}

test "after a power cut during a move, it goes on from its last saved step" {
  create("db", settings)
  var database = open("db"), expected = Engine(settings), states = List<Engine>()
  for contact in 10..14 {
    for account in [1, 2] {
      database.apply(add(account, contact))
      _ = expected.apply(add(account, contact))
    }
  }

  expect expected.class(1) == :promoting and expected.class(2) == :promoting
  states.push(expected)
  while expected.apply(:step) is not none { states.push(expected) }

  Disk.power_loss_after = each(0..20)
  var confirmed = 0
  {
    while database.apply(:step) is not none { confirmed += 1 }
  } catch _ {}

  Disk.restart(each(0..10))

  database = open("db")
  expect states[confirmed..].first_items(2).has(database.latest())
  while database.apply(:step) is not none {}
  expect reopened() == expected
}

fn file_size() -> Int { Fs.files["db/journal"].size }

// Adds and removes one link, often enough to make a snapshot due.
fn Database.churn(edit self) {
  @transact(
    (edit transaction) => for _ in 0..6000 {
      _ = transaction.apply(add(8, 9))
      _ = transaction.apply(:remove(Pair { low: 8, high: 9 }))
    }
  )
}

test "churn doesn't make the file grow" {
  create("db", settings)
  var database = open("db")
  database.apply(add(1, 2))
  for _ in 0..3 { database.churn() }
  expect file_size() < 500
  expect reopened() == database.latest() and reopened().totals.updates == 36_001
}

test "changes are saved even if there's no room to compact" {
  create("db", settings)
  var database = open("db")
  database.apply(add(1, 2))
  Fs.failing_changes = [3]  // The record's write, sync and mark go through.
  database.churn()
  expect file_size() > 100_000

  database.apply(add(1, 3))
  expect reopened() == database.latest() and reopened().totals.updates == 12_002
}
