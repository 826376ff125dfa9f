import io
import random
import system { FakeDisk }
import tasks
import ./audit
import ./comparison { expect_same_state }
import ./engine { Engine }
import ./plain_replies { Watcher, respond }
import ./requests { Request }
import ./watches

with Fs, Disk, FileInfo, FileControl = FakeDisk.new()

const settings = Settings { threshold: 4, step_size: 1 }

// Returns the reply.
fn Database.ask(edit self, request: Request) -> ignorable Text {
  var reply = List<u8>()
  @answer(Batch([request])).print(edit reply)
  reply.utf8_lossy().trim_suffix("\n")
}

const step = Request { verb: :step }

fn add(low: Int, high: Int) -> Request { Request { verb: :add, low, high } }

fn remove(low: Int, high: Int) -> Request { Request { verb: :remove, low, high } }

fn after(changes: [Request]) -> Engine {
  var plain = Engine(settings)
  for change in changes { _ = respond(edit plain, change) }
  plain
}

// Both this program and one that opens the file now have to be in the plain engine's state.
fn Database.expect_state(edit self, plain: Engine) {
  @ask(Request { verb: :stats })
  reopened = open("db")
  for state in [@state, reopened.state] {
    expect_same_state(state.graph, state.directory.ids, plain)
  }
}

fn random_change(edit rng: random.Rng) -> Request {
  low = rng.below(7)
  high = low + 1 + rng.below(7 - low)
  match rng.below(10) {
    0 => step
    1..=5 => add(low, high)
    else => remove(low, high)
  }
}

test "two programs that take turns act as one engine, which reopens as it was" (seed: u16) {
  create("db", settings)
  var programs = [open("db"), open("db")], expected = Engine(settings), rng = random.new(seed)
  for _ in 0..40 {
    change = random_change(edit rng)
    which = rng.below(2)
    if rng.below(8) == 0 { programs[rng.below(2)].compact() }
    expect programs[which].ask(change) == respond(edit expected, change)
  }

  programs[0].expect_state(expected)
}

test "two programs share their watches and notices, through restarts and compactions" (seed: u16) {
  create("db", settings)
  var programs = [open("db"), open("db")], expected = Watcher(settings), rng = random.new(seed)
  var turn = 0
  while turn < 250 {
    var asked = List<Request>(), replies = "", printed = List<u8>()
    for _ in 0..=rng.below(12) {
      request = expected.any_request(edit rng, turn).0
      asked.push(request)
      replies.add("{expected.respond(request)}\n")
      turn += 1
    }

    edit program = programs[rng.below(2)]
    if rng.below(4) == 0 { program.compact() }
    if rng.below(4) == 0 { program = open("db") }
    program.answer(Batch(asked)).print(edit printed)
    expect printed.utf8() == replies
    audit.check(program.state)
  }
}

test "a change that does nothing writes nothing" {
  create("db", settings)
  var database = open("db")
  database.ask(add(1, 2))
  writes = Fs.changes_tried
  expect database.ask(add(1, 2)) == "unchanged" and database.ask(step) == "unchanged"
  expect Fs.changes_tried == writes
}

test "a change that couldn't be saved is forgotten" {
  create("db", settings)
  var database = open("db")
  database.ask(add(1, 2))

  Fs.free_bytes = each(0, 5)
  expect database.ask(add(1, 3)) fails io.Error { reason: :full, .. }
  database.expect_state(after([add(1, 2)]))

  Fs.free_bytes = 1000
  expect database.ask(add(1, 3)) != "unchanged"
  database.expect_state(after([add(1, 2), add(1, 3)]))
}

test "after a power cut during a move, it goes on from its last saved step" {
  create("db", settings)
  var database = open("db"), expected = Engine(settings), states = List<Engine>()
  for contact in 10..14 {
    for account in [1, 2] {
      database.ask(add(account, contact))
      _ = respond(edit expected, add(account, contact))
    }
  }

  expect expected.class(1) == :promoting and expected.class(2) == :promoting
  states.push(expected)
  while expected.apply(:step) is not none { states.push(expected) }

  Disk.power_loss_after = each(0..20)
  var confirmed = 0
  {
    while database.ask(step) != "unchanged" { confirmed += 1 }
  } catch _ {}

  Disk.restart(each(0..10))

  database = open("db")
  saved = states[confirmed..].first_items(2)
  database.expect_state(try saved.first_where(state => state.totals == database.state.graph.totals))
  while database.ask(step) != "unchanged" {}
  database.expect_state(expected)
}

fn file_size() -> Int { Fs.files["db/journal"].size }

// Adds and removes one link, often enough to make a snapshot due.
const churn = [add(8, 9), remove(8, 9)].repeat(6000)

fn Database.churn(edit self) { _ = @answer(Batch(churn)) }

test "churn doesn't make the file grow" {
  create("db", settings)
  var database = open("db")
  database.ask(add(1, 2))
  for _ in 0..3 { database.churn() }
  expect file_size() < 500
  database.expect_state(after([add(1, 2)] + churn.repeat(3)))
}

test "nor do watches that are costly to replay, though they report no work" {
  create("db", Settings { threshold: 10_000, step_size: 1 })
  var database = open("db")
  _ = database.answer(Batch(List.filled_by(4000, i => add(1 + i % 2, 10 + i / 2))))
  database.compact()
  size = file_size()
  _ = database.answer(Batch(List.filled_by(200, i => {
    Request { verb: :watch(watches.Goal(3000 + i)), low: 1, high: 2 }
  })))

  expect file_size() < size + 100
}

test "changes are saved even if there's no room to compact" {
  create("db", settings)
  var database = open("db")
  database.ask(add(1, 2))
  Fs.failing_changes = [3]  // The record's write, sync and mark go through.
  database.churn()
  expect file_size() > 100_000

  database.ask(add(1, 3))
  database.expect_state(after([add(1, 2)] + churn + [add(1, 3)]))
}

type Millis = Int where 1 <= it <= 3000

// Takes one turn straight after another.
fn Database.stay_busy(edit self, turn: Duration, until: MonotonicTime) {
  while Clock.monotonic() < until {
    @take_turn((edit _state, _save) => { _ = tasks.sleep(turn) }, () => false)
  }
}

test "however long a busy program's turns are, it lets another in after 200 ms and one turn" (
  turn_ms: Millis,
  arrival_ms: Millis,
) {
  create("db", settings)
  (turn, arrival) = (Duration.from_ms(turn_ms), Duration.from_ms(arrival_ms))
  due = Clock.monotonic() + arrival + 220ms + turn
  var busy = open("db")
  (_, answered) = tasks.all(
    () => busy.stay_busy(turn, due + 1s),
    () => {
      _ = tasks.sleep(arrival)
      var other = Database("db")
      other.ask(add(1, 2))
      Clock.monotonic()
    },
  )

  expect answered <= due
}
