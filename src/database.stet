// An engine in memory, kept in step with a journal on disk.
//
// The journal's snapshot is the whole engine, stored counts and unfinished moves included. Each
// later record lists the changes of one batch, so a link is saved together with its step.
import io
import tasks
import ./backlog { Backlog, Occasion }
import ./batch { Batch }
import ./engine { Settings }
import ./journal { Problem, Turn }
import ./layout { Position }
import ./loader { Loaded, Loader, UnknownFormat }
import ./records
import ./snapshot
import ./state { State }

pub type Database {
  folder: Path,
  seed: u64,

  // As of the last turn.
  pub readonly state: State,

  // How much of the journal `state` stands for. It's none if a turn failed partway, so that the
  // next one reads everything again.
  position: Position? = none,

  backlog: Backlog,
  has_saved_changes: Bool = false,

  // Its latest turns, if they came one straight after another.
  busy: Stretch? = none,

  record: List<u8> = [],  // Only a buffer.
}

data Stretch { start: MonotonicTime, end: MonotonicTime }

pub fn create(folder: Path, settings: Settings) {
  journal.create(folder, add => snapshot.save(State(settings, 0), add))
}

// Reads nothing until its first turn, so that a command with one request needs only one.
pub fn Database.new(folder: Path) -> Database {
  seed = Random.bytes(8).le64(0) else panic("asked for 8 random bytes")
  state = State.placeholder()
  Database { folder, seed, backlog: Backlog(state), state }
}

pub fn open(folder: Path) -> Database {
  var database = Database(folder)
  database.position = database.catch_up().position
  database
}

// Waits for a turn, and takes in what other programs have saved meanwhile.
fn Database.catch_up(edit self) -> Turn {
  (folder, known) = (copy @folder, @position.take())
  var loader = Loader(), batch = Batch()
  turn = journal.take_turn(folder, known, entry => match entry {
    :piece(piece) => loader.add(piece)
    :last_piece(piece) => {
      Loaded { state, converted_bytes } = take replace(edit loader, Loader()).finish(piece, @seed)
      @state = state
      @backlog = Backlog(@state, converted_bytes)
    }
    :record(record) => {
      if not records.decode(record, edit batch.requests) { fail Problem.unknown_format }
      if batch.requests.size >= min_replay_batch { @replay(edit batch) }
    }
  }) catch UnknownFormat(_) {
    fail Problem.unknown_format
  }

  @replay(edit batch)
  turn
}

// Short records are replayed together, so that their lookups overlap.
const min_replay_batch = 1024

fn Database.replay(edit self, edit batch: Batch) {
  batch.answer(edit @state.directory, edit @state.graph, edit @state.watches)
  @state.forget_emptied()
  @backlog.tally.add(batch.tally)

  // Only changes that did something are saved.
  if batch.tally.changes != batch.requests.size { fail Problem.damaged }
  batch.requests.clear()
}

// A program that's waiting for its turn tries about once a millisecond. So one that always has more
// to do stands back after this long, for long enough to let it in.
pub const longest_stretch = 200ms
const pause = 4ms

fn Database.stand_back_if_due(edit self) {
  stretch = @busy else return
  rest_of_pause = stretch.end + pause - Clock.monotonic()
  if rest_of_pause > 0s {
    if stretch.end - stretch.start < longest_stretch { return }
    _ = tasks.sleep(rest_of_pause)
  }

  @busy = none
}

// Runs `work` on the latest state, while other programs wait. It has to pass each batch that it
// applies to `save`, in order. The batches of one call are saved all or nothing, and are durable
// when it returns. If they changed nothing, no record is written.
//
// It takes any snapshot that's due before it lets anyone else in. If that depends on whether the
// program is going idle, it calls `wait_for_idle`, which may take a moment to find out.
pub fn Database.take_turn(
  edit self,
  work: fn(edit State, fn([Batch]) fails io.Error) fails io.Error,
  wait_for_idle: fn() -> Bool,
) {
  @stand_back_if_due()
  var turn = @catch_up(), backlog = @backlog, record = @record.take()
  start = @busy?.start else Clock.monotonic()
  work(edit @state, batches => if batches.any(batch => batch.tally.changes > 0) {
    records.encode(batches, edit record)
    turn.append(record)
    for batch in batches { backlog.tally.add(batch.tally) }
  })

  @state.forget_emptied()
  has_saved = backlog.tally.changes > @backlog.tally.changes
  (@position, @record, @backlog) = (turn.position, record, backlog)
  if has_saved { @has_saved_changes = true }
  occasion: Occasion = if has_saved { :turn_with_changes } else { :turn_without_changes }
  is_due = match @backlog.snapshot_due(@state, occasion) {
    :not_yet => false
    :if_idle => wait_for_idle()
    :now => true
  }

  if is_due {
    @save_snapshot(turn) catch e { warn(e) }
  }

  @busy = Stretch { start, end: Clock.monotonic() }
}

// What a program does after a batch. Unless it waits for input, it goes on towards `finish`.
pub type Afterward = go_on | wait_for_input

// Answers one batch in a turn of its own, and returns it once it's durable.
pub fn Database.answer(edit self, take batch: Batch, afterward: Afterward = :go_on) -> Batch {
  claim if succeeds and result.tally.changes > 0 { Turn.append returned _ }

  var batches = [batch]
  @take_turn(
    (edit state, save) => {
      batches[0].answer(edit state.directory, edit state.graph, edit state.watches)
      save(batches)
    },
    () => afterward is :wait_for_input,
  )

  replace(edit batches[0], Batch())
}

fn Database.is_last_snapshot_due(self) -> Bool {
  @has_saved_changes and @backlog.snapshot_due(@state, :exit_after_changes) is :now
}

// Call this after the last batch. A program that has changed nothing writes nothing here.
pub fn Database.finish(edit self) {
  if not @is_last_snapshot_due() { return }
  {
    turn = @catch_up()
    @position = turn.position
    if @is_last_snapshot_due() { @save_snapshot(turn) }
  } catch e {
    match e {
      io.Error(error) => warn(error)
      Problem(problem) => warn(problem.message)
    }
  }
}

// The changes are saved either way, so a snapshot that fails mustn't fail them.
fn warn<T: Shown>(reason: T) { Log.line("mutuals: couldn't compact the database: {reason}") }

// Replaces the journal with a snapshot now.
pub fn Database.compact(edit self) { @save_snapshot(@catch_up()) }

fn Database.save_snapshot(edit self, take turn: Turn) {
  // This comes first, so that a full disk isn't tried again after every batch.
  @backlog = Backlog(@state)
  @position = turn.replace_with(add => snapshot.save(@state, add))
}
