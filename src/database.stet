// An engine in memory, kept in step with a journal on disk.
//
// The journal's snapshot is the whole engine, stored counts and unfinished moves included. Each
// later record lists the changes of one batch, so a link is saved together with its step.
import io
import tasks
import ./batch { Batch }
import ./engine { Settings }
import ./journal { Problem, Turn }
import ./layout { Position }
import ./records
import ./snapshot { Loader, State, UnknownFormat }

pub type Database {
  folder: Path,
  seed: u64,

  // As of the last turn.
  pub readonly state: State,

  // How much of the journal `state` stands for. It's none if a turn failed partway, so that the
  // next one reads everything again.
  position: Position? = none,

  // What it would take to replay the changes since the snapshot, in the units of a report's work.
  replay_cost: Int = 0,
  has_saved_changes: Bool = false,

  // Its latest turns, if they came one straight after another.
  busy: Stretch? = none,

  record: List<u8> = [],  // Only a buffer.
}

data Stretch { start: MonotonicTime, end: MonotonicTime }

// Apart from its work, a change costs about this much to read and to look up.
const cost_of_change = 16

// A change to the watches costs this much more, for its hash tables.
const cost_of_watch_change = 48

// Each byte of the first version's snapshot costs about this much, so it's soon replaced.
const cost_of_converting = 8

// Below this, a replay is too quick to be worth a snapshot.
const min_replay_cost = 200_000

// About how many bytes a snapshot would have now. Writing one costs about half a unit for each.
fn Database.snapshot_size(self) -> Int {
  (graph, watches) = (@state.graph, @state.watches)
  graph.rows.heads.size
    + 10 * (graph.account_count + graph.totals.links + graph.counts.size)
    + 25 * (watches.by_numbers.size + watches.notices.waiting.size)
}

// While it's busy, a program lets the journal run longer, so that growth alone never stops it for
// a snapshot. When it's done, it takes one if that's quicker than the next program's replay.
fn Database.is_snapshot_due(self, is_done: Bool) -> Bool {
  limit = if is_done { @snapshot_size() / 2 } else { 2 * @snapshot_size() }
  @replay_cost >= max(min_replay_cost, limit)
}

pub fn create(folder: Path, settings: Settings) {
  journal.create(folder, add => State(settings, 0).save(add))
}

// Reads nothing until its first turn, so that a command with one request needs only one.
pub fn Database.new(folder: Path) -> Database {
  seed = Random.bytes(8).le64(0) else panic("asked for 8 random bytes")
  Database { folder, seed, state: State.placeholder() }
}

pub fn open(folder: Path) -> Database {
  var database = Database(folder)
  database.position = database.catch_up().position
  database
}

// Waits for a turn, and takes in what other programs have saved meanwhile.
fn Database.catch_up(edit self) -> Turn {
  (folder, known) = (copy @folder, @position.take())
  var loader = Loader(), batch = Batch()
  turn = journal.take_turn(folder, known, entry => match entry {
    :piece(piece) => loader.add(piece)
    :last_piece(piece) => {
      is_first_version = loader.is_empty()
      @state = replace(edit loader, Loader()).finish(piece, @seed)
      @replay_cost = if is_first_version { cost_of_converting * piece.size } else { 0 }
    }
    :record(record) => {
      if not records.decode(record, edit batch.requests) { fail Problem.unknown_format }
      if batch.requests.size >= min_replay_batch { @replay(edit batch) }
    }
  }) catch UnknownFormat(_) {
    fail Problem.unknown_format
  }

  @replay(edit batch)
  turn
}

// Short records are replayed together, so that their lookups overlap.
const min_replay_batch = 1024

fn Database.replay(edit self, edit batch: Batch) {
  batch.answer(edit @state.directory, edit @state.graph, edit @state.watches)
  @state.forget_emptied()
  @replay_cost += replay_cost_of(batch)

  // Only changes that did something are saved.
  if batch.changes != batch.requests.size { fail Problem.damaged }
  batch.requests.clear()
}

fn replay_cost_of(batch: Batch) -> Int {
  cost_of_change * batch.changes
    + batch.work
    + cost_of_watch_change * batch.watch_changes
    + batch.watch_work
}

// A program that's waiting for its turn tries about once a millisecond. So one that always has more
// to do stands back after this long, for long enough to let it in.
pub const longest_stretch = 200ms
const pause = 4ms

fn Database.stand_back_if_due(edit self) {
  stretch = @busy else return
  rest_of_pause = stretch.end + pause - Clock.monotonic()
  if rest_of_pause > 0s {
    if stretch.end - stretch.start < longest_stretch { return }
    _ = tasks.sleep(rest_of_pause)
  }

  @busy = none
}

// Runs `work` on the latest state, while other programs wait. It has to pass each batch that it
// applies to `save`, in order. The batches of one call are saved all or nothing, and are durable
// when it returns. If they changed nothing, nothing is written.
pub fn Database.take_turn(
  edit self,
  work: fn(edit State, fn([Batch]) fails io.Error) fails io.Error,
) {
  @stand_back_if_due()
  var turn = @catch_up(), cost = 0, record = @record.take()
  start = @busy?.start else Clock.monotonic()
  work(edit @state, batches => if batches.any(batch => batch.changes > 0) {
    records.encode(batches, edit record)
    turn.append(record)
    cost += batches.sum(replay_cost_of)
  })

  @state.forget_emptied()
  (@position, @record) = (turn.position, record)
  if cost > 0 {
    (@has_saved_changes, @replay_cost) = (true, @replay_cost + cost)
    if @is_snapshot_due(false) {
      @save_snapshot(turn) catch e { warn(e) }
    }
  }

  @busy = Stretch { start, end: Clock.monotonic() }
}

// Answers one batch in a turn of its own, and returns it once it's durable.
pub fn Database.answer(edit self, take batch: Batch) -> Batch {
  claim if succeeds and result.changes > 0 { Turn.append returned _ }

  var batches = [batch]
  @take_turn((edit state, save) => {
    batches[0].answer(edit state.directory, edit state.graph, edit state.watches)
    save(batches)
  })

  replace(edit batches[0], Batch())
}

// Call this after the last batch. A program that has changed nothing writes nothing here.
pub fn Database.finish(edit self) {
  if not (@has_saved_changes and @is_snapshot_due(true)) { return }
  {
    turn = @catch_up()
    @position = turn.position
    if @is_snapshot_due(true) { @save_snapshot(turn) }
  } catch e {
    match e {
      io.Error(error) => warn(error)
      Problem(problem) => warn(problem.message)
    }
  }
}

// The changes are saved either way, so a snapshot that fails mustn't fail them.
fn warn<T: Shown>(reason: T) { Log.line("mutuals: couldn't compact the database: {reason}") }

// Replaces the journal with a snapshot now.
pub fn Database.compact(edit self) { @save_snapshot(@catch_up()) }

fn Database.save_snapshot(edit self, take turn: Turn) {
  // This comes first, so that a full disk isn't tried again after every batch.
  @replay_cost = 0
  @position = turn.replace_with(add => @state.save(add))
}
