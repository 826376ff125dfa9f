// An engine in memory, kept in step with a journal on disk.
//
// The journal's snapshot is the whole engine, stored counts and unfinished moves included. Each
// later record lists the changes of one transaction, so a link is saved together with its step.
import bytes { Bytes }
import ./engine { Change, Engine, Report, Settings }
import ./journal { Entry, Problem, Turn }
import ./layout { Position }

data Record { changes: List<Change> }
Record is Bytes { is_saved = true }

// The only way to change a database's engine, so that no change can miss the journal.
pub type Transaction {
  pub readonly engine: Engine,
  unsaved: List<Change> = [],
  snapshot_size: Int,

  // What it would take to replay the changes since the snapshot, in the units of a report's work.
  replay_cost: Int = 0,
}

// Apart from its work, a change costs about this much to read and to look up.
const cost_of_change = 16

// Below this, a replay is too quick to be worth a snapshot.
const min_replay_cost = 200_000

pub fn Transaction.apply(edit self, change: Change) -> Report? {
  report = try @redo(change)
  @unsaved.push(change)
  report
}

fn Transaction.redo(edit self, change: Change) -> Report? {
  report = try @engine.apply(change)
  @replay_cost += cost_of_change + report.work()
  report
}

// A snapshot is due once a replay would take about as long as reading one. That keeps opening quick
// and the file small, and spreads the cost of a snapshot over as much other work.
fn Transaction.is_snapshot_due(self) -> Bool {
  @replay_cost >= max(min_replay_cost, @snapshot_size)
}

pub type Database {
  folder: Path,
  state: Transaction,

  // How much of the journal `state` stands for. It's none if a transaction failed partway, so that
  // the next one reads everything again.
  position: Position?,
}

pub fn create(folder: Path, settings: Settings) {
  journal.create(folder, _ => bytes.encode(Engine(settings)))
}

pub fn open(folder: Path) -> Database {
  // The journal's snapshot replaces this.
  engine = Engine(Settings { threshold: 4, step_size: 1 })
  var database = Database {
    folder,
    state: Transaction { engine, snapshot_size: 0 },
    position: none,
  }

  database.position = database.catch_up().position
  database
}

// The state as of the last turn, for a long read that shouldn't hold other programs up.
pub fn Database.engine(self) -> read Engine { @state.engine }

fn Transaction.take_in(edit self, entry: Entry) {
  match entry {
    :piece(_) => fail Problem.unknown_format
    :last_piece(snapshot) => {
      engine = bytes.try_decode<Engine>(snapshot) else fail Problem.unknown_format
      self = Transaction { engine, snapshot_size: snapshot.size }
    }
    :record(encoded) => {
      record = bytes.try_decode<Record>(encoded) else fail Problem.unknown_format
      for change in record.changes {
        // Only changes that did something are saved.
        if @redo(change) is none { fail Problem.damaged }
      }
    }
  }
}

// Waits for a turn, and takes in what other programs have saved meanwhile.
fn Database.catch_up(edit self) -> Turn {
  known = @position.take()
  journal.take_turn(@folder, known, entry => @state.take_in(entry))
}

// Runs `work` on the latest state, while other programs wait. Its changes are saved all or nothing,
// and are durable when this returns. If there are none, nothing is written.
pub fn Database.transact<T: Owned>(edit self, work: fn(edit Transaction) -> T) -> T {
  var turn = @catch_up()
  outcome = work(edit @state)
  has_changes = not @state.unsaved.is_empty()
  if has_changes {
    turn.append(bytes.encode(Record { changes: replace(edit @state.unsaved, []) }))
  }

  @position = turn.position
  if has_changes and @state.is_snapshot_due() {
    // The changes are saved either way, so this mustn't fail them.
    @save_snapshot(turn) catch e { Log.line("mutuals: couldn't compact the database: {e}") }
  }

  outcome
}

// Replaces the journal with a snapshot now.
pub fn Database.compact(edit self) { @save_snapshot(@catch_up()) }

fn Database.save_snapshot(edit self, take turn: Turn) {
  snapshot = bytes.encode(@state.engine)

  // This comes first, so that a full disk isn't tried again after every transaction.
  (@state.snapshot_size, @state.replay_cost) = (snapshot.size, 0)
  @position = turn.replace_with(_ => snapshot)
}
