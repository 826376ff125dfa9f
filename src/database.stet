// An engine in memory, kept in step with a journal on disk.
//
// The journal's snapshot is the whole engine, stored counts and unfinished moves included. Each
// later record lists the changes of one transaction, so a link is saved together with its step.
import bytes { Bytes }
import ./engine { Change, Engine, Report, Settings }
import ./journal { News, Problem, Turn }
import ./layout { Position }

data Record { changes: List<Change> }
Record is Bytes { is_saved = true }

// The only way to change a database's engine, so that no change can miss the journal.
pub type Transaction { pub readonly engine: Engine, unsaved: List<Change> }

pub fn Transaction.apply(edit self, change: Change) -> Report? {
  report = try @engine.apply(change)
  @unsaved.push(change)
  report
}

pub type Database {
  folder: Path,
  state: Transaction,

  // How much of the journal `state` stands for. It's none if a transaction failed partway, so that
  // the next one reads everything again.
  position: Position?,
}

pub fn create(folder: Path, settings: Settings) {
  journal.create(folder, bytes.encode(Engine(settings)))
}

pub fn open(folder: Path) -> Database {
  (position, news) = read_journal(folder)
  snapshot = news.snapshot else panic("a journal that's read from its start has a snapshot")
  var database = Database { folder, state: restore(snapshot), position }
  database.replay(news.records)
  database
}

// This ends its turn before anything is decoded, so opening a large database holds nobody up.
fn read_journal(folder: Path) -> (Position, News) {
  (turn, news) = journal.take_turn(folder, none)
  (turn.position, news)
}

fn restore(snapshot: [u8]) -> Transaction {
  engine = bytes.try_decode<Engine>(snapshot) else fail Problem.unknown_format
  Transaction { engine, unsaved: [] }
}

fn Database.replay(edit self, records: [List<u8>]) {
  for encoded in records {
    record = bytes.try_decode<Record>(encoded) else fail Problem.unknown_format
    for change in record.changes {
      // Only changes that did something are saved.
      if @state.engine.apply(change) is none { fail Problem.damaged }
    }
  }
}

// Waits for a turn, and takes in what other programs have saved meanwhile.
fn Database.catch_up(edit self) -> Turn {
  (turn, news) = journal.take_turn(@folder, @position.take())
  if news.snapshot is some(snapshot) { @state = restore(snapshot) }
  @replay(news.records)
  turn
}

// Runs `work` on the latest state, while other programs wait. Its changes are saved all or nothing,
// and are durable when this returns. If there are none, nothing is written.
pub fn Database.transact<T: Owned>(edit self, work: fn(edit Transaction) -> T) -> T {
  var turn = @catch_up()
  outcome = work(edit @state)
  if not @state.unsaved.is_empty() {
    turn.append(bytes.encode(Record { changes: replace(edit @state.unsaved, []) }))
  }

  @position = turn.position
  outcome
}
