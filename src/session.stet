// Keeps a database open, and answers each line of standard input with one line.
//
// Five threads take the lines through five stages, so that none waits for the disk but the one that
// saves. All the batches that are ready to be saved share one sync.
//
//     read -> parsed -> look up -> looked_up -> apply -> applied -> save -> saved -> print
import cores
import io
import queue { Queue }
import tasks
import ./batch { Batch }
import ./database { Database }
import ./directory { Directory }
import ./graph { Graph }
import ./requests { Request }
import ./snapshot { State }

// The session went on to the end of its input, but refused some of the lines.
pub data Refused { lines: Int }

pub Refused is Shown {
  fn text(self) -> LogLine { "refused {@lines} of the input's lines" }
}

// In each turn, the state is lent to the threads that use it, and comes back after the batches.
type ToApply = graph(Graph) | batch(Batch) | directory(Directory)
type ToSave = batch(Batch) | state(State)

// Batches go round from `spare` and back to it, so there are never more than this. Only `parsed`
// can fill, and so a slow reader of the output never keeps a turn from ending.
const batch_count = 16
const waiting_reads = 32

locked port Parsed = Queue<List<Request>> { handle }
locked port Lent = Queue<State> { handle }
locked port LookedUp = Queue<ToApply> { handle }
locked port Applied = Queue<ToSave> { handle }
locked port Saved = Queue<Batch> { handle }
locked port Spare = Queue<Batch> { handle }

fn parsed(take call: queue.Request<List<Request>>) -> queue.Response<List<Request>> {
  Parsed.handle(call)
}

fn lent(take call: queue.Request<State>) -> queue.Response<State> { Lent.handle(call) }

fn looked_up(take call: queue.Request<ToApply>) -> queue.Response<ToApply> { LookedUp.handle(call) }

fn applied(take call: queue.Request<ToSave>) -> queue.Response<ToSave> { Applied.handle(call) }

fn saved(take call: queue.Request<Batch>) -> queue.Response<Batch> { Saved.handle(call) }

fn spare(take call: queue.Request<Batch>) -> queue.Response<Batch> { Spare.handle(call) }

// What was wrong with the input, which is reported after the replies to the rest of it.
type Faults { refused: Int = 0, failure: io.Error? = none }

fn Faults.set(edit self, take faults: Faults) { self = faults }

fn Faults.get(self) -> Faults { self }

locked port InputFaults = Faults { set, get }

pub fn run(folder: Path) {
  with Parsed = Queue<List<Request>>.new(waiting_reads),
      Lent = Queue<State>.new(1),
      LookedUp = Queue<ToApply>.new(batch_count + 2),
      Applied = Queue<ToSave>.new(batch_count + 1),
      Saved = Queue<Batch>.new(batch_count),
      Spare = Queue<Batch>.new(batch_count),
      InputFaults = Faults {} {
    cores.each(5, thread => match thread {
      0 => save_all(folder)
      1 => read_all()
      2 => look_up_all()
      3 => apply_all()
      else => print_all()
    })

    faults = InputFaults.get()
    if faults.failure is some(failure) { fail failure }
    if faults.refused > 0 { fail Refused { lines: faults.refused } }
  }
}

fn read_all() {
  var faults = Faults {}
  read_requests(edit faults.refused) catch failure { faults.failure = failure }
  InputFaults.set(faults)
  queue.close(parsed)
}

fn read_requests(edit refused: Int) {
  var unread = List<u8>(), expected = 0
  while io.read_stdin_chunk() is some(chunk) {
    first_end = min(chunk.find_or_end('\n') + 1, chunk.size)
    unread.extend(chunk[..first_end])
    if not unread.ends_with("\n") { continue }

    var lines = List<Request>()
    lines.reserve(expected)
    _ = requests.parse_lines(unread, edit lines)
    rest = chunk[first_end..]
    unread = copy rest[requests.parse_lines(rest, edit lines)..]
    expected = lines.size + lines.size / 16
    refused += lines.count(line => line.verb is :refuse(_))
    if not queue.put(parsed, lines) { return }
  }

  // A writer that died in the middle of "add 1 234" mustn't link 1 to 23.
  if not unread.is_empty() {
    refused += 1
    _ = queue.put(parsed, [Request { verb: :refuse(:cut_short) }])
  }
}

// A batch takes no more reads once it has this many lines.
const batch_lines = 8000

// Returns the lines that have arrived. It waits for a first one and for a spare batch, and returns
// none if that's cut short or the input has ended.
fn next_batch() -> Batch? {
  if not queue.wait_for_item(parsed) { return none }
  :ok(empty) = queue.pop(spare) else return none
  var batch = empty
  batch.requests.clear()
  while batch.requests.size < batch_lines and queue.try_pop(parsed) is :ok(lines) {
    batch.requests.extend(lines)
  }

  batch
}

// A turn ends once there has been nothing to do for this long.
const longest_idle = 2ms

// A program that's waiting for its turn tries about once a millisecond. So one that always has more
// to do stands back now and then, for long enough to let it in.
const longest_turn = 200ms
const pause_after_long_turn = 2ms

// Numbers are only freed between turns, so this bounds the room that passing accounts can take.
const numbers_per_turn = 250_000

fn look_up_all() {
  while queue.pop(lent) is :ok(state) {
    State { directory, graph } = take state
    _ = queue.put(looked_up, :graph(graph))
    _ = queue.put(looked_up, :directory(look_up_for_a_turn(directory)))
  }

  queue.close(looked_up)
}

fn look_up_for_a_turn(take directory: Directory) -> Directory {
  (deadline, given_before) = (Clock.monotonic() + longest_turn, directory.given)
  while Clock.monotonic() < deadline and directory.given - given_before < numbers_per_turn {
    var batch = tasks.limit_waits(longest_idle, next_batch) else break
    batch.look_up(edit directory)
    _ = queue.put(looked_up, :batch(batch))
  }

  directory
}

fn apply_all() {
  var graph = State.placeholder().graph
  while queue.pop(looked_up) is :ok(item) {
    match take item {
      :graph(given) => graph = given
      :batch(given) => {
        var batch = given
        batch.apply(edit graph)
        _ = queue.put(applied, :batch(batch))
      }
      :directory(directory) => {
        state = State { directory, graph: replace(edit graph, State.placeholder().graph) }
        _ = queue.put(applied, :state(state))
      }
    }
  }
}

fn save_all(folder: Path) {
  var opened = database.open(folder)
  for _ in 0..batch_count { _ = queue.put(spare, Batch()) }
  take_turns(edit opened) catch failure {
    // Failing stops the other threads, so first let what was saved be printed.
    finish_printing()
    fail failure
  }

  queue.close(lent)
  finish_printing()
  if not tasks.is_canceled() { opened.finish() }
}

// This frees the batches too, which makes room for a snapshot's buffers.
fn finish_printing() {
  queue.close(saved)
  while queue.pop(spare) is :ok(_) {}
}

// Fewer lines than this are answered sooner than the other threads would wake.
const min_lines_to_share = 256

fn take_turns(edit opened: Database) {
  while next_batch() is some(batch) {
    is_short = batch.requests.size < min_lines_to_share
    _ = queue.put(saved, opened.answer(batch))
    if is_short { continue }

    deadline = Clock.monotonic() + longest_turn
    opened.take_turn(lend_and_save)
    if Clock.monotonic() >= deadline { _ = tasks.sleep(pause_after_long_turn) }
  }
}

fn lend_and_save(edit state: State, save: fn([Batch]) fails io.Error) {
  _ = queue.put(lent, replace(edit state, State.placeholder()))
  var is_back = false
  while not is_back {
    :ok(items) = queue.pop_many(applied, batch_count) else fail io.error("./", :canceled)
    var batches = List<Batch>()
    for item in take items {
      match take item {
        :batch(batch) => batches.push(batch)
        :state(returned) => (state, is_back) = (returned, true)
      }
    }

    save(batches)
    for batch in take batches { _ = queue.put(saved, batch) }
  }
}

fn print_all() {
  var text = List<u8>()
  while queue.pop(saved) is :ok(batch) {
    text.clear()
    batch.print(edit text)
    _ = queue.put(spare, batch)
    io.write_stdout(text)
  }

  queue.close(spare)
}
