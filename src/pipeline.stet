// Answers standard input as fast as it can, for as long as it comes in bulk.
//
// Five threads take the lines through five stages, so that none waits for the disk but the one that
// saves. All the batches that are ready to be saved share one sync.
//
//     read -> parsed -> look up -> looked_up -> apply -> applied -> save -> saved -> print
import cores
import io
import queue { Queue }
import tasks
import ./batch { Batch }
import ./database { Database, longest_stretch }
import ./directory { Directory }
import ./graph { Graph }
import ./input { Input }
import ./requests { Request }
import ./state { State }
import ./watches { Watches }

// In each turn, the state is lent to the threads that use it, and comes back after the batches.
// A batch that asks for names borrows the directory too, and no other is looked up meanwhile.
type ToApply = graph(Graph, Watches) | batch(Batch, borrowed: Directory?) | directory(Directory)

type ToSave = batch(Batch) | state(State)

// Batches go round from `spare` and back to it, so there are never more than this. The queues after
// `apply` can't fill, and so a slow reader of the output never keeps a turn from ending.
const batch_count = 16
const waiting_reads = 32

// A turn can't end until each batch that it has looked up is applied, however slow its lines are.
const waiting_to_apply = 1

locked port Parsed = Queue<List<Request>> { handle }
locked port Lent = Queue<State> { handle }
locked port LookedUp = Queue<ToApply> { handle }
locked port GivenBack = Queue<Directory> { handle }
locked port Applied = Queue<ToSave> { handle }
locked port Saved = Queue<Batch> { handle }
locked port Spare = Queue<Batch> { handle }

fn parsed(take call: queue.Request<List<Request>>) -> queue.Response<List<Request>> {
  Parsed.handle(call)
}

fn lent(take call: queue.Request<State>) -> queue.Response<State> { Lent.handle(call) }

fn looked_up(take call: queue.Request<ToApply>) -> queue.Response<ToApply> { LookedUp.handle(call) }

fn given_back(take call: queue.Request<Directory>) -> queue.Response<Directory> {
  GivenBack.handle(call)
}

fn applied(take call: queue.Request<ToSave>) -> queue.Response<ToSave> { Applied.handle(call) }

fn saved(take call: queue.Request<Batch>) -> queue.Response<Batch> { Saved.handle(call) }

fn spare(take call: queue.Request<Batch>) -> queue.Response<Batch> { Spare.handle(call) }

// These carry a value into the thread that owns it, and out again.
type Slot<T: Owned> { value: T? }

fn Slot.swap<T: Owned>(edit self, take value: T?) -> T? { replace(edit @value, value) }

locked port HeldDatabase = Slot<Database> { swap }

// The reading thread has the input for as long as it reads, and then gives it back.
type InputSlot { source: Input? }

fn InputSlot.swap(edit self, take source: Input?) -> Input? { replace(edit @source, source) }

fn InputSlot.has_ended(self) -> Bool { @source is some(source) and source.has_ended }

locked port HeldInput = InputSlot { swap, has_ended }

// A read that fails is reported after the replies to the lines before it.
locked port ReadFailure = Slot<io.Error> { swap }

// Returns once the input has ended or slowed to a trickle, and all that was read is answered.
pub fn run(take opened: Database, take source: Input) -> (Database, Input) {
  with Parsed = Queue<List<Request>>.new(waiting_reads),
      Lent = Queue<State>.new(1),
      LookedUp = Queue<ToApply>.new(waiting_to_apply),
      GivenBack = Queue<Directory>.new(1),
      Applied = Queue<ToSave>.new(batch_count + 1),
      Saved = Queue<Batch>.new(batch_count),
      Spare = Queue<Batch>.new(batch_count),
      HeldDatabase = Slot<Database> { value: opened },
      HeldInput = InputSlot { source },
      ReadFailure = Slot<io.Error> { value: none } {
    cores.each(5, thread => match thread {
      0 => save_all()
      1 => read_all()
      2 => look_up_all()
      3 => apply_all()
      else => print_all()
    })

    if ReadFailure.swap(none) is some(failure) { fail failure }
    (held(HeldDatabase.swap(none)), held(HeldInput.swap(none)))
  }
}

fn held<T: Owned>(take value: T?) -> T { value else panic("a slot was left empty") }

// It's a trickle after this many reads in a row, each of fewer bytes than this.
const short_reads_to_stop = 64
const short_read = 1024

fn read_all() {
  var source = held(HeldInput.swap(none)), short_reads = 0
  {
    while short_reads < short_reads_to_stop and source.read() is some(lines) {
      if not queue.put(parsed, lines) { break }
      short_reads = if source.last_read_size < short_read { short_reads + 1 } else { 0 }
    }
  } catch failure {
    _ = ReadFailure.swap(failure)
  }

  _ = HeldInput.swap(source)
  queue.close(parsed)
}

// A batch takes no more reads if another like the last would give it over this many lines.
const batch_lines = 8000

// Returns the lines that have arrived. It waits for a first one and for a spare batch, and returns
// none if that's cut short or the input has ended.
fn next_batch() -> Batch? {
  if not queue.wait_for_item(parsed) { return none }
  :ok(empty) = queue.pop(spare) else return none
  var batch = empty
  batch.requests.clear()
  while queue.try_pop(parsed) is :ok(lines) {
    batch.requests.extend(lines)
    if batch.requests.size + lines.size > batch_lines { break }
  }

  batch
}

// A turn ends once there has been nothing to do for this long.
const longest_idle = 2ms

// Numbers are only freed between turns, so this bounds the room that passing accounts can take.
const numbers_per_turn = 250_000

fn look_up_all() {
  while queue.pop(lent) is :ok(state) {
    State { directory, graph, watches } = take state
    _ = queue.put(looked_up, :graph(graph, watches))
    extended = look_up_for_a_turn(directory) else break
    _ = queue.put(looked_up, :directory(extended))
  }

  queue.close(looked_up)
}

// Returns none if it's canceled while a batch has the directory.
fn look_up_for_a_turn(take directory: Directory) -> Directory? {
  (deadline, given_before) = (Clock.monotonic() + longest_stretch, directory.given)
  while Clock.monotonic() < deadline and directory.given - given_before < numbers_per_turn {
    var batch = tasks.limit_waits(longest_idle, next_batch) else break
    batch.look_up(edit directory)
    if batch.asks_for_names() {
      _ = queue.put(looked_up, :batch(batch, directory))
      :ok(returned) = queue.pop(given_back) else return none
      directory = returned
    } else {
      _ = queue.put(looked_up, :batch(batch, none))
    }
  }

  directory
}

fn apply_all() {
  var graph = State.placeholder().graph, watches = Watches()
  while queue.pop(looked_up) is :ok(item) {
    match take item {
      :graph(given, its_watches) => (graph, watches) = (given, its_watches)
      :batch(given, borrowed) => {
        var batch = given
        batch.apply(borrowed, edit graph, edit watches)
        if take borrowed is some(directory) { _ = queue.put(given_back, directory) }
        _ = queue.put(applied, :batch(batch))
      }
      :directory(directory) => {
        state = State {
          directory,
          graph: replace(edit graph, State.placeholder().graph),
          watches: replace(edit watches, Watches()),
        }

        _ = queue.put(applied, :state(state))
      }
    }
  }
}

fn save_all() {
  var opened = held(HeldDatabase.swap(none))
  for _ in 0..batch_count { _ = queue.put(spare, Batch()) }
  take_turns(edit opened) catch failure {
    // Failing stops the other threads, so first let what was saved be printed.
    finish_printing()
    fail failure
  }

  queue.close(lent)
  finish_printing()
  _ = HeldDatabase.swap(opened)
}

// This frees the batches too, which makes room for a snapshot's buffers.
fn finish_printing() {
  queue.close(saved)
  while queue.pop(spare) is :ok(_) {}
}

fn take_turns(edit opened: Database) {
  while wait_for_work() { opened.take_turn(lend_and_save, wait_for_idle) }
}

// A turn doesn't start until it can get somewhere.
fn wait_for_work() -> Bool { queue.wait_for_item(parsed) and queue.wait_for_item(spare) }

// Bulk input has to pause for this long to count as idle.
const idle_pause = 50ms

// Waits up to `idle_pause` for more to do, and returns true if none comes. The end of the input
// doesn't count, since a snapshot is then left to `finish`, where it can use all the cores.
fn wait_for_idle() -> Bool {
  not tasks.limit_waits(idle_pause, wait_for_work) and not HeldInput.has_ended()
}

fn lend_and_save(edit state: State, save: fn([Batch]) fails io.Error) {
  _ = queue.put(lent, replace(edit state, State.placeholder()))
  var is_back = false
  while not is_back {
    :ok(items) = queue.pop_many(applied, batch_count) else fail io.error("./", :canceled)
    var batches = List<Batch>()
    for item in take items {
      match take item {
        :batch(batch) => batches.push(batch)
        :state(returned) => (state, is_back) = (returned, true)
      }
    }

    save(batches)
    for batch in take batches { _ = queue.put(saved, batch) }
  }
}

fn print_all() {
  var text = List<u8>()
  while queue.pop(saved) is :ok(batch) {
    text.clear()
    batch.print(edit text)
    _ = queue.put(spare, batch)
    io.write_stdout(text)
  }

  queue.close(spare)
}
