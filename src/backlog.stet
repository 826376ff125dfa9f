// Decides when a snapshot is due, by weighing what the next program would have to replay against a
// fresh snapshot.
import ./pair_counts { max_dense_hubs }
import ./state { State }
import ./tally { Tally }

// What opening the file has to do beyond loading a snapshot.
pub type Backlog {
  pub tally: Tally = Tally {},  // Of the batches since the snapshot.
  acked_before: Int,            // The last notice that the snapshot had dropped.
  bytes_to_convert: Size,       // The snapshot's size, if it's the first version's.
}

// `state` is the snapshot's.
pub fn Backlog.new(state: State, bytes_to_convert: Size = 0) -> Backlog {
  Backlog { acked_before: state.watches.notices.acked, bytes_to_convert }
}

// The moments at which a program asks.
pub type Occasion = turn_without_changes | turn_with_changes | exit_after_changes

// `if_idle` means that it's due unless the program has more to do straight away.
pub type Due = not_yet | if_idle | now

// Below this size, a replay is too quick to be worth a snapshot.
const min_replay_size = 200_000

// A program that stops or goes idle mustn't leave a file that takes longer to open than three times
// a fresh snapshot, plus 2 s. That leaves the replay twice the load, and one second is kept in
// hand.
const loads_per_replay = 2
const allowance_ns = 1_000_000_000

pub fn Backlog.snapshot_due(self, state: State, occasion: Occasion) -> Due {
  (replay, snapshot) = (@replay_price(state), snapshot_price(state))
  is_slow_to_open = replay.ns > loads_per_replay * snapshot.ns + allowance_ns
  match occasion {
    // A busy program lets the journal run long, so that growth alone never stops it for a snapshot.
    :turn_with_changes if replay.size >= max(min_replay_size, 2 * snapshot.size) => :now

    // One that's done takes a snapshot if that's quicker than the next program's replay.
    :exit_after_changes if replay.size >= max(min_replay_size, snapshot.size / 2) => :now

    // Whatever a snapshot costs, nobody is left with a file that's slow to open.
    :exit_after_changes if is_slow_to_open => :now
    else => if is_slow_to_open { :if_idle } else { :not_yet }
  }
}

// Everything has two prices, since there are two questions.
// - `size` is for whether a snapshot pays. A replay's is its usual cost, in the units of a report's
//   work. A snapshot's is about its bytes, and writing one costs half a unit for each.
// - `ns` is for the bound on opening. It's a replay at its slowest, when nearly every lookup misses
//   the cache, and a snapshot's load at its quickest. These were measured on the test machine, and
//   slow/idle_large.py checks them.
data Price { size: Int, ns: Int }

// What a replay does, and the price of each.
table Replayed      | size: Int | ns: Int {
  change            | 16        | 200  // Reading it and looking it up, apart from its work.
  two_searched      | 0         | 1    // Two of the contacts that an update searches through.
  work              | 1         | 15   // A unit of reported work that isn't a check.
  work_of_many_hubs | 1         | 300  // The same, once some stored counts are in a hash table.
  check             | 1         | 400
  watch_change      | 48        | 1500  // This is on top of `change`, for its hash tables.
  watch_work        | 1         | 60
  acked_notice      | 0         | 50  // It may have been loaded, only to be dropped.
  converted_byte    | 8         | 15  // So the first version's snapshot is soon replaced.
}

fn Backlog.amount(self, state: State, kind: Replayed) -> Int {
  has_many_hubs = state.graph.hubs.size > max_dense_hubs
  match kind {
    :change => @tally.changes
    :two_searched => @tally.searched / 2
    :work => if has_many_hubs { 0 } else { @tally.work - @tally.checks }
    :work_of_many_hubs => if has_many_hubs { @tally.work - @tally.checks } else { 0 }
    :check => @tally.checks
    :watch_change => @tally.watch_changes
    :watch_work => @tally.watch_work
    :acked_notice => state.watches.notices.acked - @acked_before
    :converted_byte => @bytes_to_convert
  }
}

fn Backlog.replay_price(self, state: State) -> Price {
  Price {
    size: Replayed.all.sum(kind => kind.size * @amount(state, kind)),
    ns: Replayed.all.sum(kind => kind.ns * @amount(state, kind)),
  }
}

// What a snapshot holds, and the price of each.
table Stored | size: Int | ns: Int {
  number     | 1         | 0  // Whether or not it's an account's.
  account    | 10        | 15
  link       | 10        | 5
  count      | 10        | 20
  watch      | 25        | 400
  notice     | 25        | 20
}

fn amount_stored(state: State, kind: Stored) -> Int {
  match kind {
    :number => state.graph.rows.heads.size
    :account => state.graph.account_count
    :link => state.graph.totals.links
    :count => state.graph.counts.size
    :watch => state.watches.by_numbers.size
    :notice => state.watches.notices.waiting.size
  }
}

fn snapshot_price(state: State) -> Price {
  Price {
    size: Stored.all.sum(kind => kind.size * amount_stored(state, kind)),
    ns: Stored.all.sum(kind => kind.ns * amount_stored(state, kind)),
  }
}
