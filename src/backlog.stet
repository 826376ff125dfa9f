// What opening the file has to do beyond loading a snapshot, and when that calls for a new one.
import ./pair_counts { max_dense_hubs }
import ./state { State }
import ./tally { Tally }

pub type Backlog {
  pub tally: Tally = Tally {},  // Of the batches since the snapshot.
  acked_before: Int,            // The last notice that the snapshot had dropped.
  to_convert: Size,             // The snapshot's size, if it's the first version's.
}

// `state` is the snapshot's.
pub fn Backlog.new(state: State, to_convert: Size = 0) -> Backlog {
  Backlog { acked_before: state.watches.notices.acked, to_convert }
}

// Apart from its work, a change costs about this much to read and to look up.
const cost_of_change = 16

// A change to the watches costs this much more, for its hash tables.
const cost_of_watch_change = 48

// Each byte of the first version's snapshot costs about this much, so it's soon replaced.
const cost_of_converting = 8

// Below this, a replay is too quick to be worth a snapshot.
const min_replay_cost = 200_000

// What a replay usually takes, in the units of a report's work.
fn Backlog.replay_cost(self) -> Int {
  cost_of_change * @tally.changes
    + @tally.work
    + cost_of_watch_change * @tally.watch_changes
    + @tally.watch_work
    + cost_of_converting * @to_convert
}

// About how many bytes a snapshot would have now. Writing one costs about half a unit for each.
fn snapshot_size(state: State) -> Int {
  (graph, watches) = (state.graph, state.watches)
  graph.rows.heads.size
    + 10 * (graph.account_count + graph.totals.links + graph.counts.size)
    + 25 * (watches.by_numbers.size + watches.notices.waiting.size)
}

// While it's busy, a program lets the journal run longer, so that growth alone never stops it for
// a snapshot. When it's done, it takes one if that's quicker than the next program's replay.
pub fn Backlog.is_worth_a_snapshot(self, state: State, is_done: Bool) -> Bool {
  limit = if is_done { snapshot_size(state) / 2 } else { 2 * snapshot_size(state) }
  @replay_cost() >= max(min_replay_cost, limit)
}

// A program that stops or goes idle mustn't leave a file that takes longer to open than three times
// a fresh snapshot, plus 2 s. This keeps one of those seconds in hand.
pub fn Backlog.is_slow_to_open(self, state: State) -> Bool {
  @slowest_replay_ns(state) > 2 * quickest_load_ns(state) + 1_000_000_000
}

// This and the next were measured on the test machine, and slow/idle_large.py checks them. Here,
// nearly every lookup misses the cache. A notice that has been acked may have been loaded first.
fn Backlog.slowest_replay_ns(self, state: State) -> Int {
  work_ns = if state.graph.hubs.size <= max_dense_hubs { 15 } else { 300 }
  200 * @tally.changes
    + @tally.searched / 2
    + work_ns * (@tally.work - @tally.checks)
    + 400 * @tally.checks
    + 1500 * @tally.watch_changes
    + 60 * @tally.watch_work
    + 50 * (state.watches.notices.acked - @acked_before)
    + 15 * @to_convert
}

fn quickest_load_ns(state: State) -> Int {
  (graph, watches) = (state.graph, state.watches)
  15 * graph.account_count
    + 5 * graph.totals.links
    + 20 * (graph.counts.size + watches.notices.waiting.size)
    + 400 * watches.by_numbers.size
}
