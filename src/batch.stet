// Requests that are answered and saved together.
//
// A batch goes through stages, each of which needs only one part of the database, so several
// batches can be in different stages at once: `look_up`, `apply`, `each_change` and `print`.
part proofs/batch

import ./accounts { Account, Pair, all_accounts }
import ./directory { Directory }
import ./graph { Graph, Work }
import ./hubs { Hub }
import ./names { NamedCount, are_in_order, count_and_name }
import ./numbers { Number, all_numbers, nobody }
import ./replies { Effect, Reply }
import ./requests { Request, Verb }
import ./state { are_sound, are_watches_sound, is_linked }
import ./watches { Goal, Watch, Watches }

// A request whose accounts have been looked up.
data Job { verb: Verb, low: Number, high: Number }

pub type Batch {
  pub requests: List<Request> = [],

  jobs: List<Job> = [],
  numbers: Size = 0,  // How many had been given out by the end of `look_up`.

  replies: List<Reply> = [],
  lines: List<Text> = [],
  named: List<NamedCount> = [],

  // How many of the requests changed something, and the sum of the work that they reported.
  pub readonly changes: Size = 0,
  pub readonly work: Int = 0,
  pub readonly checks: Int = 0,  // The part of that work that was checks of watches.

  // The sum of the `search_size` of both ends of each link that changed, which isn't reported.
  pub readonly searched: Int = 0,

  // How many of the changes were a `watch`, an `unwatch` or an `ack`, and the work of their counts,
  // which isn't reported.
  pub readonly watch_changes: Size = 0,
  pub readonly watch_work: Int = 0,
}

pub fn Batch.new(take requests: List<Request> = []) -> Batch { Batch { requests } }

// What requests mean. Two accounts are linked if the last add or remove that named both was an add.
spec fn is_linked_after(
  directory: Directory,
  graph: Graph,
  earlier: [Request],
  a: Account,
  b: Account,
) -> Bool {
  request = earlier.last() else return is_linked(directory, graph, a, b)
  if changes(request, a, b) { return request.verb is :add }
  is_linked_after(directory, graph, earlier[..earlier.size - 1], a, b)
}

spec fn changes(request: Request, a: Account, b: Account) -> Bool {
  (request.verb is :add | :remove)
    and ((a == request.low and b == request.high) or (a == request.high and b == request.low))
}

spec fn count_after(
  directory: Directory,
  graph: Graph,
  earlier: [Request],
  a: Account,
  b: Account,
) -> Int {
  all_accounts().count(
    each => is_linked_after(directory, graph, earlier, a, each)
      and is_linked_after(directory, graph, earlier, b, each)
  )
}

// The reply is right for a request that comes after `earlier`.
spec fn is_true_reply(
  reply: Reply,
  request: Request,
  directory: Directory,
  graph: Graph,
  earlier: [Request],
) -> Bool {
  (a, b) = (request.low, request.high)
  is_right(
    reply,
    request.verb,
    is_linked_after(directory, graph, earlier, a, b),
    count_after(directory, graph, earlier, a, b),
    graph.settings.threshold,
  )
}

// So are a count with N and its names. `count_and_name` says which ones it chooses.
spec fn is_true_naming(
  found: NamedCount,
  limit: Int,
  request: Request,
  directory: Directory,
  graph: Graph,
  earlier: [Request],
) -> Bool {
  (a, b) = (request.low, request.high)
  found.answer.count == count_after(directory, graph, earlier, a, b)
    and found.answer.work <= 3 * graph.settings.threshold + 1
    and are_in_order(found.names, limit)
    and every name in found.names {
      is_linked_after(directory, graph, earlier, a, name)
        and is_linked_after(directory, graph, earlier, b, name)
    }
}

// A count is `written` only if its work can be over 4 billion, and that text is only tested.
spec fn is_right(reply: Reply, verb: Verb, was_linked: Bool, shared: Int, threshold: Int) -> Bool {
  match verb {
    :count => if reply is :counted(_, count, work) {
      count == shared and work <= 3 * threshold + 1
    } else {
      reply is :written(_, false) and threshold > 1_000_000_000
    }
    :add => if was_linked {
      reply is :unchanged
    } else {
      reply is :changed(:added, _, _) | :written(_, true)
    }
    :remove => if was_linked {
      reply is :changed(:removed, _, _) | :written(_, true)
    } else {
      reply is :unchanged
    }
    else => true
  }
}

// What a job has to do to the watches and the notices. `graph` is as the job leaves it.
spec fn is_right_for_watches(
  now: Watches,
  was: Watches,
  job: Job,
  request: Request,
  graph: Graph,
) -> Bool {
  match job.verb {
    :add | :remove => now.has_followed(was, graph, job.low, job.high)
    :watch(goal) => if was.get(job.low, job.high)?.goal == goal {
      identical(now, was)
    } else {
      Pair.of(request.low, request.high) is some(pair)
        and now.has_started(
          was,
          job.low,
          job.high,
          Watch { pair, goal },
          graph.true_count(job.low, job.high),
        )
    }
    :unwatch => now.has_set(was, job.low, job.high, none) and identical(now.notices, was.notices)
    :ack =>
      identical(now.by_numbers, was.by_numbers) and now.notices.has_acked(was.notices, request.low)
    else => identical(now, was)
  }
}

spec fn highest_ack(asked: [Request]) -> Int {
  claim result >= 0 and every request in asked { request.verb is not :ack or request.low <= result }

  last = asked.last() else return 0
  max(highest_ack(asked[..asked.size - 1]), if last.verb is :ack { last.low } else { 0 })
}

// Takes the batch through its first two stages.
pub fn Batch.answer(
  edit self,
  edit directory: Directory,
  edit graph: Graph,
  edit watches: Watches,
) {
  spec is_fit = are_sound(old directory, old graph)
  claim if is_fit { are_sound(directory, graph) }

  // The links are just what the requests made them.
  claim if is_fit {
    every a: Account {
      every b: Account {
        is_linked(directory, graph, a, b)
          == is_linked_after(old directory, old graph, old @requests, a, b)
      }
    }
  }

  // Each count is exact, and an add or a remove is `unchanged` just when there's nothing to do.
  claim if is_fit {
    @replies.size == old @requests.size and every at, request in old @requests {
      is_true_reply(@replies[at], request, old directory, old graph, (old @requests)[..at])
    }
  }

  // With N, it's exact too, and names only contacts that both have at that moment, once each.
  claim if is_fit {
    every at, request in old @requests {
      if request.verb is :count_and_name(limit) {
        @replies[at] is :named(k)
          and k < @named.size
          and is_true_naming(
            @named[k],
            limit,
            request,
            old directory,
            old graph,
            (old @requests)[..at],
          )
      }
    }
  }

  claim if is_fit and are_watches_sound(old directory, old graph, old watches) {
    are_watches_sound(directory, graph, watches)
  }

  // Nothing but an ack drops a notice or alters one, and no number comes round again.
  claim if is_fit {
    watches.notices.has_kept(old watches.notices, highest_ack(old @requests))
  }

  @look_up(edit directory)

  @apply(directory, edit graph, edit watches)
  proof if is_fit {
    state_follows_ids(@jobs, @requests, old directory, directory, old graph, graph)
    prove every at, request in @requests {
      is_true_reply(@replies[at], request, old directory, old graph, @requests[..at])
    } by {
      reply_follows_ids(@jobs, @requests, old directory, directory, old graph, at, @replies[at])
    }

    prove every at, request in @requests {
      if request.verb is :count_and_name(limit) {
        @replies[at] is :named(k)
          and k < @named.size
          and is_true_naming(@named[k], limit, request, old directory, old graph, @requests[..at])
      }
    } by {
      if request.verb is :count_and_name(limit) and @replies[at] is :named(k) and k < @named.size {
        names_follow_ids(
          @jobs,
          @requests,
          old directory,
          directory,
          old graph,
          at,
          @named[k],
          limit,
        )
      }
    }
  }
}

// Enough lookups to keep the memory busy, and few enough to stay in the nearest cache.
const lookups_at_once = 64

// Only `add` and `watch` give out a number, and they leave that account with a link or a watch.
pub simd fn Batch.look_up(edit self, edit directory: Directory) {
  spec is_fit = (old directory).is_sound()
  claim if is_fit {
    extends(directory, old directory) and are_looked_up(@jobs, @requests, old directory, directory)
  }

  @jobs.clear()
  for first in 0..@requests.size by lookups_at_once {
    invariant @jobs.size == min(first, @requests.size)
    invariant if is_fit {
      extends(directory, old directory)
        and are_looked_up(@jobs, @requests[..@jobs.size], old directory, directory)
    }

    group = @requests[first..].first_items(lookups_at_once)
    for request in group {
      directory.prefetch(request.low)
      directory.prefetch(request.high)
    }

    var guesses = [(nobody, nobody); lookups_at_once]
    for at, request in group {
      guesses[at] = (directory.guess(request.low), directory.guess(request.high))
    }

    for at, request in group {
      job = look_up_one(request, guesses[at], edit directory)

      @jobs.push(job)
    }
  }

  @numbers = directory.ids.size
}

inline fn look_up_one(request: Request, guess: (Number, Number), edit directory: Directory) -> Job {
  claim result.verb == request.verb
  claim if (old directory).is_sound() {
    extends(directory, old directory)
      and directory.is_number_of(request.low, result.low)
      and directory.is_number_of(request.high, result.high)
      and (request.verb is not :add | :watch(_) or (result.low != nobody and result.high != nobody))
  }

  var job = Job { verb: request.verb, low: guess.0, high: guess.1 }
  if directory.ids[job.low] == request.low and directory.ids[job.high] == request.high {
    return job
  }

  if request.verb is :add | :watch(_) {
    job.low = directory.find_or_add(request.low, job.low)
    job.high = directory.find_or_add(request.high, job.high)
  } else {
    job.low = directory.find(request.low, job.low)
    job.high = directory.find(request.high, job.high)
  }

  job
}

// Memory is fetched for a group of jobs at a time. A prefetch holds the processor up until it has
// found the page, and in a tight loop those waits overlap.
const group_size = 16

inline fn prefetch(jobs: [Job], graph: Graph) {
  (next, later) = (jobs.first_items(group_size), jobs[min(group_size, jobs.size)..])
  for job in later.first_items(group_size) {
    graph.rows.prefetch_head(job.low)
    graph.rows.prefetch_head(job.high)
  }

  var has_rows: u64 = 0
  for at, job in next {
    has_rows |= u64(graph.prefetch(job.low, job.high, job.verb is :count, job.verb is :add)) << at
  }

  while has_rows != 0 {
    job = next[has_rows.trailing_zeros()]
    graph.prefetch_rows(job.low, job.high, job.verb is :count, job.verb is :add)
    has_rows &= has_rows - 1
  }
}

pub fn Batch.asks_for_names(self) -> Bool { @jobs.any(job => job.verb is :count_and_name(_)) }

// It reads the directory only if the batch asks for names.
pub simd fn Batch.apply(edit self, directory: Directory, edit graph: Graph, edit watches: Watches) {
  // No request goes through all of a heavy account's contacts, but to regrow its filter, or if
  // they're fewer than the watches that an update would have to check instead.
  claim never uses hubs.Order.mentions except [Hub.regrow_filter, Hub.contacts_among]
  claim never uses Hub.contacts_among except [Graph.contacts_among]
  claim never uses Hub.contacts

  spec is_fit = (old graph).is_sound() and every job in old @jobs { job.is_valid() }
  claim @jobs == old @jobs and @replies.size == @jobs.size
  claim if is_fit {
    graph.is_sound() and has_links_after(graph, old graph, @jobs)
  }

  claim if is_fit {
    every at, job in @jobs { answers(@replies[at], job, old graph, @jobs[..at]) }
  }

  claim if is_fit and directory.is_sound() {
    has_namings(@replies, @named, @jobs, directory, old graph)
  }

  spec are_watches_fit = is_fit and (old watches).is_true_to(old graph)
  claim if are_watches_fit {
    watches.is_true_to(graph) and has_pairs_from(watches, old watches, @jobs, @requests)
  }

  claim if are_verbs_kept(old @jobs, old @requests) {
    watches.notices.has_kept(old watches.notices, highest_ack(@requests))
  }

  graph.grow_to(@numbers)
  proof if are_watches_fit { watches.stay_true(old graph, graph) }
  @replies.clear()
  @lines.clear()
  @named.clear()
  (@checks, @searched, @watch_changes, @watch_work) = (0, 0, 0, 0)
  (updates_before, work_before) = (graph.totals.updates, graph.totals.work)
  var steps = 0
  jobs = @jobs.take()
  for at, job in jobs {
    // Each claim above holds of the jobs so far. The prover could find some of these by itself.
    invariant @replies.size == at and graph.settings == old graph.settings
    invariant if is_fit {
      graph.is_sound() and has_links_after(graph, old graph, jobs[..at])
    }

    invariant if is_fit and directory.is_sound() {
      has_namings(@replies, @named, jobs, directory, old graph)
    }

    invariant if are_watches_fit {
      watches.is_true_to(graph) and has_pairs_from(watches, old watches, jobs[..at], @requests)
    }

    invariant if are_verbs_kept(jobs, @requests) {
      watches.notices.has_kept(old watches.notices, highest_ack(@requests))
    }

    if at % group_size == 0 { prefetch(jobs[at..], graph) }
    spec (before, named_before) = (graph, @named)
    reply = @perform(at, job, directory, edit graph, edit watches, edit steps)
    proof if is_fit { answers_after(reply, job, old graph, jobs[..at], before) }
    proof if is_fit and directory.is_sound() {
      one_more_naming(@replies, reply, @named, named_before, jobs, directory, old graph, before)
    }

    @replies.push(reply)
  }

  @jobs = jobs
  @changes = graph.totals.updates - updates_before + steps + @watch_changes
  @work = graph.totals.work - work_before
}

inline fn Batch.perform(
  edit self,
  at: Size,
  job: Job,
  directory: Directory,
  edit graph: Graph,
  edit watches: Watches,
  edit steps: Int,
) -> Reply {
  spec is_fit = (old graph).is_sound() and job.is_valid()
  claim graph.settings == old graph.settings
  claim if is_fit { graph.is_sound() }
  claim if is_fit {
    every a: Number {
      every b: Number {
        graph.is_linked(a, b)
          == if job.changes(a, b) { job.verb is :add } else { (old graph).is_linked(a, b) }
      }
    }
  }

  claim if is_fit {
    is_right(
      result,
      job.verb,
      (old graph).is_linked(job.low, job.high),
      (old graph).true_count(job.low, job.high),
      graph.settings.threshold,
    )
  }

  claim if is_fit and directory.is_sound() {
    adds_naming(result, @named, old @named, job, directory, old graph)
  }

  spec are_watches_fit = is_fit and (old watches).is_true_to(old graph)
  claim if are_watches_fit { watches.is_true_to(graph) }
  claim if are_watches_fit and at < @requests.size {
    is_right_for_watches(watches, old watches, job, @requests[at], graph)
  }

  claim watches.notices.has_kept(
    old watches.notices,
    if job.verb is :ack { @requests[at].low } else { 0 },
  )

  match job.verb {
    :add => {
      outcome = graph.add(job.low, job.high, () => @ids(at))
      proof if are_watches_fit {
        watches.see_update(old graph, graph, job.low, job.high, true)
      }

      @finish_update(:added, job, outcome, edit graph, edit watches)
    }
    :remove => {
      outcome = graph.remove(job.low, job.high, () => @ids(at))
      proof if are_watches_fit {
        watches.see_update(old graph, graph, job.low, job.high, false)
      }

      @finish_update(:removed, job, outcome, edit graph, edit watches)
    }
    :step => {
      steps += Int(not graph.moving.is_empty())
      @report(:stepped, graph.step(), edit graph)
    }
    :count => {
      answer = graph.count(job.low, job.high)
      if u32.of(answer.work) is some(work) {
        Reply.counted(answer.plan, u32(answer.count), work)
      } else {
        @write(replies.describe_count(answer), false)
      }
    }
    :count_and_name(limit) => {
      @named.push(count_and_name(directory, edit graph, job.low, job.high, limit))
      :named(u32(@named.size - 1))
    }
    :show => @write(replies.describe_account(graph, job.low), false)
    :stats => @write(replies.describe_totals(graph, watches), false)
    :watch(goal) => @watch(job, @ids(at), goal, edit graph, edit watches)
    :unwatch => {
      if not watches.stop(job.low, job.high) { return :unchanged }
      @report_watch_change(replies.describe_unwatch())
    }
    :notice => @write(replies.describe_notice(watches.notices, @requests[at].low), false)
    :ack => {
      if not watches.ack(@requests[at].low) { return :unchanged }
      @report_watch_change(replies.describe_ack(watches.notices))
    }
    :refuse(reason) => :refused(reason)
  }
}

inline fn Batch.finish_update(
  edit self,
  effect: Effect,
  job: Job,
  outcome: Work?,
  edit graph: Graph,
  edit watches: Watches,
) -> Reply {
  spec is_fit = (old graph).is_sound()
    and if outcome is none {
      (old watches).is_true_to(old graph)
    } else {
      (old watches).are_behind(old graph, job.low, job.high, effect is :added)
    }

  claim if is_fit {
    watches.is_true_to(graph) and watches.has_followed(old watches, graph, job.low, job.high)
  }

  claim watches.notices.extends(old watches.notices)

  if outcome is not none {
    @searched += graph.rows.heads[job.low].search_size() + graph.rows.heads[job.high].search_size()
  }

  if outcome is some(work) and not watches.by_numbers.is_empty() {
    return @check_watches(effect, job, work, edit graph, edit watches)
  }

  proof if is_fit { watches.need_no_following(graph, job.low, job.high) }
  @report(effect, outcome, edit graph)
}

fn Batch.check_watches(
  edit self,
  effect: Effect,
  job: Job,
  work: Work,
  edit graph: Graph,
  edit watches: Watches,
) -> Reply {
  last_number = watches.notices.last_number()
  checks = watches.follow(graph, job.low, job.high, effect is :added)
  if checks == 0 { return @report(effect, work, edit graph) }
  graph.add_checks(work, checks)
  @checks += checks
  var line = replies.describe_change(effect, work.moved, work.counts, checks)
  replies.add_new_notices(edit line, watches.notices, last_number)
  @report_in_full(line, edit graph)
}

fn Batch.watch(
  edit self,
  job: Job,
  pair: Pair,
  goal: Goal,
  edit graph: Graph,
  edit watches: Watches,
) -> Reply {
  if watches.get(job.low, job.high)?.goal == goal { return :unchanged }
  (answer, last_number) = (graph.count(job.low, job.high), watches.notices.last_number())
  watches.start(job.low, job.high, pair, goal, answer.count)
  @watch_work += answer.work
  @report_watch_change(replies.describe_watch(answer.count, watches.notices, last_number))
}

fn Batch.report_watch_change(edit self, take line: Text) -> Reply {
  @watch_changes += 1
  @write(line, true)
}

inline fn Batch.report(edit self, effect: Effect, outcome: Work?, edit graph: Graph) -> Reply {
  claim if (old graph).is_sound() { graph.is_sound() and graph.has_links_of(old graph) }
  claim if outcome is none {
    result is :unchanged
  } else {
    (result is :changed(said, _, _) and said == effect) or result is :written(_, true)
  }

  claim if outcome is some(work) and result is :changed(_, moved, counts) {
    moved == work.moved and counts == work.counts
  }

  work = outcome else return :unchanged
  if graph.new_classes.is_empty()
      and u32.of(work.moved) is some(moved)
      and u32.of(work.counts) is some(counts) {
    return :changed(effect, moved, counts)
  }

  @report_in_full(replies.describe_change(effect, work.moved, work.counts), edit graph)
}

fn Batch.report_in_full(edit self, take line: Text, edit graph: Graph) -> Reply {
  replies.add_new_classes(edit line, graph.new_classes.take())
  @write(line, true)
}

inline fn Batch.ids(self, at: Size) -> Pair {
  Pair { low: @requests[at].low, high: @requests[at].high }
}

fn Batch.write(edit self, take line: Text, is_change: Bool) -> Reply {
  @lines.push(line)
  :written(u32(@lines.size - 1), is_change)
}

// Passes on each request that changed something.
pub inline fn Batch.each_change(self, visit: fn(Request)) {
  for at, reply in @replies {
    if reply is :changed(_, _, _) | :written(_, true) { visit(@requests[at]) }
  }
}

pub fn Batch.print(self, edit out: List<u8>) { replies.print(@replies, @lines, @named, edit out) }
