// Requests that are answered and saved together.
//
// A batch goes through stages, each of which needs only one part of the database, so several
// batches can be in different stages at once: `look_up`, `apply`, `each_change` and `print`.
import ./accounts { Account, Pair }
import ./classes { Class }
import ./directory { Directory }
import ./graph { Graph, Work }
import ./hubs { Hub }
import ./numbers { Number }
import ./replies { Effect, Reply, describe_change, describe_count }
import ./requests { Request, Verb }

// A request whose accounts have been looked up.
data Job { verb: Verb, low: Number, high: Number }

pub type Batch {
  pub requests: List<Request> = [],

  jobs: List<Job> = [],
  numbers: Size = 0,  // How many had been given out by the end of `look_up`.

  replies: List<Reply> = [],
  lines: List<Text> = [],

  // How many of the requests changed something, and the sum of the work that they reported.
  pub readonly changes: Size = 0,
  pub readonly work: Int = 0,
}

pub fn Batch.new(take requests: List<Request> = []) -> Batch { Batch { requests } }

// Enough lookups to keep the memory busy, and few enough to stay in the nearest cache.
const lookups_at_once = 64

// Only `add` gives out a number, and it always leaves that account with a link.
pub simd fn Batch.look_up(edit self, edit directory: Directory) {
  @jobs.clear()
  for group in @requests.chunks(lookups_at_once) {
    for request in group {
      directory.prefetch(request.low)
      directory.prefetch(request.high)
    }

    first = @jobs.size
    for request in group {
      (low, high) = (directory.guess(request.low), directory.guess(request.high))
      @jobs.push(Job { verb: request.verb, low, high })
    }

    for at, request in group {
      edit job = @jobs[first + at]
      if directory.ids[job.low] == request.low and directory.ids[job.high] == request.high {
        continue
      }

      if request.verb is :add {
        job.low = directory.find_or_add(request.low, job.low)
        job.high = directory.find_or_add(request.high, job.high)
      } else {
        job.low = directory.find(request.low, job.low)
        job.high = directory.find(request.high, job.high)
      }
    }
  }

  @numbers = directory.ids.size
}

// Memory is fetched for a group of jobs at a time. A prefetch holds the processor up until it has
// found the page, and in a tight loop those waits overlap.
const group_size = 16

inline fn prefetch(jobs: [Job], graph: Graph) {
  (next, later) = (jobs.first_items(group_size), jobs[min(group_size, jobs.size)..])
  for job in later.first_items(group_size) {
    graph.rows.prefetch_head(job.low)
    graph.rows.prefetch_head(job.high)
  }

  var has_rows: u64 = 0
  for at, job in next {
    has_rows |= u64(graph.prefetch(job.low, job.high, job.verb is :count, job.verb is :add)) << at
  }

  while has_rows != 0 {
    job = next[has_rows.trailing_zeros()]
    graph.prefetch_rows(job.low, job.high, job.verb is :count, job.verb is :add)
    has_rows &= has_rows - 1
  }
}

pub simd fn Batch.apply(edit self, edit graph: Graph) {
  // No request goes through all of a heavy account's contacts, but to regrow its filter.
  claim never uses hubs.Order.mentions except [Hub.regrow_filter]
  claim never uses Hub.contacts

  graph.grow_to(@numbers)
  @replies.clear()
  @lines.clear()
  (updates_before, work_before) = (graph.totals.updates, graph.totals.work)
  var steps = 0
  jobs = @jobs.take()
  for at, job in jobs {
    if at % group_size == 0 { prefetch(jobs[at..], graph) }
    reply = match job.verb {
      :add => @report(:added, graph.add(job.low, job.high, () => @ids(at)), edit graph)
      :remove => @report(:removed, graph.remove(job.low, job.high, () => @ids(at)), edit graph)
      :step => {
        steps += Int(not graph.moving.is_empty())
        @report(:stepped, graph.step(), edit graph)
      }
      :count => {
        answer = graph.count(job.low, job.high)
        if u32.of(answer.work) is some(work) {
          Reply.counted(answer.plan, u32(answer.count), work)
        } else {
          @write(describe_count(answer), false)
        }
      }
      :show => @write(describe_account(graph, job.low), false)
      :stats => @write(describe_totals(graph), false)
      :refuse(reason) => :refused(reason)
    }

    @replies.push(reply)
  }

  @jobs = jobs
  (@changes, @work) =
    (graph.totals.updates - updates_before + steps, graph.totals.work - work_before)
}

inline fn Batch.report(edit self, effect: Effect, outcome: Work?, edit graph: Graph) -> Reply {
  work = outcome else return :unchanged
  if graph.new_classes.is_empty()
      and u32.of(work.moved) is some(moved)
      and u32.of(work.counts) is some(counts) {
    return :changed(effect, moved, counts)
  }

  @report_in_full(effect, work, graph.new_classes.take())
}

fn Batch.report_in_full(
  edit self,
  effect: Effect,
  work: Work,
  new_classes: [(Account, Class)],
) -> Reply {
  var line = describe_change(effect, work.moved, work.counts)
  for (account, class) in new_classes { line.add(" {account}:{class.name}") }
  @write(line, true)
}

inline fn Batch.ids(self, at: Size) -> Pair {
  Pair { low: @requests[at].low, high: @requests[at].high }
}

fn Batch.write(edit self, take line: Text, is_change: Bool) -> Reply {
  @lines.push(line)
  :written(u32(@lines.size - 1), is_change)
}

fn describe_account(graph: Graph, account: Number) -> Text {
  head = graph.rows.heads[account]
  "{graph.class(account).name} links={head.degree()} stored={head.stored_size()}"
}

fn describe_totals(graph: Graph) -> Text {
  fields = [
    "accounts={graph.account_count}",
    "links={graph.totals.links}",
    "heavy={graph.hubs.count(hub => graph.class(hub.account) is :heavy)}",
    "moving={graph.moving.size}",
    "stored_counts={graph.counts.size}",
    "updates={graph.totals.updates}",
    "work={graph.totals.work}",
    "max_work={graph.totals.max_work}",
    "promotions={graph.totals.promotions}",
    "demotions={graph.totals.demotions}",
    "threshold={graph.settings.threshold}",
    "step={graph.settings.step_size}",
  ]

  fields.join(" ")
}

// Passes on each request that changed something.
pub inline fn Batch.each_change(self, visit: fn(Request)) {
  for at, reply in @replies {
    if reply is :changed(_, _, _) | :written(_, true) { visit(@requests[at]) }
  }
}

pub fn Batch.print(self, edit out: List<u8>) { replies.print(@replies, @lines, edit out) }
