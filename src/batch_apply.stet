// A batch's second stage, which carries out its requests on the graph and the watches.
part of batch

// Memory is fetched for a group of jobs at a time. A prefetch holds the processor up until it has
// found the page, and in a tight loop those waits overlap.
const group_size = 16

inline fn prefetch(jobs: [Job], graph: Graph) {
  (next, later) = (jobs.first_items(group_size), jobs[min(group_size, jobs.size)..])
  for job in later.first_items(group_size) {
    graph.rows.prefetch_head(job.low)
    graph.rows.prefetch_head(job.high)
  }

  var has_rows: u64 = 0
  for at, job in next {
    has_rows |= u64(graph.prefetch(job.low, job.high, job.verb is :count, job.verb is :add)) << at
  }

  while has_rows != 0 {
    job = next[has_rows.trailing_zeros()]
    graph.prefetch_rows(job.low, job.high, job.verb is :count, job.verb is :add)
    has_rows &= has_rows - 1
  }
}

pub fn Batch.asks_for_names(self) -> Bool { @jobs.any(job => job.verb is :count_and_name(_)) }

// It needs the directory only if the batch asks for names.
pub simd fn Batch.apply(
  edit self,
  directory: read Directory?,
  edit graph: Graph,
  edit watches: Watches,
) {
  // No request goes through all of a heavy account's contacts, but to regrow its filter, or if
  // they're fewer than the watches that an update would have to check instead.
  claim never uses hubs.Order.mentions except [Hub.regrow_filter, Hub.contacts_among]
  claim never uses Hub.contacts_among except [Graph.contacts_among]
  claim never uses Hub.contacts

  spec is_fit = (old graph).is_sound() and every job in old @jobs { job.is_valid() }
  claim @jobs == old @jobs and @replies.size == @jobs.size
  claim @tally.changes == @replies.count(reply => reply.is_change())
  claim if is_fit {
    graph.is_sound() and has_links_after(graph, old graph, @jobs)
  }

  claim if is_fit {
    every at, job in @jobs { answers(@replies[at], job, old graph, @jobs[..at]) }
  }

  claim if is_fit and directory is some(lent) and lent.is_sound() {
    has_namings(@replies, @named, @jobs, lent, old graph)
  }

  spec are_watches_fit = is_fit and (old watches).is_true_to(old graph)
  claim if are_watches_fit {
    watches.is_true_to(graph) and has_pairs_from(watches, old watches, @jobs, @requests)
  }

  claim if are_verbs_kept(old @jobs, old @requests) {
    watches.notices.has_kept(old watches.notices, highest_ack(@requests))
  }

  graph.grow_to(@numbers)
  proof if are_watches_fit { watches.stay_true(old graph, graph) }
  @replies.clear()
  @lines.clear()
  @named.clear()
  @tally = Tally {}
  work_before = graph.totals.work
  var changes = 0
  jobs = @jobs.take()
  for at, job in jobs {
    // Each claim above holds of the jobs so far. The prover could find some of these by itself.
    invariant @replies.size == at and graph.settings == old graph.settings
    invariant changes == @replies.count(each => each.is_change())
    invariant if is_fit {
      graph.is_sound() and has_links_after(graph, old graph, jobs[..at])
    }

    invariant if is_fit and directory is some(lent) and lent.is_sound() {
      has_namings(@replies, @named, jobs, lent, old graph)
    }

    invariant if are_watches_fit {
      watches.is_true_to(graph) and has_pairs_from(watches, old watches, jobs[..at], @requests)
    }

    invariant if are_verbs_kept(jobs, @requests) {
      watches.notices.has_kept(old watches.notices, highest_ack(@requests))
    }

    if at % group_size == 0 { prefetch(jobs[at..], graph) }
    spec (before, named_before) = (graph, @named)
    reply = @perform(at, job, directory, edit graph, edit watches)
    proof if is_fit { answers_after(reply, job, old graph, jobs[..at], before) }
    proof if is_fit and directory is some(lent) and lent.is_sound() {
      one_more_naming(@replies, reply, @named, named_before, jobs, lent, old graph, before)
    }

    changes += Int(reply.is_change())
    @replies.push(reply)
  }

  @jobs = jobs
  (@tally.changes, @tally.work) = (changes, graph.totals.work - work_before)
}

inline fn Batch.perform(
  edit self,
  at: Size,
  job: Job,
  directory: read Directory?,
  edit graph: Graph,
  edit watches: Watches,
) -> Reply {
  spec is_fit = (old graph).is_sound() and job.is_valid()
  claim graph.settings == old graph.settings
  claim if is_fit { graph.is_sound() }
  claim if is_fit {
    every a: Number {
      every b: Number {
        graph.is_linked(a, b)
          == if job.changes(a, b) { job.verb is :add } else { (old graph).is_linked(a, b) }
      }
    }
  }

  claim if is_fit {
    is_right(
      result,
      job.verb,
      (old graph).is_linked(job.low, job.high),
      (old graph).true_count(job.low, job.high),
      graph.settings.threshold,
    )
  }

  claim if is_fit and directory is some(lent) and lent.is_sound() {
    adds_naming(result, @named, old @named, job, lent, old graph)
  }

  spec are_watches_fit = is_fit and (old watches).is_true_to(old graph)
  claim if are_watches_fit { watches.is_true_to(graph) }
  claim if are_watches_fit and at < @requests.size {
    is_right_for_watches(watches, old watches, job, @requests[at], graph)
  }

  claim watches.notices.has_kept(
    old watches.notices,
    if job.verb is :ack { @requests[at].low } else { 0 },
  )

  match job.verb {
    :add => {
      outcome = graph.add(job.low, job.high, () => @ids(at))
      proof if are_watches_fit {
        watches.see_update(old graph, graph, job.low, job.high, true)
      }

      @finish_update(job, outcome, edit graph, edit watches)
    }
    :remove => {
      outcome = graph.remove(job.low, job.high, () => @ids(at))
      proof if are_watches_fit {
        watches.see_update(old graph, graph, job.low, job.high, false)
      }

      @finish_update(job, outcome, edit graph, edit watches)
    }
    :step => @report(graph.step(), edit graph)
    :count => {
      answer = graph.count(job.low, job.high)
      if u32.of(answer.work) is some(work) {
        Reply.counted(answer.plan, u32(answer.count), work)
      } else {
        @write(replies.describe_count(answer), false)
      }
    }
    :count_and_name(limit) => {
      lent = directory else panic("a batch that asks for names was given no directory")
      @named.push(count_and_name(lent, edit graph, job.low, job.high, limit))
      :named(u32(@named.size - 1))
    }
    :show => @write(replies.describe_account(graph, job.low), false)
    :stats => @write(replies.describe_totals(graph, watches), false)
    :watch(goal) => @watch(job, @ids(at), goal, edit graph, edit watches)
    :unwatch => {
      if not watches.stop(job.low, job.high) { return :unchanged }
      @report_watch_change(replies.describe_unwatch())
    }
    :notice => @write(replies.describe_notice(watches.notices, @requests[at].low), false)
    :ack => {
      if not watches.ack(@requests[at].low) { return :unchanged }
      @report_watch_change(replies.describe_ack(watches.notices))
    }
    :refuse(reason) => :refused(reason)
  }
}

inline fn Batch.finish_update(
  edit self,
  job: Job,
  outcome: Work?,
  edit graph: Graph,
  edit watches: Watches,
) -> Reply {
  spec is_fit = (old graph).is_sound()
    and if outcome is some(work) {
      (old watches).are_behind(old graph, job.low, job.high, work.effect is :added)
    } else {
      (old watches).is_true_to(old graph)
    }

  claim if is_fit {
    watches.is_true_to(graph) and watches.has_followed(old watches, graph, job.low, job.high)
  }

  claim watches.notices.extends(old watches.notices)

  if outcome is not none {
    @tally.searched += graph.rows.heads[job.low].search_size()
      + graph.rows.heads[job.high].search_size()
  }

  if outcome is some(work) and not watches.by_numbers.is_empty() {
    return @check_watches(job, work, edit graph, edit watches)
  }

  proof if is_fit { watches.need_no_following(graph, job.low, job.high) }
  @report(outcome, edit graph)
}

fn Batch.check_watches(
  edit self,
  job: Job,
  work: Work,
  edit graph: Graph,
  edit watches: Watches,
) -> Reply {
  last_number = watches.notices.last_number()
  checks = watches.follow(graph, job.low, job.high, work.effect is :added)
  if checks == 0 { return @report(work, edit graph) }
  checked = Work { ..work, checks }
  graph.add_checks(checked)
  @tally.checks += checks
  var line = replies.describe_change(checked)
  replies.add_new_notices(edit line, watches.notices, last_number)
  @report_in_full(line, edit graph)
}

fn Batch.watch(
  edit self,
  job: Job,
  pair: Pair,
  goal: Goal,
  edit graph: Graph,
  edit watches: Watches,
) -> Reply {
  if watches.get(job.low, job.high)?.goal == goal { return :unchanged }
  (answer, last_number) = (graph.count(job.low, job.high), watches.notices.last_number())
  watches.start(job.low, job.high, pair, goal, answer.count)
  @tally.watch_work += answer.work
  @report_watch_change(replies.describe_watch(answer.count, watches.notices, last_number))
}

fn Batch.report_watch_change(edit self, take line: Text) -> Reply {
  @tally.watch_changes += 1
  @write(line, true)
}

inline fn Batch.report(edit self, outcome: Work?, edit graph: Graph) -> Reply {
  claim if (old graph).is_sound() { graph.is_sound() and graph.has_links_of(old graph) }
  claim if outcome is some(work) {
    (result is :changed(said, _, _) and said == work.effect) or result is :written(_, true)
  } else {
    result is :unchanged
  }

  claim if outcome is some(work) and result is :changed(_, moved, counts) {
    moved == work.moved and counts == work.counts
  }

  work = outcome else return :unchanged
  if graph.new_classes.is_empty()
      and u32.of(work.moved) is some(moved)
      and u32.of(work.counts) is some(counts) {
    return :changed(work.effect, moved, counts)
  }

  @report_in_full(replies.describe_change(work), edit graph)
}

fn Batch.report_in_full(edit self, take line: Text, edit graph: Graph) -> Reply {
  replies.add_new_classes(edit line, graph.new_classes.take())
  @write(line, true)
}

inline fn Batch.ids(self, at: Size) -> Pair {
  Pair { low: @requests[at].low, high: @requests[at].high }
}

fn Batch.write(edit self, take line: Text, is_change: Bool) -> Reply {
  @lines.push(line)
  :written(u32(@lines.size - 1), is_change)
}
