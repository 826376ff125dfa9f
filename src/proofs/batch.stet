// Why answering by number gives the answers that were asked for by id.
part of batch

// Whether the graph has the link once these jobs are done.
spec fn has_link_after(graph: Graph, jobs: [Job], a: Number, b: Number) -> Bool {
  job = jobs.last() else return graph.is_linked(a, b)
  if job.changes(a, b) {
    job.verb is :add
  } else {
    has_link_after(graph, jobs[..jobs.size - 1], a, b)
  }
}

spec fn has_links_after(now: Graph, first: Graph, jobs: [Job]) -> Bool {
  every a: Number {
    every b: Number { now.is_linked(a, b) == has_link_after(first, jobs, a, b) }
  }
}

spec fn Job.changes(self, a: Number, b: Number) -> Bool {
  (@verb is :add | :remove) and ((a == @low and b == @high) or (a == @high and b == @low))
}

spec fn Job.is_valid(self) -> Bool {
  match @verb {
    :add | :watch(_) => @low != @high and @low != nobody and @high != nobody
    :count | :count_and_name(_) => @low != @high or @low == nobody
    else => true
  }
}

spec fn shared_after(graph: Graph, jobs: [Job], a: Number, b: Number) -> Int {
  all_numbers()
    .count(each => has_link_after(graph, jobs, a, each) and has_link_after(graph, jobs, b, each))
}

// The reply is right for a job that comes after `earlier`.
spec fn answers(reply: Reply, job: Job, graph: Graph, earlier: [Job]) -> Bool {
  opaque

  is_right(
    reply,
    job.verb,
    has_link_after(graph, earlier, job.low, job.high),
    shared_after(graph, earlier, job.low, job.high),
    graph.settings.threshold,
  )
}

proof fn answers_after(reply: Reply, job: Job, first: Graph, earlier: [Job], now: Graph) {
  require every a: Number {
    every b: Number { now.is_linked(a, b) == has_link_after(first, earlier, a, b) }
  }

  require is_right(
    reply,
    job.verb,
    now.is_linked(job.low, job.high),
    now.true_count(job.low, job.high),
    first.settings.threshold,
  )
  claim answers(reply, job, first, earlier)
}

// A job adds to the counts with names just if it asks for names.
spec fn adds_naming(
  reply: Reply,
  named: [NamedCount],
  before: [NamedCount],
  job: Job,
  directory: Directory,
  graph: Graph,
) -> Bool {
  :count_and_name(limit) = job.verb else return named == before
  named.last() is some(found)
    and named == before + [found]
    and reply is :named(k)
    and k == before.size
    and found.answer.count == graph.true_count(job.low, job.high)
    and found.answer.work <= 3 * graph.settings.threshold + 1
    and are_in_order(found.names, limit)
    and every name in found.names {
      graph.is_shared(job.low, job.high, directory.number_of(name))
    }
}

// The count and its names are right for a job that comes after `earlier`.
spec fn is_naming(
  found: NamedCount,
  limit: Int,
  job: Job,
  directory: Directory,
  graph: Graph,
  earlier: [Job],
) -> Bool {
  opaque

  found.answer.count == shared_after(graph, earlier, job.low, job.high)
    and found.answer.work <= 3 * graph.settings.threshold + 1
    and are_in_order(found.names, limit)
    and every name in found.names {
      has_link_after(graph, earlier, job.low, directory.number_of(name))
        and has_link_after(graph, earlier, job.high, directory.number_of(name))
    }
}

// Each job that has been answered, and asked for names, has the right ones.
spec fn has_namings(
  done: [Reply],
  named: [NamedCount],
  jobs: [Job],
  directory: Directory,
  graph: Graph,
) -> Bool {
  opaque

  done.size <= jobs.size and every at, reply in done {
    if jobs[at].verb is :count_and_name(limit) {
      reply is :named(k)
        and k < named.size
        and is_naming(named[k], limit, jobs[at], directory, graph, jobs[..at])
    }
  }
}

proof fn one_more_naming(
  done: [Reply],
  reply: Reply,
  named: [NamedCount],
  before: [NamedCount],
  jobs: [Job],
  directory: Directory,
  first: Graph,
  now: Graph,
) {
  require done.size < jobs.size, has_namings(done, before, jobs, directory, first)
  require has_links_after(now, first, jobs[..done.size]), now.settings == first.settings
  require adds_naming(reply, named, before, jobs[done.size], directory, now)
  claim has_namings(done + [reply], named, jobs, directory, first)
}

// The id had a number by the time of the request that follows `earlier`.
spec fn is_known(directory: Directory, earlier: [Request], id: Account) -> Bool {
  directory.number_of(id) != nobody or any request in earlier {
    (request.verb is :add | :watch(_)) and (request.low == id or request.high == id)
  }
}

spec fn names(
  number: Number,
  id: Account,
  before: Directory,
  after: Directory,
  earlier: [Request],
) -> Bool {
  if number == nobody { not is_known(before, earlier, id) } else { after.id_of(number) == id }
}

// Each job stands for its request.
spec fn are_looked_up(jobs: [Job], asked: [Request], before: Directory, after: Directory) -> Bool {
  jobs.size == asked.size
    and every at, job in jobs { stands_for(job, asked[at], before, after, asked[..at]) }
}

spec fn stands_for(
  job: Job,
  request: Request,
  before: Directory,
  after: Directory,
  earlier: [Request],
) -> Bool {
  job.verb == request.verb
    and (job.verb is not :add | :watch(_) or (job.low != nobody and job.high != nobody))
    and names(job.low, request.low, before, after, earlier)
    and names(job.high, request.high, before, after, earlier)
}

// Ids have only been added.
spec fn extends(after: Directory, before: Directory) -> Bool {
  after.is_sound() and every n: Number { before.id_of(n) < 0 or after.id_of(n) == before.id_of(n) }
}

// The same as `is_linked_after`, for ids that may be `unused`.
spec fn are_ids_linked(
  directory: Directory,
  graph: Graph,
  earlier: [Request],
  a: Int,
  b: Int,
) -> Bool {
  Account.of(a) is some(one)
    and Account.of(b) is some(other)
    and is_linked_after(directory, graph, earlier, one, other)
}

proof fn only_known_ids_have_links(
  directory: Directory,
  graph: Graph,
  earlier: [Request],
  a: Account,
  b: Account,
) {
  require graph.is_sound(), is_linked_after(directory, graph, earlier, a, b)
  claim is_known(directory, earlier, a) and is_known(directory, earlier, b)

  if earlier.last() is some(request) and not changes(request, a, b) {
    only_known_ids_have_links(directory, graph, earlier[..earlier.size - 1], a, b)
  }
}

spec fn is_ready(
  jobs: [Job],
  asked: [Request],
  before: Directory,
  after: Directory,
  graph: Graph,
) -> Bool {
  are_sound(before, graph) and extends(after, before) and are_looked_up(jobs, asked, before, after)
}

proof fn numbers_follow_ids(
  jobs: [Job],
  asked: [Request],
  before: Directory,
  after: Directory,
  graph: Graph,
  done: Int,
  n: Number,
  m: Number,
) {
  require is_ready(jobs, asked, before, after, graph), 0 <= done <= jobs.size
  decreases done

  spec (a, b) = (after.id_of(n), after.id_of(m))
  claim has_link_after(graph, jobs[..done], n, m)
    == are_ids_linked(before, graph, asked[..done], a, b)

  if done == 0 {
    graph.links_are_mutual(n, m)
  } else {
    numbers_follow_ids(jobs, asked, before, after, graph, done - 1, n, m)
    if Account.of(a) is some(one)
        and Account.of(b) is some(other)
        and is_linked_after(before, graph, asked[..done - 1], one, other) {
      only_known_ids_have_links(before, graph, asked[..done - 1], one, other)
    }
  }
}

// What a job's number is linked to is what its request's id is linked to.
proof fn job_follows_id(
  jobs: [Job],
  asked: [Request],
  before: Directory,
  after: Directory,
  graph: Graph,
  done: Int,
  n: Number,
  id: Account,
) {
  require is_ready(jobs, asked, before, after, graph),
    0 <= done <= jobs.size,
    names(n, id, before, after, asked[..done])
  claim every m: Number {
    has_link_after(graph, jobs[..done], n, m)
      == are_ids_linked(before, graph, asked[..done], id, after.id_of(m))
  } by {
    numbers_follow_ids(jobs, asked, before, after, graph, done, n, m)
    if Account.of(after.id_of(m)) is some(other)
        and is_linked_after(before, graph, asked[..done], id, other) {
      only_known_ids_have_links(before, graph, asked[..done], id, other)
    }
  }

  claim every other: Account {
    if is_linked_after(before, graph, asked[..done], id, other) {
      is_known(before, asked[..done], other) and after.number_of(other) != nobody
    }
  }
}

// A job's two numbers share what its request's two ids do.
proof fn pair_follows_ids(
  jobs: [Job],
  asked: [Request],
  before: Directory,
  after: Directory,
  graph: Graph,
  at: Int,
) {
  require is_ready(jobs, asked, before, after, graph), 0 <= at < jobs.size

  claim shared_after(graph, jobs[..at], jobs[at].low, jobs[at].high)
    == count_after(before, graph, asked[..at], asked[at].low, asked[at].high)

  (job, request) = (jobs[at], asked[at])
  job_follows_id(jobs, asked, before, after, graph, at, job.low, request.low)
  job_follows_id(jobs, asked, before, after, graph, at, job.high, request.high)
  (done, earlier) = (jobs[..at], asked[..at])
  after.count_by_number(
    each => has_link_after(graph, done, job.low, each)
      and has_link_after(graph, done, job.high, each),
    each => is_linked_after(before, graph, earlier, request.low, each)
      and is_linked_after(before, graph, earlier, request.high, each),
  )
}

proof fn reply_follows_ids(
  jobs: [Job],
  asked: [Request],
  before: Directory,
  after: Directory,
  graph: Graph,
  at: Int,
  reply: Reply,
) {
  require is_ready(jobs, asked, before, after, graph),
    0 <= at < jobs.size,
    answers(reply, jobs[at], graph, jobs[..at])
  claim is_true_reply(reply, asked[at], before, graph, asked[..at])

  pair_follows_ids(jobs, asked, before, after, graph, at)
  job_follows_id(jobs, asked, before, after, graph, at, jobs[at].low, asked[at].low)
}

proof fn names_follow_ids(
  jobs: [Job],
  asked: [Request],
  before: Directory,
  after: Directory,
  graph: Graph,
  at: Int,
  found: NamedCount,
  limit: Int,
) {
  require is_ready(jobs, asked, before, after, graph),
    0 <= at < jobs.size,
    is_naming(found, limit, jobs[at], after, graph, jobs[..at])
  claim is_true_naming(found, limit, asked[at], before, graph, asked[..at])

  pair_follows_ids(jobs, asked, before, after, graph, at)
  job_follows_id(jobs, asked, before, after, graph, at, jobs[at].low, asked[at].low)
  job_follows_id(jobs, asked, before, after, graph, at, jobs[at].high, asked[at].high)
}

proof fn state_follows_ids(
  jobs: [Job],
  asked: [Request],
  before: Directory,
  after: Directory,
  first: Graph,
  last: Graph,
) {
  require is_ready(jobs, asked, before, after, first), last.is_sound()
  require every n: Number {
    every m: Number { last.is_linked(n, m) == has_link_after(first, jobs, n, m) }
  }

  claim are_sound(after, last)
  claim every a: Account {
    every b: Account {
      is_linked(after, last, a, b) == is_linked_after(before, first, asked, a, b)
    }
  } by {
    numbers_follow_ids(
      jobs,
      asked,
      before,
      after,
      first,
      jobs.size,
      after.number_of(a),
      after.number_of(b),
    )
    if is_linked_after(before, first, asked, a, b) {
      only_known_ids_have_links(before, first, asked, a, b)
    }
  }

  prove every n: Number {
    every m: Number {
      if last.is_linked(n, m) { after.id_of(n) >= 0 }
    }
  } by {
    numbers_follow_ids(jobs, asked, before, after, first, jobs.size, n, m)
  }
}

// Each watch has the pair that it had, or else that of a request that set it.
spec fn has_pairs_from(now: Watches, first: Watches, jobs: [Job], asked: [Request]) -> Bool {
  every a: Number {
    every b: Number {
      if now.get(a, b) is some(watch) {
        first.get(a, b)?.pair == watch.pair or any at, job in jobs {
          job.verb is :watch(_)
            and ((a == job.low and b == job.high) or (a == job.high and b == job.low))
            and (at >= asked.size
              or (asked[at].low == watch.pair.low and asked[at].high == watch.pair.high))
        }
      }
    }
  }
}

spec fn are_verbs_kept(jobs: [Job], asked: [Request]) -> Bool {
  jobs.size == asked.size and every at, job in jobs { job.verb == asked[at].verb }
}
