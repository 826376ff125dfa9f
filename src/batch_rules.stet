// What requests mean, in the words that the claims on a batch use.
part of batch

// Two accounts are linked if the last add or remove that named both was an add.
spec fn is_linked_after(
  directory: Directory,
  graph: Graph,
  earlier: [Request],
  a: Account,
  b: Account,
) -> Bool {
  request = earlier.last() else return is_linked(directory, graph, a, b)
  if changes(request, a, b) { return request.verb is :add }
  is_linked_after(directory, graph, earlier[..earlier.size - 1], a, b)
}

spec fn changes(request: Request, a: Account, b: Account) -> Bool {
  (request.verb is :add | :remove)
    and ((a == request.low and b == request.high) or (a == request.high and b == request.low))
}

spec fn count_after(
  directory: Directory,
  graph: Graph,
  earlier: [Request],
  a: Account,
  b: Account,
) -> Int {
  all_accounts().count(
    each => is_linked_after(directory, graph, earlier, a, each)
      and is_linked_after(directory, graph, earlier, b, each)
  )
}

// The reply is right for a request that comes after `earlier`.
spec fn is_true_reply(
  reply: Reply,
  request: Request,
  directory: Directory,
  graph: Graph,
  earlier: [Request],
) -> Bool {
  (a, b) = (request.low, request.high)
  is_right(
    reply,
    request.verb,
    is_linked_after(directory, graph, earlier, a, b),
    count_after(directory, graph, earlier, a, b),
    graph.settings.threshold,
  )
}

// So are a count with N and its names. `count_and_name` says which ones it chooses.
spec fn is_true_naming(
  found: NamedCount,
  limit: Int,
  request: Request,
  directory: Directory,
  graph: Graph,
  earlier: [Request],
) -> Bool {
  (a, b) = (request.low, request.high)
  found.answer.count == count_after(directory, graph, earlier, a, b)
    and found.answer.work <= 3 * graph.settings.threshold + 1
    and are_in_order(found.names, limit)
    and every name in found.names {
      is_linked_after(directory, graph, earlier, a, name)
        and is_linked_after(directory, graph, earlier, b, name)
    }
}

// A count is `written` only if its work can be over 4 billion, and that text is only tested.
spec fn is_right(reply: Reply, verb: Verb, was_linked: Bool, shared: Int, threshold: Int) -> Bool {
  match verb {
    :count => if reply is :counted(_, count, work) {
      count == shared and work <= 3 * threshold + 1
    } else {
      reply is :written(_, false) and threshold > 1_000_000_000
    }
    :add => if was_linked {
      reply is :unchanged
    } else {
      reply is :changed(:added, _, _) | :written(_, true)
    }
    :remove => if was_linked {
      reply is :changed(:removed, _, _) | :written(_, true)
    } else {
      reply is :unchanged
    }
    else => true
  }
}

// What a job has to do to the watches and the notices. `graph` is as the job leaves it.
spec fn is_right_for_watches(
  now: Watches,
  was: Watches,
  job: Job,
  request: Request,
  graph: Graph,
) -> Bool {
  match job.verb {
    :add | :remove => now.has_followed(was, graph, job.low, job.high)
    :watch(goal) => if was.get(job.low, job.high)?.goal == goal {
      identical(now, was)
    } else {
      Pair.of(request.low, request.high) is some(pair)
        and now.has_started(
          was,
          job.low,
          job.high,
          Watch { pair, goal },
          graph.true_count(job.low, job.high),
        )
    }
    :unwatch => now.has_set(was, job.low, job.high, none) and identical(now.notices, was.notices)
    :ack =>
      identical(now.by_numbers, was.by_numbers) and now.notices.has_acked(was.notices, request.low)
    else => identical(now, was)
  }
}

spec fn highest_ack(asked: [Request]) -> Int {
  claim result >= 0 and every request in asked { request.verb is not :ack or request.low <= result }

  last = asked.last() else return 0
  max(highest_ack(asked[..asked.size - 1]), if last.verb is :ack { last.low } else { 0 })
}
