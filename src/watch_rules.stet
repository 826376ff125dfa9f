// The words that the claims on watches use.
part of watches

// Each watch has the exact count. None is armed at its goal, or disarmed under half of it.
pub spec fn Watches.is_true_to(self, graph: Graph) -> Bool {
  @is_indexed() and every a: Number {
    every b: Number {
      if @get(a, b) is some(watch) { watch.count == graph.true_count(a, b) and watch.is_at_rest() }
    }
  }
}

pub spec fn Watch.is_at_rest(self) -> Bool {
  if @is_armed { @count < @goal } else { 2 * @count >= @goal }
}

// This is what `before` turns into when its count is `count`.
pub spec fn Watch.has_seen(self, before: Watch, count: Int) -> Bool {
  @pair == before.pair
    and @goal == before.goal
    and @count == count
    and @is_armed == if before.is_armed { count < @goal } else { 2 * count < @goal }
}

// The watch is armed, `count` is at its goal, and the notice says so.
pub spec fn calls_for(watch: Watch?, count: Int, notice: Notice) -> Bool {
  watch is some(armed)
    and armed.is_armed
    and count >= armed.goal
    and notice.pair == armed.pair
    and notice.count == count
}

// Every watch of `before` has seen its count in `graph`, and has made the notice that was due.
pub spec fn Watches.has_followed(
  self,
  before: Watches,
  graph: Graph,
  a: Number,
  b: Number,
) -> Bool {
  @has_seen(before, graph)
    and @notices.extends(before.notices)
    and before.calls_for_just(@notices.since(before.notices), graph, a, b)
}

pub spec fn Watches.has_seen(self, before: Watches, graph: Graph) -> Bool {
  every x: Number {
    every y: Number {
      if before.get(x, y) is some(was) {
        @get(x, y) is some(now) and now.has_seen(was, graph.true_count(x, y))
      } else {
        @get(x, y) is none
      }
    }
  }
}

// Only a watch on `a` or on `b`, and not on both, calls for a notice. `made` has each notice once
// for each watch that calls for it, and they're in the order of their pairs.
pub spec fn Watches.calls_for_just(
  self,
  made: [Notice],
  graph: Graph,
  a: Number,
  b: Number,
) -> Bool {
  (every x: Number {
    every y: Number {
      if @get(x, y) is some(watch) and watch.is_armed and graph.true_count(x, y) >= watch.goal {
        (x == a or x == b) != (y == a or y == b)
      }
    }
  })
    and (every notice: Notice {
      made.count_of(notice) == @callers(graph, a, notice) + @callers(graph, b, notice)
    })
    and every at in 1..made.size {
      (first, second) = (made[at - 1].pair, made[at].pair)
      first.low < second.low or (first.low == second.low and first.high <= second.high)
    }
}

// How many of the account's watches call for the notice.
pub spec fn Watches.callers(self, graph: Graph, account: Number, notice: Notice) -> Int {
  all_numbers()
    .count(each => calls_for(@get(account, each), graph.true_count(account, each), notice))
}

// The pair has this watch or none, and every other pair has the one that it had.
pub spec fn Watches.has_set(self, before: Watches, a: Number, b: Number, watch: Watch?) -> Bool {
  every x: Number {
    every y: Number {
      @get(x, y)
        == if (x == a and y == b) or (x == b and y == a) { watch } else { before.get(x, y) }
    }
  }
}

// The pair has a new watch, which has made a notice just if `count` is at its goal.
pub spec fn Watches.has_started(
  self,
  before: Watches,
  a: Number,
  b: Number,
  fresh: Watch,
  count: Int,
) -> Bool {
  made = @notices.since(before.notices)
  @get(a, b) is some(watch)
    and watch.has_seen(fresh, count)
    and @has_set(before, a, b, watch)
    and @notices.extends(before.notices)
    and made.size == Int(count >= fresh.goal)
    and every notice in made { calls_for(fresh, count, notice) }
}
