// Why checking the watches on a link's two accounts keeps every watch's count exact.
part of watches

pub spec fn Watches.is_partner(self, a: Number, b: Number) -> Bool {
  @partners.get(a) is some(others) and others.has(b)
}

pub spec fn Watches.is_indexed(self) -> Bool {
  every a: Number {
    every b: Number {
      @is_partner(a, b) == (@get(a, b) is not none)
        and (@get(a, b) is none or (a != b and a != nobody and b != nobody))
    }
  }
}

// The link between `account` and `contact` counts toward what x and y share.
pub spec fn counts_toward(
  graph: Graph,
  account: Number,
  contact: Number,
  x: Number,
  y: Number,
) -> Bool {
  (x == account and graph.is_linked(contact, y)) or (y == account and graph.is_linked(contact, x))
}

pub spec fn change_of(is_added: Bool) -> Int {
  if is_added { 1 } else { -1 }
}

// The watches were true to the graph until it added or removed this link.
pub spec fn Watches.are_behind(self, graph: Graph, a: Number, b: Number, is_added: Bool) -> Bool {
  graph.is_sound() and a != b and @is_indexed() and every x: Number {
    every y: Number {
      if @get(x, y) is some(watch) {
        is_changed = counts_toward(graph, a, b, x, y) or counts_toward(graph, b, a, x, y)
        watch.is_at_rest()
          and graph.true_count(x, y)
            == watch.count + if is_changed { change_of(is_added) } else { 0 }
      }
    }
  }
}

pub proof fn Watches.see_update(
  self,
  before: Graph,
  graph: Graph,
  a: Number,
  b: Number,
  is_added: Bool,
) {
  require before.is_sound(), graph.is_sound(), @is_true_to(before)
  require every x: Number {
    every y: Number {
      graph.is_linked(x, y)
        == if (x == a and y == b) or (x == b and y == a) {
          is_added
        } else {
          before.is_linked(x, y)
        }
    }
  }

  claim if before.is_linked(a, b) == is_added {
    @is_true_to(graph)
  } else {
    @are_behind(graph, a, b, is_added)
  }

  before.links_are_mutual(a, b)
  if before.is_linked(a, b) != is_added { @fall_behind(before, graph, a, b, is_added) }
}

pub proof fn Watches.stay_true(self, before: Graph, graph: Graph) {
  require @is_true_to(before), graph.has_links_of(before)
  claim @is_true_to(graph)
}

pub proof fn Watches.need_no_following(self, graph: Graph, a: Number, b: Number) {
  require @is_true_to(graph)
  claim @has_followed(self, graph, a, b)
}

proof fn Watches.fall_behind(
  self,
  before: Graph,
  graph: Graph,
  a: Number,
  b: Number,
  is_added: Bool,
) {
  require before.is_sound(),
    graph.is_sound(),
    @is_true_to(before),
    before.is_linked(a, b) != is_added
  require every x: Number {
    every y: Number {
      graph.is_linked(x, y)
        == if (x == a and y == b) or (x == b and y == a) {
          is_added
        } else {
          before.is_linked(x, y)
        }
    }
  }

  claim @are_behind(graph, a, b, is_added)

  prove every x: Number {
    every y: Number {
      is_changed = counts_toward(graph, a, b, x, y) or counts_toward(graph, b, a, x, y)
      x == y
        or graph.true_count(x, y)
          == before.true_count(x, y) + if is_changed { change_of(is_added) } else { 0 }
    }
  } by {
    if x != y { count_after_link(before, graph, a, b, is_added, x, y) }
  }
}

proof fn count_after_link(
  before: Graph,
  graph: Graph,
  a: Number,
  b: Number,
  is_added: Bool,
  x: Number,
  y: Number,
) {
  require before.is_sound(), graph.is_sound(), before.is_linked(a, b) != is_added, x != y
  require every n: Number {
    every m: Number {
      graph.is_linked(n, m)
        == if (n == a and m == b) or (n == b and m == a) {
          is_added
        } else {
          before.is_linked(n, m)
        }
    }
  }

  spec is_changed = counts_toward(graph, a, b, x, y) or counts_toward(graph, b, a, x, y)
  claim graph.true_count(x, y)
    == before.true_count(x, y) + if is_changed { change_of(is_added) } else { 0 }

  // Only this contact can have joined or left those that the two share.
  contact = if x == a or y == a { b } else { a }
  count_differs_on(
    contact,
    each => graph.is_linked(x, each) and graph.is_linked(y, each),
    each => before.is_linked(x, each) and before.is_linked(y, each),
  )
}

// `now` is `was` after one more or one fewer shared contact if `is_changed`, and else the same.
spec fn has_moved(now: Watch?, was: Watch?, is_changed: Bool, is_added: Bool) -> Bool {
  if is_changed and was is some(before) {
    now is some(watch) and watch.has_seen(before, before.count + change_of(is_added))
  } else {
    now == was
  }
}

spec fn calls_after(watch: Watch?, is_added: Bool, notice: Notice) -> Bool {
  watch is some(before) and calls_for(before, before.count + change_of(is_added), notice)
}

spec fn Watches.callers_through(
  self,
  graph: Graph,
  account: Number,
  contact: Number,
  is_added: Bool,
  notice: Notice,
) -> Int {
  all_numbers().count(
    each => graph.is_linked(contact, each) and calls_after(@get(account, each), is_added, notice)
  )
}
