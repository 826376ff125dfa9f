// The watched pairs, each with its count, and the notices that they've made.
//
// A new or removed link between a and b changes a's count with each other contact of b, and b's
// with each other contact of a. So counts follow the links alone, and classes don't come into it.
part watch_rules, proofs/watches

import ./accounts { Pair }
import ./graph { Graph }
import ./notices { Notice, NoticeNumber, Notices }
import ./numbers { Number, all_numbers, count_by_walking, count_differs_on, nobody }

pub type Goal = u32 where 1 <= it <= 1_000_000_000

pub data Watch { pair: Pair, goal: Goal, count: u32 = 0, is_armed: Bool = true }

// Returns the notice that the new count calls for.
fn Watch.set_count(edit self, count: Int) -> Notice? {
  claim @has_seen(old self, count)
  claim every notice: Notice { (result == notice) == calls_for(old self, count, notice) }

  @count = u32(count)
  if 2 * count < @goal { @is_armed = true }
  if not @is_armed or count < @goal { return none }
  @is_armed = false
  Notice { pair: @pair, count: @count }
}

// An account that has a watch keeps its number, even if it has no links.
pub type Watches {
  pub readonly by_numbers: Map<(Number, Number), Watch> = Map(),
  pub readonly partners: Map<Number, Set<Number>> = Map(),  // Whom each account is watched with.
  pub readonly notices: Notices,

  // Accounts that have lost their last watch, for the caller to take.
  pub emptied: List<Number> = [],
}

pub fn Watches.new(take notices: Notices = Notices()) -> Watches { Watches { notices } }

fn key_of(a: Number, b: Number) -> (Number, Number) { (min(a, b), max(a, b)) }

pub fn Watches.get(self, a: Number, b: Number) -> Watch? { @by_numbers.get(key_of(a, b)) }

// Returns every watch, in the order of its pair.
pub fn Watches.list(self) -> List<Watch> {
  @by_numbers.values().sorted_by(watch => (watch.pair.low, watch.pair.high))
}

// Puts in a watch just as it is. `a` and `b` are its pair's numbers.
pub fn Watches.put(edit self, a: Number, b: Number, watch: Watch) {
  claim @has_set(old self, a, b, watch)
  claim if (old self).is_indexed() and a != b and a != nobody and b != nobody { @is_indexed() }

  @by_numbers[key_of(a, b)] = watch
  @partners.get_or_insert(a, Set()).add(b)
  @partners.get_or_insert(b, Set()).add(a)
}

// Starts a watch afresh, in place of any that the pair has. `count` is what the two share now.
pub fn Watches.start(edit self, a: Number, b: Number, pair: Pair, goal: Goal, count: Int) {
  claim @has_started(old self, a, b, Watch { pair, goal }, count)
  claim if (old self).is_indexed() and a != b and a != nobody and b != nobody { @is_indexed() }

  var watch = Watch { pair, goal }
  if watch.set_count(count) is some(notice) { @notices.add(notice) }
  @put(a, b, watch)
}

// Returns false if the pair has no watch.
pub fn Watches.stop(edit self, a: Number, b: Number) -> Bool {
  claim result == ((old self).get(a, b) is not none) and @has_set(old self, a, b, none)
  claim if (old self).is_indexed() { @is_indexed() }

  if @by_numbers.swap_remove(key_of(a, b)) is none { return false }
  @drop_partner(a, b)
  @drop_partner(b, a)
  true
}

fn Watches.drop_partner(edit self, account: Number, partner: Number) {
  @partners[account].swap_remove(partner)
  if @partners[account].is_empty() {
    @partners.swap_remove(account)
    @emptied.push(account)
  }
}

pub fn Watches.ack(edit self, highest: NoticeNumber) -> Bool { @notices.ack(highest) }

// Call this once the graph has added or removed the link. Returns the update's `checks`.
pub fn Watches.follow(edit self, graph: Graph, a: Number, b: Number, is_added: Bool) -> Int {
  claim @notices.extends(old @notices)
  claim if (old self).are_behind(graph, a, b, is_added) { @is_true_to(graph) }
  claim if (old self).are_behind(graph, a, b, is_added) { @has_followed(old self, graph, a, b) }

  spec is_fit = @are_behind(graph, a, b, is_added)
  proof if is_fit {
    graph.links_are_mutual(a, a)
    graph.links_are_mutual(b, b)
  }

  var due = List<Notice>()
  checks_of_a = @follow_end(graph, a, b, is_added, edit due)
  spec halfway = self
  checks_of_b = @follow_end(graph, b, a, is_added, edit due)
  proof if is_fit {
    prove @has_seen(old self, graph)
    prove every notice: Notice {
      due.count_of(notice)
        == (old self).callers(graph, a, notice) + (old self).callers(graph, b, notice)
    } by {
      count_same(
        all_numbers(),
        each => graph.is_linked(b, each) and calls_after((old self).get(a, each), is_added, notice),
        each => calls_for((old self).get(a, each), graph.true_count(a, each), notice),
      )
      count_same(
        all_numbers(),
        each => graph.is_linked(a, each) and calls_after(halfway.get(b, each), is_added, notice),
        each => calls_for((old self).get(b, each), graph.true_count(b, each), notice),
      )
    }
  }

  due.sort_by(notice => (notice.pair.low, notice.pair.high))
  for at, notice in due {
    invariant @notices.waiting.items() == (old @notices).waiting.items() + due[..at]

    @notices.add(notice)
  }

  prove @notices.since(old @notices) == due
  checks_of_a + checks_of_b
}

// The account has gained or lost the contact, and so has its count with any partner that knows it.
fn Watches.follow_end(
  edit self,
  graph: Graph,
  account: Number,
  contact: Number,
  is_added: Bool,
  edit due: List<Notice>,
) -> Int {
  spec is_fit = graph.is_sound() and (old self).is_indexed()
  claim if is_fit {
    every x: Number {
      every y: Number {
        has_moved(
          @get(x, y),
          (old self).get(x, y),
          counts_toward(graph, account, contact, x, y),
          is_added,
        )
      }
    }
  }

  claim if is_fit {
    every notice: Notice {
      due.count_of(notice)
        == (old due).count_of(notice)
          + (old self).callers_through(graph, account, contact, is_added, notice)
    }
  }

  partners = @partners.get(account) else return 0
  found = graph.contacts_among(contact, partners)
  for at, partner in found {
    invariant if is_fit {
      every x: Number {
        every y: Number {
          is_done = (x == account and found[..at].has(y)) or (y == account and found[..at].has(x))
          has_moved(@get(x, y), (old self).get(x, y), is_done, is_added)
        }
      }
    }

    invariant if is_fit {
      every notice: Notice {
        due.count_of(notice)
          == (old due).count_of(notice) + found[..at].count(
            each => calls_after((old self).get(account, each), is_added, notice)
          )
      }
    }

    edit watch = @by_numbers[key_of(account, partner)]
    count = Int(watch.count) + if is_added { 1 } else { -1 }
    if watch.set_count(count) is some(notice) { due.push(notice) }
  }

  proof if is_fit {
    prove every notice: Notice {
      found.count(each => calls_after((old self).get(account, each), is_added, notice))
        == (old self).callers_through(graph, account, contact, is_added, notice)
    } by {
      count_by_walking(found, each => calls_after((old self).get(account, each), is_added, notice))
    }
  }

  min(partners.size, graph.rows.heads[contact].degree() - Int(is_added))
}
