// The watched pairs, each with its count, and the notices that they've made.
//
// A new or removed link between a and b changes a's count with each other contact of b, and b's
// with each other contact of a. So counts follow the links alone, and classes don't come into it.
import ./accounts { Pair }
import ./graph { Graph }
import ./notices { Notice, NoticeNumber, Notices }
import ./numbers { Number }

pub type Goal = u32 where 1 <= it <= 1_000_000_000

pub data Watch { pair: Pair, goal: Goal, count: u32 = 0, is_armed: Bool = true }

// Returns the notice that the new count calls for.
fn Watch.set_count(edit self, count: Int) -> Notice? {
  @count = u32(count)
  if 2 * count < @goal { @is_armed = true }
  if not @is_armed or count < @goal { return none }
  @is_armed = false
  Notice { pair: @pair, count: @count }
}

// An account that has a watch keeps its number, even if it has no links.
pub type Watches {
  pub readonly by_numbers: Map<(Number, Number), Watch> = Map(),
  pub readonly partners: Map<Number, Set<Number>> = Map(),  // Whom each account is watched with.
  pub readonly notices: Notices,

  // Accounts that have lost their last watch, for the caller to take.
  pub emptied: List<Number> = [],
}

pub fn Watches.new(take notices: Notices = Notices()) -> Watches { Watches { notices } }

fn key_of(a: Number, b: Number) -> (Number, Number) { (min(a, b), max(a, b)) }

pub fn Watches.get(self, a: Number, b: Number) -> Watch? { @by_numbers.get(key_of(a, b)) }

// Returns every watch, in the order of its pair.
pub fn Watches.list(self) -> List<Watch> {
  @by_numbers.values().sorted_by(watch => (watch.pair.low, watch.pair.high))
}

// Puts in a watch just as it is. `a` and `b` are its pair's numbers.
pub fn Watches.put(edit self, a: Number, b: Number, watch: Watch) {
  @by_numbers[key_of(a, b)] = watch
  @partners.get_or_insert(a, Set()).add(b)
  @partners.get_or_insert(b, Set()).add(a)
}

// Starts a watch afresh, in place of any that the pair has. `count` is what the two share now.
pub fn Watches.start(edit self, a: Number, b: Number, pair: Pair, goal: Goal, count: Int) {
  var watch = Watch { pair, goal }
  if watch.set_count(count) is some(notice) { @notices.add(notice) }
  @put(a, b, watch)
}

// Returns false if the pair has no watch.
pub fn Watches.stop(edit self, a: Number, b: Number) -> Bool {
  if @by_numbers.swap_remove(key_of(a, b)) is none { return false }
  @drop_partner(a, b)
  @drop_partner(b, a)
  true
}

fn Watches.drop_partner(edit self, account: Number, partner: Number) {
  @partners[account].swap_remove(partner)
  if @partners[account].is_empty() {
    @partners.swap_remove(account)
    @emptied.push(account)
  }
}

pub fn Watches.ack(edit self, highest: NoticeNumber) -> Bool { @notices.ack(highest) }

// Call this once the graph has added or removed the link. Returns the update's `checks`.
pub fn Watches.follow(edit self, graph: Graph, a: Number, b: Number, is_added: Bool) -> Int {
  var due = List<Notice>()
  checks_of_a = @follow_end(graph, a, b, is_added, edit due)
  checks_of_b = @follow_end(graph, b, a, is_added, edit due)
  due.sort_by(notice => (notice.pair.low, notice.pair.high))
  for notice in due { @notices.add(notice) }
  checks_of_a + checks_of_b
}

// The account has gained or lost the contact, and so has its count with any partner that knows it.
fn Watches.follow_end(
  edit self,
  graph: Graph,
  account: Number,
  contact: Number,
  is_added: Bool,
  edit due: List<Notice>,
) -> Int {
  partners = @partners.get(account) else return 0
  for partner in graph.contacts_among(contact, partners) {
    edit watch = @by_numbers[key_of(account, partner)]
    count = Int(watch.count) + if is_added { 1 } else { -1 }
    if watch.set_count(count) is some(notice) { due.push(notice) }
  }

  min(partners.size, graph.rows.heads[contact].degree() - Int(is_added))
}
