// The engine that the program runs. It does just what the plain one in src/engine.stet does, down
// to the order in which a move takes contacts, but it knows accounts by number
// (src/directory.stet).
//
// It uses no ports, and the same changes always lead to the same answers. Recovery relies on that,
// since it replays changes: an edit to what a change does has to keep old journals in mind.
part proofs/graph

import ./accounts { Account, Pair }
import ./classes { Class, is_popular }
import ./engine { Settings, Totals }
import ./hubs { Hub }
import ./numbers { Number, all_numbers, count_by_walking, count_differs_on, nobody, sum_differs_on }
import ./pair_counts { PairCount, PairCounts }
import ./rows { Rows, Standing }
import ./view { Answer }

// What one change did, apart from adding or removing its link.
pub data Work { moved: Int = 0, counts: Int = 0 }

pub type Graph {
  pub readonly settings: Settings,
  pub readonly rows: Rows = Rows(),

  // An account has a hub unless it's light. One that's free belongs to `nobody`.
  pub readonly hubs: List<Hub> = [],
  free_hubs: List<u32> = [],

  pub readonly counts: PairCounts = PairCounts(),
  pub readonly moving: Set<Number> = Set(),
  pub readonly totals: Totals = Totals {},
  pub readonly account_count: Size = 0,  // Of those that have a link.

  scratch: List<Number> = [],  // Only a buffer.

  // These two are for the caller to take. An account that was emptied may have a link again since.
  pub new_classes: List<(Account, Class)> = [],
  pub emptied: List<Number> = [],
}

// A new graph is sound, and each change keeps it so. src/proofs/graph.stet has the details.
pub spec fn Graph.is_sound(self) -> Bool {
  opaque

  @is_coherent() and every account: Number { @is_in_order(account) }
}

pub spec fn Graph.is_linked(self, a: Number, b: Number) -> Bool { has_contact(@rows, a, b) }

// What a count means: the number of accounts that are linked to both.
pub spec fn Graph.true_count(self, a: Number, b: Number) -> Int {
  all_numbers().count(each => @is_linked(a, each) and @is_linked(b, each))
}

pub spec fn Graph.class_of(self, account: Number) -> Class { class_for(@rows.standing(account)) }

pub spec fn Graph.has_links_of(self, other: Graph) -> Bool {
  every a: Number {
    every b: Number { @is_linked(a, b) == other.is_linked(a, b) }
  }
}

pub proof fn Graph.links_are_mutual(self, a: Number, b: Number) {
  require @is_sound()
  claim @is_linked(a, b) == @is_linked(b, a)
  claim if @is_linked(a, b) { a != b and a != nobody and b != nobody }
}

// How many contacts the moves that are under way have yet to take.
pub spec fn Graph.backlog(self) -> Int {
  all_numbers().sum(each => left_to_move(@rows.standing(each)))
}

pub fn Graph.new(settings: Settings) -> Graph {
  claim result.is_sound()
  claim every a: Number {
    every b: Number { not result.is_linked(a, b) }
  }

  Graph { settings }
}

// Puts together a graph that was saved. The rows already know their hubs.
pub fn Graph.of(
  settings: Settings,
  totals: Totals,
  take table: Rows,
  take hubs: List<Hub>,
  stored_counts: [PairCount],
  moving: [Number],
  account_count: Size,
) -> Graph {
  var graph = Graph { settings, totals, rows: table, hubs, moving: Set.of(moving), account_count }
  for at, hub in graph.hubs {
    graph.counts.make_room(u32(at))
    if hub.account == nobody { graph.free_hubs.push(u32(at)) }
  }

  for each in stored_counts { graph.counts.add(each.low, each.high, each.count) }
  graph
}

// Call this before naming a new number.
pub fn Graph.grow_to(edit self, numbers: Size) {
  claim if (old self).is_sound() {
    @is_sound() and every a: Number {
      @class_of(a) == (old self).class_of(a)
        and every b: Number { @is_linked(a, b) == (old self).is_linked(a, b) }
    }
  }

  @rows.grow_to(numbers)
}

pub fn Graph.class(self, account: Number) -> Class {
  claim result == class_for(@rows.heads[account].standing())

  head = @rows.heads[account]
  if head.is_popular() {
    if head.loose_size() == 0 { :heavy } else { :promoting }
  } else {
    if head.stored_size() == 0 { :light } else { :demoting }
  }
}

pub inline fn Graph.has_no_links(self, account: Number) -> Bool {
  claim if @is_sound() and result {
    every other: Number { not @is_linked(account, other) }
  }

  proof if @is_sound() { @sizes_agree(account) }
  @rows.heads[account].degree() == 0
}

pub fn Graph.stored(self, account: Number) -> List<Number> {
  head = @rows.heads[account]
  if head.has_hub() { @hubs[head.hub()].contacts() } else { [] }
}

pub fn Graph.contacts(self, account: Number) -> List<Number> {
  @stored(account) + @rows.loose(account).list()
}

// Puts the account with fewer links first. That one nearly always has a short head, so the branches
// on it are easy to predict.
inline fn Graph.by_degree(self, a: Number, b: Number) -> (Number, Number) {
  claim result == if @rows.heads[a].degree() > @rows.heads[b].degree() { (b, a) } else { (a, b) }

  flip = (a ^ b) * u32(@rows.heads[a].degree() > @rows.heads[b].degree())
  (a ^ flip, b ^ flip)
}

inline fn Graph.stores(self, account: Number, contact: Number) -> Bool {
  claim if @is_coherent() { result == @rows.is_holder(contact, account) }

  @rows.heads[account].has_hub() and @rows.has_holder(contact, account)
}

// Starts to fetch what an update will usually need beyond the two heads, with no branch that's hard
// to predict. Returns true if it's worth calling `prefetch_rows` too.
pub inline fn Graph.prefetch(self, a: Number, b: Number, is_count: Bool, is_add: Bool) -> Bool {
  (small, large) = @by_degree(a, b)
  (few, many) = (@rows.heads[small], @rows.heads[large])
  @rows.prefetch_end(large)
  is_stored = many.has_hub() & (not is_count)
  if @hubs.get(many.hub() * u32(is_stored)) is some(hub) {
    hub.prefetch(small * u32(is_stored))
    hub.prefetch_end()
  }

  few.is_spilled() | (many.is_spilled() & (not is_add) & (not is_stored))
}

pub inline fn Graph.prefetch_rows(self, a: Number, b: Number, is_count: Bool, is_add: Bool) {
  (small, large) = @by_degree(a, b)
  (few, many) = (@rows.heads[small], @rows.heads[large])
  if few.is_spilled() {
    @rows.prefetch_row(small)
    if few.has_hub() and many.has_hub() { @counts.prefetch(few.hub(), many.hub()) }
  } else if many.has_hub() and is_count {
    hub = @hubs[many.hub()]
    for contact in few.lanes() { hub.prefetch(contact) }
  }

  if many.is_spilled() and not is_add { @rows.prefetch_row(large) }
}

// The two are different accounts, or else both `nobody`.
pub inline fn Graph.count(edit self, a: Number, b: Number) -> Answer {
  claim if (old self).is_sound() { identical(self, Graph { ..old self, scratch: @scratch }) }

  // It's exact, whatever classes the two are in, and however far a move has got.
  claim if (old self).is_sound() and (a != b or a == nobody) {
    result.count == (old self).true_count(a, b)
  }

  // However popular they are, it's never slow.
  claim if (old self).is_sound() { result.work <= 3 * @settings.threshold + 1 }
  claim if (old self).is_sound()
      and (old self).class_of(a) is :heavy
      and (old self).class_of(b) is :heavy {
    result.work == 1
  }

  (small, large) = @by_degree(a, b)
  proof if @is_sound() {
    @sizes_agree(small)
    @sizes_agree(large)
    @count_splits(small, large)
  }

  (few, many) = (@rows.heads[small], @rows.heads[large])
  if not few.has_hub() {
    work = few.degree()
    if not many.has_hub() {
      return Answer { count: @rows.overlap(small, large), plan: :intersect, work }
    }

    if many.loose_size() == 0 {
      return Answer { count: @probe(small, large), plan: :probe, work }
    }
  } else if many.has_hub() and few.loose_size() + many.loose_size() == 0 {
    return Answer { count: @counts.get(few.hub(), many.hub()), plan: :lookup, work: 1 }
  }

  @count_by_parts(small, large)
}

// Popular accounts don't make the stored counts explode. A light account has no hub to keep counts
// under, and a hub that's free has none left.
pub proof fn light_accounts_store_nothing(graph: Graph, x: u32, y: u32) {
  require graph.is_sound(), x != y, graph.counts.between(x, y) != 0
  claim x < graph.hubs.size and graph.class_of(graph.hubs[x].account) != :light
  claim y < graph.hubs.size and graph.class_of(graph.hubs[y].account) != :light

  prove in_both(graph.hubs, x, y) != 0
}

// Counts the account's loose contacts that the holder stores.
inline fn Graph.probe(edit self, account: Number, holder: Number) -> Int {
  claim identical(self, Graph { ..old self, scratch: @scratch })
  claim if (old self).is_coherent() and @rows.standing(holder).hub is not none {
    result == loose_in_stored(@rows, account, holder)
  }

  hub = @hubs[@rows.heads[holder].hub()]
  loose = @rows.loose(account)
  spec is_fit = @is_coherent() and @rows.standing(holder).hub is not none
  proof if is_fit {
    prove hub.is_sound() and every each: Number { hub.has(each) == @rows.is_holder(each, holder) }
    count_by_walking(loose, each => hub.has(each))
    prove loose.count(each => hub.has(each)) == loose_in_stored(@rows, account, holder)
  }

  if hub.is_sure() { return hub.count_among(loose) }

  // The contacts' own heads know, but are slow to ask.
  suspects = hub.find_suspects(loose, edit @scratch)
  var count = 0
  for at, contact in @scratch[..suspects] {
    invariant if is_fit {
      count == @scratch[..suspects][..at].count(each => hub.has(each))
    }

    count += Int(@rows.has_holder(contact, holder))
  }

  count
}

// The equation at the top of src/view.stet, which serves for any two accounts.
fn Graph.count_by_parts(edit self, a: Number, b: Number) -> Answer {
  claim if (old self).is_coherent() { identical(self, Graph { ..old self, scratch: @scratch }) }
  claim if (old self).is_coherent() and (a != b or a == nobody) {
    result.count == (old self).true_count(a, b)
  }

  claim if (old self).is_coherent() {
    result.work <= 1 + 2 * @rows.standing(a).loose + @rows.standing(b).loose
  }

  proof if @is_coherent() {
    @sizes_agree(a)
    @sizes_agree(b)
    @count_splits(a, b)
  }

  (first, second) = (@rows.heads[a], @rows.heads[b])
  (loose_a, stored_a) = (first.loose_size(), first.stored_size())
  (loose_b, stored_b) = (second.loose_size(), second.stored_size())
  var count = if loose_a <= loose_b { @rows.overlap(a, b) } else { @rows.overlap(b, a) }
  if stored_b > 0 { count += @probe(a, b) }
  if stored_a > 0 { count += @probe(b, a) }
  if stored_a > 0 and stored_b > 0 {
    count += @counts.get(@rows.heads[a].hub(), @rows.heads[b].hub())
  }

  work = min(loose_a, loose_b) + min(loose_a, stored_b) + min(stored_a, loose_b)
  if min(loose_a, stored_a) > 0 or min(loose_b, stored_b) > 0 {
    return Answer { count, plan: :patch, work: work + 1 }
  }

  match Int(stored_a > 0) + Int(stored_b > 0) {
    0 => Answer { count, plan: :intersect, work }
    1 => Answer { count, plan: :probe, work }
    else => Answer { count, plan: :lookup, work: 1 }
  }
}

// `ids` returns the two accounts' ids, which are seldom needed. Neither account is `nobody`. Like
// `remove` and `step`, this returns none and changes nothing if there's nothing to do.
pub inline fn Graph.add(edit self, low: Number, high: Number, ids: fn() -> Pair) -> Work? {
  spec is_fit = (old self).is_sound() and low != high and low != nobody and high != nobody
  claim if is_fit { @is_sound() and @has_relinked(old self, low, high, true) }
  claim if is_fit { (result is none) == (old self).is_linked(low, high) }
  claim if result is none { identical(self, old self) }
  claim if result is some(work) { is_one_step(work, self) }
  claim if result is some(work) { is_true(work) }
  claim if is_fit {
    turns_only_at_lines(old self, self) and no_move_grows(old self, self)
  }

  (small, large) = @by_degree(low, high)
  prove if is_fit {
    @is_coherent() and @is_linked(low, high) == @is_linked(high, low)
  }

  if @rows.has_loose(small, large) or @stores(small, large) { return none }

  counts = @link(small, large)
  @totals.links += 1
  degrees = (@rows.heads[small].degree(), @rows.heads[large].degree())
  @account_count += Int(degrees.0 == 1) + Int(degrees.1 == 1)
  spec linked = self
  proof if is_fit {
    ready_for_classes(old self, self, small, large, 1)
    prove @has_relinked(old self, low, high, true)
  }

  work = @finish_update(low, high, ids, counts, degrees, @settings.threshold)
  proof if is_fit { update_is_fair(old self, linked, self, low, high, 1) }
  work
}

pub inline fn Graph.remove(edit self, low: Number, high: Number, ids: fn() -> Pair) -> Work? {
  spec is_fit = (old self).is_sound()
  claim if is_fit { @is_sound() and @has_relinked(old self, low, high, false) }
  claim if is_fit { (result is none) == not (old self).is_linked(low, high) }
  claim if result is none { identical(self, old self) }
  claim if result is some(work) { is_one_step(work, self) }
  claim if result is some(work) { is_true(work) }
  claim if is_fit {
    turns_only_at_lines(old self, self) and no_move_grows(old self, self)
  }

  (small, large) = @by_degree(low, high)
  proof if is_fit {
    prove @is_coherent() and @is_linked(low, high) == @is_linked(high, low)
    @sizes_agree(small)
    @sizes_agree(large)
  }

  counts = try @unlink(small, large)

  @totals.links -= 1
  degrees = (@rows.heads[small].degree(), @rows.heads[large].degree())
  if degrees.0 == 0 { @note_emptied(small) }
  if degrees.1 == 0 { @note_emptied(large) }
  spec unlinked = self
  proof if is_fit {
    ready_for_classes(old self, self, small, large, -1)
    @sizes_agree(small)
    @sizes_agree(large)
    prove @has_relinked(old self, low, high, false)
  }

  work = @finish_update(low, high, ids, counts, degrees, @settings.threshold / 2)
  proof if is_fit {
    prove @has_relinked(old self, low, high, false)
    update_is_fair(old self, unlinked, self, low, high, -1)
  }

  work
}

// An account turns around only at one of the two lines, and gets there one link at a time. It's
// never past a line without having turned, since `is_sound` rules that out.
pub spec fn turns_only_at_lines(before: Graph, after: Graph) -> Bool {
  threshold = before.settings.threshold
  after.settings == before.settings and every account: Number {
    (now, was) = (after.rows.standing(account), before.rows.standing(account))
    -1 <= now.degree - was.degree <= 1
      and if now.is_popular != was.is_popular {
        now.degree == if now.is_popular { threshold } else { threshold / 2 }
      }
  }
}

// A move never gets longer, unless it turns around.
pub spec fn no_move_grows(before: Graph, after: Graph) -> Bool {
  every account: Number {
    (now, was) = (after.rows.standing(account), before.rows.standing(account))
    now.is_popular != was.is_popular or left_to_move(now) <= left_to_move(was)
  }
}

// The harm that the two lines are there to prevent: whatever two changes come in a row, they can't
// turn an account around and then back.
pub proof fn never_flips_back(first: Graph, second: Graph, third: Graph, account: Number) {
  require turns_only_at_lines(first, second), turns_only_at_lines(second, third)

  spec between = second.rows.standing(account).is_popular
  claim first.rows.standing(account).is_popular == between
    or third.rows.standing(account).is_popular == between
}

// The degree that decides an account's class is its real number of links.
pub proof fn degrees_are_true(graph: Graph, account: Number) {
  require graph.is_sound()
  claim graph.rows.standing(account).degree
    == all_numbers().count(each => graph.is_linked(account, each))

  prove graph.is_coherent()

  graph.rows.loose_size_counts(account)
  if graph.rows.standing(account).hub is some(x) {
    graph.hubs[x].size_counts()
    count_same(
      all_numbers(),
      each => graph.hubs[x].has(each),
      each => graph.rows.is_holder(each, account),
    )
  }

  prove graph.hub_size(account) == all_numbers().count(each => graph.rows.is_holder(each, account))
}

// Each step takes at least one contact off the backlog, so moves finish.
pub proof fn moves_end_with_the_backlog(graph: Graph) {
  require graph.is_sound()
  claim graph.backlog() >= 0 and (graph.backlog() == 0) == graph.moving.is_empty()

  if graph.moving.size > 0 {
    first = graph.moving.key_at(0)
    sum_differs_on(
      first,
      each => left_to_move(graph.rows.standing(each)),
      each => if each == first { 0 } else { left_to_move(graph.rows.standing(each)) },
    )
  }
}

// So `Hub.remove_last` has few changes to make first.
pub proof fn demoting_hubs_are_small(graph: Graph, account: Number) {
  require graph.is_sound(), graph.class_of(account) is :demoting
  claim graph.rows.standing(account).hub is some(x)
    and x < graph.hubs.size
    and graph.hubs[x].is_sound()
    and graph.hubs[x].size <= graph.hubs[x].demotion_size
}

// A new contact goes straight to where it belongs, so a move never gets longer. This and `unlink`
// return how many stored counts changed.
inline fn Graph.link(edit self, small: Number, large: Number) -> Int {
  spec is_fit = (old self).is_coherent()
    and small != large
    and small != nobody
    and large != nobody
    and not (old self).is_linked(small, large)
  claim if is_fit {
    @is_coherent() and @has_relinked(old self, small, large, true)
  }

  claim result == PairCounts.add.calls.size

  claim if is_fit {
    every a: Number {
      was = (old @rows).standing(a)
      @rows.standing(a)
        == if a == small or a == large { with_contact(was, was.is_popular, 1) } else { was }
    }
  }

  proof if is_fit {
    @sizes_agree(small)
    @sizes_agree(large)
    prove not @is_linked(large, small)
  }

  (small_stores, large_stores) = (@rows.heads[small].is_popular(), @rows.heads[large].is_popular())
  spec ends = Ends { small, large, small_stores, large_stores }
  counts = @store_ends(small, large, small_stores, large_stores)
  spec stocked = self
  add_end(edit @rows, large, small, large_stores, small_stores)
  add_end(edit @rows, small, large, small_stores, large_stores)
  proof if is_fit {
    prove has_new_ends(@rows, old @rows, ends, 1)
    stock_stays(stocked, self)
    link_stays_coherent(old self, self, ends, 1)
  }

  counts
}

inline fn Graph.store_ends(
  edit self,
  small: Number,
  large: Number,
  small_stores: Bool,
  large_stores: Bool,
) -> Int {
  spec is_fit = (old self).has_sound_parts()
    and small != large
    and (not small_stores or (old self).can_store(small, large))
    and (not large_stores or (old self).can_store(large, small))
  claim if is_fit {
    @has_new_stock(old self, Ends { small, large, small_stores, large_stores }, 1)
  }

  claim result == PairCounts.add.calls.size

  counts = if small_stores { @store(small, large) } else { 0 }
  if not large_stores { return counts }
  counts + @store(large, small)
}

inline fn Graph.unstore_ends(
  edit self,
  small: Number,
  large: Number,
  small_stores: Bool,
  large_stores: Bool,
) -> Int {
  spec is_fit = (old self).has_sound_parts()
    and small != large
    and (not small_stores or (old self).can_unstore(small, large))
    and (not large_stores or (old self).can_unstore(large, small))
  claim if is_fit {
    @has_new_stock(old self, Ends { small, large, small_stores, large_stores }, -1)
  }

  claim result == PairCounts.add.calls.size

  counts = if large_stores { @unstore(large, small) } else { 0 }
  if not small_stores { return counts }
  counts + @unstore(small, large)
}

inline fn add_end(
  edit table: Rows,
  account: Number,
  contact: Number,
  is_stored: Bool,
  is_holder: Bool,
) {
  spec was = (old table).standing(account)
  claim if (old table).is_sound()
      and contact != nobody
      and (was.hub is not none or not is_stored)
      and not (old table).is_loose(account, contact)
      and not (old table).is_holder(account, contact) {
    table.has_changed(old table, account, contact, not is_stored, is_holder)
      and table.standing(account) == with_contact(was, is_stored, 1)
  }

  if is_stored {
    table.add_stored(account, contact, is_holder)
  } else {
    table.add_loose(account, contact, is_holder)
  }
}

// Returns false, and changes nothing, if it should be loose and isn't.
inline fn remove_end(
  edit table: Rows,
  account: Number,
  contact: Number,
  is_stored: Bool,
  is_holder: Bool,
) -> Bool {
  spec was = (old table).standing(account)
  spec is_fit = (old table).is_sound()
    and contact != nobody
    and is_holder == (old table).is_holder(account, contact)
    and (not is_stored or (was.hub is not none and not (old table).is_loose(account, contact)))
  claim result or identical(table, old table)
  claim if is_fit {
    result == (is_stored or (old table).is_loose(account, contact))
  }

  claim if is_fit and result {
    table.has_changed(old table, account, contact, false, false)
      and table.standing(account) == with_contact(was, is_stored, -1)
  }

  if not is_stored { return table.remove_loose(account, contact) }
  table.remove_stored(account, contact, is_holder)
  true
}

// `small` has no more links than `large`. Returns none if they aren't linked.
inline fn Graph.unlink(edit self, small: Number, large: Number) -> Int? {
  spec is_fit = (old self).is_coherent()
    and (old @rows).standing(small).degree <= (old @rows).standing(large).degree
  claim if result is none { identical(self, old self) }
  claim (result else 0) == PairCounts.add.calls.size
  claim if is_fit { (result is none) == not (old self).is_linked(small, large) }
  claim if is_fit and result is not none {
    @is_coherent() and @has_relinked(old self, small, large, false)
  }

  claim if is_fit and result is not none {
    every a: Number {
      was = (old @rows).standing(a)
      @rows.standing(a)
        == if a == small or a == large {
          with_contact(was, (old @rows).is_holder(if a == small { large } else { small }, a), -1)
        } else {
          was
        }
    }
  }

  proof if is_fit {
    @sizes_agree(small)
    @sizes_agree(large)
    @nobody_has_no_links()
  }

  if @rows.heads[small].degree() == 0 { return none }
  (small_stores, large_stores) = (@stores(small, large), @rows.has_holder(small, large))
  if not remove_end(edit @rows, small, large, small_stores, large_stores) { return none }
  prove if is_fit {
    small != large and (old self).is_linked(large, small) and small != nobody and large != nobody
  }

  if not remove_end(edit @rows, large, small, large_stores, small_stores) {
    panic("a link was at only one of its ends")
  }

  spec ends = Ends { small, large, small_stores, large_stores }
  proof if is_fit {
    prove has_new_ends(@rows, old @rows, ends, -1)
    stock_stays(old self, self)
    prove not small_stores or @can_unstore(small, large)
    prove not large_stores or @can_unstore(large, small)
  }

  counts = @unstore_ends(small, large, small_stores, large_stores)
  proof if is_fit { link_stays_coherent(old self, self, ends, -1) }
  counts
}

// The work that's reported is the work that was done. Each of these calls changes one stored count,
// or moves one contact.
spec fn is_true(work: Work) -> Bool {
  work.counts == PairCounts.add.calls.size and work.moved == Graph.move_one.calls.size
}

// No change pays for more than one step, and a step is short only if it ends the last move.
spec fn is_one_step(work: Work, after: Graph) -> Bool {
  step_size = after.settings.step_size
  work.moved == step_size or (0 <= work.moved < step_size and after.moving.is_empty())
}

spec fn Graph.has_stepped(self, before: Graph, moved: Int) -> Bool {
  @is_sound()
    and @has_links_of(before)
    and @backlog() == before.backlog() - moved
    and every a: Number {
      (now, was) = (@rows.standing(a), before.rows.standing(a))
      now.degree == was.degree
        and now.is_popular == was.is_popular
        and left_to_move(now) <= left_to_move(was)
    }
}

pub fn Graph.step(edit self) -> Work? {
  claim (result is none) == (old @moving).is_empty()
  claim if result is none { identical(self, old self) }
  claim if result is some(work) { is_one_step(work, self) }
  claim if result is some(work) { is_true(work) }
  claim if (old self).is_sound() { turns_only_at_lines(old self, self) }

  // It changes no link, and what it reports as moved comes off the backlog.
  claim if (old self).is_sound() and result is some(work) { @has_stepped(old self, work.moved) }

  if @moving.is_empty() { return none }
  work = @take_step(0)
  @add_to_totals(work.moved + work.counts)
  work
}

fn Graph.note_emptied(edit self, account: Number) {
  @account_count -= 1
  @emptied.push(account)
}

// Unless an account is moving, classes change only when a degree has just reached the `line`.
inline fn Graph.finish_update(
  edit self,
  low: Number,
  high: Number,
  ids: fn() -> Pair,
  counts: Int,
  degrees: (Size, Size),
  line: Int,
) -> Work {
  spec ends = ((old @rows).standing(low).degree, (old @rows).standing(high).degree)
  spec is_fit = (old self).awaits_classes(low, high)
    and (degrees == ends or degrees == (ends.1, ends.0))
    and (old self).can_only_turn_at(low, line)
    and (old self).can_only_turn_at(high, line)
  claim if is_fit { @has_finished(old self, low, high) }
  claim is_one_step(result, self)
  claim result.counts == counts + PairCounts.add.calls.size
    and result.moved == Graph.move_one.calls.size

  var work = Work { counts }
  if degrees.0 == line or degrees.1 == line or not @moving.is_empty() {
    @reclassify(low, ids().low)
    @reclassify(high, ids().high)
    prove if is_fit { @has_finished(old self, low, high) }
    work = @take_step(counts)
  } else {
    prove if is_fit { @is_in_order(low) and @is_in_order(high) }
  }

  prove if is_fit { @has_finished(old self, low, high) }

  @totals.updates += 1
  @add_to_totals(1 + work.moved + work.counts)
  work
}

inline fn Graph.add_to_totals(edit self, work: Int) {
  @totals.work += work
  @totals.max_work = max(@totals.max_work, work)
}

// These two return how many stored counts changed. The account isn't among the contact's holders.
inline fn Graph.store(edit self, account: Number, contact: Number) -> Int {
  spec is_fit = (old self).has_sound_parts() and (old self).can_store(account, contact)
  claim if is_fit { @has_restocked(old self, account, contact, 1) }
  claim result == PairCounts.add.calls.size

  hub = @rows.heads[account].hub()
  proof if is_fit { @rows.sizes_agree(account) }
  @hubs[hub].add(contact)
  proof if is_fit { @holders_are_placed(account, hub, contact) }

  changed = @adjust_counts(hub, contact, 1)
  proof if is_fit {
    counts_stay_right(@counts, old @counts, @hubs, old @hubs, hub, contact, 1)
  }

  changed
}

inline fn Graph.unstore(edit self, account: Number, contact: Number) -> Int {
  spec is_fit = (old self).has_sound_parts() and (old self).can_unstore(account, contact)
  claim if is_fit { @has_restocked(old self, account, contact, -1) }
  claim result == PairCounts.add.calls.size

  hub = @rows.heads[account].hub()
  proof if is_fit { @rows.sizes_agree(account) }
  @hubs[hub].remove(contact)
  proof if is_fit { @holders_are_placed(account, hub, contact) }

  changed = @adjust_counts(hub, contact, -1)
  proof if is_fit {
    counts_stay_right(@counts, old @counts, @hubs, old @hubs, hub, contact, -1)
  }

  changed
}

inline fn Graph.adjust_counts(edit self, hub: u32, contact: Number, change: Int) -> Int {
  spec is_fit = (old @rows).is_sound() and are_holders_placed(old @rows, old @hubs, hub, contact)
  claim if is_fit {
    is_adjusted(@counts, old @counts, @hubs, hub, contact, change)
  }

  claim result == PairCounts.add.calls.size

  head = @rows.heads[contact]
  proof if is_fit { @rows.holders_split(contact) }
  var changed = 0, lanes = head.held_lanes()
  while head.next_holder(edit lanes) is some(holder) {
    invariant changed == PairCounts.add.calls.size
    invariant if is_fit {
      head.are_distinct(lanes) and every h: Number {
        if head.has_in(lanes, h) { head.holds(h) }
      }
    }

    invariant if is_fit {
      is_adjusted_for(
        @counts,
        old @counts,
        hub,
        change,
        x => has_at(@hubs, x, contact)
          and head.holds(@hubs[x].account)
          and not head.has_in(lanes, @hubs[x].account),
      )
    }

    @counts.add(hub, @rows.heads[holder].hub(), change)
    changed += 1
  }

  if not head.is_crowded() { return changed }
  crowd = @rows.crowd(contact)
  for holder in crowd {
    invariant changed == PairCounts.add.calls.size
    invariant if is_fit {
      is_adjusted_for(
        @counts,
        old @counts,
        hub,
        change,
        x => has_at(@hubs, x, contact) and not _rest.has(@hubs[x].account),
      )
    }

    @counts.add(hub, @rows.heads[holder].hub(), change)
    changed += 1
  }

  changed
}

// Starts, turns around or ends the account's move, after its number of links has changed.
fn Graph.reclassify(edit self, account: Number, id: Account) {
  spec was = (old @rows).standing(account)
  spec is_fit =
    (old self).is_coherent() and account != nobody and (old self).is_nearly_in_order(account)
  claim if is_fit {
    now = @rows.standing(account)
    @has_reshaped(old self, account)
      and @is_in_order(account)
      and now
        == Standing { ..was, hub: now.hub, is_popular: is_due_popular(was, @settings.threshold) }
      and every a: Number { a == account or @moving.has(a) == (old @moving).has(a) }
  }

  proof if is_fit { @sizes_agree(account) }
  head = copy @rows.heads[account]
  popular = is_popular(head.is_popular(), head.degree(), @settings.threshold)
  if popular == head.is_popular() {
    if head.has_hub() and @moving.has(account) { @end_move_if_done(account) }
    return
  }

  if popular { @totals.promotions += 1 } else { @totals.demotions += 1 }
  @turn(account, id, popular)
  proof if is_fit { @sizes_agree(account) }
  if @class(account).is_moving {
    @moving.add(account)
    @new_classes.push((id, @class(account)))
  } else {
    @end_move_if_done(account)
  }
}

// Gives the account a hub, unless it has one.
fn Graph.turn(edit self, account: Number, id: Account, popular: Bool) {
  spec was = (old @rows).standing(account)
  spec is_fit = (old self).is_coherent() and account != nobody
  claim if is_fit {
    now = @rows.standing(account)
    @has_reshaped(old self, account)
      and now.hub is not none
      and now == Standing { ..was, hub: now.hub, is_popular: popular }
  }

  proof if is_fit { @sizes_agree(account) }
  head = @rows.heads[account]
  hub = if head.has_hub() { head.hub() } else { @new_hub(account, id) }
  @rows.set_hub(account, hub, popular)
  proof if is_fit {
    prove are_hubs_placed(@rows, @hubs, @free_hubs, @settings.threshold)
    rehousing_stays_coherent(old self, self, account)
  }
}

inline fn Graph.new_hub(edit self, account: Number, id: Account) -> u32 {
  fresh = Hub(account, id, @settings.threshold / 2)
  hub = @free_hubs.pop() else u32(@hubs.size)
  if hub == @hubs.size { @hubs.push(fresh) } else { @hubs[hub] = fresh }
  @counts.make_room(hub)
  hub
}

fn Graph.take_step(edit self, counts: Int) -> Work {
  claim if (old self).is_sound() { @has_stepped(old self, result.moved) }
  claim is_one_step(result, self)
  claim result.counts == counts + PairCounts.add.calls.size
    and result.moved == Graph.move_one.calls.size

  var work = Work { counts }
  while work.moved < @settings.step_size and not @moving.is_empty() {
    invariant 0 <= work.moved <= @settings.step_size and @settings == old @settings
    invariant work.counts == counts + PairCounts.add.calls.size
      and work.moved == Graph.move_one.calls.size

    work.counts += @move_one(@moving.key_at(0))
    work.moved += 1
  }

  work
}

fn Graph.move_one(edit self, account: Number) -> Int {
  spec is_fit = (old self).is_sound() and (old @moving).has(account)
  claim if is_fit { @has_stepped(old self, 1) }
  claim result == PairCounts.add.calls.size

  proof if is_fit {
    prove @is_coherent() and @is_in_order(account)
    @sizes_agree(account)
  }

  counts = if @rows.heads[account].is_popular() {
    @promote_one(account)
  } else {
    @demote_one(account)
  }

  prove if is_fit { @has_reshaped(old self, account) }
  @end_move_if_done(account)
  proof if is_fit {
    prove @has_reshaped(old self, account) and @is_in_order(account)
    prove every a: Number { @is_in_order(a) }
    sum_differs_on(
      account,
      each => left_to_move(@rows.standing(each)),
      each => left_to_move((old @rows).standing(each)),
    )
  }

  counts
}

fn Graph.promote_one(edit self, account: Number) -> Int {
  spec was = (old @rows).standing(account)
  spec is_fit = (old self).is_coherent() and was.hub is not none
  claim if is_fit {
    @has_reshaped(old self, account) and @rows.standing(account) == was.plus(-1, 1)
  }

  claim result == PairCounts.add.calls.size

  contact = @rows.give_to_hub(account)
  @rows.prefetch_head(@rows.loose(account).last_items(8).first() else nobody)
  proof if is_fit {
    (old self).sizes_agree(contact)
    stock_stays(old self, self)
    prove contact != account
      and (old self).is_linked(contact, account)
      and not (old @rows).is_holder(contact, account)
    prove @can_store(account, contact)
  }

  counts = @store(account, contact)
  spec stocked = self
  @rows.add_holder(contact, account)
  proof if is_fit {
    prove has_shifted(@rows, old @rows, account, contact, 1)
    stock_stays(stocked, self)
    move_stays_coherent(old self, self, account, contact, 1)
  }

  counts
}

fn Graph.demote_one(edit self, account: Number) -> Int {
  spec was = (old @rows).standing(account)
  spec is_fit = (old self).is_coherent() and was.hub is not none
  claim if is_fit {
    @has_reshaped(old self, account) and @rows.standing(account) == was.plus(1, -1)
  }

  claim result == PairCounts.add.calls.size

  proof if is_fit { @sizes_agree(account) }
  hub = @rows.heads[account].hub()
  contact = @hubs[hub].remove_last()
  proof if is_fit {
    hub_changed(old self, self, account, hub, contact, -1)
    prove (old self).hub_has(account, contact)
    prove @rows.is_holder(contact, account)
      and not @rows.is_loose(account, contact)
      and contact != account
  }

  spec emptied = self
  @rows.take_from_hub(account, contact)
  @rows.remove_holder(contact, account)
  proof if is_fit {
    prove has_shifted(@rows, old @rows, account, contact, -1)
    hubs_stay(emptied, self)
    @holders_are_placed(account, hub, contact)
  }

  changed = @adjust_counts(hub, contact, -1)
  proof if is_fit {
    counts_stay_right(@counts, old @counts, @hubs, old @hubs, hub, contact, -1)
    move_stays_coherent(old self, self, account, contact, -1)
  }

  changed
}

fn Graph.end_move_if_done(edit self, account: Number) {
  spec was = (old @rows).standing(account)
  spec is_fit = (old self).is_coherent() and was.hub is not none
  claim if is_fit {
    @has_reshaped(old self, account)
      and @rows.standing(account)
        == (if class_for(was) is :light { Standing { ..was, hub: none } } else { was })
      and every a: Number {
        @moving.has(a) == ((old @moving).has(a) and (a != account or class_for(was).is_moving))
      }
  }

  class = @class(account)
  if class.is_moving { return }
  @moving.swap_remove(account)
  @new_classes.push((@hubs[@rows.heads[account].hub()].id, class))
  if class is :light { @free_hub(account) }
}

fn Graph.free_hub(edit self, account: Number) {
  spec was = (old @rows).standing(account)
  spec is_fit = (old self).is_coherent() and was.hub is not none and class_for(was) is :light
  claim if is_fit {
    @has_reshaped(old self, account) and @rows.standing(account) == Standing { ..was, hub: none }
  }

  hub = @rows.heads[account].hub()
  proof if is_fit {
    @sizes_agree(account)
    prove every c: Number { not @hub_has(account, c) }
    prove every c: Number {
      if @rows.is_holder(account, c) { @is_linked(account, c) }
    }
  }

  @hubs[hub] = Hub(nobody, 0, 0)
  @free_hubs.push(hub)
  @rows.clear_hub(account)
  proof if is_fit {
    prove are_hubs_placed(@rows, @hubs, @free_hubs, @settings.threshold)
    rehousing_stays_coherent(old self, self, account)
  }
}
