// The engine that the program runs. It does just what the plain one in src/engine.stet does, down
// to the order in which a move takes contacts, but it knows accounts by number
// (src/directory.stet).
//
// It uses no ports, and the same changes always lead to the same answers. Recovery relies on that,
// since it replays changes: an edit to what a change does has to keep old journals in mind.
part links, moves, graph_rules, proofs/graph

import ./accounts { Account, Pair }
import ./classes { Class, is_popular }
import ./engine { Settings, Totals }
import ./hubs { Hub }
import ./numbers { Number, all_numbers, count_by_walking, count_differs_on, nobody, sum_differs_on }
import ./pair_counts { PairCount, PairCounts }
import ./rows { Rows, Standing }
import ./view { Answer }

pub type Effect = added | removed | stepped

// What one change did. The graph leaves `checks` of watches to its caller.
pub data Work { effect: Effect, moved: Int = 0, counts: Int = 0, checks: Int = 0 }

// The `work` that's reported, and that the totals count. A link that's added or removed is 1.
pub inline fn Work.total(self) -> Int { Int(@effect is not :stepped) + @moved + @counts + @checks }

pub type Graph {
  pub readonly settings: Settings,
  pub readonly rows: Rows = Rows(),

  // An account has a hub unless it's light. One that's free belongs to `nobody`.
  pub readonly hubs: List<Hub> = [],
  free_hubs: List<u32> = [],

  pub readonly counts: PairCounts = PairCounts(),
  pub readonly moving: Set<Number> = Set(),
  pub readonly totals: Totals = Totals {},
  pub readonly account_count: Size = 0,  // Of those that have a link.

  scratch: List<Number> = [],  // Only a buffer.

  // These two are for the caller to take. An account that was emptied may have a link again since.
  pub new_classes: List<(Account, Class)> = [],
  pub emptied: List<Number> = [],
}

pub fn Graph.new(settings: Settings) -> Graph {
  claim result.is_sound()
  claim every a: Number {
    every b: Number { not result.is_linked(a, b) }
  }

  Graph { settings }
}

// Puts together a graph that was saved. The rows already know their hubs.
pub fn Graph.of(
  settings: Settings,
  totals: Totals,
  take table: Rows,
  take hubs: List<Hub>,
  stored_counts: [PairCount],
  moving: [Number],
  account_count: Size,
) -> Graph {
  var graph = Graph { settings, totals, rows: table, hubs, moving: Set.of(moving), account_count }
  for at, hub in graph.hubs {
    graph.counts.make_room(u32(at))
    if hub.account == nobody { graph.free_hubs.push(u32(at)) }
  }

  for each in stored_counts { graph.counts.add(each.low, each.high, each.count) }
  graph
}

// Call this before naming a new number.
pub fn Graph.grow_to(edit self, numbers: Size) {
  claim if (old self).is_sound() {
    @is_sound() and every a: Number {
      @class_of(a) == (old self).class_of(a)
        and every b: Number { @is_linked(a, b) == (old self).is_linked(a, b) }
    }
  }

  @rows.grow_to(numbers)
}

pub fn Graph.class(self, account: Number) -> Class {
  claim result == class_for(@rows.heads[account].standing())

  head = @rows.heads[account]
  if head.is_popular() {
    if head.loose_size() == 0 { :heavy } else { :promoting }
  } else {
    if head.stored_size() == 0 { :light } else { :demoting }
  }
}

pub inline fn Graph.has_no_links(self, account: Number) -> Bool {
  claim if @is_sound() and result {
    every other: Number { not @is_linked(account, other) }
  }

  proof if @is_sound() { @sizes_agree(account) }
  @rows.heads[account].degree() == 0
}

pub fn Graph.stored(self, account: Number) -> List<Number> {
  head = @rows.heads[account]
  if head.has_hub() { @hubs[head.hub()].contacts() } else { [] }
}

pub fn Graph.contacts(self, account: Number) -> List<Number> {
  @stored(account) + @rows.loose(account).list()
}

// Those of `wanted` that are the account's contacts. It walks the smaller of the two.
pub fn Graph.contacts_among(self, account: Number, wanted: Set<Number>) -> List<Number> {
  claim if @is_sound() and not wanted.has(nobody) {
    result.all_distinct(each => each) and every each: Number {
      result.has(each) == (wanted.has(each) and @is_linked(account, each))
    }
  }

  claim if wanted.size <= @rows.heads[account].degree() { Hub.contacts_among never called }

  head = @rows.heads[account]
  if wanted.size <= head.degree() {
    return wanted.keys().filter(each => @rows.has_loose(account, each) or @stores(account, each))
  }

  loose = @rows.loose(account).filter(each => wanted.has(each))
  if head.has_hub() { loose + @hubs[head.hub()].contacts_among(wanted) } else { loose }
}

// Puts the account with fewer links first. That one nearly always has a short head, so the branches
// on it are easy to predict.
inline fn Graph.by_degree(self, a: Number, b: Number) -> (Number, Number) {
  claim result == if @rows.heads[a].degree() > @rows.heads[b].degree() { (b, a) } else { (a, b) }

  flip = (a ^ b) * u32(@rows.heads[a].degree() > @rows.heads[b].degree())
  (a ^ flip, b ^ flip)
}

inline fn Graph.stores(self, account: Number, contact: Number) -> Bool {
  claim if @is_coherent() { result == @rows.is_holder(contact, account) }

  @rows.heads[account].has_hub() and @rows.has_holder(contact, account)
}

// Starts to fetch what an update will usually need beyond the two heads, with no branch that's hard
// to predict. Returns true if it's worth calling `prefetch_rows` too.
pub inline fn Graph.prefetch(self, a: Number, b: Number, is_count: Bool, is_add: Bool) -> Bool {
  (small, large) = @by_degree(a, b)
  (few, many) = (@rows.heads[small], @rows.heads[large])
  @rows.prefetch_end(large)
  is_stored = many.has_hub() & (not is_count)
  if @hubs.get(many.hub() * u32(is_stored)) is some(hub) {
    hub.prefetch(small * u32(is_stored))
    hub.prefetch_end()
  }

  few.is_spilled() | (many.is_spilled() & (not is_add) & (not is_stored))
}

pub inline fn Graph.prefetch_rows(self, a: Number, b: Number, is_count: Bool, is_add: Bool) {
  (small, large) = @by_degree(a, b)
  (few, many) = (@rows.heads[small], @rows.heads[large])
  if few.is_spilled() {
    @rows.prefetch_row(small)
    if few.has_hub() and many.has_hub() { @counts.prefetch(few.hub(), many.hub()) }
  } else if many.has_hub() and is_count {
    hub = @hubs[many.hub()]
    for contact in few.lanes() { hub.prefetch(contact) }
  }

  if many.is_spilled() and not is_add { @rows.prefetch_row(large) }
}

// The two are different accounts, or else both `nobody`.
pub inline fn Graph.count(edit self, a: Number, b: Number) -> Answer {
  claim if (old self).is_sound() { identical(self, Graph { ..old self, scratch: @scratch }) }

  // It's exact, whatever classes the two are in, and however far a move has got.
  claim if (old self).is_sound() and (a != b or a == nobody) {
    result.count == (old self).true_count(a, b)
  }

  // However popular they are, it reports little work.
  claim if (old self).is_sound() { result.work <= 3 * @settings.threshold + 1 }
  claim if (old self).is_sound()
      and (old self).class_of(a) is :heavy
      and (old self).class_of(b) is :heavy {
    result.work == 1
  }

  (small, large) = @by_degree(a, b)
  proof if @is_sound() {
    @sizes_agree(small)
    @sizes_agree(large)
    @count_splits(small, large)
  }

  (few, many) = (@rows.heads[small], @rows.heads[large])
  if not few.has_hub() {
    work = few.degree()
    if not many.has_hub() {
      return Answer { count: @rows.overlap(small, large), plan: :intersect, work }
    }

    if many.loose_size() == 0 {
      return Answer { count: @probe(small, large), plan: :probe, work }
    }
  } else if many.has_hub() and few.loose_size() + many.loose_size() == 0 {
    return Answer { count: @counts.get(few.hub(), many.hub()), plan: :lookup, work: 1 }
  }

  @count_by_parts(small, large)
}

// The contacts that two accounts share, apart from those that their stored count covers. Like a
// count, it walks only loose contacts, which are few however popular the two are.
pub fn Graph.loose_shared(self, a: Number, b: Number) -> List<Number> {
  claim if @is_sound() {
    result.all_distinct(each => each) and every each: Number {
      result.has(each) == (@is_shared(a, b, each) and not @is_covered(a, b, each))
    }
  }

  (small, large) = @by_degree(a, b)
  proof if @is_sound() {
    @sizes_agree(small)
    @sizes_agree(large)
  }

  found = @rows.loose(small).filter(each => @rows.has_loose(large, each) or @stores(large, each))
  prove if @is_sound() {
    @is_coherent() and found.all_distinct(each => each) and every each: Number {
      found.has(each) == (@rows.is_loose(small, each) and @is_linked(large, each))
    }
  }

  if not @rows.heads[small].has_hub() { return found }
  more = @rows.loose(large).filter(each => @stores(small, each))
  prove if @is_sound() {
    more.all_distinct(each => each) and every each: Number {
      more.has(each) == (@rows.is_loose(large, each) and @rows.is_holder(each, small))
    }
  }

  prove if @is_sound() {
    every each: Number { not (found.has(each) and more.has(each)) }
  }

  found + more
}

// Counts the account's loose contacts that the holder stores.
inline fn Graph.probe(edit self, account: Number, holder: Number) -> Int {
  claim identical(self, Graph { ..old self, scratch: @scratch })
  claim if (old self).is_coherent() and @rows.standing(holder).hub is not none {
    result == loose_in_stored(@rows, account, holder)
  }

  hub = @hubs[@rows.heads[holder].hub()]
  loose = @rows.loose(account)
  spec is_fit = @is_coherent() and @rows.standing(holder).hub is not none
  proof if is_fit {
    prove hub.is_sound() and every each: Number { hub.has(each) == @rows.is_holder(each, holder) }
    count_by_walking(loose, each => hub.has(each))
    prove loose.count(each => hub.has(each)) == loose_in_stored(@rows, account, holder)
  }

  if hub.is_sure() { return hub.count_among(loose) }

  // The contacts' own heads know, but are slow to ask.
  suspects = hub.find_suspects(loose, edit @scratch)
  var count = 0
  for at, contact in @scratch[..suspects] {
    invariant if is_fit {
      count == @scratch[..suspects][..at].count(each => hub.has(each))
    }

    count += Int(@rows.has_holder(contact, holder))
  }

  count
}

// The equation at the top of src/view.stet, which serves for any two accounts.
fn Graph.count_by_parts(edit self, a: Number, b: Number) -> Answer {
  claim if (old self).is_coherent() { identical(self, Graph { ..old self, scratch: @scratch }) }
  claim if (old self).is_coherent() and (a != b or a == nobody) {
    result.count == (old self).true_count(a, b)
  }

  claim if (old self).is_coherent() {
    result.work <= 1 + 2 * @rows.standing(a).loose + @rows.standing(b).loose
  }

  proof if @is_coherent() {
    @sizes_agree(a)
    @sizes_agree(b)
    @count_splits(a, b)
  }

  (first, second) = (@rows.heads[a], @rows.heads[b])
  (loose_a, stored_a) = (first.loose_size(), first.stored_size())
  (loose_b, stored_b) = (second.loose_size(), second.stored_size())
  var count = if loose_a <= loose_b { @rows.overlap(a, b) } else { @rows.overlap(b, a) }
  if stored_b > 0 { count += @probe(a, b) }
  if stored_a > 0 { count += @probe(b, a) }
  if stored_a > 0 and stored_b > 0 {
    count += @counts.get(@rows.heads[a].hub(), @rows.heads[b].hub())
  }

  work = min(loose_a, loose_b) + min(loose_a, stored_b) + min(stored_a, loose_b)
  if min(loose_a, stored_a) > 0 or min(loose_b, stored_b) > 0 {
    return Answer { count, plan: :patch, work: work + 1 }
  }

  match Int(stored_a > 0) + Int(stored_b > 0) {
    0 => Answer { count, plan: :intersect, work }
    1 => Answer { count, plan: :probe, work }
    else => Answer { count, plan: :lookup, work: 1 }
  }
}

// `ids` returns the two accounts' ids, which are seldom needed. Neither account is `nobody`. Like
// `remove` and `step`, this returns none and changes nothing if there's nothing to do.
pub inline fn Graph.add(edit self, low: Number, high: Number, ids: fn() -> Pair) -> Work? {
  spec is_fit = (old self).is_sound() and low != high and low != nobody and high != nobody
  claim if is_fit { @is_sound() and @has_relinked(old self, low, high, true) }
  claim if is_fit { (result is none) == (old self).is_linked(low, high) }
  claim if result is none { identical(self, old self) }
  claim if result is some(work) { work.effect is :added }
  claim if result is some(work) { is_one_step(work, self) }
  claim if result is some(work) { is_true(work) }
  claim if is_fit {
    turns_only_at_lines(old self, self) and no_move_grows(old self, self)
  }

  (small, large) = @by_degree(low, high)
  prove if is_fit {
    @is_coherent() and @is_linked(low, high) == @is_linked(high, low)
  }

  if @rows.has_loose(small, large) or @stores(small, large) { return none }

  counts = @link(small, large)
  @totals.links += 1
  degrees = (@rows.heads[small].degree(), @rows.heads[large].degree())
  @account_count += Int(degrees.0 == 1) + Int(degrees.1 == 1)
  spec linked = self
  proof if is_fit {
    ready_for_classes(old self, self, small, large, 1)
    prove @has_relinked(old self, low, high, true)
  }

  work = @finish_update(:added, low, high, ids, counts, degrees, @settings.threshold)
  proof if is_fit { update_is_fair(old self, linked, self, low, high, 1) }
  work
}

pub inline fn Graph.remove(edit self, low: Number, high: Number, ids: fn() -> Pair) -> Work? {
  spec is_fit = (old self).is_sound()
  claim if is_fit { @is_sound() and @has_relinked(old self, low, high, false) }
  claim if is_fit { (result is none) == not (old self).is_linked(low, high) }
  claim if result is none { identical(self, old self) }
  claim if result is some(work) { work.effect is :removed }
  claim if result is some(work) { is_one_step(work, self) }
  claim if result is some(work) { is_true(work) }
  claim if is_fit {
    turns_only_at_lines(old self, self) and no_move_grows(old self, self)
  }

  (small, large) = @by_degree(low, high)
  proof if is_fit {
    prove @is_coherent() and @is_linked(low, high) == @is_linked(high, low)
    @sizes_agree(small)
    @sizes_agree(large)
  }

  counts = try @unlink(small, large)

  @totals.links -= 1
  degrees = (@rows.heads[small].degree(), @rows.heads[large].degree())
  if degrees.0 == 0 { @note_emptied(small) }
  if degrees.1 == 0 { @note_emptied(large) }
  spec unlinked = self
  proof if is_fit {
    ready_for_classes(old self, self, small, large, -1)
    @sizes_agree(small)
    @sizes_agree(large)
    prove @has_relinked(old self, low, high, false)
  }

  work = @finish_update(:removed, low, high, ids, counts, degrees, @settings.threshold / 2)
  proof if is_fit {
    prove @has_relinked(old self, low, high, false)
    update_is_fair(old self, unlinked, self, low, high, -1)
  }

  work
}

pub fn Graph.step(edit self) -> Work? {
  claim (result is none) == (old @moving).is_empty()
  claim if result is none { identical(self, old self) }
  claim if result is some(work) { is_one_step(work, self) }
  claim if result is some(work) { is_true(work) }
  claim if (old self).is_sound() { turns_only_at_lines(old self, self) }

  // It changes no link, and what it reports as moved comes off the contacts that are left to move.
  claim if (old self).is_sound() and result is some(work) { @has_stepped(old self, work.moved) }

  if @moving.is_empty() { return none }
  work = @take_step(:stepped, 0)
  @add_to_totals(work.total())
  work
}

fn Graph.note_emptied(edit self, account: Number) {
  @account_count -= 1
  @emptied.push(account)
}

// Unless an account is moving, classes change only when a degree has just reached the `line`.
inline fn Graph.finish_update(
  edit self,
  effect: Effect,
  low: Number,
  high: Number,
  ids: fn() -> Pair,
  counts: Int,
  degrees: (Size, Size),
  line: Int,
) -> Work {
  spec ends = ((old @rows).standing(low).degree, (old @rows).standing(high).degree)
  spec is_fit = (old self).awaits_classes(low, high)
    and (degrees == ends or degrees == (ends.1, ends.0))
    and (old self).can_only_turn_at(low, line)
    and (old self).can_only_turn_at(high, line)
  claim if is_fit { @has_finished(old self, low, high) }
  claim result.effect == effect and is_one_step(result, self)
  claim result.counts == counts + PairCounts.add.calls.size
    and result.moved == Graph.move_one.calls.size

  var work = Work { effect, counts }
  if degrees.0 == line or degrees.1 == line or not @moving.is_empty() {
    @reclassify(low, ids().low)
    @reclassify(high, ids().high)
    prove if is_fit { @has_finished(old self, low, high) }
    work = @take_step(effect, counts)
  } else {
    prove if is_fit { @is_in_order(low) and @is_in_order(high) }
  }

  prove if is_fit { @has_finished(old self, low, high) }

  @totals.updates += 1
  @add_to_totals(work.total())
  work
}

// Counts an update's checks of watches in the totals, where the rest of its work is already.
pub fn Graph.add_checks(edit self, work: Work) {
  claim if (old self).is_sound() { @is_sound() and @has_links_of(old self) }

  @totals.work += work.checks
  @totals.max_work = max(@totals.max_work, work.total())
}

inline fn Graph.add_to_totals(edit self, work: Int) {
  @totals.work += work
  @totals.max_work = max(@totals.max_work, work)
}
