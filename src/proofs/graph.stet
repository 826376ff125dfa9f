// What makes a graph sound.
part of graph

spec fn has_at(hubs: [Hub], hub: u32, contact: Number) -> Bool {
  hub < hubs.size and hubs[hub].has(contact)
}

// Each stored count is the number of contacts that its two hubs share.
spec fn are_counts_right(counts: PairCounts, hubs: [Hub]) -> Bool {
  opaque

  every x: u32 {
    every y: u32 { x == y or counts.between(x, y) == in_both(hubs, x, y) }
  }
}

spec fn in_both(hubs: [Hub], x: u32, y: u32) -> Int {
  all_numbers().count(each => has_at(hubs, x, each) and has_at(hubs, y, each))
}

// Each hub is its account's, or else is empty.
spec fn are_hubs_placed(table: Rows, hubs: [Hub], free_hubs: [u32], threshold: Int) -> Bool {
  opaque

  table.standing(nobody).hub is none
    and (every a: Number {
      if table.standing(a).hub is some(x) {
        x < hubs.size and hubs[x].account == a and hubs[x].demotion_size == threshold / 2
      }
    })
    and (every x: u32 {
      if x < hubs.size {
        hubs[x].is_sound()
          and if hubs[x].account == nobody {
            every c: Number { not hubs[x].has(c) }
          } else {
            table.standing(hubs[x].account).hub == x
          }
      }
    })
    and free_hubs.all_distinct(x => x)
    and every x in free_hubs { x < hubs.size and hubs[x].account == nobody }
}

spec fn Graph.has_sound_parts(self) -> Bool {
  @rows.is_sound()
    and are_counts_right(@counts, @hubs)
    and are_hubs_placed(@rows, @hubs, @free_hubs, @settings.threshold)
}

spec fn Graph.hub_has(self, account: Number, contact: Number) -> Bool {
  @rows.standing(account).hub is some(x) and has_at(@hubs, x, contact)
}

spec fn Graph.hub_size(self, account: Number) -> Int {
  if @rows.standing(account).hub is some(x) and x < @hubs.size { @hubs[x].size } else { 0 }
}

// Every link is at both its ends, once, and the hubs have just what the rows say is stored.
spec fn Graph.is_coherent(self) -> Bool {
  @has_sound_parts()
    and (every a: Number { @rows.standing(a).stored() == @hub_size(a) })
    and (every a: Number {
      every c: Number { @rows.is_holder(c, a) == @hub_has(a, c) }
    })
    and are_links_sound(@rows)
}

spec fn are_links_sound(table: Rows) -> Bool {
  opaque

  every a: Number {
    every c: Number {
      has_contact(table, a, c) == has_contact(table, c, a)
        and not (table.is_loose(a, c) and table.is_holder(c, a))
        and not has_contact(table, a, a)
        and not has_contact(table, nobody, a)
    }
  }
}

spec fn has_contact(table: Rows, account: Number, contact: Number) -> Bool {
  table.is_loose(account, contact) or table.is_holder(contact, account)
}

spec fn class_for(standing: Standing) -> Class {
  if standing.is_popular {
    if standing.loose == 0 { :heavy } else { :promoting }
  } else {
    if standing.stored() == 0 { :light } else { :demoting }
  }
}

// The account is in the right class, is queued if it's moving, and has few contacts to walk.
spec fn is_in_order(standing: Standing, is_queued: Bool, threshold: Int) -> Bool {
  is_due_popular(standing, threshold) == standing.is_popular
    and is_queued == class_for(standing).is_moving
    and (standing.hub is none) == (class_for(standing) is :light)
    and has_few_to_move(standing, threshold)
}

spec fn has_few_to_move(standing: Standing, threshold: Int) -> Bool {
  standing.loose <= threshold and (standing.is_popular or standing.stored() <= threshold / 2)
}

spec fn Graph.is_in_order(self, account: Number) -> Bool {
  is_in_order(@rows.standing(account), @moving.has(account), @settings.threshold)
}

// What the sizes in an account's head say about its contacts.
proof fn Graph.sizes_agree(self, account: Number) {
  require @is_coherent()

  spec standing = @rows.standing(account)
  claim standing.loose >= 0 and standing.stored() >= 0
  claim standing.hub is not none or (standing.stored() == 0 and not standing.is_popular)
  claim every c: Number {
    if @rows.is_loose(account, c) { standing.loose > 0 and c != nobody }
  }

  claim every c: Number {
    if @rows.is_holder(c, account) { standing.stored() > 0 and c != nobody }
  }

  claim account >= @rows.heads.size or standing == @rows.heads[account].standing()

  @rows.sizes_agree(account)
  if standing.hub is some(x) { @hubs[x].size_counts() }
}

proof fn Graph.nobody_has_no_links(self) {
  require @is_coherent()
  claim @rows.standing(nobody).degree == 0

  @rows.loose_size_counts(nobody)
}

spec fn loose_in_stored(table: Rows, a: Number, b: Number) -> Int {
  all_numbers().count(each => table.is_loose(a, each) and table.is_holder(each, b))
}

spec fn stored_in_both(table: Rows, a: Number, b: Number) -> Int {
  all_numbers().count(each => table.is_holder(each, a) and table.is_holder(each, b))
}

// The equation at the top of src/view.stet, and when each of its terms is 0.
proof fn Graph.count_splits(self, a: Number, b: Number) {
  require @is_coherent()

  spec (first, second) = (@rows.standing(a), @rows.standing(b))
  claim @true_count(a, b)
    == @rows.shared(a, b)
      + loose_in_stored(@rows, a, b)
      + loose_in_stored(@rows, b, a)
      + stored_in_both(@rows, a, b)
  claim @true_count(a, b) == @true_count(b, a) and @rows.shared(a, b) == @rows.shared(b, a)
  claim if first.loose == 0 or second.loose == 0 { @rows.shared(a, b) == 0 }
  claim if first.loose == 0 or second.stored() == 0 { loose_in_stored(@rows, a, b) == 0 }
  claim if second.loose == 0 or first.stored() == 0 { loose_in_stored(@rows, b, a) == 0 }
  claim if first.stored() == 0 or second.stored() == 0 { stored_in_both(@rows, a, b) == 0 }
  claim if a != b and first.hub is some(x) and second.hub is some(y) {
    stored_in_both(@rows, a, b) == @counts.between(x, y)
  }

  @sizes_agree(a)
  @sizes_agree(b)
  if a != b and first.hub is some(x) and second.hub is some(y) {
    prove x != y
    prove @counts.between(x, y) == in_both(@hubs, x, y)
    count_same(
      all_numbers(),
      each => @rows.is_holder(each, a) and @rows.is_holder(each, b),
      each => has_at(@hubs, x, each) and has_at(@hubs, y, each),
    )
  }
}

// The contact's holders are the accounts whose hubs have it, leaving one account out.
spec fn Graph.has_other_holders(self, contact: Number, account: Number) -> Bool {
  every h: Number {
    @rows.is_holder(contact, h) == (h != account and @hub_has(h, contact))
  }
}

spec fn Graph.can_store(self, account: Number, contact: Number) -> Bool {
  @rows.standing(account).hub is not none
    and not @hub_has(account, contact)
    and @has_other_holders(contact, account)
}

spec fn Graph.can_unstore(self, account: Number, contact: Number) -> Bool {
  @hub_has(account, contact) and @has_other_holders(contact, account)
}

// The counts between `hub` and each other hub that has the contact have changed, and no others.
spec fn is_adjusted(
  counts: PairCounts,
  before: PairCounts,
  hubs: [Hub],
  hub: u32,
  contact: Number,
  change: Int,
) -> Bool {
  every x: u32 {
    every y: u32 {
      x == y
        or counts.between(x, y)
          == before.between(x, y)
            + if (x == hub and has_at(hubs, y, contact))
                or (y == hub and has_at(hubs, x, contact)) {
                  change
                } else {
                  0
                }
    }
  }
}

// The same, partway through the contact's holders.
spec fn is_adjusted_for(
  counts: PairCounts,
  before: PairCounts,
  hub: u32,
  change: Int,
  is_done: fn(u32) -> Bool,
) -> Bool {
  every x: u32 {
    every y: u32 {
      x == y
        or counts.between(x, y)
          == before.between(x, y)
            + if (x == hub and is_done(y)) or (y == hub and is_done(x)) { change } else { 0 }
    }
  }
}

// Each of the contact's holders has a hub of its own, which isn't `hub`.
spec fn are_holders_placed(table: Rows, hubs: [Hub], hub: u32, contact: Number) -> Bool {
  (every h: Number {
    if table.is_holder(contact, h) {
      h < table.heads.size
        and table.heads[h].hub() != hub
        and has_at(hubs, table.heads[h].hub(), contact)
        and hubs[table.heads[h].hub()].account == h
    }
  })
    and every x: u32 {
      if x != hub and has_at(hubs, x, contact) {
        table.is_holder(contact, hubs[x].account) and table.heads[hubs[x].account].hub() == x
      }
    }
}

proof fn Graph.holders_are_placed(self, account: Number, hub: u32, contact: Number) {
  require @rows.is_sound(), are_hubs_placed(@rows, @hubs, @free_hubs, @settings.threshold)
  require @rows.standing(account).hub == hub, @has_other_holders(contact, account)
  claim are_holders_placed(@rows, @hubs, hub, contact)
}

// One hub has gained or lost a contact, and the others are as they were.
spec fn is_one_change(hubs: [Hub], before: [Hub], hub: u32, contact: Number, change: Int) -> Bool {
  hub < hubs.size
    and hubs.size == before.size
    and hubs[hub].is_changed(before[hub], contact, change)
    and change == (if before[hub].has(contact) { -1 } else { 1 })
    and every x in 0..hubs.size { x == hub or identical(hubs[x], before[x]) }
}

proof fn counts_stay_right(
  counts: PairCounts,
  old_counts: PairCounts,
  hubs: [Hub],
  before: [Hub],
  hub: u32,
  contact: Number,
  change: Int,
) {
  require are_counts_right(old_counts, before), is_one_change(hubs, before, hub, contact, change)
  require is_adjusted(counts, old_counts, hubs, hub, contact, change)
  claim are_counts_right(counts, hubs)

  prove every x: u32 {
    every y: u32 { x == y or counts.between(x, y) == in_both(hubs, x, y) }
  } by {
    count_differs_on(
      contact,
      each => has_at(hubs, x, each) and has_at(hubs, y, each),
      each => has_at(before, x, each) and has_at(before, y, each),
    )
  }
}

// The account's hub has gained or lost the contact, and the counts have followed.
spec fn Graph.has_restocked(
  self,
  before: Graph,
  account: Number,
  contact: Number,
  change: Int,
) -> Bool {
  @has_sound_parts()
    and (every a: Number {
      @hub_size(a) == before.hub_size(a) + if a == account { change } else { 0 }
    })
    and every a: Number {
      every c: Number {
        @hub_has(a, c)
          == if a == account and c == contact { change > 0 } else { before.hub_has(a, c) }
      }
    }
}

proof fn hub_changed(
  before: Graph,
  after: Graph,
  account: Number,
  hub: u32,
  contact: Number,
  change: Int,
) {
  require before.has_sound_parts(), before.rows.standing(account).hub == hub
  require is_one_change(after.hubs, before.hubs, hub, contact, change)
  require identical(after.rows, before.rows),
    after.free_hubs == before.free_hubs,
    after.settings == before.settings
  claim are_hubs_placed(after.rows, after.hubs, after.free_hubs, after.settings.threshold)
  claim every a: Number {
    after.hub_size(a) == before.hub_size(a) + if a == account { change } else { 0 }
  }

  claim every a: Number {
    every c: Number {
      after.hub_has(a, c)
        == if a == account and c == contact { change > 0 } else { before.hub_has(a, c) }
    }
  }
}

spec fn joins(a: Number, b: Number, one: Number, other: Number) -> Bool {
  (a == one and b == other) or (a == other and b == one)
}

// The link between the two has been added or removed, and no other.
spec fn Graph.has_relinked(
  self,
  before: Graph,
  one: Number,
  other: Number,
  is_there: Bool,
) -> Bool {
  every a: Number {
    every b: Number {
      @is_linked(a, b) == if joins(a, b, one, other) { is_there } else { before.is_linked(a, b) }
    }
  }
}

spec fn with_contact(standing: Standing, is_stored: Bool, change: Int) -> Standing {
  if is_stored { standing.plus(0, change) } else { standing.plus(change, 0) }
}

// The two ends of a link, and whether each stores the other.
spec data Ends { small: Number, large: Number, small_stores: Bool, large_stores: Bool }

spec fn Ends.stores(self, a: Number, c: Number) -> Bool {
  (a == @small and c == @large and @small_stores) or (a == @large and c == @small and @large_stores)
}

spec fn Ends.stored_by(self, a: Number) -> Int {
  Int((a == @small and @small_stores) or (a == @large and @large_stores))
}

// The rows have gained or lost both ends of the link.
spec fn has_new_ends(table: Rows, before: Rows, ends: Ends, change: Int) -> Bool {
  table.is_sound()
    and (every a: Number {
      table.standing(a)
        == if a == ends.small or a == ends.large {
          with_contact(before.standing(a), ends.stored_by(a) == 1, change)
        } else {
          before.standing(a)
        }
    })
    and every a: Number {
      every c: Number {
        if joins(a, c, ends.small, ends.large) {
          table.is_loose(a, c) == (change > 0 and not ends.stores(a, c))
            and table.is_holder(c, a) == (change > 0 and ends.stores(a, c))
        } else {
          table.is_loose(a, c) == before.is_loose(a, c)
            and table.is_holder(c, a) == before.is_holder(c, a)
        }
      }
    }
}

// So have the hubs.
spec fn Graph.has_new_stock(self, before: Graph, ends: Ends, change: Int) -> Bool {
  @has_sound_parts()
    and (every a: Number {
      @hub_size(a) == before.hub_size(a) + if ends.stored_by(a) == 1 { change } else { 0 }
    })
    and every a: Number {
      every c: Number {
        @hub_has(a, c) == if ends.stores(a, c) { change > 0 } else { before.hub_has(a, c) }
      }
    }
}

proof fn link_stays_coherent(before: Graph, after: Graph, ends: Ends, change: Int) {
  require before.is_coherent(), change == 1 or change == -1
  require ends.small != ends.large, ends.small != nobody, ends.large != nobody
  require before.rows.is_holder(ends.large, ends.small) == (change < 0 and ends.small_stores)
  require before.rows.is_holder(ends.small, ends.large) == (change < 0 and ends.large_stores)
  require has_new_ends(after.rows, before.rows, ends, change),
    after.has_new_stock(before, ends, change)
  claim after.is_coherent() and after.has_relinked(before, ends.small, ends.large, change > 0)

  prove are_links_sound(after.rows)
}

proof fn hubs_stay(before: Graph, after: Graph) {
  require are_hubs_placed(before.rows, before.hubs, before.free_hubs, before.settings.threshold)
  require identical(after.hubs, before.hubs),
    after.free_hubs == before.free_hubs,
    after.settings == before.settings
  require every a: Number { after.rows.standing(a).hub == before.rows.standing(a).hub }
  claim are_hubs_placed(after.rows, after.hubs, after.free_hubs, after.settings.threshold)
  claim every a: Number { after.hub_size(a) == before.hub_size(a) }
  claim every a: Number {
    every c: Number { after.hub_has(a, c) == before.hub_has(a, c) }
  }
}

// What the hubs have depends on nothing else in the rows.
proof fn stock_stays(before: Graph, after: Graph) {
  require before.has_sound_parts(), after.rows.is_sound()
  require identical(after.hubs, before.hubs),
    identical(after.counts, before.counts),
    after.free_hubs == before.free_hubs,
    after.settings == before.settings
  require every a: Number { after.rows.standing(a).hub == before.rows.standing(a).hub }
  claim after.has_sound_parts()
  claim every a: Number { after.hub_size(a) == before.hub_size(a) }
  claim every a: Number {
    every c: Number { after.hub_has(a, c) == before.hub_has(a, c) }
  }
}

// It's coherent, with the same links, and only this account's standing may have changed.
spec fn Graph.has_reshaped(self, before: Graph, account: Number) -> Bool {
  @is_coherent()
    and @has_links_of(before)
    and every a: Number { a == account or @rows.standing(a) == before.rows.standing(a) }
}

// In the rows, the contact has gone from loose to stored, or back.
spec fn has_shifted(
  table: Rows,
  before: Rows,
  account: Number,
  contact: Number,
  change: Int,
) -> Bool {
  table.is_sound()
    and before.is_loose(account, contact) == (change > 0)
    and before.is_holder(contact, account) == (change < 0)
    and (every a: Number {
      table.standing(a)
        == if a == account { before.standing(a).plus(-change, change) } else { before.standing(a) }
    })
    and every a: Number {
      every c: Number {
        if a == account and c == contact {
          table.is_loose(a, c) == (change < 0) and table.is_holder(c, a) == (change > 0)
        } else {
          table.is_loose(a, c) == before.is_loose(a, c)
            and table.is_holder(c, a) == before.is_holder(c, a)
        }
      }
    }
}

proof fn move_stays_coherent(
  before: Graph,
  after: Graph,
  account: Number,
  contact: Number,
  change: Int,
) {
  require before.is_coherent(), change == 1 or change == -1
  require has_shifted(after.rows, before.rows, account, contact, change),
    after.has_restocked(before, account, contact, change)
  claim after.has_reshaped(before, account)

  prove are_links_sound(after.rows)
}

// No count changes when an empty hub is added or replaced.
proof fn counts_ignore_empty_hubs(
  counts: PairCounts,
  old_counts: PairCounts,
  hubs: [Hub],
  before: [Hub],
) {
  require are_counts_right(old_counts, before)
  require every x: u32 {
    every y: u32 { counts.between(x, y) == old_counts.between(x, y) }
  }

  require every x: u32 {
    every c: Number { has_at(hubs, x, c) == has_at(before, x, c) }
  }

  claim are_counts_right(counts, hubs)

  prove every x: u32 {
    every y: u32 { in_both(hubs, x, y) == in_both(before, x, y) }
  }
}

// The account has been given an empty hub, has given one up, or has kept its own.
proof fn rehousing_stays_coherent(before: Graph, after: Graph, account: Number) {
  require before.is_coherent(), after.rows.has_contacts_of(before.rows, account)
  require after.rows.standing(account).stored() == before.rows.standing(account).stored()
  require are_hubs_placed(after.rows, after.hubs, after.free_hubs, after.settings.threshold)
  require every x: u32 {
    every y: u32 { after.counts.between(x, y) == before.counts.between(x, y) }
  }

  require every x: u32 {
    every c: Number { has_at(after.hubs, x, c) == has_at(before.hubs, x, c) }
  }

  require every a: Number { after.hub_size(a) == before.hub_size(a) }
  require every c: Number { after.hub_has(account, c) == before.hub_has(account, c) }
  claim after.has_reshaped(before, account)

  counts_ignore_empty_hubs(after.counts, before.counts, after.hubs, before.hubs)
  prove after.has_links_of(before)
  prove are_links_sound(after.rows)
}

// An account whose number of links has just changed by one, and that has yet to be reclassified.
spec fn Graph.is_nearly_in_order(self, account: Number) -> Bool {
  (standing, is_queued) = (@rows.standing(account), @moving.has(account))
  has_few_to_move(standing, @settings.threshold)
    and (is_queued or not class_for(standing).is_moving)
    and (standing.hub is not none) == (is_queued or standing.is_popular)
}

spec fn is_due_popular(standing: Standing, threshold: Int) -> Bool {
  if standing.is_popular { standing.degree > threshold / 2 } else { standing.degree >= threshold }
}

spec fn left_to_move(standing: Standing) -> Int {
  if standing.is_popular { standing.loose } else { standing.stored() }
}

// The same, for both ends of a link, while every other account is in order.
spec fn Graph.awaits_classes(self, low: Number, high: Number) -> Bool {
  @is_coherent()
    and low != high
    and low != nobody
    and high != nobody
    and @is_nearly_in_order(low)
    and @is_nearly_in_order(high)
    and every a: Number { a == low or a == high or @is_in_order(a) }
}

// The account won't turn around unless its degree is `line`.
spec fn Graph.can_only_turn_at(self, account: Number, line: Int) -> Bool {
  standing = @rows.standing(account)
  standing.degree == line or is_due_popular(standing, @settings.threshold) == standing.is_popular
}

// The two ends have been reclassified, and a step has been taken.
spec fn Graph.has_finished(self, before: Graph, low: Number, high: Number) -> Bool {
  @is_sound() and @has_links_of(before) and every a: Number {
    (now, was) = (@rows.standing(a), before.rows.standing(a))
    now.degree == was.degree
      and now.is_popular
        == (if a == low or a == high {
          is_due_popular(was, @settings.threshold)
        } else {
          was.is_popular
        })
      and (now.is_popular != was.is_popular or left_to_move(now) <= left_to_move(was))
  }
}

proof fn ready_for_classes(before: Graph, after: Graph, one: Number, other: Number, change: Int) {
  require before.is_sound(), after.is_coherent(), change == 1 or change == -1
  require one != other, one != nobody, other != nobody
  require identical(after.moving, before.moving), after.settings == before.settings
  require every a: Number {
    (now, was) = (after.rows.standing(a), before.rows.standing(a))
    if a != one and a != other {
      now == was
    } else if change > 0 {
      now == with_contact(was, was.is_popular, 1)
    } else {
      now == was.plus(-1, 0) or now == was.plus(0, -1)
    }
  }

  spec line = if change > 0 { after.settings.threshold } else { after.settings.threshold / 2 }
  claim after.awaits_classes(one, other) and after.awaits_classes(other, one)
  claim after.can_only_turn_at(one, line) and after.can_only_turn_at(other, line)

  prove before.is_coherent() and every a: Number { before.is_in_order(a) }
  prove before.is_in_order(one) and before.is_in_order(other)
  before.sizes_agree(one)
  before.sizes_agree(other)
  after.sizes_agree(one)
  after.sizes_agree(other)
}

proof fn update_is_fair(
  before: Graph,
  linked: Graph,
  after: Graph,
  low: Number,
  high: Number,
  change: Int,
) {
  require before.is_sound(),
    after.has_finished(linked, low, high),
    after.settings == before.settings
  require change == 1 or change == -1
  require every a: Number {
    (now, was) = (linked.rows.standing(a), before.rows.standing(a))
    if a != low and a != high {
      now == was
    } else if change > 0 {
      now == with_contact(was, was.is_popular, 1)
    } else {
      now == was.plus(-1, 0) or now == was.plus(0, -1)
    }
  }

  claim turns_only_at_lines(before, after) and no_move_grows(before, after)
}
