// Adds or removes a link in the rows, the hubs and the stored counts.
part of graph

// A new contact goes straight to where it belongs, so a move never gets longer. This and `unlink`
// return how many stored counts changed.
inline fn Graph.link(edit self, small: Number, large: Number) -> Int {
  spec is_fit = (old self).is_coherent()
    and small != large
    and small != nobody
    and large != nobody
    and not (old self).is_linked(small, large)
  claim if is_fit {
    @is_coherent() and @has_relinked(old self, small, large, true)
  }

  claim result == PairCounts.add.calls.size

  claim if is_fit {
    every a: Number {
      was = (old @rows).standing(a)
      @rows.standing(a)
        == if a == small or a == large { with_contact(was, was.is_popular, 1) } else { was }
    }
  }

  proof if is_fit {
    @sizes_agree(small)
    @sizes_agree(large)
    prove not @is_linked(large, small)
  }

  (small_stores, large_stores) = (@rows.heads[small].is_popular(), @rows.heads[large].is_popular())
  spec ends = Ends { small, large, small_stores, large_stores }
  counts = @store_ends(small, large, small_stores, large_stores)
  spec stocked = self
  add_end(edit @rows, large, small, large_stores, small_stores)
  add_end(edit @rows, small, large, small_stores, large_stores)
  proof if is_fit {
    prove has_new_ends(@rows, old @rows, ends, 1)
    stock_stays(stocked, self)
    link_stays_coherent(old self, self, ends, 1)
  }

  counts
}

// `small` has no more links than `large`. Returns none if they aren't linked.
inline fn Graph.unlink(edit self, small: Number, large: Number) -> Int? {
  spec is_fit = (old self).is_coherent()
    and (old @rows).standing(small).degree <= (old @rows).standing(large).degree
  claim if result is none { identical(self, old self) }
  claim (result else 0) == PairCounts.add.calls.size
  claim if is_fit { (result is none) == not (old self).is_linked(small, large) }
  claim if is_fit and result is not none {
    @is_coherent() and @has_relinked(old self, small, large, false)
  }

  claim if is_fit and result is not none {
    every a: Number {
      was = (old @rows).standing(a)
      @rows.standing(a)
        == if a == small or a == large {
          with_contact(was, (old @rows).is_holder(if a == small { large } else { small }, a), -1)
        } else {
          was
        }
    }
  }

  proof if is_fit {
    @sizes_agree(small)
    @sizes_agree(large)
    @nobody_has_no_links()
  }

  if @rows.heads[small].degree() == 0 { return none }
  (small_stores, large_stores) = (@stores(small, large), @rows.has_holder(small, large))
  if not remove_end(edit @rows, small, large, small_stores, large_stores) { return none }
  prove if is_fit {
    small != large and (old self).is_linked(large, small) and small != nobody and large != nobody
  }

  if not remove_end(edit @rows, large, small, large_stores, small_stores) {
    panic("a link was at only one of its ends")
  }

  spec ends = Ends { small, large, small_stores, large_stores }
  proof if is_fit {
    prove has_new_ends(@rows, old @rows, ends, -1)
    stock_stays(old self, self)
    prove not small_stores or @can_unstore(small, large)
    prove not large_stores or @can_unstore(large, small)
  }

  counts = @unstore_ends(small, large, small_stores, large_stores)
  proof if is_fit { link_stays_coherent(old self, self, ends, -1) }
  counts
}

inline fn add_end(
  edit table: Rows,
  account: Number,
  contact: Number,
  is_stored: Bool,
  is_holder: Bool,
) {
  spec was = (old table).standing(account)
  claim if (old table).is_sound()
      and contact != nobody
      and (was.hub is not none or not is_stored)
      and not (old table).is_loose(account, contact)
      and not (old table).is_holder(account, contact) {
    table.has_changed(old table, account, contact, not is_stored, is_holder)
      and table.standing(account) == with_contact(was, is_stored, 1)
  }

  if is_stored {
    table.add_stored(account, contact, is_holder)
  } else {
    table.add_loose(account, contact, is_holder)
  }
}

// Returns false, and changes nothing, if it should be loose and isn't.
inline fn remove_end(
  edit table: Rows,
  account: Number,
  contact: Number,
  is_stored: Bool,
  is_holder: Bool,
) -> Bool {
  spec was = (old table).standing(account)
  spec is_fit = (old table).is_sound()
    and contact != nobody
    and is_holder == (old table).is_holder(account, contact)
    and (not is_stored or (was.hub is not none and not (old table).is_loose(account, contact)))
  claim result or identical(table, old table)
  claim if is_fit {
    result == (is_stored or (old table).is_loose(account, contact))
  }

  claim if is_fit and result {
    table.has_changed(old table, account, contact, false, false)
      and table.standing(account) == with_contact(was, is_stored, -1)
  }

  if not is_stored { return table.remove_loose(account, contact) }
  table.remove_stored(account, contact, is_holder)
  true
}

inline fn Graph.store_ends(
  edit self,
  small: Number,
  large: Number,
  small_stores: Bool,
  large_stores: Bool,
) -> Int {
  spec is_fit = (old self).has_sound_parts()
    and small != large
    and (not small_stores or (old self).can_store(small, large))
    and (not large_stores or (old self).can_store(large, small))
  claim if is_fit {
    @has_new_stock(old self, Ends { small, large, small_stores, large_stores }, 1)
  }

  claim result == PairCounts.add.calls.size

  counts = if small_stores { @store(small, large) } else { 0 }
  if not large_stores { return counts }
  counts + @store(large, small)
}

inline fn Graph.unstore_ends(
  edit self,
  small: Number,
  large: Number,
  small_stores: Bool,
  large_stores: Bool,
) -> Int {
  spec is_fit = (old self).has_sound_parts()
    and small != large
    and (not small_stores or (old self).can_unstore(small, large))
    and (not large_stores or (old self).can_unstore(large, small))
  claim if is_fit {
    @has_new_stock(old self, Ends { small, large, small_stores, large_stores }, -1)
  }

  claim result == PairCounts.add.calls.size

  counts = if large_stores { @unstore(large, small) } else { 0 }
  if not small_stores { return counts }
  counts + @unstore(small, large)
}

// These two return how many stored counts changed. The account isn't among the contact's holders.
inline fn Graph.store(edit self, account: Number, contact: Number) -> Int {
  spec is_fit = (old self).has_sound_parts() and (old self).can_store(account, contact)
  claim if is_fit { @has_restocked(old self, account, contact, 1) }
  claim result == PairCounts.add.calls.size

  hub = @rows.heads[account].hub()
  proof if is_fit { @rows.sizes_agree(account) }
  @hubs[hub].add(contact)
  proof if is_fit { @holders_are_placed(account, hub, contact) }

  changed = @adjust_counts(hub, contact, 1)
  proof if is_fit {
    counts_stay_right(@counts, old @counts, @hubs, old @hubs, hub, contact, 1)
  }

  changed
}

inline fn Graph.unstore(edit self, account: Number, contact: Number) -> Int {
  spec is_fit = (old self).has_sound_parts() and (old self).can_unstore(account, contact)
  claim if is_fit { @has_restocked(old self, account, contact, -1) }
  claim result == PairCounts.add.calls.size

  hub = @rows.heads[account].hub()
  proof if is_fit { @rows.sizes_agree(account) }
  @hubs[hub].remove(contact)
  proof if is_fit { @holders_are_placed(account, hub, contact) }

  changed = @adjust_counts(hub, contact, -1)
  proof if is_fit {
    counts_stay_right(@counts, old @counts, @hubs, old @hubs, hub, contact, -1)
  }

  changed
}

inline fn Graph.adjust_counts(edit self, hub: u32, contact: Number, change: Int) -> Int {
  spec is_fit = (old @rows).is_sound() and are_holders_placed(old @rows, old @hubs, hub, contact)
  claim if is_fit {
    is_adjusted(@counts, old @counts, @hubs, hub, contact, change)
  }

  claim result == PairCounts.add.calls.size

  head = @rows.heads[contact]
  proof if is_fit { @rows.holders_split(contact) }
  var changed = 0, lanes = head.held_lanes()
  while head.next_holder(edit lanes) is some(holder) {
    invariant changed == PairCounts.add.calls.size
    invariant if is_fit {
      head.are_distinct(lanes) and every h: Number {
        if head.has_in(lanes, h) { head.holds(h) }
      }
    }

    invariant if is_fit {
      is_adjusted_for(
        @counts,
        old @counts,
        hub,
        change,
        x => has_at(@hubs, x, contact)
          and head.holds(@hubs[x].account)
          and not head.has_in(lanes, @hubs[x].account),
      )
    }

    @counts.add(hub, @rows.heads[holder].hub(), change)
    changed += 1
  }

  if not head.is_crowded() { return changed }
  crowd = @rows.crowd(contact)
  for holder in crowd {
    invariant changed == PairCounts.add.calls.size
    invariant if is_fit {
      is_adjusted_for(
        @counts,
        old @counts,
        hub,
        change,
        x => has_at(@hubs, x, contact) and not _rest.has(@hubs[x].account),
      )
    }

    @counts.add(hub, @rows.heads[holder].hub(), change)
    changed += 1
  }

  changed
}
