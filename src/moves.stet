// Moves accounts between classes, a contact at a time.
part of graph

// Starts, turns around or ends the account's move, after its number of links has changed.
fn Graph.reclassify(edit self, account: Number, id: Account) {
  spec was = (old @rows).standing(account)
  spec is_fit =
    (old self).is_coherent() and account != nobody and (old self).is_nearly_in_order(account)
  claim if is_fit {
    now = @rows.standing(account)
    @has_reshaped(old self, account)
      and @is_in_order(account)
      and now
        == Standing { ..was, hub: now.hub, is_popular: is_due_popular(was, @settings.threshold) }
      and every a: Number { a == account or @moving.has(a) == (old @moving).has(a) }
  }

  proof if is_fit { @sizes_agree(account) }
  head = copy @rows.heads[account]
  popular = is_popular(head.is_popular(), head.degree(), @settings.threshold)
  if popular == head.is_popular() {
    if head.has_hub() and @moving.has(account) { @end_move_if_done(account) }
    return
  }

  if popular { @totals.promotions += 1 } else { @totals.demotions += 1 }
  @turn(account, id, popular)
  proof if is_fit { @sizes_agree(account) }
  if @class(account).is_moving {
    @moving.add(account)
    @new_classes.push((id, @class(account)))
  } else {
    @end_move_if_done(account)
  }
}

// Gives the account a hub, unless it has one.
fn Graph.turn(edit self, account: Number, id: Account, popular: Bool) {
  spec was = (old @rows).standing(account)
  spec is_fit = (old self).is_coherent() and account != nobody
  claim if is_fit {
    now = @rows.standing(account)
    @has_reshaped(old self, account)
      and now.hub is not none
      and now == Standing { ..was, hub: now.hub, is_popular: popular }
  }

  proof if is_fit { @sizes_agree(account) }
  head = @rows.heads[account]
  hub = if head.has_hub() { head.hub() } else { @new_hub(account, id) }
  @rows.set_hub(account, hub, popular)
  proof if is_fit {
    prove are_hubs_placed(@rows, @hubs, @free_hubs, @settings.threshold)
    rehousing_stays_coherent(old self, self, account)
  }
}

inline fn Graph.new_hub(edit self, account: Number, id: Account) -> u32 {
  fresh = Hub(account, id, @settings.threshold / 2)
  hub = @free_hubs.pop() else u32(@hubs.size)
  if hub == @hubs.size { @hubs.push(fresh) } else { @hubs[hub] = fresh }
  @counts.make_room(hub)
  hub
}

fn Graph.take_step(edit self, effect: Effect, counts: Int) -> Work {
  claim if (old self).is_sound() { @has_stepped(old self, result.moved) }
  claim result.effect == effect and is_one_step(result, self)
  claim result.counts == counts + PairCounts.add.calls.size
    and result.moved == Graph.move_one.calls.size

  var work = Work { effect, counts }
  while work.moved < @settings.step_size and not @moving.is_empty() {
    work.counts += @move_one(@moving.key_at(0))
    work.moved += 1
  }

  work
}

fn Graph.move_one(edit self, account: Number) -> Int {
  spec is_fit = (old self).is_sound() and (old @moving).has(account)
  claim if is_fit { @has_stepped(old self, 1) }
  claim result == PairCounts.add.calls.size
  claim before Hub.remove_last(hub) {
    not is_fit or (hub.is_sound() and hub.size <= hub.demotion_size)
  }

  proof if is_fit {
    prove @is_coherent() and @is_in_order(account)
    @sizes_agree(account)
  }

  counts = if @rows.heads[account].is_popular() {
    @promote_one(account)
  } else {
    @demote_one(account)
  }

  prove if is_fit { @has_reshaped(old self, account) }
  @end_move_if_done(account)
  proof if is_fit {
    prove @has_reshaped(old self, account) and @is_in_order(account)
    prove every a: Number { @is_in_order(a) }
    sum_differs_on(
      account,
      each => left_to_move(@rows.standing(each)),
      each => left_to_move((old @rows).standing(each)),
    )
  }

  counts
}

fn Graph.promote_one(edit self, account: Number) -> Int {
  spec was = (old @rows).standing(account)
  spec is_fit = (old self).is_coherent() and was.hub is not none
  claim if is_fit {
    @has_reshaped(old self, account) and @rows.standing(account) == was.plus(-1, 1)
  }

  claim result == PairCounts.add.calls.size

  contact = @rows.give_to_hub(account)
  @rows.prefetch_head(@rows.loose(account).last_items(8).first() else nobody)
  proof if is_fit {
    (old self).sizes_agree(contact)
    stock_stays(old self, self)
    prove contact != account
      and (old self).is_linked(contact, account)
      and not (old @rows).is_holder(contact, account)
    prove @can_store(account, contact)
  }

  counts = @store(account, contact)
  spec stocked = self
  @rows.add_holder(contact, account)
  proof if is_fit {
    prove has_shifted(@rows, old @rows, account, contact, 1)
    stock_stays(stocked, self)
    move_stays_coherent(old self, self, account, contact, 1)
  }

  counts
}

fn Graph.demote_one(edit self, account: Number) -> Int {
  spec was = (old @rows).standing(account)
  spec is_fit = (old self).is_coherent() and was.hub is not none
  claim if is_fit {
    @has_reshaped(old self, account) and @rows.standing(account) == was.plus(1, -1)
  }

  claim result == PairCounts.add.calls.size

  proof if is_fit { @sizes_agree(account) }
  hub = @rows.heads[account].hub()
  contact = @hubs[hub].remove_last()
  proof if is_fit {
    hub_changed(old self, self, account, hub, contact, -1)
    prove (old self).hub_has(account, contact)
    prove @rows.is_holder(contact, account)
      and not @rows.is_loose(account, contact)
      and contact != account
  }

  spec emptied = self
  @rows.take_from_hub(account, contact)
  @rows.remove_holder(contact, account)
  proof if is_fit {
    prove has_shifted(@rows, old @rows, account, contact, -1)
    hubs_stay(emptied, self)
    @holders_are_placed(account, hub, contact)
  }

  changed = @adjust_counts(hub, contact, -1)
  proof if is_fit {
    counts_stay_right(@counts, old @counts, @hubs, old @hubs, hub, contact, -1)
    move_stays_coherent(old self, self, account, contact, -1)
  }

  changed
}

fn Graph.end_move_if_done(edit self, account: Number) {
  spec was = (old @rows).standing(account)
  spec is_fit = (old self).is_coherent() and was.hub is not none
  claim if is_fit {
    @has_reshaped(old self, account)
      and @rows.standing(account)
        == (if class_for(was) is :light { Standing { ..was, hub: none } } else { was })
      and every a: Number {
        @moving.has(a) == ((old @moving).has(a) and (a != account or class_for(was).is_moving))
      }
  }

  class = @class(account)
  if class.is_moving { return }
  @moving.swap_remove(account)
  @new_classes.push((@hubs[@rows.heads[account].hub()].id, class))
  if class is :light { @free_hub(account) }
}

fn Graph.free_hub(edit self, account: Number) {
  spec was = (old @rows).standing(account)
  spec is_fit = (old self).is_coherent() and was.hub is not none and class_for(was) is :light
  claim if is_fit {
    @has_reshaped(old self, account) and @rows.standing(account) == Standing { ..was, hub: none }
  }

  hub = @rows.heads[account].hub()
  proof if is_fit {
    @sizes_agree(account)
    prove every c: Number {
      if @rows.is_holder(account, c) { @is_linked(account, c) }
    }
  }

  @hubs[hub] = Hub(nobody, 0, 0)
  @free_hubs.push(hub)
  @rows.clear_hub(account)
  proof if is_fit { rehousing_stays_coherent(old self, self, account) }
}
