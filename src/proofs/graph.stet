// What makes a graph sound.
part of graph

spec fn has_at(hubs: [Hub], hub: u32, contact: Number) -> Bool {
  hub < hubs.size and hubs[hub].has(contact)
}

// Each stored count is the number of contacts that its two hubs share.
spec fn are_counts_right(counts: PairCounts, hubs: [Hub]) -> Bool {
  opaque

  every x: u32 {
    every y: u32 { x == y or counts.between(x, y) == in_both(hubs, x, y) }
  }
}

spec fn in_both(hubs: [Hub], x: u32, y: u32) -> Int {
  all_numbers().count(each => has_at(hubs, x, each) and has_at(hubs, y, each))
}

// Each hub is its account's, or else is empty.
spec fn are_hubs_placed(table: Rows, hubs: [Hub], free_hubs: [u32], threshold: Int) -> Bool {
  opaque

  table.standing(nobody).hub is none
    and (every a: Number {
      if table.standing(a).hub is some(x) {
        x < hubs.size and hubs[x].account == a and hubs[x].demotion_size == threshold / 2
      }
    })
    and (every x: u32 {
      if x < hubs.size {
        hubs[x].is_sound()
          and if hubs[x].account == nobody {
            every c: Number { not hubs[x].has(c) }
          } else {
            table.standing(hubs[x].account).hub == x
          }
      }
    })
    and free_hubs.all_distinct(x => x)
    and every x in free_hubs { x < hubs.size and hubs[x].account == nobody }
}

spec fn Graph.has_sound_parts(self) -> Bool {
  @rows.is_sound()
    and are_counts_right(@counts, @hubs)
    and are_hubs_placed(@rows, @hubs, @free_hubs, @settings.threshold)
}

spec fn Graph.hub_has(self, account: Number, contact: Number) -> Bool {
  @rows.standing(account).hub is some(x) and has_at(@hubs, x, contact)
}

spec fn Graph.hub_size(self, account: Number) -> Int {
  if @rows.standing(account).hub is some(x) and x < @hubs.size { @hubs[x].size } else { 0 }
}

// Every link is at both its ends, once, and the hubs have just what the rows say is stored.
spec fn Graph.is_coherent(self) -> Bool {
  @has_sound_parts()
    and (every a: Number { @rows.standing(a).stored() == @hub_size(a) })
    and (every a: Number {
      every c: Number { @rows.is_holder(c, a) == @hub_has(a, c) }
    })
    and are_links_sound(@rows)
}

spec fn are_links_sound(table: Rows) -> Bool {
  opaque

  every a: Number {
    every c: Number {
      has_contact(table, a, c) == has_contact(table, c, a)
        and not (table.is_loose(a, c) and table.is_holder(c, a))
        and not has_contact(table, a, a)
        and not has_contact(table, nobody, a)
    }
  }
}

spec fn has_contact(table: Rows, account: Number, contact: Number) -> Bool {
  table.is_loose(account, contact) or table.is_holder(contact, account)
}

spec fn class_for(standing: Standing) -> Class {
  if standing.is_popular {
    if standing.loose == 0 { :heavy } else { :promoting }
  } else {
    if standing.stored() == 0 { :light } else { :demoting }
  }
}

// The account is in the right class, is queued if it's moving, and has few contacts to walk.
spec fn is_in_order(standing: Standing, is_queued: Bool, threshold: Int) -> Bool {
  (if standing.is_popular { standing.degree > threshold / 2 } else { standing.degree < threshold })
    and is_queued == class_for(standing).is_moving
    and (standing.hub is none) == (class_for(standing) is :light)
    and has_few_to_move(standing, threshold)
}

spec fn has_few_to_move(standing: Standing, threshold: Int) -> Bool {
  standing.loose <= threshold and (standing.is_popular or standing.stored() <= threshold / 2)
}

spec fn Graph.is_in_order(self, account: Number) -> Bool {
  is_in_order(@rows.standing(account), @moving.has(account), @settings.threshold)
}

// What the sizes in an account's head say about its contacts.
proof fn Graph.sizes_agree(self, account: Number) {
  require @is_coherent()

  spec standing = @rows.standing(account)
  claim standing.loose >= 0 and standing.stored() >= 0
  claim standing.hub is not none or (standing.stored() == 0 and not standing.is_popular)
  claim every c: Number {
    if @rows.is_loose(account, c) { standing.loose > 0 and c != nobody }
  }

  claim every c: Number {
    if @rows.is_holder(c, account) { standing.stored() > 0 and c != nobody }
  }

  claim account >= @rows.heads.size or standing == @rows.heads[account].standing()

  @rows.sizes_agree(account)
  if standing.hub is some(x) { @hubs[x].size_counts() }
  prove not has_contact(@rows, nobody, account)
}

spec fn loose_in_stored(table: Rows, a: Number, b: Number) -> Int {
  all_numbers().count(each => table.is_loose(a, each) and table.is_holder(each, b))
}

spec fn stored_in_both(table: Rows, a: Number, b: Number) -> Int {
  all_numbers().count(each => table.is_holder(each, a) and table.is_holder(each, b))
}

// The equation at the top of src/view.stet, and when each of its terms is 0.
proof fn Graph.count_splits(self, a: Number, b: Number) {
  require @is_coherent()

  spec (first, second) = (@rows.standing(a), @rows.standing(b))
  claim @true_count(a, b)
    == @rows.shared(a, b)
      + loose_in_stored(@rows, a, b)
      + loose_in_stored(@rows, b, a)
      + stored_in_both(@rows, a, b)
  claim @true_count(a, b) == @true_count(b, a) and @rows.shared(a, b) == @rows.shared(b, a)
  claim if first.loose == 0 or second.loose == 0 { @rows.shared(a, b) == 0 }
  claim if first.loose == 0 or second.stored() == 0 { loose_in_stored(@rows, a, b) == 0 }
  claim if second.loose == 0 or first.stored() == 0 { loose_in_stored(@rows, b, a) == 0 }
  claim if first.stored() == 0 or second.stored() == 0 { stored_in_both(@rows, a, b) == 0 }
  claim if a != b and first.hub is some(x) and second.hub is some(y) {
    stored_in_both(@rows, a, b) == @counts.between(x, y)
  }

  @sizes_agree(a)
  @sizes_agree(b)
  if a != b and first.hub is some(x) and second.hub is some(y) {
    prove x != y
    prove @counts.between(x, y) == in_both(@hubs, x, y)
    count_same(
      all_numbers(),
      each => @rows.is_holder(each, a) and @rows.is_holder(each, b),
      each => has_at(@hubs, x, each) and has_at(@hubs, y, each),
    )
  }
}
