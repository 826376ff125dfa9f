// The words that the graph's claims use, and the rules that follow from those claims.
part of graph

// A new graph is sound, and each change keeps it so. src/proofs/graph.stet has the details.
pub spec fn Graph.is_sound(self) -> Bool {
  opaque

  @is_coherent() and every account: Number { @is_in_order(account) }
}

pub spec fn Graph.is_linked(self, a: Number, b: Number) -> Bool { has_contact(@rows, a, b) }

// What a count means: the number of accounts that are linked to both.
pub spec fn Graph.true_count(self, a: Number, b: Number) -> Int {
  all_numbers().count(each => @is_linked(a, each) and @is_linked(b, each))
}

pub spec fn Graph.is_shared(self, a: Number, b: Number, contact: Number) -> Bool {
  @is_linked(a, contact) and @is_linked(b, contact)
}

// Both accounts store the contact, so it's part of their stored count.
pub spec fn Graph.is_covered(self, a: Number, b: Number, contact: Number) -> Bool {
  @rows.is_holder(contact, a) and @rows.is_holder(contact, b)
}

pub spec fn Graph.class_of(self, account: Number) -> Class { class_for(@rows.standing(account)) }

pub spec fn Graph.has_links_of(self, other: Graph) -> Bool {
  every a: Number {
    every b: Number { @is_linked(a, b) == other.is_linked(a, b) }
  }
}

// How many contacts the moves that are under way have yet to take.
pub spec fn Graph.contacts_to_move(self) -> Int {
  all_numbers().sum(each => left_to_move(@rows.standing(each)))
}

// An account turns around only at one of the two lines, and gets there one link at a time. It's
// never past a line without having turned, since `is_sound` rules that out.
pub spec fn turns_only_at_lines(before: Graph, after: Graph) -> Bool {
  threshold = before.settings.threshold
  after.settings == before.settings and every account: Number {
    (now, was) = (after.rows.standing(account), before.rows.standing(account))
    -1 <= now.degree - was.degree <= 1
      and if now.is_popular != was.is_popular {
        now.degree == if now.is_popular { threshold } else { threshold / 2 }
      }
  }
}

// A move never gets longer, unless it turns around.
pub spec fn no_move_grows(before: Graph, after: Graph) -> Bool {
  every account: Number {
    (now, was) = (after.rows.standing(account), before.rows.standing(account))
    now.is_popular != was.is_popular or left_to_move(now) <= left_to_move(was)
  }
}

// The work that's reported is the work that was done. Each of these calls changes one stored count,
// or moves one contact.
spec fn is_true(work: Work) -> Bool {
  work.counts == PairCounts.add.calls.size and work.moved == Graph.move_one.calls.size
}

// No change pays for more than one step, and a step is short only if it ends the last move.
spec fn is_one_step(work: Work, after: Graph) -> Bool {
  step_size = after.settings.step_size
  work.moved == step_size or (0 <= work.moved < step_size and after.moving.is_empty())
}

spec fn Graph.has_stepped(self, before: Graph, moved: Int) -> Bool {
  @is_sound()
    and @has_links_of(before)
    and @contacts_to_move() == before.contacts_to_move() - moved
    and every a: Number {
      (now, was) = (@rows.standing(a), before.rows.standing(a))
      now.degree == was.degree
        and now.is_popular == was.is_popular
        and left_to_move(now) <= left_to_move(was)
    }
}

pub proof fn Graph.links_are_mutual(self, a: Number, b: Number) {
  require @is_sound()
  claim @is_linked(a, b) == @is_linked(b, a)
  claim if @is_linked(a, b) { a != b and a != nobody and b != nobody }
}

// The degree that decides an account's class is its real number of links.
pub proof fn degrees_are_true(graph: Graph, account: Number) {
  require graph.is_sound()
  claim graph.rows.standing(account).degree
    == all_numbers().count(each => graph.is_linked(account, each))

  prove graph.is_coherent()

  graph.rows.loose_size_counts(account)
  if graph.rows.standing(account).hub is some(x) {
    graph.hubs[x].size_counts()
    count_same(
      all_numbers(),
      each => graph.hubs[x].has(each),
      each => graph.rows.is_holder(each, account),
    )
  }

  prove graph.hub_size(account) == all_numbers().count(each => graph.rows.is_holder(each, account))
}

// Popular accounts don't make the stored counts explode. A light account has no hub to keep counts
// under, and a hub that's free has none left.
pub proof fn light_accounts_store_nothing(graph: Graph, x: u32, y: u32) {
  require graph.is_sound(), x != y, graph.counts.between(x, y) != 0
  claim x < graph.hubs.size and graph.class_of(graph.hubs[x].account) != :light
  claim y < graph.hubs.size and graph.class_of(graph.hubs[y].account) != :light

  prove in_both(graph.hubs, x, y) != 0
}

// So a pair that has a light account in it has all of its shared contacts to choose names from.
pub proof fn light_pairs_cover_nobody(graph: Graph, a: Number, b: Number) {
  require graph.is_sound(), graph.class_of(a) is :light or graph.class_of(b) is :light
  claim every contact: Number { not graph.is_covered(a, b, contact) }
}

// The harm that the two lines are there to prevent: whatever two changes come in a row, they can't
// turn an account around and then back.
pub proof fn never_flips_back(first: Graph, second: Graph, third: Graph, account: Number) {
  require turns_only_at_lines(first, second), turns_only_at_lines(second, third)

  spec between = second.rows.standing(account).is_popular
  claim first.rows.standing(account).is_popular == between
    or third.rows.standing(account).is_popular == between
}

// Each step leaves fewer contacts to move, so moves finish.
pub proof fn moves_end_with_their_last_contact(graph: Graph) {
  require graph.is_sound()
  claim graph.contacts_to_move() >= 0 and (graph.contacts_to_move() == 0) == graph.moving.is_empty()

  if graph.moving.size > 0 {
    first = graph.moving.key_at(0)
    sum_differs_on(
      first,
      each => left_to_move(graph.rows.standing(each)),
      each => if each == first { 0 } else { left_to_move(graph.rows.standing(each)) },
    )
  }
}

// So `Hub.remove_last` has few changes to make first.
pub proof fn demoting_hubs_are_small(graph: Graph, account: Number) {
  require graph.is_sound(), graph.class_of(account) is :demoting
  claim graph.rows.standing(account).hub is some(x)
    and x < graph.hubs.size
    and graph.hubs[x].is_sound()
    and graph.hubs[x].size <= graph.hubs[x].demotion_size
}
