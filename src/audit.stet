// Works out from the links alone what an engine should hold, and compares. Checksums show that the
// file has what was written, and this shows that what was written is right.
import ./classes { is_popular }
import ./graph { Graph }
import ./numbers { Number, nobody }
import ./state { State }
import ./watches { Watches }

pub table Flaw | message: LogLine {
  links        | "a link is missing at one end, or is there twice"
  holders      | "the index of stored contacts is wrong"
  counts       | "a stored count is wrong"
  positions    | "the index of loose contacts is wrong"
  hubs         | "a heavy account's id, size or filter is wrong"
  sizes        | "the number of accounts or of stored counts is wrong"
  classes      | "an account is in the wrong class"
  watches      | "a watch has the wrong count, or is wrongly armed"
  partners     | "the index of watches is wrong"
}

// An account, and another that's in one of its lists.
type Entry = (Number, Number)

pub fn check(state: State) {
  graph = state.graph
  var loose = List<Entry>(), stored = List<Entry>(), holders = List<Entry>()
  for at, head in graph.rows.heads {
    account = u32(at)
    before = loose.size + stored.size
    for contact in graph.rows.loose(account) { loose.push((account, contact)) }
    for contact in graph.stored(account) { stored.push((account, contact)) }
    for holder in graph.rows.holders(account) { holders.push((account, holder)) }
    if head.degree() != loose.size + stored.size - before { fail Flaw.links }
    if head.degree() > 0 and not state.directory.is_in_use(account) { fail Flaw.links }
  }

  check_links(loose, stored, graph.totals.links)
  check_holders(stored, holders)
  check_counts(holders, Map.of(graph.counts.list(), each => {
    (a, b) = (graph.hubs[each.low].account, graph.hubs[each.high].account)
    ((min(a, b), max(a, b)), Int(each.count))
  }))

  for account in 0..graph.rows.heads.size { check_class(graph, u32(account)) }
  if not graph.rows.is_index_right() { fail Flaw.positions }
  check_hubs(graph, state.directory.ids)
  if graph.account_count != graph.rows.heads.count(head => head.degree() > 0)
      or graph.counts.size != graph.counts.list().size {
    fail Flaw.sizes
  }

  check_partners(state.watches, state.directory.ids)
  if not state.watches.by_numbers.is_empty() { check_watches(state.watches, graph) }
}

fn check_hubs(graph: Graph, ids: [Int]) {
  for at, hub in graph.hubs {
    head = graph.rows.heads[hub.account]
    is_right = hub.size == head.stored_size()
      and hub.is_filter_right()
      and (hub.account == nobody
        or (head.has_hub() and head.hub() == at and hub.id == ids[hub.account]))
    if not is_right { fail Flaw.hubs }
  }
}

fn in_order(take entries: List<Entry>) -> List<Entry> {
  entries.sort_by_int(entry => (Int(entry.0) - (1 << 31)) * (1 << 32) + entry.1)
  entries
}

fn turned_around(entries: [Entry]) -> List<Entry> { in_order(entries.map(((a, b)) => (b, a))) }

fn check_links(take loose: List<Entry>, stored: [Entry], link_count: Int) {
  loose.extend(stored)
  ends = in_order(loose)
  are_right = ends.size == 2 * link_count
    and ends.all(((a, b)) => a != b)
    and (every at in 1..ends.size { ends[at - 1] != ends[at] })
    and turned_around(ends) == ends
  if not are_right { fail Flaw.links }
}

fn check_holders(stored: [Entry], holders: [Entry]) {
  if in_order(holders.list()) != turned_around(stored) { fail Flaw.holders }
}

// A map is too slow to be told of each contact that two accounts share. So this tallies one
// account's counts at a time in a list, and looks each up once.
fn check_counts(holders: [Entry], counts: Map<Entry, Int>) {
  entries = in_order(holders.list())

  // Each holder, with where the later holders of the same contact are among the entries.
  var later = List<(Number, Size, Size)>()
  for row in entries.chunks_by(entry => entry.0) {
    end = later.size + row.size
    for (_, holder) in row { later.push((holder, later.size + 1, end)) }
  }

  later.sort_by_int(each => each.0)
  var tally = List.filled(1 + Int(later.last()?.0 else 0), 0), sharers = List<Number>(), found = 0
  for ranges in later.chunks_by(each => each.0) {
    for (_, start, end) in ranges {
      for (_, high) in entries[start..end] {
        if tally[high] == 0 { sharers.push(high) }
        tally[high] += 1
      }
    }

    for high in sharers {
      if counts.get((ranges[0].0, high)) != replace(edit tally[high], 0) { fail Flaw.counts }
    }

    found += sharers.size
    sharers.clear()
  }

  if found != counts.size { fail Flaw.counts }
}

fn check_class(graph: Graph, account: Number) {
  (head, class) = (graph.rows.heads[account], graph.class(account))
  popular = head.is_popular()
  is_right = is_popular(popular, head.degree(), graph.settings.threshold) == popular
    and graph.moving.has(account) == class.is_moving
    and head.has_hub() == (class != :light)
  if not is_right { fail Flaw.classes }
}

fn check_partners(watches: Watches, ids: [Int]) {
  for (a, b), watch in watches.by_numbers {
    is_right = a < b
      and (min(ids[a], ids[b]), max(ids[a], ids[b])) == (Int(watch.pair.low), Int(watch.pair.high))
      and watches.partners.get(a)?.has(b) == true
      and watches.partners.get(b)?.has(a) == true
    if not is_right { fail Flaw.partners }
  }

  var ends = 0
  for _, partners in watches.partners { ends += partners.size }
  if ends != 2 * watches.by_numbers.size { fail Flaw.partners }
}

// One account may have a million links and as many watches. So its contacts are marked once, and
// each of its watches walks those of the other account, unless that one has more.
fn check_watches(watches: Watches, graph: Graph) {
  contacts = List.filled_by(graph.rows.heads.size, account => graph.contacts(u32(account)))
  var known_to = List.filled(contacts.size, nobody)
  for account, partners in watches.partners {
    for contact in contacts[account] { known_to[contact] = account }
    for partner in partners {
      if (contacts[partner].size, partner) > (contacts[account].size, account) { continue }
      count = contacts[partner].count(contact => known_to[contact] == account)
      watch = watches.get(account, partner) else fail Flaw.partners
      is_rightly_armed = if watch.is_armed { count < watch.goal } else { 2 * count >= watch.goal }
      if watch.count != count or not is_rightly_armed { fail Flaw.watches }
    }
  }
}
