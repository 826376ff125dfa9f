// Converts the first version's snapshot, which is the plain engine in one piece. src/records.stet
// reads that version's records.
import bytes
import ./accounts { Account }
import ./directory { Directory }
import ./engine { Engine }
import ./graph { Graph }
import ./hubs { Hub }
import ./numbers { Number }
import ./pair_counts { PairCount }
import ./rows { Rows }
import ./state { State }
import ./watches { Watches }

// Returns none if it isn't such a snapshot.
pub fn convert(snapshot: [u8], seed: u64) -> State? {
  plain = try bytes.try_decode<Engine>(snapshot)
  var numbers = Directory(seed)
  view = plain.view
  for id, _ in view.loose.rows { _ = numbers.find_or_add(id) }
  for id, _ in view.stored.rows { _ = numbers.find_or_add(id) }
  var table = Rows(numbers.ids.size), histories = List<(Account, List<Number>)>()
  for id, row in view.loose.rows {
    account = numbers.find(id)
    for contact in numbers_of(row, numbers) { table.add_loose(account, contact, false) }
  }

  for id in Set.of(view.stored.rows.keys() + plain.popular.keys()) {
    (account, is_popular) = (numbers.find(id), plain.popular.has(id))
    history = if view.stored.rows.get(id) is some(row) { numbers_of(row, numbers) } else { [] }
    table.set_hub(account, u32(histories.size), is_popular)
    for contact in history { table.add_stored(account, contact, false) }
    histories.push((id, history))
  }

  var hubs = List<Hub>()
  for (id, history) in take histories {
    (account, size) = (numbers.find(id), history.size)
    for contact in history { table.add_holder(contact, account) }
    hubs.push(Hub(account, id, plain.settings.threshold / 2, size, history))
  }

  counts = view.counts.map((pair, count) => PairCount {
    low: table.heads[numbers.find(pair.low)].hub(),
    high: table.heads[numbers.find(pair.high)].hub(),
    count: u32(count),
  })

  moving = numbers_of(plain.moving, numbers)
  graph = Graph.of(plain.settings, plain.totals, table, hubs, counts, moving, numbers.ids.size - 1)
  State { directory: numbers, graph, watches: Watches() }
}

fn numbers_of(ids: Set<Account>, numbers: Directory) -> List<Number> {
  for id in ids { numbers.prefetch(id) }
  var found = ids.map(id => numbers.guess(id))
  for at, edit number in found { number = numbers.find(ids.key_at(at), number) }
  found
}
