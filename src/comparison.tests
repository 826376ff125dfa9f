// Compares the fast engine with the plain one.
import ./accounts { Account }
import ./directory { Number, unused }
import ./engine { Engine }
import ./graph { Graph }
import ./relation { Relation }

fn named(numbers: [Number], ids: [Int]) -> List<Account> {
  numbers.map(number => Account(ids[number]))
}

fn row_of(relation: Relation, account: Account) -> List<Account> {
  if relation.rows.get(account) is some(row) { row.keys() } else { [] }
}

// `ids` has each number's id. The order of a row counts, since it decides what a step moves next.
pub fn expect_same_state(graph: Graph, ids: [Int], plain: Engine) {
  expect graph.settings == plain.settings and graph.totals == plain.totals
  expect graph.account_count == plain.view.account_count()
  expect named(graph.moving.keys(), ids) == plain.moving.keys()
  for at, id in ids {
    if id == unused { continue }
    account = u32(at)
    expect graph.class(account) == plain.class(id)
    expect graph.rows.heads[account].has_hub() == (plain.class(id) != :light)
    expect named(graph.rows.loose(account), ids) == row_of(plain.view.loose, id)
    expect named(graph.stored(account), ids) == row_of(plain.view.stored, id)
    expect named(graph.rows.holders(account), ids).sorted()
      == row_of(plain.view.holders, id).sorted()
  }

  counts = graph.counts.list().map(each => {
    (a, b) = (ids[graph.hubs[each.low].account], ids[graph.hubs[each.high].account])
    (min(a, b), max(a, b), Int(each.count))
  })

  expected = plain.view.counts.map((pair, count) => (Int(pair.low), Int(pair.high), count))
  expect counts.sorted() == expected.sorted() and graph.counts.size == expected.size
}
