// Compares the fast engine with the plain one.
import ./accounts { Account, Pair }
import ./directory { Directory, unused }
import ./engine { Engine, Settings }
import ./graph { Graph }
import ./hubs { Hub }
import ./numbers { Number }
import ./relation { Relation }
import ./rows { Rows }
import ./state { State }
import ./watches { Watches }

fn named(numbers: [Number], ids: [Int]) -> List<Account> {
  numbers.map(number => Account(ids[number]))
}

fn row_of(relation: Relation, account: Account) -> List<Account> {
  if relation.rows.get(account) is some(row) { row.keys() } else { [] }
}

// `ids` has each number's id. The order of a row counts, since it decides what a step moves next.
pub fn expect_same_state(graph: Graph, ids: [Int], plain: Engine) {
  expect graph.settings == plain.settings and graph.totals == plain.totals
  expect graph.account_count == plain.view.account_count()
  expect named(graph.moving.keys(), ids) == plain.moving.keys()
  for at, id in ids {
    if id == unused { continue }
    account = u32(at)
    expect graph.class(account) == plain.class(id)
    expect graph.rows.heads[account].has_hub() == (plain.class(id) != :light)
    expect named(graph.rows.loose(account), ids) == row_of(plain.view.loose, id)
    expect named(graph.stored(account), ids) == row_of(plain.view.stored, id)
    expect named(graph.rows.holders(account), ids).sorted()
      == row_of(plain.view.holders, id).sorted()
  }

  counts = graph.counts.list().map(each => {
    (a, b) = (ids[graph.hubs[each.low].account], ids[graph.hubs[each.high].account])
    (min(a, b), max(a, b), Int(each.count))
  })

  expected = plain.view.counts.map((pair, count) => (Int(pair.low), Int(pair.high), count))
  expect counts.sorted() == expected.sorted() and graph.counts.size == expected.size
}

// An account's id is its number. Accounts 1 and 2 each have `links` contacts, `stride` apart.
pub fn two_stars(threshold: Int, links: Int, stride: Int) -> State {
  ids = List.filled_by(3 + links * stride, id => if id == 0 { unused } else { id })
  var graph = Graph(Settings { threshold, step_size: 8 })
  graph.grow_to(ids.size)
  for high in 3..ids.size by stride {
    for low in 1..=2 { _ = graph.add(u32(low), u32(high), () => Pair { low, high }) }
  }

  State { directory: Directory(1, ids), graph, watches: Watches() }
}

// The same state with other rows and hubs, which a test may have damaged.
pub fn with_parts(
  state: State,
  take table: Rows,
  take hubs: List<Hub>,
  miscount: Int = 0,
) -> State {
  Graph { settings, totals, counts, moving, account_count, .. } = state.graph
  graph =
    Graph.of(settings, totals, table, hubs, counts.list(), moving.keys(), account_count + miscount)
  State { ..state, graph }
}
