// Saves a graph, its directory and its watches in pieces, and puts them together again.
import bytes { Bytes }
import parallel
import ./accounts { Account }
import ./directory { Directory, unused }
import ./engine { Engine, Settings, Totals }
import ./graph { Graph }
import ./hubs { Hub }
import ./notices { Notice, NoticeNumber, Notices }
import ./numbers { Number, nobody }
import ./pair_counts { PairCount }
import ./rows { PackedRows, Rows }
import ./state { State }
import ./watches { Watch, Watches }

// After `start` come the accounts in the order of their numbers, with an id for each that has a
// link, and then the hubs in the order of theirs. Each of the last three is left out if it has
// nothing to say, so a database that has never had a watch is saved as it was before there were
// any.
type Piece =
  | start(Sizes)
  | accounts(ids: List<Account>, rows: PackedRows)
  | hubs(List<SavedHub>)
  | watches(List<Watch>)
  | acked(NoticeNumber)
  | notices(List<Notice>)

Piece is Bytes { is_saved = true }

// `pool` is only a hint of the room that long rows will need.
data Sizes { numbers: Size = 0, accounts_per_piece: Size = 0, pool: Size = 0 }

data SavedHub { account: Number, id: Account, is_popular: Bool, history: List<Number> }

// The last piece.
data Summary { settings: Settings, totals: Totals, counts: List<PairCount>, moving: List<Number> }
Summary is Bytes { is_saved = true }

// A usual piece fits in a core's cache, and the cores share out this many at a time.
const accounts_per_piece = 1024
const contacts_per_piece = 16 * 1024
const watches_per_piece = 4096
const notices_per_piece = 4096
const pieces_at_once = 8

// A small database is done sooner than other threads would start.
fn map_group<T: Any, U, E>(group: [T], f: pure fn(T) -> U fails E) -> List<U> {
  if group.size < pieces_at_once { group.map(f) } else { parallel.map(group, f) }
}

// Which of the state's items are to go in one piece. Choosing them is quick, so that the cores can
// then share the work of copying them.
type Selection =
  | accounts(first: Size, end: Size)
  | hubs(first: Size, end: Size)
  | watches(first: Size, end: Size)
  | acked
  | notices(first: Size, end: Size)

fn graph_selections(graph: Graph, numbers: Size) -> List<Selection> {
  var selections = List<Selection>(), first_hub = 0, contacts = 0
  for first in 0..numbers by accounts_per_piece {
    selections.push(:accounts(first, min(first + accounts_per_piece, numbers)))
  }

  last_hub = graph.hubs.find_last_where(hub => hub.account != nobody) else return selections
  for at, hub in graph.hubs[..last_hub + 1] {
    contacts += 1 + graph.rows.heads[hub.account].stored_size()
    if contacts >= contacts_per_piece or at == last_hub {
      selections.push(:hubs(first_hub, at + 1))
      (first_hub, contacts) = (at + 1, 0)
    }
  }

  selections
}

fn watch_selections(watches: Watches) -> List<Selection> {
  (watch_count, waiting) = (watches.by_numbers.size, watches.notices.waiting.size)
  var selections = List<Selection>()
  for first in 0..watch_count by watches_per_piece {
    selections.push(:watches(first, min(first + watches_per_piece, watch_count)))
  }

  if watches.notices.acked > 0 { selections.push(:acked) }
  for first in 0..waiting by notices_per_piece {
    selections.push(:notices(first, min(first + notices_per_piece, waiting)))
  }

  selections
}

fn piece_of(state: State, selection: Selection) -> Piece {
  (graph, watches) = (state.graph, state.watches)
  heads = graph.rows.heads[..]
  match selection {
    :accounts(first, end) => {
      var ids = List<Account>()
      for number in first..end {
        if heads[number].degree() > 0 { ids.push(Account(state.directory.ids[number])) }
      }

      :accounts(ids, graph.rows.pack(first, end))
    }
    :hubs(first, end) => :hubs(graph.hubs[first..end].map(hub => SavedHub {
      account: hub.account,
      id: hub.id,
      is_popular: heads[hub.account].is_popular(),
      history: hub.history(),
    }))
    :watches(first, end) => {
      :watches(List.filled_by(end - first, at => watches.by_numbers.value_at(first + at)))
    }
    :acked => :acked(watches.notices.acked)
    :notices(first, end) => {
      :notices(List.filled_by(end - first, at => watches.notices.waiting[first + at]))
    }
  }
}

// Passes each piece but the last to `add`, and returns the last.
pub fn save<E>(state: State, add: fn([u8]) fails E) -> List<u8> {
  graph = state.graph

  // Free numbers at the end are left out, and any other takes a byte.
  numbers = 1 + (graph.rows.heads.find_last_where(head => head.degree() > 0) else 0)
  sizes = Sizes { numbers, accounts_per_piece, pool: graph.rows.pool_size() }
  add(bytes.encode(Piece.start(sizes)))
  selections = graph_selections(graph, numbers) + watch_selections(state.watches)
  for group in selections.chunks(pieces_at_once) {
    for piece in map_group(group, each => bytes.encode(piece_of(state, each))) { add(piece) }
  }

  bytes.encode(Summary {
    settings: graph.settings,
    totals: graph.totals,
    counts: graph.counts.list(),
    moving: graph.moving.keys(),
  })
}

pub data UnknownFormat {}

// What has been read of a snapshot.
pub type Loader {
  waiting: List<List<u8>> = [],
  sizes: Sizes = Sizes {},
  next_number: Size = 0,
  ids: List<Int> = [],
  rows: Rows = Rows(),
  hubs: List<SavedHub> = [],
  account_count: Size = 0,
  watches: List<Watch> = [],
  notices: Notices = Notices(),
}

pub fn Loader.new() -> Loader { Loader {} }

pub fn Loader.is_empty(self) -> Bool { @waiting.is_empty() and @ids.is_empty() }

pub fn Loader.add(edit self, piece: [u8]) {
  @waiting.push(copy piece)
  if @waiting.size == pieces_at_once { @decode_waiting() }
}

fn Loader.decode_waiting(edit self) {
  pieces = map_group(@waiting.take(), piece => {
    bytes.try_decode<Piece>(piece) else fail UnknownFormat {}
  })

  var named = List<List<Account>>(), packed = List<PackedRows>()
  for piece in take pieces {
    match take piece {
      :start(sizes) => {
        (@sizes, @ids) = (sizes, List.filled(sizes.numbers, 0))
        @rows = Rows(sizes.numbers, sizes.pool)
      }
      :accounts(ids, some_rows) => {
        @account_count += ids.size
        named.push(ids)
        packed.push(some_rows)
      }
      :hubs(saved) => @hubs.append(saved)
      :watches(saved) => @watches.append(saved)
      :acked(number) => @notices = Notices(number)
      :notices(saved) => for notice in saved { @notices.add(notice) }
    }
  }

  size = @sizes.accounts_per_piece
  edit ids = @ids[@next_number..]
  parallel.each_index(named.size, k => {
    spread_ids(named[k], packed[k].shapes, edit ids.chunk_up_to(k, size))
  })

  @rows.unpack(@next_number, size, packed)
  @next_number += packed.sum(each => each.shapes.size)
}

fn spread_ids(named: [Account], shapes: [u8], edit ids: [Int]) {
  var next = 0
  for at, shape in shapes {
    ids[at] = if shape > 0 { named[next] } else { unused }
    next += Int(shape > 0)
  }
}

pub fn Loader.finish(take self, last_piece: [u8], seed: u64) -> State {
  if @is_empty() {
    return from_plain(bytes.try_decode<Engine>(last_piece) else fail UnknownFormat {}, seed)
  }

  summary = bytes.try_decode<Summary>(last_piece) else fail UnknownFormat {}
  @decode_waiting()
  var ids = @ids.take()
  (graph, directory) = if ids.size < pieces_at_once * accounts_per_piece {
    (@take_graph(summary), Directory(seed, ids))
  } else {
    parallel.both_complete(() => @take_graph(summary), () => Directory(seed, ids.take()))
  }

  var state = State { directory, graph, watches: Watches(take @notices) }
  restore_watches(edit state, @watches)
  state
}

// Watches are saved by id, so an account that has no links gets a new number here.
fn restore_watches(edit state: State, saved: [Watch]) {
  for watch in saved {
    a = state.directory.find_or_add(watch.pair.low)
    b = state.directory.find_or_add(watch.pair.high)
    state.watches.put(a, b, watch)
  }

  state.graph.grow_to(state.directory.ids.size)
}

fn Loader.take_graph(edit self, summary: Summary) -> Graph {
  var table = replace(edit @rows, Rows()), hubs = List<Hub>()
  all_saved = @hubs.take()
  for saved in take all_saved {
    SavedHub { account, id, is_popular, history } = take saved
    if account != nobody { table.set_hub(account, u32(hubs.size), is_popular) }
    size = table.heads[account].stored_size()
    hubs.push(Hub(account, id, summary.settings.threshold / 2, size, history))
  }

  (settings, totals) = (summary.settings, summary.totals)
  Graph.of(settings, totals, table, hubs, summary.counts, summary.moving, @account_count)
}

// The first version saved the plain engine, in one piece.
fn from_plain(plain: Engine, seed: u64) -> State {
  var numbers = Directory(seed)
  view = plain.view
  for id, _ in view.loose.rows { _ = numbers.find_or_add(id) }
  for id, _ in view.stored.rows { _ = numbers.find_or_add(id) }
  var table = Rows(numbers.ids.size), saved = List<SavedHub>()
  for id, row in view.loose.rows {
    account = numbers.find(id)
    for contact in numbers_of(row, numbers) { table.add_loose(account, contact, false) }
  }

  for id in Set.of(view.stored.rows.keys() + plain.popular.keys()) {
    (account, is_popular) = (numbers.find(id), plain.popular.has(id))
    history = if view.stored.rows.get(id) is some(row) { numbers_of(row, numbers) } else { [] }
    table.set_hub(account, u32(saved.size), is_popular)
    for contact in history { table.add_stored(account, contact, false) }
    saved.push(SavedHub { account, id, is_popular, history })
  }

  for hub in saved {
    for contact in hub.history { table.add_holder(contact, hub.account) }
  }

  counts = view.counts.map((pair, count) => PairCount {
    low: table.heads[numbers.find(pair.low)].hub(),
    high: table.heads[numbers.find(pair.high)].hub(),
    count: u32(count),
  })

  moving = numbers_of(plain.moving, numbers)
  summary = Summary { settings: plain.settings, totals: plain.totals, counts, moving }
  var loader = Loader { rows: table, hubs: saved, account_count: numbers.ids.size - 1 }
  State { directory: numbers, graph: loader.take_graph(summary), watches: Watches() }
}

fn numbers_of(ids: Set<Account>, numbers: Directory) -> List<Number> {
  for id in ids { numbers.prefetch(id) }
  var found = ids.map(id => numbers.guess(id))
  for at, edit number in found { number = numbers.find(ids.key_at(at), number) }
  found
}
