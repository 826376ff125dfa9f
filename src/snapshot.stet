// Saves a graph and its directory in pieces, and puts them together again.
import bytes { Bytes }
import ./accounts { Account, Pair }
import ./directory { Directory, Number, nobody, unused }
import ./engine { Engine, Settings, Totals }
import ./graph { Graph }
import ./hubs { Hub }
import ./pair_counts { PairCount }
import ./rows { PackedRows, Rows }

pub data State { directory: Directory, graph: Graph }

// Accounts come first, in the order of their numbers from 1, and then hubs in the order of theirs.
// There's an id for each account that has a link.
type Piece = accounts(ids: List<Account>, rows: PackedRows) | hubs(List<SavedHub>)
Piece is Bytes { is_saved = true }

data SavedHub { account: Number, is_popular: Bool, history: List<Number> }

// The last piece.
data Summary { settings: Settings, totals: Totals, counts: List<PairCount>, moving: List<Number> }
Summary is Bytes { is_saved = true }

// These keep a usual piece small enough for the processor's cache.
const accounts_per_piece = 4096
const contacts_per_piece = 64 * 1024

pub fn State.new(settings: Settings, seed: u64) -> State {
  State { directory: Directory(seed), graph: Graph(settings) }
}

// Stands in for a state that hasn't been read yet, or that other threads have.
pub fn State.placeholder() -> State { State(Settings { threshold: 4, step_size: 1 }, 0) }

// Frees the numbers of accounts that have lost their last link. No batch may be under way.
pub fn State.forget_emptied(edit self) {
  for number in @graph.emptied.take() {
    if @graph.rows.heads[number].degree() == 0 { @directory.forget(number) }
  }
}

// Returns every link once, in order.
pub fn State.links(self) -> List<Pair> {
  var links = List<Pair>()
  for number, low in @directory.ids {
    for contact in @graph.contacts(u32(number)) {
      high = @directory.ids[contact]
      if low < high { links.push(Pair { low, high }) }
    }
  }

  links.sort_by_int(link => link.high)
  links.sort_by_int(link => link.low)
  links
}

// Passes each piece but the last to `add`, and returns the last.
pub fn State.save<E>(self, add: fn([u8]) fails E) -> List<u8> {
  heads = @graph.rows.heads[..]
  for first in 1..heads.size by accounts_per_piece {
    end = min(first + accounts_per_piece, heads.size)
    var ids = List<Account>()
    for number in first..end {
      if heads[number].degree() > 0 { ids.push(Account(@directory.ids[number])) }
    }

    add(bytes.encode(Piece.accounts(ids, @graph.rows.pack(first, end))))
  }

  var saved = List<SavedHub>(), contacts = 0
  for at, hub in @graph.hubs {
    history = hub.history()
    contacts += 1 + history.size
    is_popular = heads[hub.account].is_popular()
    saved.push(SavedHub { account: hub.account, is_popular, history })
    if contacts >= contacts_per_piece or at == @graph.hubs.size - 1 {
      add(bytes.encode(Piece.hubs(saved.take())))
      contacts = 0
    }
  }

  bytes.encode(Summary {
    settings: @graph.settings,
    totals: @graph.totals,
    counts: @graph.counts.list(),
    moving: @graph.moving.keys(),
  })
}

pub data UnknownFormat {}

// What has been read of a snapshot.
pub type Loader {
  ids: List<Int> = [unused],
  rows: Rows = Rows(),
  hubs: List<Hub> = [],
  account_count: Size = 0,
}

pub fn Loader.new() -> Loader { Loader {} }

pub fn Loader.is_empty(self) -> Bool { @ids.size == 1 }

pub fn Loader.add(edit self, piece: [u8]) {
  decoded = bytes.try_decode<Piece>(piece) else fail UnknownFormat {}
  match take decoded {
    :accounts(ids, packed) => {
      var named = 0
      for shape in packed.shapes {
        @ids.push(if shape > 0 { ids[named] } else { unused })
        named += Int(shape > 0)
      }

      @account_count += named
      @rows.unpack(packed)
    }
    :hubs(saved) => for hub in take saved { @add_hub(hub) }
  }
}

fn Loader.add_hub(edit self, take saved: SavedHub) {
  SavedHub { account, is_popular, history } = take saved
  if account != nobody { @rows.set_hub(account, u32(@hubs.size), is_popular) }
  id = if account == nobody { 0 } else { Account(@ids[account]) }
  @hubs.push(Hub(account, id, @rows.heads[account].stored_size(), history))
}

pub fn Loader.finish(take self, last_piece: [u8], seed: u64) -> State {
  summary = bytes.try_decode<Summary>(last_piece)
    else return from_plain(bytes.try_decode<Engine>(last_piece) else fail UnknownFormat {}, seed)

  directory = Directory(seed, take @ids)
  State { directory, graph: assemble(summary, take @rows, take @hubs, @account_count) }
}

fn assemble(summary: Summary, take table: Rows, take hubs: List<Hub>, accounts: Size) -> Graph {
  Graph.of(summary.settings, summary.totals, table, hubs, summary.counts, summary.moving, accounts)
}

// The first version saved the plain engine, in one piece.
fn from_plain(plain: Engine, seed: u64) -> State {
  var numbers = Directory(seed), loader = Loader()
  view = plain.view
  for id, _ in view.loose.rows { _ = numbers.find_or_add(id) }
  for id, _ in view.stored.rows { _ = numbers.find_or_add(id) }
  loader.ids = numbers.ids
  loader.rows.grow_to(numbers.ids.size)
  for id, row in view.loose.rows {
    account = numbers.find(id)
    for contact in numbers_of(row, numbers) { loader.rows.add_loose(account, contact, false) }
  }

  for id in Set.of(view.stored.rows.keys() + plain.popular.keys()) {
    (account, is_popular) = (numbers.find(id), plain.popular.has(id))
    history = if view.stored.rows.get(id) is some(row) { numbers_of(row, numbers) } else { [] }
    loader.rows.set_hub(account, u32(loader.hubs.size), is_popular)
    for contact in history { loader.rows.add_stored(account, contact, false) }
    loader.add_hub(SavedHub { account, is_popular, history })
  }

  for hub in loader.hubs {
    for contact in hub.history() { loader.rows.add_holder(contact, hub.account) }
  }

  counts = view.counts.map((pair, count) => PairCount {
    low: loader.rows.heads[numbers.find(pair.low)].hub(),
    high: loader.rows.heads[numbers.find(pair.high)].hub(),
    count: u32(count),
  })

  moving = numbers_of(plain.moving, numbers)
  summary = Summary { settings: plain.settings, totals: plain.totals, counts, moving }
  graph = assemble(summary, take loader.rows, take loader.hubs, numbers.ids.size - 1)
  State { directory: numbers, graph }
}

fn numbers_of(ids: Set<Account>, numbers: Directory) -> List<Number> {
  for id in ids { numbers.prefetch(id) }
  var found = ids.map(id => numbers.guess(id))
  for at, edit number in found { number = numbers.find(ids.key_at(at), number) }
  found
}
