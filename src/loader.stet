// Puts a state together again from the pieces of a snapshot.
import bytes
import parallel
import ./accounts { Account }
import ./directory { Directory, unused }
import ./first_version
import ./graph { Graph }
import ./hubs { Hub }
import ./notices { Notices }
import ./numbers { nobody }
import ./rows { PackedRows, Rows }
import ./snapshot { Piece, SavedHub, Sizes, Summary, accounts_per_piece, map_group, pieces_at_once }
import ./state { State }
import ./watches { Watch, Watches }

pub data UnknownFormat {}

// What has been read of a snapshot.
pub type Loader {
  waiting: List<List<u8>> = [],
  sizes: Sizes = Sizes {},
  next_number: Size = 0,
  ids: List<Int> = [],
  rows: Rows = Rows(),
  hubs: List<SavedHub> = [],
  account_count: Size = 0,
  watches: List<Watch> = [],
  notices: Notices = Notices(),
}

pub fn Loader.new() -> Loader { Loader {} }

pub fn Loader.add(edit self, piece: [u8]) {
  @waiting.push(copy piece)
  if @waiting.size == pieces_at_once { @decode_waiting() }
}

fn Loader.decode_waiting(edit self) {
  pieces = map_group(@waiting.take(), piece => {
    bytes.try_decode<Piece>(piece) else fail UnknownFormat {}
  })

  var named = List<List<Account>>(), packed = List<PackedRows>()
  for piece in take pieces {
    match take piece {
      :start(sizes) => {
        (@sizes, @ids) = (sizes, List.filled(sizes.numbers, 0))
        @rows = Rows(sizes.numbers, sizes.pool)
      }
      :accounts(ids, some_rows) => {
        @account_count += ids.size
        named.push(ids)
        packed.push(some_rows)
      }
      :hubs(saved) => @hubs.append(saved)
      :watches(saved) => @watches.append(saved)
      :acked(number) => @notices = Notices(number)
      :notices(saved) => for notice in saved { @notices.add(notice) }
    }
  }

  size = @sizes.accounts_per_piece
  edit ids = @ids[@next_number..]
  parallel.each_index(named.size, k => {
    spread_ids(named[k], packed[k].shapes, edit ids.chunk_up_to(k, size))
  })

  @rows.unpack(@next_number, size, packed)
  @next_number += packed.sum(each => each.shapes.size)
}

fn spread_ids(named: [Account], shapes: [u8], edit ids: [Int]) {
  var next = 0
  for at, shape in shapes {
    ids[at] = if shape > 0 { named[next] } else { unused }
    next += Int(shape > 0)
  }
}

// `converted_bytes` is the snapshot's size if it's the first version's, which is slow to load.
pub data Loaded { state: State, converted_bytes: Size = 0 }

pub fn Loader.finish(take self, last_piece: [u8], seed: u64) -> Loaded {
  // The first version saved just one piece, and every later one begins with a `start`.
  has_started = not (@waiting.is_empty() and @ids.is_empty())
  if not has_started {
    converted = first_version.convert(last_piece, seed) else fail UnknownFormat {}
    return Loaded { state: converted, converted_bytes: last_piece.size }
  }

  summary = bytes.try_decode<Summary>(last_piece) else fail UnknownFormat {}
  @decode_waiting()
  var ids = @ids.take()
  (graph, directory) = if ids.size < pieces_at_once * accounts_per_piece {
    (@take_graph(summary), Directory(seed, ids))
  } else {
    parallel.both_complete(() => @take_graph(summary), () => Directory(seed, ids.take()))
  }

  var state = State { directory, graph, watches: Watches(take @notices) }
  restore_watches(edit state, @watches)
  Loaded { state }
}

// Watches are saved by id, so an account that has no links gets a new number here.
fn restore_watches(edit state: State, saved: [Watch]) {
  for watch in saved {
    a = state.directory.find_or_add(watch.pair.low)
    b = state.directory.find_or_add(watch.pair.high)
    state.watches.put(a, b, watch)
  }

  state.graph.grow_to(state.directory.ids.size)
}

fn Loader.take_graph(edit self, summary: Summary) -> Graph {
  var table = replace(edit @rows, Rows()), hubs = List<Hub>()
  all_saved = @hubs.take()
  for saved in take all_saved {
    SavedHub { account, id, is_popular, history } = take saved
    if account != nobody { table.set_hub(account, u32(hubs.size), is_popular) }
    size = table.heads[account].stored_size()
    hubs.push(Hub(account, id, summary.settings.threshold / 2, size, history))
  }

  (settings, totals) = (summary.settings, summary.totals)
  Graph.of(settings, totals, table, hubs, summary.counts, summary.moving, @account_count)
}
