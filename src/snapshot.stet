// What a snapshot holds, and how a state is saved as one. src/loader.stet reads it back.
import bytes { Bytes }
import parallel
import ./accounts { Account }
import ./engine { Settings, Totals }
import ./graph { Graph }
import ./notices { Notice, NoticeNumber }
import ./numbers { Number, nobody }
import ./pair_counts { PairCount }
import ./rows { PackedRows }
import ./state { State }
import ./watches { Watch, Watches }

// After `start` come the accounts in the order of their numbers, with an id for each that has a
// link, and then the hubs in the order of theirs. Each of the last three is left out if it has
// nothing to say, so a database that has never had a watch is saved as it was before there were
// any.
pub type Piece =
  | start(Sizes)
  | accounts(ids: List<Account>, rows: PackedRows)
  | hubs(List<SavedHub>)
  | watches(List<Watch>)
  | acked(NoticeNumber)
  | notices(List<Notice>)

pub Piece is Bytes { is_saved = true }

// `pool` is only a hint of the room that long rows will need.
pub data Sizes { numbers: Size = 0, accounts_per_piece: Size = 0, pool: Size = 0 }

pub data SavedHub { account: Number, id: Account, is_popular: Bool, history: List<Number> }

// The last piece.
pub data Summary {
  settings: Settings,
  totals: Totals,
  counts: List<PairCount>,
  moving: List<Number>,
}

pub Summary is Bytes { is_saved = true }

// A usual piece fits in a core's cache, and the cores share out this many at a time.
pub const accounts_per_piece = 1024
const contacts_per_piece = 16 * 1024
const watches_per_piece = 4096
const notices_per_piece = 4096
pub const pieces_at_once = 8

// A small database is done sooner than other threads would start.
pub fn map_group<T: Any, U, E>(group: [T], f: pure fn(T) -> U fails E) -> List<U> {
  if group.size < pieces_at_once { group.map(f) } else { parallel.map(group, f) }
}

// Which of the state's items are to go in one piece. Choosing them is quick, so that the cores can
// then share the work of copying them.
type Selection =
  | accounts(first: Size, end: Size)
  | hubs(first: Size, end: Size)
  | watches(first: Size, end: Size)
  | acked
  | notices(first: Size, end: Size)

fn graph_selections(graph: Graph, numbers: Size) -> List<Selection> {
  var selections = List<Selection>(), first_hub = 0, contacts = 0
  for first in 0..numbers by accounts_per_piece {
    selections.push(:accounts(first, min(first + accounts_per_piece, numbers)))
  }

  last_hub = graph.hubs.find_last_where(hub => hub.account != nobody) else return selections
  for at, hub in graph.hubs[..last_hub + 1] {
    contacts += 1 + graph.rows.heads[hub.account].stored_size()
    if contacts >= contacts_per_piece or at == last_hub {
      selections.push(:hubs(first_hub, at + 1))
      (first_hub, contacts) = (at + 1, 0)
    }
  }

  selections
}

fn watch_selections(watches: Watches) -> List<Selection> {
  (watch_count, waiting) = (watches.by_numbers.size, watches.notices.waiting.size)
  var selections = List<Selection>()
  for first in 0..watch_count by watches_per_piece {
    selections.push(:watches(first, min(first + watches_per_piece, watch_count)))
  }

  if watches.notices.acked > 0 { selections.push(:acked) }
  for first in 0..waiting by notices_per_piece {
    selections.push(:notices(first, min(first + notices_per_piece, waiting)))
  }

  selections
}

fn piece_of(state: State, selection: Selection) -> Piece {
  (graph, watches) = (state.graph, state.watches)
  heads = graph.rows.heads[..]
  match selection {
    :accounts(first, end) => {
      var ids = List<Account>()
      for number in first..end {
        if heads[number].degree() > 0 { ids.push(Account(state.directory.ids[number])) }
      }

      :accounts(ids, graph.rows.pack(first, end))
    }
    :hubs(first, end) => :hubs(graph.hubs[first..end].map(hub => SavedHub {
      account: hub.account,
      id: hub.id,
      is_popular: heads[hub.account].is_popular(),
      history: hub.history(),
    }))
    :watches(first, end) => {
      :watches(List.filled_by(end - first, at => watches.by_numbers.value_at(first + at)))
    }
    :acked => :acked(watches.notices.acked)
    :notices(first, end) => {
      :notices(List.filled_by(end - first, at => watches.notices.waiting[first + at]))
    }
  }
}

// Passes each piece but the last to `add`, and returns the last.
pub fn save<E>(state: State, add: fn([u8]) fails E) -> List<u8> {
  graph = state.graph

  // Free numbers at the end are left out, and any other takes a byte.
  numbers = 1 + (graph.rows.heads.find_last_where(head => head.degree() > 0) else 0)
  sizes = Sizes { numbers, accounts_per_piece, pool: graph.rows.pool_size() }
  add(bytes.encode(Piece.start(sizes)))
  selections = graph_selections(graph, numbers) + watch_selections(state.watches)
  for group in selections.chunks(pieces_at_once) {
    for piece in map_group(group, each => bytes.encode(piece_of(state, each))) { add(piece) }
  }

  bytes.encode(Summary {
    settings: graph.settings,
    totals: graph.totals,
    counts: graph.counts.list(),
    moving: graph.moving.keys(),
  })
}
