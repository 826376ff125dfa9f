// Names the contacts behind a count.
import ./accounts { Account }
import ./directory { Directory }
import ./graph { Graph }
import ./numbers { Number }
import ./view { Answer }

pub type NameLimit = u8 where 1 <= it <= 10

pub data NamedCount { answer: Answer, names: List<Account> }

// A stored count doesn't say who it covers, so those contacts are counted but never named.
pub fn count_and_name(
  directory: Directory,
  edit graph: Graph,
  a: Number,
  b: Number,
  limit: NameLimit,
) -> NamedCount {
  ids = graph.loose_shared(a, b).map(each => Account(directory.ids[each]))
  NamedCount { answer: graph.count(a, b), names: ids.sorted().first_items(limit) }
}
