// Names the contacts behind a count.
import ./accounts { Account }
import ./directory { Directory }
import ./graph { Graph }
import ./numbers { Number, nobody }
import ./view { Answer }

pub type NameLimit = u8 where 1 <= it <= 10

pub data NamedCount { answer: Answer, names: List<Account> }

// There are at most `limit`, and they rise, so none is there twice.
pub spec fn are_in_order(names: [Account], limit: Int) -> Bool {
  names.size <= limit and every i in 0..names.size {
    every j in 0..i { names[j] < names[i] }
  }
}

// The id is named, or else `limit` lower ones are.
spec fn has_its_place(id: Int, names: [Account], limit: Int) -> Bool {
  (any name in names { name == id }) or (names.size == limit and every name in names { name < id })
}

// A stored count doesn't say who it covers, so those contacts are counted but never named.
pub fn count_and_name(
  directory: Directory,
  edit graph: Graph,
  a: Number,
  b: Number,
  limit: NameLimit,
) -> NamedCount {
  spec is_fit = directory.is_sound() and (old graph).is_sound() and (a != b or a == nobody)
  claim if is_fit {
    result.answer.count == (old graph).true_count(a, b)
      and result.answer.work <= 3 * graph.settings.threshold + 1
  }

  claim if is_fit {
    are_in_order(result.names, limit)
      and every name in result.names { (old graph).is_shared(a, b, directory.number_of(name)) }
  }

  // They're the lowest of those that it can choose from, and none is left out while there's room.
  claim if is_fit {
    every each: Number {
      if (old graph).is_shared(a, b, each) and not (old graph).is_covered(a, b, each) {
        has_its_place(directory.id_of(each), result.names, limit)
      }
    }
  }

  ids = graph.loose_shared(a, b).map(each => Account(directory.ids[each]))
  NamedCount { answer: graph.count(a, b), names: ids.sorted().first_items(limit) }
}
