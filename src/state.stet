// The whole database, as a program holds it in memory.
import ./accounts { Account, Pair }
import ./directory { Directory }
import ./engine { Settings }
import ./graph { Graph }
import ./numbers { Number }
import ./watches { Watches }

pub data State { directory: Directory, graph: Graph, watches: Watches }

// Both are sound, and each number that has a link has an id.
pub spec fn are_sound(directory: Directory, graph: Graph) -> Bool {
  directory.is_sound() and graph.is_sound() and every n: Number {
    every m: Number {
      if graph.is_linked(n, m) { directory.id_of(n) >= 0 }
    }
  }
}

pub spec fn is_linked(directory: Directory, graph: Graph, a: Account, b: Account) -> Bool {
  graph.is_linked(directory.number_of(a), directory.number_of(b))
}

// Each watch has the exact count, and is kept under the numbers of its pair.
pub spec fn are_watches_sound(directory: Directory, graph: Graph, watches: Watches) -> Bool {
  watches.is_true_to(graph) and every a: Number {
    every b: Number {
      if watches.get(a, b) is some(watch) {
        (one, other) = (directory.id_of(a), directory.id_of(b))
        watch.pair.low == min(one, other) and watch.pair.high == max(one, other)
      }
    }
  }
}

pub fn State.new(settings: Settings, seed: u64) -> State {
  claim are_sound(result.directory, result.graph)
  claim are_watches_sound(result.directory, result.graph, result.watches)
  claim every a: Account {
    every b: Account { not is_linked(result.directory, result.graph, a, b) }
  }

  State { directory: Directory(seed), graph: Graph(settings), watches: Watches() }
}

// Stands in for a state that hasn't been read yet, or that other threads have.
pub fn State.placeholder() -> State { State(Settings { threshold: 4, step_size: 1 }, 0) }

// Frees the numbers of accounts that are left with no link and no watch. No batch may be under way.
pub fn State.forget_emptied(edit self) {
  spec is_fit = are_sound(old @directory, old @graph)
  claim if is_fit { are_sound(@directory, @graph) }
  claim if is_fit and are_watches_sound(old @directory, old @graph, old @watches) {
    are_watches_sound(@directory, @graph, @watches)
  }

  claim every a: Account {
    every b: Account {
      if is_fit {
        is_linked(@directory, @graph, a, b) == is_linked(old @directory, old @graph, a, b)
      }
    }
  } by {
    @graph.links_are_mutual(@directory.number_of(a), @directory.number_of(b))
    @graph.links_are_mutual((old @directory).number_of(a), (old @directory).number_of(b))
  }

  emptied = @graph.emptied.take() + @watches.emptied.take()
  for number in emptied {
    invariant if is_fit {
      every n: Number {
        @directory.id_of(n) < 0 or @directory.id_of(n) == (old @directory).id_of(n)
      }
    }

    if @graph.has_no_links(number) and not @watches.partners.has(number) {
      @directory.forget(number)
    }
  }
}

// Returns every link once, in order.
pub fn State.links(self) -> List<Pair> {
  var links = List<Pair>()
  for number, low in @directory.ids {
    for contact in @graph.contacts(u32(number)) {
      high = @directory.ids[contact]
      if low < high { links.push(Pair { low, high }) }
    }
  }

  links.sort_by_int(link => link.high)
  links.sort_by_int(link => link.low)
  links
}
