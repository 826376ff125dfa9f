import random
import ./accounts { Pair }
import ./engine { Settings }
import ./model { Model }

type SmallThreshold = Int where 4 <= it <= 14

test "names are real, and are the lowest if either account is light" (
  threshold: SmallThreshold,
  limit: NameLimit,
  seed: u16,
) {
  // Higher ids have lower numbers, so names can't come out in order by chance.
  var directory = Directory(seed), graph = Graph(Settings { threshold, step_size: 1 })
  var model = Model(threshold), rng = random.new(seed)
  for id in reverse 0..18 { _ = directory.find_or_add(id) }
  graph.grow_to(directory.ids.size)
  for turn in 0..400 {
    pair = Pair.of(rng.below(3), rng.below(18)) else continue
    (a, b) = (directory.find(pair.low), directory.find(pair.high))
    is_added = (rng.below(8) > 0) == (turn / 100 % 2 == 0)
    _ = model.set_link(pair.low, pair.high, is_added)
    _ = if is_added { graph.add(a, b, () => pair) } else { graph.remove(a, b, () => pair) }

    (one, other) = (directory.find(0), directory.find(1))
    NamedCount { answer, names } = count_and_name(directory, edit graph, one, other, limit)
    shared = model.shared(0, 1)
    expect answer == graph.count(one, other) and answer.count == shared.size
    expect names.size <= limit and names == shared.filter(each => names.has(each))
    match (graph.class(one), graph.class(other)) {
      (:light, _) | (_, :light) => expect names == shared.first_items(limit)
      (:heavy, :heavy) => expect names.is_empty()
      else => {}
    }
  }
}
