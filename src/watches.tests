import random
import ./engine { Settings }
import ./model { Model }

test "a watch makes one notice at its goal, and no more until it has been under half of that" {
  (goal, counts, expected): (Goal, List<Int>, List<Int>) = each(
    (1, [0, 1, 2, 1, 0, 1], [1, 5]),
    (4, [3, 4, 3, 2, 3, 4, 3, 2, 1, 2, 3, 4], [1, 11]),
    (5, [9, 5, 4, 3, 4, 5, 4, 3, 2, 3, 4, 5], [0, 11]),
  )

  var watch = Watch { pair: Pair { low: 1, high: 2 }, goal }, noticed_at = List<Int>()
  for at, count in counts {
    if watch.set_count(count) is some(notice) {
      expect notice == Notice { pair: watch.pair, count: u32(count) }
      noticed_at.push(at)
    }
  }

  expect noticed_at == expected
}

type SmallThreshold = Int where 4 <= it <= 8

// Higher ids have lower numbers, so notices can't come out in order by chance.
fn number_for(id: Int) -> Number { u32(12 - id) }

test "watches make the model's notices and checks, while accounts change class" (
  threshold: SmallThreshold,
  seed: u16,
) {
  var graph = Graph(Settings { threshold, step_size: 1 }), watches = Watches()
  var model = Model(threshold), rng = random.new(seed)
  graph.grow_to(13)
  for turn in 0..400 {
    pair = Pair.of(rng.below(12), rng.below(12)) else continue
    (a, b) = (number_for(pair.low), number_for(pair.high))
    match rng.below(10) {
      0 => expect watches.stop(b, a) == model.unwatch(pair.low, pair.high)
      1 | 2 => {
        goal = Goal(1 + rng.below(5))
        if model.watch(pair.low, pair.high, goal) {
          watches.start(a, b, pair, goal, graph.count(a, b).count)
        }
      }
      draw => {
        is_added = (draw > 3) == (turn / 130 != 1)
        if not model.set_link(pair.low, pair.high, is_added) { continue }
        _ = if is_added { graph.add(a, b, () => pair) } else { graph.remove(a, b, () => pair) }
        expect watches.follow(graph, a, b, is_added) == model.checks(pair.low, pair.high)
      }
    }

    expect watches.notices.last_number() == model.made
  }

  expect watches.notices.waiting.map(
    each => (Int(each.pair.low), Int(each.pair.high), Int(each.count))
  ) == model.waiting.map(each => (each.a, each.b, each.count))
}

test "an account is given up once it has lost its last watch" {
  var watches = Watches()
  for high in 2..=3 { watches.start(1, u32(high), Pair { low: 1, high }, 1, 0) }
  expect watches.stop(1, 2) and watches.emptied == [2]
  expect watches.stop(1, 3) and watches.emptied == [2, 1, 3] and watches.partners.is_empty()
}
