import random
import ./comparison { expect_same_state }
import ./directory { unused }
import ./engine { Change, Engine, Report }
import ./plain_replies { nameable }

// Here an account's id is its number.
fn Graph.apply(edit self, change: Change) -> Report? {
  work = try match change {
    :add(pair) => @add(u32(pair.low), u32(pair.high), () => pair)
    :remove(pair) => @remove(u32(pair.low), u32(pair.high), () => pair)
    :step => @step()
  }

  new_classes = @new_classes.take()
  Report { links: Int(change is not :step), moved: work.moved, counts: work.counts, new_classes }
}

// Fills and drains both engines twice. The first few accounts are named far more than the rest.
fn compare(settings: Settings, ids: [Int], popular: Int, turns: Int, seed: Int) {
  var graph = Graph(settings), plain = Engine(settings), rng = random.new(seed)
  var links = List<Pair>(), ids_by_number = List.filled(1 + (ids.max() else 0), unused)
  for id in ids { ids_by_number[id] = id }
  graph.grow_to(ids_by_number.size)
  for turn in 0..turns {
    a = ids[rng.below(if rng.below(4) == 0 { ids.size } else { popular })]
    b = ids[rng.below(if rng.below(4) == 0 { popular } else { ids.size })]
    pair = Pair.of(a, b) else continue
    is_filling = 4 * turn / turns % 2 == 0
    change: Change = match rng.below(20) {
      0 => :step
      1 => :remove(pair)
      draw if (draw > 3) == is_filling or links.is_empty() => :add(pair)
      else => :remove(links.swap_remove(rng.below(links.size)))
    }

    report = plain.apply(change)
    expect graph.apply(change) == report
    if change is :add(_) and report is not none { links.push(pair) }

    other = Pair.of(a, ids[rng.below(ids.size)]) else pair
    for asked in [pair, other] {
      expect graph.count(u32(asked.high), u32(asked.low)) == plain.count(asked)
      expect graph.loose_shared(u32(asked.high), u32(asked.low)).map(each => Account(each)).sorted()
        == nameable(plain, asked.low, asked.high)
    }

    if turn % (turns / 6) == 0 { expect_same_state(graph, ids_by_number, plain) }
  }

  expect_same_state(graph, ids_by_number, plain)
}

type SmallThreshold = Int where 4 <= it <= 24
type SmallStep = Int where 1 <= it <= 4
type Few = Int where 2 <= it <= 16

test "a small, dense graph acts as the plain engine does" (
  threshold: SmallThreshold,
  step_size: SmallStep,
  popular: Few,
  seed: u16,
) {
  ids = List.filled_by(threshold + 16, i => 1 + i * (1 + Int(seed) % 40))
  compare(Settings { threshold, step_size }, ids, popular, 60 * threshold, seed)
}

test "so does one whose rows are long, at the default threshold and far above it" {
  set_time_limit(120s)
  settings = Settings { threshold: each(1000, 1300, Int.max_value()), step_size: each(1, 8) }
  compare(settings, List.filled_by(6000, i => 1 + 13 * i), 2, 28_000, 1)
}

test "an account's contacts are found among few or many others, in any class" (
  threshold: SmallThreshold,
  seed: u16,
) {
  var graph = Graph(Settings { threshold, step_size: 1 }), rng = random.new(seed)
  var contacts = Set<Number>()
  graph.grow_to(60)
  for turn in 0..400 {
    pair = Pair { low: 1, high: 2 + rng.below(2 * threshold) }
    if (rng.below(8) > 0) == (turn / 100 % 2 == 0) {
      _ = graph.apply(:add(pair))
      contacts.add(u32(pair.high))
    } else {
      _ = graph.apply(:remove(pair))
      contacts.swap_remove(u32(pair.high))
    }

    wanted = Set.of(List.filled_by(rng.below(60), _ => u32(1 + rng.below(59))))
    expect graph.contacts_among(1, wanted).sorted() == contacts.intersection(wanted).keys().sorted()
  }
}

test "nobody shares nothing, and has no link to remove" {
  var graph = Graph(Settings { threshold: 4, step_size: 8 })
  graph.grow_to(10)
  for contact in 2..6 { _ = graph.apply(:add(Pair { low: 1, high: contact })) }
  expect graph.count(nobody, nobody) == Answer { count: 0, plan: :intersect, work: 0 }
  expect graph.count(2, nobody) == Answer { count: 0, plan: :intersect, work: 0 }
  expect graph.count(nobody, 1) == Answer { count: 0, plan: :probe, work: 0 }
  for other in [nobody, 1, 2, 9] {
    expect graph.loose_shared(nobody, other).is_empty()
    expect graph.remove(nobody, other, () => panic("nothing changes")) is none
    expect graph.remove(other, nobody, () => panic("nothing changes")) is none
  }
}
