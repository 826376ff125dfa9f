import random
import ./accounts { Pair }
import ./audit
import ./comparison { expect_same_state, two_stars }
import ./directory { unused }
import ./engine { Engine }
import ./loader { Loader, UnknownFormat }

fn State.reloaded(self) -> State {
  var loader = Loader()
  last = save(self, piece => loader.add(piece))
  loaded = loader.finish(last, 7)
  expect loaded.converted_bytes == 0
  loaded.state
}

// The first version's snapshot is the plain engine.
fn converted(plain: Engine) -> State {
  saved = bytes.encode(plain)
  loaded = Loader().finish(saved, 2)
  expect loaded.converted_bytes == saved.size
  loaded.state
}

// Makes the same change to both, and frees the number of any account that it empties.
fn State.change(edit self, edit plain: Engine, pair: Pair, is_add: Bool) {
  (low, high) = (@directory.find_or_add(pair.low), @directory.find_or_add(pair.high))
  @graph.grow_to(@directory.ids.size)
  work = if is_add {
    @graph.add(low, high, () => pair)
  } else {
    @graph.remove(low, high, () => pair)
  }

  report = plain.apply(if is_add { :add(pair) } else { :remove(pair) })
  expect work?.counts == report?.counts and work?.moved == report?.moved
  expect @graph.new_classes.take() == (report?.new_classes else [])
  expect @graph.count(low, high) == plain.count(pair)
  @forget_emptied()
}

fn State.expect_same(self, plain: Engine) { expect_same_state(@graph, @directory.ids, plain) }

type SmallThreshold = Int where 4 <= it <= 20

test "a graph goes on as it was from a snapshot of either version" (
  threshold: SmallThreshold,
  seed: u16,
) {
  settings = Settings { threshold, step_size: 1 }
  var state = State(settings, 1), plain = Engine(settings), rng = random.new(seed)
  for turn in 0..30 * threshold {
    pair = Pair.of(rng.below(6) << 50, rng.below(threshold + 6) << 50) else continue
    state.change(edit plain, pair, (rng.below(20) > 0) == (turn < 15 * threshold))
    match rng.below(40) {
      0 => state = state.reloaded()
      1 => state = converted(plain)
      else => continue
    }

    state.expect_same(plain)
    audit.check(state)
  }
}

type Crowd = Int where 9 <= it <= 18

// A short head has lanes for 14 holders, and a spilled one for 10.
test "accounts that more heavy ones store than a head has lanes for read back" (
  heavy: Crowd,
  seed: u16,
) {
  settings = Settings { threshold: 20, step_size: 2 }
  var state = State(settings, 1), plain = Engine(settings), rng = random.new(seed)
  for turn in 0..2400 {
    pair = Pair.of(rng.below(heavy), rng.below(40)) else continue
    state.change(edit plain, pair, (rng.below(20) > 0) == (turn < 1500))
    if turn % 300 != 0 { continue }
    state = state.reloaded()
    state.expect_same(plain)
    audit.check(state)
    if turn == 1500 {
      expect plain.view.holders.rows.any((_, holders) => holders.size >= heavy - 1)
    }
  }
}

test "a graph that takes many pieces reads back, with rows too long to scan" {
  set_time_limit(120s)
  settings = Settings { threshold: each(1000, 100_000), step_size: 8 }
  var state = State(settings, 1), plain = Engine(settings)
  for high in 10..(pieces_at_once + 2) * accounts_per_piece {
    for low in 0..4 {
      state.change(edit plain, Pair { low, high }, high % 9 != low)
    }
  }

  state = state.reloaded()
  audit.check(state)
  for high in 10..5000 { state.change(edit plain, Pair { low: 3, high }, false) }
  state.expect_same(plain)
}

test "a piece of another kind is refused" {
  expect Loader().finish([], 1) fails UnknownFormat {}

  var loader = Loader()
  last = save(State.placeholder(), piece => loader.add(piece))
  expect (copy loader).finish([], 1) fails UnknownFormat {}
  loader.add(bytes.encode(Engine(Settings { threshold: 4, step_size: 1 })))
  expect loader.finish(last, 1) fails UnknownFormat {}
}

test "a graph that has been emptied takes no room" {
  settings = Settings { threshold: 4, step_size: 8 }
  var state = State(settings, 1), plain = Engine(settings), size = 0
  for is_add in [true, false] {
    for high in 10..2000 {
      state.change(edit plain, Pair { low: high / 5 - 2, high }, is_add)
    }
  }

  last = save(state, piece => size += piece.size)
  expect size + last.size < 200
  state.reloaded().expect_same(plain)
}

// The stored counts of hubs from number 2,048 on are in a map, and not in the triangle.
test "thousands of heavy accounts go through snapshots, demotions and new promotions" {
  set_time_limit(120s)
  settings = Settings { threshold: 4, step_size: each(1, 8) }
  var state = State(settings, 1), plain = Engine(settings)

  // Each account in a ring is linked to the three on either side, and to one far away.
  ring = 2400
  links = [1, 2, 3, ring / 2].flat_map(gap => {
    List.filled_by(ring, a => Pair.of(a, (a + gap) % ring) else panic("no gap is 0"))
  })

  for is_add in [true, false, true] {
    for at, pair in links {
      if is_add or pair.low % 100 < 60 { state.change(edit plain, pair, is_add) }
      if at % 4000 == 3999 { state = state.reloaded() }
    }

    state = if is_add { state.reloaded() } else { converted(plain) }
    state.expect_same(plain)
    audit.check(state)
    for pair in links {
      (low, high) = (state.directory.find(pair.low), state.directory.find(pair.high))
      expect state.graph.count(low, high) == plain.count(pair)
    }
  }

  expect plain.totals.demotions > 1000
  if settings.step_size == 8 {
    expect state.graph.counts.list().any(each => each.low < 2048 <= each.high)
    expect state.graph.counts.list().any(each => each.low >= 2048)
  }
}

fn State.watch(edit self, pair: Pair, goal: watches.Goal) {
  (low, high) = (@directory.find_or_add(pair.low), @directory.find_or_add(pair.high))
  @graph.grow_to(@directory.ids.size)
  @watches.start(low, high, pair, goal, @graph.count(low, high).count)
}

fn State.unwatch(edit self, pair: Pair) {
  expect @watches.stop(@directory.find(pair.low), @directory.find(pair.high))
  @forget_emptied()
}

test "an account keeps its number just while it has a link or a watch" {
  settings = Settings { threshold: 4, step_size: 1 }
  var state = State(settings, 1), plain = Engine(settings)
  state.watch(Pair { low: 1, high: 2 }, 1)
  state.change(edit plain, Pair { low: 2, high: 3 }, true)
  state.change(edit plain, Pair { low: 1, high: 4 }, true)
  state.change(edit plain, Pair { low: 1, high: 4 }, false)
  if each(false, true) { state = state.reloaded() }
  expect state.directory.ids.filter(id => id != unused).sorted() == [1, 2, 3]
  state.expect_same(plain)

  state.unwatch(Pair { low: 1, high: 2 })
  expect state.directory.ids.filter(id => id != unused).sorted() == [2, 3]
}

test "watches and notices that take many pieces read back, however many notices were acked" {
  var state = two_stars(8, 3 * watches_per_piece, 1)
  for high in 4..4 * watches_per_piece {
    state.watch(Pair { low: 3, high }, if high % 5 == 0 { 3 } else { 2 })
  }

  expect state.watches.notices.waiting.size > 2 * notices_per_piece
  _ = state.watches.ack(each(0, 1, 5000, Int.max_value()))
  reloaded = state.reloaded()
  audit.check(reloaded)
  expect reloaded.watches.notices == state.watches.notices
  expect reloaded.watches.by_numbers.size == state.watches.by_numbers.size
  for _, watch in state.watches.by_numbers {
    (a, b) = (reloaded.directory.find(watch.pair.low), reloaded.directory.find(watch.pair.high))
    expect reloaded.watches.get(a, b) == watch
  }
}
