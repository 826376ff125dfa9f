import random
import ./accounts { Pair }
import ./comparison { expect_same_state }

fn State.reloaded(self) -> State {
  var loader = Loader()
  last = @save(piece => loader.add(piece))
  loader.finish(last, 7)
}

// Makes the same change to both, and frees the number of any account that it empties.
fn State.change(edit self, edit plain: Engine, pair: Pair, is_add: Bool) {
  (low, high) = (@directory.find_or_add(pair.low), @directory.find_or_add(pair.high))
  @graph.grow_to(@directory.ids.size)
  work = if is_add {
    @graph.add(low, high, () => pair)
  } else {
    @graph.remove(low, high, () => pair)
  }

  report = plain.apply(if is_add { :add(pair) } else { :remove(pair) })
  expect work?.counts == report?.counts and work?.moved == report?.moved
  expect @graph.new_classes.take() == (report?.new_classes else [])
  expect @graph.count(low, high) == plain.count(pair)
  @forget_emptied()
}

fn State.expect_same(self, plain: Engine) { expect_same_state(@graph, @directory.ids, plain) }

type SmallThreshold = Int where 4 <= it <= 20

test "a graph goes on as it was from a snapshot of either version" (
  threshold: SmallThreshold,
  seed: u16,
) {
  settings = Settings { threshold, step_size: 1 }
  var state = State(settings, 1), plain = Engine(settings), rng = random.new(seed)
  for turn in 0..30 * threshold {
    pair = Pair.of(rng.below(6) << 50, rng.below(threshold + 6) << 50) else continue
    state.change(edit plain, pair, (rng.below(20) > 0) == (turn < 15 * threshold))
    match rng.below(40) {
      0 => state = state.reloaded()
      1 => state = Loader().finish(bytes.encode(plain), 2)
      else => continue
    }

    state.expect_same(plain)
  }
}

test "a graph that takes many pieces reads back, with rows too long to scan" {
  set_time_limit(120s)
  settings = Settings { threshold: each(1000, 100_000), step_size: 8 }
  var state = State(settings, 1), plain = Engine(settings)
  for high in 10..(pieces_at_once + 2) * accounts_per_piece {
    for low in 0..4 {
      state.change(edit plain, Pair { low, high }, high % 9 != low)
    }
  }

  state = state.reloaded()
  for high in 10..5000 { state.change(edit plain, Pair { low: 3, high }, false) }
  state.expect_same(plain)
}

test "a piece of another kind is refused" {
  expect Loader().finish([], 1) fails UnknownFormat {}

  var loader = Loader()
  last = State.placeholder().save(piece => loader.add(piece))
  expect (copy loader).finish([], 1) fails UnknownFormat {}
  loader.add(bytes.encode(Engine(Settings { threshold: 4, step_size: 1 })))
  expect loader.finish(last, 1) fails UnknownFormat {}
}

test "a graph that has been emptied takes no room" {
  settings = Settings { threshold: 4, step_size: 8 }
  var state = State(settings, 1), plain = Engine(settings), size = 0
  for is_add in [true, false] {
    for high in 10..2000 {
      state.change(edit plain, Pair { low: high / 5 - 2, high }, is_add)
    }
  }

  last = state.save(piece => size += piece.size)
  expect size + last.size < 200
  state.reloaded().expect_same(plain)
}
