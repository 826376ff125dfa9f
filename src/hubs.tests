import random
import ./audit
import ./comparison { two_stars, with_parts }

type Stride = Int where 1 <= it <= 300
type Few = Int where 2 <= it <= 60

fn Hub.count(self, contacts: [Number], stored: Set<Number>) -> Int {
  if @is_sure() { return @count_among(contacts) }
  var suspects = List<Number>()
  size = @find_suspects(contacts, edit suspects)
  suspects[..size].count(each => stored.has(each))
}

// The stride decides whether the filter is exact, and it changes as the hub grows.
test "a hub acts as a Set, in its order too" (seed: u16, stride: Stride, demotion_size: Few) {
  var hub = Hub(1, 7, demotion_size)
  var expected = Set<Number>()
  var rng = random.new(seed)
  var is_demoting = false
  everyone = List.filled_by(60, i => u32(1 + i * stride))
  for turn in 0..300 {
    contact = everyone[rng.below(min(everyone.size, 2 + turn / 2))]
    if rng.below(if is_demoting { 8 } else { 100 }) == 0 {
      is_demoting = not is_demoting
    } else if is_demoting and rng.below(2) == 0 and expected.keys().last() is some(last) {
      expect hub.remove_last() == last
      expected.swap_remove(last)
    } else if expected.swap_remove(contact) {
      hub.remove(contact)
    } else if not is_demoting {
      expected.add(contact)
      hub.add(contact)
    }

    expect hub.count([contact, u32.max_value()], expected) == Int(expected.has(contact))
    if turn % 10 == 0 {
      expect hub.contacts() == expected.keys() and hub.history().size <= 3 * expected.size + 16
      for each in [hub, Hub(1, 7, demotion_size, hub.size, hub.history())] {
        expect each.count(everyone, expected) == expected.size
      }
    }
  }
}

test "a hub that shrinks makes a few changes at a time, and has few left when it can be demoted" {
  var hub = Hub(1, 7, 500)
  for contact in 1..=5000 { hub.add(u32(contact)) }
  for contact in 1..=4500 {
    before = hub.order.waiting()
    hub.remove(u32(contact))
    expect before + 1 - hub.order.waiting() <= 5
  }

  expect hub.order.waiting() <= 16
}

test "steady churn seldom rebuilds a Bloom filter, and doesn't make it grow" {
  size = each(40..90)
  var hub = Hub(1, 7, 2), rebuilds = 0
  for turn in 0..1000 {
    marked = hub.filter.marked
    hub.add(u32(1000 * (turn + 1)))
    rebuilds += Int(hub.filter.marked != marked + 1)
    if turn >= size { hub.remove(u32(1000 * (turn + 1 - size))) }
  }

  expect not hub.filter.is_exact and rebuilds <= 25 and hub.filter.words.size <= 8 * size
}

test "verify finds a wrong bit in a bitmap, and a missing one in a Bloom filter" {
  is_exact = each(true, false)
  state = two_stars(8, 40, if is_exact { 1 } else { 500 })
  var hubs = copy state.graph.hubs
  audit.check(with_parts(state, state.graph.rows, hubs))

  edit filter = hubs[1].filter
  expect filter.is_exact == is_exact
  filter.words[0] ^= exact_bit(if is_exact { u32(each(0, 3)) } else { 3 })
  expect audit.check(with_parts(state, state.graph.rows, hubs)) fails audit.Flaw.hubs
}
