import random

type Stride = Int where 1 <= it <= 300

// The stride decides whether the filter is exact, and it changes as the hub grows.
test "a hub acts as a Set, in its order too" (seed: u16, stride: Stride) {
  var hub = Hub(1, 7), expected = Set<Number>(), rng = random.new(seed), is_demoting = false
  var scratch = List<Number>()
  everyone = List.filled_by(60, i => u32(1 + i * stride))
  for turn in 0..300 {
    contact = everyone[rng.below(min(everyone.size, 2 + turn / 2))]
    if rng.below(if is_demoting { 8 } else { 100 }) == 0 {
      is_demoting = not is_demoting
      hub.set_demoting(is_demoting)
    } else if is_demoting and rng.below(2) == 0 and expected.keys().last() is some(last) {
      expect hub.remove_last() == last
      expected.swap_remove(last)
    } else if expected.swap_remove(contact) {
      hub.remove(contact)
    } else if not is_demoting {
      expected.add(contact)
      hub.add(contact)
    }

    expect hub.count_among([contact, u32.max_value()], edit scratch, each => expected.has(each))
      == Int(expected.has(contact))
    if turn % 10 == 0 {
      expect hub.contacts() == expected.keys() and hub.history().size <= 3 * expected.size + 16
      for each in [hub, Hub(1, 7, hub.size, hub.history())] {
        expect each.count_among(everyone, edit scratch, other => expected.has(other))
          == expected.size
      }
    }
  }
}
