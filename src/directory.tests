import random

test "a directory agrees with a map as accounts come and go" (seed: u64) {
  var directory = Directory(seed), numbers = Map<Int, Number>(), rng = random.new(Int.wrap(seed))
  var most = 0
  ids = List.filled_by(120, i => if i % 2 == 0 { i } else { Int.max_value() - (i << 40) + 1 })
  for turn in 0..600 {
    id = ids[rng.below(ids.size)]
    guess = if rng.below(2) == 0 { directory.guess(id) } else { u32(rng.below(most + 1)) }
    expect directory.find(id, guess) == (numbers.get(id) else nobody)
    if rng.below(10) < if turn / 200 == 1 { 2 } else { 9 } {
      number = directory.find_or_add(id, guess)
      expect numbers.get_or_insert(id, number) == number and directory.ids[number] == id
    } else {
      directory.forget(numbers.swap_remove(id) else nobody)
    }

    // A number that has been freed is used before a new one.
    most = max(most, numbers.size)
    expect directory.ids.size == most + 1
  }

  reopened = Directory(seed +% 1, directory.ids)
  for id in ids {
    expect directory.find(id) == (numbers.get(id) else nobody)
    expect reopened.find(id) == directory.find(id)
  }

  expect reopened.free.size == directory.free.size
}
