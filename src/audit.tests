import bytes
import ./accounts { Pair }
import ./comparison { two_stars, with_parts }
import ./engine { Engine, Settings }
import ./hubs { Hub }
import ./loader { Loader }
import ./watches { Watch }

test "a link has to be at both ends, once" {
  check_links([(1, 2)], [(2, 1)], 1)
  expect check_links([(1, 2), (1, 3)], [], 1) fails Flaw.links
  expect check_links([(1, 2), (2, 1)], [], 2) fails Flaw.links

  both: List<Entry> = [(1, 2), (2, 1)]
  expect check_links(both, both, 2) fails Flaw.links
}

test "the holders have to mirror the stored contacts" {
  stored: List<Entry> = [(1, 9)]
  check_holders(stored, [(9, 1)])
  expect check_holders(stored, [(9, 2)]) fails Flaw.holders
  expect check_holders(stored, [(9, 1), (9, 2)]) fails Flaw.holders
}

test "a count that's wrong, missing or extra is found" {
  holders: List<Entry> = [(8, 2), (8, 1), (9, 1), (9, 2)]
  right: (Entry, Int) = ((1, 2), 2)
  check_counts(holders, Map.of_pairs([right]))
  expect check_counts(holders, Map.of_pairs([(right.0, 1)])) fails Flaw.counts
  expect check_counts(holders, Map()) fails Flaw.counts
  expect check_counts(holders, Map.of_pairs([right, ((1, 3), 1)])) fails Flaw.counts
}

test "an account on the wrong side of the threshold is found" {
  var engine = Engine(Settings { threshold: 201, step_size: 1 })
  for high in 1..=5 { _ = engine.apply(:add(Pair { low: 0, high })) }
  check(Loader().finish(bytes.encode(engine), 1).state)

  // Lower the threshold to 4 behind the engine's back.
  var saved = bytes.encode(engine)
  at = try saved.find_bytes(bytes.encode(201))
  saved = concat([saved[..at], bytes.encode(4), saved[at + 2..]])
  expect check(Loader().finish(saved, 1).state) fails Flaw.classes
}

test "a hub with the wrong id or size is found" {
  state = two_stars(8, 40, 1)
  var hubs = copy state.graph.hubs
  (account, id, size) = each((u32(1), 2, 40), (u32(1), 1, 39))
  hubs[0] = Hub(account, id, 4, size, hubs[0].history())
  expect check(with_parts(state, state.graph.rows, hubs)) fails Flaw.hubs
}

test "a wrong number of accounts is found" {
  state = two_stars(8, 40, 1)
  expect check(with_parts(state, state.graph.rows, state.graph.hubs, miscount: 1)) fails Flaw.sizes
}

// Accounts 1 and 2 are heavy, and share 40 contacts.
fn check_with(watch: Watch) {
  var state = two_stars(8, 40, 1)
  state.watches.put(1, 2, watch)
  check(state)
}

test "a watch with the wrong count, state or accounts is found" {
  right = Watch { pair: Pair { low: 1, high: 2 }, goal: 41, count: 40 }
  check_with(right)
  check_with(Watch { ..right, goal: 80, is_armed: false })
  expect check_with(Watch { ..right, count: 39 }) fails Flaw.watches
  expect check_with(Watch { ..right, goal: 40 }) fails Flaw.watches
  expect check_with(Watch { ..right, goal: 81, is_armed: false }) fails Flaw.watches
  expect check_with(Watch { ..right, pair: Pair { low: 1, high: 3 } }) fails Flaw.partners
}
