import bytes
import ./engine { Settings }

fn relation_of(entries: [(Int, Int)]) -> Relation {
  var relation = Relation()
  for (owner, member) in entries { relation.add(owner, member) }
  relation
}

test "a link has to be at both ends, once" {
  check_links(relation_of([(1, 2)]), relation_of([(2, 1)]), 1)
  expect check_links(relation_of([(1, 2), (1, 3)]), Relation(), 1) fails Flaw.links
  expect check_links(relation_of([(1, 2), (2, 1)]), Relation(), 2) fails Flaw.links

  both = relation_of([(1, 2), (2, 1)])
  expect check_links(both, both, 2) fails Flaw.links
}

test "the holders have to mirror the stored contacts" {
  stored = relation_of([(1, 9)])
  check_holders(stored, relation_of([(9, 1)]))
  expect check_holders(stored, relation_of([(9, 2)])) fails Flaw.holders
  expect check_holders(stored, relation_of([(9, 1), (9, 2)])) fails Flaw.holders
}

test "a count that's wrong, missing or extra is found" {
  holders = relation_of([(8, 2), (8, 1), (9, 1), (9, 2)])
  right = (Pair { low: 1, high: 2 }, 2)
  check_counts(holders, Map.of_pairs([right]))
  expect check_counts(holders, Map.of_pairs([(right.0, 1)])) fails Flaw.counts
  expect check_counts(holders, Map()) fails Flaw.counts
  expect check_counts(holders, Map.of_pairs([
    right,
    (Pair { low: 1, high: 3 }, 1),
  ])) fails Flaw.counts
}

test "an account on the wrong side of the threshold is found" {
  var engine = Engine(Settings { threshold: 201, step_size: 1 })
  for high in 1..=5 { _ = engine.apply(:add(Pair { low: 0, high })) }
  check(engine)

  // Lower the threshold to 4 behind the engine's back.
  var saved = bytes.encode(engine)
  at = try saved.find_bytes(bytes.encode(201))
  saved = concat([saved[..at], bytes.encode(4), saved[at + 2..]])
  expect check(try bytes.try_decode<Engine>(saved)) fails Flaw.classes
}
