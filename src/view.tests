// With so few accounts, random steps often meet.
type Few = Int where 0 <= it < 5
type Step = attach(Few, Few, Side) | detach(Few, Few) | move(Few, Side)

test "a count is exact however the contacts are split" (steps: List<Step>) {
  var view = View {}, contacts = Set<(Int, Int)>()
  for step in steps {
    match step {
      :attach(account, contact, side) => if contacts.add((account, contact)) {
        _ = view.attach(account, contact, side)
      }
      :detach(account, contact) => if contacts.swap_remove((account, contact)) {
        _ = view.detach(account, contact)
      }
      :move(account, side) => _ = view.move_contact(account, side)
    }

    for high in 0..5 {
      for low in 0..high {
        expected = contacts.count(((owner, each)) => owner == low and contacts.has((high, each)))
        expect view.mutual(Pair { low, high }).count == expected
      }
    }

    expect view.counts.all((_, count) => count > 0)
  }
}

test "each pairing has its own plan" {
  var view = View {}
  for contact in 10..16 { _ = view.attach(1, contact, :stored) }
  for contact in 12..18 { _ = view.attach(2, contact, :stored) }
  for contact in 9..12 { _ = view.attach(0, contact, :loose) }
  for contact in 11..13 { _ = view.attach(3, contact, :loose) }

  expect view.mutual(Pair { low: 1, high: 2 }) == Answer { count: 4, plan: :lookup, work: 1 }
  expect view.mutual(Pair { low: 0, high: 1 }) == Answer { count: 2, plan: :probe, work: 3 }
  expect view.mutual(Pair { low: 2, high: 3 }) == Answer { count: 1, plan: :probe, work: 2 }
  expect view.mutual(Pair { low: 0, high: 3 }) == Answer { count: 1, plan: :intersect, work: 2 }
  expect view.counts.size == 1

  expect view.move_contact(1, :loose) == 1
  expect view.mutual(Pair { low: 1, high: 2 }) == Answer { count: 4, plan: :patch, work: 2 }
}
