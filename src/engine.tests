import random
import ./audit
import ./loader { Loader }
import ./model { Model }

fn pair(a: Int, b: Int) -> Pair { Pair.of(a, b) else panic("a test named one account twice") }

fn Engine.add(edit self, a: Int, b: Int) -> ignorable Report? { @apply(:add(pair(a, b))) }

fn Engine.remove(edit self, a: Int, b: Int) -> ignorable Report? { @apply(:remove(pair(a, b))) }

fn Engine.settle(edit self) {
  while @apply(:step) is not none {}
}

const account_count = 9

fn expect_same(engine: Engine, model: Model) {
  for high in 0..account_count {
    class = engine.class(high)
    expect (class is :heavy | :promoting) == model.is_popular(high)
    expect engine.moving.has(high) == (class is :promoting | :demoting)
    expect engine.view.degree(high) == model.degree(high)
    for low in 0..high {
      answer = engine.count(pair(low, high))
      expect answer.count == model.mutual(low, high)
      match (engine.class(low), class) {
        (:heavy, :heavy) => expect answer.plan == :lookup and answer.work == 1
        (:light, :light) => expect answer.plan == :intersect
        (:light, :heavy) | (:heavy, :light) => expect answer.plan == :probe
        else => {}
      }

      expect answer.work <= 3 * engine.settings.threshold + 1
    }
  }

  for stored, _ in engine.view.counts {
    expect engine.class(stored.low) != :light and engine.class(stored.high) != :light
  }
}

// Compares a report with how the view really changed.
fn expect_true_report(report: Report, before: View, after: View) {
  var moved = 0, net_counts = 0
  for a in 0..account_count {
    for b in 0..account_count {
      is_kept = before.has_contact(a, b) and after.has_contact(a, b)
      moved += Int(is_kept and before.stored.has(a, b) != after.stored.has(a, b))
      if a < b {
        was = before.counts.get(pair(a, b)) else 0
        net_counts += ((after.counts.get(pair(a, b)) else 0) - was).abs()
      }
    }
  }

  // A step may also move the two ends of a new link, and may undo the link's change to a count.
  expect moved <= report.moved <= moved + 2
  expect net_counts <= report.counts and (report.counts - net_counts) % 2 == 0
  if report.moved == 0 { expect report.counts == net_counts }
}

type SmallThreshold = Int where 4 <= it <= 7
type SmallStep = Int where 1 <= it <= 3

test "the engine agrees with the model as the graph fills and drains" (
  seed: u16,
  threshold: SmallThreshold,
  step_size: SmallStep,
) {
  var engine = Engine(Settings { threshold, step_size }), model = Model(threshold)
  var rng = random.new(seed), work = 0
  for turn in 0..240 {
    a = rng.below(account_count)
    b = (a + 1 + rng.below(account_count - 1)) % account_count
    is_add = rng.below(10) < if turn / 60 % 2 == 0 { 9 } else { 1 }
    before = copy engine
    outcome = if is_add { engine.add(a, b) } else { engine.remove(a, b) }
    expect (outcome is not none) == model.set_link(a, b, is_add)
    if outcome is some(report) {
      expect report.moved <= step_size
      expect_true_report(report, before.view, engine.view)
      work += report.work()
      expect_same(engine, model)
    } else {
      expect engine == before
    }
  }

  expect engine.totals.work == work
  audit.check(Loader().finish(bytes.encode(engine), 1).state)
  engine.settle()
  expect_same(engine, model)
}

// Accounts 1 and 2 are heavy, and both know 100 to 109. Account 3 is one link short of joining
// them.
fn two_heavy_and_one_near() -> Engine {
  var engine = Engine(Settings { threshold: 10, step_size: 4 })
  for contact in 100..110 {
    engine.add(1, contact)
    engine.add(2, contact)
  }

  for contact in 100..109 { engine.add(3, contact) }
  engine.settle()
  engine
}

test "a promotion is spread over steps, and each reports its work" {
  var engine = two_heavy_and_one_near()
  expect engine.add(3, 109)
    == Report { links: 1, moved: 4, counts: 8, new_classes: [(3, :promoting)] }
  expect engine.add(50, 51) == Report { links: 1, moved: 4, counts: 8 }
  expect engine.apply(:step) == Report { moved: 2, counts: 4, new_classes: [(3, :heavy)] }
  expect engine.apply(:step) is none

  expect engine.add(52, 100) == Report { links: 1 }
  expect engine.remove(3, 100) == Report { links: 1, counts: 2 }
  expect engine.totals.max_work == 13
}

test "an account that hovers at either line moves once" {
  var engine = two_heavy_and_one_near()
  for _ in 0..50 {
    engine.add(3, 109)
    engine.remove(3, 109)
  }

  expect engine.class(3) == :heavy and engine.totals.promotions == 3
  for contact in 106..109 { engine.remove(3, contact) }
  for _ in 0..50 {
    engine.remove(3, 105)
    engine.add(3, 105)
  }

  expect engine.class(3) == :light
  expect engine.totals.promotions == 3 and engine.totals.demotions == 1
}

test "adding an existing link doesn't even advance a move" {
  var engine = two_heavy_and_one_near()
  engine.add(3, 109)
  before = copy engine
  expect engine.add(109, 3) is none and engine.remove(3, 200) is none
  expect engine == before and engine.class(3) == :promoting
}

test "a move turns around if its account loses half its links meanwhile" {
  var engine = Engine(Settings { threshold: 20, step_size: 1 })
  for contact in 100..119 {
    for account in 1..=3 { engine.add(account, contact) }
  }

  for account in 1..=3 { engine.add(account, 119) }
  for contact in 100..109 { engine.remove(2, contact) }
  expect engine.class(2) == :promoting

  // Account 2 was still waiting for its turn, so there's nothing to undo.
  expect engine.remove(2, 109)?.new_classes == [(2, :light)]
  engine.settle()
  expect engine.view.counts == Map.of_pairs([(pair(1, 3), 20)])
}

test "a graph that has been emptied takes no room" {
  var engine = two_heavy_and_one_near()
  for account in 1..=3 {
    for contact in 100..110 { engine.remove(account, contact) }
  }

  expect engine.view == View() and engine.popular.is_empty() and engine.moving.is_empty()
}
