// Works out from the links alone what an engine should hold, and compares. Checksums show that the
// file has what was written, and this shows that what was written is right.
import ./accounts { Pair }
import ./classes { is_popular }
import ./engine { Engine }
import ./relation { Relation }

pub table Flaw | message: LogLine {
  links        | "a link is missing at one end, or is there twice"
  holders      | "the index of stored contacts is wrong"
  counts       | "a stored count is wrong"
  classes      | "an account is in the wrong class"
}

pub fn check(engine: Engine) {
  view = engine.view
  check_links(view.loose, view.stored, engine.totals.links)
  check_holders(view.stored, view.holders)
  check_counts(view.holders, view.counts)
  for account, _ in view.loose.rows { check_class(engine, account) }
  for account, _ in view.stored.rows { check_class(engine, account) }
  for account in engine.popular { check_class(engine, account) }
  for account in engine.moving { check_class(engine, account) }
}

fn size_of(relation: Relation) -> Int { relation.rows.map((_, row) => row.size).sum() }

fn all_of(relation: Relation, holds: fn(Int, Int) -> Bool) -> Bool {
  relation.rows.all((owner, row) => row.all(member => holds(owner, member)))
}

fn check_links(loose: Relation, stored: Relation, link_count: Int) {
  are_right = size_of(loose) + size_of(stored) == 2 * link_count
    and all_of(loose, (a, b) => a != b and loose.has(b, a) != stored.has(b, a))
    and all_of(stored, (a, b) => a != b and loose.has(b, a) != stored.has(b, a))
  if not are_right { fail Flaw.links }
}

fn check_holders(stored: Relation, holders: Relation) {
  if size_of(holders) != size_of(stored) or not all_of(stored, (a, b) => holders.has(b, a)) {
    fail Flaw.holders
  }
}

fn check_counts(holders: Relation, counts: Map<Pair, Int>) {
  var expected = Map<Pair, Int>()
  for _, row in holders.rows {
    accounts = row.keys().sorted()
    for at, high in accounts {
      for low in accounts[..at] { expected.increment(Pair { low, high }) }
    }
  }

  if counts != expected { fail Flaw.counts }
}

fn check_class(engine: Engine, account: Int) {
  popular = engine.popular.has(account)
  is_right = is_popular(popular, engine.view.degree(account), engine.settings.threshold) == popular
    and engine.moving.has(account) == engine.class(account).is_moving
  if not is_right { fail Flaw.classes }
}
