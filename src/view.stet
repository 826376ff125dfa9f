// The links, and the counts that are stored in advance.
//
// Each account's contacts are split in two: the *stored* ones, which the stored counts cover, and
// the *loose* ones, which are looked at when someone asks. For any split,
//
//     mutual(a, b) = |stored a ∩ stored b|    kept in `counts`
//                  + |loose a ∩ loose b| + |loose a ∩ stored b| + |stored a ∩ loose b|
//
// So a count doesn't depend on the split, and an account can change class one contact at a time.
// Which contacts ought to be stored is the engine's business.
import bytes { Bytes }
import ./accounts { Account, Pair, all_accounts, count_differs_on, joins }
import ./relation { Overlap, Relation, in_both, overlap }

pub type Side = loose | stored

pub type View {
  pub readonly loose: Relation = Relation(),
  pub readonly stored: Relation = Relation(),

  // `stored` turned around: for each contact, the accounts that store it. These are the only
  // accounts whose counts a change to that contact can touch.
  pub readonly holders: Relation = Relation(),

  // A pair whose count is 0 is left out.
  pub readonly counts: Map<Pair, Int> = Map(),
}

pub View is Bytes

// How a count was found.
pub type Plan =
  | lookup     // Both accounts are heavy, so the count is stored.
  | probe      // One is heavy, so the light one's contacts are looked up in its set.
  | intersect  // Both are light, so their two short lists are compared.
  | patch      // One is partway through a move, so the stored count is topped up.

// `work` is the number of stored counts and contacts that were looked up.
pub data Answer { count: Int, plan: Plan, work: Int }

// What a count means: the number of accounts that are contacts of both.
pub spec fn View.true_count(self, pair: Pair) -> Int {
  all_accounts().count(each => @has_contact(pair.low, each) and @has_contact(pair.high, each))
}

// The fields agree with each other. This isn't a claim on the type, since a snapshot would then
// have to be recomputed whenever it's read. A new view is sound, and each change keeps it so.
pub spec fn View.is_sound(self) -> Bool {
  (every a: Account {
    every b: Account {
      @holders.has(b, a) == @stored.has(a, b) and not (@loose.has(a, b) and @stored.has(a, b))
    }
  })
    and every pair: Pair {
      count_in(@counts, pair) == in_both(@stored, pair.low, @stored, pair.high)
        and @counts.get(pair) != some(0)
    }
}

pub spec fn View.size_on(self, side: Side, account: Account) -> Int {
  if side is :loose { @loose.row_size(account) } else { @stored.row_size(account) }
}

pub fn View.new() -> View {
  claim result.is_sound()
  claim every a: Account {
    every b: Account { not result.has_contact(a, b) }
  }

  claim every a: Account {
    result.loose.row_size(a) == 0 and result.stored.row_size(a) == 0
  }

  View {}
}

pub fn View.has_contact(self, account: Account, contact: Account) -> Bool {
  @loose.has(account, contact) or @stored.has(account, contact)
}

pub fn View.degree(self, account: Account) -> Int {
  @loose.row_size(account) + @stored.row_size(account)
}

// Counts the accounts that have a link.
pub fn View.account_count(self) -> Int {
  @loose.rows.size + @stored.rows.count((account, _) => not @loose.rows.has(account))
}

// Returns the side that has all of the account's contacts, or none if each has some.
fn View.only_side(self, account: Account) -> Side? {
  if @stored.row_size(account) == 0 { return :loose }
  if @loose.row_size(account) == 0 { :stored } else { none }
}

fn count_in(counts: Map<Pair, Int>, pair: Pair) -> Int {
  if counts.get(pair) is some(count) { count } else { 0 }
}

pub fn View.mutual(self, pair: Pair) -> Answer {
  claim if @is_sound() { result.count == @true_count(pair) }

  // However many contacts are stored, only loose ones are walked.
  claim result.work <= 1 + 2 * @loose.row_size(pair.low) + @loose.row_size(pair.high)

  proof count_splits(self, pair)
  (a, b) = (pair.low, pair.high)
  match (@only_side(a), @only_side(b)) {
    (some(:stored), some(:stored)) => Answer {
      count: count_in(@counts, pair),
      plan: :lookup,
      work: 1,
    }
    (some(:loose), some(:stored)) => answer(:probe, overlap(@loose, a, @stored, b))
    (some(:stored), some(:loose)) => answer(:probe, overlap(@stored, a, @loose, b))
    (some(:loose), some(:loose)) => answer(:intersect, overlap(@loose, a, @loose, b))
    (none, _) | (_, none) => @patched(pair)
  }
}

// The equation at the top of this file.
proof fn count_splits(view: View, pair: Pair) {
  claim if view.is_sound() {
    view.true_count(pair)
      == in_both(view.stored, pair.low, view.stored, pair.high)
        + in_both(view.loose, pair.low, view.loose, pair.high)
        + in_both(view.loose, pair.low, view.stored, pair.high)
        + in_both(view.stored, pair.low, view.loose, pair.high)
  }
}

fn answer(plan: Plan, found: Overlap) -> Answer {
  Answer { count: found.count, plan, work: found.probes }
}

fn View.patched(self, pair: Pair) -> Answer {
  neither = overlap(@loose, pair.low, @loose, pair.high)
  only_high = overlap(@loose, pair.low, @stored, pair.high)
  only_low = overlap(@stored, pair.low, @loose, pair.high)
  Answer {
    count: count_in(@counts, pair) + neither.count + only_high.count + only_low.count,
    plan: :patch,
    work: 1 + neither.probes + only_high.probes + only_low.probes,
  }
}

// Adds a link that isn't there, with each end on its own side. Returns how many stored counts
// changed.
pub fn View.link(edit self, pair: Pair, low_side: Side, high_side: Side) -> Int {
  claim if (old self).is_sound()
      and not (old self).has_contact(pair.low, pair.high)
      and not (old self).has_contact(pair.high, pair.low) {
    @is_sound()
  }

  claim every a: Account {
    every b: Account {
      @has_contact(a, b) == ((old self).has_contact(a, b) or joins(pair, a, b))
    }
  }

  claim if not (old self).has_contact(pair.low, pair.high)
      and not (old self).has_contact(pair.high, pair.low) {
    every side: Side {
      every a: Account {
        @size_on(side, a)
          == (old self).size_on(side, a)
            + Int((a == pair.low and side == low_side) or (a == pair.high and side == high_side))
      }
    }
  }

  changed = @attach(pair.low, pair.high, low_side)
  changed + @attach(pair.high, pair.low, high_side)
}

// Removes a link. Returns how many stored counts changed.
pub fn View.unlink(edit self, pair: Pair) -> Int {
  claim if (old self).is_sound() { @is_sound() }
  claim if (old self).is_sound() {
    every a: Account {
      every b: Account {
        @has_contact(a, b) == ((old self).has_contact(a, b) and not joins(pair, a, b))
      }
    }
  }

  claim if (old self).has_contact(pair.low, pair.high)
      and (old self).has_contact(pair.high, pair.low) {
    every a: Account {
      @degree(a) == (old self).degree(a) - Int(a == pair.low or a == pair.high)
        and @loose.row_size(a) <= (old @loose).row_size(a)
        and @stored.row_size(a) <= (old @stored).row_size(a)
    }
  }

  changed = @detach(pair.low, pair.high)
  changed + @detach(pair.high, pair.low)
}

// Gives an account a contact that it doesn't have. Returns how many stored counts changed.
fn View.attach(edit self, account: Account, contact: Account, side: Side) -> Int {
  claim if (old self).is_sound() and not (old self).has_contact(account, contact) { @is_sound() }

  if side is :loose {
    @loose.add(account, contact)
    return 0
  }

  changed = adjust_counts(edit @counts, account, @holders, contact, 1)
  @stored.add(account, contact)
  @holders.add(contact, account)
  proof if not (old @stored).has(account, contact) {
    one_more_stored(old @stored, @stored, account, contact)
  }

  changed
}

// Takes a contact from an account. Returns how many stored counts changed.
fn View.detach(edit self, account: Account, contact: Account) -> Int {
  claim if (old self).is_sound() { @is_sound() }

  if not @stored.has(account, contact) {
    @loose.remove(account, contact)
    return 0
  }

  @stored.remove(account, contact)
  @holders.remove(contact, account)
  proof one_more_stored(@stored, old @stored, account, contact)
  adjust_counts(edit @counts, account, @holders, contact, -1)
}

// Moves one of the account's contacts to this side, and returns how many stored counts changed.
// Returns none if they're all there already.
pub fn View.move_contact(edit self, account: Account, to: Side) -> Int? {
  claim if (old self).is_sound() { @is_sound() }
  claim if (old self).is_sound() {
    every a: Account {
      every b: Account { @has_contact(a, b) == (old self).has_contact(a, b) }
    }
  }

  claim if (old self).is_sound() {
    every a: Account {
      @degree(a) == (old self).degree(a)
        and @size_on(to, a) == (old self).size_on(to, a) + Int(a == account and result is not none)
    }
  }

  contact = try match to {
    :stored => @loose.last_member(account)
    :loose => @stored.last_member(account)
  }

  removed = @detach(account, contact)
  removed + @attach(account, contact, to)
}

// Adds `change` to the count between `account` and each holder of `contact`, and returns how many
// of those there are.
fn adjust_counts(
  edit counts: Map<Pair, Int>,
  account: Account,
  holders: Relation,
  contact: Account,
  change: Int,
) -> Int {
  claim result == holders.row_size(contact)
  claim every pair: Pair {
    if partner(pair, account) is some(other) and holders.has(contact, other) {
      count_in(counts, pair) == count_in(old counts, pair) + change and counts.get(pair) != some(0)
    } else {
      counts.get(pair) == (old counts).get(pair)
    }
  }

  others = holders.rows.get(contact) else return 0
  for other in others {
    invariant every each: Pair {
      if partner(each, account) is some(done) and others.has(done) and not _rest.has(done) {
        count_in(counts, each) == count_in(old counts, each) + change
          and counts.get(each) != some(0)
      } else {
        counts.get(each) == (old counts).get(each)
      }
    }

    pair = Pair.of(account, other) else panic("an account is among its contact's other holders")
    edit count = counts.get_or_insert(pair, 0)
    count += change
    if count == 0 { counts.swap_remove(pair) }
  }

  others.size
}

// The pair's other account, or none if `account` isn't in it.
spec fn partner(pair: Pair, account: Account) -> Account? {
  if pair.low == account { pair.high } else if pair.high == account { pair.low } else { none }
}

// Storing one more contact adds 1 to the account's count with each other holder of that contact.
proof fn one_more_stored(fewer: Relation, more: Relation, account: Account, contact: Account) {
  require every a: Account {
    every b: Account {
      more.has(a, b) == (fewer.has(a, b) or (a == account and b == contact))
    }
  }

  require not fewer.has(account, contact)
  claim every pair: Pair {
    in_both(more, pair.low, more, pair.high)
      == in_both(fewer, pair.low, fewer, pair.high)
        + Int(partner(pair, account) is some(other) and fewer.has(other, contact))
  } by {
    count_differs_on(
      contact,
      each => more.has(pair.low, each) and more.has(pair.high, each),
      each => fewer.has(pair.low, each) and fewer.has(pair.high, each),
    )
  }
}
