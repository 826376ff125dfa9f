// The links, and the counts that are stored in advance.
//
// Each account's contacts are split in two: the *stored* ones, which the stored counts cover, and
// the *loose* ones, which are looked at when someone asks. For any split,
//
//     mutual(a, b) = |stored a ∩ stored b|    kept in `counts`
//                  + |loose a ∩ loose b| + |loose a ∩ stored b| + |stored a ∩ loose b|
//
// So a count doesn't depend on the split, and an account can change class one contact at a time.
// Which contacts ought to be stored is the engine's business.
import bytes { Bytes }
import ./accounts { Account, Pair }
import ./relation { Overlap, Relation, overlap }

pub type Side = loose | stored

pub type View {
  pub readonly loose: Relation = Relation(),
  pub readonly stored: Relation = Relation(),

  // `stored` turned around: for each contact, the accounts that store it. These are the only
  // accounts whose counts a change to that contact can touch.
  pub readonly holders: Relation = Relation(),

  // A pair whose count is 0 is left out.
  pub readonly counts: Map<Pair, Int> = Map(),
}

pub View is Bytes

// How a count was found.
pub type Plan =
  | lookup     // Both accounts are heavy, so the count is stored.
  | probe      // One is heavy, so the light one's contacts are looked up in its set.
  | intersect  // Both are light, so their two short lists are compared.
  | patch      // One is partway through a move, so the stored count is topped up.

// `work` is the number of stored counts and contacts that were looked up.
pub data Answer { count: Int, plan: Plan, work: Int }

pub fn View.new() -> View { View {} }

pub fn View.has_contact(self, account: Account, contact: Account) -> Bool {
  @loose.has(account, contact) or @stored.has(account, contact)
}

pub fn View.degree(self, account: Account) -> Int {
  @loose.row_size(account) + @stored.row_size(account)
}

// Counts the accounts that have a link.
pub fn View.account_count(self) -> Int {
  @loose.rows.size + @stored.rows.count((account, _) => not @loose.rows.has(account))
}

// Returns every link once, in order.
pub fn View.links(self) -> List<Pair> {
  var links = List<Pair>()
  add_links(edit links, @loose)
  add_links(edit links, @stored)
  links.sort_by(link => (link.low, link.high))
  links
}

fn add_links(edit links: List<Pair>, contacts: Relation) {
  for low, row in contacts.rows {
    for high in row {
      if low < high { links.push(Pair { low, high }) }
    }
  }
}

// Returns the side that has all of the account's contacts, or none if each has some.
fn View.only_side(self, account: Account) -> Side? {
  if @stored.row_size(account) == 0 { return :loose }
  if @loose.row_size(account) == 0 { :stored } else { none }
}

fn View.stored_count(self, pair: Pair) -> Int {
  if @counts.get(pair) is some(count) { count } else { 0 }
}

pub fn View.mutual(self, pair: Pair) -> Answer {
  (a, b) = (pair.low, pair.high)
  match (@only_side(a), @only_side(b)) {
    (some(:stored), some(:stored)) => Answer { count: @stored_count(pair), plan: :lookup, work: 1 }
    (some(:loose), some(:stored)) => answer(:probe, overlap(@loose, a, @stored, b))
    (some(:stored), some(:loose)) => answer(:probe, overlap(@stored, a, @loose, b))
    (some(:loose), some(:loose)) => answer(:intersect, overlap(@loose, a, @loose, b))
    (none, _) | (_, none) => @patched(pair)
  }
}

fn answer(plan: Plan, found: Overlap) -> Answer {
  Answer { count: found.count, plan, work: found.probes }
}

fn View.patched(self, pair: Pair) -> Answer {
  neither = overlap(@loose, pair.low, @loose, pair.high)
  only_high = overlap(@loose, pair.low, @stored, pair.high)
  only_low = overlap(@stored, pair.low, @loose, pair.high)
  Answer {
    count: @stored_count(pair) + neither.count + only_high.count + only_low.count,
    plan: :patch,
    work: 1 + neither.probes + only_high.probes + only_low.probes,
  }
}

// Adds a link that isn't there, with each end on its own side. Returns how many stored counts
// changed.
pub fn View.link(edit self, pair: Pair, low_side: Side, high_side: Side) -> Int {
  changed = @attach(pair.low, pair.high, low_side)
  changed + @attach(pair.high, pair.low, high_side)
}

// Removes a link. Returns how many stored counts changed.
pub fn View.unlink(edit self, pair: Pair) -> Int {
  changed = @detach(pair.low, pair.high)
  changed + @detach(pair.high, pair.low)
}

// Gives an account a contact that it doesn't have. Returns how many stored counts changed.
fn View.attach(edit self, account: Account, contact: Account, side: Side) -> Int {
  if side is :loose {
    @loose.add(account, contact)
    return 0
  }

  changed = adjust_counts(edit @counts, account, @holders, contact, 1)
  @stored.add(account, contact)
  @holders.add(contact, account)
  changed
}

// Takes a contact from an account. Returns how many stored counts changed.
fn View.detach(edit self, account: Account, contact: Account) -> Int {
  if not @stored.has(account, contact) {
    @loose.remove(account, contact)
    return 0
  }

  @stored.remove(account, contact)
  @holders.remove(contact, account)
  adjust_counts(edit @counts, account, @holders, contact, -1)
}

// Moves one of the account's contacts to this side, and returns how many stored counts changed.
// Returns none if they're all there already.
pub fn View.move_contact(edit self, account: Account, to: Side) -> Int? {
  contact = try match to {
    :stored => @loose.last_member(account)
    :loose => @stored.last_member(account)
  }

  removed = @detach(account, contact)
  removed + @attach(account, contact, to)
}

// Adds `change` to the count between `account` and each holder of `contact`, and returns how many
// of those there are.
fn adjust_counts(
  edit counts: Map<Pair, Int>,
  account: Account,
  holders: Relation,
  contact: Account,
  change: Int,
) -> Int {
  others = holders.rows.get(contact) else return 0
  for other in others {
    pair = Pair.of(account, other) else panic("an account is among its contact's other holders")
    edit count = counts.get_or_insert(pair, 0)
    count += change
    if count == 0 { counts.swap_remove(pair) }
  }

  others.size
}
