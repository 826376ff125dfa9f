// Applies changes to the view, and moves accounts between classes a step at a time.
//
// It uses no ports, and the same changes always lead to the same state. Recovery relies on
// that, since it replays changes: an edit to what a change does has to keep old journals in mind.
import bytes { Bytes }
import ./accounts { Account, Pair }
import ./classes { Class, Threshold, is_popular }
import ./view { Side, View }

pub type StepSize = Int where 1 <= it

// `step_size` is the most contacts that one step moves.
pub data Settings { threshold: Threshold, step_size: StepSize }

// A link that's added or removed is followed by one step, so moves finish with no one's help.
pub type Change = add(Pair) | remove(Pair) | step

// What one change did.
pub data Report {
  links: Int = 0,   // Links added or removed.
  moved: Int = 0,   // Contacts moved between loose and stored.
  counts: Int = 0,  // Changes to stored counts.
  new_classes: List<(Account, Class)> = [],
}

pub fn Report.work(self) -> Int { @links + @moved + @counts }

// Totals over the database's whole life.
pub data Totals {
  links: Int = 0,  // Those added, less those removed.
  updates: Int = 0,
  work: Int = 0,
  max_work: Int = 0,
  promotions: Int = 0,
  demotions: Int = 0,
}

pub type Engine {
  pub readonly settings: Settings,
  pub readonly view: View,
  pub readonly popular: Set<Account> = Set(),
  pub readonly moving: Set<Account> = Set(),
  pub readonly totals: Totals = Totals {},
}

pub Engine is Bytes { is_saved = true }

pub fn Engine.new(settings: Settings) -> Engine { Engine { settings, view: View() } }

pub fn Engine.has_link(self, pair: Pair) -> Bool { @view.has_contact(pair.low, pair.high) }

pub fn Engine.class(self, account: Account) -> Class {
  if @popular.has(account) {
    if @view.loose.row_size(account) == 0 { :heavy } else { :promoting }
  } else {
    if @view.stored.row_size(account) == 0 { :light } else { :demoting }
  }
}

// Where the account's contacts belong. A new one goes straight there, so a move never gets longer.
fn Engine.side(self, account: Account) -> Side {
  if @popular.has(account) { :stored } else { :loose }
}

// Returns none, and changes nothing, if there's nothing to do.
pub fn Engine.apply(edit self, change: Change) -> Report? {
  var report = Report {}
  match change {
    :add(pair) => {
      if @has_link(pair) { return none }
      report.counts = @view.link(pair, @side(pair.low), @side(pair.high))
      @totals.links += 1
      @finish_update(pair, edit report)
    }
    :remove(pair) => {
      if not @has_link(pair) { return none }
      report.counts = @view.unlink(pair)
      @totals.links -= 1
      @finish_update(pair, edit report)
    }
    :step => if @moving.is_empty() { return none }
  }

  @step(edit report)
  @totals.updates += report.links
  @totals.work += report.work()
  @totals.max_work = max(@totals.max_work, report.work())
  report
}

fn Engine.finish_update(edit self, pair: Pair, edit report: Report) {
  report.links = 1
  @reclassify(pair.low, edit report)
  @reclassify(pair.high, edit report)
}

// Starts, turns around or ends the account's move, after its number of links has changed.
fn Engine.reclassify(edit self, account: Account, edit report: Report) {
  was_popular = @popular.has(account)
  if is_popular(was_popular, @view.degree(account), @settings.threshold) == was_popular {
    if @moving.has(account) { @end_move_if_done(account, edit report) }
    return
  }

  if was_popular {
    @popular.swap_remove(account)
    @totals.demotions += 1
  } else {
    @popular.add(account)
    @totals.promotions += 1
  }

  class = @class(account)
  if class.is_moving { @moving.add(account) } else { @moving.swap_remove(account) }
  report.new_classes.push((account, class))
}

fn Engine.step(edit self, edit report: Report) {
  while report.moved < @settings.step_size and not @moving.is_empty() {
    account = @moving.key_at(0)
    counts = @view.move_contact(account, @side(account))
      else panic("a moving account has nothing left to move")
    report.counts += counts
    report.moved += 1
    @end_move_if_done(account, edit report)
  }
}

fn Engine.end_move_if_done(edit self, account: Account, edit report: Report) {
  class = @class(account)
  if class.is_moving { return }
  @moving.swap_remove(account)
  report.new_classes.push((account, class))
}
