// The plain engine, which applies changes to the view, and moves accounts between classes a step at
// a time.
//
// The program runs src/graph.stet instead, and tests compare the two. This one says what each
// change has to do, down to the order of a move. It's also what the first version's snapshots hold.
import bytes { Bytes }
import ./accounts { Account, Pair, joins }
import ./classes { Class, Threshold, is_popular }
import ./view { Answer, Side, View }

pub type StepSize = Int where 1 <= it

// `step_size` is the most contacts that one step moves.
pub data Settings { threshold: Threshold, step_size: StepSize }

// A link that's added or removed is followed by one step, so moves finish with no one's help.
pub type Change = add(Pair) | remove(Pair) | step

// What one change did.
pub data Report {
  links: Int = 0,   // Links added or removed.
  moved: Int = 0,   // Contacts moved between loose and stored.
  counts: Int = 0,  // Changes to stored counts.
  new_classes: List<(Account, Class)> = [],
}

pub fn Report.work(self) -> Int { @links + @moved + @counts }

// Totals over the database's whole life.
pub data Totals {
  links: Int = 0,  // Those added, less those removed.
  updates: Int = 0,
  work: Int = 0,
  max_work: Int = 0,
  promotions: Int = 0,
  demotions: Int = 0,
}

pub type Engine {
  pub readonly settings: Settings,
  pub readonly view: View,
  pub readonly popular: Set<Account> = Set(),
  pub readonly moving: Set<Account> = Set(),
  pub readonly totals: Totals = Totals {},
}

pub Engine is Bytes { is_saved = true }

// A new engine is sound, and each change keeps it so.
pub spec fn Engine.is_sound(self) -> Bool {
  @view.is_sound()
    and (every a: Account {
      every b: Account { @view.has_contact(a, b) == @view.has_contact(b, a) }
    })
    and every account: Account { @is_in_order(account) }
}

// The account is in the right class, is queued if it's moving, and has few contacts to walk.
spec fn Engine.is_in_order(self, account: Account) -> Bool {
  popular = @popular.has(account)
  is_popular(popular, @view.degree(account), @settings.threshold) == popular
    and @moving.has(account) == @class(account).is_moving
    and @view.loose.row_size(account) <= @settings.threshold
}

pub fn Engine.new(settings: Settings) -> Engine {
  claim result.is_sound()
  claim every pair: Pair { not result.has_link(pair) }

  Engine { settings, view: View() }
}

pub fn Engine.count(self, pair: Pair) -> Answer {
  // It's exact, whatever classes the two are in, and however far a move has got.
  claim if @is_sound() { result.count == @view.true_count(pair) }

  // However popular they are, it's never slow.
  claim if @is_sound() { result.work <= 3 * @settings.threshold + 1 }
  claim if @is_sound() and @class(pair.low) is :heavy and @class(pair.high) is :heavy {
    result.work == 1
  }

  @view.mutual(pair)
}

// Popular accounts don't make the stored counts explode, since none is kept for a light account.
pub proof fn light_accounts_store_nothing(engine: Engine, pair: Pair) {
  require engine.is_sound(), engine.view.counts.has(pair)
  claim engine.class(pair.low) != :light and engine.class(pair.high) != :light
}

pub fn Engine.has_link(self, pair: Pair) -> Bool { @view.has_contact(pair.low, pair.high) }

pub fn Engine.class(self, account: Account) -> Class {
  if @popular.has(account) {
    if @view.loose.row_size(account) == 0 { :heavy } else { :promoting }
  } else {
    if @view.stored.row_size(account) == 0 { :light } else { :demoting }
  }
}

// Where the account's contacts belong. A new one goes straight there, so a move never gets longer.
fn Engine.side(self, account: Account) -> Side {
  if @popular.has(account) { :stored } else { :loose }
}

// Returns none, and changes nothing, if there's nothing to do.
pub fn Engine.apply(edit self, change: Change) -> Report? {
  claim if (old self).is_sound() { @is_sound() }
  claim @settings == old @settings

  // The link that's named is added or removed, and no other.
  claim if (old self).is_sound() {
    every a: Account {
      every b: Account {
        @view.has_contact(a, b) == match change {
          :add(pair) => (old @view).has_contact(a, b) or joins(pair, a, b)
          :remove(pair) => (old @view).has_contact(a, b) and not joins(pair, a, b)
          :step => (old @view).has_contact(a, b)
        }
      }
    }
  }

  // Adding an existing link changes nothing, and nor does removing a missing one.
  claim (result is none) == match change {
    :add(pair) => (old self).has_link(pair)
    :remove(pair) => not (old self).has_link(pair)
    :step => (old @moving).is_empty()
  }

  claim if result is none { identical(self, old self) }

  claim if (old self).is_sound() { turns_only_at_lines(old self, self) }

  // No change pays for more than one step, and a step is short only if it ends the last move.
  claim if result is some(done) {
    done.moved == @settings.step_size or (done.moved < @settings.step_size and @moving.is_empty())
  }

  var report = Report {}
  match change {
    :add(pair) => {
      if @has_link(pair) { return none }
      @add_link(pair, edit report)
    }
    :remove(pair) => {
      if not @has_link(pair) { return none }
      @remove_link(pair, edit report)
    }
    :step => if @moving.is_empty() { return none }
  }

  @step(edit report)
  @totals.updates += report.links
  @totals.work += report.work()
  @totals.max_work = max(@totals.max_work, report.work())
  report
}

// An account turns around only at one of the two lines, and gets there one link at a time.
spec fn turns_only_at_lines(before: Engine, after: Engine) -> Bool {
  threshold = before.settings.threshold
  every account: Account {
    links = after.view.degree(account)
    -1 <= links - before.view.degree(account) <= 1
      and if after.popular.has(account) != before.popular.has(account) {
        links == if after.popular.has(account) { threshold } else { threshold / 2 }
      }
  }
}

fn Engine.add_link(edit self, pair: Pair, edit report: Report) {
  proved require not @has_link(pair)
  claim if (old self).is_sound() { @is_sound() and turns_only_at_lines(old self, self) }
  claim every a: Account {
    every b: Account {
      @view.has_contact(a, b) == ((old @view).has_contact(a, b) or joins(pair, a, b))
    }
  }

  report.counts = @view.link(pair, @side(pair.low), @side(pair.high))
  report.links = 1
  @totals.links += 1
  @reclassify(pair.low, edit report)
  @reclassify(pair.high, edit report)
}

fn Engine.remove_link(edit self, pair: Pair, edit report: Report) {
  proved require @has_link(pair)
  claim if (old self).is_sound() { @is_sound() and turns_only_at_lines(old self, self) }
  claim if (old self).is_sound() {
    every a: Account {
      every b: Account {
        @view.has_contact(a, b) == ((old @view).has_contact(a, b) and not joins(pair, a, b))
      }
    }
  }

  report.counts = @view.unlink(pair)
  report.links = 1
  @totals.links -= 1
  @reclassify(pair.low, edit report)
  @reclassify(pair.high, edit report)
}

// Starts, turns around or ends the account's move, after its number of links has changed.
fn Engine.reclassify(edit self, account: Account, edit report: Report) {
  claim identical(@view, old @view) and @settings == old @settings
  claim @popular.has(account)
    == is_popular((old @popular).has(account), @view.degree(account), @settings.threshold)
  claim if (old @moving).has(account) or not (old self).class(account).is_moving {
    @moving.has(account) == @class(account).is_moving
  }

  claim every other: Account {
    other == account
      or (@popular.has(other) == (old @popular).has(other)
        and @moving.has(other) == (old @moving).has(other))
  }

  was_popular = @popular.has(account)
  if is_popular(was_popular, @view.degree(account), @settings.threshold) == was_popular {
    if @moving.has(account) { @end_move_if_done(account, edit report) }
    return
  }

  if was_popular {
    @popular.swap_remove(account)
    @totals.demotions += 1
  } else {
    @popular.add(account)
    @totals.promotions += 1
  }

  class = @class(account)
  if class.is_moving { @moving.add(account) } else { @moving.swap_remove(account) }
  report.new_classes.push((account, class))
}

fn Engine.step(edit self, edit report: Report) {
  claim if (old self).is_sound() { @is_sound() }
  claim if (old self).is_sound() { have_same_links(@view, old @view) }
  claim identical(@popular, old @popular) and @settings == old @settings
  claim if old report.moved == 0 {
    report.moved == @settings.step_size
      or (report.moved < @settings.step_size and @moving.is_empty())
  }

  while report.moved < @settings.step_size and not @moving.is_empty() {
    invariant if (old self).is_sound() { @is_sound() and have_same_links(@view, old @view) }
    invariant identical(@popular, old @popular) and @settings == old @settings
    invariant if old report.moved == 0 { report.moved <= @settings.step_size }

    account = @moving.key_at(0)
    counts = @view.move_contact(account, @side(account))
      else panic("a moving account has nothing left to move")
    report.counts += counts
    report.moved += 1
    @end_move_if_done(account, edit report)
  }
}

fn Engine.end_move_if_done(edit self, account: Account, edit report: Report) {
  class = @class(account)
  if class.is_moving { return }
  @moving.swap_remove(account)
  report.new_classes.push((account, class))
}

spec fn have_same_links(one: View, other: View) -> Bool {
  every a: Account {
    one.degree(a) == other.degree(a)
      and every b: Account { one.has_contact(a, b) == other.has_contact(a, b) }
  }
}

// The harm that the two lines are there to prevent: whatever two changes come in a row, they can't
// turn an account around and then back. This is only here to be proved.
pub fn flips_back(take engine: Engine, first: Change, second: Change, account: Account) -> Bool {
  claim if (old engine).is_sound() { not result }

  before = engine.popular.has(account)
  _ = engine.apply(first)
  between = engine.popular.has(account)
  _ = engine.apply(second)
  between != before and engine.popular.has(account) == before
}
