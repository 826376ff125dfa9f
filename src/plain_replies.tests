// What the plain engine replies to a request.
import random
import ./accounts { Account, Pair }
import ./engine { Change, Engine, Report, Settings }
import ./model { Model }
import ./requests { Request }
import ./watches { Goal }

pub fn respond(edit engine: Engine, request: Request) -> Text {
  change: Change = match request.verb {
    :add => :add(Pair { low: request.low, high: request.high })
    :remove => :remove(Pair { low: request.low, high: request.high })
    :step => :step
    :count => {
      answer = engine.count(Pair { low: request.low, high: request.high })
      return "{answer.count} plan={answer.plan.name} work={answer.work}"
    }
    :count_and_name(limit) => {
      var line = respond(edit engine, Request { ..request, verb: :count })
      for at, name in nameable(engine, request.low, request.high) {
        if at < limit {
          line.add(if at == 0 { " names={name}" } else { ",{name}" })
        }
      }

      return line
    }
    :show => return describe_account(engine, request.low)
    :stats => return describe_totals(engine, engine.totals.work, engine.totals.max_work)
    :watch(_) | :unwatch | :notice | :ack => panic("the plain engine has no watches")
    :refuse(reason) => return "error: {reason.message}"
  }

  report = engine.apply(change) else return "unchanged"
  describe_change(change, report)
}

// The shared contacts that a count may name, in rising order.
pub fn nameable(engine: Engine, a: Account, b: Account) -> List<Account> {
  view = engine.view
  var contacts = List<Account>()
  if view.loose.rows.get(a) is some(row) { contacts.extend(row.keys()) }
  if view.stored.rows.get(a) is some(row) { contacts.extend(row.keys()) }
  contacts.retain(each => view.has_contact(b, each))
  contacts.retain(each => not (view.stored.has(a, each) and view.stored.has(b, each)))
  contacts.sorted()
}

fn describe_change(change: Change, report: Report, checks: Int = 0, notices: Str = "") -> Text {
  verb = match change {
    :add(_) => "added"
    :remove(_) => "removed"
    :step => "stepped"
  }

  var line = "{verb} work={report.work() + checks} moved={report.moved} counts={report.counts}"
  if checks != 0 { line.add(" checks={checks}") }
  line.add(notices)
  for (account, class) in report.new_classes { line.add(" {account}:{class.name}") }
  line
}

fn describe_account(engine: Engine, account: Account) -> Text {
  stored = engine.view.stored.row_size(account)
  "{engine.class(account).name} links={engine.view.degree(account)} stored={stored}"
}

fn describe_totals(engine: Engine, work: Int, max_work: Int) -> Text {
  heavy = engine.popular.count(account => engine.class(account) is :heavy)
  fields = [
    "accounts={engine.view.account_count()}",
    "links={engine.totals.links}",
    "heavy={heavy}",
    "moving={engine.moving.size}",
    "stored_counts={engine.view.counts.size}",
    "updates={engine.totals.updates}",
    "work={work}",
    "max_work={max_work}",
    "promotions={engine.totals.promotions}",
    "demotions={engine.totals.demotions}",
    "threshold={engine.settings.threshold}",
    "step={engine.settings.step_size}",
  ]

  fields.join(" ")
}

// The plain engine, with the model's watches beside it. The engine never hears of those.
pub type Watcher { engine: Engine, model: Model, checks: Int = 0, max_work: Int = 0 }

pub fn Watcher.new(settings: Settings) -> Watcher {
  Watcher { engine: Engine(settings), model: Model(settings.threshold) }
}

pub fn Watcher.respond(edit self, request: Request) -> Text {
  (a, b, made) = (request.low, request.high, @model.made)
  match request.verb {
    :add => @update(:add(Pair { low: a, high: b }), a, b)
    :remove => @update(:remove(Pair { low: a, high: b }), a, b)
    :watch(goal) => {
      if not @model.watch(a, b, goal) { return "unchanged" }
      "watching count={@model.mutual(a, b)}{@notices_since(made)}"
    }
    :unwatch => if @model.unwatch(a, b) { "unwatched" } else { "unchanged" }
    :notice => {
      found = @model.waiting.first_where(notice => notice.number >= a) else return "none"
      "notice={found.number} a={found.a} b={found.b} count={found.count}"
    }
    :ack => if @model.ack(a) { "acked waiting={@model.waiting.size}" } else { "unchanged" }
    :stats => {
      totals = @engine.totals
      line = describe_totals(@engine, totals.work + @checks, max(totals.max_work, @max_work))
      if @model.goals.is_empty() and @model.waiting.is_empty() { return line }
      "{line} watches={@model.goals.size} waiting={@model.waiting.size}"
    }
    :count | :count_and_name(_) | :show | :step | :refuse(_) => respond(edit @engine, request)
  }
}

fn Watcher.update(edit self, change: Change, a: Int, b: Int) -> Text {
  report = @engine.apply(change) else return "unchanged"
  (checks, made) = (@model.checks(a, b), @model.made)
  _ = @model.set_link(a, b, change is :add(_))
  @checks += checks
  @max_work = max(@max_work, report.work() + checks)
  describe_change(change, report, checks, @notices_since(made))
}

fn Watcher.notices_since(self, made: Int) -> Text {
  if @model.made == made { "" } else { " notices={made + 1}..{@model.made}" }
}

// Draws a request among 8 accounts, and returns its line too. The links fill and drain as `turn`
// goes on, and so do the watches, at another pace.
pub fn Watcher.any_request(self, edit rng: random.Rng, turn: Int) -> (Request, Text) {
  (low, gap) = (rng.below(7), 1 + rng.below(7))
  (a, b) = (low << 50, min(low + gap, 7) << 50)
  (goal, number) = (Goal(1 + rng.below(4)), max(0, @model.made + 1 - rng.below(6)))
  match rng.below(22) {
    0 => (Request { verb: :stats }, "stats")
    1 => (Request { verb: :count, low: a, high: b }, "count {a} {b}")
    2 | 3 => (requests.about_notice(:notice, number), "notice {number}")
    4 => (requests.about_notice(:ack, number), "ack {number}")
    5..=8 if turn / 70 % 2 == 0 => {
      (Request { verb: :watch(goal), low: a, high: b }, "watch {b} {a} {goal}")
    }
    5..=8 => (Request { verb: :unwatch, low: a, high: b }, "unwatch {a} {b}")
    20 | 21 => (Request { verb: :count_and_name(2), low: a, high: b }, "count {b} {a} 2")
    draw if (draw > 9) == (turn / 50 % 2 == 0) => {
      (Request { verb: :add, low: a, high: b }, "add {a} {b}")
    }
    else => (Request { verb: :remove, low: a, high: b }, "remove {b} {a}")
  }
}
