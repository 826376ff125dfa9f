// What the plain engine replies to a request.
import ./accounts { Account, Pair }
import ./engine { Change, Engine, Report }
import ./requests { Request }

pub fn respond(edit engine: Engine, request: Request) -> Text {
  change: Change = match request.verb {
    :add => :add(Pair { low: request.low, high: request.high })
    :remove => :remove(Pair { low: request.low, high: request.high })
    :step => :step
    :count => {
      answer = engine.count(Pair { low: request.low, high: request.high })
      return "{answer.count} plan={answer.plan.name} work={answer.work}"
    }
    :show => return describe_account(engine, request.low)
    :stats => return describe_totals(engine)
    :watch(_) | :unwatch | :notice | :ack => panic("the plain engine has no watches")
    :refuse(reason) => return "error: {reason.message}"
  }

  report = engine.apply(change) else return "unchanged"
  describe_change(change, report)
}

fn describe_change(change: Change, report: Report) -> Text {
  verb = match change {
    :add(_) => "added"
    :remove(_) => "removed"
    :step => "stepped"
  }

  var line = "{verb} work={report.work()} moved={report.moved} counts={report.counts}"
  for (account, class) in report.new_classes { line.add(" {account}:{class.name}") }
  line
}

fn describe_account(engine: Engine, account: Account) -> Text {
  stored = engine.view.stored.row_size(account)
  "{engine.class(account).name} links={engine.view.degree(account)} stored={stored}"
}

fn describe_totals(engine: Engine) -> Text {
  heavy = engine.popular.count(account => engine.class(account) is :heavy)
  fields = [
    "accounts={engine.view.account_count()}",
    "links={engine.totals.links}",
    "heavy={heavy}",
    "moving={engine.moving.size}",
    "stored_counts={engine.view.counts.size}",
    "updates={engine.totals.updates}",
    "work={engine.totals.work}",
    "max_work={engine.totals.max_work}",
    "promotions={engine.totals.promotions}",
    "demotions={engine.totals.demotions}",
    "threshold={engine.settings.threshold}",
    "step={engine.settings.step_size}",
  ]

  fields.join(" ")
}
